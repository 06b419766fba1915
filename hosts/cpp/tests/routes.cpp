// The bolt follows a route for as long as there's a way, and still looks like lightning.
#include "support/seeds.hpp"

static double flashing_length(const std::vector<Segment> &segments) {
  double length = 0;
  for (const Segment &s : segments) {
    if (s.flash > 0) length += std::hypot(s.to.x - s.from.x, s.to.y - s.from.y, s.to.z - s.from.z);
  }
  return length / units_per_cell;
}

static void the_zigzag_is_still_lightning() {
  size_t all = 0, on_branches = 0;
  std::set<double> lengths;
  with_seeds(30, "zigzag", zigzag(), [&](const Bolt &bolt, const auto &segments) {
    CHECK(bolt.has_struck() && flashing_length(segments) < 360);
    lengths.insert(flashing_length(segments));
    all += segments.size();
    for (const Segment &segment : segments) on_branches += segment.flash == 0;
  });
  CHECK(4 * on_branches >= all && lengths.size() == 30);

  Scene lured = zigzag();
  lured.attractors = {{around(55, 60, 55), 1e6f}};
  with_seeds(30, "lured zigzag", lured, [&](const Bolt &bolt, const auto &segments) {
    CHECK(bolt.has_struck());
    CHECK(std::any_of(segments.begin(), segments.end(),
                      [](const Segment &s) { return is_in(s.to, around(55, 60, 55)); }));
  });
}

static void short_legs_fork_as_the_branching_says() {
  Scene scene = open_sky(32);
  scene.targets = {};
  scene.origin = {2, 2, 16};
  scene.route = {around(9, 2, 16), around(16, 5, 16), around(21, 10, 16), around(24, 17, 16), around(24, 24, 16)};

  std::vector<int> forks;
  for (float branching : {0.f, 0.5f, 1.f}) {
    scene.branching = branching;
    forks.push_back(0);
    with_seeds(30, "short legs", scene, [&](const Bolt &, const auto &segments) {
      std::set<int64_t> parents;
      for (const Segment &s : segments) forks.back() += !parents.insert(s.parent.is_some ? s.parent.value : -1).second;
    });
  }
  CHECK(forks[0] == 0 && 30 <= forks[1] && forks[1] < forks[2]);
}

static void a_route_may_double_back() {
  Scene scene = open_sky(64);
  scene.route = {around(12, 20, 32), around(12, 50, 32), around(52, 50, 32), around(52, 15, 32)};
  with_seeds(30, "doubling back", scene, [](const Bolt &bolt, const auto &segments) {
    CHECK(bolt.has_struck() && flashing_length(segments) < 340);  // The straight lines come to 168.
  });

  scene.route = {around(20, 40, 32), around(44, 40, 32), around(20, 40, 32)};
  with_seeds(30, "the same box", scene, [](const Bolt &bolt, const auto &) {
    const std::vector<int64_t> passes = bolt.passes();
    CHECK(bolt.has_struck() && 0 < passes[0] && passes[0] < passes[1] && passes[1] < passes[2]);
  });
}

// A smaller hole is a limit that README.md gives.
static void a_hole_of_three_by_three_has_room_for_three_crossings() {
  Scene scene = open_sky(64);
  add_wall(scene, 30, 30, {around(32, 30, 32)});
  scene.route = {around(10, 15, 10), around(50, 50, 50), around(50, 15, 10)};
  with_seeds(100, "three crossings", scene, [](const Bolt &bolt, const auto &) { CHECK(bolt.has_struck()); });
}

static void a_route_goes_around_targets() {
  Scene scene = open_sky(64);
  scene.origin = {4, 2, 32};
  scene.targets.push_back({{30, 0, 0}, {30, 40, 63}});
  scene.route = {around(58, 10, 32)};
  with_seeds(30, "low wall", scene, [](const Bolt &bolt, const auto &) { CHECK(bolt.has_struck()); });

  scene.targets[1].high.y = 63;
  with_seeds(30, "high wall", scene, [](const Bolt &bolt, const auto &segments) {
    CHECK(bolt.outcome().kind == lightning_Outcome_blocked && bolt.outcome().blocked == 0 && segments.empty());
    const FrameRange range = bolt.frame_range();
    for (int64_t number = range.first; number <= range.last; number++) CHECK(bolt.frame(number).brightness == 0);
  });
}

static void a_miss_ends_at_the_last_waypoint_passed() {
  Scene scene = zigzag();
  scene.obstacles = {{{13, 29, 31}, {15, 31, 33}}};
  with_seeds(30, "filled waypoint", scene, [](const Bolt &bolt, const auto &segments) {
    CHECK(bolt.outcome().kind == lightning_Outcome_blocked && bolt.outcome().blocked == 2);
    CHECK(segments.back().id == bolt.passes().at(1));
  });

  scene = zigzag();
  scene.targets = {};
  with_seeds(30, "no target", scene, [](const Bolt &bolt, const auto &segments) {
    CHECK(bolt.outcome().kind == lightning_Outcome_fizzled && segments.back().id == bolt.passes().at(4));
  });
}

static void random_routes_are_followed_while_there_is_a_way() {
  std::map<int, int> outcomes;
  for (unsigned seed = 0; seed < 1500; seed++) {
    context = "random route " + std::to_string(seed);
    Dice dice(seed);

    Scene scene;
    scene.size = {uint16_t(1 + dice.below(24)), uint16_t(1 + dice.below(24)), uint16_t(1 + dice.below(8))};
    scene.origin = dice.cell_in(scene.size);
    for (auto [boxes, count] : {std::pair{&scene.obstacles, dice.below(40)}, std::pair{&scene.targets, dice.below(6)}}) {
      while (count-- > 0) {
        const int reach = 1 + dice.below(2);
        const Region box = dice.box_around(dice.cell_in(scene.size), reach);
        if (!is_in(scene.origin, box)) boxes->push_back(box);
      }
    }
    for (int count = dice.below(4); count > 0; count--) {
      scene.attractors.push_back({dice.box_around(dice.cell_in(scene.size), 2), dice.power_of_ten(-30, 30)});
    }
    for (int count = 1 + dice.below(8); count > 0; count--) {
      const int reach = 1 + dice.below(4);
      scene.route.push_back(dice.box_around(dice.cell_in(scene.size), reach));
    }
    scene.branching = dice.branching();
    scene.seed = seed;
    if (dice.below(5) == 0) scene.max_segments = dice.below(40);

    Timing timing = two_flashes();
    timing.leader_brightness = 1'000'000'000;
    const Bolt bolt(scene, timing, 4);
    check_rules(scene, timing, 4, bolt);
    const int kind = bolt.outcome().kind;
    outcomes[kind]++;

    const std::vector<Segment> segments = bolt.frame(timing.cue).segments;
    const std::vector<int64_t> passes = bolt.passes();
    check_sparing(scene, segments, passes);
    const std::vector<Region> walls = obstacles_and_targets(scene);
    for (size_t at = 0; at <= passes.size(); at++) {
      const int64_t from = at > 0 ? passes[at - 1] : 0;
      if (at < scene.route.size()) {
        const bool is_blocked = at == passes.size() && kind == lightning_Outcome_blocked;
        CHECK(has_way(scene, segments, from, {scene.route[at]}, walls) == !is_blocked);
      } else if (kind != lightning_Outcome_out_of_segments) {
        CHECK(has_way(scene, segments, from, scene.targets, scene.obstacles) == bolt.has_struck());
      }
    }
  }
  for (int kind = 0; kind < 4; kind++) CHECK(outcomes[kind] > 50);
}

int main() {
  the_zigzag_is_still_lightning();
  short_legs_fork_as_the_branching_says();
  a_route_may_double_back();
  a_hole_of_three_by_three_has_room_for_three_crossings();
  a_route_goes_around_targets();
  a_miss_ends_at_the_last_waypoint_passed();
  random_routes_are_followed_while_there_is_a_way();
}

// Checks the rules on what a C++ caller really gets, with geometry of its own.
#include <pthread.h>

#include <algorithm>
#include <array>
#include <climits>
#include <cmath>
#include <cstdio>
#include <ctime>
#include <future>
#include <map>
#include <set>
#include <thread>

#include "tests/support/readings.hpp"
#include "tests/support/rules.hpp"
#include "tests/support/scenes.hpp"

// Grows a scene with each seed below `count`, checks the rules, and then calls `check`. It grows
// several at once, to save time.
template <class Check> static void with_seeds(unsigned count, const char *name, Scene scene, Check check) {
  Timing timing = two_flashes();
  timing.leader_brightness = 1'000'000'000;
  std::vector<std::future<Bolt>> bolts;
  for (unsigned seed = 0; seed < count; seed++) {
    while (bolts.size() < std::min(count, seed + 8)) {
      scene.seed = bolts.size();
      bolts.push_back(std::async(std::launch::async, [=] { return Bolt(scene, timing, 8); }));
    }

    context = std::string(name) + " with seed " + std::to_string(seed);
    const Bolt bolt = bolts[seed].get();
    check_rules(scene, timing, 8, bolt);
    check(bolt, bolt.frame(timing.cue).segments);
  }
}

static double flashing_length(const std::vector<Segment> &segments) {
  double length = 0;
  for (const Segment &s : segments) {
    if (s.flash > 0) length += std::hypot(s.to.x - s.from.x, s.to.y - s.from.y, s.to.z - s.from.z);
  }
  return length / units_per_cell;
}

static void the_zigzag_is_still_lightning() {
  size_t all = 0, on_branches = 0;
  std::set<double> lengths;
  with_seeds(30, "zigzag", zigzag(), [&](const Bolt &bolt, const auto &segments) {
    CHECK(bolt.has_struck() && flashing_length(segments) < 360);
    lengths.insert(flashing_length(segments));
    all += segments.size();
    for (const Segment &segment : segments) on_branches += segment.flash == 0;
  });
  CHECK(4 * on_branches >= all && lengths.size() == 30);

  Scene lured = zigzag();
  lured.attractors = {{around(55, 60, 55), 1e6f}};
  with_seeds(30, "lured zigzag", lured, [&](const Bolt &bolt, const auto &segments) {
    CHECK(bolt.has_struck());
    CHECK(std::any_of(segments.begin(), segments.end(),
                      [](const Segment &s) { return is_in(s.to, around(55, 60, 55)); }));
  });
}

static void short_legs_fork_as_the_branching_says() {
  Scene scene = open_sky(32);
  scene.targets = {};
  scene.origin = {2, 2, 16};
  scene.route = {around(9, 2, 16), around(16, 5, 16), around(21, 10, 16), around(24, 17, 16), around(24, 24, 16)};

  std::vector<int> forks;
  for (float branching : {0.f, 0.5f, 1.f}) {
    scene.branching = branching;
    forks.push_back(0);
    with_seeds(30, "short legs", scene, [&](const Bolt &, const auto &segments) {
      std::set<int64_t> parents;
      for (const Segment &s : segments) forks.back() += !parents.insert(s.parent.is_some ? s.parent.value : -1).second;
    });
  }
  CHECK(forks[0] == 0 && 30 <= forks[1] && forks[1] < forks[2]);
}

static void a_route_may_double_back() {
  Scene scene = open_sky(64);
  scene.route = {around(12, 20, 32), around(12, 50, 32), around(52, 50, 32), around(52, 15, 32)};
  with_seeds(30, "doubling back", scene, [](const Bolt &bolt, const auto &segments) {
    CHECK(bolt.has_struck() && flashing_length(segments) < 340);  // The straight lines come to 168.
  });

  scene.route = {around(20, 40, 32), around(44, 40, 32), around(20, 40, 32)};
  with_seeds(30, "the same box", scene, [](const Bolt &bolt, const auto &) {
    const std::vector<int64_t> passes = bolt.passes();
    CHECK(bolt.has_struck() && 0 < passes[0] && passes[0] < passes[1] && passes[1] < passes[2]);
  });
}

static void later_waypoints_are_kept_clear() {
  Scene scene = open_sky(64);
  scene.branching = 1;
  scene.route = {spot(32, 20, 32), spot(32, 30, 32)};
  with_seeds(30, "one cell on the way", scene, [](const Bolt &bolt, const auto &) { CHECK(bolt.has_struck()); });

  scene = open_sky(24);
  scene.branching = 1;
  for (int32_t y = 3; y < 20; y += 2) scene.route.push_back(spot(12, y, 12));
  with_seeds(30, "back up a ladder", scene, [](const Bolt &bolt, const auto &) { CHECK(bolt.has_struck()); });
}

// The bolt has to start through a hatch that's its last waypoint. The hole below is its second.
static Scene hatch_and_hole(Region hole, bool has_window) {
  Scene scene = open_sky(64);
  scene.seed = 7;
  add_wall(scene, 55, 55, {around(32, 55, 32)});
  add_wall(scene, 40, 40, {hole, has_window ? Region{{55, 40, 28}, {60, 40, 36}} : hole});
  scene.route = {around(32, 34, 32), hole, around(20, 50, 32), around(32, 55, 32)};
  return scene;
}

static void a_waypoint_that_it_must_cross_does_not_stop_other_detours() {
  const Region pinhole = spot(32, 40, 32);
  for (Region hole : {pinhole, around(32, 40, 32)}) {
    with_seeds(100, "hatch and window", hatch_and_hole(hole, true), [&](const Bolt &bolt, const auto &segments) {
      CHECK(bolt.has_struck());
      CHECK(std::none_of(segments.begin(), segments.begin() + bolt.passes()[0],
                         [&](const Segment &s) { return is_in(s.to, hole); }));
    });
  }

  with_seeds(100, "no window", hatch_and_hole(pinhole, false), [](const Bolt &bolt, const auto &) {
    CHECK(bolt.outcome().kind == lightning_Outcome_blocked && bolt.outcome().blocked == 1);
  });

  context = "without the last waypoint";
  Scene shorter = hatch_and_hole(pinhole, true);
  shorter.route.pop_back();
  const Bolt bolt(shorter, two_flashes(), 8);
  CHECK(bolt.frame(two_flashes().cue).segments.size() == 494 && bolt.passes() == (std::vector<int64_t>{144, 151, 167}));
}

static void sparing_a_waypoint_comes_before_avoiding_a_dead_end() {
  const Region first = spot(20, 40, 32), second = spot(26, 40, 32);
  Scene scene = open_sky(64);
  add_wall(scene, 40, 40, {first, second});
  scene.targets = {around(55, 50, 32)};
  scene.route = {{{19, 38, 31}, {21, 40, 33}}, second};
  with_seeds(100, "two holes", scene, [&](const Bolt &bolt, const auto &segments) {
    CHECK(bolt.has_struck());
    const Point passed = segments[bolt.passes()[0] - 1].to;
    CHECK(is_in(passed, first));
  });
}

static void an_attractor_counts_if_one_cell_is_in_reach() {
  context = "buried attractor";
  Scene scene = zigzag();
  scene.seed = 7;
  scene.obstacles = {{{30, 30, 53}, {34, 34, 57}}};
  CHECK(ending_of(Bolt(scene, two_flashes(), 8)) == (std::array<int64_t, 4>{378, 21339, 650, 31755}));
  scene.attractors = {{around(32, 32, 55), 1}};
  CHECK(ending_of(Bolt(scene, two_flashes(), 8)) == (std::array<int64_t, 4>{378, 21339, 650, 31755}));
  scene.attractors = {{{{31, 31, 54}, {33, 33, 58}}, 1}};
  CHECK(ending_of(Bolt(scene, two_flashes(), 8)) == (std::array<int64_t, 4>{343, 20612, 795, 34730}));
}

static void check_ignored(const char *name, Scene scene, Attractor attractor) {
  const auto shapes_in = [&] {
    std::vector<int64_t> all;
    with_seeds(30, name, scene, [&](const Bolt &, const auto &segments) {
      for (const Segment &s : segments) all.insert(all.end(), {s.id, s.from.x, s.from.y, s.from.z, s.to.x, s.to.y, s.to.z});
    });
    return all;
  };

  const std::vector<int64_t> without = shapes_in();
  scene.attractors = {attractor};
  CHECK(shapes_in() == without);
}

static void attractors_out_of_reach_are_ignored() {
  check_ignored("outside the grid", zigzag(), {around(32, 32, 1000), 1});
  check_ignored("in the ground", zigzag(), {{{31, 0, 54}, {33, 0, 56}}, 1000});

  Scene sealed = zigzag();
  sealed.obstacles = {{{28, 28, 51}, {28, 36, 59}}, {{36, 28, 51}, {36, 36, 59}}, {{28, 28, 51}, {36, 28, 59}},
                      {{28, 36, 51}, {36, 36, 59}}, {{28, 28, 51}, {36, 36, 51}}, {{28, 28, 59}, {36, 36, 59}}};
  check_ignored("sealed in a box", sealed, {around(32, 32, 55), 1});

  Scene raised = zigzag();
  raised.targets = {{{0, 5, 0}, {63, 5, 63}}};
  check_ignored("behind a target", raised, {around(32, 2, 55), 1000});
}

// A smaller hole is a limit that README.md gives.
static void a_hole_of_three_by_three_has_room_for_three_crossings() {
  Scene scene = open_sky(64);
  add_wall(scene, 30, 30, {around(32, 30, 32)});
  scene.route = {around(10, 15, 10), around(50, 50, 50), around(50, 15, 10)};
  with_seeds(100, "three crossings", scene, [](const Bolt &bolt, const auto &) { CHECK(bolt.has_struck()); });
}

static void a_route_goes_around_targets() {
  Scene scene = open_sky(64);
  scene.origin = {4, 2, 32};
  scene.targets.push_back({{30, 0, 0}, {30, 40, 63}});
  scene.route = {around(58, 10, 32)};
  with_seeds(30, "low wall", scene, [](const Bolt &bolt, const auto &) { CHECK(bolt.has_struck()); });

  scene.targets[1].high.y = 63;
  with_seeds(30, "high wall", scene, [](const Bolt &bolt, const auto &segments) {
    CHECK(bolt.outcome().kind == lightning_Outcome_blocked && bolt.outcome().blocked == 0 && segments.empty());
    const FrameRange range = bolt.frame_range();
    for (int64_t number = range.first; number <= range.last; number++) CHECK(bolt.frame(number).brightness == 0);
  });
}

static void a_miss_ends_at_the_last_waypoint_passed() {
  Scene scene = zigzag();
  scene.obstacles = {{{13, 29, 31}, {15, 31, 33}}};
  with_seeds(30, "filled waypoint", scene, [](const Bolt &bolt, const auto &segments) {
    CHECK(bolt.outcome().kind == lightning_Outcome_blocked && bolt.outcome().blocked == 2);
    CHECK(segments.back().id == bolt.passes().at(1));
  });

  scene = zigzag();
  scene.targets = {};
  with_seeds(30, "no target", scene, [](const Bolt &bolt, const auto &segments) {
    CHECK(bolt.outcome().kind == lightning_Outcome_fizzled && segments.back().id == bolt.passes().at(4));
  });
}

static void random_doorways_are_spared() {
  int entered = 0;
  for (unsigned seed = 0; seed < 3000; seed++) {
    context = "random doorways " + std::to_string(seed);
    const Scene scene = random_doorways(seed);
    const Bolt bolt(scene, two_flashes(), 4);
    check_rules(scene, two_flashes(), 4, bolt);
    entered += check_sparing(scene, bolt.frame(two_flashes().cue).segments, bolt.passes());
  }
  CHECK(entered > 1000);
}

static void random_routes_are_followed_while_there_is_a_way() {
  std::map<int, int> outcomes;
  for (unsigned seed = 0; seed < 1500; seed++) {
    context = "random route " + std::to_string(seed);
    Dice dice(seed);

    Scene scene;
    scene.size = {uint16_t(1 + dice.below(24)), uint16_t(1 + dice.below(24)), uint16_t(1 + dice.below(8))};
    scene.origin = dice.cell_in(scene.size);
    for (auto [boxes, count] : {std::pair{&scene.obstacles, dice.below(40)}, std::pair{&scene.targets, dice.below(6)}}) {
      while (count-- > 0) {
        const int reach = 1 + dice.below(2);
        const Region box = dice.box_around(dice.cell_in(scene.size), reach);
        if (!is_in(scene.origin, box)) boxes->push_back(box);
      }
    }
    for (int count = dice.below(4); count > 0; count--) {
      scene.attractors.push_back({dice.box_around(dice.cell_in(scene.size), 2), dice.power_of_ten(-30, 30)});
    }
    for (int count = 1 + dice.below(8); count > 0; count--) {
      const int reach = 1 + dice.below(4);
      scene.route.push_back(dice.box_around(dice.cell_in(scene.size), reach));
    }
    scene.branching = dice.branching();
    scene.seed = seed;
    if (dice.below(5) == 0) scene.max_segments = dice.below(40);

    Timing timing = two_flashes();
    timing.leader_brightness = 1'000'000'000;
    const Bolt bolt(scene, timing, 4);
    check_rules(scene, timing, 4, bolt);
    const int kind = bolt.outcome().kind;
    outcomes[kind]++;

    const std::vector<Segment> segments = bolt.frame(timing.cue).segments;
    const std::vector<int64_t> passes = bolt.passes();
    check_sparing(scene, segments, passes);
    const std::vector<Region> walls = obstacles_and_targets(scene);
    for (size_t at = 0; at <= passes.size(); at++) {
      const int64_t from = at > 0 ? passes[at - 1] : 0;
      if (at < scene.route.size()) {
        const bool is_blocked = at == passes.size() && kind == lightning_Outcome_blocked;
        CHECK(has_way(scene, segments, from, {scene.route[at]}, walls) == !is_blocked);
      } else if (kind != lightning_Outcome_out_of_segments) {
        CHECK(has_way(scene, segments, from, scene.targets, scene.obstacles) == bolt.has_struck());
      }
    }
  }
  for (int kind = 0; kind < 4; kind++) CHECK(outcomes[kind] > 50);
}

static std::vector<int64_t> all_that_shows(const Scene &scene) {
  const Bolt bolt(scene, two_flashes(), 4);
  std::vector<int64_t> all = bolt.passes();
  all.push_back(bolt.outcome().kind);
  for (int64_t number = bolt.frame_range().first; number <= bolt.frame_range().last; number++) {
    const std::vector<int64_t> numbers = numbers_in(bolt.frame(number));
    all.insert(all.end(), numbers.begin(), numbers.end());
  }
  return all;
}

// Specks and plates of obstacle and target shut off parts of the grid, and attractors fall anywhere.
static void random_attractors_out_of_reach_change_nothing() {
  int ignored = 0;
  for (unsigned seed = 0; seed < 1500; seed++) {
    context = "random attractors " + std::to_string(seed);
    Dice dice(~seed);

    Scene scene = random_doorways(seed);
    const auto plate = [&](int width) {
      const Cell low{dice.below(scene.size.x + 2) - 1, dice.below(scene.origin.y), dice.below(scene.size.z + 1) - 1};
      return Region{low, {low.x + dice.below(width), low.y, low.z + dice.below(width)}};
    };
    for (int count = dice.below(6); count > 0; count--) {
      (dice.below(2) ? scene.obstacles : scene.targets).push_back(plate(10));
    }

    Scene lured = scene;
    for (int count = 1 + dice.below(4); count > 0; count--) {
      lured.attractors.push_back({plate(3), dice.power_of_ten(-2, 9)});
      const Attractor added = lured.attractors.back();
      if (has_way(scene, {}, 0, {added.region}, obstacles_and_targets(scene))) scene.attractors.push_back(added);
    }
    ignored += lured.attractors.size() - scene.attractors.size();
    CHECK(all_that_shows(lured) == all_that_shows(scene));
  }
  CHECK(ignored > 1000);
}

static void run_seed_tests() {
  the_zigzag_is_still_lightning();
  short_legs_fork_as_the_branching_says();
  a_route_may_double_back();
  later_waypoints_are_kept_clear();
  a_waypoint_that_it_must_cross_does_not_stop_other_detours();
  sparing_a_waypoint_comes_before_avoiding_a_dead_end();
  attractors_out_of_reach_are_ignored();
  a_hole_of_three_by_three_has_room_for_three_crossings();
  a_route_goes_around_targets();
  a_miss_ends_at_the_last_waypoint_passed();
}

static void run_other_tests() {
  an_attractor_counts_if_one_cell_is_in_reach();
  random_routes_are_followed_while_there_is_a_way();
  random_doorways_are_spared();
  random_attractors_out_of_reach_change_nothing();
}

// Together they take over a minute, so each half has its own script.
int main(int count, char **arguments) {
  if (count > 1 && std::string(arguments[1]) == "seeds") {
    run_seed_tests();
  } else {
    run_other_tests();
  }
  std::puts("The C++ tests passed.");
}

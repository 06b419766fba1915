// On the way to one waypoint, the bolt stays out of the later ones.
#include "support/seeds.hpp"

static void later_waypoints_are_kept_clear() {
  Scene scene = open_sky(64);
  scene.branching = 1;
  scene.route = {spot(32, 20, 32), spot(32, 30, 32)};
  with_seeds(30, "one cell on the way", scene, [](const Bolt &bolt, const auto &) { CHECK(bolt.has_struck()); });

  scene = open_sky(24);
  scene.branching = 1;
  for (int32_t y = 3; y < 20; y += 2) scene.route.push_back(spot(12, y, 12));
  with_seeds(30, "back up a ladder", scene, [](const Bolt &bolt, const auto &) { CHECK(bolt.has_struck()); });
}

// The bolt has to start through a hatch that's its last waypoint. The hole below is its second.
static Scene hatch_and_hole(Region hole, bool has_window) {
  Scene scene = open_sky(64);
  scene.seed = 7;
  add_wall(scene, 55, 55, {around(32, 55, 32)});
  add_wall(scene, 40, 40, {hole, has_window ? Region{{55, 40, 28}, {60, 40, 36}} : hole});
  scene.route = {around(32, 34, 32), hole, around(20, 50, 32), around(32, 55, 32)};
  return scene;
}

static void a_waypoint_that_it_must_cross_does_not_stop_other_detours() {
  const Region pinhole = spot(32, 40, 32);
  for (Region hole : {pinhole, around(32, 40, 32)}) {
    with_seeds(100, "hatch and window", hatch_and_hole(hole, true), [&](const Bolt &bolt, const auto &segments) {
      CHECK(bolt.has_struck());
      CHECK(std::none_of(segments.begin(), segments.begin() + bolt.passes()[0],
                         [&](const Segment &s) { return is_in(s.to, hole); }));
    });
  }

  with_seeds(100, "no window", hatch_and_hole(pinhole, false), [](const Bolt &bolt, const auto &) {
    CHECK(bolt.outcome().kind == lightning_Outcome_blocked && bolt.outcome().blocked == 1);
  });

  context = "without the last waypoint";
  Scene shorter = hatch_and_hole(pinhole, true);
  shorter.route.pop_back();
  const Bolt bolt(shorter, two_flashes(), 8);
  CHECK(bolt.frame(two_flashes().cue).segments.size() == 494 && bolt.passes() == (std::vector<int64_t>{144, 151, 167}));
}

static void sparing_a_waypoint_comes_before_avoiding_a_dead_end() {
  const Region first = spot(20, 40, 32), second = spot(26, 40, 32);
  Scene scene = open_sky(64);
  add_wall(scene, 40, 40, {first, second});
  scene.targets = {around(55, 50, 32)};
  scene.route = {{{19, 38, 31}, {21, 40, 33}}, second};
  with_seeds(100, "two holes", scene, [&](const Bolt &bolt, const auto &segments) {
    CHECK(bolt.has_struck());
    const Point passed = segments[bolt.passes()[0] - 1].to;
    CHECK(is_in(passed, first));
  });
}

static void random_doorways_are_spared() {
  int entered = 0;
  for (unsigned seed = 0; seed < 3000; seed++) {
    context = "random doorways " + std::to_string(seed);
    const Scene scene = random_doorways(seed);
    const Bolt bolt(scene, two_flashes(), 4);
    check_rules(scene, two_flashes(), 4, bolt);
    entered += check_sparing(scene, bolt.frame(two_flashes().cue).segments, bolt.passes());
  }
  CHECK(entered > 1000);
}

int main() {
  later_waypoints_are_kept_clear();
  a_waypoint_that_it_must_cross_does_not_stop_other_detours();
  sparing_a_waypoint_comes_before_avoiding_a_dead_end();
  random_doorways_are_spared();
}

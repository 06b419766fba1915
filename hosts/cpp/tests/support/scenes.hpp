// The scenes and timings that several topics share.
#pragma once

#include "dice.hpp"

inline Timing two_flashes() {
  Timing timing;
  timing.cue = 1001;
  timing.flashes = {{0, 30'000, 5'000'000}, {190'000, 20, 2'000'001}};
  return timing;
}

// A cube with the origin in the middle of its top, and the ground as its target.
inline Scene open_sky(uint16_t side) {
  Scene scene;
  scene.size = {side, side, side};
  scene.origin = {side / 2, side - 1, side / 2};
  scene.targets = {{{0, 0, 0}, {side, 0, side}}};
  return scene;
}

inline Scene zigzag() {
  Scene scene = open_sky(64);
  scene.route = {around(12, 52, 32), around(50, 42, 32), around(14, 30, 32), around(52, 18, 32), around(20, 8, 32)};
  return scene;
}

// Fills the layers from `low` to `high` with obstacles, but for holes that go straight through.
inline void add_wall(Scene &scene, int32_t low, int32_t high, const std::vector<Region> &holes) {
  for (int32_t z = 0; z < scene.size.z; z++) {
    for (int32_t start = 0, x = 0; x <= scene.size.x; x++) {
      const auto is_here = [&](Region hole) { return hole.low.x <= x && x <= hole.high.x && hole.low.z <= z && z <= hole.high.z; };
      if (x < scene.size.x && std::none_of(holes.begin(), holes.end(), is_here)) continue;
      if (start < x) scene.obstacles.push_back({{start, low, z}, {x - 1, high, z}});
      start = x + 1;
    }
  }
}

// Walls with a few holes, and a route that often has a waypoint in one.
inline Scene random_doorways(unsigned seed) {
  Dice dice(seed);

  Scene scene;
  scene.size = {uint16_t(4 + dice.below(20)), uint16_t(8 + dice.below(8)), uint16_t(1 + dice.below(5))};
  const auto box_at = [&](int32_t y, int reach) {
    return dice.box_around({dice.below(scene.size.x), y, dice.below(scene.size.z)}, reach);
  };
  scene.origin = box_at(scene.size.y - 1, 1).low;
  scene.targets = {box_at(0, 2)};

  std::vector<Region> doors;
  for (int32_t y = 2; y < scene.origin.y; y += 2 + dice.below(5)) {
    std::vector<Region> holes;
    for (int count = 1 + dice.below(4); count > 0; count--) holes.push_back(box_at(y, 1 + dice.below(2)));
    add_wall(scene, y, y, holes);
    doors.insert(doors.end(), holes.begin(), holes.end());
  }
  for (int count = 2 + dice.below(8); count > 0; count--) {
    const int32_t y = dice.below(scene.size.y);
    scene.route.push_back(dice.below(2) == 0 ? doors[dice.below(doors.size())] : box_at(y, 1 + dice.below(3)));
  }
  scene.branching = dice.branching();
  scene.seed = seed;
  if (dice.below(5) == 0) scene.max_segments = dice.below(40);
  return scene;
}

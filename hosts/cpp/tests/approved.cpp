// Holds known scenes and seeds to the bolts that they gave when they were approved.
#include "support/check.hpp"
#include "support/readings.hpp"

// FNV-1a, a number at a time.
static void mix(uint64_t &hash, const std::vector<int64_t> &numbers) {
  for (int64_t number : numbers) hash = (hash ^ uint64_t(number)) * 0x100000001b3;
}

// The shape and the light are hashed apart, so that a failure says which of them changed.
static void check_shot(const char *name, const Scene &scene, const Timing &timing, uint64_t approved_shape,
                       uint64_t approved_light) {
  const Bolt bolt(scene, timing, 8);
  uint64_t shape = 0xcbf29ce484222325, light = shape;
  for (const Segment &s : bolt.frame(timing.cue).segments) {
    mix(shape, {s.id, s.from.x, s.from.y, s.from.z, s.to.x, s.to.y, s.to.z});
  }
  const FrameRange range = bolt.frame_range();
  for (int64_t number = range.first; number <= range.last; number++) {
    mix(light, {number});
    mix(light, numbers_in(bolt.frame(number)));
  }

  context = std::string(name) + ", with shape " + std::to_string(shape) + " and light " + std::to_string(light);
  CHECK(shape == approved_shape);
  CHECK(light == approved_light);
}

// If this fails, the change would alter shots that artists have signed off, so don't just paste in
// the new numbers. Between them the shots set every field, so the wrapper can't drop one unnoticed.
static void approved_shots_are_unchanged() {
  Scene roofed = open_sky(64);
  roofed.obstacles = {{{20, 20, 20}, {40, 24, 40}}};
  roofed.attractors = {{{{48, 40, 30}, {52, 44, 34}}, 100}};
  roofed.seed = 7;
  check_shot("roofed", roofed, two_flashes(), 8309426810299819437u, 11378643931641704684u);

  Scene guided = open_sky(64);
  guided.attractors = {{{{11, 19, 31}, {13, 21, 33}}, 1e9f}, {{{11, 49, 31}, {13, 51, 33}}, 1e7f},
                       {{{51, 49, 31}, {53, 51, 33}}, 1e5f}, {{{51, 14, 31}, {53, 16, 33}}, 1e3f}};
  check_shot("guided", guided, two_flashes(), 3539391280036602651u, 1514664165193655152u);

  Scene thicket = open_sky(48);
  thicket.size = {47, 48, 29};
  thicket.branching = 1;
  thicket.seed = 0xfedcba9876543210;
  const Timing slow{{30'000, 1001}, -5, 400'000, 70'000, 80'000'000, 90'000, two_flashes().flashes};
  check_shot("thicket", thicket, slow, 7667848400177649633u, 6356274481443640631u);

  Scene routed = zigzag();
  routed.attractors = {{around(55, 60, 55), 1e6f}};
  routed.route.insert(routed.route.end(), {around(26, 10, 35), around(50, 30, 32), around(40, 24, 32)});
  check_shot("routed", routed, two_flashes(), 12463924530380320397u, 14297468568057278596u);

  thicket.max_segments = 100;
  check_shot("cut short", thicket, slow, 5366360374040975167u, 1179914110870785041u);
}

int main() {
  approved_shots_are_unchanged();
}

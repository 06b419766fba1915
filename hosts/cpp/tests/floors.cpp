// A floor switches off the lights that a plain version says it should.
#include "support/readings.hpp"
#include "support/rules.hpp"

static void check_floor(const Scene &scene, const Timing &timing, Bolt::LightLimits limits, const Bolt &plain) {
  const Bolt bolt(scene, timing, limits);
  check_frames(scene, timing, limits.max_lights, bolt);
  CHECK(bolt.outcome().kind == plain.outcome().kind && bolt.passes() == plain.passes());

  const FrameRange range = bolt.frame_range();
  CHECK(range.first == plain.frame_range().first && range.last == plain.frame_range().last);
  for (int64_t number = range.first; number <= range.last; number++) {
    CHECK(numbers_in(bolt.frame(number)) == numbers_in(with_floor(plain.frame(number), limits.floor)));
  }
}

// A faint leader makes many lights equally bright. Some of the floors are a light's own brightness.
static void random_floors_match_a_plain_version() {
  int struck = 0, missed = 0;
  for (unsigned seed = 0; seed < 500; seed++) {
    context = "random floor " + std::to_string(seed);
    Dice dice(seed);

    const uint16_t side = 6 + dice.below(14);
    Scene scene = open_sky(side);
    scene.obstacles = {around(dice.below(side), 2, dice.below(side))};
    for (int count = dice.below(3); count > 0; count--) {
      scene.route.push_back(around(dice.below(side), dice.below(side), dice.below(side)));
    }
    scene.branching = dice.branching();
    scene.seed = seed;
    if (dice.below(3) == 0) scene.max_segments = 1 + dice.below(20);

    Timing timing = two_flashes();
    if (dice.below(3) == 0) timing.leader_brightness = 100;
    const uint32_t max_lights = 1 + dice.below(30);
    const Bolt plain(scene, timing, max_lights);
    (plain.has_struck() ? struck : missed)++;

    std::vector<uint32_t> floors{0, uint32_t(1) << dice.below(22), UINT32_MAX};
    const std::vector<Light> lights = plain.frame(timing.cue - dice.below(3)).lights;
    if (!lights.empty()) {
      const uint32_t brightness = lights[dice.below(lights.size())].brightness;
      floors.insert(floors.end(), {brightness, brightness + 1});
    }
    for (uint32_t floor : floors) check_floor(scene, timing, {max_lights, floor}, plain);
  }
  CHECK(struck > 100 && missed > 50);
}

static void a_floor_works_with_a_light_for_each_segment() {
  context = "many lights";
  Scene scene = open_sky(96);
  scene.branching = 1;
  const Bolt plain(scene, two_flashes(), UINT32_MAX);

  std::vector<int64_t> levels;
  for (const Light &light : plain.frame(two_flashes().cue).lights) levels.push_back(light.brightness);
  CHECK(levels.size() > 500);
  std::sort(levels.begin(), levels.end());
  check_floor(scene, two_flashes(), {UINT32_MAX, uint32_t(levels[levels.size() / 2])}, plain);
}

int main() {
  random_floors_match_a_plain_version();
  a_floor_works_with_a_light_for_each_segment();
}

// Bolts with no route keep the rules, whatever the scene.
#include "support/rules.hpp"
#include "support/scenes.hpp"

static void random_scenes_keep_the_rules() {
  int struck = 0, missed = 0;
  for (unsigned seed = 0; seed < 2000; seed++) {
    context = "random scene " + std::to_string(seed);
    Dice dice(seed);

    Scene scene;
    scene.size = {uint16_t(1 + dice.below(24)), uint16_t(1 + dice.below(24)), uint16_t(1 + dice.below(12))};
    scene.origin = dice.cell_in(scene.size);

    // Calls `add` with up to `count` boxes, none of which has the origin.
    const auto scatter = [&](int count, int width, auto add) {
      while (count-- > 0) {
        const Region box = dice.box_from(dice.cell_in(scene.size), width);
        if (!is_in(scene.origin, box)) add(box);
      }
    };
    scatter(dice.below(300), 1 + dice.below(4), [&](Region box) { scene.obstacles.push_back(box); });
    scatter(dice.below(4), 3, [&](Region box) { scene.targets.push_back(box); });
    scatter(dice.below(4), 3, [&](Region box) { scene.attractors.push_back({box, dice.power_of_ten(-30, 30)}); });
    scene.branching = dice.branching();
    scene.seed = seed;
    if (dice.below(5) == 0) scene.max_segments = dice.below(40);

    Timing timing = two_flashes();
    timing.rate = {uint32_t(1000 + dice.below(60'000)), 1001};
    timing.travel_time = dice.below(200'000);
    const uint32_t max_lights = 1 + dice.below(20);

    const Bolt bolt(scene, timing, max_lights);
    check_rules(scene, timing, max_lights, bolt);
    (bolt.has_struck() ? struck : missed)++;
  }
  CHECK(struck > 500 && missed > 500);
}

static void a_large_grid_keeps_the_rules() {
  context = "large grid";
  Scene scene = open_sky(160);
  scene.obstacles = {{{40, 70, 40}, {120, 75, 120}}};
  scene.branching = 1;
  const Bolt bolt(scene, two_flashes(), 16);
  CHECK(bolt.has_struck());
  check_rules(scene, two_flashes(), 16, bolt);
}

int main() {
  random_scenes_keep_the_rules();
  a_large_grid_keeps_the_rules();
}

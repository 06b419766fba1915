// However thin a target is, the bolt stops at it.
#include "support/rules.hpp"
#include "support/scenes.hpp"

// A strong attractor draws the bolt past many specks, wires and sheets, some of them in obstacles.
static void thin_targets_stop_the_bolt() {
  for (unsigned seed = 0; seed < 1000; seed++) {
    context = "thin targets " + std::to_string(seed);
    Dice dice(seed);

    Scene scene;
    scene.size = {12, 12, uint16_t(1 + dice.below(8))};
    scene.origin = {dice.below(12), 11, dice.below(scene.size.z)};
    const auto thin_box = [&] {
      const auto extra = [&] { return dice.below(3) == 0 ? dice.below(6) : 0; };
      const Cell low{dice.below(12), dice.below(10), dice.below(scene.size.z)};
      return Region{low, {low.x + extra(), low.y, low.z + extra()}};
    };
    for (int count = 1 + dice.below(30); count > 0; count--) scene.targets.push_back(thin_box());
    for (int count = dice.below(10); count > 0; count--) scene.obstacles.push_back(thin_box());
    scene.attractors = {{{{0, 0, 0}, {dice.below(12), 0, 7}}, dice.power_of_ten(0, 11)}};
    scene.branching = dice.branching();
    scene.seed = seed;
    if (dice.below(5) == 0) scene.max_segments = dice.below(20);

    const Bolt bolt(scene, two_flashes(), 4);
    check_rules(scene, two_flashes(), 4, bolt);
  }
}

// Each has an attractor behind a target that's one cell thick.
static void a_roof_and_a_wire_stop_every_bolt() {
  Scene roof;
  roof.size = {32, 32, 8};
  roof.origin = {4, 27, 4};
  for (int32_t i = 0; i < 32; i++) roof.targets.push_back({{i, i, 0}, {i, i, 7}});
  roof.attractors = {{{{24, 4, 0}, {27, 7, 7}}, 1000}};

  Scene wire;
  wire.size = {32, 32, 32};
  wire.origin = {16, 31, 16};
  wire.targets = {{{0, 16, 16}, {31, 16, 16}}, {{0, 0, 0}, {31, 0, 31}}};
  wire.attractors = {{{{15, 4, 15}, {17, 6, 17}}, 1000}};

  for (auto [name, scene] : {std::pair{"roof", roof}, std::pair{"wire", wire}}) {
    for (scene.seed = 0; scene.seed < 100; scene.seed++) {
      context = std::string(name) + " with seed " + std::to_string(scene.seed);
      const Bolt bolt(scene, two_flashes(), 8);
      CHECK(bolt.has_struck());
      check_rules(scene, two_flashes(), 8, bolt);
    }
  }
}

int main() {
  thin_targets_stop_the_bolt();
  a_roof_and_a_wire_stop_every_bolt();
}

// With a route, an attractor that's out of reach changes nothing.
#include "support/readings.hpp"
#include "support/seeds.hpp"

static void an_attractor_counts_if_one_cell_is_in_reach() {
  context = "buried attractor";
  Scene scene = zigzag();
  scene.seed = 7;
  scene.obstacles = {{{30, 30, 53}, {34, 34, 57}}};
  CHECK(ending_of(Bolt(scene, two_flashes(), 8)) == (std::array<int64_t, 4>{378, 21339, 650, 31755}));
  scene.attractors = {{around(32, 32, 55), 1}};
  CHECK(ending_of(Bolt(scene, two_flashes(), 8)) == (std::array<int64_t, 4>{378, 21339, 650, 31755}));
  scene.attractors = {{{{31, 31, 54}, {33, 33, 58}}, 1}};
  CHECK(ending_of(Bolt(scene, two_flashes(), 8)) == (std::array<int64_t, 4>{343, 20612, 795, 34730}));
}

static void check_ignored(const char *name, Scene scene, Attractor attractor) {
  const auto shapes_in = [&] {
    std::vector<int64_t> all;
    with_seeds(30, name, scene, [&](const Bolt &, const auto &segments) {
      for (const Segment &s : segments) all.insert(all.end(), {s.id, s.from.x, s.from.y, s.from.z, s.to.x, s.to.y, s.to.z});
    });
    return all;
  };

  const std::vector<int64_t> without = shapes_in();
  scene.attractors = {attractor};
  CHECK(shapes_in() == without);
}

static void attractors_out_of_reach_are_ignored() {
  check_ignored("outside the grid", zigzag(), {around(32, 32, 1000), 1});
  check_ignored("in the ground", zigzag(), {{{31, 0, 54}, {33, 0, 56}}, 1000});

  Scene sealed = zigzag();
  sealed.obstacles = {{{28, 28, 51}, {28, 36, 59}}, {{36, 28, 51}, {36, 36, 59}}, {{28, 28, 51}, {36, 28, 59}},
                      {{28, 36, 51}, {36, 36, 59}}, {{28, 28, 51}, {36, 36, 51}}, {{28, 28, 59}, {36, 36, 59}}};
  check_ignored("sealed in a box", sealed, {around(32, 32, 55), 1});

  Scene raised = zigzag();
  raised.targets = {{{0, 5, 0}, {63, 5, 63}}};
  check_ignored("behind a target", raised, {around(32, 2, 55), 1000});
}

static std::vector<int64_t> all_that_shows(const Scene &scene) {
  const Bolt bolt(scene, two_flashes(), 4);
  std::vector<int64_t> all = bolt.passes();
  all.push_back(bolt.outcome().kind);
  for (int64_t number = bolt.frame_range().first; number <= bolt.frame_range().last; number++) {
    const std::vector<int64_t> numbers = numbers_in(bolt.frame(number));
    all.insert(all.end(), numbers.begin(), numbers.end());
  }
  return all;
}

// Specks and plates of obstacle and target shut off parts of the grid, and attractors fall anywhere.
static void random_attractors_out_of_reach_change_nothing() {
  int ignored = 0;
  for (unsigned seed = 0; seed < 1500; seed++) {
    context = "random attractors " + std::to_string(seed);
    Dice dice(~seed);

    Scene scene = random_doorways(seed);
    const auto plate = [&](int width) {
      const Cell low{dice.below(scene.size.x + 2) - 1, dice.below(scene.origin.y), dice.below(scene.size.z + 1) - 1};
      return Region{low, {low.x + dice.below(width), low.y, low.z + dice.below(width)}};
    };
    for (int count = dice.below(6); count > 0; count--) {
      (dice.below(2) ? scene.obstacles : scene.targets).push_back(plate(10));
    }

    Scene lured = scene;
    for (int count = 1 + dice.below(4); count > 0; count--) {
      lured.attractors.push_back({plate(3), dice.power_of_ten(-2, 9)});
      const Attractor added = lured.attractors.back();
      if (has_way(scene, {}, 0, {added.region}, obstacles_and_targets(scene))) scene.attractors.push_back(added);
    }
    ignored += lured.attractors.size() - scene.attractors.size();
    CHECK(all_that_shows(lured) == all_that_shows(scene));
  }
  CHECK(ignored > 1000);
}

int main() {
  an_attractor_counts_if_one_cell_is_in_reach();
  attractors_out_of_reach_are_ignored();
  random_attractors_out_of_reach_change_nothing();
}

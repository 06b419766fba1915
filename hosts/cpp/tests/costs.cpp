// Holds growing to the stack, the memory and the time that README.md gives.
#include <pthread.h>

#include <climits>
#include <ctime>

#include "support/readings.hpp"
#include "support/rules.hpp"

// This is half of the stack that README.md asks for.
static void a_route_needs_little_stack() {
  context = "small stack";
  const auto grow = [](void *) -> void * {
    const Bolt bolt(zigzag(), two_flashes(), {8, 10'000});
    CHECK(bolt.has_struck());
    check_frames(zigzag(), two_flashes(), 8, bolt);
    return nullptr;
  };

  pthread_attr_t attributes;
  pthread_t thread;
  const size_t stack_size = std::max<size_t>(64 << 10, PTHREAD_STACK_MIN);
  CHECK(pthread_attr_init(&attributes) == 0 && pthread_attr_setstacksize(&attributes, stack_size) == 0);
  CHECK(pthread_create(&thread, &attributes, grow, nullptr) == 0 && pthread_join(thread, nullptr) == 0);
  pthread_attr_destroy(&attributes);
}

// Whatever is in the scene, README.md's figure is enough, with a little to spare for the segments.
static void memory_depends_on_the_grid() {
  for (unsigned seed = 0; seed < 40; seed++) {
    context = "memory for random scene " + std::to_string(seed);
    Dice dice(seed);

    const bool is_flat = dice.below(3) == 0;
    const auto side = [&] { return uint16_t(is_flat ? 200 + dice.below(100) : 40 + dice.below(30)); };
    std::array<uint16_t, 3> sides{side(), side(), side()};
    if (is_flat) sides[dice.below(3)] = 1;

    Scene scene;
    scene.size = {sides[0], sides[1], sides[2]};
    const auto block = [&] { return dice.box_from(dice.cell_in(scene.size), 8); };
    for (int count = dice.below(30); count > 0; count--) scene.obstacles.push_back(block());
    for (int count = dice.below(3); count > 0; count--) scene.targets.push_back(block());
    for (int count = dice.below(4); count > 0; count--) scene.attractors.push_back({block(), dice.power_of_ten(0, 8)});
    scene.branching = dice.branching();
    scene.seed = seed;

    const size_t padded_cells = size_t(sides[0] + 2) * (sides[1] + 2) * (sides[2] + 2);
    CHECK(error_from<std::bad_alloc>(scene, 16 * padded_cells) == "");
  }
}

static void an_attractor_takes_no_more_memory() {
  context = "memory";
  Scene scene = open_sky(64);
  scene.attractors = {{{{48, 40, 30}, {52, 44, 34}}, 1000}};
  CHECK(error_from<std::bad_alloc>(scene, 16 * 64 * 64 * 64) == "");
}

static Scene spiral() {
  Scene scene = open_sky(128);
  scene.seed = 3;
  for (int i = 0; i < 100; i++) {
    scene.route.push_back(around(std::lround(64 + 38 * std::cos(i / 5.0)), 120 - i, std::lround(64 + 38 * std::sin(i / 5.0))));
  }
  return scene;
}

static std::clock_t time_without_route(Scene scene) {
  scene.route = {};
  const std::clock_t start = std::clock();
  Bolt(scene, two_flashes(), 8);
  return std::clock() - start;
}

// Grows a curve on 128³. The memory limit is the one that a scene with no route is held to.
static Bolt check_curve(const char *name, const Scene &scene) {
  context = name;
  const std::clock_t start = std::clock();
  Bolt bolt(scene, two_flashes(), 8, 16 * 130 * 130 * 130);
  const std::clock_t taken = std::clock() - start;

  static const std::clock_t from_the_top = time_without_route(open_sky(128));
  CHECK(taken <= 10 * from_the_top || taken <= 10 * time_without_route(scene));

  check_rules(scene, two_flashes(), 8, bolt);
  return bolt;
}

static void a_long_route_takes_little_time_and_memory() {
  const Bolt plain = check_curve("spiral", spiral());
  CHECK(plain.has_struck() && ending_of(plain) == (std::array<int64_t, 4>{873, 91580, 333, 94323}));

  Scene lured = spiral();
  lured.attractors = {{around(-10, -10, -10), 1e30f}, {around(137, 137, 137), 1e30f}};
  CHECK(ending_of(check_curve("spiral with attractors outside the grid", lured)) == ending_of(plain));

  Scene shaft = open_sky(128);
  shaft.seed = 3;
  add_wall(shaft, 50, 80, {around(64, 50, 64)});
  for (int32_t i = 0; i < 100; i++) shaft.route.push_back(around(64, 120 - i, 64));
  CHECK(check_curve("down a shaft", shaft).has_struck());

  // Leg after leg has to choose which of the waypoints in the hatches to spare, until they're full.
  Scene laps = open_sky(128);
  add_wall(laps, 64, 64, {around(54, 64, 64), around(74, 64, 64)});
  for (int i = 0; i < 100; i++) {
    laps.route.push_back(around(std::lround(64 + 10 * std::sin(i * 0.8)), std::lround(64 + 10 * std::cos(i * 0.8)), 64));
  }
  CHECK(check_curve("laps through two hatches", laps).passes().size() > 30);
}

int main() {
  a_route_needs_little_stack();
  memory_depends_on_the_grid();
  an_attractor_takes_no_more_memory();
  a_long_route_takes_little_time_and_memory();
}

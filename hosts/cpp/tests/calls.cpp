// What only shows through the C++ wrapper: threads and exceptions.
#include <thread>

#include "support/readings.hpp"
#include "support/rules.hpp"

// Each thread reads the shared bolt and grows a twin of its own, as a render farm's machines would.
static void threads_get_the_same_frames_in_any_order() {
  context = "threads";
  const Bolt shared(open_sky(24), two_flashes(), 6);
  const FrameRange range = shared.frame_range();
  std::vector<std::vector<int64_t>> expected;
  for (int64_t number = range.first; number <= range.last; number++) expected.push_back(numbers_in(shared.frame(number)));

  std::vector<std::thread> threads;
  for (unsigned seed = 0; seed < 4; seed++) {
    threads.emplace_back([&, seed] {
      Bolt grown(open_sky(24), two_flashes(), 6);
      const Bolt twin = std::move(grown);
      Dice dice(seed);
      for (int round = 0; round < 300; round++) {
        const size_t at = dice.below(expected.size());
        CHECK(numbers_in(shared.frame(range.first + at)) == expected[at]);
        CHECK(numbers_in(twin.frame(range.first + at)) == expected[at]);
      }
    });
  }
  for (std::thread &thread : threads) thread.join();
}

static void errors_are_exceptions() {
  context = "errors";
  const Bolt earlier(open_sky(8), two_flashes(), 4);

  Scene buried = open_sky(8);
  buried.obstacles = {spot(0, 1, 0), {buried.origin, buried.origin}};
  CHECK(error_from<Refused>(buried) == "the origin is in obstacle 1");
  CHECK(error_from<Refused>(Scene{}) == "the origin is outside the grid");
  Scene inverted = zigzag();
  inverted.route[3] = {{53, 17, 31}, {51, 19, 33}};
  CHECK(error_from<Refused>(inverted) == "waypoint 3 has its low corner above its high one");
  CHECK(error_from<std::bad_alloc>(open_sky(65535), 100 << 20) == std::bad_alloc().what());
  CHECK(error_from<std::bad_alloc>(open_sky(100), 5 << 20) == std::bad_alloc().what());

  check_rules(open_sky(8), two_flashes(), 4, earlier);
}

int main() {
  threads_get_the_same_frames_in_any_order();
  errors_are_exceptions();
}

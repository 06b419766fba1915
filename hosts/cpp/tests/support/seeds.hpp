// Tries one scene with many seeds.
#pragma once

#include <future>

#include "rules.hpp"
#include "scenes.hpp"

// Grows a scene with each seed below `count`, checks the rules, and then calls `check`. It grows
// several at once, to save time.
template <class Check> static void with_seeds(unsigned count, const char *name, Scene scene, Check check) {
  Timing timing = two_flashes();
  timing.leader_brightness = 1'000'000'000;
  std::vector<std::future<Bolt>> bolts;
  for (unsigned seed = 0; seed < count; seed++) {
    while (bolts.size() < std::min(count, seed + 8)) {
      scene.seed = bolts.size();
      bolts.push_back(std::async(std::launch::async, [=] { return Bolt(scene, timing, 8); }));
    }

    context = std::string(name) + " with seed " + std::to_string(seed);
    const Bolt bolt = bolts[seed].get();
    check_rules(scene, timing, 8, bolt);
    check(bolt, bolt.frame(timing.cue).segments);
  }
}

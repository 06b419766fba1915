// A C++17 face for the library's C header, which documents every field. It adds vectors,
// destructors and exceptions, and has no logic of its own.
#pragma once

#include <memory>
#include <new>
#include <optional>
#include <stdexcept>
#include <string>
#include <vector>

// Otherwise the C types are hidden, and GCC warns about every C++ class that holds one.
// lightning_rt.c has to be compiled with it too.
#ifndef STET_HIDES_NOTHING
#define STET_HIDES_NOTHING
#endif
#include "lightning.h"

namespace lightning {

using Attractor = lightning_Attractor;
using Cell = lightning_Cell;
using Flash = lightning_Flash;
using FrameRange = lightning_FrameRange;
using FrameRate = lightning_FrameRate;
using GridSize = lightning_GridSize;
using Light = lightning_Light;
using Outcome = lightning_Outcome;
using Point = lightning_Point;
using Region = lightning_Region;
using Segment = lightning_Segment;

constexpr int units_per_cell = lightning_units_per_cell;

struct Scene {
  GridSize size{};
  Cell origin{};
  std::vector<Region> obstacles;
  std::vector<Region> targets;
  std::vector<Attractor> attractors;
  float branching = 0.5f;
  std::optional<uint32_t> max_segments;
  uint64_t seed = 0;
  std::vector<Region> route{};  // The braces spare a warning to callers who list only the fields above.
};

// Times are in microseconds.
struct Timing {
  FrameRate rate{24, 1};
  int32_t cue = 0;
  uint32_t growth_time = 250'000;
  uint32_t afterglow = 100'000;
  uint32_t leader_brightness = 1'000'000;
  uint32_t travel_time = 100;
  std::vector<Flash> flashes;
};

struct Frame {
  std::vector<Segment> segments;
  std::vector<Light> lights;
  int64_t brightness = 0;
};

// The input made no sense.
struct Refused : std::invalid_argument {
  lightning_Problem problem;
  Refused(const std::string &message, lightning_Problem why) : invalid_argument(message), problem(why) {}
};

// The library met a bug of its own. Other bolts aren't affected.
struct Stopped : std::runtime_error {
  using runtime_error::runtime_error;
};

namespace detail {

// Owns all that the calls made with it allocate.
struct Heap {
  lightning_Heap heap{};
  Heap() = default;
  Heap(const Heap &) = delete;
  Heap &operator=(const Heap &) = delete;
  ~Heap() { lightning_free_heap(&heap); }

  // A call that stops jumps out of `call`, so that mustn't hold anything with a destructor.
  template <class Call> void run(Call call) {
    const lightning_TryStatus status = lightning_TRY(&heap, call());
    if (status == lightning_OUT_OF_MEMORY) throw std::bad_alloc();
    if (status != lightning_RETURNED) throw Stopped(lightning_stopped());
  }
};

// A capacity of 0 tells the library to read the items in place, and never to change or free them.
template <class List, class Item> List lend(const std::vector<Item> &items) {
  return List{const_cast<Item *>(items.data()), items.size(), 0};
}

inline lightning_Scene lend(const Scene &scene) {
  lightning_Scene lent{};
  lent.size = scene.size;
  lent.origin = scene.origin;
  lent.obstacles = lend<lightning_RegionList>(scene.obstacles);
  lent.targets = lend<lightning_RegionList>(scene.targets);
  lent.attractors = lend<lightning_AttractorList>(scene.attractors);
  lent.branching = scene.branching;
  lent.max_segments = {scene.max_segments.has_value(), scene.max_segments.value_or(0)};
  lent.seed = scene.seed;
  lent.route = lend<lightning_RegionList>(scene.route);
  return lent;
}

inline lightning_Timing lend(const Timing &timing) {
  lightning_Timing lent{};
  lent.rate = timing.rate;
  lent.cue = timing.cue;
  lent.growth_time = timing.growth_time;
  lent.afterglow = timing.afterglow;
  lent.leader_brightness = timing.leader_brightness;
  lent.travel_time = timing.travel_time;
  lent.flashes = lend<lightning_FlashList>(timing.flashes);
  return lent;
}

}  // namespace detail

// A grown bolt. It can be moved but not copied, and several threads may use it at once.
class Bolt {
 public:
  struct LightLimits {
    uint32_t max_lights;
    uint32_t floor = 0;  // A light that's dimmer is switched off, unless it's the frame's brightest.
  };

  // Throws Refused for bad input, and std::bad_alloc if memory runs out. `max_bytes` limits the
  // memory that growing may take, unless it's 0.
  Bolt(const Scene &scene, const Timing &timing, uint32_t max_lights, size_t max_bytes = 0)
      : Bolt(scene, timing, LightLimits{max_lights}, max_bytes) {}

  // The same with a floor, as in `Bolt(scene, timing, {8, 10'000})`.
  Bolt(const Scene &scene, const Timing &timing, LightLimits limits, size_t max_bytes = 0) {
    const lightning_Scene lent_scene = detail::lend(scene);
    const lightning_Timing lent_timing = detail::lend(timing);
    lightning_BoltOrProblem result{};
    memory_->heap.limit = max_bytes;
    memory_->run([&] { result = lightning_Bolt_new(&lent_scene, &lent_timing, limits.max_lights); });

    if (result.kind == lightning_BoltOrProblem_failed) {
      lightning_Text message{};
      memory_->run([&] { message = lightning_describe(&result.failed); });
      throw Refused(std::string(message.data, message.size), result.failed);
    }
    memory_->run([&] { lightning_Bolt_with_floor({&result.ok}, limits.floor, &bolt_); });
  }

  Outcome outcome() const { return lightning_Bolt_outcome(&bolt_); }
  bool has_struck() const { return outcome().kind == lightning_Outcome_struck; }
  FrameRange frame_range() const { return lightning_Bolt_frame_range(&bolt_); }

  std::vector<int64_t> passes() const {
    detail::Heap scratch;
    lightning_IntList ids{};
    scratch.run([&] { ids = lightning_Bolt_passes(&bolt_); });
    return {ids.data, ids.data + ids.size};
  }

  Frame frame(int64_t number) const {
    detail::Heap scratch;
    lightning_Frame made{};
    scratch.run([&] { made = lightning_Bolt_frame(&bolt_, number); });
    return Frame{{made.segments.data, made.segments.data + made.segments.size},
                 {made.lights.data, made.lights.data + made.lights.size},
                 made.brightness};
  }

 private:
  std::unique_ptr<detail::Heap> memory_ = std::make_unique<detail::Heap>();
  lightning_Bolt bolt_{};
};

}  // namespace lightning

// Checks the rules on what a C++ caller really gets. Tests call `check_rules`.
#pragma once

#include "check.hpp"
#include "models.hpp"

// Checks the rules in every frame of a bolt, and over its whole life.
inline void check_frames(const Scene &scene, const Timing &timing, uint32_t max_lights, const Bolt &bolt) {
  const Point origin = middle_of(scene.origin);
  std::map<int64_t, Segment> flashed;
  int64_t all_glow = 0, all_flash = 0;

  const FrameRange range = bolt.frame_range();
  for (int64_t number = range.first - 1; number <= range.last + 1; number++) {
    const Frame frame = bolt.frame(number);
    int64_t from_segments = 0, from_lights = 0;
    for (size_t at = 0; at < frame.segments.size(); at++) {
      const Segment &segment = frame.segments[at];
      CHECK(!segment.parent.is_some || size_t(segment.parent.value) < at);
      CHECK(xyz(segment.from) == xyz(segment.parent.is_some ? frame.segments[segment.parent.value].to : origin));
      for (Region obstacle : scene.obstacles) CHECK(!touches(segment.from, segment.to, obstacle));

      if (segment.flash > 0) flashed[segment.id] = segment;
      CHECK(segment.flash == 0 || number >= timing.cue);
      from_segments += segment.brightness;
      all_flash += segment.flash;
      all_glow += segment.brightness - segment.flash;
    }

    CHECK(frame.lights.size() <= max_lights);
    for (const Light &light : frame.lights) {
      CHECK(light.id < max_lights && light.brightness > 0);
      CHECK(!is_in_any(light.position, scene.obstacles));
      from_lights += light.brightness;
    }
    CHECK(from_lights == frame.brightness && from_segments == frame.brightness);
  }

  if (!bolt.has_struck()) {
    CHECK(flashed.empty());
    return;
  }

  // What flashed is one unbroken path from the origin into the target, and got all of the light.
  Point end = origin;
  for (const auto &[id, segment] : flashed) {
    CHECK(xyz(segment.from) == xyz(end));
    end = segment.to;
  }
  CHECK(is_in(end, scene.targets.at(bolt.outcome().struck)));

  for (const Flash &flash : timing.flashes) all_flash -= flash.brightness;
  CHECK(all_flash == 0 && all_glow == timing.leader_brightness);
}

// Checks the rules that are only tested: the cue, which dark segments are listed, and where the
// lights are.
inline void check_staging(const Scene &scene, const Timing &timing, const Bolt &bolt) {
  // Every segment glows on the cue, given enough light for each to get a share.
  const Frame on_cue = bolt.frame(timing.cue);
  std::map<int64_t, Point> homes;
  for (const Light &light : on_cue.lights) {
    CHECK(std::any_of(on_cue.segments.begin(), on_cue.segments.end(),
                      [&](const Segment &segment) { return xyz(segment.to) == xyz(light.position); }));
    homes[light.id] = light.position;
  }

  const auto reaches_target = [&](const Frame &frame) {
    for (const Segment &segment : frame.segments) {
      if (is_in_any(segment.to, scene.targets)) return true;
    }
    return false;
  };
  CHECK(reaches_target(on_cue) == bolt.has_struck());

  const FrameRange range = bolt.frame_range();
  for (int64_t number = range.first; number <= range.last; number++) {
    const Frame frame = bolt.frame(number);
    if (number < timing.cue) {
      CHECK(!reaches_target(frame));
    } else {
      for (const Light &light : frame.lights) CHECK(xyz(light.position) == xyz(homes.at(light.id)));
    }

    std::vector<bool> is_continued(frame.segments.size());
    for (const Segment &segment : frame.segments) {
      if (segment.parent.is_some) is_continued[segment.parent.value] = true;
    }
    for (size_t at = 0; at < frame.segments.size(); at++) CHECK(frame.segments[at].brightness > 0 || is_continued[at]);
  }
}

// Checks that only the last segment meets a target, and that it does just when the bolt has struck.
inline void check_targets(const Scene &scene, const Timing &timing, const Bolt &bolt) {
  const std::vector<Segment> segments = bolt.frame(timing.cue).segments;
  for (const Segment &segment : segments) {
    const bool meets_target = std::any_of(scene.targets.begin(), scene.targets.end(),
                                          [&](Region target) { return touches(segment.from, segment.to, target); });
    CHECK(meets_target == (bolt.has_struck() && &segment == &segments.back()));
  }
}

// Checks that each waypoint was passed by the first end in it, and that all else grew from there.
inline void check_route(const Scene &scene, const Timing &timing, const Bolt &bolt) {
  const std::vector<Segment> segments = bolt.frame(timing.cue).segments;
  const std::vector<int64_t> passes = bolt.passes();
  const auto end_of = [&](int64_t id) { return id > 0 ? segments.at(id - 1).to : middle_of(scene.origin); };

  size_t next = 0;
  for (int64_t id = 0; id <= int64_t(segments.size()); id++) {
    if (id > 0 && next > 0) {
      const auto parent = segments[id - 1].parent;
      CHECK((parent.is_some ? segments[parent.value].id : 0) >= passes[next - 1]);
    }
    while (next < scene.route.size() && is_in(end_of(id), scene.route[next])) {
      CHECK(next < passes.size() && passes[next++] == id);
    }
  }
  CHECK(next == passes.size());

  if (bolt.has_struck()) {
    CHECK(passes.size() == scene.route.size());
    for (int64_t id : passes) CHECK(id == 0 || segments[id - 1].flash > 0);
  }
  if (bolt.outcome().kind == lightning_Outcome_blocked) {
    CHECK(size_t(bolt.outcome().blocked) == passes.size() && passes.size() < scene.route.size());
    CHECK(int64_t(segments.size()) == (passes.empty() ? 0 : passes.back()));
  }
}

// All but `check_frames` read the bolt's shape and its lights' places from the frame on the cue. A
// faint leader or a floor leaves some out of that frame, so a test with either calls just that one.
inline void check_rules(const Scene &scene, const Timing &timing, uint32_t max_lights, const Bolt &bolt) {
  check_frames(scene, timing, max_lights, bolt);
  check_staging(scene, timing, bolt);
  check_targets(scene, timing, bolt);
  check_route(scene, timing, bolt);
}

// Checks that a leg only enters a small later waypoint if no way avoids both it and those that the
// leg stays out of and has to spare first. Returns how many were entered. It isn't in
// `check_rules`, since its search is only quick enough for a small grid.
inline int check_sparing(const Scene &scene, const std::vector<Segment> &segments, const std::vector<int64_t> &passes) {
  const auto cells_in = [&](Region region) { return cells_in_both(scene, region, region); };
  int entered = 0;
  for (size_t next = 0; next <= passes.size() && next < scene.route.size(); next++) {
    const int64_t from = next > 0 ? passes[next - 1] : 0, to = next < passes.size() ? passes[next] : segments.size();
    if (from == to) continue;

    const Point start = from > 0 ? segments[from - 1].to : segments[0].from;
    std::set<std::pair<int64_t, size_t>> small;
    for (size_t at = next + 1; at < scene.route.size(); at++) {
      const Region later = scene.route[at];
      if (cells_in(later) <= 27 && cells_in_both(scene, later, scene.route[next]) == 0 && !is_in(start, later)) {
        small.insert({cells_in(later), at});
      }
    }

    std::vector<Region> walls = obstacles_and_targets(scene);
    for (const auto &[cells, at] : small) {
      walls.push_back(scene.route[at]);
      const auto enters = [&](const Segment &s) { return is_in(s.to, walls.back()); };
      if (std::none_of(segments.begin() + from, segments.begin() + to, enters)) continue;

      CHECK(!has_way(scene, segments, from, {scene.route[next]}, walls));
      walls.pop_back();
      entered++;
    }
  }
  return entered;
}

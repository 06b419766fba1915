// Boils what a caller gets down to something that `==` can compare.
#pragma once

#include "scenes.hpp"

inline std::vector<int64_t> numbers_in(const Frame &frame) {
  std::vector<int64_t> all;
  for (const Segment &s : frame.segments) all.insert(all.end(), {s.id, s.to.x, s.to.y, s.to.z, s.brightness, s.flash});
  for (const Light &l : frame.lights) all.insert(all.end(), {l.id, l.position.x, l.position.y, l.position.z, l.brightness});
  return all;
}

// How many segments a bolt has, and where the last one ends.
inline std::array<int64_t, 4> ending_of(const Bolt &bolt) {
  const std::vector<Segment> segments = bolt.frame(two_flashes().cue).segments;
  return {int64_t(segments.size()), segments.back().to.x, segments.back().to.y, segments.back().to.z};
}

// Returns the message of the error that growing throws, or "" if it throws none.
template <class Error> std::string error_from(const Scene &scene, size_t max_bytes = 0) {
  try {
    Bolt(scene, two_flashes(), 4, max_bytes);
  } catch (const Error &error) {
    return error.what();
  }
  return "";
}

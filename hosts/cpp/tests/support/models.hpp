// Slow, plain versions of what the library works out, written from the rules. Keep them apart from
// the code that they check, however alike they look.
#pragma once

#include <map>
#include <set>

#include "geometry.hpp"

// Whether a way leads into any of the goals from the end of the segment with this id, as things were then.
inline bool has_way(const Scene &scene, const std::vector<Segment> &segments, int64_t id, const std::vector<Region> &goals,
                    const std::vector<Region> &walls) {
  std::vector<Cell> found{scene.origin};
  std::set<std::array<int64_t, 3>> seen{xyz(scene.origin)};
  for (int64_t at = 0; at < id; at++) seen.insert(xyz(found[0] = cell_of(segments[at].to)));

  const Region grid{{0, 0, 0}, {scene.size.x - 1, scene.size.y - 1, scene.size.z - 1}};
  for (size_t next = 0; next < found.size(); next++) {
    if (is_in_any(found[next], goals)) return true;
    const auto [x, y, z] = found[next];
    for (Cell to : {Cell{x - 1, y, z}, {x + 1, y, z}, {x, y - 1, z}, {x, y + 1, z}, {x, y, z - 1}, {x, y, z + 1}}) {
      if (is_in(to, grid) && seen.insert(xyz(to)).second && !is_in_any(to, walls)) found.push_back(to);
    }
  }
  return false;
}

inline std::vector<Region> obstacles_and_targets(const Scene &scene) {
  std::vector<Region> walls = scene.obstacles;
  walls.insert(walls.end(), scene.targets.begin(), scene.targets.end());
  return walls;
}

// How many cells of the grid are in both regions.
inline int64_t cells_in_both(const Scene &scene, Region a, Region b) {
  int64_t count = 1;
  for (int axis = 0; axis < 3; axis++) {
    const int64_t low = std::max({xyz(a.low)[axis], xyz(b.low)[axis], int64_t(0)});
    const int64_t high = std::min({xyz(a.high)[axis], xyz(b.high)[axis], xyz(scene.size)[axis] - 1});
    count *= std::max(high - low + 1, int64_t(0));
  }
  return count;
}

// A frame as it should be with a floor, worked out slowly from the same frame with none.
inline Frame with_floor(const Frame &plain, uint32_t floor) {
  std::map<int64_t, Light> on;
  for (const Light &light : plain.lights) {
    if (light.brightness >= floor) on[light.id] = light;
  }
  if (on.empty() && !plain.lights.empty()) {
    Light brightest = plain.lights[0];
    for (const Light &light : plain.lights) {
      if (light.brightness > brightest.brightness) brightest = light;
    }
    on[brightest.id] = brightest;
  }

  for (const Light &dim : plain.lights) {
    if (on.count(dim.id)) continue;
    std::set<std::pair<int64_t, int64_t>> by_distance;
    for (const auto &[id, light] : on) {
      const int64_t x = light.position.x - dim.position.x, y = light.position.y - dim.position.y,
                    z = light.position.z - dim.position.z;
      by_distance.insert({x * x + y * y + z * z, id});
    }
    on[by_distance.begin()->second].brightness += dim.brightness;
  }

  Frame floored{plain.segments, {}, plain.brightness};
  for (const auto &[id, light] : on) floored.lights.push_back(light);
  return floored;
}

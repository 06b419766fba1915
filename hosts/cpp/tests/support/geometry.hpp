// Cells, points and boxes. It shares no code with the library, so one slip can't change both.
#pragma once

#include <algorithm>
#include <array>

#include "lightning.hpp"

using namespace lightning;

template <class T> std::array<int64_t, 3> xyz(T value) { return {value.x, value.y, value.z}; }

inline Region around(int32_t x, int32_t y, int32_t z) { return {{x - 1, y - 1, z - 1}, {x + 1, y + 1, z + 1}}; }

inline Region spot(int32_t x, int32_t y, int32_t z) { return {{x, y, z}, {x, y, z}}; }

inline Point middle_of(Cell cell) {
  const auto middle = [](int64_t layer) { return layer * units_per_cell + units_per_cell / 2; };
  return {middle(cell.x), middle(cell.y), middle(cell.z)};
}

inline Cell cell_of(Point point) {
  return {int32_t(point.x / units_per_cell), int32_t(point.y / units_per_cell), int32_t(point.z / units_per_cell)};
}

// Clips a line to the region's slab on each axis in turn, and sees whether anything is left.
inline bool touches(Point from, Point to, Region region) {
  double enter = 0, leave = 1;
  for (int axis = 0; axis < 3; axis++) {
    const double start = xyz(from)[axis], step = xyz(to)[axis] - start;
    const double low = xyz(region.low)[axis] * units_per_cell;
    const double high = (xyz(region.high)[axis] + 1) * units_per_cell;
    if (step == 0) {
      if (start < low || start > high) return false;
      continue;
    }
    const double a = (low - start) / step, b = (high - start) / step;
    enter = std::max(enter, std::min(a, b));
    leave = std::min(leave, std::max(a, b));
  }
  return enter <= leave;
}

// A point on the region's surface counts as in it.
inline bool is_in(Point point, Region region) { return touches(point, point, region); }

inline bool is_in(Cell cell, Region region) { return is_in(middle_of(cell), region); }

template <class Place> bool is_in_any(Place place, const std::vector<Region> &regions) {
  return std::any_of(regions.begin(), regions.end(), [&](Region region) { return is_in(place, region); });
}

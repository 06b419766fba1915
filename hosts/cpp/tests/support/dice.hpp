// The random draws that scenes are made from. A seed always gives the same ones.
#pragma once

#include <cmath>
#include <random>

#include "geometry.hpp"

class Dice {
 public:
  explicit Dice(unsigned seed) : random_(seed) {}

  int32_t below(int limit) { return int32_t(random_() % limit); }

  float branching() { return below(11) / 10.f; }

  float power_of_ten(int lowest, int highest) { return std::pow(10.f, float(lowest + below(highest - lowest + 1))); }

  Cell cell_in(GridSize size) { return {below(size.x), below(size.y), below(size.z)}; }

  // Returns a box with this low corner, which is up to `width` cells wide on each axis.
  Region box_from(Cell low, int width) { return {low, {low.x + below(width), low.y + below(width), low.z + below(width)}}; }

  // Returns a box that goes fewer than `reach` cells each way from this one.
  Region box_around(Cell at, int reach) {
    return {{at.x - below(reach), at.y - below(reach), at.z - below(reach)}, box_from(at, reach).high};
  }

 private:
  std::mt19937 random_;
};

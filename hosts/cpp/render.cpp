// A small batch tool. It grows a bolt around a roof, and writes each frame as a PPM picture, seen
// from the front. The segments draw the bolt, and only the lights light the backdrop and the roof.
//
//     render FOLDER [SEED]
#include <algorithm>
#include <charconv>
#include <cmath>
#include <cstring>
#include <filesystem>
#include <fstream>
#include <iostream>

#include "lightning.hpp"

using namespace lightning;

constexpr GridSize grid{80, 96, 40};
constexpr Region roof{{18, 30, 0}, {46, 33, 39}};
constexpr int pixels_per_cell = 6;
constexpr int width = grid.x * pixels_per_cell, height = grid.y * pixels_per_cell;

static Bolt make_bolt(uint64_t seed) {
  Scene scene;
  scene.size = grid;
  scene.origin = {50, 95, 20};
  scene.obstacles = {roof};
  scene.targets = {{{0, 0, 0}, {79, 0, 39}}};
  scene.attractors = {{{{30, 72, 16}, {36, 78, 24}}, 10}};
  scene.branching = 0.45f;
  scene.seed = seed;

  Timing timing;
  timing.rate = {24, 1};
  timing.cue = 1008;
  timing.growth_time = 250'000;
  timing.afterglow = 120'000;
  timing.leader_brightness = 2'500'000;
  // The second flash is over in half a millisecond, between frames 1012 and 1013.
  timing.flashes = {{0, 90'000, 6'000'000}, {185'000, 500, 2'000'000}, {290'000, 110'000, 3'000'000}};
  return Bolt(scene, timing, 8);
}

// A position in pixels, with y down.
struct Place {
  double x, y, z;
};

static Place place_of(Point point) {
  const double scale = double(pixels_per_cell) / units_per_cell;
  return {point.x * scale, height - point.y * scale, point.z * scale};
}

using Picture = std::vector<double>;

static void shine(Picture &picture, const Light &light) {
  const Place from = place_of(light.position);
  for (int y = 0; y < height; y++) {
    for (int x = 0; x < width; x++) {
      const int cell_x = x / pixels_per_cell, cell_y = (height - 1 - y) / pixels_per_cell;
      const bool is_roof = roof.low.x <= cell_x && cell_x <= roof.high.x && roof.low.y <= cell_y && cell_y <= roof.high.y;
      const double albedo = is_roof || cell_y == 0 ? 0.004 : 0.001;
      picture[y * width + x] += albedo * light.brightness / std::pow(std::hypot(x - from.x, y - from.y, from.z), 2);
    }
  }
}

// Spreads a segment's light along it, as a thin core with a soft halo.
static void draw(Picture &picture, const Segment &segment) {
  constexpr int samples = 16, radius = 12;
  const Place from = place_of(segment.from), to = place_of(segment.to);
  for (int sample = 0; sample < samples; sample++) {
    const double along = (sample + 0.5) / samples;
    const double at_x = from.x + (to.x - from.x) * along, at_y = from.y + (to.y - from.y) * along;
    for (int y = std::max(0, int(at_y) - radius); y < std::min(height, int(at_y) + radius); y++) {
      for (int x = std::max(0, int(at_x) - radius); x < std::min(width, int(at_x) + radius); x++) {
        const double gap_squared = std::pow(x + 0.5 - at_x, 2) + std::pow(y + 0.5 - at_y, 2);
        const double falloff = std::exp(-gap_squared / 0.7) + 0.006 * std::exp(-gap_squared / 30);
        picture[y * width + x] += 0.003 * segment.brightness / samples * falloff;
      }
    }
  }
}

static void save(const Picture &picture, const std::filesystem::path &path) {
  std::ofstream file(path, std::ios::binary);
  file << "P6\n" << width << ' ' << height << "\n255\n";
  for (double light : picture) {
    for (double tint : {0.55, 0.65, 1.3}) file.put(char(std::lround(255 * std::pow(1 - std::exp(-light * tint), 0.7))));
  }
  file.close();
  if (!file) throw std::runtime_error("can't write " + path.string());
}

static bool parse_seed(const char *text, uint64_t &seed) {
  const char *end = text + std::strlen(text);
  const auto parsed = std::from_chars(text, end, seed);
  return parsed.ec == std::errc() && parsed.ptr == end;
}

int main(int argc, char **argv) try {
  uint64_t seed = 1;
  if (argc < 2 || argc > 3 || (argc == 3 && !parse_seed(argv[2], seed))) {
    std::cerr << "usage: render FOLDER [SEED]\n";
    return 2;
  }

  const std::filesystem::path folder = argv[1];
  std::filesystem::create_directories(folder);

  const Bolt bolt = make_bolt(seed);
  const FrameRange range = bolt.frame_range();
  for (int64_t number = range.first; number <= range.last; number++) {
    const Frame frame = bolt.frame(number);
    Picture picture(width * height);
    for (const Light &light : frame.lights) shine(picture, light);
    for (const Segment &segment : frame.segments) draw(picture, segment);
    save(picture, folder / (std::to_string(number) + ".ppm"));

    std::cout << "frame " << number << ": " << frame.segments.size() << " segments, " << frame.lights.size()
              << " lights, brightness " << frame.brightness << '\n';
  }
} catch (const std::exception &error) {
  std::cerr << "render: " << error.what() << '\n';
  return 1;
}

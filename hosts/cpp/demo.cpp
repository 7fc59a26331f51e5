// A small caller. It paints a window as a drawing program would, and saves it as a PPM picture.
#include <cinttypes>
#include <cmath>
#include <cstdio>
#include <cstdlib>
#include <fstream>
#include <vector>

#include "layer_blend.hpp"

using namespace layer_blend;
using Bytes = std::vector<std::uint8_t>;

namespace {

constexpr int width = 720, height = 516, side = 104;
constexpr int stride = 4 * width + 64;  // The window's rows are padded.

std::uint8_t level(double fraction) { return std::lround(255 * std::clamp(fraction, 0.0, 1.0)); }

// Returns the window's pixels, which are BGRA: a sunset behind diagonal stripes.
Bytes paint_backdrop() {
  Bytes pixels(stride * height);
  for (int y = 0; y < height; y++) {
    for (int x = 0; x < width; x++) {
      const double down = double(y) / height, light = (x + y) / 20 % 2 ? 1.0 : 0.75;
      std::uint8_t *pixel = &pixels[y * stride + 4 * x];
      pixel[0] = level(light * (0.8 - 0.45 * down));
      pixel[1] = level(light * (0.45 + 0.2 * down));
      pixel[2] = level(light * (0.3 + 0.7 * down));
    }
  }
  return pixels;
}

// Returns a layer in straight RGBA: a color wheel with a soft edge and transparent corners.
Bytes paint_wheel() {
  Bytes pixels;
  for (int y = 0; y < side; y++) {
    for (int x = 0; x < side; x++) {
      const double dx = x + 0.5 - side / 2, dy = y + 0.5 - side / 2;
      for (double phase : {0.0, 2.094, 4.189}) {
        pixels.push_back(level(0.5 + 0.5 * std::cos(std::atan2(dy, dx) + phase)));
      }
      pixels.push_back(level((side / 2 - 4 - std::hypot(dx, dy)) / 2));
    }
  }
  return pixels;
}

// Where a drawing program would redraw the rectangle that changed, this prints it.
void report(const char *what, const Result &result) {
  if (!result) {
    std::fprintf(stderr, "%s was refused, with status %d\n", what, int(result.status));
    std::exit(1);
  }
  const Rect &rect = result.changed;
  std::printf("%-16s changed %" PRId64 " x %" PRId64 " at (%" PRId64 ", %" PRId64 ")\n", what,
              rect.width, rect.height, rect.x, rect.y);
}

void paste(const char *what, const Image &window, const ConstImage &layer, const Options &options) {
  report(what, blend(window, layer, options));
}

// Returns a round brush with a soft edge, as a mask's levels.
Bytes paint_brush(int size) {
  Bytes levels;
  for (int y = 0; y < size; y++) {
    for (int x = 0; x < size; x++) {
      levels.push_back(level((size / 2 - std::hypot(x + 0.5 - size / 2, y + 0.5 - size / 2)) / 6));
    }
  }
  return levels;
}

// Tries each action on its own copy of the wheel, with one dab of a brush across the wheel's edge,
// and shows the copies in a row.
void show_tools(const Image &window) {
  constexpr int size = 64;
  const Bytes brush = paint_brush(size);
  const std::pair<const char *, BlendAction> tools[] = {
      {"brush", BlendAction::over},
      {"eraser", BlendAction::erase},
      {"alpha lock", BlendAction::alpha_lock},
      {"behind", BlendAction::behind},
  };

  Options place;
  place.to = {134, 398};
  for (const auto &[name, action] : tools) {
    Bytes pixels = paint_wheel();
    const Image layer = {pixels.data(), pixels.size(), side, side, 4 * side, Order::rgba, Alpha::straight};
    Options dab;
    dab.action = action;
    dab.mask = Mask{brush.data(), brush.size(), size, size, size, {side - size, 0}};
    report(name, blend_color(layer, {20, 20, 60, 255}, dab));
    paste("  and its layer", window, layer, place);
    place.to.x += 116;
  }

  place.area = Rect{0, 0, side, side};
  report("a filled square", blend_color(window, {255, 255, 255, 160}, place));
}

// Turns the wheel around, and reflects that part of the window below itself, as water would.
void show_flips(const Image &window, const ConstImage &wheel) {
  Options turned;
  turned.to = {598, 238};
  turned.flip_left_right = true;
  paste("turned around", window, wheel, turned);

  Options reflection;
  reflection.area = Rect{598, 238 + side / 2, side, side / 2};
  reflection.to = {598, 238 + side};
  reflection.flip_top_bottom = true;
  reflection.opacity = 110;
  paste("its reflection", window, window, reflection);
}

bool save(const char *path, const Bytes &pixels) {
  std::ofstream file(path, std::ios::binary);
  file << "P6\n" << width << ' ' << height << "\n255\n";
  for (int y = 0; y < height; y++) {
    for (int x = 0; x < width; x++) {
      for (int channel : {2, 1, 0}) file.put(pixels[y * stride + 4 * x + channel]);
    }
  }
  return bool(file.flush());
}

}  // namespace

int main(int argc, char **argv) {
  if (argc != 2) {
    std::fputs("usage: demo PICTURE.ppm\n", stderr);
    return 2;
  }

  Bytes screen = paint_backdrop();
  const Bytes layer = paint_wheel();
  const Image window = {screen.data(), screen.size(), width, height, stride, Order::bgra, Alpha::opaque};
  const ConstImage wheel = {layer.data(), layer.size(), side, side, 4 * side, Order::rgba, Alpha::straight};

  const std::pair<const char *, Mode> modes[] = {
      {"normal", Mode::normal},   {"multiply", Mode::multiply},     {"screen", Mode::screen},
      {"overlay", Mode::overlay}, {"hard light", Mode::hard_light}, {"darken", Mode::darken},
      {"lighten", Mode::lighten}, {"difference", Mode::difference}, {"exclusion", Mode::exclusion},
      {"add", Mode::add},         {"subtract", Mode::subtract},
  };
  int place = 0;
  for (const auto &[name, mode] : modes) {
    Options options;
    options.to = {18 + 116 * (place % 6), 14 + 116 * (place / 6)};
    options.mode = mode;
    paste(name, window, wheel, options);
    place++;
  }

  Bytes fade(side * side);
  for (int i = 0; i < side * side; i++) fade[i] = level(1 - double(i / side) / side);
  Options masked;
  masked.to = {598, 130};
  masked.mask = Mask{fade.data(), fade.size(), side, side, side, masked.to};
  paste("through a mask", window, wheel, masked);

  Options astray;
  astray.to = {-40, height - 80};
  paste("off a corner", window, wheel, astray);
  astray.to = {INT64_MAX, INT64_MIN};
  paste("far away", window, wheel, astray);
  astray.to = {260, 270};
  paste("one more", window, wheel, astray);

  Options echo;
  echo.area = Rect{260, 270, 300, side};
  echo.to = {300, 270};
  echo.opacity = 110;
  paste("over itself", window, window, echo);

  show_tools(window);
  show_flips(window, wheel);

  if (save(argv[1], screen)) return 0;
  std::perror(argv[1]);
  return 1;
}

// Short ways for a test to write a call's arguments, and to read its result.
#pragma once

#include <array>
#include <limits>
#include <optional>
#include <vector>

#include "layer_blend.hpp"

using namespace layer_blend;
using Bytes = std::vector<std::uint8_t>;

constexpr auto most = std::numeric_limits<std::int64_t>::max();
constexpr auto least = std::numeric_limits<std::int64_t>::min();

constexpr int mode_count = 11, action_count = 4;

// One call's arguments.
struct Paste {
  Image to, from;
  Options options;
  std::optional<SolidColor> color = {};  // If there's one, it's the source, and `from` is unused.

  Result run() const { return color ? blend_color(to, *color, options) : blend(to, from, options); }
};

inline Image view(Bytes &bytes, std::int64_t width, std::int64_t height) {
  return {bytes.data(), bytes.size(), width, height, 4 * width};
}

inline Image row(Bytes &bytes, Alpha alpha = Alpha::straight) {
  Image image = view(bytes, bytes.size() / 4, 1);
  image.alpha = alpha;
  return image;
}

inline Bytes grays(const Bytes &levels) {
  Bytes pixels;
  for (std::uint8_t level : levels) pixels.insert(pixels.end(), {level, level, level, 255});
  return pixels;
}

inline Options doing(BlendAction action, Mode mode = Mode::normal) {
  Options options;
  options.action = action;
  options.mode = mode;
  return options;
}

inline Options flipping(bool left_right, bool top_bottom, Point to = {}) {
  Options options;
  options.to = to;
  options.flip_left_right = left_right;
  options.flip_top_bottom = top_bottom;
  return options;
}

inline Options left_right(Point to = {}) { return flipping(true, false, to); }
inline Options top_bottom() { return flipping(false, true); }
inline Options both_ways() { return flipping(true, true); }

// This lets a test compare rectangles without the header's own `==`.
inline std::array<std::int64_t, 4> numbers_of(const Rect &rect) { return {rect.x, rect.y, rect.width, rect.height}; }

inline bool changed(const Result &result, const Rect &rect) { return result && numbers_of(result.changed) == numbers_of(rect); }

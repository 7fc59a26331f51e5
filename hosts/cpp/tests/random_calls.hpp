// Makes up calls for tests, both valid and not. The seed is fixed, so that a failure repeats.
#pragma once

#include <algorithm>
#include <cstring>
#include <random>
#include <vector>

#include "calls.hpp"

inline std::mt19937_64 rng(1);

inline std::int64_t below(std::int64_t limit) { return static_cast<std::int64_t>(rng() % limit); }

inline void fill_with_noise(std::uint8_t *data, std::size_t size) {
  for (std::size_t i = 0; i < size; i += 8) {
    const std::uint64_t noise = rng();
    std::memcpy(data + i, &noise, std::min<std::size_t>(8, size - i));
  }
}

inline Point any_point() { return {below(13) - 6, below(5) - 2}; }

inline Rect any_rect() {
  const Point corner = any_point();
  return {corner.x, corner.y, below(4) ? below(50) : 700, below(12)};
}

// Its rows may have padding, and its buffer may have a few bytes to spare.
inline Image any_image(std::uint8_t *data, std::int64_t max_width, std::int64_t max_height) {
  const std::int64_t width = 1 + below(max_width), height = 1 + below(max_height);
  const std::int64_t stride = 4 * width + below(2) * below(40);
  const std::size_t size = (height - 1) * stride + 4 * width + below(2) * below(9);
  return {data, size, width, height, stride, Order(below(4)), Alpha(below(3))};
}

inline Mode any_mode() { return Mode(below(mode_count)); }

// Returns any action that this destination allows.
inline BlendAction any_action(const Image &to) {
  const auto action = BlendAction(below(action_count));
  return action == BlendAction::erase && to.alpha == Alpha::opaque ? BlendAction::over : action;
}

// Each option is there or not, whatever the others are, and no number is always 0.
inline Options any_options(const Image &to, const std::uint8_t *levels) {
  Options options = doing(any_action(to));
  options.to = any_point();
  if (below(2)) options.area = any_rect();
  if (below(2)) options.clip = any_rect();
  if (below(2)) {
    const std::int64_t width = 1 + below(below(4) ? 50 : 700), height = 1 + below(8);
    const std::int64_t stride = width + below(9);
    options.mask = Mask{levels, std::size_t((height - 1) * stride + width), width, height, stride, any_point()};
  }
  options.mode = any_mode();
  if (below(2)) options.opacity = below(256);
  return options;
}

inline void add_any_flip(Options &options) {
  const int ways = 1 + below(3);
  options.flip_left_right = ways & 1;
  options.flip_top_bottom = ways & 2;
}

// This is enough bytes for any of these pictures or masks, and for where it's put.
constexpr std::size_t room = 6000;

// Returns a paste whose destination starts in the first `room` bytes of `memory`. Its source starts
// there too if they're to share memory, and otherwise in the next. Its mask is in the third.
inline Paste any_paste(Bytes &memory, bool is_shared) {
  const Image to = any_image(&memory[below(100)], 50, 12);
  const Image from = any_image(&memory[(is_shared ? 0 : room) + below(100)], 50, 12);
  return {to, from, any_options(to, &memory[2 * room])};
}

inline SolidColor any_color() {
  const auto level = [] { return std::uint8_t(below(4) ? below(256) : 255); };
  return {level(), level(), level(), level()};
}

inline Paste any_color_paste(Bytes &memory) {
  Paste paste = any_paste(memory, false);
  return {paste.to, {}, paste.options, any_color()};
}

// The header has a way into the library for each of these.
enum class Source { apart, shared, color };
constexpr Source sources[] = {Source::apart, Source::shared, Source::color};

inline Paste any_paste_from(Bytes &memory, Source source) {
  return source == Source::color ? any_color_paste(memory) : any_paste(memory, source == Source::shared);
}

// Takes a picture or a mask to the edge of being valid, or just past it.
template <typename View>
void disturb(View &view) {
  switch (below(9)) {
    case 0: view.data = nullptr; break;
    case 1: view.size -= view.size > 0; break;
    case 2: view.stride--; break;
    case 3: view.width = -below(2); break;
    case 4: view.height = -below(2); break;
    case 5: view.height = view.size = 0; break;
    case 6: view.data = nullptr, view.width = 0; break;
    case 7: view.size = -std::size_t(1 + below(room)); break;
    case 8: view.size = (std::size_t(1) << (48 + below(16))) + 3; break;
  }
}

inline void disturb(Paste &paste, Bytes &memory) {
  Options &options = paste.options;
  Image &image = below(2) ? paste.to : paste.from;
  auto &rect = below(2) ? options.area : options.clip;
  switch (below(12)) {
    case 0: image.order = Order(below(2) ? 4 : 255); break;
    case 1: image.alpha = Alpha(below(2) ? 3 : 255); break;
    case 2: options.mode = Mode(below(2) ? mode_count : 255); break;
    case 3: if (rect) (below(2) ? rect->width : rect->height) = -below(2); break;
    case 4: case 5: if (options.mask) disturb(*options.mask); break;
    case 6: case 7: if (options.mask) options.mask->data = &memory[below(2) * room + below(2000)]; break;
    case 8: options.action = BlendAction(below(2) ? action_count : 255); break;
    case 9: options.action = BlendAction::erase; break;
    default: disturb(image);
  }
}

// Changes one high bit of any coordinate, width, height or stride that the paste has.
inline void change_any_high_bit(Paste &paste) {
  Options &options = paste.options;
  std::vector<std::int64_t *> numbers = {&options.to.x, &options.to.y};
  const auto add = [&](auto &...more) { (numbers.push_back(&more), ...); };
  for (Image *image : {&paste.to, &paste.from}) add(image->width, image->height, image->stride);
  if (auto &area = options.area) add(area->x, area->y, area->width, area->height);
  if (auto &clip = options.clip) add(clip->x, clip->y, clip->width, clip->height);
  if (auto &mask = options.mask) add(mask->width, mask->height, mask->stride, mask->at.x, mask->at.y);
  *numbers[below(numbers.size())] ^= std::int64_t(std::uint64_t(1) << (16 + below(48)));
}

// Returns a small number, or now and then one that's at the edge of 32 or 64 bits.
inline std::int64_t wild_number() {
  static const std::int64_t edges[] = {least, -(1LL << 32), -(1LL << 31), 1LL << 31, 1LL << 32, 1LL << 62, most};
  return below(8) == 0 ? edges[below(7)] : below(40) - 4;
}

inline Rect wild_rect() { return {wild_number(), wild_number(), wild_number(), wild_number()}; }

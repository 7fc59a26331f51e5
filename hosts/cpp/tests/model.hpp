// A slow and obvious statement of what any call has to do, and the checks of a call against it. It
// shares no code with the library or its header, so that one slip can't change both.
#pragma once

#include <algorithm>
#include <cmath>
#include <map>
#include <set>
#include <string_view>

#include "calls.hpp"
#include "check.hpp"

using Wide = __int128;  // No sum or product of two of a caller's numbers overflows this.

// The W3C's blend functions, on straight colors from 0 to 1.
inline double mix(Mode mode, double top, double bottom) {
  switch (mode) {
    case Mode::normal: return top;
    case Mode::multiply: return top * bottom;
    case Mode::screen: return top + bottom - top * bottom;
    case Mode::overlay: return mix(Mode::hard_light, bottom, top);
    case Mode::hard_light: return top <= 0.5 ? 2 * top * bottom : mix(Mode::screen, 2 * top - 1, bottom);
    case Mode::darken: return std::min(top, bottom);
    case Mode::lighten: return std::max(top, bottom);
    case Mode::difference: return std::abs(top - bottom);
    case Mode::exclusion: return top + bottom - 2 * top * bottom;
    case Mode::add: return std::min(top + bottom, 1.0);
    case Mode::subtract: return std::max(bottom - top, 0.0);
  }
  std::abort();
}

// This goes by the names that a caller writes, and not by the library's numbers for them.
inline std::string_view name_of(Order order) {
  switch (order) {
    case Order::rgba: return "rgba";
    case Order::bgra: return "bgra";
    case Order::argb: return "argb";
    case Order::abgr: return "abgr";
  }
  std::abort();
}

inline std::size_t position(const Image &image, char channel) { return name_of(image.order).find(channel); }

// Returns a channel's straight value, from 0 to 1.
inline double channel_of(const Image &image, const std::uint8_t *pixel, char channel) {
  const double stored = pixel[position(image, channel)] / 255.0;
  if (channel == 'a') return image.alpha == Alpha::opaque ? 1 : stored;
  if (image.alpha != Alpha::premultiplied || stored == 0) return stored;
  return stored / std::max(stored, channel_of(image, pixel, 'a'));
}

// Returns the alpha that an action leaves, where the source's is `s` and the destination's is `d`.
inline double alpha_after(BlendAction action, double s, double d) {
  switch (action) {
    case BlendAction::over: return s + d * (1 - s);
    case BlendAction::erase: return d * (1 - s);
    case BlendAction::alpha_lock: return d;
    case BlendAction::behind: return d + s * (1 - d);
  }
  std::abort();
}

// The same, for the straight color.
inline double color_after(const Options &options, double s, double d, double top, double bottom) {
  const double mixed = mix(options.mode, top, bottom), alpha = alpha_after(options.action, s, d);
  switch (options.action) {
    case BlendAction::over: return (s * (1 - d) * top + s * d * mixed + (1 - s) * d * bottom) / alpha;
    case BlendAction::erase: return bottom;
    case BlendAction::alpha_lock: return (1 - s) * bottom + s * mixed;
    case BlendAction::behind: return (d * bottom + s * (1 - d) * top) / alpha;
  }
  std::abort();
}

// Checks that `after` is what the pixel `bottom` should become under `top` and a mask's `level`.
inline void check_pixel(const Image &to, const Image &from, const Options &options, std::uint8_t level,
                 const std::uint8_t *top, const std::uint8_t *bottom, const std::uint8_t *after) {
  const double a = channel_of(from, top, 'a') * std::round(level * options.opacity / 255.0) / 255;
  const double b = channel_of(to, bottom, 'a'), alpha = alpha_after(options.action, a, b);
  if (a == 0 || 255 * alpha < 0.5) {
    const bool is_wiped = options.action == BlendAction::erase && a > 0 && b > 0;
    CHECK(is_wiped ? std::count(after, after + 4, 0) == 4 : std::equal(after, after + 4, bottom));
    return;
  }

  const std::size_t at = position(to, 'a');
  CHECK(after[at] == (to.alpha == Alpha::opaque ? bottom[at] : std::lround(255 * alpha)));
  for (char channel : {'r', 'g', 'b'}) {
    const double color = color_after(options, a, b, channel_of(from, top, channel), channel_of(to, bottom, channel));
    const double exact = 255 * (to.alpha == Alpha::premultiplied ? color * alpha : color);
    CHECK(std::abs(after[position(to, channel)] - exact) < 0.51);
  }
}

inline bool holds(const Rect &rect, Wide x, Wide y) {
  return rect.x <= x && x - rect.x < rect.width && rect.y <= y && y - rect.y < rect.height;
}

// Returns which of the source's pixels is blended onto the destination's pixel (x, y), if any is. A
// color's pixels are all (0, 0).
inline std::optional<Point> source_of(const Paste &paste, std::int64_t x, std::int64_t y) {
  const Options &options = paste.options;
  const auto &mask = options.mask;
  if (options.clip && !holds(*options.clip, x, y)) return {};
  if (mask && !holds({mask->at.x, mask->at.y, mask->width, mask->height}, x, y)) return {};
  if (paste.color && !options.area) return Point{};

  const Rect all = {0, 0, paste.from.width, paste.from.height}, area = options.area.value_or(all);
  if (!holds({options.to.x, options.to.y, area.width, area.height}, x, y)) return {};
  if (paste.color) return Point{};

  const Wide across = Wide(x) - options.to.x, down = Wide(y) - options.to.y;
  const Wide source_x = area.x + (options.flip_left_right ? area.width - 1 - across : across);
  const Wide source_y = area.y + (options.flip_top_bottom ? area.height - 1 - down : down);
  if (!holds(all, source_x, source_y)) return {};
  return Point{std::int64_t(source_x), std::int64_t(source_y)};
}

// Makes a valid paste whose buffers are all in `memory`, and checks every byte of that and the
// rectangle. It goes by the header's comments, a pixel at a time, and calls nothing else of the
// library's. Returns whether anything changed.
inline bool check_paste(Bytes &memory, const Paste &paste) {
  const auto &[to, from, options, color] = paste;
  const Bytes before = memory;
  const auto was = [&](const std::uint8_t *now) { return &before[now - memory.data()]; };
  const Result result = paste.run();
  CHECK(result);

  Bytes expected = before;
  std::int64_t left = most, top = most, right = 0, bottom = 0;
  for (std::int64_t y = 0; to.width > 0 && y < to.height; y++) {
    for (std::int64_t x = 0; x < to.width; x++) {
      const std::optional<Point> source = source_of(paste, x, y);
      if (!source) continue;
      std::uint8_t level = 255;
      if (const auto &mask = options.mask) {
        level = *was(mask->data + (y - mask->at.y) * mask->stride + (x - mask->at.x));
      }

      const std::uint8_t *pixel = to.data + y * to.stride + 4 * x;
      if (color) {
        const std::uint8_t rgba[] = {color->red, color->green, color->blue, color->alpha};
        check_pixel(to, Image{}, options, level, rgba, was(pixel), pixel);
      } else {
        check_pixel(to, from, options, level, was(from.data + source->y * from.stride + 4 * source->x), was(pixel), pixel);
      }
      std::copy_n(pixel, 4, &expected[pixel - memory.data()]);
      if (std::equal(pixel, pixel + 4, was(pixel))) continue;
      left = std::min(left, x), right = std::max(right, x + 1);
      top = std::min(top, y), bottom = std::max(bottom, y + 1);
    }
  }

  CHECK(memory == expected);
  const Rect changed = right == 0 ? Rect{} : Rect{left, top, right - left, bottom - top};
  CHECK(numbers_of(result.changed) == numbers_of(changed));
  return right != 0;
}

// There are none at a null pointer, or in a buffer that's too large to exist.
template <typename View>
bool has_bytes(const View &view) {
  return view.data && view.size > 0 && view.size >> 48 == 0;
}

template <typename View>
bool is_sound(const View &view, int pixel_size) {
  if (view.width < 0 || view.height < 0 || view.stride < 0) return false;
  if (view.width == 0 || view.height == 0) return true;
  const Wide row_size = Wide(view.width) * pixel_size;
  if (view.stride < row_size) return false;
  return has_bytes(view) && Wide(view.height - 1) * view.stride + row_size <= std::int64_t(view.size);
}

// Both have to be in one block of memory, unless they have no bytes.
template <typename A, typename B>
bool share_a_byte(const A &a, const B &b) {
  return has_bytes(a) && has_bytes(b) && a.data < b.data + b.size && b.data < a.data + a.size;
}

// Goes by NOTES.md's rule, a pixel at a time, for a paste that's otherwise valid.
inline bool is_unflippable(const Paste &paste) {
  const auto &[to, from, options, color] = paste;
  if (color || !(options.flip_left_right || options.flip_top_bottom)) return false;
  std::map<const std::uint8_t *, Point> read, blended;
  for (std::int64_t y = 0; to.width > 0 && y < to.height; y++) {
    for (std::int64_t x = 0; x < to.width; x++) {
      if (const auto source = source_of(paste, x, y)) {
        read[from.data + source->y * from.stride + 4 * source->x] = *source;
        blended[to.data + y * to.stride + 4 * x] = {x, y};
      }
    }
  }

  std::set<std::pair<std::int64_t, std::int64_t>> shifts;
  for (const auto &[at, source] : read) {
    const auto after = blended.upper_bound(at + 3);
    if (after == blended.begin()) continue;
    const auto &[nearest, place] = *std::prev(after);
    if (nearest + 4 <= at) continue;
    if (nearest != at) return true;
    shifts.insert({place.x - source.x, place.y - source.y});
  }
  return shifts.size() > 1;
}

// Returns every reason that the header's comments give for refusing this paste.
inline std::set<Status> faults_of(const Paste &paste) {
  const auto &[to, picture, options, color] = paste;
  const Image from = color ? Image{} : picture;
  const auto &mask = options.mask;
  std::set<Status> faults;
  if (!is_sound(to, 4)) faults.insert(Status::bad_destination);
  if (!is_sound(from, 4)) faults.insert(Status::bad_source);
  if (mask && !is_sound(*mask, 1)) faults.insert(Status::bad_mask);
  for (const auto &rect : {options.area, options.clip}) {
    if (rect && (rect->width < 0 || rect->height < 0)) faults.insert(Status::negative_size);
  }
  if (mask && (share_a_byte(*mask, to) || (share_a_byte(*mask, from) && share_a_byte(from, to)))) {
    faults.insert(Status::mask_overlaps);
  }
  for (const Image &image : {to, from}) {
    if (image.order > Order::abgr || image.alpha > Alpha::opaque) faults.insert(Status::bad_argument);
  }
  if (options.mode > Mode::subtract || int(options.action) >= action_count) faults.insert(Status::bad_argument);
  if (options.action == BlendAction::erase && to.alpha == Alpha::opaque) faults.insert(Status::no_alpha_to_erase);
  if (faults.empty() && is_unflippable(paste)) faults.insert(Status::unflippable_overlap);
  return faults;
}

// Makes any paste whose buffers are in `memory`. It has to be drawn if it's valid, and otherwise
// refused for a true reason.
inline Status check_call(Bytes &memory, const Paste &paste) {
  const std::set<Status> faults = faults_of(paste);
  if (faults.empty()) {
    check_paste(memory, paste);
    return Status::ok;
  }

  const Bytes before = memory;
  const Result result = paste.run();
  CHECK(!result && faults.count(result.status));
  CHECK(memory == before && numbers_of(result.changed) == numbers_of(Rect{}));
  return result.status;
}

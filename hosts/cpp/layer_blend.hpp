// Blends one rectangle of pixels onto another, in place. This is the C++17 face of the library.
// It keeps no state, allocates nothing and never throws. A signal's handler may jump out of a call.
// The pixels that it was to blend may then hold anything, but nothing else is affected.
#pragma once

// windows.h makes these macros, which would break this header and the standard ones below. They're
// put back at the end.
#pragma push_macro("min")
#pragma push_macro("max")
#undef min
#undef max

#include <algorithm>
#include <cstddef>
#include <cstdint>
#include <optional>

#include "layer_blend.h"

namespace layer_blend {

// The order of a pixel's four bytes in memory. A little-endian 0xAARRGGBB word is `bgra`.
enum class Order : std::uint8_t {
  rgba = layer_blend_Order_rgba,
  bgra = layer_blend_Order_bgra,
  argb = layer_blend_Order_argb,
  abgr = layer_blend_Order_abgr,
};

// What a pixel's alpha byte means. With `opaque` it means nothing, and it keeps its value.
enum class Alpha : std::uint8_t {
  straight = layer_blend_Alpha_straight,
  premultiplied = layer_blend_Alpha_premultiplied,
  opaque = layer_blend_Alpha_opaque,
};

enum class Mode : std::uint8_t {
  normal = layer_blend_Mode_normal,
  multiply = layer_blend_Mode_multiply,
  screen = layer_blend_Mode_screen,
  overlay = layer_blend_Mode_overlay,
  hard_light = layer_blend_Mode_hard_light,
  darken = layer_blend_Mode_darken,
  lighten = layer_blend_Mode_lighten,
  difference = layer_blend_Mode_difference,
  exclusion = layer_blend_Mode_exclusion,
  add = layer_blend_Mode_add,
  subtract = layer_blend_Mode_subtract,
};

// What the source does to the destination. The mask and the opacity scale its alpha first.
enum class BlendAction : std::uint8_t {
  // It's blended on top.
  over = layer_blend_Action_over,
  // Its alpha takes the destination's away, and its color and the mode play no part. A pixel whose
  // alpha falls to 0 becomes four zero bytes.
  erase = layer_blend_Action_erase,
  // It recolors the destination, by the mode, and every alpha stays as it is.
  alpha_lock = layer_blend_Action_alpha_lock,
  // It goes under the destination, and the mode plays no part.
  behind = layer_blend_Action_behind,
};

struct Point {
  std::int64_t x = 0, y = 0;
};

struct Rect {
  std::int64_t x = 0, y = 0, width = 0, height = 0;

  bool empty() const { return width <= 0 || height <= 0; }
  bool operator==(const Rect &other) const {
    return x == other.x && y == other.y && width == other.width && height == other.height;
  }
};

// A view of pixels that the caller owns. `size` has to be the true number of bytes at `data`, since
// everything else is checked against it. `stride` is the distance in bytes from one row to the next.
template <typename Byte>
struct BasicImage {
  Byte *data = nullptr;
  std::size_t size = 0;
  std::int64_t width = 0, height = 0, stride = 0;
  Order order = Order::rgba;
  Alpha alpha = Alpha::straight;

  operator BasicImage<const std::uint8_t>() const {
    return {data, size, width, height, stride, order, alpha};
  }
};
using Image = BasicImage<std::uint8_t>;
using ConstImage = BasicImage<const std::uint8_t>;

// A source that's one color everywhere, with a straight alpha.
struct SolidColor {
  std::uint8_t red = 0, green = 0, blue = 0, alpha = 255;
};

// One byte for each pixel, from 0, which hides the source, to 255, which shows it in full. Nothing
// outside the mask is blended.
struct Mask {
  const std::uint8_t *data = nullptr;
  std::size_t size = 0;
  std::int64_t width = 0, height = 0, stride = 0;
  Point at = {};  // The pixel of the destination that the mask's top left pixel lies over.
};

struct Options {
  Point to;                  // Where the top left corner of `area` goes in the destination.
  std::optional<Rect> area;  // The part of the source to blend. The default is all of it.
  std::optional<Rect> clip;  // The part of the destination that may change.
  std::optional<Mask> mask;
  Mode mode = Mode::normal;
  std::uint8_t opacity = 255;
  BlendAction action = BlendAction::over;
  // These mirror `area` inside its own rectangle, before any clipping. The mask and `clip` aren't
  // flipped, and a color looks the same either way.
  bool flip_left_right = false;
  bool flip_top_bottom = false;
};

// Any status but `ok` means that the call was refused, and changed nothing.
enum class Status {
  ok,
  bad_destination,    // It has a negative size, its rows overlap, or it doesn't fit in its buffer.
  bad_source,         // The same, of the source.
  bad_mask,           // The same, of the mask.
  negative_size,      // `area` or `clip` has a negative width or height.
  mask_overlaps,      // The mask's buffer overlaps the destination's, or a source's that does.
  // An Order, Alpha, Mode or BlendAction isn't one of those above, or a picture's flip is neither true
  // nor false. Or the buffers are where none can be: around the call's own stack, overlapping across
  // 2^48 bytes, or overlapping and wrapped around the end of memory. NOTES.md has the exact rule.
  bad_argument,
  no_alpha_to_erase,  // The action is `erase`, and the destination is `opaque`.
  // A flip would read and blend the same bytes, through two pictures that don't line up, as with
  // different strides. Two parts of one picture always line up.
  unflippable_overlap,
};

struct [[nodiscard]] Result {
  Status status = Status::ok;
  Rect changed;  // The smallest rectangle that holds every changed pixel, or all zeros.

  explicit operator bool() const { return status == Status::ok; }
};

namespace detail {

// The library's entry point rejects a buffer of this size or more, without saying which one it was.
// A negative number that was converted to a size is above it.
constexpr std::uint64_t size_limit = std::uint64_t(1) << 48;

// A null pointer has no bytes, whatever size came with it. Nor has a buffer that's too large to exist.
template <typename View>
std::size_t size_of(const View &view) {
  return view.data && view.size < size_limit ? view.size : 0;
}

template <typename View>
layer_blend_Layout layout_of(const View &view) {
  return {view.width, view.height, view.stride, 0};
}

inline layer_blend_Format format_of(const ConstImage &image) {
  return {static_cast<layer_blend_Order>(image.order), static_cast<layer_blend_Alpha>(image.alpha)};
}

inline layer_blend_Rect to_c(const Rect &rect) { return {rect.x, rect.y, rect.width, rect.height}; }

inline layer_blend_Request request_for(const Image &destination, const ConstImage &source,
                                       const Options &options) {
  layer_blend_Request request{};
  request.source = layout_of(source);
  request.destination = layout_of(destination);
  request.area = to_c(options.area.value_or(Rect{0, 0, source.width, source.height}));
  request.to = {options.to.x, options.to.y};
  if (options.clip) request.clip = {true, to_c(*options.clip)};
  request.recipe.source = format_of(source);
  request.recipe.destination = format_of(destination);
  request.recipe.mode = static_cast<layer_blend_Mode>(options.mode);
  request.recipe.action = static_cast<layer_blend_Action>(options.action);
  request.opacity = options.opacity;
  request.flip = {options.flip_left_right, options.flip_top_bottom};
  return request;
}

inline layer_blend_Fill fill_for(const Image &destination, const SolidColor &color, const Options &options) {
  layer_blend_Fill fill{};
  fill.color = {color.red, color.green, color.blue, color.alpha};
  fill.destination = layout_of(destination);
  fill.format = format_of(destination);
  if (options.area) fill.area = {true, {options.to.x, options.to.y, options.area->width, options.area->height}};
  if (options.clip) fill.clip = {true, to_c(*options.clip)};
  fill.mode = static_cast<layer_blend_Mode>(options.mode);
  fill.action = static_cast<layer_blend_Action>(options.action);
  fill.opacity = options.opacity;
  return fill;
}

inline layer_blend_MaskOrNone to_c(const std::optional<Mask> &mask) {
  if (!mask) return {};
  return {true, {{mask->data, size_of(*mask)}, layout_of(*mask), {mask->at.x, mask->at.y}}};
}

inline Status status_of(layer_blend_Refusal refusal) {
  switch (refusal) {
    case layer_blend_Refusal_bad_destination: return Status::bad_destination;
    case layer_blend_Refusal_bad_source: return Status::bad_source;
    case layer_blend_Refusal_bad_mask: return Status::bad_mask;
    case layer_blend_Refusal_negative_size: return Status::negative_size;
    case layer_blend_Refusal_no_alpha_to_erase: return Status::no_alpha_to_erase;
    case layer_blend_Refusal_unflippable_overlap: return Status::unflippable_overlap;
  }
  __builtin_unreachable();
}

inline Result result_of(const layer_blend_RectOrRefusal &answer) {
  if (answer.kind != layer_blend_RectOrRefusal_ok) return {status_of(answer.failed), {}};
  return {Status::ok, {answer.ok.x, answer.ok.y, answer.ok.width, answer.ok.height}};
}

// The addresses of a buffer. They're numbers, since C++ can't compare pointers into two objects.
struct Extent {
  std::uintptr_t start = 0, size = 0;

  std::uintptr_t end() const { return start + size; }

  // No real buffer runs off the end of memory, but one at the -1 that a failed mmap returns does.
  bool wraps() const { return end() < start; }

  // Returns whether the two share a byte, even if either wraps.
  bool overlaps(const Extent &other) const {
    return (other.start - start < size || start - other.start < other.size) && size != 0 && other.size != 0;
  }

  // Returns the smallest extent that holds both. Neither may wrap.
  Extent joined(const Extent &other) const {
    const std::uintptr_t first = std::min(start, other.start);
    return {first, std::max(end(), other.end()) - first};
  }
};

template <typename View>
Extent extent_of(const View &view) {
  return {reinterpret_cast<std::uintptr_t>(view.data), size_of(view)};
}

// Every refusal that the header makes for itself is in here. The library makes the rest.
//
// The entry points that Stet generates end the program on an argument that they reject, so these
// checks have to find each one first. Their `try` forms are no way around that, since those keep
// state for each thread.
//
// After a Stet upgrade, compare these checks, and `size_of`, with those that layer_blend_blend,
// layer_blend_blend_within and layer_blend_blend_color make in the generated layer_blend_rt.h. One
// that's new there would end the caller's program, and no test here would show it.
namespace refusals {

inline bool is_known(const ConstImage &image) { return image.order <= Order::abgr && image.alpha <= Alpha::opaque; }

// This reads the caller's own byte, since a compiler may assume that a copy of a bool is 0 or 1.
inline bool is_known(const bool &flag) { return reinterpret_cast<const unsigned char &>(flag) <= 1; }

// A color has no `source`, and its flips are ignored.
inline bool are_known(const Image &destination, const ConstImage *source, const Options &options) {
  if (!is_known(destination) || options.mode > Mode::subtract || options.action > BlendAction::behind) return false;
  return !source || (is_known(*source) && is_known(options.flip_left_right) && is_known(options.flip_top_bottom));
}

// Returns `ok` if the library may be called. It's to edit the bytes in `edited`, while it reads those
// in `read`, the mask and `job`. That's a request or a fill, and it's on the stack, which the caller
// may have put inside a buffer.
template <typename Job>
inline Status status_for(const Image &destination, const ConstImage *source, const Options &options,
                         const Extent &edited, const Extent &read, const Job &job) {
  if (options.mask) {
    const Extent mask = extent_of(*options.mask);
    if (edited.overlaps(mask)) return edited.wraps() || mask.wraps() ? Status::bad_argument : Status::mask_overlaps;
  }

  const Extent stack = {reinterpret_cast<std::uintptr_t>(&job), sizeof job};
  const bool can_lend = edited.size < size_limit && !edited.overlaps(read) && !edited.overlaps(stack);
  return can_lend && are_known(destination, source, options) ? Status::ok : Status::bad_argument;
}

}  // namespace refusals

}  // namespace detail

// Blends `source` onto `destination`. Whatever falls outside either of them is left out. If they
// overlap, the result is what a separate copy of the source would have given. Only a flip can be
// refused for that, and not between two parts of one picture: see `unflippable_overlap`.
inline Result blend(const Image &destination, const ConstImage &source,
                    const Options &options = {}) noexcept {
  using namespace detail;

  // The library can't be lent the same bytes twice, so buffers that overlap are passed as one.
  const Extent to = extent_of(destination), from = extent_of(source);
  const bool is_shared = to.overlaps(from) && !to.wraps() && !from.wraps();
  const Extent edited = is_shared ? to.joined(from) : to, read = is_shared ? Extent{} : from;
  layer_blend_Request request = request_for(destination, source, options);

  const Status status = refusals::status_for(destination, &source, options, edited, read, request);
  if (status != Status::ok) return {status, {}};

  const layer_blend_MutableBytes memory = {reinterpret_cast<std::uint8_t *>(edited.start), edited.size};
  if (!is_shared) return result_of(layer_blend_blend(memory, {source.data, from.size}, &request, to_c(options.mask)));

  request.destination.offset = to.start - edited.start;
  request.source.offset = from.start - edited.start;
  const std::int64_t to_end = to.end() - edited.start, from_end = from.end() - edited.start;
  return result_of(layer_blend_blend_within(memory, to_end, from_end, &request, to_c(options.mask)));
}

// Does what `blend` would do with a large enough straight picture of `color`. With an `area`, the
// color covers that width and height from `to`, whatever the area's own corner is. With none, it
// covers all of `destination`, whatever `to` is.
//
// This isn't an overload of `blend`, which would break callers that pass `{}` or take its address.
inline Result blend_color(const Image &destination, const SolidColor &color, const Options &options = {}) noexcept {
  using namespace detail;

  const Extent edited = extent_of(destination);
  const layer_blend_Fill fill = fill_for(destination, color, options);

  const Status status = refusals::status_for(destination, nullptr, options, edited, {}, fill);
  if (status != Status::ok) return {status, {}};

  return result_of(layer_blend_blend_color({destination.data, edited.size}, &fill, to_c(options.mask)));
}

}  // namespace layer_blend

#pragma pop_macro("max")
#pragma pop_macro("min")

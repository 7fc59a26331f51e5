// Tests that a call is refused just when it should be, for a true reason, with nothing changed.
#include <pthread.h>

#include <algorithm>
#include <cstring>
#include <map>

#include "calls.hpp"
#include "check.hpp"
#include "model.hpp"
#include "random_calls.hpp"
#include "vector_code.hpp"

using namespace layer_blend;

namespace {

void refusals_change_nothing() {
  Bytes canvas(16, 7), layer(16, 255);
  const Image to = view(canvas, 2, 2), from = view(layer, 2, 2);
  Options backward, unknown, short_mask, null_mask;
  null_mask.mask = Mask{nullptr, 4, 2, 2, 2};
  short_mask.mask = Mask{layer.data(), 3, 2, 2, 2};
  backward.area = Rect{2, 2, -2, -2};
  unknown.mode = static_cast<Mode>(99);

  CHECK(blend(view(canvas, 2, 3), from).status == Status::bad_destination);
  CHECK(blend(Image{nullptr, 16, 2, 2, 8}, from).status == Status::bad_destination);
  CHECK(blend(to, view(layer, 3, 2)).status == Status::bad_source);
  CHECK(blend(to, ConstImage{nullptr, 16, 2, 2, 8}).status == Status::bad_source);
  CHECK(blend(to, from, null_mask).status == Status::bad_mask);
  CHECK(blend(to, from, short_mask).status == Status::bad_mask);
  CHECK(blend(to, from, backward).status == Status::negative_size);
  CHECK(blend(to, from, unknown).status == Status::bad_argument);
  CHECK(canvas == Bytes(16, 7));

  CHECK(blend(Image{}, from) && blend(to, ConstImage{}));
  CHECK(blend(Image{nullptr, 0, 9, 0, 0}, from) && blend(to, ConstImage{nullptr, 0, 9, 0, 0}));
  CHECK(blend(to, from).changed == (Rect{0, 0, 2, 2}));
}

// Some bitmaps give a negative stride or height for rows that run upward, and then a caller's
// `stride * height` wraps around.
void a_size_that_wrapped_around_is_blamed_on_its_picture() {
  Bytes canvas(16, 7), layer(16, 255), levels(4, 255);
  Options masked;
  masked.mask = Mask{levels.data(), std::size_t(2 * -2), 2, -2, 2};

  CHECK(blend(Image{&canvas[8], std::size_t(-8 * 2), 2, 2, -8}, view(layer, 2, 2)).status == Status::bad_destination);
  CHECK(blend(view(canvas, 2, 2), Image{&layer[8], std::size_t(-8 * 2), 2, 2, -8}).status == Status::bad_source);
  CHECK(blend(view(canvas, 2, 2), view(layer, 2, 2), masked).status == Status::bad_mask);
  CHECK(canvas == Bytes(16, 7));
}

void overlap_is_refused_only_for_a_mask_or_a_bad_picture() {
  Bytes memory(64);
  fill_with_noise(memory.data(), memory.size());
  const Bytes before = memory;
  const Image first = {&memory[0], 16, 2, 2, 8}, second = {&memory[8], 16, 2, 2, 8};
  const Image apart = {&memory[40], 16, 2, 2, 8}, too_short = {&memory[0], 15, 2, 2, 8};
  const auto mask_at = [&](int at) {
    Options options;
    options.mask = Mask{&memory[at], 4, 2, 2, 2};
    return options;
  };

  CHECK(blend(first, apart, mask_at(15)).status == Status::mask_overlaps);
  CHECK(blend(first, second, mask_at(23)).status == Status::mask_overlaps);
  CHECK(blend(too_short, second).status == Status::bad_destination);
  CHECK(blend(second, too_short).status == Status::bad_source);
  CHECK(memory == before);
  CHECK(blend(first, apart, mask_at(16)) && blend(first, apart, mask_at(40)));
  CHECK(blend(first, second, mask_at(24)));
}

void a_call_is_refused_only_for_a_true_reason() {
  Bytes memory(3 * room);
  std::map<Status, int> seen;
  for (int i = 0; i < 60000; i++) {
    fill_with_noise(memory.data(), memory.size());
    Paste paste = any_paste_from(memory, Source(i % 3));
    for (int count = 1 + below(3); count > 0; count--) disturb(paste, memory);
    seen[check_call(memory, paste)]++;
  }
  for (int status = 0; status <= int(Status::no_alpha_to_erase); status++) CHECK(seen[Status(status)] > 200);
}

}  // namespace

// These have everything that the library's C entry points would stop a call for.
namespace entry_points {

void every_value_of_an_enum_is_obeyed_or_refused(Source source) {
  Bytes memory(3 * room);
  for (int value = 0; value < 256; value++) {
    for (int field = 0; field < 6; field++) {
      fill_with_noise(memory.data(), memory.size());
      Paste paste = any_paste_from(memory, source);
      Image &image = field % 2 ? paste.to : paste.from;
      switch (field) {
        case 0: case 1: image.order = Order(value); break;
        case 2: case 3: image.alpha = Alpha(value); break;
        case 4: paste.options.mode = Mode(value); break;
        case 5: paste.options.action = BlendAction(value); break;
      }
      check_call(memory, paste);
    }
  }
}

// Options that were read from a damaged file could have one.
void a_flip_that_is_neither_true_nor_false_is_refused() {
  for (bool Options::*flip : {&Options::flip_left_right, &Options::flip_top_bottom}) {
    Bytes canvas = grays({1, 2}), layer = grays({3, 4});
    Options options;
    std::memset(&(options.*flip), 2, 1);
    CHECK(blend(row(canvas), row(layer), options).status == Status::bad_argument);
    CHECK(blend(row(canvas), row(canvas), options).status == Status::bad_argument);
    CHECK(canvas == grays({1, 2}));
    CHECK(blend_color(row(canvas), {5, 5, 5}, options) && canvas == grays({5, 5}));
  }
}

// One block of memory has both a picture and a thread's stack, and is passed whole.
void a_destination_that_holds_the_stack_is_refused() {
  Bytes block(1 << 20);
  const auto paint = [](void *start) -> void * {
    Bytes layer = grays({9});
    const Image to = {static_cast<std::uint8_t *>(start), 1 << 20, 1, 1, 4}, pixel = {to.data, 4, 1, 1, 4};
    CHECK(blend(to, row(layer)).status == Status::bad_argument);
    CHECK(blend(pixel, to).status == Status::bad_argument);
    CHECK(blend_color(to, {9, 9, 9}).status == Status::bad_argument);
    CHECK(changed(blend(row(layer), to), {}));
    return nullptr;
  };

  pthread_attr_t settings;
  pthread_t thread;
  CHECK(pthread_attr_init(&settings) == 0 && pthread_attr_setstack(&settings, &block[1 << 19], 1 << 19) == 0);
  CHECK(pthread_create(&thread, &settings, paint, block.data()) == 0 && pthread_join(thread, nullptr) == 0);
  pthread_attr_destroy(&settings);
  CHECK(std::count(&block[0], &block[4], 0) == 4);
}

// These sizes aren't true, but nothing has to be read to refuse them.
void buffers_that_cannot_exist_together_are_refused() {
  const auto at = [](std::uintptr_t address, std::size_t size) {
    return Image{reinterpret_cast<std::uint8_t *>(address), size, 1, 1, 4};
  };
  const std::uintptr_t high = 1ULL << 60, half = 1ULL << 47;
  CHECK(blend(at(high, half + 1), at(high + half, half)).status == Status::bad_argument);

  // This is what a failed mmap returns, so the buffer wraps around the end of memory.
  const Image failed = at(-1, 4);
  Options masked;
  masked.mask = Mask{failed.data, 1, 1, 1, 1};
  CHECK(blend(failed, failed).status == Status::bad_argument);
  CHECK(blend(failed, at(1, 4)).status == Status::bad_argument);
  CHECK(blend(at(1, 4), failed).status == Status::bad_argument);
  CHECK(blend(failed, {}, masked).status == Status::bad_argument);
  CHECK(blend_color(failed, {}, masked).status == Status::bad_argument);
}

}  // namespace entry_points

int main(int argc, char **argv) {
  choose_vector_code(argc, argv);

  refusals_change_nothing();
  a_size_that_wrapped_around_is_blamed_on_its_picture();
  overlap_is_refused_only_for_a_mask_or_a_bad_picture();
  a_call_is_refused_only_for_a_true_reason();
  for (Source source : sources) entry_points::every_value_of_an_enum_is_obeyed_or_refused(source);
  entry_points::a_flip_that_is_neither_true_nor_false_is_refused();
  entry_points::a_destination_that_holds_the_stack_is_refused();
  entry_points::buffers_that_cannot_exist_together_are_refused();
  std::puts("The tests of refusals passed.");
}

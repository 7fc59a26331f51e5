// Tests that random pastes give the right pixels, by comparing them with the model or with each other.
#include <cstring>
#include <map>

#include "calls.hpp"
#include "check.hpp"
#include "model.hpp"
#include "random_calls.hpp"
#include "vector_code.hpp"

using namespace layer_blend;

namespace {

void check_every_pair_of_alphas(Options options, Alpha from_alpha, Alpha to_alpha, bool is_masked) {
  Bytes layer(4 << 16), canvas(4 << 16), levels(1 << 16, 255);
  const Image from = {layer.data(), layer.size(), 256, 256, 1024, Order(below(4)), from_alpha};
  const Image to = {canvas.data(), canvas.size(), 256, 256, 1024, Order(below(4)), to_alpha};
  fill_with_noise(layer.data(), layer.size());
  fill_with_noise(canvas.data(), canvas.size());
  for (int i = 0; i < 1 << 16; i++) {
    layer[4 * i + position(from, 'a')] = i % 256;
    canvas[4 * i + position(to, 'a')] = i / 256;
  }

  if (is_masked) {
    fill_with_noise(levels.data(), levels.size());
    options.mask = Mask{levels.data(), levels.size(), 256, 256, 256};
    options.opacity = 128 + below(128);
  }

  const Bytes before = canvas;
  CHECK(blend(to, from, options));
  for (int i = 0; i < 1 << 16; i++) {
    check_pixel(to, from, options, levels[i], &layer[4 * i], &before[4 * i], &canvas[4 * i]);
  }
}

// Stet's tests run vector code a lane at a time, so this tries the real instructions, on every pair
// of alphas in every convention.
void colors_follow_the_formula() {
  const Alpha conventions[] = {Alpha::straight, Alpha::premultiplied, Alpha::opaque};
  for (bool is_masked : {false, true}) {
    for (Alpha to : conventions) {
      for (Alpha from : conventions) {
        const auto check = [&](BlendAction action, Mode mode) {
          check_every_pair_of_alphas(doing(action, mode), from, to, is_masked);
        };
        for (int mode = 0; mode < mode_count; mode++) {
          check(BlendAction::over, Mode(mode));
          check(BlendAction::alpha_lock, Mode(mode));
        }

        // The mode plays no part in these two.
        if (to != Alpha::opaque) check(BlendAction::erase, any_mode());
        check(BlendAction::behind, any_mode());
      }
    }
  }
}

void every_mix_of_options_is_obeyed(Source source) {
  Bytes memory(3 * room);
  int drawn = 0;
  for (int tries = 0; tries < 10000;) {
    fill_with_noise(memory.data(), memory.size());
    const Paste paste = any_paste_from(memory, source);
    drawn += check_paste(memory, paste);
    // Paint that goes behind an opaque picture is checked too, but it has no chance to show.
    tries += paste.options.action != BlendAction::behind || paste.to.alpha != Alpha::opaque;
  }
  CHECK(drawn > 5000);
}

// A number that differs from an ordinary one in a single high bit would act like it, if it were cut
// short on its way to the library.
void every_bit_of_a_number_counts() {
  Bytes memory(3 * room);
  for (int i = 0; i < 30000; i++) {
    fill_with_noise(memory.data(), memory.size());
    Paste paste = any_paste_from(memory, Source(i % 3));
    change_any_high_bit(paste);
    check_call(memory, paste);
  }
}

void an_area_may_reach_the_source_from_far_away() {
  Bytes memory(3 * room);
  int drawn = 0;
  for (int i = 0; i < 2000; i++) {
    fill_with_noise(memory.data(), memory.size());
    Paste paste = any_paste(memory, below(2));
    const Point far = {-(most >> below(40)) + 100, -(most >> below(40)) + 100};
    paste.options.area = Rect{far.x, far.y, below(50) - far.x, below(12) - far.y};
    paste.options.to = {paste.options.to.x + far.x, paste.options.to.y + far.y};
    drawn += check_paste(memory, paste);
  }
  CHECK(drawn > 800);
}

// Some of these have a bad argument too, or a number with a high bit set.
void a_flip_goes_with_every_mix_of_options(Source source) {
  Bytes memory(3 * room);
  std::map<Status, int> seen;
  for (int i = 0; i < 10000; i++) {
    fill_with_noise(memory.data(), memory.size());
    Paste paste = any_paste_from(memory, source);
    add_any_flip(paste.options);
    if (i % 4 == 0) change_any_high_bit(paste);
    if (i % 4 == 1) disturb(paste, memory);
    seen[check_call(memory, paste)]++;
  }
  CHECK(seen[Status::ok] > 3000);
  CHECK((seen[Status::unflippable_overlap] > 0) == (source == Source::shared));
}

// Each is the whole picture or a view of a rectangle in it, so none of these may be refused.
void any_part_of_a_picture_flips_over_any_other() {
  Bytes memory(4 * room);
  int drawn = 0;
  for (int i = 0; i < 20000; i++) {
    fill_with_noise(memory.data(), memory.size());
    const std::int64_t width = 1 + below(below(4) ? 30 : 700), height = 1 + below(6);
    const std::int64_t stride = 4 * width + below(2) * below(40);
    const auto any_part = [&] {
      Rect part = {below(2) * below(width), below(2) * below(height)};
      part.width = width - part.x - below(2) * below(width - part.x);
      part.height = height - part.y - below(2) * below(height - part.y);
      const std::size_t size = (part.height - 1) * stride + 4 * part.width;
      return Image{&memory[part.y * stride + 4 * part.x], size, part.width, part.height, stride, Order(below(4)), Alpha(below(3))};
    };
    Paste paste = {any_part(), any_part(), {}};
    if (i % 2) paste.options = any_options(paste.to, &memory[3 * room]);
    add_any_flip(paste.options);
    drawn += check_paste(memory, paste);
  }
  CHECK(drawn > 10000);
}

// Two pictures of any strides, at any bytes of one block, which mostly overlap.
void overlap_gives_what_a_copy_would() {
  Bytes memory(16000), levels(room);
  fill_with_noise(levels.data(), levels.size());
  for (int i = 0; i < 40000; i++) {
    fill_with_noise(memory.data(), memory.size());
    const Image to = any_image(&memory[below(300)], below(4) ? 30 : 700, 5);
    const Image from = any_image(&memory[below(300)], below(4) ? 30 : 700, 5);
    Options options;
    options.to = {below(9) - 4, below(3) - 1};
    options.mode = any_mode();
    if (i % 2) options = any_options(to, levels.data());

    Bytes expected = memory, separate = memory;
    Image expected_to = to, separate_from = from;
    expected_to.data = &expected[to.data - memory.data()];
    separate_from.data = &separate[from.data - memory.data()];
    const Result wanted = blend(expected_to, separate_from, options), actual = blend(to, from, options);
    CHECK(wanted && actual && actual.changed == wanted.changed);
    CHECK(memory == expected);
  }
}

// Some rows are longer than the piece of the color that the library keeps on its stack.
void a_color_gives_what_a_picture_of_it_would() {
  Bytes canvas(4 * 700 * 5), levels(room), layer(4 * 700 * 12);
  fill_with_noise(levels.data(), levels.size());
  for (int i = 0; i < 4000; i++) {
    fill_with_noise(canvas.data(), canvas.size());
    Bytes expected = canvas;
    const std::int64_t width = 1 + below(700), height = 1 + below(5);
    const Image to = {canvas.data(), canvas.size(), width, height, 4 * 700, Order(below(4)), Alpha(below(3))};
    const Image from = {layer.data(), layer.size(), 700, 12, 4 * 700, Order(below(4))};
    const SolidColor color = any_color();
    layer[position(from, 'r')] = color.red, layer[position(from, 'g')] = color.green;
    layer[position(from, 'b')] = color.blue, layer[position(from, 'a')] = color.alpha;
    for (std::size_t at = 4; at < layer.size(); at += 4) std::memcpy(&layer[at], &layer[0], 4);

    const Options options = any_options(to, levels.data());
    Options same = options;
    if (same.area) same.area->x = same.area->y = 0;
    if (!same.area) same.to = {};
    Image expected_to = to;
    expected_to.data = expected.data();
    const Result wanted = blend(expected_to, from, same);
    CHECK(wanted && changed(blend_color(to, color, options), wanted.changed));
    CHECK(canvas == expected);
  }
}

}  // namespace

int main(int argc, char **argv) {
  choose_vector_code(argc, argv);

  colors_follow_the_formula();
  for (Source source : sources) every_mix_of_options_is_obeyed(source);
  every_bit_of_a_number_counts();
  an_area_may_reach_the_source_from_far_away();
  for (Source source : sources) a_flip_goes_with_every_mix_of_options(source);
  any_part_of_a_picture_flips_over_any_other();
  overlap_gives_what_a_copy_would();
  a_color_gives_what_a_picture_of_it_would();
  std::puts("The random tests passed.");
}

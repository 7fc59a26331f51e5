// Tests the built library on examples that were worked out by hand.
#include "calls.hpp"
#include "check.hpp"
#include "vector_code.hpp"

using namespace layer_blend;

namespace {

// Returns whether a black canvas of this width gets these levels of gray, and this rectangle.
bool draws(const Image &from, const Options &options, int width, const Bytes &levels, const Rect &rect) {
  Bytes canvas = grays(Bytes(levels.size(), 0));
  return changed(blend(view(canvas, width, levels.size() / width), from, options), rect) && canvas == grays(levels);
}

void every_option_reaches_the_library() {
  Bytes layer = {0, 0, 0, 0, 255, 102, 51, 255, 255, 102, 51, 255}, window(3 * 2 * 4, 200);
  Image destination = view(window, 3, 2);
  destination.order = Order::bgra;
  destination.alpha = Alpha::opaque;

  Options options;
  options.area = Rect{1, 0, 2, 1};
  options.to = {1, 1};
  options.clip = Rect{0, 0, 2, 2};
  options.mode = Mode::multiply;
  options.opacity = 51;
  const Result result = blend(destination, view(layer, 3, 1), options);

  Bytes expected(window.size(), 200);
  expected[16] = 168;
  expected[17] = 176;
  CHECK(result && result.changed == (Rect{1, 1, 1, 1}));
  CHECK(window == expected);
}

void the_defaults_are_a_plain_paste() {
  Bytes canvas = {0, 0, 0, 255, 200, 200, 200, 255}, layer = {255, 102, 51, 255, 255, 102, 51, 255};
  CHECK(blend(view(canvas, 2, 1), view(layer, 2, 1)));
  CHECK(canvas == layer);
}

void rectangles_compare_by_every_number() {
  const Rect rect = {1, 2, 3, 4};
  CHECK(rect == rect && !rect.empty());
  for (const Rect &other : {Rect{0, 2, 3, 4}, Rect{1, 0, 3, 4}, Rect{1, 2, 0, 4}, Rect{1, 2, 3, 0}}) {
    CHECK(!(rect == other));
    CHECK(other.empty() == (other.width * other.height == 0));
  }
  CHECK((Rect{1, 2, -3, 4}).empty() && (Rect{1, 2, 3, -4}).empty());
}

void a_mask_lies_where_it_is_put() {
  Bytes canvas(3 * 2 * 4, 0), layer(3 * 2 * 4, 255), levels = {0, 80, 99, 0, 0};
  Options options;
  options.mask = Mask{levels.data(), levels.size(), 2, 2, 3, {1, 0}};
  CHECK(blend(view(canvas, 3, 2), view(layer, 3, 2), options).changed == (Rect{2, 0, 1, 1}));
  CHECK(canvas[8] == 255 && canvas[11] == 80);
}

void erasing_shrinks_a_premultiplied_color() {
  Bytes canvas = {40, 80, 120, 160, 40, 80, 120, 160}, layer = {1, 2, 3, 64, 255, 255, 255, 0};
  const Options options = doing(BlendAction::erase, Mode::multiply);
  CHECK(changed(blend(row(canvas, Alpha::premultiplied), row(layer), options), {0, 0, 1, 1}));
  CHECK(canvas == (Bytes{30, 60, 90, 120, 40, 80, 120, 160}));
}

void a_picture_may_erase_itself() {
  Bytes canvas = {9, 9, 9, 255, 9, 9, 9, 255, 9, 9, 9, 255};
  Options options = doing(BlendAction::erase);
  options.to = {1, 0};
  CHECK(changed(blend(row(canvas), row(canvas), options), {1, 0, 2, 1}));
  CHECK(canvas == (Bytes{9, 9, 9, 255, 0, 0, 0, 0, 0, 0, 0, 0}));
}

void an_opaque_picture_has_no_alpha_to_erase() {
  Bytes canvas(4, 9), layer(4, 200), empty;
  Options options = doing(BlendAction::erase);
  for (int x : {0, 50}) {
    options.to = {x, 0};
    CHECK(blend(row(canvas, Alpha::opaque), row(layer), options).status == Status::no_alpha_to_erase);
  }
  CHECK(blend(row(empty, Alpha::opaque), row(layer), options).status == Status::no_alpha_to_erase);
  CHECK(canvas == Bytes(4, 9));
}

void nothing_shows_behind_an_opaque_picture() {
  Bytes canvas(4, 9), layer(4, 200);
  CHECK(changed(blend(row(canvas, Alpha::opaque), row(layer), doing(BlendAction::behind)), {}));
  CHECK(canvas == Bytes(4, 9));
}

void a_color_erases_through_a_mask() {
  Bytes canvas = {200, 100, 50, 200, 200, 100, 50, 200, 200, 100, 50, 200, 9, 9, 9, 0}, levels = {0, 128, 255, 255};
  Options options = doing(BlendAction::erase);
  options.mask = Mask{levels.data(), levels.size(), 4, 1, 4};
  CHECK(changed(blend_color(row(canvas), {0, 0, 0, 255}, options), {1, 0, 2, 1}));
  CHECK(canvas == (Bytes{200, 100, 50, 200, 200, 100, 50, 100, 0, 0, 0, 0, 9, 9, 9, 0}));
}

void alpha_lock_recolors_a_soft_edge() {
  Bytes canvas = {200, 100, 50, 128, 7, 7, 7, 0};
  Options options = doing(BlendAction::alpha_lock);
  options.opacity = 102;
  CHECK(changed(blend_color(row(canvas), {0, 0, 255, 255}, options), {0, 0, 1, 1}));
  CHECK(canvas == (Bytes{120, 60, 132, 128, 7, 7, 7, 0}));
}

void alpha_lock_leaves_no_halo() {
  Bytes canvas = {100, 50, 20, 128};
  const Options options = doing(BlendAction::alpha_lock, Mode::multiply);
  CHECK(changed(blend_color(row(canvas, Alpha::premultiplied), {255, 255, 255, 255}, options), {}));
  CHECK(canvas == (Bytes{100, 50, 20, 128}));
  CHECK(changed(blend_color(row(canvas, Alpha::premultiplied), {128, 128, 128, 255}, options), {0, 0, 1, 1}));
  CHECK(canvas == (Bytes{50, 25, 10, 128}));
}

void a_color_goes_behind_line_art() {
  Bytes canvas = {255, 0, 0, 255, 255, 0, 0, 102, 5, 5, 5, 0};
  CHECK(changed(blend_color(row(canvas), {0, 0, 255, 255}, doing(BlendAction::behind, Mode::screen)), {1, 0, 2, 1}));
  CHECK(canvas == (Bytes{255, 0, 0, 255, 102, 0, 153, 255, 0, 0, 255, 255}));
}

void a_color_has_no_edges() {
  const auto painted_in = [](const Rect &rect) {
    Bytes bytes;
    for (int i = 0; i < 12; i++) {
      const bool is_in = i % 4 < rect.width && i / 4 >= rect.y && i / 4 < rect.y + rect.height;
      for (std::uint8_t byte : is_in ? Bytes{30, 20, 10, 7} : Bytes{0, 0, 0, 7}) bytes.push_back(byte);
    }
    return bytes;
  };
  const auto check = [&](std::optional<Rect> area, const Rect &rect) {
    Bytes canvas = painted_in({});
    const Image to = {canvas.data(), canvas.size(), 4, 3, 16, Order::bgra, Alpha::opaque};
    Options options;
    options.to = {-1, 1};
    options.area = area;
    CHECK(changed(blend_color(to, {10, 20, 30, 255}, options), rect));
    CHECK(canvas == painted_in(rect));
  };

  check(Rect{most, -9, 3, 5}, {0, 1, 2, 2});
  check(Rect{least, least, most, most}, {0, 1, 4, 2});
  check(std::nullopt, {0, 0, 4, 3});
}

void a_color_is_opaque_by_default() {
  Bytes canvas(4, 9);
  CHECK(blend_color(row(canvas), {1, 2, 3}) && canvas == (Bytes{1, 2, 3, 255}));
}

void a_picture_is_flipped_either_way_or_both() {
  Bytes layer = grays({1, 2, 3, 4, 5, 6});
  CHECK(draws(view(layer, 3, 2), left_right(), 3, {3, 2, 1, 6, 5, 4}, {0, 0, 3, 2}));
  CHECK(draws(view(layer, 3, 2), top_bottom(), 3, {4, 5, 6, 1, 2, 3}, {0, 0, 3, 2}));
  CHECK(draws(view(layer, 3, 2), both_ways(), 3, {6, 5, 4, 3, 2, 1}, {0, 0, 3, 2}));
}

void an_edge_only_cuts_off_a_flipped_picture() {
  Bytes layer = grays({1, 2, 3, 4});
  CHECK(draws(row(layer), left_right({-1, 0}), 4, {3, 2, 1, 0}, {0, 0, 3, 1}));
  CHECK(draws(row(layer), left_right({2, 0}), 4, {0, 0, 4, 3}, {2, 0, 2, 1}));
}

void a_gap_in_the_area_is_flipped_too() {
  Bytes layer = grays({1, 2, 3, 4});
  Options options = top_bottom();
  options.area = Rect{0, 2, 1, 4};
  CHECK(draws(view(layer, 1, 4), options, 1, {0, 0, 4, 3}, {0, 2, 1, 2}));
}

void the_mask_and_the_clip_are_not_flipped() {
  Bytes layer = grays({10, 20, 30, 40}), levels = {255, 0, 51, 255};
  Options options = left_right();
  options.mask = Mask{levels.data(), levels.size(), 4, 1, 4};
  options.clip = Rect{0, 0, 3, 1};
  CHECK(draws(row(layer), options, 4, {40, 0, 4, 0}, {0, 0, 3, 1}));
}

void a_flipped_picture_erases() {
  Bytes canvas = grays({9, 9, 9}), layer = {1, 2, 3, 255, 1, 2, 3, 51, 1, 2, 3, 0};
  Options options = left_right();
  options.action = BlendAction::erase;
  CHECK(changed(blend(row(canvas), row(layer), options), {1, 0, 2, 1}));
  CHECK(canvas == (Bytes{9, 9, 9, 255, 9, 9, 9, 204, 0, 0, 0, 0}));
}

void a_flip_moves_whole_pixels() {
  Bytes canvas = grays({0, 0}), layer = {1, 2, 3, 255, 4, 5, 6, 255};
  Image to = row(canvas);
  to.order = Order::bgra;
  CHECK(changed(blend(to, row(layer), left_right()), {0, 0, 2, 1}));
  CHECK(canvas == (Bytes{6, 5, 4, 255, 3, 2, 1, 255}));
}

void the_largest_area_is_flipped() {
  Bytes layer = grays({1, 2, 3});
  Options wide = left_right(), tall = top_bottom();
  wide.area = Rect{0, 0, most, 1};
  tall.area = Rect{0, 0, 1, most};
  CHECK(draws(row(layer), wide, 4, {0, 0, 0, 0}, {}));
  wide.to.x = tall.to.y = least + 4;
  CHECK(draws(row(layer), wide, 4, {3, 2, 1, 0}, {0, 0, 3, 1}));
  CHECK(draws(view(layer, 1, 3), tall, 1, {3, 2, 1, 0}, {0, 0, 1, 3}));
}

void a_flip_makes_no_difference_to_a_color() {
  for (Options options : {Options{}, both_ways()}) {
    Bytes canvas = grays({0, 0, 0, 0}), levels = {255, 255, 51, 255};
    options.to = {1, 0};
    options.area = Rect{5, 5, 2, 1};
    options.mask = Mask{levels.data(), levels.size(), 4, 1, 4};
    CHECK(changed(blend_color(row(canvas), {50, 50, 50, 255}, options), {1, 0, 2, 1}));
    CHECK(canvas == grays({0, 50, 10, 0}));
  }
}

void a_flip_refuses_pictures_that_do_not_line_up() {
  Bytes memory = grays({1, 2, 3, 4, 5, 6});
  const Image wide = view(memory, 3, 2), tall = view(memory, 2, 3), askew = {&memory[1], 12, 3, 1, 12};
  for (const Options &options : {left_right(), top_bottom(), both_ways()}) {
    CHECK(blend(tall, wide, options).status == Status::unflippable_overlap);
    CHECK(blend(wide, askew, options).status == Status::unflippable_overlap);
  }
  CHECK(memory == grays({1, 2, 3, 4, 5, 6}));

  // The pixels that this reads are clear of those that it blends.
  Options options = left_right();
  options.area = Rect{0, 2, 2, 1};
  CHECK(blend(wide, tall, options) && memory == grays({6, 5, 3, 4, 5, 6}));
}

// The old pixel still shows wherever a clear one lands on it.
void a_layer_that_is_flipped_over_itself_blends_onto_its_old_pixels() {
  Bytes layer = {255, 0, 0, 255, 0, 0, 0, 0, 0, 0, 0, 0};
  CHECK(changed(blend(row(layer), row(layer), left_right()), {2, 0, 1, 1}));
  CHECK(layer == (Bytes{255, 0, 0, 255, 0, 0, 0, 0, 255, 0, 0, 255}));
}

void a_layer_is_turned_around_by_erasing_it_and_pasting_a_copy() {
  Bytes layer = {255, 0, 0, 255, 0, 0, 0, 0, 0, 0, 0, 0}, copy = layer;
  CHECK(changed(blend_color(row(layer), {0, 0, 0, 255}, doing(BlendAction::erase)), {0, 0, 1, 1}));
  CHECK(layer == Bytes(12, 0));
  CHECK(changed(blend(row(layer), row(copy), left_right()), {2, 0, 1, 1}));
  CHECK(layer == (Bytes{0, 0, 0, 0, 0, 0, 0, 0, 255, 0, 0, 255}));
}

void alpha_lock_keeps_the_alphas_of_a_layer_that_is_flipped_over_itself() {
  Bytes layer = {255, 0, 0, 255, 7, 7, 7, 0, 0, 0, 255, 102};
  Options options = left_right();
  options.action = BlendAction::alpha_lock;
  CHECK(changed(blend(row(layer), row(layer), options), {0, 0, 3, 1}));
  CHECK(layer == (Bytes{153, 0, 102, 255, 7, 7, 7, 0, 255, 0, 0, 102}));
}

void every_other_row_is_pasted_over_its_picture_but_only_flipped_where_it_lines_up() {
  const auto check = [](const Options &options, Status status, const Bytes &levels, const Rect &rect) {
    Bytes memory = grays({1, 2, 3, 4, 5, 6});
    const Result result = blend(view(memory, 1, 6), {memory.data(), 20, 1, 3, 8}, options);
    CHECK(result.status == status && numbers_of(result.changed) == numbers_of(rect));
    CHECK(memory == grays(levels));
  };
  Options two_rows = top_bottom();
  two_rows.area = Rect{0, 0, 1, 2};

  check({}, Status::ok, {1, 3, 5, 4, 5, 6}, {0, 1, 1, 2});
  check(top_bottom(), Status::unflippable_overlap, {1, 2, 3, 4, 5, 6}, {});
  check(two_rows, Status::ok, {3, 1, 3, 4, 5, 6}, {0, 0, 1, 2});
}

void a_faint_brush_or_eraser_stalls() {
  Bytes canvas = grays({63, 64}), layer = {200, 100, 50, 2, 200, 100, 50, 3};
  Options brush, eraser = doing(BlendAction::erase);
  brush.opacity = 2;
  eraser.opacity = 51;
  CHECK(changed(blend_color(row(canvas), {0, 0, 0, 255}, brush), {1, 0, 1, 1}));
  CHECK(canvas == grays({63, 63}));
  CHECK(changed(blend_color(row(layer), {0, 0, 0, 255}, eraser), {1, 0, 1, 1}));
  CHECK(layer == (Bytes{200, 100, 50, 2, 200, 100, 50, 2}));
}

void the_mask_times_the_opacity_is_rounded_first() {
  Bytes canvas = grays({0}), levels = {1};
  Options options;
  options.mask = Mask{levels.data(), levels.size(), 1, 1, 1};
  options.opacity = 127;
  CHECK(changed(blend_color(row(canvas), {255, 255, 255, 255}, options), {}) && canvas == grays({0}));
  options.opacity = 128;
  CHECK(changed(blend_color(row(canvas), {255, 255, 255, 255}, options), {0, 0, 1, 1}) && canvas == grays({1}));
}

void a_mask_overlaps_the_destination_by_its_whole_size() {
  Bytes memory = {9, 9, 9, 255, 255};
  Options options;
  options.mask = Mask{&memory[4], 1, 1, 1, 1};
  CHECK(blend_color({memory.data(), 5, 1, 1, 4}, {1, 2, 3, 255}, options).status == Status::mask_overlaps);
  CHECK(memory == (Bytes{9, 9, 9, 255, 255}));
  CHECK(changed(blend_color({memory.data(), 4, 1, 1, 4}, {1, 2, 3, 255}, options), {0, 0, 1, 1}));
  CHECK(memory == (Bytes{1, 2, 3, 255, 255}));
}

void blend_reads_a_color_as_an_empty_picture() {
  Bytes canvas = grays({9});
  CHECK(changed(blend(row(canvas), {0, 0, 0, 255}), {}) && canvas == grays({9}));
  CHECK(changed(blend_color(row(canvas), {0, 0, 0, 255}), {0, 0, 1, 1}) && canvas == grays({0}));
}

// These are ways to call the library that a second `blend`, or a new field or status in the wrong
// place, would break.
void older_callers_still_compile() {
  static_assert(int(Status::bad_argument) == 6 && int(Status::no_alpha_to_erase) == 7);
  Bytes canvas(4, 0), layer(4, 255);
  const auto function = &blend;
  CHECK(blend(row(canvas), {}) && blend(row(canvas), {0, 0, 0, 0}));
  CHECK(function(row(canvas), row(layer), {{0, 0}, {}, {}, {}, Mode::normal, 80}));
  CHECK(canvas == (Bytes{255, 255, 255, 80}));
}

}  // namespace

int main(int argc, char **argv) {
  choose_vector_code(argc, argv);

  every_option_reaches_the_library();
  the_defaults_are_a_plain_paste();
  rectangles_compare_by_every_number();
  a_mask_lies_where_it_is_put();
  erasing_shrinks_a_premultiplied_color();
  a_picture_may_erase_itself();
  an_opaque_picture_has_no_alpha_to_erase();
  nothing_shows_behind_an_opaque_picture();
  a_color_erases_through_a_mask();
  alpha_lock_recolors_a_soft_edge();
  alpha_lock_leaves_no_halo();
  a_color_goes_behind_line_art();
  a_color_has_no_edges();
  a_color_is_opaque_by_default();
  a_picture_is_flipped_either_way_or_both();
  an_edge_only_cuts_off_a_flipped_picture();
  a_gap_in_the_area_is_flipped_too();
  the_mask_and_the_clip_are_not_flipped();
  a_flipped_picture_erases();
  a_flip_moves_whole_pixels();
  the_largest_area_is_flipped();
  a_flip_makes_no_difference_to_a_color();
  a_flip_refuses_pictures_that_do_not_line_up();
  a_layer_that_is_flipped_over_itself_blends_onto_its_old_pixels();
  a_layer_is_turned_around_by_erasing_it_and_pasting_a_copy();
  alpha_lock_keeps_the_alphas_of_a_layer_that_is_flipped_over_itself();
  every_other_row_is_pasted_over_its_picture_but_only_flipped_where_it_lines_up();
  a_faint_brush_or_eraser_stalls();
  the_mask_times_the_opacity_is_rounded_first();
  a_mask_overlaps_the_destination_by_its_whole_size();
  blend_reads_a_color_as_an_empty_picture();
  older_callers_still_compile();
  std::puts("The examples passed.");
}

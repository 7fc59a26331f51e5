// Tests that a call stays inside its pictures' rows, by making the memory around them inaccessible.
#include <sys/mman.h>
#include <unistd.h>

#include <algorithm>

#include "calls.hpp"
#include "check.hpp"
#include "random_calls.hpp"
#include "vector_code.hpp"

using namespace layer_blend;

namespace {

// Pages of noise, each between two that end the process if they're read or written.
class FencedPages {
 public:
  const std::size_t page = sysconf(_SC_PAGESIZE);

  explicit FencedPages(std::size_t count) : size_((2 * count + 1) * page) {
    void *memory = mmap(nullptr, size_, PROT_NONE, MAP_PRIVATE | MAP_ANONYMOUS, -1, 0);
    CHECK(memory != MAP_FAILED);
    start_ = static_cast<std::uint8_t *>(memory);
    for (std::size_t i = 0; i < count; i++) {
      CHECK(mprotect(at(i), page, PROT_READ | PROT_WRITE) == 0);
      fill_with_noise(at(i), page);
    }
  }
  ~FencedPages() { munmap(start_, size_); }

  std::uint8_t *at(std::size_t i) const { return start_ + (2 * i + 1) * page; }

  // Returns a picture with a row in each page, so that a fence is right before or after every row.
  Image rows(std::int64_t width, std::int64_t height, bool is_at_end, int pixel_size = 4) const {
    const std::size_t row_size = pixel_size * width, stride = 2 * page;
    std::uint8_t *data = at(0) + (is_at_end ? page - row_size : 0);
    return {data, (height - 1) * stride + row_size, width, height, std::int64_t(stride)};
  }

 private:
  std::size_t size_;
  std::uint8_t *start_;
};

// Comparing bytes afterward wouldn't notice padding that's written with the value that it had.
void padding_is_neither_read_nor_written() {
  FencedPages canvas(3), layer(3), levels(3);
  for (std::int64_t width = 1; width <= 70; width++) {
    for (bool is_at_end : {false, true}) {
      const Image to = canvas.rows(width, 3, is_at_end), from = layer.rows(width, 3, is_at_end);
      Options options;
      for (options.to.x = -width; options.to.x <= width; options.to.x++) {
        options.to.y = below(5) - 2;
        const Image mask = levels.rows(width, 3, is_at_end, 1);
        options.mask = Mask{mask.data, mask.size, width, 3, mask.stride, options.to};
        if (below(2)) options.mask.reset();
        options.mode = any_mode();
        options.action = any_action(to);
        CHECK(blend(to, from, options));
        CHECK(blend(to, to, options));
        CHECK(blend_color(to, any_color(), options));
        Options flipped = options;
        add_any_flip(flipped);
        CHECK(blend(to, from, flipped) && blend(to, to, flipped));
      }
    }
  }
}

// Only the two rows are backed by memory.
void rows_may_be_more_than_4_gigabytes_apart() {
  const std::int64_t stride = 5LL << 30;
  const std::size_t size = stride + 80;
  void *memory = mmap(nullptr, size, PROT_NONE, MAP_PRIVATE | MAP_ANONYMOUS, -1, 0);
  CHECK(memory != MAP_FAILED);
  const Image huge = {static_cast<std::uint8_t *>(memory), size, 20, 2, stride};
  for (int y : {0, 1}) CHECK(mprotect(huge.data + y * stride, 80, PROT_READ | PROT_WRITE) == 0);

  Bytes white(80, 255);
  Options down, up;
  down.to = {0, 1};
  up.to = {3, -1};
  CHECK(blend(huge, view(white, 20, 1), down).changed == (Rect{0, 1, 20, 1}));
  CHECK(blend(huge, huge, up).changed == (Rect{3, 0, 17, 1}));

  // The first row is now white but for three pixels, or 12 levels of a mask. The second is all white.
  Bytes copy(160), stencil(160), paint(160, 255);
  Options masked;
  masked.mask = Mask{huge.data, size, 20, 2, stride};
  CHECK(blend(view(copy, 20, 2), huge).changed == (Rect{0, 0, 20, 2}));
  CHECK(blend(view(stencil, 20, 2), view(paint, 20, 2), masked).changed == (Rect{0, 0, 20, 2}));
  CHECK(std::count(copy.begin(), copy.end(), 255) == 4 * 37);
  CHECK(std::count(stencil.begin(), stencil.end(), 255) == 4 * 28);

  // A picture may also start that far into one that it overlaps.
  const Image second_row = {huge.data + stride, 80, 20, 1, 80};
  Options subtract;
  subtract.mode = Mode::subtract;
  CHECK(blend(second_row, huge, subtract).changed == (Rect{3, 0, 17, 1}));
  CHECK(blend(huge, second_row).changed == (Rect{0, 0, 20, 1}));
  CHECK(blend_color(huge, {1, 2, 3}).changed == (Rect{0, 0, 20, 2}));
  CHECK(second_row.data[78] == 3);

  huge.data[0] = 77;
  CHECK(blend(huge, huge, both_ways()).changed == (Rect{0, 0, 20, 2}));
  CHECK(huge.data[0] == 1 && second_row.data[76] == 77);
  munmap(memory, size);
}

void no_numbers_crash_it() {
  FencedPages pages(3);
  const auto wild_image = [&](int i) {
    return Image{pages.at(i), pages.page, wild_number(), wild_number(), below(4) ? 144 : wild_number()};
  };

  int drawn = 0;
  for (int i = 0; i < 200000; i++) {
    Options options;
    options.to = {wild_number(), wild_number()};
    if (below(2)) options.area = wild_rect();
    if (below(4) == 0) options.clip = wild_rect();
    if (below(4) == 0) {
      const Image mask = wild_image(2);
      options.mask = Mask{mask.data, mask.size, mask.width, mask.height, mask.stride, {wild_number(), wild_number()}};
    }
    options.mode = Mode::difference;
    const Result result = blend(wild_image(0), wild_image(below(2)), options);
    CHECK(result.status != Status::bad_argument);
    drawn += !result.changed.empty();
    CHECK(blend_color(wild_image(0), any_color(), options).status != Status::bad_argument);
    add_any_flip(options);
    CHECK(blend(wild_image(0), wild_image(below(2)), options).status != Status::bad_argument);
  }
  CHECK(drawn > 1000);
}

}  // namespace

int main(int argc, char **argv) {
  choose_vector_code(argc, argv);

  padding_is_neither_read_nor_written();
  rows_may_be_more_than_4_gigabytes_apart();
  no_numbers_crash_it();
  std::puts("The tests of memory passed.");
}

// Tests the calls that come after a signal's handler has jumped out of one. What such a jump leaves
// on the stack depends on the compiler, so this is built both with and without optimization.
#include <setjmp.h>
#include <signal.h>
#include <sys/mman.h>
#include <unistd.h>

#include <algorithm>
#include <array>
#include <vector>

#include "check.hpp"
#include "layer_blend.hpp"

using namespace layer_blend;

namespace {

sigjmp_buf way_back;

void jump_back(int) { siglongjmp(way_back, 1); }

// Like the next two, this isn't inlined, so that its pixels lie where the abandoned call's frames were.
__attribute__((noinline)) void a_transparent_color_changes_nothing() {
  std::uint8_t pixels[4096] = {};
  const Result result = blend_color({pixels, 4096, 32, 32, 128}, {0, 0, 0, 0});
  CHECK(result && result.changed == Rect{});
  CHECK(std::count(pixels, pixels + 4096, 0) == 4096);
}

__attribute__((noinline)) void a_picture_flips_over_itself() {
  std::uint8_t pixels[4096];
  for (int i = 0; i < 4096; i++) pixels[i] = i % 4 == 3 ? 255 : i / 4 % 32;
  const Image picture = {pixels, 4096, 32, 32, 128};
  Options options;
  options.flip_left_right = true;
  const Result result = blend(picture, picture, options);
  CHECK(result && result.changed == (Rect{0, 0, 32, 32}));
  for (int i = 0; i < 4096; i++) CHECK(pixels[i] == (i % 4 == 3 ? 255 : 31 - i / 4 % 32));
}

__attribute__((noinline)) void an_unknown_mode_is_refused_and_a_known_one_paints() {
  using Pixel = std::array<std::uint8_t, 4>;
  Pixel pixel = {9, 9, 9, 255};
  const Image picture = {pixel.data(), 4, 1, 1, 4};
  Options unknown;
  unknown.mode = Mode(200);
  CHECK(blend_color(picture, {1, 2, 3, 255}, unknown).status == Status::bad_argument);
  CHECK(pixel == (Pixel{9, 9, 9, 255}));

  const Result result = blend_color(picture, {1, 2, 3, 255});
  CHECK(result && result.changed == (Rect{0, 0, 1, 1}));
  CHECK(pixel == (Pixel{1, 2, 3, 255}));
}

void a_timer_may_cancel_a_call() {
  std::vector<std::uint8_t> canvas(3840 * 2160 * 4);
  signal(SIGALRM, jump_back);

  // On a busy machine the timer may miss the call. It hit if the first pixel is painted, but not the last.
  do {
    std::fill(canvas.begin(), canvas.end(), 0);
    if (sigsetjmp(way_back, 1) == 0) {
      ualarm(1000, 0);
      CHECK(blend_color({canvas.data(), canvas.size(), 3840, 2160, 3840 * 4}, {1, 2, 3, 128}));
      for (;;) pause();
    }
  } while (canvas.front() == 0 || canvas.back() != 0);

  a_transparent_color_changes_nothing();
  a_transparent_color_changes_nothing();
  an_unknown_mode_is_refused_and_a_known_one_paints();
}

void a_fault_in_the_source_may_end_a_call() {
  const std::size_t half = 32 * 256, readable = std::max<std::size_t>(half, sysconf(_SC_PAGESIZE));
  void *memory = mmap(nullptr, readable + half, PROT_NONE, MAP_PRIVATE | MAP_ANONYMOUS, -1, 0);
  CHECK(memory != MAP_FAILED && mprotect(memory, readable, PROT_READ | PROT_WRITE) == 0);
  std::uint8_t *layer = static_cast<std::uint8_t *>(memory) + readable - half;
  std::fill_n(layer, half, 255);
  std::vector<std::uint8_t> canvas(2 * half);

  signal(SIGSEGV, jump_back);
  if (sigsetjmp(way_back, 1) == 0) {
    (void)blend({canvas.data(), 2 * half, 64, 64, 256}, {layer, 2 * half, 64, 64, 256});
    CHECK(!"The source's last 32 rows were read.");
  }
  signal(SIGSEGV, SIG_DFL);

  a_picture_flips_over_itself();
  an_unknown_mode_is_refused_and_a_known_one_paints();
}

}  // namespace

int main() {
  a_timer_may_cancel_a_call();
  a_fault_in_the_source_may_end_a_call();
  std::puts("The tests of jumps passed.");
}

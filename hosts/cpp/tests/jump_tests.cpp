// Tests calls that a signal's handler jumps out of, and the calls that come after. What such a jump
// leaves on the stack depends on the compiler, so this is built both with and without optimization.
#include <setjmp.h>
#include <signal.h>
#include <sys/mman.h>
#include <unistd.h>

#include <algorithm>
#include <array>

#include "calls.hpp"
#include "check.hpp"
#include "model.hpp"
#include "random_calls.hpp"
#include "vector_code.hpp"

using namespace layer_blend;

namespace {

sigjmp_buf way_back;

void jump_back(int) { siglongjmp(way_back, 1); }

// Like the next two, this isn't inlined, so that its pixels lie where the abandoned call's frames were.
__attribute__((noinline)) void a_transparent_color_changes_nothing() {
  std::uint8_t pixels[4096] = {};
  const Result result = blend_color({pixels, 4096, 32, 32, 128}, {0, 0, 0, 0});
  CHECK(result && result.changed == Rect{});
  CHECK(std::count(pixels, pixels + 4096, 0) == 4096);
}

__attribute__((noinline)) void a_picture_flips_over_itself() {
  std::uint8_t pixels[4096];
  for (int i = 0; i < 4096; i++) pixels[i] = i % 4 == 3 ? 255 : i / 4 % 32;
  const Image picture = {pixels, 4096, 32, 32, 128};
  Options options;
  options.flip_left_right = true;
  const Result result = blend(picture, picture, options);
  CHECK(result && result.changed == (Rect{0, 0, 32, 32}));
  for (int i = 0; i < 4096; i++) CHECK(pixels[i] == (i % 4 == 3 ? 255 : 31 - i / 4 % 32));
}

__attribute__((noinline)) void an_unknown_mode_is_refused_and_a_known_one_paints() {
  using Pixel = std::array<std::uint8_t, 4>;
  Pixel pixel = {9, 9, 9, 255};
  const Image picture = {pixel.data(), 4, 1, 1, 4};
  Options unknown;
  unknown.mode = Mode(200);
  CHECK(blend_color(picture, {1, 2, 3, 255}, unknown).status == Status::bad_argument);
  CHECK(pixel == (Pixel{9, 9, 9, 255}));

  const Result result = blend_color(picture, {1, 2, 3, 255});
  CHECK(result && result.changed == (Rect{0, 0, 1, 1}));
  CHECK(pixel == (Pixel{1, 2, 3, 255}));
}

void a_timer_may_cancel_a_call() {
  Bytes canvas(3840 * 2160 * 4);
  signal(SIGALRM, jump_back);

  // On a busy machine the timer may miss the call. It hit if the first pixel is painted, but not the last.
  do {
    std::fill(canvas.begin(), canvas.end(), 0);
    if (sigsetjmp(way_back, 1) == 0) {
      ualarm(1000, 0);
      CHECK(blend_color({canvas.data(), canvas.size(), 3840, 2160, 3840 * 4}, {1, 2, 3, 128}));
      for (;;) pause();
    }
  } while (canvas.front() == 0 || canvas.back() != 0);

  a_transparent_color_changes_nothing();
  a_transparent_color_changes_nothing();
  an_unknown_mode_is_refused_and_a_known_one_paints();
}

void a_fault_in_the_source_may_end_a_call() {
  const std::size_t half = 32 * 256, readable = std::max<std::size_t>(half, sysconf(_SC_PAGESIZE));
  void *memory = mmap(nullptr, readable + half, PROT_NONE, MAP_PRIVATE | MAP_ANONYMOUS, -1, 0);
  CHECK(memory != MAP_FAILED && mprotect(memory, readable, PROT_READ | PROT_WRITE) == 0);
  std::uint8_t *layer = static_cast<std::uint8_t *>(memory) + readable - half;
  std::fill_n(layer, half, 255);
  Bytes canvas(2 * half);

  signal(SIGSEGV, jump_back);
  if (sigsetjmp(way_back, 1) == 0) {
    (void)blend({canvas.data(), 2 * half, 64, 64, 256}, {layer, 2 * half, 64, 64, 256});
    CHECK(!"The source's last 32 rows were read.");
  }
  signal(SIGSEGV, SIG_DFL);

  a_picture_flips_over_itself();
  an_unknown_mode_is_refused_and_a_known_one_paints();
}

// Makes a paste, and jumps out of it if it touches `page`. With no page, it makes the paste over and
// over until a timer jumps out, which may be at any instruction. Returns whether there was a jump.
bool abandon(const Paste &paste, std::uint8_t *page, std::size_t page_size) {
  const int cause = page ? SIGSEGV : SIGALRM;
  signal(cause, jump_back);
  volatile bool has_jumped = true;
  if (sigsetjmp(way_back, 1) == 0) {
    if (!page) {
      for (ualarm(1 + below(50), 0);;) (void)paste.run();
    }
    CHECK(mprotect(page, page_size, below(2) ? PROT_NONE : PROT_READ) == 0);
    (void)paste.run();
    has_jumped = false;
  }
  signal(cause, SIG_DFL);
  if (page) CHECK(mprotect(page, page_size, PROT_READ | PROT_WRITE) == 0);
  return has_jumped;
}

// Checks a call from below some noise on the stack, which covers any earlier call's frames.
__attribute__((noinline)) void check_call_below_noise(Bytes &memory, const Paste &paste) {
  volatile std::uint64_t noise[2048];
  const std::uint64_t seed = rng();
  for (std::size_t i = 0; i < std::size(noise); i++) noise[i] = seed * i;
  check_call(memory, paste);
  for (std::size_t i = 0; i < std::size(noise); i++) CHECK(noise[i] == seed * i);
}

void an_abandoned_call_leaves_no_trace_but_its_pixels(Source source) {
  Bytes memory(3 * room);
  const auto any_call = [&](Source kind) {
    Paste paste = any_paste_from(memory, kind);
    if (below(2)) add_any_flip(paste.options);
    if (below(4) == 0) disturb(paste, memory);
    return paste;
  };

  const std::size_t page_size = sysconf(_SC_PAGESIZE);
  const std::size_t first_page = -reinterpret_cast<std::uintptr_t>(memory.data()) % page_size;
  const std::int64_t page_count = first_page < memory.size() ? (memory.size() - first_page) / page_size : 0;
  int drawn = 0;
  for (int i = 0; i < 3000; i++) {
    fill_with_noise(memory.data(), memory.size());
    const Paste paste = any_call(source);
    Bytes expected = memory;
    std::uint8_t *page = i % 2 && page_count > 0 ? &memory[first_page + below(page_count) * page_size] : nullptr;
    drawn += abandon(paste, page, page_size) && memory != expected;

    // The pixels that it was to blend may hold anything.
    const bool is_valid = faults_of(paste).empty();
    for (std::int64_t y = 0; is_valid && y < paste.to.height; y++) {
      for (std::int64_t x = 0; x < paste.to.width; x++) {
        const std::uint8_t *pixel = paste.to.data + y * paste.to.stride + 4 * x;
        if (source_of(paste, x, y)) std::copy_n(pixel, 4, &expected[pixel - memory.data()]);
      }
    }
    CHECK(memory == expected);

    check_call_below_noise(memory, any_call(Source(below(3))));
  }
  CHECK(drawn > 0);
}

}  // namespace

int main(int argc, char **argv) {
  choose_vector_code(argc, argv);

  a_timer_may_cancel_a_call();
  a_fault_in_the_source_may_end_a_call();
  for (Source source : sources) an_abandoned_call_leaves_no_trace_but_its_pixels(source);
  std::puts("The tests of jumps passed.");
}

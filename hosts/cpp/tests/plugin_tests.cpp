// Tests that the library never allocates, even in a plug-in. It takes the path of plugin.cpp's.
#include <dlfcn.h>

#include <array>
#include <cerrno>
#include <set>
#include <thread>
#include <vector>

#include "check.hpp"
#include "layer_blend.hpp"

using namespace layer_blend;

namespace {

thread_local bool is_out_of_memory = false;
thread_local int failed_allocations = 0;

bool may_allocate() {
  failed_allocations += is_out_of_memory;
  return !is_out_of_memory;
}

}  // namespace

// These take the place of glibc's allocator, for the loader too.
extern "C" {
void *__libc_malloc(std::size_t), *__libc_calloc(std::size_t, std::size_t);
void *__libc_realloc(void *, std::size_t), *__libc_memalign(std::size_t, std::size_t);

void *malloc(std::size_t size) { return may_allocate() ? __libc_malloc(size) : nullptr; }
void *calloc(std::size_t count, std::size_t size) { return may_allocate() ? __libc_calloc(count, size) : nullptr; }
void *realloc(void *block, std::size_t size) { return may_allocate() ? __libc_realloc(block, size) : nullptr; }
void *memalign(std::size_t step, std::size_t size) { return may_allocate() ? __libc_memalign(step, size) : nullptr; }
void *aligned_alloc(std::size_t step, std::size_t size) { return memalign(step, size); }
int posix_memalign(void **block, std::size_t step, std::size_t size) { return (*block = memalign(step, size)) ? 0 : ENOMEM; }
}

namespace {

using Pixel = std::array<std::uint8_t, 4>;

void *plugin;

// Calls one of the plug-in's functions while every allocation fails, and checks that none is tried.
template <typename Source>
Result call(const char *name, const Image &to, const Source &from, const Options &options) {
  const auto function = reinterpret_cast<void (*)(const Image &, const Source &, const Options &, Result &)>(dlsym(plugin, name));
  CHECK(function);
  Result result;
  is_out_of_memory = true;
  function(to, from, options, result);
  is_out_of_memory = false;
  CHECK(failed_allocations == 0);
  return result;
}

void a_pixel_is_painted() {
  Pixel pixel = {};
  CHECK(call("paint", {pixel.data(), 4, 1, 1, 4}, SolidColor{1, 2, 3, 255}, {}));
  CHECK(pixel == (Pixel{1, 2, 3, 255}));
}

void an_unknown_action_is_refused() {
  Pixel pixel = {};
  Options unknown;
  unknown.action = BlendAction(200);
  CHECK(call("paint", {pixel.data(), 4, 1, 1, 4}, SolidColor{1, 2, 3, 255}, unknown).status == Status::bad_argument);
  CHECK(pixel == Pixel{});
}

// Each way into the library gets each of these options, as a new thread's first call.
void no_call_allocates_however_it_ends() {
  std::vector<std::uint8_t> canvas(2400, 100), layer(2400, 200), levels(600, 50);
  const Image to = {canvas.data(), 2400, 300, 2, 1200};
  const Image too_short = {canvas.data(), 2399, 300, 2, 1200};
  const Image window = {canvas.data(), 2400, 300, 2, 1200, Order::bgra, Alpha::opaque};
  const ConstImage apart = {layer.data(), 2400, 300, 2, 1200}, askew = {&canvas[1], 1200, 300, 1, 1200};

  std::vector<Options> all(9);
  all[1].flip_left_right = true;
  all[2].flip_top_bottom = true;
  all[3].action = BlendAction::erase;
  all[4].mask = Mask{levels.data(), 600, 300, 2, 300};
  all[5].mask = Mask{levels.data(), 599, 300, 2, 300};
  all[6].mask = Mask{canvas.data(), 600, 300, 2, 300};
  all[7].clip = Rect{0, 0, -1, 1};
  all[8].mode = Mode(200);

  std::set<Status> seen;
  const auto on_new_thread = [&](const char *name, const auto &...arguments) {
    std::thread([&] { seen.insert(call(name, arguments...).status); }).join();
  };
  for (const Options &options : all) {
    for (const Image &destination : {to, too_short, window}) {
      on_new_thread("paint", destination, SolidColor{1, 2, 3, 128}, options);
      for (const ConstImage &source : {apart, askew, ConstImage(to), ConstImage(too_short)}) {
        on_new_thread("paste", destination, source, options);
      }
    }
  }
  CHECK(seen.size() == std::size_t(Status::unflippable_overlap) + 1);
}

}  // namespace

int main(int argc, char **argv) {
  CHECK(argc == 2);
  plugin = dlopen(argv[1], RTLD_LAZY);
  CHECK(plugin);

  a_pixel_is_painted();
  std::thread(a_pixel_is_painted).join();
  std::thread(an_unknown_action_is_refused).join();
  no_call_allocates_however_it_ends();
  std::puts("The tests of a plug-in passed.");
}

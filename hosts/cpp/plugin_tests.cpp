// Tests that the library never allocates, even in a plug-in. It takes the path of plugin.cpp's.
#include <dlfcn.h>

#include <array>
#include <cerrno>
#include <thread>

#include "check.hpp"
#include "layer_blend.hpp"

using namespace layer_blend;

namespace {

thread_local bool is_out_of_memory = false;
thread_local int failed_allocations = 0;

bool may_allocate() {
  failed_allocations += is_out_of_memory;
  return !is_out_of_memory;
}

}  // namespace

// These take the place of glibc's allocator, for the loader too.
extern "C" {
void *__libc_malloc(std::size_t), *__libc_calloc(std::size_t, std::size_t);
void *__libc_realloc(void *, std::size_t), *__libc_memalign(std::size_t, std::size_t);

void *malloc(std::size_t size) { return may_allocate() ? __libc_malloc(size) : nullptr; }
void *calloc(std::size_t count, std::size_t size) { return may_allocate() ? __libc_calloc(count, size) : nullptr; }
void *realloc(void *block, std::size_t size) { return may_allocate() ? __libc_realloc(block, size) : nullptr; }
void *memalign(std::size_t step, std::size_t size) { return may_allocate() ? __libc_memalign(step, size) : nullptr; }
void *aligned_alloc(std::size_t step, std::size_t size) { return memalign(step, size); }
int posix_memalign(void **block, std::size_t step, std::size_t size) { return (*block = memalign(step, size)) ? 0 : ENOMEM; }
}

namespace {

using Pixel = std::array<std::uint8_t, 4>;

void *plugin;

// Calls one of the plug-in's functions while every allocation fails, and checks that none is tried.
template <typename Source>
Result call(const char *name, const Image &to, const Source &from, const Options &options) {
  const auto function = reinterpret_cast<void (*)(const Image &, const Source &, const Options &, Result &)>(dlsym(plugin, name));
  CHECK(function);
  Result result;
  is_out_of_memory = true;
  function(to, from, options, result);
  is_out_of_memory = false;
  CHECK(failed_allocations == 0);
  return result;
}

void a_pixel_is_painted() {
  Pixel pixel = {};
  CHECK(call("paint", {pixel.data(), 4, 1, 1, 4}, SolidColor{1, 2, 3, 255}, {}));
  CHECK(pixel == (Pixel{1, 2, 3, 255}));
}

void an_unknown_action_is_refused() {
  Pixel pixel = {};
  Options unknown;
  unknown.action = BlendAction(200);
  CHECK(call("paint", {pixel.data(), 4, 1, 1, 4}, SolidColor{1, 2, 3, 255}, unknown).status == Status::bad_argument);
  CHECK(pixel == Pixel{});
}

}  // namespace

int main(int argc, char **argv) {
  CHECK(argc == 2);
  plugin = dlopen(argv[1], RTLD_LAZY);
  CHECK(plugin);

  a_pixel_is_painted();
  std::thread(a_pixel_is_painted).join();
  std::thread(an_unknown_action_is_refused).join();
  std::puts("The tests of a plug-in passed.");
}

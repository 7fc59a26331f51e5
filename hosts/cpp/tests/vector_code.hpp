// Lets a test program run the SSE code, which is all that a processor without AVX2 has.
#pragma once

#include <cstdint>
#include <string_view>

#include "check.hpp"

#ifdef __x86_64__
// Stet's runtime calls this as the program loads, with a bit for each kind of instruction that the
// processor has, and the vector code picks its version by those. It's in no header, but Stet has no
// flag to leave out AVX2, as it has for AVX-512.
extern "C" void layer_blend_stet_set_processor_level(std::uint64_t level);
inline void do_without_avx() { layer_blend_stet_set_processor_level(0); }
#else
inline void do_without_avx() {}
#endif

// Takes a test program's arguments, which are `--no-avx` or none.
inline void choose_vector_code(int argc, char **argv) {
  if (argc == 1) return;
  CHECK(argc == 2 && std::string_view(argv[1]) == "--no-avx");
  do_without_avx();
}

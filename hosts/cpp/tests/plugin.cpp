// The shared object that plugin_tests.cpp loads.
#include "layer_blend.hpp"

using namespace layer_blend;

// This is too large for the spare room in each thread, so the loader allocates all of the plug-in's
// thread-local data when a thread first uses any.
thread_local char own[256];

extern "C" void paint(const Image &to, const SolidColor &color, const Options &options, Result &result) {
  result = blend_color(to, color, options);
}

extern "C" void paste(const Image &to, const ConstImage &from, const Options &options, Result &result) {
  result = blend(to, from, options);
}

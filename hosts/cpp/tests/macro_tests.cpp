// Tests the header among macros like those of windows.h. test/hosts.sh builds this with all, some and
// none of the standard headers before it, since those may use such a name or undefine it.

// These count their uses, which shows that they're still the caller's own.
int macro_uses = 0;
#define min(a, b) (macro_uses++, (a) < (b) ? (a) : (b))
#define max(a, b) (macro_uses++, (a) > (b) ? (a) : (b))

// These are its other macros whose names a graphics library might use.
#define near
#define far
#define small char
#define interface struct
#define RGB(red, green, blue) 0
#define OPAQUE 2
#define TRANSPARENT 1
#define DIFFERENCE 11
#define ERROR 0

#include "layer_blend.hpp"

#include "check.hpp"

using namespace layer_blend;

int main() {
  std::uint8_t pixels[] = {1, 1, 1, 255, 2, 2, 2, 255, 3, 3, 3, 255};
  const std::uint8_t expected[] = {1, 1, 1, 255, 1, 1, 1, 255, 2, 2, 2, 255};
  const Image row = {pixels, 12, 3, 1, 12};
  Options options;
  options.to = {1, 0};
  const Result result = blend(row, row, options);
  CHECK(result && result.changed == (Rect{1, 0, 2, 1}));
  for (int i = 0; i < 12; i++) CHECK(pixels[i] == expected[i]);

  CHECK(min(1, 2) == 1 && max(1, 2) == 2 && macro_uses == 2);
  std::puts("The tests of macros passed.");
}

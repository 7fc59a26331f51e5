# layer_blend

Blends one rectangle of pixels onto another, in place, for a program in C++17. You keep your own
buffers. It clips the rectangle, converts between channel orders and alpha conventions, applies a
mask, an opacity and a blend mode in integer arithmetic, and returns the smallest rectangle that
holds every changed pixel. It can also flip the picture, paint with a color, erase, lock the alpha and
paint behind. It has no state and uses no heap.

```cpp
#include <cstdio>
#include <vector>

#include "layer_blend.hpp"

int main() {
  using namespace layer_blend;
  std::vector<std::uint8_t> screen(640 * 480 * 4, 255), sticker(100 * 100 * 4, 128);

  // The bytes and their number, then the width, the height and the bytes from one row to the next.
  Image window{screen.data(), screen.size(), 640, 480, 640 * 4, Order::bgra, Alpha::opaque};
  ConstImage layer{sticker.data(), sticker.size(), 100, 100, 100 * 4, Order::rgba, Alpha::straight};

  Options options;
  options.to = {-30, 420};  // This is partly off the canvas.
  options.mode = Mode::multiply;

  Result result = blend(window, layer, options);
  if (!result) return 1;  // It was refused, and result.status says why.
  std::printf("Redraw %d x %d\n", int(result.changed.width), int(result.changed.height));  // 70 x 60
}
```

## Building
Save that as example.cpp, and run this with gcc or clang:

```sh
stet release layer_blend.stet --lib c --freestanding -o out
cc -O2 -ffreestanding -fPIC -c out/layer_blend_rt.c -o out/rt.o
link="-std=c++17 -O2 -Iout -Ihosts/cpp out/rt.o out/liblayer_blend.a -pthread"
c++ example.cpp $link -o out/example && out/example
c++ hosts/cpp/demo.cpp $link -o out/demo && out/demo out/demo.ppm
```

The demo draws every mode, a mask, a paste off the canvas, a window over itself, each painting
tool, a flipped picture and its reflection.

For a plug-in, add `-fPIC -shared` to the `c++` line. `--freestanding` leaves out the part of Stet's
runtime that keeps state for each thread, so the library needs only `memmove` and `memset`. Stet
refuses that flag for a Windows target, so write `--no-try` in its place there. The header never calls
that part of the runtime, however the library is built.

## Canceling a call
A signal's handler may jump out of a call with `siglongjmp`, as for a timer or a memory fault. That has
no effect on any later call, whether it pasted a picture, overlapped itself or painted a color. Its own
work may be half done, so the pixels that it was to blend may hold anything, but no other byte of yours
has changed.

No call allocates or ends your program, whether it succeeds or is refused, on any thread, in a program
or in a plug-in. That takes buffers whose sizes are true, and about 8 KB of stack.

## Flipping
`flip_left_right` and `flip_top_bottom` mirror the `area`, or the whole source if there's none, inside
its own rectangle, whose top left corner still goes to `to`. That comes before any clipping. The mask,
the `clip` and the returned rectangle aren't flipped, and a flip makes no difference to a color.

```cpp
// Turn the sticker around.
Options turned;
turned.to = {200, 100};
turned.flip_left_right = true;
Result pasted = blend(window, layer, turned);

// Reflect that part of the window below itself.
Options reflection;
reflection.area = Rect{200, 100, 100, 100};
reflection.to = {200, 200};
reflection.flip_top_bottom = true;
reflection.opacity = 100;
Result reflected = blend(window, window, reflection);
```

Any part of a picture can be flipped over any other part, or in place, and gives what a separate copy
would. A flip is refused, with `unflippable_overlap`, only if it would read and blend the same bytes
through two pictures that don't line up, as with different strides or a start in the middle of a
pixel. Copy the source first in that case. NOTES.md has the exact rule.

## Painting tools
`blend_color` takes a color in place of the source picture, with the same options. A color has no
edges. With an `area`, it covers that width and height from `to`, whatever the area's own corner is.
With none, it covers the whole destination, whatever `to` is. A mask or a `clip` still limits it.

```cpp
// One dab of a brush, whose shape is a mask of 32 x 32 levels.
Options dab;
dab.mask = Mask{brush.data(), brush.size(), 32, 32, 32, {x - 16, y - 16}};
dab.action = BlendAction::alpha_lock;
Result painted = blend_color(canvas, {200, 40, 40, 255}, dab);  // Red, green, blue, straight alpha

// Cut a rectangle out.
Options cut;
cut.to = {10, 20};
cut.area = Rect{0, 0, 64, 48};
cut.action = BlendAction::erase;
Result erased = blend_color(canvas, {0, 0, 0, 255}, cut);
```

`action` works for a picture or a color. Here s is the source's alpha, once the mask and the opacity
have scaled it, and d is the destination's. Colors are straight, and are then stored in the
destination's own convention.

| Action | New alpha | New color | On an `opaque` destination |
|-|-|-|-|
| `over`, the default | s + d × (1 − s) | The W3C's, for the mode | It blends. |
| `erase` | d × (1 − s) | As it was | It's refused, with `no_alpha_to_erase`. |
| `alpha_lock` | d | (1 − s) × the old color + s × the mode's mix | It's the same as `over`. |
| `behind` | d + s × (1 − d) | The average of the old color and the source's, weighted by d and s × (1 − d) | Nothing changes. |

A pixel keeps all of its bytes where s is 0, or where its alpha byte was 0 and still is. One whose
alpha byte is erased down to 0 becomes four zero bytes, so that nothing lingers in a saved file.

## What you can pass
[hosts/cpp/layer_blend.hpp](hosts/cpp/layer_blend.hpp) is the whole interface.

| | |
|-|-|
| Pixels | Four bytes, in the order `rgba`, `bgra`, `argb` or `abgr`, at any alignment and with any padding |
| Alpha | `straight`, `premultiplied`, or `opaque`, whose alpha byte is ignored and keeps its value |
| Modes | `normal`, `multiply`, `screen`, `overlay`, `hard_light`, `darken`, `lighten`, `difference`, `exclusion`, `add`, `subtract` |
| Actions | `over`, `erase`, `alpha_lock`, `behind` |
| Position | `area` of the source goes to `to`, inside an optional `clip`. Any 64-bit coordinates will do. |
| Mask | One byte for each pixel, placed in the destination's coordinates. Nothing outside it is blended. |
| Overlap | The source and the destination may overlap in any way, even with different strides. For a flip they have to line up, as above. |

A call is refused, with nothing changed, if a picture or the mask doesn't fit its buffer or has a
stride shorter than its rows, if a width, a height or a stride is negative, if an enum has no such
value (even a mode that the action doesn't use), if it would erase an opaque destination, if it would
flip between overlapping pictures that don't line up, or if the mask's buffer overlaps the
destination's (or that of a source that overlaps the destination). NOTES.md has a few rarer cases,
such as a destination whose buffer holds the calling thread's own stack.

**Each `size` has to be true,** since nothing can check it. Threads may call at the same time, as long
as none of them changes a buffer that another is using.

Overlap is found by comparing addresses. So if the same memory is mapped twice, pass both pictures
through the same mapping, or the result may not be what a copy would have given.

`min` and `max` may be macros, as the Windows headers make them, and the header leaves them as they
were. Xlib defines `Status` as a macro, so write `#undef Status` between its headers and this one.

## What's proved
These hold for every input to the three functions in layer_blend.stet: `blend` for separate buffers,
`blend_within` for buffers that overlap, and `blend_color`. The proofs are about their Stet source,
and take for granted that each `size` is true and that no other thread changes a buffer.

You call them through the C++ header, which is only tested. It's the header that finds overlap and
chooses the function, supplies the default `area`, places a color at `to`, and ignores a color's flips.

**Refusals**
- A call always ends, never panics and never allocates. That the header and Stet's runtime add no
  allocation, state or way to end the program is only tested.
- It's refused exactly when "What you can pass" says so, and then nothing changes. The reason that it
  gives is a true one. If there are several, it may be any of them. Refusing an overlapping mask, an
  unknown enum value or one of those rarer cases is only tested.
- A flip is never refused for its overlap between two parts of one picture, if both have its stride.

**Which pixels change**
- Each pixel that's left after clipping is blended once, from the right source pixel and mask level,
  flipped or not. Every other byte keeps its value, including padding.
- A fully transparent source pixel changes nothing.
- If the pictures overlap, every pixel is blended from the source as it was before the call.
- Dragging a picture, flipped or not, moves each of its pixels by the same amount, whatever the
  canvas's edges cut off.
- A flip that isn't refused gives exactly the bytes and the rectangle that pasting a mirrored copy
  would.
- A color gives exactly the bytes and the rectangle that a large enough straight picture of that
  color would, in any channel order.
- The returned rectangle holds every changed pixel, and has one on each of its four edges. If none
  changed, it's all zeros.

**What they become**
- Each color byte is within 0.51 of what the action's formula gives in exact fractions, on the scale
  from 0 to 255, and each new alpha is rounded to the nearest. That's for every action, mode, channel
  order and alpha convention, with three special rules:
  - The mask's level times the opacity is first rounded to a level from 0 to 255.
  - A premultiplied color above its alpha counts as equal to it.
  - A pixel whose alpha would round to 0 keeps its bytes, unless that alpha was just erased. Then
    they're all 0.
- Alpha lock never changes an alpha, erasing never raises one, and painting behind never changes a
  fully opaque pixel.
- On an `opaque` destination, alpha lock gives the same bytes as `over`.
- An `opaque` destination's alpha byte keeps its value, and a premultiplied pixel that changes has no
  color above its alpha.
- The channel orders make no difference to a blended pixel's color or alpha.
- Blending 16 pixels at a time, as the library does, gives the same bytes as blending each alone.

rules.stet, colors.stet, proved.stet and pixel.stet have the exact terms.

## What's only tested
- **The C++ header,** which every caller goes through. Random pastes, with every mix of options and
  with and without overlap, or of a color, are compared with a model that works a pixel at a time.
  Others have bad arguments, and have to be refused for a true reason, with nothing changed. They
  use all 64 bits of every coordinate, width, height and stride.
- **The checks that are made at run time,** before a proved function starts. On every call, the
  header finds overlapping buffers, refuses an overlapping mask, and gives a size of 0 to a null
  pointer, or to a buffer that's too large to exist. It also refuses unknown enum values, and anything
  else for which the C entry point that Stet generates would end the program.
- **Jumping out of a call.** Random calls are left by a timer or a memory fault, and then the buffers,
  the next call and the caller's stack are checked.
- **That the built library never allocates.** In a plug-in, with every allocation made to fail, each
  kind of call and each status is a new thread's first. That plug-in imports only `memmove` and
  `memset`, and the library adds no thread-local variable to it. This has only been tried with glibc.
- **The machine code.** The built library is compared with the formulas in floating point, on every
  pair of alphas, for every action and alpha convention, and every mode that the action uses. On
  x86-64 its vector code has three versions, for AVX-512, AVX2 and SSE4, and all of the C++ tests
  run on each one that the machine can run. The SSE version is forced, on a newer processor. No
  other kind of processor has been tried, and no compiler but gcc.
- **That colors.stet has the right formulas.** The code that's proved to follow it also agrees with
  two other statements of them, and with examples that were worked out by hand.
- **That padding isn't even read, or rewritten with the same value.** Tests put an inaccessible page
  next to each row.
- **Calls from several threads** that share a source.
- **The header among macros like those of windows.h,** which are defined by hand, on Linux.

test/hosts.sh builds the library as above, and runs the C++ tests, the demo and the benchmark.

## Speed
hosts/cpp/bench.cpp gave these times for 3840 x 2160 pixels, on one core of a Xeon with AVX-512.
With only AVX2 they're about half as long again.

| Blend | ms |
|-|-:|
| An opaque layer onto a window | 4 |
| A window scrolled over itself | 6 |
| A translucent layer onto a window | 10 |
| The same through a mask | 15 |
| Multiply, onto a window | 21 |
| Overlay, with both layers translucent and straight | 36 |
| An opaque color onto a window | 4 |
| A color through a mask, onto a window | 14 |
| Erase, with both layers translucent and straight | 21 |
| Alpha lock, with the same layers | 25 |
| Behind, with the same layers | 28 |

A flip from top to bottom adds 1 to 2 ms, and one from left to right 4 to 7.

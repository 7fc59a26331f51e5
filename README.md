# layer_blend

This library is for a C++17 drawing program that has to paste one picture onto another, even partly
off the canvas or over itself. You keep your own buffers, and it changes the destination in place. It
clips the picture, converts between channel orders and alpha conventions, and applies a mask, an
opacity and a blend mode. Then it returns the smallest rectangle that holds every changed pixel, which
is all that you need to redraw.

It can also flip a picture, paint with a color, erase, lock the alpha and paint behind. It blends with
integer arithmetic, has no state and uses no heap. It's written in Stet, a language whose compiler
proves claims about the code, and you call it through one C++ header.

## Pasting a picture
Save this program as example.cpp, in the project's top folder.

```cpp
#include <cstdio>
#include <vector>

#include "layer_blend.hpp"

int main() {
  using namespace layer_blend;
  std::vector<std::uint8_t> screen(640 * 480 * 4, 255), sticker(100 * 100 * 4, 128);

  // The bytes and their number, then the width, the height and the bytes from one row to the next.
  Image window{screen.data(), screen.size(), 640, 480, 640 * 4, Order::bgra, Alpha::opaque};
  ConstImage layer{sticker.data(), sticker.size(), 100, 100, 100 * 4, Order::rgba, Alpha::straight};

  Options options;
  options.to = {-30, 420};  // This is partly off the canvas.
  options.mode = Mode::multiply;

  Result result = blend(window, layer, options);
  if (!result) return 1;  // It was refused, and result.status says why.
  std::printf("Redraw %d x %d\n", int(result.changed.width), int(result.changed.height));
}
```

Then run these commands there. They need `stet`, and gcc or clang. The first two build the library.

```sh
stet release layer_blend.stet --lib c --freestanding -o out
cc -O2 -ffreestanding -fPIC -c out/layer_blend_rt.c -o out/rt.o
c++ -std=c++17 -O2 -Iout -Ihosts/cpp example.cpp out/rt.o out/liblayer_blend.a -pthread -o out/example
out/example
```

The sticker is 100 pixels square, but the window's edges cut some of it off, so the program prints this:

```text
Redraw 70 x 60
```

The examples below can go at the end of its `main`. For a larger program, build hosts/cpp/demo.cpp in
place of example.cpp, and run `out/example out/demo.ppm`. That saves a picture of every mode, a mask, a
paste off the canvas, a window over itself, each painting tool, a flipped picture and its reflection.

## Painting and erasing
`blend_color` takes a color in place of the source picture, with the same options. A color has no
edges. With an `area`, it covers that width and height from `to`, whatever the area's own corner is.
With none, it covers the whole destination, whatever `to` is. A mask or a `clip` still limits it.

```cpp
// This is a layer to paint on. By default a picture is rgba, with a straight alpha.
std::vector<std::uint8_t> artwork(200 * 200 * 4, 0), brush(32 * 32, 255);
Image canvas{artwork.data(), artwork.size(), 200, 200, 200 * 4};

// Paint one dab of a brush, whose shape is a mask of 32 x 32 levels, with its corner at (50, 40).
Options dab;
dab.mask = Mask{brush.data(), brush.size(), 32, 32, 32, {50, 40}};
if (!blend_color(canvas, {200, 40, 40, 255}, dab)) return 1;  // That's red, green, blue and alpha.

// Cut a rectangle out.
Options cut;
cut.to = {10, 20};
cut.area = Rect{0, 0, 64, 48};
cut.action = BlendAction::erase;
if (!blend_color(canvas, {0, 0, 0, 255}, cut)) return 1;
```

**A color has to go to `blend_color`.** `blend(canvas, {0, 0, 0, 255})` compiles too, but it reads those
braces as an empty picture, so it succeeds and changes nothing.

`action` works for a picture or a color. Here s is the source's alpha, once the mask and the opacity
have scaled it, and d is the destination's. Colors are straight, and are then stored in the
destination's own convention.

| Action | New alpha | New color | On an `opaque` destination |
|-|-|-|-|
| `over`, the default | s + d × (1 − s) | The W3C's, for the mode | It blends. |
| `erase` | d × (1 − s) | As it was | It's refused, with `no_alpha_to_erase`. |
| `alpha_lock` | d | (1 − s) × the old color + s × the mode's mix | It's the same as `over`. |
| `behind` | d + s × (1 − d) | The average of the old color and the source's, weighted by d and s × (1 − d) | Nothing changes. |

A pixel keeps all of its bytes where s is 0, or where its alpha byte was 0 and still is. One whose
alpha byte is erased down to 0 becomes four zero bytes, so that nothing lingers in a saved file.

**A faint brush or eraser stalls short of its goal,** since each dab is rounded to a whole level. Black
at an opacity of 2 takes a gray of 64 to 63, and no further. An eraser at an opacity of 51 takes an
alpha of 3 to 2, and then leaves it there, along with the pixel's color.

## Flipping
`flip_left_right` and `flip_top_bottom` mirror the `area`, or the whole source if there's none, inside
its own rectangle, whose top left corner still goes to `to`. That comes before any clipping. The mask,
the `clip` and the returned rectangle aren't flipped, and a flip makes no difference to a color.

```cpp
// Turn the sticker around.
Options turned;
turned.to = {200, 100};
turned.flip_left_right = true;
if (!blend(window, layer, turned)) return 1;

// Reflect that part of the window below itself.
Options reflection;
reflection.area = Rect{200, 100, 100, 100};
reflection.to = {200, 200};
reflection.flip_top_bottom = true;
reflection.opacity = 100;
if (!blend(window, window, reflection)) return 1;
```

Any part of a picture can be flipped over any other part, or in place, and gives what a separate copy
would. A flip is refused, with `unflippable_overlap`, only if it would read and blend the same bytes
through two pictures that don't line up, as with different strides or a start in the middle of a
pixel. Copy the source first in that case. NOTES.md has the exact rule.

**Flipping or scrolling a layer over itself blends onto its old pixels,** which still show wherever a
clear part lands on them. So the row red, clear, clear becomes red, clear, red if it's flipped in place.
To turn such a layer around, keep a separate copy, erase the layer, and paste the copy back flipped. To
scroll it, paste the copy at another `to` instead.

```cpp
std::vector<std::uint8_t> saved = artwork;
ConstImage copy{saved.data(), saved.size(), 200, 200, 200 * 4};

Options wipe, mirror;
wipe.action = BlendAction::erase;
mirror.flip_left_right = true;
Result erased = blend_color(canvas, {0, 0, 0, 255}, wipe);
Result pasted = blend(canvas, copy, mirror);
if (!erased || !pasted) return 1;  // Otherwise, redraw both of their rectangles.
```

## What you can pass
[hosts/cpp/layer_blend.hpp](hosts/cpp/layer_blend.hpp) is the whole interface.

- A pixel is four bytes, in the order `rgba`, `bgra`, `argb` or `abgr`. Rows may have any alignment and
  any padding.
- Its alpha is `straight`, `premultiplied` or `opaque`. An opaque picture's alpha byte is ignored, and
  keeps its value.
- The modes are `normal`, `multiply`, `screen`, `overlay`, `hard_light`, `darken`, `lighten`,
  `difference`, `exclusion`, `add` and `subtract`.
- The actions are `over`, `erase`, `alpha_lock` and `behind`.
- The source's `area` goes to `to`, inside an optional `clip`. Any 64-bit coordinates will do.
- A mask has one byte for each pixel, and is placed in the destination's coordinates. Nothing outside
  it is blended.
- The source and the destination may overlap in any way, even with different strides. For a flip they
  have to line up, as above.

A call is refused, with nothing changed, if a picture or the mask doesn't fit its buffer or has a
stride shorter than its rows, if a width, a height or a stride is negative, if an enum has no such
value (even a mode that the action doesn't use), if it would erase an opaque destination, if it would
flip between overlapping pictures that don't line up, or if the mask's buffer overlaps the
destination's (or that of a source that overlaps the destination). NOTES.md has a few rarer cases,
such as a destination whose buffer holds the calling thread's own stack.

**Each `size` has to be true,** since nothing can check it. Threads may call at the same time, as long
as none of them changes a buffer that another is using.

Overlap is found by comparing addresses. So if the same memory is mapped twice, pass both pictures
through the same mapping, or the result may not be what a copy would have given.

## Using it in other kinds of program
For a plug-in, add `-fPIC -shared` to the `c++` line. `--freestanding` leaves out the part of Stet's
runtime that keeps state for each thread, so the library needs only `memmove` and `memset`. Stet
refuses that flag for a Windows target, so write `--no-try` in its place there. The header never calls
that part of the runtime, however the library is built.

No call allocates or ends your program, whether it succeeds or is refused, on any thread, in a program
or in a plug-in. That takes buffers whose sizes are true, and about 8 KB of stack.

`min` and `max` may be macros, as the Windows headers make them, and the header leaves them as they
were. **Include the standard headers before you define those macros,** since one that comes after this
library's header may trip over them. Xlib defines `Status` as a macro, so write `#undef Status` between
its headers and this one.

## Canceling a call
A signal's handler may jump out of a call with `siglongjmp`, as for a timer or a memory fault. That has
no effect on any later call, whether it pasted a picture, overlapped itself or painted a color. Its own
work may be half done, so the pixels that it was to blend may hold anything, but no other byte of yours
has changed.

## What's proved
These hold for every input to the three functions in layer_blend.stet: `blend` for separate buffers,
`blend_within` for buffers that overlap, and `blend_color`. The proofs are about their Stet source,
and take for granted that each `size` is true and that no other thread changes a buffer.

You call them through the C++ header, which is only tested. It's the header that finds overlap and
chooses the function, supplies the default `area`, places a color at `to`, and ignores a color's flips.

**Refusals**
- A call always ends, never panics and never allocates. That the header and Stet's runtime add no
  allocation, state or way to end the program is only tested.
- It's refused exactly when "What you can pass" says so, and then nothing changes. The reason that it
  gives is a true one. If there are several, it may be any of them. Refusing an overlapping mask, an
  unknown enum value or one of those rarer cases is only tested.
- A flip is never refused for its overlap between two parts of one picture, if both have its stride.

**Which pixels change**
- Each pixel that's left after clipping is blended once, from the right source pixel and mask level,
  flipped or not. Every other byte keeps its value, including padding.
- A fully transparent source pixel changes nothing.
- If the pictures overlap, every pixel is blended from the source as it was before the call.
- Dragging a picture, flipped or not, moves each of its pixels by the same amount, whatever the
  canvas's edges cut off.
- A flip that isn't refused gives exactly the bytes and the rectangle that pasting a mirrored copy
  would.
- A color gives exactly the bytes and the rectangle that a large enough straight picture of that
  color would, in any channel order.
- The returned rectangle holds every changed pixel, and has one on each of its four edges. If none
  changed, it's all zeros.

**What they become**
- Each color byte is within 0.51 of what the action's formula gives in exact fractions, on the scale
  from 0 to 255, and each new alpha is rounded to the nearest. That's for every action, mode, channel
  order and alpha convention, with three special rules:
  - The mask's level times the opacity is first rounded to a level from 0 to 255.
  - A premultiplied color above its alpha counts as equal to it.
  - A pixel whose alpha would round to 0 keeps its bytes, unless that alpha was just erased. Then
    they're all 0.
- Alpha lock never changes an alpha, erasing never raises one, and painting behind never changes a
  fully opaque pixel.
- On an `opaque` destination, alpha lock gives the same bytes as `over`.
- An `opaque` destination's alpha byte keeps its value, and a premultiplied pixel that changes has no
  color above its alpha.
- The channel orders make no difference to a blended pixel's color or alpha.
- Blending 16 pixels at a time, as the library does, gives the same bytes as blending each alone.

The exact terms are in rules.stet, colors.stet, proved.stet and pixel.stet.

## What's only tested
- **Every caller goes through the C++ header.** Random pastes, with every mix of options and
  with and without overlap, or of a color, are compared with a model that works a pixel at a time.
  Others have bad arguments, and have to be refused for a true reason, with nothing changed. They
  use all 64 bits of every coordinate, width, height and stride.
- **The header makes some checks of its own,** before a proved function starts. On every call, it
  finds overlapping buffers, refuses an overlapping mask, and gives a size of 0 to a null
  pointer, or to a buffer that's too large to exist. It also refuses unknown enum values, and anything
  else for which the C entry point that Stet generates would end the program.
- **A call can be canceled.** Random calls are left by a timer or a memory fault, and then the buffers,
  the next call and the caller's stack are checked.
- **The built library never allocates.** In a plug-in, with every allocation made to fail, each
  kind of call and each status is a new thread's first. That plug-in imports only `memmove` and
  `memset`, and the library adds no thread-local variable to it. This has only been tried with glibc.
- **The machine code follows the formulas.** It's compared with them in floating point, on every
  pair of alphas, for every action and alpha convention, and every mode that the action uses. On
  x86-64 its vector code has three versions, for AVX-512, AVX2 and SSE4, and the C++ tests run on
  each one that the machine can run, apart from those of plug-ins and macros. The SSE version is
  forced, on a newer processor. No other kind of processor has been tried, and no compiler but gcc.
- **The formulas in colors.stet are the right ones.** The code that's proved to follow them also agrees with
  two other statements of them, and with examples that were worked out by hand.
- **Padding isn't even read, or rewritten with the same value.** Tests put an inaccessible page
  next to each row.
- **Several threads can call at once,** and share a source.
- **The header compiles among macros like those of windows.h.** They're defined by hand, on Linux.

`stet prove` checks the proofs, and `stet test --scripts` runs every test. That includes test/hosts.sh,
which builds the library as above, and runs the tests in hosts/cpp/tests, the examples on this page, the
demo and the benchmark. After a Stet upgrade, also compare the header's checks with the generated entry
points, as its comment on `refusals` says.

## Speed
hosts/cpp/bench.cpp gave these times for 3840 x 2160 pixels, on one core of a Xeon with AVX-512.
With only AVX2 they're about half as long again.

| Blend | ms |
|-|-:|
| An opaque layer onto a window | 4 |
| A window scrolled over itself | 6 |
| A translucent layer onto a window | 10 |
| The same through a mask | 15 |
| Multiply, onto a window | 21 |
| Overlay, with both layers translucent and straight | 36 |
| An opaque color onto a window | 4 |
| A color through a mask, onto a window | 14 |
| Erase, with both layers translucent and straight | 21 |
| Alpha lock, with the same layers | 25 |
| Behind, with the same layers | 28 |

A flip from top to bottom adds 1 to 2 ms, and one from left to right 4 to 7.

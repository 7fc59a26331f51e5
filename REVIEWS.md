# Reviews

## 2027-01-06, at fd4b61b
**No bug was found in the library.**

### What was tried
All of it went through the C++ header, from callers that aren't committed, with gcc on x86-64.

- 3.2 million random calls against a new model in floating point: a million each on the AVX-512, AVX2
  and SSE code, and the rest with the header under ASan and UBSan. They mixed every action, mode,
  order, alpha convention and flip with colors, masks, clips, empty pictures, 64-bit extremes and rows
  of up to 1,200 pixels. Buffers were side by side, parts of one picture, or overlapping at any byte
  and stride. Every status, rectangle and untouched byte agreed, and no color was off by more than
  0.506 of a level.
- Flips both ways of a 4.4 GB picture over itself, as one row and as 40,000 x 27,500. Every pixel was
  right, and each took 0.7 s.
- Eight million pixels in shapes from one column to one row, with each flip, in place and not. The
  slowest took under a second. The benchmark is close to README.md's times.
- Good and refused calls before and after `main`, on a new thread and on a 16 KB stack. None of them
  allocated. Four threads flipping their own strips of one canvas gave the same bytes as one thread.
- README.md's first example as C++17 and C++20, with LTO, linked statically and in a shared object.

### A mistake in README.md
It says that an opaque picture's "fourth byte" keeps its value, and calls that proved. Painting the
color (10, 20, 30, 255) on the opaque `argb` pixel (7, 0, 0, 0) gives (7, 10, 20, 30). That's right,
since it's the alpha byte that's kept. The next commit corrects the words.

### Known gaps, for the owner to decide
README.md or NOTES.md names each of these. A number n stands for the pixel (n, n, n, 255).

1. **Memory that's mapped twice gives wrong pixels, with the status `ok`.** Take the column
   1 / 2 / 3 / 4, with the source passed through a second mapping. Pasted one row down it gives
   1 / 1 / 1 / 1, where a copy gives 1 / 1 / 2 / 3. Flipped top to bottom it gives 4 / 3 / 3 / 4,
   where a copy gives 4 / 3 / 2 / 1. SPEC.md's rule on overlap has no such exception, but addresses
   can't show this overlap.
2. **A flip refuses some overlaps that a plain paste accepts** (the open question in NOTES.md). Pass
   every other row of a 2 x 6 picture as a 2 x 3 source with twice the stride. It pastes onto that
   picture, but either flip gives `unflippable_overlap`. Nothing is lost.
3. **Erasing can leave a color in a saved file.** Each alpha is rounded to the nearest level, so a soft
   eraser never finishes. After 10,000 erasures at an opacity of 13, (200, 100, 50, 255) is
   (200, 100, 50, 9), and at 127 it's (200, 100, 50, 1). A pixel whose alpha was already 0 keeps its
   color too. Both are as the painting tools' ticket asks.
4. **A premultiplied glow with no alpha is dropped.** Adding (100, 50, 0, 0) to (10, 10, 10, 255)
   changes nothing, though some programs store light that way. It follows from SPEC.md's rule on
   transparent pixels.

## 2027-01-07, at 8d05316
**Two bugs were found, and each needs an unusual host.** Both go against README.md's "It has no state
and uses no heap". No wrong pixel, status or rectangle was seen otherwise.

### Bugs
1. **Once a host has jumped out of one call, later calls on that thread corrupt its stack.**
   - **Input:** Set a `SIGALRM` handler that calls `siglongjmp`, and let `ualarm(1000, 0)` cancel a
     `blend_color` of (1, 2, 3, 128) on 3840 x 2160 pixels. Then call this from the function that has
     the `sigsetjmp`:
     ```cpp
     __attribute__((noinline)) long later() {
       std::uint8_t pixels[4096] = {};
       (void)blend_color({pixels, 4096, 32, 32, 128}, {0, 0, 0, 0});
       return 4096 - std::count(pixels, pixels + 4096, 0);
     }
     ```
   - **Right answer:** 0. The color is fully transparent (NOTES.md's rule 3), and a library with no
     state can't be affected by an earlier call. It is 0 if the same jump comes between calls.
   - **What it did:** 6 bytes changed, with the status `ok` and a rectangle of all zeros, at `-O0` and
     `-O2`. The next call did the same. So it did after a jump from `SIGBUS`, when the source was a
     mapped file that had been cut short. With another layout of the stack, a later flip gave wrong
     pixels, and with a third nothing showed.
   - `stet doc C-API` forbids such a jump, so the owner may prefer to forbid it too. But README.md and
     the C++ header don't, and they're what a caller reads.
2. **In a plug-in, each thread's first call can allocate, and end the process if that fails.** This
   one is minor.
   - **Input:** Link the library into a shared object that has a `thread_local char own[256]`, which it
     needn't use. Load that with `dlopen`, and paint one pixel with `blend_color` (glibc 2.36).
   - **Right answer:** No allocation. The header says that it "allocates nothing", and so does the
     painting tools' ticket.
   - **What it did:** One `malloc` of 560 bytes, in the first call on each thread. When that was made
     to fail, the process printed "cannot allocate memory for thread-local data: ABORT" and exited
     with 127. With no `thread_local` of their own, the first such plug-in didn't allocate, and a
     second one did.

### What was tried
All of it used the archive from `stet release`, which README.md tells users to build. It isn't byte for
byte the one from `stet build`, which test/hosts.sh tests. The C++ tests pass on it, with AVX-512 and SSE.

- The vector shortcuts, which noise seldom reaches. That was a plain paste of every color and alpha onto
  every other, in all nine pairs of conventions, and 500 million pixels in flat runs with a few odd
  ones, under every action and mode. All were within 0.51 of a model in exact integers, and the
  AVX-512, AVX2 and SSE code gave the same bytes. The SSE code has no AVX instruction in it.
- Known answers: 282,000 flips in place, for every width up to 530 and every sideways shift, against
  a copy; a paste in tiles against one paste; premultiplied to straight and back; every mode onto a
  clear layer; and neutral colors under alpha lock. No shift or misalignment was slow.
- Calls from signal handlers that interrupt a call and return, from a fiber that moves between threads,
  after `fork`, with floating-point traps on, and in plug-ins that were unloaded and loaded 300 times.
- Ten sets of compiler flags, Valgrind, all of README.md's examples together, and the demo's picture.

### Smaller things, for the owner to decide
1. **Two threads lose each other's pixels on one canvas, even if their masks share none.** With one
   painting the even pixels of a row and one the odd, 35,589 of 2 million dabs were undone. README.md
   rules this out, since both change one buffer.
2. **A faint brush never reaches its color,** like the eraser above. After 10,000 dabs of black at an
   opacity of 13, white is (9, 9, 9, 255), and at 1 it's (127, 127, 127, 255).
3. **`blend(canvas, {0, 0, 0, 255}, cut)`, a slip for `blend_color`, compiles with no warning,** returns
   `ok` and does nothing. The braces are read as an empty picture.
4. **The header doesn't compile if `min` and `max` are macros,** as windows.h makes them without
   `NOMINMAX`. This was tried with those two macros on Linux. README.md only warns of Xlib's `Status`.

# Reviews

## 2027-01-06, at fd4b61b
**No bug was found in the library.**

### What was tried
All of it went through the C++ header, from callers that aren't committed, with gcc on x86-64.

- 3.2 million random calls against a new model in floating point: a million each on the AVX-512, AVX2
  and SSE code, and the rest with the header under ASan and UBSan. They mixed every action, mode,
  order, alpha convention and flip with colors, masks, clips, empty pictures, 64-bit extremes and rows
  of up to 1,200 pixels. Buffers were side by side, parts of one picture, or overlapping at any byte
  and stride. Every status, rectangle and untouched byte agreed, and no color was off by more than
  0.506 of a level.
- Flips both ways of a 4.4 GB picture over itself, as one row and as 40,000 x 27,500. Every pixel was
  right, and each took 0.7 s.
- Eight million pixels in shapes from one column to one row, with each flip, in place and not. The
  slowest took under a second. The benchmark is close to README.md's times.
- Good and refused calls before and after `main`, on a new thread and on a 16 KB stack. None of them
  allocated. Four threads flipping their own strips of one canvas gave the same bytes as one thread.
- README.md's first example as C++17 and C++20, with LTO, linked statically and in a shared object.

### A mistake in README.md
It says that an opaque picture's "fourth byte" keeps its value, and calls that proved. Painting the
color (10, 20, 30, 255) on the opaque `argb` pixel (7, 0, 0, 0) gives (7, 10, 20, 30). That's right,
since it's the alpha byte that's kept. The next commit corrects the words.

### Known gaps, for the owner to decide
README.md or NOTES.md names each of these. A number n stands for the pixel (n, n, n, 255).

1. **Memory that's mapped twice gives wrong pixels, with the status `ok`.** Take the column
   1 / 2 / 3 / 4, with the source passed through a second mapping. Pasted one row down it gives
   1 / 1 / 1 / 1, where a copy gives 1 / 1 / 2 / 3. Flipped top to bottom it gives 4 / 3 / 3 / 4,
   where a copy gives 4 / 3 / 2 / 1. SPEC.md's rule on overlap has no such exception, but addresses
   can't show this overlap.
2. **A flip refuses some overlaps that a plain paste accepts** (the open question in NOTES.md). Pass
   every other row of a 2 x 6 picture as a 2 x 3 source with twice the stride. It pastes onto that
   picture, but either flip gives `unflippable_overlap`. Nothing is lost.
3. **Erasing can leave a color in a saved file.** Each alpha is rounded to the nearest level, so a soft
   eraser never finishes. After 10,000 erasures at an opacity of 13, (200, 100, 50, 255) is
   (200, 100, 50, 9), and at 127 it's (200, 100, 50, 1). A pixel whose alpha was already 0 keeps its
   color too. Both are as the painting tools' ticket asks.
4. **A premultiplied glow with no alpha is dropped.** Adding (100, 50, 0, 0) to (10, 10, 10, 255)
   changes nothing, though some programs store light that way. It follows from SPEC.md's rule on
   transparent pixels.

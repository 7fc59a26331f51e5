# Notes

## Rules that must always hold
1. **No call crashes or ends my program, and none allocates,** wherever I put the picture and whatever widths, heights and strides I pass, as long as each buffer's `size` is true. That's on any thread, in a program or in a plug-in.
2. **Nothing is touched but the pixels that I pasted onto,** even by a call that I jump out of. In particular, row padding is never written.
3. **A fully transparent source pixel changes nothing,** whatever the action is. So a premultiplied pixel with a color and no alpha adds no light.
4. **Pasting part of a picture over itself gives what a separate copy would have given,** flipped or not, unless I pass the same memory at two different addresses.
5. **A refused call changes nothing.**
6. **The rectangle that I get back holds every changed pixel, and no smaller one does.** A pixel has changed only if its bytes differ afterward.
7. **Colors come out as the formulas of the action and the blend mode say,** whatever the channel orders and alpha conventions are.
8. **Alpha lock never changes an alpha, erasing never raises one, and painting behind never changes a fully opaque pixel.**
9. **A color gives exactly the bytes and the rectangle that a large enough straight picture of that color would have given.**
10. **Flipping only moves whole pixels.** Each is blended exactly as it would have been in that place without a flip. Dragging a flipped picture off any edge of the canvas only cuts it off, and what's left doesn't slide.
11. **A call depends only on what I pass to it,** and never on how an earlier call ended.

## Other rules
- Rows run from the top down.
- The blend formula is that of the W3C's "Compositing and Blending Level 1", on the stored values, with no gamma correction. So over a transparent part of the destination, every mode shows the source's own color.
- `add` and `subtract` aren't among the W3C's modes. `add` is the sum of the colors, up to white, and `subtract` is the destination's color minus the source's, down to black.
- A premultiplied color is stored as the straight color times the exact new alpha, before that alpha is rounded.
- An `area` that's partly off the source is clipped, and the rest of it stays where it would have landed. A flip mirrors that gap too.
- Two pictures line up, as a flip needs them to, if any two pixels that share a byte share all four, and the source's coordinates differ from the destination's by the same amount for every such pair. Only the pixels that it reads and blends after clipping count.
- A mask's overlap goes by each buffer's whole `size`, so a mask in the destination's padding, or after its last row, is refused.
- A picture with no width or no height is valid, and may have a null pointer and any stride that isn't negative. So may such a mask.
- A buffer whose `size` is 2^48 or more, as a negative number becomes, counts as having no bytes, like a null pointer.
- `bad_argument` is the status for an enum with no such value, for a picture's flip whose byte is neither 0 nor 1, and for a call whose own stack is inside the destination's buffer, or inside a source's that overlaps it. It's also for two overlapping buffers that span 2^48 bytes or more, and for a buffer that overlaps the destination's if either wraps around the end of memory.
- A call is refused for its arguments even if clipping would have left nothing to blend. So erasing an opaque destination is refused even if that picture has no pixels.

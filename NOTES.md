# Notes

## Open questions about the spec
None.

## Rules that must always hold
1. **No paste crashes my program,** wherever I put the picture and whatever widths, heights and strides I pass, as long as each buffer's `size` is true.
2. **Nothing is touched but the pixels that I pasted onto.** In particular, row padding is never written.
3. **A fully transparent source pixel changes nothing,** whatever the action is.
4. **Pasting part of a picture over itself gives what a separate copy would have given,** flipped or not, unless I pass the same memory at two different addresses.
5. **A refused call changes nothing.**
6. **The rectangle that I get back holds every changed pixel, and no smaller one does.**
7. **Colors come out as the formulas of the action and the blend mode say,** whatever the channel orders and alpha conventions are.
8. **Alpha lock never changes an alpha, erasing never raises one, and painting behind never changes a fully opaque pixel.**
9. **A color gives exactly the bytes and the rectangle that a large enough straight picture of that color would have given.**
10. **Dragging a flipped picture off any edge of the canvas only cuts it off.** What's left doesn't slide.
11. **Flipping moves whole pixels,** and each is blended exactly as it would have been in that place without a flip.
12. **A call depends only on what I pass to it,** and never on how an earlier call ended. One that I jump out of changes no byte but the pixels that it was to blend.
13. **No call allocates or ends my program,** on any thread, in a program or in a plug-in.

## Other rules
- Pixels are four bytes, of 8 bits for each channel, with rows from the top down. There are no 24-bit or 16-bit pixels, and no negative strides.
- The blend formula is the W3C's ("Compositing and Blending Level 1"), on the stored values, with no gamma correction.
- Only a pixel whose bytes differ afterward counts as changed.
- A mask's overlap goes by each buffer's whole `size`, so a mask in the destination's padding, or after its last row, is refused.
- The mask's level times the opacity is rounded to a level from 0 to 255 before it scales the source's alpha. Where that leaves no alpha at all, the pixel keeps all of its bytes.
- A premultiplied color that's above its alpha counts as equal to its alpha. So a premultiplied source pixel with a color and no alpha adds no light, by rule 3.
- If a blend would leave a pixel with an alpha of 0, the pixel keeps all of its bytes. But if erasing takes its alpha byte down to 0, it becomes four zero bytes.
- A premultiplied color is stored as the straight color times the exact new alpha, before that alpha is rounded.
- Over a transparent part of the destination, every mode shows the source's own color. With alpha lock, such a pixel keeps its bytes.
- `add` and `subtract` aren't among the W3C's modes. `add` is the sum of the colors, up to white, and `subtract` is the destination's color minus the source's, down to black.
- An `area` that's partly off the source is clipped, and the rest of it stays where it would have landed.
- A flip mirrors the `area` inside its own rectangle, before any clipping. So a gap where it's off the source is mirrored too.
- A flip is refused, with `unflippable_overlap`, if the pixels that it reads and those that it blends overlap and don't line up. They line up if any two that share a byte share all four, and the source's coordinates differ from the destination's by the same amount for every such pair. Only what's left after clipping counts.
- A color has no edges. With an `area`, it covers that width and height from the position, whatever the area's corner is. With none, it covers the whole destination, whatever the position is.
- Erasing an opaque destination is refused with a status of its own, even if that picture has no pixels.
- An unknown action is a bad argument. So is an unknown mode, even for an action that doesn't use it.
- A picture with no width or no height is valid, and may have a null pointer and any stride that isn't negative. So may such a mask.
- A buffer whose `size` is 2^48 or more, as a negative number becomes, counts as having no bytes, like a null pointer.
- These are bad arguments too: a picture's flip whose byte is neither 0 nor 1, and a call whose own stack is inside the destination's buffer, or inside a source's that overlaps it. So are two overlapping buffers that span 2^48 bytes or more, and a buffer that overlaps the destination's if either wraps around the end of memory.
- A bad argument is refused even if clipping would have left nothing to blend. If several are bad, the status may name any of them.

# Notes

## Open questions about the spec
SPEC.md is a brief, so these were decided here.
- **Which pixels?** Four bytes, of 8 bits for each channel, with rows from the top down. There are no 24-bit or 16-bit pixels, and no negative strides.
- **Which blend formula?** The W3C's ("Compositing and Blending Level 1"), on the stored values, with no gamma correction.
- **Is a pixel "changed" if it's blended to the value that it had?** No. Only a pixel whose bytes differ afterward counts.
- **May a mask lie in the destination's buffer, if it shares no byte with a pixel?** No. Overlap goes by each buffer's whole `size`, so a mask in the padding, or after the last row, is refused. Allowing it would suit a caller that keeps everything in one block, but the header would have to work out where each picture ends.
- **Does the header have to compile after Xlib's?** Only with `#undef Status` between them. Renaming `Status` would end the clash, and break the callers that name it.

## Rules that must always hold
1. **No paste crashes my program,** wherever I put the picture and whatever widths, heights and strides I pass, as long as each buffer's `size` is true.
2. **Nothing is touched but the pixels that I pasted onto.** In particular, row padding is never written.
3. **A fully transparent source pixel changes nothing.**
4. **Pasting part of a picture over itself gives what a separate copy would have given,** unless I pass the same memory at two different addresses.
5. **A refused call changes nothing.**
6. **The rectangle that I get back holds every changed pixel, and no smaller one does.**
7. **Colors come out as the blend mode's formula says,** whatever the channel orders and alpha conventions are.

## Other rules
- The mask's level times the opacity is rounded to a level from 0 to 255 before it scales the source's alpha.
- A premultiplied color that's above its alpha counts as equal to its alpha. So a premultiplied source pixel with a color and no alpha adds no light, by rule 3.
- If a blend would leave a pixel with an alpha of 0, the pixel keeps all of its bytes.
- Over a transparent part of the destination, every mode shows the source's own color.
- `add` and `subtract` aren't among the W3C's modes. `add` is the sum of the colors, up to white, and `subtract` is the destination's color minus the source's, down to black.
- An `area` that's partly off the source is clipped, and the rest of it stays where it would have landed.
- A picture with no width or no height is valid, and may have a null pointer and any stride that isn't negative. So may such a mask.
- A buffer whose `size` is 2^48 or more, as a negative number becomes, counts as having no bytes, like a null pointer.
- A bad argument is refused even if clipping would have left nothing to blend. If several are bad, the status may name any of them.

# Notes

## Open questions about the spec
SPEC.md is a brief, so these were decided here.
- **Which pixels?** Four bytes, of 8 bits for each channel, with rows from the top down. There are no 24-bit or 16-bit pixels, and no negative strides.
- **Which blend formula?** The W3C's ("Compositing and Blending Level 1"), on the stored values, with no gamma correction.
- **Is a pixel "changed" if it's blended to the value that it had?** No. Only a pixel whose bytes differ afterward counts.

## Rules that must always hold
1. **No paste crashes my program,** wherever I put the picture and whatever sizes I pass.
2. **Nothing is touched but the pixels that I pasted onto.** In particular, row padding is never written.
3. **A fully transparent source pixel changes nothing.**
4. **Pasting part of a picture over itself gives what a separate copy would have given.**
5. **A refused call changes nothing.**
6. **The rectangle that I get back holds every changed pixel, and no smaller one does.**
7. **Colors come out as the blend mode's formula says,** whatever the channel orders and alpha conventions are.

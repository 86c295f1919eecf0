# Notes

## Rules that must always hold
1. A layout with overlapping or broken masks is refused, and every other one is accepted. No layout
   has both gray and color.
2. Widening a pixel and narrowing it again gives me back my channels. For a gray pixel, that
   includes going by way of three colors that are each at least as wide.
3. Full brightness stays full, and every narrowed channel is the nearest value that there is. A
   picture with no opacity channel comes out fully opaque.
4. If red, green and blue have the same width and value, I get what a gray of that width and value
   would give. White becomes full gray and black becomes 0, whatever their widths. A brighter color
   never makes the gray darker, and nor does opacity.
5. Converting rows gives each pixel what it would get alone, and writes nothing but those pixels.
   I get the same picture in place and on several cores. If it doesn't fit, my bytes are left as
   they were.
6. Channels that move the same distance travel together, and no plan has more shift groups than its
   method needs.
7. In an optimized native or Wasm build, it's clearly faster than unpacking each channel separately,
   on any picture of 8 x 8 or more. For pixels over 32 bits, that means at least 1.2 times as fast
   as the usual loop with 64-bit numbers in a native build, flipped or not, apart and in place.
   These are the limits:
   - A JavaScript build has no such promise, and nor has color to gray at a working width over
     16 bits.
   - An unusual pair with pixels over 32 bits may gain less. It's never slower than that loop in a
     native build, but in Wasm it can be.
8. A flip gives me exactly the rows that I'd get without it, in the opposite order. It never changes
   whether my rows are accepted, or the reason for a refusal.
9. If I add the package as the README says, I can prove and release my program, whichever calls it
   makes, unless it has the line `must not panic` over a plan's calls.
10. For any 32-bit width and height, the README's BMP example gives me the picture or an error. It
    sets no memory aside for pixels that the file doesn't have.

## Other rules
- A layout whose gray mask is 0 isn't gray. It's the color layout with only that opacity.
- A picture with no pixels needs no bytes, and converting it does nothing. Its strides still have to
  be at least a row of pixels, as they do for a picture of one row.

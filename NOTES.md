# Notes

## Open questions about the spec
- **May an unusual pair with pixels over 32 bits be slower than the usual loop in Wasm?** The
  promise of speed covers Wasm, but its figures are for native builds. Wasm's vectors hold two such
  pixels, and a plan that rounds to three widths is 0.75 to 1.2 times as fast there. Rule 7 allows
  that for now. Mending it would take another method than shift groups for those plans.
- **Does a program that says `must not panic` have to be releasable?** Stet refuses that line over
  code that makes or uses a plan. It seems to take an imported guard as proved only if it can also
  show that all the code in the package's claims returns. Rule 14 leaves that line out for now.

## Rules that must always hold
1. Widening a pixel and narrowing it again gives me back my channels.
2. Full brightness stays full, and every narrowed channel is the nearest value that there is.
3. A layout with overlapping or broken masks is refused, and every other one is accepted.
4. A picture with no opacity channel comes out fully opaque.
5. Converting rows gives each pixel what it would get alone, and writes nothing but those pixels.
   In place I get the same picture, and if it doesn't fit, my bytes are left as they were.
   On several cores I get the same picture as on one.
6. Channels that move the same distance travel together, and no plan has more shift groups than its
   method needs. That goes for a plan from gray too.
7. It's clearly faster than unpacking each channel separately, on a picture of 8 x 8 or more, in an
   optimized native or Wasm build. JavaScript has no such promise, so for node or a browser I use
   Wasm. Color to gray at a working width over 16 bits is excused too.
   In a native build, pixels over 32 bits are at least 1.2 times as fast as the usual loop with
   64-bit numbers, flipped or not, apart and in place. An unusual pair with many steps may gain less
   (1.05 times is the worst that's known), but is never slower than that loop. In Wasm it can be.
8. A gray pixel taken to a layout whose three colors are each at least as wide, and back, has the
   gray that it started with.
9. White becomes full gray and black becomes 0. If red, green and blue have the same width and
   value, I get what a gray of that width and value would give.
10. Making one color brighter never makes the gray darker.
11. No layout has both gray and color, and opacity never darkens a gray.
12. A flipped picture has exactly the rows that I'd get without the flip, in the opposite order.
13. Asking for a flip never changes whether my rows are accepted, or the reason for a refusal.
14. If I add the package as the README says, I can prove and release my program, whichever calls
    it makes. It just can't have the line `must not panic` over them.
15. For any 32-bit width and height, the README's BMP example gives me the picture or an error. It
    sets no memory aside for pixels that the file doesn't have.

## Other rules
- A layout with no channels at all is refused as broken.
- A layout whose gray mask is 0 isn't gray. It's the color layout with only that opacity.
- Three equal color masks are refused as overlapping. Gray has a mask of its own.
- White needs all three colors. Full red and green with no blue is yellow, and isn't full gray.
- A stride has to be at least a row of pixels, even if the picture has one row or none.
- A picture with no pixels needs no bytes, and converting it does nothing.
- A stride is never negative. For rows that run from the bottom up, I ask for a flip.
- A flip moves only pixels. Padding stays where it was, in place too.

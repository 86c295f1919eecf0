# Notes

## Open questions about the spec
- **How large is a pixel?** Masks alone can't tell 24-bit RGB from the same with a spare byte. A
  pixel is the fewest whole bytes that hold its masks, unless the caller gives `bits`.
- **Are big-endian pixels, or pixels under a byte, wanted?** Masks describe neither a byte order nor
  an order of pixels within a byte. Pixels are 1 to 8 whole bytes, lowest byte first.
- **Does widening replicate or round?** The spec names both, and they can differ by one. Widening
  replicates bits, and narrowing rounds exactly.
- **Should every conversion use all the cores?** On four it's about twice as fast. But
  `convert_rows` and `convert_in_place` promise never to allocate, and starting a thread does. So
  they stay on one core, and a caller asks for more with the `_in_parallel` calls.
- **Does a picture of a few pixels have to outrun the usual loop too?** Under about 12 pixels, a
  call's fixed cost makes it slower. Beating that would take a second, scalar way to convert rows.
- **Should a route be able to take a copy from the source after doubling?** Today it takes all of
  those first. Mixing the two can save a group, as from ARGB1555 to 16 bits a channel (9 and not 10),
  but the search would have far more combinations to try.

## Rules that must always hold
1. Widening a pixel and narrowing it again gives me back my channels.
2. Full brightness stays full, and every narrowed channel is the nearest value that there is.
3. A layout with overlapping or broken masks is refused, and every other one is accepted.
4. A picture with no opacity channel comes out fully opaque.
5. Converting rows gives each pixel what it would get alone, and writes nothing but those pixels.
   In place I get the same picture, and if it doesn't fit, my bytes are left as they were.
   On several cores I get the same picture as on one.
6. Channels that move the same distance travel together, and no plan has more shift groups than its
   method needs.
7. It's clearly faster than unpacking each channel separately, on a picture of 8 x 8 or more.

## Other rules
- A layout with no channels at all is refused as broken.
- Gray can't be given as three equal masks, since they overlap. Give it as one channel.
- A stride has to be at least a row of pixels, even if the picture has one row or none.
- A picture with no pixels needs no bytes, and converting it does nothing.
- Rows run from the top down, so a stride can't be negative.

# Reviews

## 2027-01-07, at 01a13e2
I found no wrong pixel, lost byte or panic in the package, and one small bug in its speed.

### Bug: with only AVX2, some padded sprites just over 8 x 8 gain nothing
- **Input.** Build with `--no-avx512`. Convert 9 x 9 pixels by `convert_rows` or `convert_in_place`,
  with 8 bytes of padding after each row on both sides, from `Layout.new_gray(0xffff, 0xffff_0000)`
  to `Layout.new(0xfff, 0x7ff_0000, 0x3ff_0000_0000, 0xff_0000_0000_0000, bits: 64)`.
- **Right answer.** Rule 7 in NOTES.md has it clearly faster than unpacking each channel, from
  8 x 8 up. README.md says that the worst case for pixels over 32 bits is about 1.4 times as fast.
- **What it did.** It took about 390 ns against the usual loop's 413, and with a flip 407 against
  411. The usual loop in bench/by_channel.stet stops at 32 bits, so I timed the same loop with 64-bit
  numbers, which gave the same bytes. These are times as fast, from the best of 150 rounds, and
  four runs agreed:

  | | 8 x 8 | 9 x 8 | 9 x 8, flipped | 10 x 10 | 16 x 16 |
  |-|-|-|-|-|-|
  | The pair above | 1.4 | 1.07 | 1.01 | 1.2 | 1.9 |
  | ARGB2101010 to RGBA with 16 bits a channel | 2.1 | 1.4 | 1.3 | 1.6 | 2.4 |

  Color to color does it too: masks `0x6_0000_0000_0000, 0xf_ffe0_0000, 0x7_fff8, 0xfff8 << 48` to
  `0xffc0 << 48, 0x30 << 48, 0x7ff << 32, 0x7e00 << 32` gave 1.08 at 9 x 8, and 1.01 flipped. With
  AVX-512 these three pairs are at least 1.2 times as fast. Only unusual layouts fell as far as 1.0.

### For the owner to decide
- **Should the README's BMP example check the header?** It trusts the width and height, and
  allocates before `convert_rows` can refuse anything. With 8 bytes of pixels, a width of -1 panics
  as `Rows` is built, 2147483647 x 2147483647 panics with an overflow, and 1000000 x 1000000 ends
  the program out of memory. The package isn't called in any of them, but a program that copies the
  example is stopped by a damaged file.
- **Is `Rows`'s fifth field all right?** This is the notes' open question. A pattern that lists just
  the four old fields does fail to compile, though the ticket asked that programs need no edit.

### What I tried
- 120,000 random pairs of layouts, color and gray, in optimized builds with and without AVX-512.
  Six pixels of each matched a separate model in Python. A random picture of each matched
  `convert_pixel` in all four calls, flipped or not, with strides that grow, shrink or nearly match,
  and buffers that only just fit. So did fewer pairs in a development build, and with `STET_CORES`
  at 1, 3 and 16.
- A 40001 x 30001 picture (4.8 GB), widened in all four calls and narrowed back in place.
- One plan shared by 200 tasks, and parallel calls made inside a parallel loop.
- 90,000 sets of odd masks and `bits`. Each was accepted with the right size, or refused for a true
  reason.
- The README's examples, and adding the package to another project.
- Times against the usual loop, for 196 pairs of known layouts and 600 random ones, from 8 x 8 to
  256 x 256. I also timed the parallel calls against one core, from a single column to three long
  rows. The plan with the most routes to try took under 1 ms.

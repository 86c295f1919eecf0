# Reviews

## 2027-01-07, at 01a13e2
I found no wrong pixel, lost byte or panic in the package, and one small bug in its speed.

### Bug: with only AVX2, some padded sprites just over 8 x 8 gain nothing
- **Input.** Build with `--no-avx512`. Convert 9 x 9 pixels by `convert_rows` or `convert_in_place`,
  with 8 bytes of padding after each row on both sides, from `Layout.new_gray(0xffff, 0xffff_0000)`
  to `Layout.new(0xfff, 0x7ff_0000, 0x3ff_0000_0000, 0xff_0000_0000_0000, bits: 64)`.
- **Right answer.** Rule 7 in NOTES.md has it clearly faster than unpacking each channel, from
  8 x 8 up. README.md says that the worst case for pixels over 32 bits is about 1.4 times as fast.
- **What it did.** It took about 390 ns against the usual loop's 413, and with a flip 407 against
  411. The usual loop in bench/by_channel.stet stops at 32 bits, so I timed the same loop with 64-bit
  numbers, which gave the same bytes. These are times as fast, from the best of 150 rounds, and
  four runs agreed:

  | | 8 x 8 | 9 x 8 | 9 x 8, flipped | 10 x 10 | 16 x 16 |
  |-|-|-|-|-|-|
  | The pair above | 1.4 | 1.07 | 1.01 | 1.2 | 1.9 |
  | ARGB2101010 to RGBA with 16 bits a channel | 2.1 | 1.4 | 1.3 | 1.6 | 2.4 |

  Color to color does it too: masks `0x6_0000_0000_0000, 0xf_ffe0_0000, 0x7_fff8, 0xfff8 << 48` to
  `0xffc0 << 48, 0x30 << 48, 0x7ff << 32, 0x7e00 << 32` gave 1.08 at 9 x 8, and 1.01 flipped. With
  AVX-512 these three pairs are at least 1.2 times as fast. Only unusual layouts fell as far as 1.0.

### For the owner to decide
- **Should the README's BMP example check the header?** It trusts the width and height, and
  allocates before `convert_rows` can refuse anything. With 8 bytes of pixels, a width of -1 panics
  as `Rows` is built, 2147483647 x 2147483647 panics with an overflow, and 1000000 x 1000000 ends
  the program out of memory. The package isn't called in any of them, but a program that copies the
  example is stopped by a damaged file.
- **Is `Rows`'s fifth field all right?** This is the notes' open question. A pattern that lists just
  the four old fields does fail to compile, though the ticket asked that programs need no edit.

### What I tried
- 120,000 random pairs of layouts, color and gray, in optimized builds with and without AVX-512.
  Six pixels of each matched a separate model in Python. A random picture of each matched
  `convert_pixel` in all four calls, flipped or not, with strides that grow, shrink or nearly match,
  and buffers that only just fit. So did fewer pairs in a development build, and with `STET_CORES`
  at 1, 3 and 16.
- A 40001 x 30001 picture (4.8 GB), widened in all four calls and narrowed back in place.
- One plan shared by 200 tasks, and parallel calls made inside a parallel loop.
- 90,000 sets of odd masks and `bits`. Each was accepted with the right size, or refused for a true
  reason.
- The README's examples, and adding the package to another project.
- Times against the usual loop, for 196 pairs of known layouts and 600 random ones, from 8 x 8 to
  256 x 256. I also timed the parallel calls against one core, from a single column to three long
  rows. The plan with the most routes to try took under 1 ms.

## 2027-01-07, second review, at 0edcf3e
I looked at the package as another project would ship it, and in builds that the first review didn't
try. I found two bugs, and again no wrong pixel, lost byte or panic.

### Bug 1: a project that imports the package can't be released
- **Input.** With Stet 20270105-b000e3838, run these, and put the README's first example in
  src/main.stet before the last one.
  ```
  stet new app tool empty && cd app
  stet add PATH_TO_THIS_FOLDER graphics/repack
  stet release
  ```
- **Right answer.** It builds out/main. SPEC.md asks for a package that other programs import, these
  are the README's own steps, and a release is how a Stet program ships.
- **What it did.** The package was added, but the release failed and built nothing:
  ```
  deps/graphics.repack/blocks.stet:116: not proved: the proof obligation on proofs/forks.stet:160 isn't proved.
  release: FAILED: the claim at deps/graphics.repack/blocks.stet:116 isn't proved.
  ```
  It says that 73 more claims are held up. `stet prove` fails there too, so the user's own CI would.
- **How far it goes.** The demo fails on the same obligation, and so does a program that only makes
  a `Plan` and converts one pixel. One that uses just `Layout` is released. It still fails with
  `--fresh`, with `--thorough`, with our proofs/found/ copied in, and with the package marked
  `trusted`. The README's example also fails at 3e448d3, and at 6c815ed, before gray, where the claim
  at kernel.stet:105 isn't proved. So there may be more behind this one.
- **What passes.** In the user's project, `stet build` and `stet prove deps` do. In this folder,
  `stet prove --thorough`, `stet release` and `stet release demo/main.stet` do. slow/imported.sh only
  builds, so no check here shows it.

### Bug 2: built as JavaScript, it's about 30 to 60 times slower than the usual loop
- **Input.** Convert one 1920 x 1080 picture with no padding by `convert_rows`, in a program built by
  `stet build --js DIR` and run in node 22. The rival is `ByChannel.convert` from bench/, in the
  same build.
- **Right answer.** SPEC.md says that it must clearly outrun unpacking each channel. Neither rule 7
  in NOTES.md nor README.md excuses an optimized build for JavaScript.
- **What it did.** It gave the right bytes, but took over 2 seconds a frame. These are the best of
  three, in ms, with the usual loop's in brackets:

  | | JavaScript | Wasm | Native |
  |-|-|-|-|
  | RGB565 to ARGB8888 | 2549 (47) | 2.9 (24) | 1.2 (8.5) |
  | ARGB8888 to ABGR8888 | 2197 (40) | 2.3 (24) | 1.3 (8.8) |
  | ARGB8888 to RGB565 | 2800 (41) | 4.2 (24) | 1.1 (8.4) |

### For the owner to decide
- **Is JavaScript a build that the package is meant for?** If it isn't, bug 2 is only a gap in
  README.md and rule 7, which don't warn a user off it.
- The first review's bug and its two questions are still open, since the code hasn't changed.

### What I tried
- Every pair of widths from 1 to 64, color to color, gray to gray and color to gray, with values on
  both sides of the points where rounding changes (a million pixels). Also 52,000 grays whose
  weighted sum is a half or next to one. All matched a model in Python with exact fractions.
- 3,000 pictures in all four calls, with each buffer against an unreadable page, at either end.
  Nothing outside a buffer was touched, and a target one byte short was refused and left alone.
- 235,000 calls with sizes and strides from 0 to 2^56. Each was accepted or refused rightly. These
  and the two above went through a C library, with and without AVX-512.
- Known and random pairs in all four calls, built for Wasm and with `--min` (2,000 pairs) and for
  JavaScript (400). They gave the native build's pixels. I didn't run any other processor's build.
- Parallel calls past their task's deadline, and after an earlier one was stopped by a CPU limit.
  Each gave the whole picture.
- The 23 benchmark pairs on tall, wide and padded pictures, and as a sprite in a large atlas, flipped
  or not. The worst was about 2.5 times as fast as the usual loop, and 1.5 in Wasm or with `--min`.

# repack
A Stet package that converts between packed pixel layouts, given their channel masks. For each pair
of layouts it plans a few shifts and masks, and runs them on several pixels to a word.

Add it to a project with `stet add PATH_TO_THIS_FOLDER graphics/repack`. The first time, that project
proves that the package never panics, which can take two minutes, and its first `stet prove` or
`stet release` can take another. Stet doesn't accept `must not panic` over code that makes or uses a
plan, so write `must only panic explicitly` there, and `claim never panics` in your functions.

```stet
import graphics/repack { Layout, Plan, Rows }

fn main() {
  rgb565 = Layout.new(0xf800, 0x07e0, 0x001f)
  argb8888 = Layout.new(0xff_0000, 0xff00, 0xff, 0xff00_0000)
  plan = Plan.new(rgb565, argb8888)
  Console.print(plan.convert_pixel(0xf800).hex(8))  // ffff0000

  // 100 x 50 pixels, in rows that are padded to 256 bytes.
  source = List.filled(50 * 256, u8(0xff))
  var target = List.filled(100 * 50 * 4, u8(0))
  plan.convert_rows(source, edit target, Rows { width: 100, height: 50, source_stride: 256 })
  Plan.new(argb8888, rgb565).convert_in_place(edit target, Rows { width: 100, height: 50 })
}
```

**For node or a browser, build as Wasm.** A JavaScript build (`--js` or `--lib js`) gives the right
pixels, but is 30 to 60 times slower than unpacking each channel. Put your calls in an `export fn`,
and run `stet build FILE --lib wasm -o DIR`, which makes a package for both.

There's a longer example in demo/. Build and run it with `stet build demo/main.stet -o tmp/demo && tmp/demo`.

## What it does
- **Layouts.** `Layout.new` takes the red, green, blue and alpha masks, with 0 for a channel that's
  missing. A pixel is 1 to 8 bytes, little-endian. It's the fewest bytes that hold the masks, so
  **give `bits: 32` for XRGB8888** and others with a spare top byte. Masks that overlap, have a gap
  or reach outside the pixel fail with a `LayoutError`.
- **Channels.** A channel is widened by repeating its bits, and narrowed to the nearest value. A
  missing opacity is read as fully opaque, and a missing color as 0. A channel that the target
  lacks is dropped, with no blending. Spare bits are ignored in the source, and 0 in the target.
- **Rows.** Strides are in bytes, and the row that's last in memory needs no padding. Only the
  target's pixels are written. Rows that don't fit fail with a `RowsError`.
- **Flipping.** With `flip: true` in its `Rows`, any call makes the source's first row the target's
  last, and so on. The strides stay as they are, and the two layouts may be the same.
- **In place.** Both pictures start at the buffer's first byte. Pixels and strides can each grow or
  shrink, as long as the buffer is long enough for either picture.
- **Several cores.** `convert_rows_in_parallel` and `convert_in_place_in_parallel` give the same
  pixels, and share the rows out among the cores. They may start threads and allocate, and add about
  1 MB to a program that calls them. A small picture, or one of a single row, stays on one core.
  In place, so do the top rows if the strides differ, and if they differ only a little that can be
  the whole picture. A flip in place also swaps its rows on one core.

### A BMP's rows
A BMP pads each row to a multiple of 4 bytes. Its bottom row comes first, unless the height in its
header is negative. Here `pixels` is the file from its pixel offset on.

```stet
type BmpError = negative_width | too_few_pixels

// Returns the picture in ARGB8888, with its top row first.
fn read_bmp(pixels: [u8], width: i32, height: i32) -> List<u8> {
  bmp = Layout.new(0xff_0000, 0xff00, 0xff)  // 24 bits, or else the header's masks and `bits`
  argb8888 = Layout.new(0xff_0000, 0xff00, 0xff, 0xff00_0000)

  // A damaged header can say anything, so check it before setting any memory aside.
  if width < 0 { fail BmpError.negative_width }
  (row_size, row_count) = (Int(width) * bmp.size, Int(height).abs())
  stride = row_size.round_up(4)
  if i128(row_count - 1) * stride + row_size > pixels.size { fail BmpError.too_few_pixels }

  rows = Rows { width, height: row_count, source_stride: stride, flip: height > 0 }
  var picture = List.filled(rows.width * rows.height * argb8888.size, u8(0))
  Plan.new(bmp, argb8888).convert_rows(pixels, edit picture, rows)
  picture
}
```

### Gray
`Layout.new_gray` takes a gray mask, and optionally an opacity mask and `bits`. It's sized and
refused like any layout. Every call takes gray layouts, to and from every other layout.

```stet
gray8 = Layout.new_gray(0xff)
Console.print("{gray8.is_gray()} {gray8.gray.hex(2)}")                      // true ff
Console.print(Plan.new(gray8, argb8888).convert_pixel(0x80).hex(8))         // ff808080
Console.print(Plan.new(argb8888, gray8).convert_pixel(0xff00_ff00).hex(2))  // 96

// A photo for an e-paper display with 16 grays, a pixel to a byte.
Plan.new(argb8888, Layout.new_gray(0x0f)).convert_in_place(edit photo, Rows { width, height })
```

- **From gray,** the target's gray, or each color that it has, is widened or narrowed straight to
  its own width.
- **From color,** red, green and blue are widened to a *working width*, which is the widest of them
  and the target's gray. The gray is the whole number nearest
  (19595 × red + 38470 × green + 7471 × blue) / 65536, and a half goes up. That's then narrowed to
  the target's gray. A missing color is 0, and opacity never darkens a gray.

### A big-endian display
Pixels are always lowest byte first. For a display that wants RGB565 the other way round, convert as
usual, and then run a second plan, which takes the two bytes for channels and swaps them.

```stet
swap = Plan.new(Layout.new(0xff00, 0x00ff, 0), Layout.new(0x00ff, 0xff00, 0))
Plan.new(argb8888, rgb565).convert_rows(picture, edit frame, Rows { width, height })
swap.convert_in_place(edit frame, Rows { width, height })
```

## How it plans
Bits that move the same distance form a *shift group*, which costs one shift and one mask. A widened
channel's *route* first takes some copies from the source, and then doubles them until it's full.
The planner tries every combination of routes for the four channels, and keeps the one with the
fewest groups, which `plan.shift_groups()` reports. Channels are rounded where they lie, before they
move, and share that step if they go between the same widths (rounding.stet).

From gray, each color has a route of its own from the one gray. If the colors have different widths,
the gray can't be rounded where it lies, so the group of each color that needs it rounds a copy.

From color to gray, the gray is multiplied out (weighing.stet) and takes no route. So
`shift_groups()` counts **only opacity's groups**, and is 0 unless both layouts have opacity. A sum
needs 32 bits, so `pixels_per_word()` is 2 if both pixels have at most 4 bytes, however small they
are, and otherwise 1.

Most plans to or from 32 bits fit a form whose vector code is unrolled, and if all of their groups
move whole bytes, those run as one shuffle (kernel.stet). Any other plan loops over its steps.

## Speed
The promise of speed is for optimized native and Wasm builds, and not for JavaScript or a
development build. The figures are for native builds, apart from those under "Wasm and JavaScript".

`stet build bench/main.stet -o tmp/bench && tmp/bench` times nine common pairs against two ways of
unpacking each channel separately. On one core of a Xeon with AVX-512:

| Picture | ns a pixel | Against the usual loop | Against a vectorized loop for each pair of sizes |
|-|-|-|-|
| 256 x 256 | 0.09 to 0.34 | 14 to 49 times as fast | 2 to 9 times |
| 256 x 256, with only AVX2 | 0.14 to 0.67 | 8 to 47 times | 1.2 to 5.5 times |
| 7680 x 4320, where memory is the limit | 0.3 to 0.9 | 11 to 24 times | 1.3 to 3.3 times |

The rivals use AVX2 at most. A plan usually takes about a microsecond to make, and a millisecond or
two at worst.

Each call also has a fixed cost of up to about 70 ns. So an 8 x 8 sprite is 3 to 6 times as fast as
the usual loop, and a picture of under about 12 pixels is slower than it.

The same benchmark times gray. These are ns a pixel at 256 x 256, and in brackets with only AVX2:

| | From 8-bit gray | To 8-bit gray | From 16-bit gray | To 16-bit gray |
|-|-|-|-|-|
| RGB565 | 0.20 (0.46) | 0.53 (0.89) | 0.20 (0.47) | 0.53 (0.90) |
| RGB888 | 0.15 (0.29) | 0.37 (0.63) | 0.27 (0.50) | 0.37 (0.61) |
| ARGB8888 | 0.12 (0.23) | 0.34 (0.60) | 0.20 (0.38) | 0.31 (0.58) |

That's 8 to 31 times as fast as the usual loop (5 to 17), and 1.8 to 6 times the vectorized one (1.1
to 3). An 8 x 8 sprite is 4 to 6 times as fast as the usual loop. Color to gray at a working width
over 16 bits goes a pixel at a time, and takes about 10 ns.

bench/mix.stet times a graphics program's mix, between ARGB8888 and seven other layouts. The machine
was shared, so these times and those above can move by half from one run to the next.

| ns a pixel | 1920 x 1080 frames | 512 x 512 textures, in place | Sprites of 8 to 200 a side |
|-|-|-|-|
| One core | 0.65 | 0.61 | 1.19 |
| Four cores, with the parallel calls | 0.19 | 0.31 | 0.67 |

### Pixels over 32 bits
These go one to a word, and gain less, in color or in gray. Their rival is the usual loop with
64-bit numbers (bench/by_wide_channel.stet). The table has the worst that was measured against it,
in a native build from 8 x 8 up, padded or not, flipped or not, apart and in place. That's at small
sizes such as 9 x 9 and 57 x 9.

| Pair | With only AVX2 | With AVX-512 |
|-|-|-|
| ARGB2101010 to RGBA with 16 bits a channel | 1.9 times as fast | 1.9 times |
| 16-bit gray with opacity, to colors of 12, 11 and 10 bits | 1.3 times | 1.9 times |
| Channels of 2, 15, 16 and 13 bits, to 10, 2, 9 and 6 | 1.3 times | 1.9 times |
| 300 drawn pairs, with channels of up to 21 bits | 1.2 times | 1.7 times |

**The worst case that was found is 1.05 times as fast** as that loop, with only AVX2. It was picked
to have many steps, from 16-bit gray with 1 bit of opacity to channels of 5, 6, 7 and 33 bits.

### What a flip costs
Into another buffer, a flip costs almost nothing on a large picture, whose rows are just read from
the last. In place, or if the rows are narrow, they're swapped in a second pass. A sprite is spared
that if it's padded or in place. bench/flip.stet times the 23 pairs of bench/main.stet, with no
padding:

| Picture | Time with a flip, against none | In place | A call for each row, against a flip |
|-|-|-|-|
| 8 x 8 | 1.2 to 1.7 times, or 15 to 20 ns more | the same | 6 to 11 times |
| 16 x 16 | 1.1 to 2.3 times, or 10 to 40 ns more | 1 to 1.1 times | 4 to 17 times |
| 256 x 256 | 0.9 to 1.3 times | 1 to 2.2 times | 1.1 to 2.1 times |
| 1920 x 1080 | the same | 1.1 to 1.9 times | about the same |
| 7680 x 4320 | 1 to 1.4 times | 1 to 2 times | about the same |

Rows with no padding are otherwise converted as one long row, so short ones lose most. Some widths
under 100 take two or three times as long with a flip, and a single column up to ten times. On four
cores, a 1920 x 1080 flip is still free into another buffer. In place it takes 1.4 to 5 times as
long as no flip, since one core does the swapping.

### Wasm and JavaScript
In node, a 1920 x 1080 frame from RGB565 to ARGB8888 took:

| Build | The package | The usual loop |
|-|-|-|
| Wasm | 3 ms | 25 ms |
| JavaScript | 2,600 ms | 58 ms |

As Wasm, the 23 pairs of bench/main.stet were 2 to 16 times as fast as the usual loop, from 8 x 8 to
256 x 256. Wasm's vectors hold only two pixels of over 32 bits. So ARGB2101010 to RGBA with 16 bits
a channel was 1.2 to 1.7 times as fast, and the two unusual pairs in that table gained nothing, at
0.75 to 1.2 times. These were timed by hand, and no test checks them.

## What's proved and what's tested
Proved:
- `Layout.new` never panics, and keeps the masks that it's given. It succeeds exactly when some mask
  isn't empty, no two overlap, each is one run of bits, and all lie in a pixel of 1 to 8 whole bytes.
  The pixel has the `bits` that were given, or else the fewest bytes that hold the masks. The same
  goes for `Layout.new_gray`, and no layout has both gray and color.
- For any two layouts, `convert_pixel` narrows each channel to the nearest value, and widens it by
  repeating its bits. A missing opacity is full, and a missing color and spare bits are 0
  (rules.stet). Conversions to and from gray follow the rules under "Gray" exactly.
- A pixel comes back with its channels unchanged from any layout that has each of them, at least as
  wide. A channel at full brightness stays full, if the target has it (proved.stet).
- A gray comes back unchanged from three colors that are each at least as wide. White (all three
  colors full) becomes full gray, and black 0. Three colors of one width and value give what that
  gray would. A brighter color never makes the gray darker, and opacity doesn't change it
  (proved.stet).
- A plan has the fewest shift groups that any combination of routes needs, from gray too. From color
  to gray, that counts only opacity's groups.
- Rows are refused exactly if a stride is less than a row, or they don't fit in their buffer. The
  refusal names the first problem in this order: the source's stride, its buffer, the target's
  stride, its buffer. It changes no byte.
- If the rows are accepted, each pixel of the target becomes what `convert_pixel` makes of the
  source's, and no other byte changes.
- A flipped picture has the rows that it would have without the flip, in the opposite order. A flip
  never changes whether rows are accepted, or why not (proved.stet).
- No call panics, and planning and converting rows always end. `convert_rows` and `convert_in_place`
  never allocate. But building a `Rows` with a negative size or stride panics in your own code, so
  check any that come from a file.
- For any 32-bit width and height, the BMP example gives a picture of that size exactly when the
  width isn't negative and the file has all of its pixels. Otherwise its own check of the header
  fails, and it never panics (demo/bmp.stet). That the check comes before any memory is set aside is
  only tested, with huge sizes.

The rules about rows hold for all four calls, in place and in parallel too.

The lemmas are in proofs/. The proofs are about the source code, and assume that a parallel loop
gives a plain loop's result.

Only tested:
- A refused layout names the right reason, and small pixels go as many to a word as is said above.
- The optimized build gives the pixels of the plain version in testing/model.stet, on one core and
  on several, for every pair of sizes in color and in gray, every unrolled form and 8K pictures,
  flipped or not. The 8K pictures with gray are in slow/large_gray.sh, which is run by hand.
- On nine common pairs of up to 32 bits and 14 with gray, apart and in place, it's at least three
  times as fast as the usual loop at 256 x 256, and twice at 8 x 8, flipped or not. A flipped 16 x
  16 icon is at least twice as fast as a call for each row (test/optimized.sh).
- The three named pairs of over 32 bits are at least 1.2 times as fast as their usual loop, at some
  140 sizes from 8 x 8 up. 60 drawn pairs are no slower than it, at 12 sizes (test/wide.sh).
- The parallel calls cut a large picture into even bands and start threads for it, and start none
  for a small one (test/threads.sh, which needs Linux and two cores).
- Another project can add the package, and prove and release the first example, the BMP one, the
  demo or a program that makes every call (slow/imported.sh). Run that by hand after any change to
  the code or its proofs.

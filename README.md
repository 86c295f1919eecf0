# repack
repack is a Stet package that converts pictures from one packed pixel layout to another, such as
from a display's RGB565 to ARGB8888. You describe each layout by the masks of its channels. The
package plans a few shifts and masks for that pair, and runs them on several pixels at a time.

## Converting a picture
Make a project with `stet new app tool empty`. In its folder, add this package with
`stet add PATH_TO_THIS_FOLDER graphics/repack`, which can take a few minutes the first time. Then
put this program in src/main.stet, and run it with `stet run src/main.stet`.

```stet
import graphics/repack { Layout, Plan, Rows }

fn main() {
  rgb565 = Layout.new(0xf800, 0x07e0, 0x001f)
  argb8888 = Layout.new(0xff_0000, 0xff00, 0xff, 0xff00_0000)
  plan = Plan.new(rgb565, argb8888)

  // Red and green, above blue and white. A pixel's lowest byte comes first, and each row is padded
  // to 6 bytes.
  source: List<u8> = [
    0x00, 0xf8, 0xe0, 0x07, 0, 0,
    0x1f, 0x00, 0xff, 0xff, 0, 0,
  ]
  var target = List.filled(2 * 2 * argb8888.size, u8(0))
  plan.convert_rows(source, edit target, Rows { width: 2, height: 2, source_stride: 6 })

  for row in target.chunks(2 * argb8888.size) {
    Console.print("{row.load_le32(0).hex(8)} {row.load_le32(4).hex(8)}")
  }
}
```

It prints the two rows in ARGB8888:

```text
ffff0000 ff00ff00
ff0000ff ffffffff
```

Make a plan once, and use it for any number of pictures. `convert_in_place` converts a picture
within one buffer, and `convert_pixel` converts a single pixel. There's a longer example in demo/,
which you can run in this folder with `stet run demo/main.stet`.

## What it does
- **Layouts.** `Layout.new` takes the red, green, blue and alpha masks, with 0 for a channel that's
  missing. A pixel is 1 to 8 bytes, little-endian. It's the fewest bytes that hold the masks, so
  **give `bits: 32` for XRGB8888** and others with a spare top byte. Masks that overlap, have a gap
  or reach outside the pixel fail with a `LayoutError`.
- **Channels.** A channel is widened by repeating its bits, and narrowed to the nearest value. A
  missing opacity is read as fully opaque, and a missing color as 0. A channel that the target
  lacks is dropped, with no blending. Spare bits are ignored in the source, and 0 in the target.
- **Rows.** Strides are in bytes, and the row that's last in memory needs no padding. Only the
  target's pixels are written. Rows that don't fit fail with a `RowsError`.
- **Flipping.** With `flip: true` in its `Rows`, any call makes the source's first row the target's
  last, and so on. The strides stay as they are, and the two layouts may be the same.
- **In place.** Both pictures start at the buffer's first byte. Pixels and strides can each grow or
  shrink, as long as the buffer is long enough for either picture.
- **Several cores.** `convert_rows_in_parallel` and `convert_in_place_in_parallel` give the same
  pixels, and share the rows out among the cores. They may start threads and allocate, and add about
  1 MB to a program that calls them. A small picture, or one of a single row, stays on one core.
  In place, so do the top rows if the strides differ, and if they differ only a little that can be
  the whole picture. A flip in place also swaps its rows on one core.

### A BMP's rows
A BMP pads each row to a multiple of 4 bytes. Its bottom row comes first, unless the height in its
header is negative. Here `pixels` is the file from its pixel offset on.

```stet
type BmpError = negative_width | too_few_pixels

// Returns the picture in ARGB8888, with its top row first.
fn read_bmp(pixels: [u8], width: i32, height: i32) -> List<u8> {
  bmp = Layout.new(0xff_0000, 0xff00, 0xff)  // 24 bits, or else the header's masks and `bits`
  argb8888 = Layout.new(0xff_0000, 0xff00, 0xff, 0xff00_0000)

  // A damaged header can say anything, so check it before setting any memory aside.
  if width < 0 { fail BmpError.negative_width }
  (row_size, row_count) = (Int(width) * bmp.size, Int(height).abs())
  stride = row_size.round_up(4)
  if i128(row_count - 1) * stride + row_size > pixels.size { fail BmpError.too_few_pixels }

  rows = Rows { width, height: row_count, source_stride: stride, flip: height > 0 }
  var picture = List.filled(rows.width * rows.height * argb8888.size, u8(0))
  Plan.new(bmp, argb8888).convert_rows(pixels, edit picture, rows)
  picture
}
```

### Gray
`Layout.new_gray` takes a gray mask, and optionally an opacity mask and `bits`. It's sized and
refused like any layout. Every call takes gray layouts, to and from every other layout.

```stet
import graphics/repack { Layout, Plan, Rows }

fn main() {
  argb8888 = Layout.new(0xff_0000, 0xff00, 0xff, 0xff00_0000)
  gray8 = Layout.new_gray(0xff)
  Console.print("is gray: {gray8.is_gray()}, with the mask {gray8.gray.hex(2)}")
  Console.print("gray 80 is {Plan.new(gray8, argb8888).convert_pixel(0x80).hex(8)}")
  Console.print("green is {Plan.new(argb8888, gray8).convert_pixel(0xff00_ff00).hex(2)}")

  // Green and white, for an e-paper display that has 16 grays and takes a byte for each pixel.
  var photo: List<u8> = [0x00, 0xff, 0x00, 0xff, 0xff, 0xff, 0xff, 0xff]
  to_paper = Plan.new(argb8888, Layout.new_gray(0x0f))
  to_paper.convert_in_place(edit photo, Rows { width: 2, height: 1 })
  Console.print("on paper: {photo[0]} {photo[1]}")
}
```

```text
is gray: true, with the mask ff
gray 80 is ff808080
green is 96
on paper: 9 15
```

- **From gray,** the target's gray, or each color that it has, is widened or narrowed straight to
  its own width.
- **From color,** red, green and blue are widened to a *working width*, which is the widest of them
  and the target's gray. The gray is the whole number nearest
  (19595 × red + 38470 × green + 7471 × blue) / 65536, and a half goes up. That's then narrowed to
  the target's gray. A missing color is 0, and opacity never darkens a gray.

### A big-endian display
Pixels are always lowest byte first. For a display that wants RGB565 the other way round, convert as
usual, and then run a second plan, which takes the two bytes for channels and swaps them.

```stet
import codec
import graphics/repack { Layout, Plan, Rows }

fn main() {
  argb8888 = Layout.new(0xff_0000, 0xff00, 0xff, 0xff00_0000)
  rgb565 = Layout.new(0xf800, 0x07e0, 0x001f)
  swap = Plan.new(Layout.new(0xff00, 0x00ff, 0), Layout.new(0x00ff, 0xff00, 0))

  red_and_green: List<u8> = [0x00, 0x00, 0xff, 0xff, 0x00, 0xff, 0x00, 0xff]
  rows = Rows { width: 2, height: 1 }
  var frame = List.filled(2 * rgb565.size, u8(0))
  Plan.new(argb8888, rgb565).convert_rows(red_and_green, edit frame, rows)
  swap.convert_in_place(edit frame, rows)
  Console.print(codec.hex(frame))
}
```

```text
f80007e0
```

## How it plans
Bits that move the same distance form a *shift group*, which costs one shift and one mask. A widened
channel's *route* first takes some copies from the source, and then doubles them until it's full.
The planner tries every combination of routes for the four channels, and keeps the one with the
fewest groups, which `plan.shift_groups()` reports. Channels are rounded where they lie, before they
move, and share that step if they go between the same widths (rounding.stet).

From gray, each color has a route of its own from the one gray. If the colors have different widths,
the gray can't be rounded where it lies, so the group of each color that needs it rounds a copy.

From color to gray, the gray is multiplied out (weighing.stet) and takes no route. So
`shift_groups()` counts **only opacity's groups**, and is 0 unless both layouts have opacity. A sum
needs 32 bits, so `pixels_per_word()` is 2 if both pixels have at most 4 bytes, however small they
are, and otherwise 1.

Most plans to or from 32 bits fit a form whose vector code is unrolled, and if all of their groups
move whole bytes, those run as one shuffle (kernel.stet). Any other plan loops over its steps.

## Speed
In an optimized native or Wasm build, the package is clearly faster than *the usual loop*, which
unpacks each channel separately, on any picture of 8 x 8 or more. In a native build, common pairs of
color layouts are 3 to 6 times as fast at that size, and 8 to 49 times at 256 x 256.
[SPEED.md](SPEED.md) has the times, and says how to measure them. The promise has these limits:
- **Pixels over 32 bits gain less.** In a native build they're at least 1.2 times as fast as the
  usual loop with 64-bit numbers, flipped or not, apart and in place. An unusual pair with many
  steps may gain less than that (1.05 times is the worst that's known), but is never slower. In Wasm
  such a pair can be slower than the usual loop.
- **Color to gray has no promise at a working width over 16 bits,** where it goes a pixel at a time.
- **Each call has a fixed cost,** so a picture of under about 12 pixels is slower than that loop.
- **A development build has no such promise, and nor has JavaScript.** A JavaScript build (`--js` or
  `--lib js`) gives the right pixels, but is 30 to 60 times slower than the usual loop. For node or
  a browser, put your calls in an `export fn`, and run `stet build FILE --lib wasm -o DIR`, which
  makes a Wasm package for both.

## Proving and releasing your program
When you add the package, your project proves that it never panics, and your first `stet prove` or
`stet release` can take another minute or two. Stet doesn't accept `must not panic` over code that
makes or uses a plan, so a program with that line can't be released. Write
`must only panic explicitly` there instead, and `claim never panics` in your functions.

## What's proved and what's tested
These things are proved:
- `Layout.new` never panics, and keeps the masks that it's given. It succeeds exactly when some mask
  isn't empty, no two overlap, each is one run of bits, and all lie in a pixel of 1 to 8 whole bytes.
  The pixel has the `bits` that were given, or else the fewest bytes that hold the masks. The same
  goes for `Layout.new_gray`, and no layout has both gray and color.
- For any two layouts, `convert_pixel` narrows each channel to the nearest value, and widens it by
  repeating its bits. A missing opacity is full, and a missing color and spare bits are 0
  (rules.stet). Conversions to and from gray follow the rules under "Gray" exactly.
- A pixel comes back with its channels unchanged from any layout that has each of them, at least as
  wide. A channel at full brightness stays full, if the target has it (proved.stet).
- A gray comes back unchanged from three colors that are each at least as wide. White (all three
  colors full) becomes full gray, and black 0. Three colors of one width and value give what that
  gray would. A brighter color never makes the gray darker, and opacity doesn't change it
  (proved.stet).
- A plan has the fewest shift groups that any combination of routes needs, from gray too. From color
  to gray, that counts only opacity's groups.
- Rows are refused exactly if a stride is less than a row, or they don't fit in their buffer. The
  refusal names the first problem in this order: the source's stride, its buffer, the target's
  stride, its buffer. It changes no byte.
- If the rows are accepted, each pixel of the target becomes what `convert_pixel` makes of the
  source's, and no other byte changes.
- A flipped picture has the rows that it would have without the flip, in the opposite order. A flip
  never changes whether rows are accepted, or why not (proved.stet).
- No call panics, and planning and converting rows always end. `convert_rows` and `convert_in_place`
  never allocate. But building a `Rows` with a negative size or stride panics in your own code, so
  check any that come from a file.
- For any 32-bit width and height, the BMP example gives a picture of that size exactly when the
  width isn't negative and the file has all of its pixels. Otherwise its own check of the header
  fails, and it never panics (demo/bmp.stet). That the check comes before any memory is set aside is
  only tested, with huge sizes.

The rules about rows hold for all four calls, in place and in parallel too.

The proofs are about the source code, and assume that a parallel loop gives a plain loop's result.

These things are only tested:
- A refused layout names the right reason, and small pixels go as many to a word as is said above.
- The optimized build gives the pixels of the plain version in testing/model.stet, on one core and
  on several, for every pair of sizes in color and in gray, every unrolled form and 8K pictures,
  flipped or not. The 8K pictures with gray are in slow/large_gray.sh, which is run by hand.
- On nine common pairs of up to 32 bits and 14 with gray, apart and in place, it's at least three
  times as fast as the usual loop at 256 x 256, and twice at 8 x 8, flipped or not. A flipped 16 x
  16 icon is at least twice as fast as a call for each row (test/optimized.sh).
- The three named pairs of over 32 bits are at least 1.2 times as fast as their usual loop, at some
  140 sizes from 8 x 8 up. 60 drawn pairs are no slower than it, at 12 sizes (test/wide.sh).
- The parallel calls cut a large picture into even bands and start threads for it, and start none
  for a small one (test/threads.sh, which needs Linux and two cores).
- This page's programs print what it shows (test/readme.sh).
- Another project can add the package, and prove and release the first example, the BMP one, the
  demo or a program that makes every call (slow/imported.sh). Run that by hand after any change to
  the code or its proofs.

To check a change, run `stet prove --thorough`, and then `stet test --thorough --scripts`.

## Which file does what
| Files | What they do |
|-|-|
| repack.stet | It has `Plan` and its calls, and is the only module that you import. |
| layout.stet, picture.stet | They check a layout's masks, and that rows fit their buffers. |
| planner.stet, route.stet, search.stet | They find the routes with the fewest shift groups. |
| program.stet, rounding.stet, weighing.stet, bits.stet | They define the steps that convert a word of pixels. |
| kernel.stet | It fits those steps to an unrolled form, if one has room for them. |
| strategy.stet | It decides whether a picture goes straight, through the scratch buffer or in tiles, and when its rows are swapped. |
| blocks.stet, blocks/ | They run the steps on blocks of pixels, with vector instructions. |
| scratch.stet, tiling.stet, flipping.stet | They convert through a small buffer, cut a picture into tiles, and swap rows. |
| bands.stet | It shares rows out among the cores. |
| rules.stet, proved.stet | They state what each pixel must become, and what follows from that. |
| proofs/, blocks/proofs/ | They hold the lemmas. |
| *.tests, testing/ | A module's tests lie beside it, and rows*.tests convert whole pictures. testing/ has the plain version, sample layouts and helpers. |
| bench/, test/, slow/ | They hold the benchmarks, the scripts that every change has to pass, and the scripts that are run by hand. |

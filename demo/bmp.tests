const readme: Str = embed "../README.md"
const source: Str = embed "bmp.stet"

test "the README shows the code that's tested here" {
  section = readme.cut_text("### A BMP's rows").1 else panic("the README has no BMP")
  block = section.cut_text("```stet\n").1 else panic("the README has no code for a BMP")
  example = block.cut_text("```").0
  expect example.contains("fn read_bmp(") and source.contains(example)
}

const blue_then_green: List<u8> = [0xff, 0x00, 0x00, 0x77, 0x00, 0xff, 0x00, 0x77]

test "a BMP comes out top row first, whichever way it was stored" {
  pixels = blue_then_green[..each(8, 7)]
  expect read_bmp(pixels, 1, 2) == [0x00, 0xff, 0x00, 0xff, 0xff, 0x00, 0x00, 0xff]
  expect read_bmp(pixels, 1, -2) == [0xff, 0x00, 0x00, 0xff, 0x00, 0xff, 0x00, 0xff]
}

test "a BMP that's two pixels wide needs every byte of its last one" {
  pixels: List<u8> = [1, 2, 3, 4, 5, 6, 0x77, 0x77, 7, 8, 9, 10, 11, 12]
  expect read_bmp(pixels, 2, 2) == [7, 8, 9, 0xff, 10, 11, 12, 0xff, 1, 2, 3, 0xff, 4, 5, 6, 0xff]
  expect read_bmp(pixels[..13], 2, 2) fails BmpError.too_few_pixels
}

test "a damaged BMP gives an error" {
  sizes: List<(i32, i32)> = [
    (-1, 1),
    (3, 3),
    (1, -2_147_483_648),
    (1_000_000, 1_000_000),
    (2_147_483_647, 2_147_483_647),
  ]

  (width, height) = each(sizes)
  if width < 0 {
    expect read_bmp(blue_then_green, width, height) fails BmpError.negative_width
  } else {
    expect read_bmp(blue_then_green, width, height) fails BmpError.too_few_pixels
  }
}

test "a BMP with no pixels is empty, however long its other side" {
  expect read_bmp([], 0, -2_147_483_648).is_empty()
  expect read_bmp([], 2_147_483_647, 0).is_empty()
}

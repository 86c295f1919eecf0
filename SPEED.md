# Measured speed
README.md gives the promise of speed and its limits, and this page has the times behind it. They're
for optimized native builds, apart from those under "Wasm and JavaScript". *The usual loop* unpacks,
scales and repacks each channel separately, a pixel at a time (bench/by_channel.stet).

## Pixels of up to 32 bits
`stet build bench/main.stet -o tmp/bench && tmp/bench` times nine common pairs against two ways of
unpacking each channel separately. On one core of a Xeon with AVX-512:

| Picture | ns a pixel | Against the usual loop | Against a vectorized loop for each pair of sizes |
|-|-|-|-|
| 256 x 256 | 0.09 to 0.34 | 14 to 49 times as fast | 2 to 9 times |
| 256 x 256, with only AVX2 | 0.14 to 0.67 | 8 to 47 times | 1.2 to 5.5 times |
| 7680 x 4320, where memory is the limit | 0.3 to 0.9 | 11 to 24 times | 1.3 to 3.3 times |

The rivals use AVX2 at most. A plan usually takes about a microsecond to make, and a millisecond or
two at worst.

Each call also has a fixed cost of up to about 70 ns. So an 8 x 8 sprite is 3 to 6 times as fast as
the usual loop, and a picture of under about 12 pixels is slower than it.

## Gray
The same benchmark times gray. These are ns a pixel at 256 x 256, and in brackets with only AVX2:

| | From 8-bit gray | To 8-bit gray | From 16-bit gray | To 16-bit gray |
|-|-|-|-|-|
| RGB565 | 0.20 (0.46) | 0.53 (0.89) | 0.20 (0.47) | 0.53 (0.90) |
| RGB888 | 0.15 (0.29) | 0.37 (0.63) | 0.27 (0.50) | 0.37 (0.61) |
| ARGB8888 | 0.12 (0.23) | 0.34 (0.60) | 0.20 (0.38) | 0.31 (0.58) |

That's 8 to 31 times as fast as the usual loop (5 to 17), and 1.8 to 6 times the vectorized one (1.1
to 3). An 8 x 8 sprite is 4 to 6 times as fast as the usual loop. Color to gray at a working width
over 16 bits goes a pixel at a time, and takes about 10 ns.

## A mix of conversions
bench/mix.stet times a graphics program's mix, between ARGB8888 and seven other layouts. The machine
was shared, so these times and those above can move by half from one run to the next.

| ns a pixel | 1920 x 1080 frames | 512 x 512 textures, in place | Sprites of 8 to 200 a side |
|-|-|-|-|
| One core | 0.65 | 0.61 | 1.19 |
| Four cores, with the parallel calls | 0.19 | 0.31 | 0.67 |

## Pixels over 32 bits
These go one to a word, and gain less, in color or in gray. Their rival is the usual loop with
64-bit numbers. The table has the worst that was measured against it, in a native build from 8 x 8
up, padded or not, flipped or not, apart and in place. That's at small sizes such as 9 x 9 and
57 x 9.

| Pair | With only AVX2 | With AVX-512 |
|-|-|-|
| ARGB2101010 to RGBA with 16 bits a channel | 1.9 times as fast | 1.9 times |
| 16-bit gray with opacity, to colors of 12, 11 and 10 bits | 1.3 times | 1.9 times |
| Channels of 2, 15, 16 and 13 bits, to 10, 2, 9 and 6 | 1.3 times | 1.9 times |
| 300 drawn pairs, with channels of up to 21 bits | 1.2 times | 1.7 times |

**The worst case that was found is 1.05 times as fast** as that loop, with only AVX2. It was picked
to have many steps, from 16-bit gray with 1 bit of opacity to channels of 5, 6, 7 and 33 bits.

## What a flip costs
Into another buffer, a flip costs almost nothing on a large picture, whose rows are just read from
the last. In place, or if the rows are narrow, they're swapped in a second pass. A sprite is spared
that if it's padded or in place. bench/flip.stet times the 23 pairs of bench/main.stet, with no
padding:

| Picture | Time with a flip, against none | In place | A call for each row, against a flip |
|-|-|-|-|
| 8 x 8 | 1.2 to 1.7 times, or 15 to 20 ns more | the same | 6 to 11 times |
| 16 x 16 | 1.1 to 2.3 times, or 10 to 40 ns more | 1 to 1.1 times | 4 to 17 times |
| 256 x 256 | 0.9 to 1.3 times | 1 to 2.2 times | 1.1 to 2.1 times |
| 1920 x 1080 | the same | 1.1 to 1.9 times | about the same |
| 7680 x 4320 | 1 to 1.4 times | 1 to 2 times | about the same |

Rows with no padding are otherwise converted as one long row, so short ones lose most. Some widths
under 100 take two or three times as long with a flip, and a single column up to ten times. On four
cores, a 1920 x 1080 flip is still free into another buffer. In place it takes 1.4 to 5 times as
long as no flip, since one core does the swapping.

## Wasm and JavaScript
In node, a 1920 x 1080 frame from RGB565 to ARGB8888 took:

| Build | The package | The usual loop |
|-|-|-|
| Wasm | 3 ms | 25 ms |
| JavaScript | 2,600 ms | 58 ms |

As Wasm, the 23 pairs of bench/main.stet were 2 to 16 times as fast as the usual loop, from 8 x 8 to
256 x 256. Wasm's vectors hold only two pixels of over 32 bits. So ARGB2101010 to RGBA with 16 bits
a channel was 1.2 to 1.7 times as fast, and the two unusual pairs in that table gained nothing, at
0.75 to 1.2 times. These were timed by hand, and no test checks them.

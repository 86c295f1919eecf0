// Runs a program on many pixels, with vector instructions.
//
// A block of pixels is loaded into registers, goes through every step there, and is stored, so
// memory is passed over only once. A program that has a form is unrolled, and its blocks are one
// vector. Any other takes a loop over its steps, and has larger blocks to spread that cost.

must not panic

part proofs/blocks, proofs/packing, proofs/walks, proofs/sums

import ./bits { bits_at, byte_of }
import ./kernel { Form, Kernel, Shuffle, Unrolled, shuffle_size }
import ./layout { PixelSize }
import ./picture { Picture, pixels_end, pixels_fit, row_is_run }
import ./program {
  Fork, Group, Program, Slot, after_forks, after_lefts, after_repeats, after_rights,
  after_roundings, starts_slot,
}
import ./proofs/runs { converted_byte, starts_converted }
import ./proofs/shifts
import ./proofs/words as word_facts
import ./rules { pixel_at }
import ./weighing { Term, Weighing, half, total, weight_bits }

// The largest blocks are four vectors of 64 bytes. With AVX2 some of that spills to the stack, but
// it's as fast as a smaller block.
const vector_size = 64
const lanes = vector_size / 8
const most_vectors = 4
pub const largest_block = most_vectors * vector_size

// Memory is asked for about this many bytes of slots before it's needed.
const prefetch_distance = 2048

// Past this many bytes of slots, a row that's fetched early would push the current one out of the
// first-level cache.
const long_row_size = 8192

type VectorCount = Int where 1 <= it <= most_vectors
type Vector = [u64; lanes]
type Block = [Vector; most_vectors]

// The same, as the 32-bit halves of their words.
type Halves = [u32; 2 * lanes]
type HalvedBlock = [Halves; most_vectors]

// The loop over a program's steps comes in several kinds, since just looking for gray's steps would
// slow the programs that have none.
type Loop = plain | forked | weighed

// Whether this kind has all of the program's steps.
spec fn Loop.can_run(self, program: Program) -> Bool {
  (self == :weighed) == (program.weighing is not none)
    and (self != :plain or program.forks.is_empty())
}

fn Loop.of(program: Program) -> Loop {
  if program.weighing is not none {
    :weighed
  } else if program.forks.is_empty() {
    :plain
  } else {
    :forked
  }
}

// The bytes in each side's pixels and in a slot, and the vectors in a block.
data Sizes { from: PixelSize, to: PixelSize, slot: Slot, vectors: VectorCount }
  where from <= slot and to <= slot

// Forks take long enough to need no large block, most of which a sprite would waste.
table standard_vectors(kind: Loop) -> VectorCount {
  :plain   => 4
  :forked  => 2
  :weighed => 4
}

inline fn Sizes.standard(program: Program, kind: Loop) -> Sizes {
  Sizes {
    from: program.source_size,
    to: program.target_size,
    slot: program.slot,
    vectors: standard_vectors(kind),
  }
}

// A snug block takes the place of a standard one in short rows that it fits better. It's only for
// pixels that are a word each.
const snug_vectors = 3

// In a longer row than this, part of a block makes little difference.
const most_snug_pixels = 256

inline fn Sizes.snug(program: Program) -> Sizes {
  Sizes { from: program.source_size, to: program.target_size, slot: 8, vectors: snug_vectors }
}

inline fn is_snug(program: Program, width: Size) -> Bool {
  claim if result {
    program.slot == 8 and program.weighing is none and width >= Sizes.snug(program).per_block()
  }

  kind = Loop.of(program)
  if program.slot < 8 or kind == :weighed { return false }
  (snug_count, standard_count) = (lanes * snug_vectors, lanes * standard_vectors(kind))
  snug_count <= width <= most_snug_pixels
    and width.round_up(snug_count) <= width + done_twice(width, standard_count)
}

// One side of every form is 32 bits, so the larger side fills a slot.
inline fn Sizes.unrolled(form: Form) -> Sizes {
  Sizes { from: form.from, to: form.to, slot: max(form.from, form.to), vectors: 1 }
}

inline fn Sizes.per_vector(self) -> Size { vector_size / @slot }
inline fn Sizes.per_block(self) -> Size { @vectors * @per_vector() }

spec fn Sizes.are_of(self, program: Program) -> Bool {
  @from == program.source_size and @to == program.target_size and @slot == program.slot
}

// How many pixels the kernel's standard block holds. A row needs that many, whichever block it
// gets.
pub fn standard_width(kernel: Kernel) -> Size {
  claim result >= 8 and result * kernel.program.slot <= largest_block

  vectors = if kernel.unrolled is none { standard_vectors(Loop.of(kernel.program)) } else { 1 }

  // Dividing by the slot would add a few percent to a sprite's time.
  (vectors * vector_size) >> kernel.program.slot.trailing_zeros()
}

// With AVX2, a row can be copied about this many times in the time that it takes to convert it.
const copies_per_conversion = 8

// With AVX-512 a copy is a larger share of the time, so a row of this many pixels is never copied.
const never_copied_width = 96

// Whether the picture's rows are best converted where they lie. A row's last block does some pixels
// over again. If those are a word each and take a loop over the steps, more than a few of them cost
// more than copying the rows, so that they can share blocks.
pub inline fn suits(kernel: Kernel, picture: Picture) -> Bool {
  claim if result { picture.width >= standard_width(kernel) }

  per_block = standard_width(kernel)
  if picture.width < per_block { return false }
  if kernel.unrolled is not none or kernel.program.slot < 8 or picture.height == 1 { return true }

  picture.width >= never_copied_width
    or done_twice(picture.width, per_block) <= picture.width / copies_per_conversion
}

// How many pixels a row's last block shares with the one before. `per_block` is a power of two.
inline fn done_twice(width: Size, per_block: Size) -> Int { -width & (per_block - 1) }

spec fn can_walk(
  picture: Picture,
  program: Program,
  sizes: Sizes,
  source: [u8],
  target: [u8],
) -> Bool {
  sizes.are_of(program)
    and picture.width >= sizes.per_block()
    and picture.height > 0
    and picture.fits(program, source.size, target.size)
}

// Converts rows that each fill at least one block.
pub fn convert(kernel: Kernel, source: [u8], edit target: [u8], picture: Picture) {
  proved require picture.width >= standard_width(kernel), picture.height > 0
  proved require picture.fits(kernel.program, source.size, target.size)
  claim picture.is_converted(kernel.program, source, old target, target)

  match kernel.unrolled {
    some(steps) => convert_unrolled(steps, proof_only(kernel.program), source, edit target, picture)
    none => convert_looped(kernel.program, source, edit target, picture)
  }
}

simd fn convert_unrolled(
  steps: Unrolled,
  program: ProofOnly<Program>,
  source: [u8],
  edit target: [u8],
  picture: Picture,
) {
  proved require can_walk(picture, program, Sizes.unrolled(steps.form), source, target)
  proved require steps.runs(program), program.is_regular()
  claim picture.is_converted(program, source, old target, target)

  with_literal(steps.form, form => {
    walk_rows(
      Sizes.unrolled(form),
      program,
      source,
      edit target,
      picture,
      words => run_unrolled(steps, form, words),
    )
  })
}

simd fn convert_looped(program: Program, source: [u8], edit target: [u8], picture: Picture) {
  proved require can_walk(
    picture,
    program,
    Sizes.standard(program, Loop.of(program)),
    source,
    target,
  )
  proved require program.is_regular()
  claim picture.is_converted(program, source, old target, target)

  meaning: ProofOnly<Program> = proof_only(program)
  with_literal_block(program, picture.width, (kind, sizes) => {
    walk_rows(
      sizes,
      meaning,
      source,
      edit target,
      picture,
      words => run_program(program, kind, words),
    )
  })
}

// Where a row of whole blocks starts in a buffer, before and after it's converted.
pub data Run { source_at: Size, target_at: Size, block_count: Size }

spec fn Run.fits(self, program: Program, per_block: Int, bytes: [u8]) -> Bool {
  count = @block_count * per_block
  @source_at + count * program.source_size <= bytes.size
    and @target_at + count * program.target_size <= bytes.size
    and if program.target_size > program.source_size {
      @target_at >= @source_at
    } else {
      @target_at <= @source_at
    }
}

// Whether just the run's pixels from `first` up to `end` have been converted.
pub spec fn Run.is_converted(
  self,
  program: Program,
  before: [u8],
  after: [u8],
  first: Int,
  end: Int,
) -> Bool {
  after.size == before.size and every i, byte in after {
    byte
      == if first * program.target_size <= i - @target_at < end * program.target_size {
        converted_byte(program, before, @source_at, i - @target_at)
      } else {
        before[i]
      }
  }
}

// Converts a run within one buffer. If its pixels grow, its target can't start before its source,
// and otherwise it can't start after it.
pub fn convert_within(kernel: Kernel, edit bytes: [u8], run: Run) {
  proved require run.fits(kernel.program, standard_width(kernel), bytes)
  claim run.is_converted(
    kernel.program,
    old bytes,
    bytes,
    0,
    run.block_count * standard_width(kernel),
  )

  match kernel.unrolled {
    some(steps) => convert_within_unrolled(steps, proof_only(kernel.program), edit bytes, run)
    none => convert_within_looped(kernel.program, edit bytes, run)
  }
}

simd fn convert_within_unrolled(
  steps: Unrolled,
  program: ProofOnly<Program>,
  edit bytes: [u8],
  run: Run,
) {
  spec sizes = Sizes.unrolled(steps.form)
  proved require sizes.are_of(program), run.fits(program, sizes.per_block(), bytes)
  proved require steps.runs(program), program.is_regular()
  claim run.is_converted(program, old bytes, bytes, 0, run.block_count * sizes.per_block())

  with_literal(steps.form, form => {
    walk_within(
      Sizes.unrolled(form),
      program,
      edit bytes,
      run,
      words => run_unrolled(steps, form, words),
    )
  })
}

simd fn convert_within_looped(program: Program, edit bytes: [u8], run: Run) {
  spec per_block = Sizes.standard(program, Loop.of(program)).per_block()
  proved require run.fits(program, per_block, bytes), program.is_regular()
  claim run.is_converted(program, old bytes, bytes, 0, run.block_count * per_block)

  meaning: ProofOnly<Program> = proof_only(program)
  with_literal_loop(Loop.of(program), kind => {
    walk_within(
      Sizes.standard(program, kind),
      meaning,
      edit bytes,
      run,
      words => run_program(program, kind, words),
    )
  })
}

// Each arm gets its own copy of `work`, in which the form's columns are constants.
inline fn with_literal(form: Form, work: fn(Form)) {
  match form {
    :bytes_3_4 => work(:bytes_3_4)
    :bytes_4_3 => work(:bytes_4_3)
    :bytes_4_4 => work(:bytes_4_4)
    :bytes_4_8 => work(:bytes_4_8)
    :bytes_8_4 => work(:bytes_8_4)
    :widen_3_2 => work(:widen_3_2)
    :widen_4_1 => work(:widen_4_1)
    :widen_4_4 => work(:widen_4_4)
    :narrow_4 => work(:narrow_4)
    :narrow_3 => work(:narrow_3)
    :mixed_4_0 => work(:mixed_4_0)
    :mixed_4_1 => work(:mixed_4_1)
    :mixed_4_2 => work(:mixed_4_2)
  }
}

inline fn with_literal_loop(kind: Loop, work: fn(Loop)) {
  match kind {
    :plain => work(:plain)
    :forked => work(:forked)
    :weighed => work(:weighed)
  }
}

// The same, where the block is also chosen to fit rows of this width. The loop for forks can run a
// program that has none, so snug blocks need only that one.
inline fn with_literal_block(program: Program, width: Size, work: fn(Loop, Sizes)) {
  match (Loop.of(program), is_snug(program, width)) {
    (:weighed, _) => work(:weighed, Sizes.standard(program, :weighed))
    (:plain, false) => work(:plain, Sizes.standard(program, :plain))
    (:forked, false) => work(:forked, Sizes.standard(program, :forked))
    (_, true) => work(:forked, Sizes.snug(program))
  }
}

inline fn walk_rows(
  sizes: Sizes,
  program: ProofOnly<Program>,
  source: [u8],
  edit target: [u8],
  picture: Picture,
  convert_block: fn(Block) -> Block,
) {
  require picture.width >= sizes.per_block(), picture.height > 0
  proved require can_walk(picture, program, sizes, source, target)
  proved require sizes.is_run_by(program, convert_block)
  claim picture.is_converted(program, source, old target, target)

  (from, to, width) = (sizes.from, sizes.to, picture.width)
  lead = lead_for(picture, sizes)

  // Stepping from row to row leaves no test for a flip in the loop.
  var source_at = picture.source_row(0) * picture.source_stride
  proof pixels_end(picture, program)
  for y in 0..picture.height {
    invariant source_at == picture.source_row(y) * picture.source_stride
    invariant picture.is_written(program, source, old target, target, 0, y * picture.target_stride)

    proof row_is_run(picture, program, source, y)
    target_at = y * picture.target_stride
    source_row = source[source_at..source_at + width * from]
    edit target_row = target[target_at..target_at + width * to]

    // Whatever lies beyond the last row is no part of the picture, so it isn't fetched.
    ahead = if y < picture.height - lead.rows { lead } else { Lead {} }
    walk_row(sizes, program, source_row, edit target_row, width, ahead, convert_block)
    source_at += picture.source_step()
  }
}

inline fn walk_row(
  sizes: Sizes,
  program: ProofOnly<Program>,
  source: [u8],
  edit target: [u8],
  width: Size,
  ahead: Lead,
  convert_block: fn(Block) -> Block,
) {
  proved require sizes.are_of(program), width >= sizes.per_block()
  proved require source.size == width * sizes.from, target.size == width * sizes.to
  proved require sizes.is_run_by(program, convert_block)
  claim starts_converted(program, source, target, width)

  (from, to) = (sizes.from, sizes.to)
  source.prefetch(ahead.source + width * from - 1)
  target.prefetch(ahead.target + width * to - 1)
  for next in 0..width by sizes.per_block() {
    // The pixels that two blocks share get the same values from both.
    invariant starts_converted(program, source, target, min(next, width))

    prefetch(source, ahead.source + next * from, from, sizes)
    prefetch(target, ahead.target + next * to, to, sizes)

    // The last block overlaps the one before it, so that there are no odd pixels left over.
    first = min(next, width - sizes.per_block())
    words = load(source[first * from..], sizes)
    spec before = target
    store(convert_block(words), edit target[first * to..], sizes)
    proof block_is_converted(
      sizes,
      program,
      source[first * from..],
      words,
      convert_block(words),
      target[first * to..],
    )
    proof row_grows(program, source, before, target, first, sizes.per_block())
  }
}

proof fn block_fits(sizes: Sizes, first: Int, width: Int) {
  require 0 <= first <= width - sizes.per_block()
  claim 0 <= first * sizes.from <= width * sizes.from - sizes.per_block() * sizes.from
  claim 0 <= first * sizes.to <= width * sizes.to - sizes.per_block() * sizes.to
  claim width <= width * sizes.from
}

// Each block is read before it's written. Going from the back where pixels grow, and otherwise from
// the front, no block is written over one that's still to be read.
inline fn walk_within(
  sizes: Sizes,
  program: ProofOnly<Program>,
  edit bytes: [u8],
  run: Run,
  convert_block: fn(Block) -> Block,
) {
  spec width = run.block_count * sizes.per_block()
  proved require sizes.are_of(program), run.fits(program, sizes.per_block(), bytes)
  proved require sizes.is_run_by(program, convert_block)
  claim run.is_converted(program, old bytes, bytes, 0, width)

  (from, to) = (sizes.from, sizes.to)
  lead = (if to > from { -prefetch_distance } else { prefetch_distance }) / sizes.slot
  for turn in 0..run.block_count {
    invariant run.is_part_done(program, old bytes, bytes, width, turn * sizes.per_block())

    block = if to > from { run.block_count - 1 - turn } else { turn }
    proof mul_monotonic(block + 1, run.block_count, sizes.per_block())
    proof block_fits(sizes, block * sizes.per_block(), width)
    first = block * sizes.per_block()
    prefetch(bytes, run.source_at + (first + lead) * from, from, sizes)
    if to != from {
      prefetch(bytes, run.target_at + (first + lead) * to, to, sizes)
    }

    words = load(bytes[run.source_at + first * from..], sizes)
    spec before = bytes
    store(convert_block(words), edit bytes[run.target_at + first * to..], sizes)
    proof block_is_converted(
      sizes,
      program,
      before[run.source_at + first * from..],
      words,
      convert_block(words),
      bytes[run.target_at + first * to..],
    )
    proof run_grows(run, program, old bytes, before, bytes, Progress {
      width,
      done: turn * sizes.per_block(),
      first,
      count: sizes.per_block(),
    })
  }
}

// How far ahead of a block to prefetch, in rows and in each side's bytes. A flip reads the
// source's rows from the last, so its lead there can be negative.
data Lead { rows: Size = 0, source: Offset = 0, target: Size = 0 }
type Offset = Int where -(1 << 56) <= it <= 1 << 56

// What follows a short row in memory may be outside the picture, so its lead is some whole rows.
inline fn lead_for(picture: Picture, sizes: Sizes) -> Lead {
  proved require not picture.is_empty()
  proved require (picture.height - 1) * picture.source_stride <= 1 << 56
  proved require (picture.height - 1) * picture.target_stride <= 1 << 56

  (from, to, slot) = (sizes.from, sizes.to, sizes.slot)
  if picture.height == 1 or picture.width * slot > long_row_size {
    pixels = prefetch_distance / slot
    return Lead { source: pixels * from, target: pixels * to }
  }

  rows = min(prefetch_distance.ceil_div(picture.width * slot), picture.height - 1)
  Lead { rows, source: rows * picture.source_step(), target: rows * picture.target_stride }
}

// A vector's pixels take a cache line at most, so asking for each vector's first byte is enough.
inline fn prefetch(bytes: [u8], start: Int, size: PixelSize, sizes: Sizes) {
  for vector in 0..sizes.vectors { bytes.prefetch(start + vector * sizes.per_vector() * size) }
}

// Does what `Program.run` does, to every word of a block's first vector.
inline fn run_unrolled(steps: Unrolled, form: Form, block: Block) -> Block {
  claim if form == steps.form and (form.way != :shuffle or steps.shuffle.is_wordwise()) {
    every k in 0..lanes { result[0][k] == steps.output(block[0][k]) }
  }

  var words = block[0]
  for i in 0..form.roundings {
    invariant every k in 0..lanes { words[k] == after_roundings(steps.roundings, i, block[0][k]) }

    for k in 0..lanes { words[k] = steps.roundings[i].apply(words[k]) }
  }

  var out: Vector = [steps.fill; lanes]
  if form.way == :shuffle {
    shuffle_bytes(steps.shuffle, edit words)
    for k in 0..lanes { out[k] |= words[k] & steps.shuffle.mask }
  }

  spec start = out
  for i in 0..form.moves {
    invariant every k in 0..lanes {
      out[k] == form.way.after_moves(steps.moves, i, words[k], start[k])
    }

    for k in 0..lanes { out[k] |= form.way.move(words[k], steps.moves[i], i == 0) }
  }

  spec moved = out
  for i in 0..form.repeats {
    invariant every k in 0..lanes { out[k] == after_repeats(steps.repeats, i, moved[k]) }

    for k in 0..lanes { out[k] |= steps.repeats[i].right(out[k]) }
  }

  [out, block[1], block[2], block[3]]
}

inline fn shuffle_bytes(shuffle: Shuffle, edit words: Vector) {
  claim if shuffle.is_wordwise() {
    every k in 0..lanes { words[k] == shuffle.apply((old words)[k]) }
  }

  var before = [u8(0); vector_size], after = [u8(0); vector_size]
  for k in 0..lanes { before.store_le64(8 * k, words[k]) }

  for i in 0..vector_size {
    // The mask changes no position, but the compiler needs it to pick AVX2's one-step shuffle.
    position = shuffle.sources[i % shuffle_size] & (shuffle_size - 1)
    after[i] = before[i / shuffle_size * shuffle_size + Int(position)]
  }

  for k in 0..lanes { words[k] = after.load_le64(8 * k) }
  proof {
    if shuffle.is_wordwise() { words_are_shuffled(shuffle, old words, before, after) }
  }
}

// Does the same to every word of a block.
inline fn run_program(program: Program, kind: Loop, block: Block) -> Block {
  claim if program.is_regular() and kind.can_run(program) {
    every_word((v, k) => result[v][k] == program.output(block[v][k]))
  }

  var out = run_looped(program, kind, block)
  if kind == :weighed and program.weighing is some(step) {
    grays = run_weighing(step, block)
    each_word(edit out, (v, k, word) => word | grays[v][k])
  }

  out
}

// Does what `Weighing.apply` does, to every word of a block.
inline fn run_weighing(step: Weighing, block: Block) -> Block {
  claim every_word((v, k) => result[v][k] == step.output(block[v][k]))

  var grays = block
  if not step.has_small_sums() {
    each_word(edit grays, (_, _, word) => step.weigh_slots(word))
  } else if step.slot == 8 {
    grays = weigh_words(step, block)
  } else {
    grays = weigh_halves(step, block)
  }

  if step.rounding is some(rounding) { each_word(edit grays, (_, _, word) => rounding.apply(word)) }
  each_word(edit grays, (_, _, word) => step.group.rotate_left(word))
  grays
}

// Vectors multiply numbers of 32 bits, which is enough up to a working width of 16.
inline fn weigh_words(step: Weighing, block: Block) -> Block {
  proved require step.has_small_sums()
  claim every_word((v, k) => result[v][k] == step.gray(block[v][k]))

  var sums: Block = [[half; lanes]; most_vectors]
  for i, term in step.terms {
    invariant every_word((v, k) => sums[v][k] == small_sum(step, i, block[v][k]))

    proof words_get_term(step, i, block)
    each_word(edit sums, (v, k, sum) => sum +% term.weigh_64_bits(block[v][k]))
  }

  each_word(edit sums, (_, _, sum) => sum >> weight_bits)
  sums
}

// The same, where each half of a word is a pixel.
inline fn weigh_halves(step: Weighing, block: Block) -> Block {
  proved require step.has_small_sums(), step.slot == 4
  claim every_word((v, k) => result[v][k] == step.grays(block[v][k]))

  var pixels: HalvedBlock = [[0; 2 * lanes]; most_vectors]
  for v in 0..most_vectors {
    invariant every done in 0..v { are_halves(pixels[done], block[done]) }

    pixels[v] = halves_of(block[v])
  }

  var sums: HalvedBlock = [[half; 2 * lanes]; most_vectors]
  for i, term in step.terms {
    invariant every_half((v, k) => sums[v][k] == small_sum(step, i, pixels[v][k]))

    proof halves_get_term(step, i, pixels)
    each_half(edit sums, (v, k, sum) => sum +% term.weigh_32_bits(pixels[v][k]))
  }

  each_half(edit sums, (_, _, sum) => sum >> weight_bits)
  var grays = block
  for v in 0..most_vectors { grays[v] = words_of(sums[v]) }

  proof halves_make_grays(step, block, pixels, sums, grays)
  grays
}

inline fn each_half(edit block: HalvedBlock, next: fn(Int, Int, u32) -> u32) {
  claim are_halves_replaced(old block, block, next, most_vectors, 0)

  for vector in 0..most_vectors {
    for lane in 0..2 * lanes {
      invariant are_halves_replaced(old block, block, next, vector, lane)

      block[vector][lane] = next(vector, lane, block[vector][lane])
    }
  }
}

// These two compile to nothing.
inline fn halves_of(words: Vector) -> Halves {
  claim are_halves(result, words)

  var bytes = [u8(0); vector_size], halves: Halves = [0; 2 * lanes]
  for k in 0..lanes { bytes.store_le64(8 * k, words[k]) }
  for i in 0..2 * lanes { halves[i] = bytes.load_le32(4 * i) }
  halves
}

inline fn words_of(halves: Halves) -> Vector {
  claim are_halves(halves, result)

  var bytes = [u8(0); vector_size], words: Vector = [0; lanes]
  for i in 0..2 * lanes { bytes.store_le32(4 * i, halves[i]) }
  for k in 0..lanes { words[k] = bytes.load_le64(8 * k) }
  words
}

// Runs all but the weighing. Each step is read once for the whole block.
inline fn run_looped(program: Program, kind: Loop, block: Block) -> Block {
  claim if program.is_regular() and kind.can_run(program) {
    every_word((v, k) => result[v][k] == program.without_gray(block[v][k]))
  }

  var words = block
  for i, rounding in program.roundings {
    invariant every_word(
      (v, k) => words[v][k] == after_roundings(program.roundings, i, block[v][k])
    )

    each_word(edit words, (_, _, word) => rounding.apply(word))
  }

  var out: Block = [[0; lanes]; most_vectors]
  each_word(edit out, (v, k, _) => program.fill | (words[v][k] & program.stay))
  spec stayed = out
  for i, group in program.lefts {
    invariant every_word(
      (v, k) => out[v][k] == after_lefts(program.lefts, i, words[v][k], stayed[v][k])
    )

    each_word(edit out, (v, k, word) => word | group.left(words[v][k]))
  }

  spec with_lefts = out
  for i, group in program.rights {
    invariant every_word(
      (v, k) => out[v][k] == after_rights(program.rights, i, words[v][k], with_lefts[v][k])
    )

    each_word(edit out, (v, k, word) => word | group.right(words[v][k]))
  }

  spec with_rights = out
  if kind != :plain {
    for i, fork in program.forks {
      invariant every_word(
        (v, k) => out[v][k] == after_forks(program.forks, i, words[v][k], with_rights[v][k])
      )

      run_fork(fork, words, edit out)
    }
  }

  spec moved = out
  for i, group in program.repeats {
    invariant every_word((v, k) => out[v][k] == after_repeats(program.repeats, i, moved[v][k]))

    each_word(edit out, (_, _, word) => word | group.right(word))
  }

  proof fill_goes_first(program, block)
  out
}

// AVX2 takes four instructions to rotate. A shift does as well if the mask has only the bits that
// go left, or only those that come around.
inline fn run_fork(fork: Fork, words: Block, edit out: Block) {
  claim every_word((v, k) => out[v][k] == (old out)[v][k] | fork.move(words[v][k]))

  (rounding, group) = (fork.rounding, fork.group)
  proof rotation_is_shift(group)
  if group.mask.trailing_zeros() >= group.distance {
    each_word(edit out, (v, k, word) => word | group.left(rounding.apply(words[v][k])))
  } else if group.mask >> group.distance == 0 {
    back = Group { ..group, distance: 64 - group.distance }
    each_word(edit out, (v, k, word) => word | back.right(rounding.apply(words[v][k])))
  } else {
    each_word(edit out, (v, k, word) => word | fork.move(words[v][k]))
  }
}

// Replaces each word of a block, given its vector, its lane and what it was.
inline fn each_word(edit block: Block, next: fn(Int, Int, u64) -> u64) {
  claim are_replaced(old block, block, next, most_vectors, 0)

  for vector in 0..most_vectors {
    for lane in 0..lanes {
      invariant are_replaced(old block, block, next, vector, lane)

      block[vector][lane] = next(vector, lane, block[vector][lane])
    }
  }
}

// `spread` and `pack` compile to a few shuffles, but only where their sizes are literals.
inline fn load(source: [u8], sizes: Sizes) -> Block {
  proved require source.size >= sizes.per_block() * sizes.from
  claim are_packed(result, source, sizes.from, sizes.slot, sizes.vectors)

  vectors = sizes.vectors
  var words: Block = [[0; lanes]; most_vectors]
  match (sizes.from, sizes.slot) {
    (4, 4) => spread(source, 4, 4, vectors, edit words)
    (3, 4) => spread(source, 3, 4, vectors, edit words)
    (2, 4) => spread(source, 2, 4, vectors, edit words)
    (1, 4) => spread(source, 1, 4, vectors, edit words)
    (2, 2) => spread(source, 2, 2, vectors, edit words)
    (1, 2) => spread(source, 1, 2, vectors, edit words)
    (1, 1) => spread(source, 1, 1, vectors, edit words)
    (8, 8) => spread(source, 8, 8, vectors, edit words)
    (7, 8) => spread(source, 7, 8, vectors, edit words)
    (6, 8) => spread(source, 6, 8, vectors, edit words)
    (5, 8) => spread(source, 5, 8, vectors, edit words)
    (4, 8) => spread(source, 4, 8, vectors, edit words)
    (3, 8) => spread(source, 3, 8, vectors, edit words)
    (2, 8) => spread(source, 2, 8, vectors, edit words)
    (1, 8) => spread(source, 1, 8, vectors, edit words)
    else => never
  }

  words
}

inline fn store(words: Block, edit target: [u8], sizes: Sizes) {
  proved require target.size >= sizes.per_block() * sizes.to
  claim are_packed(words, target, sizes.to, sizes.slot, sizes.vectors)
  claim keeps_rest(old target, target, sizes.per_block() * sizes.to)

  vectors = sizes.vectors
  match (sizes.to, sizes.slot) {
    (4, 4) => pack(words, edit target, 4, 4, vectors)
    (3, 4) => pack(words, edit target, 3, 4, vectors)
    (2, 4) => pack(words, edit target, 2, 4, vectors)
    (1, 4) => pack(words, edit target, 1, 4, vectors)
    (2, 2) => pack(words, edit target, 2, 2, vectors)
    (1, 2) => pack(words, edit target, 1, 2, vectors)
    (1, 1) => pack(words, edit target, 1, 1, vectors)
    (8, 8) => pack(words, edit target, 8, 8, vectors)
    (7, 8) => pack(words, edit target, 7, 8, vectors)
    (6, 8) => pack(words, edit target, 6, 8, vectors)
    (5, 8) => pack(words, edit target, 5, 8, vectors)
    (4, 8) => pack(words, edit target, 4, 8, vectors)
    (3, 8) => pack(words, edit target, 3, 8, vectors)
    (2, 8) => pack(words, edit target, 2, 8, vectors)
    (1, 8) => pack(words, edit target, 1, 8, vectors)
    else => never
  }
}

// Puts each pixel in the low bytes of its slot.
inline fn spread(
  source: [u8],
  size: PixelSize,
  slot: Slot,
  vectors: VectorCount,
  edit words: Block,
) {
  proved require size <= slot, source.size >= vectors * packed_size(size, slot)
  claim are_packed(words, source, size, slot, vectors)

  stride = vector_size / slot * size
  pixels = source[..vectors * stride]
  for vector in 0..vectors {
    var bytes = [u8(0); vector_size]
    for i in 0..vector_size {
      bytes[i] = if i % slot < size {
        pixels[vector * stride + i / slot * size + i % slot]
      } else {
        0
      }
    }

    for lane in 0..lanes { words[vector][lane] = bytes.load_le64(8 * lane) }
    proof spreading_undoes_packing(words[vector], bytes, source, vector * stride, size, slot)
  }
}

// Takes each pixel from the low bytes of its slot.
inline fn pack(words: Block, edit target: [u8], size: PixelSize, slot: Slot, vectors: VectorCount) {
  proved require size <= slot, target.size >= vectors * packed_size(size, slot)
  claim are_packed(words, target, size, slot, vectors)
  claim keeps_rest(old target, target, vectors * packed_size(size, slot))

  stride = vector_size / slot * size
  edit pixels = target[..vectors * stride]
  for vector in 0..vectors {
    var bytes = [u8(0); vector_size]
    for lane in 0..lanes {
      invariant has_words(bytes, words[vector], lane)

      bytes.store_le64(8 * lane, words[vector][lane])
    }

    for i in 0..stride {
      invariant is_packed(words[vector], pixels, vector * stride, size, slot, i)

      proof byte_is_in_slot(size, slot, i)
      pixels[vector * stride + i] = bytes[i / size * slot + i % size]
    }
  }
}

// Chooses how large a block is.
//
// A program that has a form is unrolled, and its blocks are one vector. Any other takes a loop over
// its steps, and has larger blocks to spread that cost.

must not panic

import ../kernel { Form, Kernel }
import ../layout { PixelSize }
import ../program { Program, Slot }
import ./block { Block, VectorCount, every_word, lanes, largest_block, vector_size }
import ./steps { Loop }

// The bytes in each side's pixels and in a slot, and the vectors in a block.
pub data Sizes { from: PixelSize, to: PixelSize, slot: Slot, vectors: VectorCount }
  where from <= slot and to <= slot

// Forks take long enough to need no large block, most of which a sprite would waste.
table standard_vectors(kind: Loop) -> VectorCount {
  :plain   => 4
  :forked  => 2
  :weighed => 4
}

pub inline fn Sizes.standard(program: Program, kind: Loop) -> Sizes {
  Sizes {
    from: program.source_size,
    to: program.target_size,
    slot: program.slot,
    vectors: standard_vectors(kind),
  }
}

// A snug block takes the place of a standard one in short rows that it fits better. It's only for
// pixels that are a word each.
const snug_vectors = 3

// In a longer row than this, part of a block makes little difference.
const most_snug_pixels = 256

pub inline fn Sizes.snug(program: Program) -> Sizes {
  Sizes { from: program.source_size, to: program.target_size, slot: 8, vectors: snug_vectors }
}

pub inline fn is_snug(program: Program, width: Size) -> Bool {
  claim if result {
    program.slot == 8 and program.weighing is none and width >= Sizes.snug(program).per_block()
  }

  kind = Loop.of(program)
  if program.slot < 8 or kind == :weighed { return false }
  (snug_count, standard_count) = (lanes * snug_vectors, lanes * standard_vectors(kind))
  snug_count <= width <= most_snug_pixels
    and width.round_up(snug_count) <= width + done_twice(width, standard_count)
}

// One side of every form is 32 bits, so the larger side fills a slot.
pub inline fn Sizes.unrolled(form: Form) -> Sizes {
  Sizes { from: form.from, to: form.to, slot: max(form.from, form.to), vectors: 1 }
}

pub inline fn Sizes.per_vector(self) -> Size { vector_size / @slot }
pub inline fn Sizes.per_block(self) -> Size { @vectors * @per_vector() }

pub spec fn Sizes.are_of(self, program: Program) -> Bool {
  @from == program.source_size and @to == program.target_size and @slot == program.slot
}

// Whether `after` is what the program makes of each word that a block of these sizes has.
pub spec fn Sizes.runs(self, program: Program, before: Block, after: Block) -> Bool {
  every_word((v, k) => v >= @vectors or after[v][k] == program.output(before[v][k]))
}

// Whether the function runs the program on every block, and that converts each slot's pixel.
pub spec fn Sizes.is_run_by(self, program: Program, convert_block: fn(Block) -> Block) -> Bool {
  program.keeps_slots_apart() and every block: Block { @runs(program, block, convert_block(block)) }
}

// How many pixels the kernel's standard block holds. A row needs that many, whichever block it
// gets.
pub fn standard_width(kernel: Kernel) -> Size {
  claim result >= 8 and result * kernel.program.slot <= largest_block

  vectors = if kernel.unrolled is none { standard_vectors(Loop.of(kernel.program)) } else { 1 }

  // Dividing by the slot would add a few percent to a sprite's time.
  (vectors * vector_size) >> kernel.program.slot.trailing_zeros()
}

// How many pixels a row's last block shares with the one before. `per_block` is a power of two.
pub inline fn done_twice(width: Size, per_block: Size) -> Int { -width & (per_block - 1) }

// Runs a program on many pixels, with vector instructions.
//
// A block of pixels is loaded into registers, goes through every step there, and is stored, so
// memory is passed over only once. The pieces are in blocks/. This file puts them together, in a
// copy for each form and each kind of loop.

must not panic

import ./blocks/sizes { Sizes, is_snug, standard_width }
import ./blocks/steps { Loop, run_program, run_unrolled }
import ./blocks/walks { Run, can_walk, walk_rows, walk_within }
import ./kernel { Form, Kernel, Unrolled }
import ./picture { Picture }
import ./program { Program }

// Converts rows that each fill at least one block.
pub fn convert(kernel: Kernel, source: [u8], edit target: [u8], picture: Picture) {
  proved require picture.width >= standard_width(kernel), picture.height > 0
  proved require picture.fits(kernel.program, source.size, target.size)
  claim picture.is_converted(kernel.program, source, old target, target)

  match kernel.unrolled {
    some(steps) => convert_unrolled(steps, proof_only(kernel.program), source, edit target, picture)
    none => convert_looped(kernel.program, source, edit target, picture)
  }
}

simd fn convert_unrolled(
  steps: Unrolled,
  program: ProofOnly<Program>,
  source: [u8],
  edit target: [u8],
  picture: Picture,
) {
  proved require can_walk(picture, program, Sizes.unrolled(steps.form), source, target)
  proved require steps.runs(program), program.is_regular()
  claim picture.is_converted(program, source, old target, target)

  with_literal(steps.form, form => {
    walk_rows(
      Sizes.unrolled(form),
      program,
      source,
      edit target,
      picture,
      words => run_unrolled(steps, form, words),
    )
  })
}

simd fn convert_looped(program: Program, source: [u8], edit target: [u8], picture: Picture) {
  proved require can_walk(
    picture,
    program,
    Sizes.standard(program, Loop.of(program)),
    source,
    target,
  )
  proved require program.is_regular()
  claim picture.is_converted(program, source, old target, target)

  meaning: ProofOnly<Program> = proof_only(program)
  with_literal_block(program, picture.width, (kind, sizes) => {
    walk_rows(
      sizes,
      meaning,
      source,
      edit target,
      picture,
      words => run_program(program, kind, words),
    )
  })
}

// Converts a run within one buffer. If its pixels grow, its target can't start before its source,
// and otherwise it can't start after it.
pub fn convert_within(kernel: Kernel, edit bytes: [u8], run: Run) {
  proved require run.fits(kernel.program, standard_width(kernel), bytes)
  claim run.is_converted(
    kernel.program,
    old bytes,
    bytes,
    0,
    run.block_count * standard_width(kernel),
  )

  match kernel.unrolled {
    some(steps) => convert_within_unrolled(steps, proof_only(kernel.program), edit bytes, run)
    none => convert_within_looped(kernel.program, edit bytes, run)
  }
}

simd fn convert_within_unrolled(
  steps: Unrolled,
  program: ProofOnly<Program>,
  edit bytes: [u8],
  run: Run,
) {
  spec sizes = Sizes.unrolled(steps.form)
  proved require sizes.are_of(program), run.fits(program, sizes.per_block(), bytes)
  proved require steps.runs(program), program.is_regular()
  claim run.is_converted(program, old bytes, bytes, 0, run.block_count * sizes.per_block())

  with_literal(steps.form, form => {
    walk_within(
      Sizes.unrolled(form),
      program,
      edit bytes,
      run,
      words => run_unrolled(steps, form, words),
    )
  })
}

simd fn convert_within_looped(program: Program, edit bytes: [u8], run: Run) {
  spec per_block = Sizes.standard(program, Loop.of(program)).per_block()
  proved require run.fits(program, per_block, bytes), program.is_regular()
  claim run.is_converted(program, old bytes, bytes, 0, run.block_count * per_block)

  meaning: ProofOnly<Program> = proof_only(program)
  with_literal_loop(Loop.of(program), kind => {
    walk_within(
      Sizes.standard(program, kind),
      meaning,
      edit bytes,
      run,
      words => run_program(program, kind, words),
    )
  })
}

// Each arm gets its own copy of `work`, in which the form's columns are constants.
inline fn with_literal(form: Form, work: fn(Form)) {
  match form {
    :bytes_3_4 => work(:bytes_3_4)
    :bytes_4_3 => work(:bytes_4_3)
    :bytes_4_4 => work(:bytes_4_4)
    :bytes_4_8 => work(:bytes_4_8)
    :bytes_8_4 => work(:bytes_8_4)
    :widen_3_2 => work(:widen_3_2)
    :widen_4_1 => work(:widen_4_1)
    :widen_4_4 => work(:widen_4_4)
    :narrow_4 => work(:narrow_4)
    :narrow_3 => work(:narrow_3)
    :mixed_4_0 => work(:mixed_4_0)
    :mixed_4_1 => work(:mixed_4_1)
    :mixed_4_2 => work(:mixed_4_2)
  }
}

inline fn with_literal_loop(kind: Loop, work: fn(Loop)) {
  match kind {
    :plain => work(:plain)
    :forked => work(:forked)
    :weighed => work(:weighed)
  }
}

// The same, where the block is also chosen to fit rows of this width. The loop for forks can run a
// program that has none, so snug blocks need only that one.
inline fn with_literal_block(program: Program, width: Size, work: fn(Loop, Sizes)) {
  match (Loop.of(program), is_snug(program, width)) {
    (:weighed, _) => work(:weighed, Sizes.standard(program, :weighed))
    (:plain, false) => work(:plain, Sizes.standard(program, :plain))
    (:forked, false) => work(:forked, Sizes.standard(program, :forked))
    (_, true) => work(:forked, Sizes.snug(program))
  }
}

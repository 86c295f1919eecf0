// Why a run is converted a block at a time, even within one buffer.

part of walks

// Whether `count` pixels from `source_at` have been converted to `target_at`, and no more.
spec fn is_stored(
  program: Program,
  source: [u8],
  source_at: Int,
  before: [u8],
  after: [u8],
  target_at: Int,
  count: Int,
) -> Bool {
  end = target_at + count * program.target_size
  after.size == before.size
    and 0 <= source_at <= source.size - count * program.source_size
    and 0 <= target_at <= end <= after.size
    and starts_converted(program, source[source_at..], after[target_at..], count)
    and every i, byte in after { target_at <= i < end or byte == before[i] }
}

proof fn row_grows(
  program: Program,
  source: [u8],
  before: [u8],
  after: [u8],
  first: Int,
  count: Int,
) {
  spec from = program.source_size
  spec to = program.target_size

  require 0 <= first, 0 <= count, starts_converted(program, source, before, first)
  require is_stored(program, source, first * from, before, after, first * to, count)

  claim starts_converted(program, source, after, first + count)
}

// Whether this many pixels are done, at the end of the run that goes first.
spec fn Run.is_part_done(
  self,
  program: Program,
  before: [u8],
  after: [u8],
  width: Int,
  done: Int,
) -> Bool {
  first = if program.target_size > program.source_size { width - done } else { 0 }
  @is_converted(program, before, after, first, first + done)
}

// Of a run's pixels, how many are done, and which are next.
spec data Progress { width: Int, done: Int, first: Int, count: Int }

proof fn run_grows(
  run: Run,
  program: Program,
  original: [u8],
  before: [u8],
  after: [u8],
  progress: Progress,
) {
  spec from = program.source_size
  spec to = program.target_size
  spec first = progress.first
  spec count = progress.count
  spec source_at = run.source_at + first * from

  require 0 <= progress.done, 0 <= count, progress.done + count <= progress.width
  require if to > from {
    first == progress.width - progress.done - count and run.target_at >= run.source_at
  } else {
    first == progress.done and run.target_at <= run.source_at
  }

  require run.is_part_done(program, original, before, progress.width, progress.done)
  require is_stored(program, before, source_at, before, after, run.target_at + first * to, count)

  claim run.is_part_done(program, original, after, progress.width, progress.done + count)

  runs.part_of_run(program, original, run.source_at, first, before[source_at..], count)
}

proof fn block_fits(sizes: Sizes, first: Int, width: Int) {
  require 0 <= first <= width - sizes.per_block()
  claim 0 <= first * sizes.from <= width * sizes.from - sizes.per_block() * sizes.from
  claim 0 <= first * sizes.to <= width * sizes.to - sizes.per_block() * sizes.to
  claim width <= width * sizes.from
}

// Works out the program for a pair of layouts.
//
// Each channel's top bit goes to the top of its target, which is all that narrowing needs once the
// channel is rounded. Widening then fills the rest of the target with more copies of the channel.

import ./bits { Width }
import ./layout { Channel, Layout }
import ./program { Group, Program }
import ./rounding { Rounding }

// A channel's bits, from `low` up to but not including `high`.
data Field { low: Int, high: Int } where 0 <= low < high <= 64

fn Field.of(mask: u64) -> Field? {
  if mask == 0 { none } else { Field { low: mask.trailing_zeros(), high: mask.bit_width() } }
}

fn Field.width(self) -> Width { @high - @low }

// The mask of `count` bits that start `skipped` bits from the top, cut off at the field's bottom.
fn Field.part(self, skipped: Int, count: Int) -> u64 {
  bits.span(max(@high - skipped - count, @low), @high - skipped)
}

// A channel that both layouts have.
data Trip { from: Field, to: Field }

fn trip_of(channel: Channel, from: Layout, to: Layout) -> Trip? {
  Trip { from: try Field.of(from.mask(channel)), to: try Field.of(to.mask(channel)) }
}

// A shift, to the left if its distance is positive, and the bits that it fills.
data Step { distance: Int, mask: u64 }

fn Trip.moves(self) -> List<Step> {
  width = @from.width()
  List.filled_by(@to.width().ceil_div(width), i => Step {
    distance: @to.high - i * width - @from.high,
    mask: @to.part(i * width, width),
  })
}

pub fn program_for(from: Layout, to: Layout) -> Program {
  trips = Channel.all.filter_map(channel => trip_of(channel, from, to))
  moves = merged(trips.flat_map(trip => trip.moves()))
  Program {
    roundings: roundings_for(trips),
    fill: if from.alpha == 0 { to.alpha } else { 0 },
    stay: moves.first_where(move => move.distance == 0)?.mask else 0,
    lefts: moves.filter(move => move.distance > 0).map(group_of),
    rights: moves.filter(move => move.distance < 0).map(group_of),
  }
}

// Returns one step for each distance, in rising order.
fn merged(steps: [Step]) -> List<Step> {
  var masks = Map<Int, u64>()
  for step in steps { masks.get_or_insert(step.distance, 0) |= step.mask }
  masks.map((distance, mask) => Step { distance, mask }).sorted_by(step => step.distance)
}

fn group_of(step: Step) -> Group { Group { distance: step.distance.abs(), mask: step.mask } }

// Channels that go between the same two widths share a rounding.
fn roundings_for(trips: [Trip]) -> List<Rounding> {
  var starts_by_widths = Map<(Width, Width), u64>()
  for trip in trips {
    if rounding.is_needed(trip.from.width(), trip.to.width()) {
      widths = (trip.from.width(), trip.to.width())
      starts_by_widths.get_or_insert(widths, 0) |= u64(1) << trip.from.low
    }
  }

  starts_by_widths.map((widths, starts) => Rounding.new(widths.0, widths.1, starts))
}

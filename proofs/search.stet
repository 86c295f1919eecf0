// Why the search tries every choice of routes, and counts each one's groups.

part of search

spec fn has_step(steps: [Step], distance: Int) -> Bool {
  any step in steps { step.distance == distance }
}

// Whether the cost has a bit for just these distances of moves and repeats.
spec fn Cost.has(self, moves: fn(Int) -> Bool, repeats: fn(Int) -> Bool) -> Bool {
  every k in 0..64 {
    has_bit(@lefts, k) == (k > 0 and moves(k))
      and has_bit(@rights, k) == moves(-k)
      and has_bit(@repeats, k) == repeats(k)
  }
}

spec fn Cost.is_of_steps(self, moves: [Step], repeats: [Step]) -> Bool {
  @has(
    distance => has_step(moves, distance),
    distance => has_step(repeats, distance) or has_step(repeats, -distance),
  )
}

spec fn Cost.is_of_route(self, trip: Trip, count: Int) -> Bool {
  opaque

  @has(distance => trip.has_move(count, distance), distance => trip.has_repeat(count, distance))
}

// Whether it's the cost of the routes of the first `count` trips.
spec fn Cost.is_of(self, choice: Choice, count: Int) -> Bool {
  if not (0 <= count <= choice.trips.size and choice.is_valid()) { return false }
  @has(
    distance => any i in 0..count { choice.trips[i].has_move(choice.counts[i], distance) },
    distance => any i in 0..count { choice.trips[i].has_repeat(choice.counts[i], distance) },
  )
}

proof fn steps_fill(steps: [Step], distance: Int) {
  require route.all_fill(steps)
  claim has_step(steps, distance) == any k in 0..64 { fills(steps, distance, k) }

  if steps.first_where(step => step.distance == distance) is some(step) {
    words.has_some_bit(step.mask)
  }
}

proof fn steps_have_distances(trip: Trip, count: Width, chosen: Route) {
  require chosen.serves(trip, count), route.all_fill(chosen.moves), route.all_fill(chosen.repeats)

  claim every distance in -63..64 {
    has_step(chosen.moves, distance) == trip.has_move(count, distance)
  } by {
    steps_fill(chosen.moves, distance)
  }

  claim every distance in -63..64 {
    has_step(chosen.repeats, distance) == trip.has_repeat(count, -distance)
  }

  claim every distance in -63..1 { not trip.has_repeat(count, distance) }
}

proof fn one_more_route(before: Choice, after: Choice, i: Int, cost: Cost, added: Cost) {
  require before.trips == after.trips,
    after.is_valid(),
    0 <= i < after.trips.size,
    cost.is_of(before, i)
  require every j in 0..i { before.counts[j] == after.counts[j] }
  require added.is_of_route(after.trips[i], after.counts[i])
  claim cost.union(added).is_of(after, i + 1)
}

proof fn cost_counts_groups(choice: Choice, cost: Cost) {
  require cost.is_of(choice, choice.trips.size)
  claim cost.group_count() == choice.group_count()

  distances = range_list(1, 64)
  words.ones_are_counted(cost.lefts)
  words.ones_are_counted(cost.rights)
  words.ones_are_counted(cost.repeats)
  count_same(distances, k => has_bit(cost.lefts, k), distance => choice.has_move(distance))
  count_same(distances, k => has_bit(cost.rights, k), distance => choice.has_move(-distance))
  count_same(distances, k => has_bit(cost.repeats, k), distance => choice.has_repeat(distance))
}

// How many choices the first `count` trips have.
spec fn combination_count(trips: [Trip], count: Int) -> Int {
  require 0 <= count <= trips.size
  claim result >= 1

  if count == 0 {
    1
  } else {
    combination_count(trips, count - 1) * trips[count - 1].most_moves()
  }
}

// The number whose digits are the routes of trip i and those after it.
spec fn Choice.number(self, i: Int) -> Int {
  decreases @trips.size - i
  claim result >= 0

  if not (0 <= i < @trips.size and i < @counts.size) { return 0 }
  @counts[i] - 1 + @trips[i].most_moves() * @number(i + 1)
}

proof fn number_is_small(choice: Choice, i: Int) {
  require choice.is_valid(), 0 <= i <= choice.trips.size
  decreases choice.trips.size - i
  claim (choice.number(i) + 1) * combination_count(choice.trips, i)
    <= combination_count(choice.trips, choice.trips.size)

  if i == choice.trips.size { return }
  number_is_small(choice, i + 1)
  mul_monotonic(
    choice.number(i) + 1,
    choice.trips[i].most_moves() * (choice.number(i + 1) + 1),
    combination_count(choice.trips, i),
  )
}

proof fn all_are_numbered(trips: [Trip]) {
  claim every counts: List<Width> {
    if Choice { trips, counts }.is_valid() {
      Choice { trips, counts }.number(0) < combination_count(trips, trips.size)
    }
  } by {
    number_is_small(Choice { trips, counts }, 0)
  }
}

// Whether the first `count` choices each need at least this many groups.
spec fn beats_first(trips: [Trip], group_count: Int, count: Int) -> Bool {
  every counts: List<Width> {
    if Choice { trips, counts }.is_valid() and Choice { trips, counts }.number(0) < count {
      group_count <= Choice { trips, counts }.group_count()
    }
  }
}

// Whether the choice with this number starts with the same `count` routes, and then has `rest`.
spec fn are_digits(choice: Choice, count: Int, rest: Int, number: Int) -> Bool {
  every counts: List<Width> {
    if Choice { ..choice, counts }.is_valid() and Choice { ..choice, counts }.number(0) == number {
      Choice { ..choice, counts }.number(count) == rest
        and every i in 0..count { counts.get(i) == choice.counts.get(i) }
    }
  }
}

proof fn next_digit(choice: Choice, i: Int, rest: Int, number: Int) {
  require 0 <= i < choice.trips.size, are_digits(choice, i, rest, number)

  claim every counts: List<Width> {
    if Choice { ..choice, counts }.is_valid() and Choice { ..choice, counts }.number(0) == number {
      counts[i] == rest % choice.trips[i].most_moves() + 1
        and Choice { ..choice, counts }.number(i + 1) == rest / choice.trips[i].most_moves()
    }
  }
}

proof fn only_one_has_number(choice: Choice, rest: Int, number: Int) {
  require choice.is_valid(), are_digits(choice, choice.trips.size, rest, number)

  claim every counts: List<Width> {
    if Choice { ..choice, counts }.is_valid() and Choice { ..choice, counts }.number(0) == number {
      Choice { ..choice, counts }.group_count() == choice.group_count()
    }
  }
}

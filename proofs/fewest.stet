// Why a program has just as many groups as the search counted for its routes.

part of planner

// How many of the distances below `limit` have any bits. An importer has to prove that the closure
// returns for any number, so it tests both ends of the range that `signed` takes.
spec fn Masks.count(self, direction: Direction, limit: Int) -> Int {
  range_list(1, limit)
    .count(distance => 0 <= distance < 64 and @at(direction.signed(distance)) != 0)
}

spec fn Masks.group_count(self) -> Int {
  opaque

  @count(:left, 64) + Int(@at(0) != 0) + @count(:right, 64)
}

proof fn one_mask_fewer(before: Masks, after: Masks, taken: Int, direction: Direction, limit: Int) {
  require -64 < taken < 64, 1 <= limit <= 64, before.at(taken) != 0
  require every distance in -63..64 {
    after.at(distance) == if distance == taken { 0 } else { before.at(distance) }
  }

  decreases limit
  claim after.count(direction, limit)
    == before.count(direction, limit)
      - Int(0 < (if direction == :left { taken } else { -taken }) < limit)

  if limit > 1 { one_mask_fewer(before, after, taken, direction, limit - 1) }
}

proof fn mask_has_bits(choice: Choice, moves: Masks, repeats: Masks, distance: Int) {
  require are_merged(moves, repeats, choice), -64 < distance < 64
  claim (moves.at(distance) != 0) == choice.has_move(distance)
  claim (repeats.at(distance) != 0) == choice.has_repeat(-distance)
}

proof fn groups_are_counted(
  planned: Program,
  choice: Choice,
  all_moves: Masks,
  moves: Masks,
  repeats: Masks,
) {
  require are_merged(all_moves, repeats, choice)
  require moves.group_count() + planned.forks.size == all_moves.group_count()
  require is_in_every_slot(planned.stay, moves.at(0), planned.slot),
    fits_slot(moves.at(0), planned.slot)
  require planned.lefts.size == moves.count(:left, 64)
  require planned.rights.size == moves.count(:right, 64)
  require planned.repeats.size == repeats.count(:right, 64)
  claim planned.group_count() == choice.group_count()

  prove every distance in -63..64 {
    (all_moves.at(distance) != 0) == choice.has_move(distance)
      and (repeats.at(distance) != 0) == choice.has_repeat(-distance)
  } by {
    mask_has_bits(choice, all_moves, repeats, distance)
  }

  prove all_moves.group_count() + repeats.count(:right, 64) == choice.group_count()

  prove (planned.stay != 0) == (moves.at(0) != 0) by {
    if moves.at(0) != 0 { place_in_slot(0, moves.at(0).trailing_zeros(), planned.slot) }
  }
}

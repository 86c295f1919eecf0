// Why a program has just as many groups as the search counted for its routes.

part of planner

// How many of the distances below `limit` have any bits.
spec fn Masks.count(self, direction: Direction, limit: Int) -> Int {
  range_list(1, limit).count(distance => distance < 64 and @at(direction.signed(distance)) != 0)
}

proof fn mask_has_bits(choice: Choice, moves: Masks, repeats: Masks, distance: Int) {
  require are_merged(moves, repeats, choice), -64 < distance < 64
  claim (moves.at(distance) != 0) == choice.has_move(distance)
  claim (repeats.at(distance) != 0) == choice.has_repeat(-distance)
}

proof fn groups_are_counted(planned: Program, choice: Choice, moves: Masks, repeats: Masks) {
  require are_merged(moves, repeats, choice)
  require is_in_every_slot(planned.stay, moves.at(0), planned.slot),
    fits_slot(moves.at(0), planned.slot)
  require planned.lefts.size == moves.count(:left, 64)
  require planned.rights.size == moves.count(:right, 64)
  require planned.repeats.size == repeats.count(:right, 64)
  claim planned.group_count() == choice.group_count()

  prove every distance in -63..64 {
    (moves.at(distance) != 0) == choice.has_move(distance)
      and (repeats.at(distance) != 0) == choice.has_repeat(-distance)
  } by {
    mask_has_bits(choice, moves, repeats, distance)
  }

  prove (planned.stay != 0) == (moves.at(0) != 0) by {
    if moves.at(0) != 0 { place_in_slot(0, moves.at(0).trailing_zeros(), planned.slot) }
  }
}

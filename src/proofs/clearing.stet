// Why stepping around one obstruction finds the most room.

part of clearing

proof fn one_step_finds_the_most_room(room: Rect, box: Rect, obstructions: [Obstruction]) {
  spec padded = pad_from_own_edges(box, obstructions)

  require at_most_one_runs_through(obstructions, box), is_safe(room, box, obstructions)

  claim step_around(padded, obstructions).pixels() >= room.pixels()

  if obstructions.first_where(obstruction => padded.overlaps(obstruction.rect)) is some(one) {
    prove step_around(padded, obstructions) == largest_part_beside(padded, one)
    no_room_is_larger(room, padded, one)
  }
}

proof fn no_room_is_larger(room: Rect, box: Rect, obstruction: Obstruction) {
  require box.contains(room), not room.is_empty(), not room.overlaps(obstruction.rect)

  claim largest_part_beside(box, obstruction).pixels() >= room.pixels()

  a_part_is_no_larger(room, past(box, obstruction, :top))
  a_part_is_no_larger(room, past(box, obstruction, :bottom))
  a_part_is_no_larger(room, past(box, obstruction, :left))
  a_part_is_no_larger(room, past(box, obstruction, :right))
}

proof fn a_part_is_no_larger(part: Rect, whole: Rect) {
  claim if whole.contains(part) { part.pixels() <= whole.pixels() }
}

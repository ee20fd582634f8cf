// Finds a box's clear area among some obstructions. The files in clearing/ each do one step, and
// this one puts them in order and chooses among what they find.

part clearing/dividing, clearing/padding, clearing/searching, specs/clearing, proofs/clearing

must only panic explicitly

import ./geometry { Distance, Edge, Minimum, Rect, share_of_minimum }
import ./window { Ignored, Obstruction, is_hinge }

// Hinges divide a box into parts. Each is cleared by itself, so that what's on one screen has no
// say on another, and the box takes the roomiest of those that give it the most of its minimum.
pub fn clear_area(box: Rect, obstructions: [Obstruction], minimum: Minimum = Minimum {}) -> Rect {
  claim box.contains(result) and is_clear(result, obstructions)
  claim if is_clear(box, obstructions) { result == box }
  claim result.is_empty() or every edge: Edge { is_tight(result, edge, box, obstructions) }

  // It's never left with nothing while any of it is free.
  claim every rect: Rect {
    if is_free(rect, box, obstructions) { not result.is_empty() }
  }

  claim is_divided(box, obstructions)
    or (clear_undivided(box, obstructions) returns _
      and result == clear_undivided(box, obstructions))

  // It's what one of the parts has by itself, and no other part has better.
  claim result.is_empty() or any part: Rect {
    is_part(part, box, obstructions) and result == clear_undivided(part, obstructions)
  }

  claim every part: Rect {
    if is_part(part, box, obstructions) {
      is_as_good(result, clear_undivided(part, obstructions), minimum)
    }
  }

  // With no minimum, dividing it loses none of the room that's beside what runs through it.
  claim every rect: Rect {
    if minimum == Minimum {} and is_safe(rect, box, obstructions) {
      result.pixels() >= rect.pixels()
    }
  }

  // A box that no hinge divides is its own only part.
  prove is_divided(box, obstructions) or every part: Rect {
    if is_part(part, box, obstructions) { part == box }
  }

  if not is_divided(box, obstructions) { return clear_undivided(box, obstructions) }
  parts = divide(box, obstructions)
  clears = parts.map(part => clear_undivided(part, obstructions))

  // A side that reaches the end of its part is against a hinge, or at the side of the box.
  prove every at, part in parts {
    clears[at].is_empty() or every edge: Edge { is_tight(clears[at], edge, box, obstructions) }
  } by {
    if not clears[at].is_empty() {
      tight_in_a_part_is_tight(clears[at], part, box, obstructions)
    }
  }

  // A safe rectangle lies in one part, which has at least that much by itself.
  prove every rect: Rect {
    if is_safe(rect, box, obstructions) {
      any clear in clears { clear.pixels() >= rect.pixels() }
    }
  } by {
    if parts.find_where(part => part.contains(rect)) is some(at) {
      safe_in_a_box_is_safe_in_its_part(rect, parts[at], box, obstructions)
      prove clears[at].pixels() >= rect.pixels()
    }
  }

  best_of_parts(minimum, clears) else pad_from_own_edges(box, obstructions)
}

// Each obstruction is cleared from its own edge, as people expect, even if another side would lose
// less room. Where that would leave nothing, the box looks for room beside them.
fn clear_undivided(box: Rect, obstructions: [Obstruction]) -> Rect {
  claim box.contains(result) and is_clear(result, obstructions)
  claim if is_clear(box, obstructions) { result == box }
  claim result.is_empty() or every edge: Edge { is_tight(result, edge, box, obstructions) }

  // It keeps every pixel that clearing each obstruction from its own edge would leave.
  claim if none_runs_through(obstructions, box) {
    every rect: Rect {
      if is_safe(rect, box, obstructions) {
        result.contains(rect) and pads_only_own_edges(result, box, obstructions)
      }
    }
  }

  // However many run through it, it finds the most room that there is beside them.
  claim every rect: Rect {
    if is_safe(rect, box, obstructions) { result.pixels() >= rect.pixels() }
  }

  // If their own edges leave no room, none of them comes first, and it takes the most that's free.
  claim (any rect: Rect { is_safe(rect, box, obstructions) }) or every rect: Rect {
    if is_free(rect, box, obstructions) { result.pixels() >= rect.pixels() }
  }

  // It's never left with nothing while any of it is free.
  claim every rect: Rect {
    if is_free(rect, box, obstructions) { not result.is_empty() }
  }

  padded = pad_from_own_edges(box, obstructions)
  if not padded.is_empty() { return give_back(padded, box, obstructions) }
  clears = step_around(box, obstructions).map(free => give_back(free, box, obstructions))
  largest(clears) else padded
}

fn best_of_parts(minimum: Minimum, clears: [Rect]) -> Rect? {
  claim (result is none) == clears.is_empty()
  claim if result is some(best) {
    clears.has(best) and every clear in clears { is_as_good(best, clear, minimum) }
  }

  most = clears.map(clear => share_of_minimum(clear, minimum)).max()
  largest(clears.filter(clear => share_of_minimum(clear, minimum) == most))
}

// In a tie, it's the one that starts farthest left, and then the one that starts or ends highest.
fn largest(choices: [Rect]) -> Rect? {
  claim (result is none) == choices.is_empty()
  claim if result is some(found) { choices.has(found) }
  claim every rect: Rect {
    if is_within(rect, choices) { result is some(found) and found.pixels() >= rect.pixels() }
  } by {
    // It's no larger than the choice that it's in, and no choice is larger than the result.
    prove every choice in choices {
      if choice.contains(rect) { rect.pixels() <= choice.pixels() }
    } by {
      // Comparing areas takes multiplication, which a lemma keeps out of this search.
      what_is_inside_is_no_larger(rect, choice)
    }
  }

  choices.min_by(choice => (-pixel_count(choice), choice.left, choice.top, choice.bottom))
}

fn pixel_count(rect: Rect) -> i128 {
  claim result == rect.pixels()

  i128(rect.width()) * rect.height()
}

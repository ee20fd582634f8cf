// Chooses the forms that pieces take, and which of them are hidden.

part of edgebars

// Follows README.md's three rules. It tries each way in turn, best first, and keeps the answers to
// rules 2 and 3 as it goes, so that it lays out no way twice. It can't bisect or skip any, since a
// later form needn't be smaller, and hiding one piece can move another onto an obstruction.
fn choose_way(request: Request) -> Attempt {
  claim result.is_laid_out(request)

  // Rule 1: it's the best way that isn't cramped, if there is one.
  claim every other: Way {
    if is_way(other, request.ranked)
        and (result.layout.is_cramped() or is_better(other, result.way)) {
      tried = request.lay_out(other)
      request.lay_out(other) returns _ and tried.is_cramped()
    }
  }

  // Rule 2: if not, it's the best one that's beyond help, if there is one.
  claim every other: Way {
    if is_way(other, request.ranked)
        and result.layout.is_cramped()
        and (not result.layout.is_beyond_help(request) or is_better(other, result.way)) {
      not request.lay_out(other).is_beyond_help(request)
    }
  }

  // Rule 3: if not, it's the best of those with no optional piece that give the content the most.
  claim if result.layout.is_cramped() and not result.layout.is_beyond_help(request) {
    is_bare(result.way, request.ranked) and every other: Way {
      if is_way(other, request.ranked) and is_bare(other, request.ranked) {
        share = share_of_minimum(request.lay_out(other).content.clear, request.minimum)
        most = share_of_minimum(result.layout.content.clear, request.minimum)
        share <= most and (share < most or not is_better(other, result.way))
      }
    }
  }

  var way = ways.best_way(request.ranked)

  // Every rule would choose the only way, so there's no need to find out which applies.
  if ways.has_one_way(request.ranked) { return Attempt { layout: request.lay_out(way), way } }

  var beyond_help: Attempt? = none, roomiest: Attempt? = none, cures = Cures {}
  loop {
    invariant cures.are_right_for(request)
    invariant all_are_cramped_before(way, request)
    invariant is_first_beyond_help_before(way, beyond_help, request)
    invariant is_roomiest_before(way, roomiest, request)

    attempt = Attempt { layout: request.lay_out(way), way }

    // Rule 1.
    if not attempt.layout.is_cramped() { return attempt }

    // Rule 2.
    if beyond_help is none and cures.cannot_help(attempt.layout, request) { beyond_help = attempt }

    // Rule 3.
    if ways.hides_all_optional(attempt.way, request.ranked) and attempt.is_roomier_than(roomiest) {
      roomiest = attempt
    }

    way = ways.next_way(attempt.way, request.ranked) else break
  }

  // This shows that the panic is never reached.
  prove roomiest is not none
  beyond_help else roomiest else panic("the worst way hides every optional piece")
}

// Whether it gives the content more of its minimum than the best so far, if there is one.
fn Attempt.is_roomier_than(self, best: Attempt?) -> Bool {
  other = best else return true
  share_of_minimum(@layout.content.clear, @layout.minimum)
    > share_of_minimum(other.layout.content.clear, other.layout.minimum)
}

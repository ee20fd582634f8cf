// Chooses the forms that pieces take, and which of them are hidden.

part of edgebars

// It tries each way in turn, best first. It can't bisect or skip any, since a later form needn't be
// smaller, and hiding one piece can move another onto an obstruction.
fn choose_way(request: Request) -> Attempt {
  claim result.is_laid_out(request)

  // It's the best way that isn't cramped, if there is one.
  claim every other: Way {
    if is_way(other, request.ranked)
        and (result.layout.is_cramped() or is_better(other, result.way)) {
      tried = request.lay_out(other)
      request.lay_out(other) returns _ and tried.is_cramped()
    }
  }

  // If not, it's the best one that's beyond help, if there is one.
  claim every other: Way {
    if is_way(other, request.ranked)
        and result.layout.is_cramped()
        and (not result.layout.is_beyond_help(request) or is_better(other, result.way)) {
      not request.lay_out(other).is_beyond_help(request)
    }
  }

  // If not, it's the best of those with no optional piece that give the content the most.
  claim if result.layout.is_cramped() and not result.layout.is_beyond_help(request) {
    is_bare(result.way, request.ranked) and every other: Way {
      if is_way(other, request.ranked) and is_bare(other, request.ranked) {
        share = request.lay_out(other).share_of_minimum()
        share <= result.layout.share_of_minimum()
          and (share < result.layout.share_of_minimum() or not is_better(other, result.way))
      }
    }
  }

  // These are for when no way fits. Finding the incurable bars is slow, and is seldom needed.
  var beyond_help: Attempt? = none, roomiest: Attempt? = none, incurable: Set<Text>? = none

  // With only one way, there's nothing to find out about it.
  has_one_way = request.ranked.all(piece => not piece.is_optional and piece.fallbacks.is_empty())
  var way = ways.best_way(request.ranked)
  loop {
    invariant if incurable is some(names) { are_the_incurable(names, request) }
    invariant every other: Way {
      if is_way(other, request.ranked) and is_better(other, way) {
        tried = request.lay_out(other)
        request.lay_out(other) returns _
          and tried.is_cramped()
          and (beyond_help is not none or not tried.is_beyond_help(request))
          and (not is_bare(other, request.ranked) or tried.share_of_minimum() <= share_of(roomiest))
      }
    }

    invariant if beyond_help is some(found) {
      found.is_laid_out(request)
        and found.layout.is_cramped()
        and found.is_first_beyond_help(request)
    }

    invariant if roomiest is some(found) {
      found.is_laid_out(request) and found.layout.is_cramped() and found.is_roomiest_so_far(request)
    }

    layout = request.lay_out(way)
    if has_one_way or not layout.is_cramped() { return Attempt { way, layout } }

    if beyond_help is none and layout.content_fits() {
      if incurable is none { incurable = find_incurable(request) }
      if incurable is some(names) {
        proof what_is_beyond_help(layout, request, names)
        if layout.fits_apart_from(names) { beyond_help = Attempt { way, layout } }
      }
    }

    if ways.hides_all_optional(way, request.ranked)
        and layout.share_of_minimum() > share_of(roomiest) {
      roomiest = Attempt { way, layout }
    }

    way = ways.next_way(way, request.ranked) else break
  }

  // This shows that the panic is never reached.
  prove roomiest is not none
  beyond_help else roomiest else panic("the worst way hides every optional piece")
}

fn share_of(attempt: Attempt?) -> Int { attempt?.layout.share_of_minimum() else -1 }

// How many pixels of its minimum the content has.
fn Layout.share_of_minimum(self) -> Int {
  spec width = max(@minimum.width, 1)
  spec height = max(@minimum.height, 1)

  claim 0 <= result <= width * height
  claim (result == width * height) == @content_fits() and (result == 0) == @content.clear.is_empty()

  geometry.share_of_minimum(@content.clear, @minimum)
}

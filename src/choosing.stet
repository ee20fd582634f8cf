// Chooses the forms that pieces take, and which of them are hidden.

part of edgebars

data Attempt { way: Way, layout: Layout }

spec fn Attempt.is_laid_out(self, window: Window, ranked: [Piece], minimum: Minimum) -> Bool {
  is_way(@way, ranked)
    and lay_out(window, select(ranked, @way), minimum) returns _
    and identical(@layout, lay_out(window, select(ranked, @way), minimum))
}

// It tries each way in turn, best first. It can't bisect or skip any, since a later form needn't be
// smaller, and hiding one piece can move another onto an obstruction.
fn choose_way(window: Window, ranked: [Piece], minimum: Minimum) -> Attempt {
  claim result.is_laid_out(window, ranked, minimum)

  // It's the best way that isn't cramped, if there is one.
  claim every other: Way {
    if is_way(other, ranked) and (result.layout.is_cramped() or is_better(other, result.way)) {
      tried = lay_out(window, select(ranked, other), minimum)
      lay_out(window, select(ranked, other), minimum) returns _ and tried.is_cramped()
    }
  }

  // If not, it's the best one that's beyond help, if there is one.
  claim every other: Way {
    if is_way(other, ranked)
        and result.layout.is_cramped()
        and (not result.layout.is_beyond_help(ranked) or is_better(other, result.way)) {
      not lay_out(window, select(ranked, other), minimum).is_beyond_help(ranked)
    }
  }

  // If not, it's the best of those with no optional piece that give the content the most.
  claim if result.layout.is_cramped() and not result.layout.is_beyond_help(ranked) {
    is_bare(result.way, ranked) and every other: Way {
      if is_way(other, ranked) and is_bare(other, ranked) {
        share = lay_out(window, select(ranked, other), minimum).share_of_minimum()
        share <= result.layout.share_of_minimum()
          and (share < result.layout.share_of_minimum() or not is_better(other, result.way))
      }
    }
  }

  // These are for when no way fits. Finding the incurable bars is slow, and is seldom needed.
  var beyond_help: Attempt? = none, roomiest: Attempt? = none, incurable: Set<Text>? = none

  // With only one way, there's nothing to find out about it.
  has_one_way = ranked.all(piece => not piece.is_optional and piece.fallbacks.is_empty())
  var way = ways.best_way(ranked)
  loop {
    invariant if incurable is some(names) { are_the_incurable(names, window, ranked, minimum) }
    invariant every other: Way {
      if is_way(other, ranked) and is_better(other, way) {
        tried = lay_out(window, select(ranked, other), minimum)
        lay_out(window, select(ranked, other), minimum) returns _
          and tried.is_cramped()
          and (beyond_help is not none or not tried.is_beyond_help(ranked))
          and (not is_bare(other, ranked) or tried.share_of_minimum() <= share_of(roomiest))
      }
    }

    invariant if beyond_help is some(found) {
      found.is_laid_out(window, ranked, minimum)
        and found.layout.is_cramped()
        and found.is_first_beyond_help(window, ranked, minimum)
    }

    invariant if roomiest is some(found) {
      found.is_laid_out(window, ranked, minimum)
        and found.layout.is_cramped()
        and found.is_roomiest_so_far(window, ranked, minimum)
    }

    layout = lay_out(window, select(ranked, way), minimum)
    if has_one_way or not layout.is_cramped() { return Attempt { way, layout } }

    if beyond_help is none and layout.content_fits() {
      if incurable is none { incurable = find_incurable(window, ranked, minimum) }
      if incurable is some(names) {
        proof what_is_beyond_help(layout, ranked, names)
        if layout.fits_apart_from(names) { beyond_help = Attempt { way, layout } }
      }
    }

    if ways.hides_all_optional(way, ranked) and layout.share_of_minimum() > share_of(roomiest) {
      roomiest = Attempt { way, layout }
    }

    way = ways.next_way(way, ranked) else break
  }

  // This shows that the panic is never reached.
  prove roomiest is not none
  beyond_help else roomiest else panic("the worst way hides every optional piece")
}

// Its content fits, and each squeezed bar is a required one that nothing can cure.
spec fn Layout.is_beyond_help(self, ranked: [Piece]) -> Bool {
  opaque

  @content_fits() and every bar in @bars {
    if bar.is_squeezed() {
      not bar.piece.is_optional and is_incurable(bar.piece.name, @window, ranked, @minimum)
    }
  }
}

// It's a squeezed bar in every way of arranging just the required pieces.
spec fn is_incurable(name: Str, window: Window, ranked: [Piece], minimum: Minimum) -> Bool {
  opaque

  required = ranked.filter(piece => not piece.is_optional)
  every way: Way {
    if is_way(way, required) and lay_out(window, select(required, way), minimum) returns layout {
      layout.squeezes(name)
    }
  }
}

fn find_incurable(window: Window, ranked: [Piece], minimum: Minimum) -> Set<Text> {
  claim are_the_incurable(result, window, ranked, minimum)

  required = ranked.filter(piece => not piece.is_optional)
  var way = ways.best_way(required)
  var names = lay_out(window, select(required, way), minimum).squeezed_names()
  proof the_incurable_are_squeezed(window, ranked, minimum, way)
  while not names.is_empty() {
    invariant is_way(way, required)
    invariant every name in names {
      every other: Way {
        if is_way(other, required) and (other == way or is_better(other, way)) {
          tried = lay_out(window, select(required, other), minimum)
          lay_out(window, select(required, other), minimum) returns _ and tried.squeezes(name)
        }
      }
    }

    invariant every name: Text {
      if is_incurable(name, window, ranked, minimum) { names.has(name) }
    }

    way = ways.next_way(way, required) else break
    names = names.intersection(lay_out(window, select(required, way), minimum).squeezed_names())
    proof the_incurable_are_squeezed(window, ranked, minimum, way)
  }

  names
}

fn Layout.squeezed_names(self) -> Set<Text> {
  claim every name in result { @squeezes(name) }
  claim every bar in @bars {
    if bar.is_squeezed() { result.has(bar.piece.name) }
  }

  var names = Set<Text>()
  for bar in @bars {
    if bar.is_squeezed() { names.add(bar.piece.name) }
  }

  names
}

fn Layout.fits_apart_from(self, names: Set<Text>) -> Bool {
  @content_fits()
    and @bars.all(
      bar => not bar.is_squeezed() or (not bar.piece.is_optional and names.has(bar.piece.name))
    )
}

fn share_of(attempt: Attempt?) -> Int { attempt?.layout.share_of_minimum() else -1 }

// How many pixels of its minimum the content has.
fn Layout.share_of_minimum(self) -> Int {
  spec width = max(@minimum.width, 1)
  spec height = max(@minimum.height, 1)

  claim 0 <= result <= width * height
  claim (result == width * height) == @content_fits() and (result == 0) == @content.clear.is_empty()

  geometry.share_of_minimum(@content.clear, @minimum)
}

// Gives each squeezed overlay, highest first, the first of its later floating forms that fits.
fn settle_overlays(
  window: Window,
  ranked: [Piece],
  minimum: Minimum,
  take chosen: Attempt,
) -> Attempt {
  proved require have_distinct_names(ranked) and chosen.is_laid_out(window, ranked, minimum)

  claim result.is_laid_out(window, ranked, minimum)
  claim differ_only_in_overlays((old chosen).way, result.way, ranked)

  var settled = chosen
  for at, piece in ranked {
    invariant settled.is_laid_out(window, ranked, minimum)

    // Each turn swaps one floating form for another.
    invariant differ_only_in_overlays((old chosen).way, settled.way, ranked)

    if not piece.fallbacks.is_empty() and settled.layout.squeezes_overlay(piece.name) {
      proof an_overlay_floats(window, ranked, minimum, settled.way, at)
      if unsqueeze(window, ranked, minimum, settled.way, at) is some(better) { settled = better }
    }
  }

  settled
}

fn unsqueeze(
  window: Window,
  ranked: [Piece],
  minimum: Minimum,
  way: [Size?],
  at: Size,
) -> Attempt? {
  proved require at < ranked.size and is_way(way, ranked)

  claim if result is some(better) {
    better.is_laid_out(window, ranked, minimum)
      and better.way == way.with_item_at(at, better.way[at])
      and floats(ranked[at], better.way[at])
      and is_preferred(way[at], better.way[at])
      and not better.layout.squeezes_overlay(ranked[at].name)
  }

  piece = ranked[at]
  form = try way[at]
  for later in form + 1..piece.fallbacks.size + 1 {
    if piece.in_form(later).mode == :reserves { continue }
    var other = copy way
    other[at] = later
    layout = lay_out(window, select(ranked, other), minimum)
    if not layout.squeezes_overlay(piece.name) { return Attempt { way: other, layout } }
  }

  none
}

fn Layout.squeezes_overlay(self, name: Str) -> Bool {
  @overlays.any(overlay => overlay.piece.name == name and overlay.is_squeezed())
}

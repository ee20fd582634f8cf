// Chooses the forms that pieces take, and which of them are hidden.

part of edgebars

data Attempt { way: Way, layout: Layout }

// It tries each way in turn, best first. It can't bisect or skip any, since a later form needn't be
// smaller, and hiding one piece can move another onto an obstruction.
fn choose_way(window: Window, ranked: [Piece], minimum: Minimum) -> Attempt {
  // These are for when no way fits. Finding the incurable bars is slow, and is seldom needed.
  var beyond_help: Attempt? = none, roomiest: Attempt? = none, incurable: Set<Text>? = none

  has_one_way = ranked.all(piece => not piece.is_optional and piece.fallbacks.is_empty())
  var way = ways.best_way(ranked)
  loop {
    layout = lay_out(window, select(ranked, way), minimum)
    if has_one_way or not layout.is_cramped() { return Attempt { way, layout } }

    if beyond_help is none and layout.content_fits() {
      if incurable is none { incurable = find_incurable(window, ranked, minimum) }
      if incurable is some(names) and layout.fits_apart_from(names) {
        beyond_help = Attempt { way, layout }
      }
    }

    if ways.hides_all_optional(way, ranked)
        and layout.share_of_minimum() > (roomiest?.layout.share_of_minimum() else -1) {
      roomiest = Attempt { way, layout }
    }

    way = ways.next_way(way, ranked) else break
  }

  beyond_help else roomiest else panic("the worst way hides every optional piece")
}

// Its content fits, and each squeezed bar is a required one that nothing can cure.
spec fn Layout.is_beyond_help(self, ranked: [Piece]) -> Bool {
  opaque

  @content_fits() and every bar in @bars {
    if bar.is_squeezed() {
      not bar.piece.is_optional and is_incurable(bar.piece.name, @window, ranked, @minimum)
    }
  }
}

// It's a squeezed bar in every way of arranging just the required pieces.
spec fn is_incurable(name: Str, window: Window, ranked: [Piece], minimum: Minimum) -> Bool {
  opaque

  required = ranked.filter(piece => not piece.is_optional)
  every way: Way {
    if is_way(way, required) and lay_out(window, select(required, way), minimum) returns layout {
      layout.squeezes(name)
    }
  }
}

fn find_incurable(window: Window, ranked: [Piece], minimum: Minimum) -> Set<Text> {
  claim every name: Text {
    result.has(name) == is_incurable(name, window, ranked, minimum)
  }

  required = ranked.filter(piece => not piece.is_optional)
  var way = ways.best_way(required)
  var names = lay_out(window, select(required, way), minimum).squeezed_names()
  while not names.is_empty() {
    way = ways.next_way(way, required) else break
    names = names.intersection(lay_out(window, select(required, way), minimum).squeezed_names())
  }

  names
}

fn Layout.squeezed_names(self) -> Set<Text> {
  claim every name in result { @squeezes(name) }
  claim every bar in @bars {
    if bar.is_squeezed() { result.has(bar.piece.name) }
  }

  var names = Set<Text>()
  for bar in @bars {
    if bar.is_squeezed() { names.add(bar.piece.name) }
  }

  names
}

fn Layout.fits_apart_from(self, names: Set<Text>) -> Bool {
  @content_fits()
    and @bars.all(
      bar => not bar.is_squeezed() or (not bar.piece.is_optional and names.has(bar.piece.name))
    )
}

// How many pixels of its minimum the content has.
fn Layout.share_of_minimum(self) -> Int {
  min(@content.clear.width(), max(@minimum.width, 1))
    * min(@content.clear.height(), max(@minimum.height, 1))
}

// Gives each squeezed overlay, highest first, the first of its later floating forms that fits.
fn settle_overlays(
  window: Window,
  ranked: [Piece],
  minimum: Minimum,
  take chosen: Attempt,
) -> Attempt {
  var settled = chosen
  for at, piece in ranked {
    if not piece.fallbacks.is_empty() and settled.layout.squeezes_overlay(piece.name) {
      if unsqueeze(window, ranked, minimum, settled.way, at) is some(better) { settled = better }
    }
  }

  settled
}

fn unsqueeze(
  window: Window,
  ranked: [Piece],
  minimum: Minimum,
  way: [Size?],
  at: Size,
) -> Attempt? {
  require at < ranked.size and way.size == ranked.size

  piece = ranked[at]
  form = try way[at]
  for later in form + 1..piece.fallbacks.size + 1 {
    if piece.in_form(later).mode == :reserves { continue }
    var other = copy way
    other[at] = later
    layout = lay_out(window, select(ranked, other), minimum)
    if not layout.squeezes_overlay(piece.name) { return Attempt { way: other, layout } }
  }

  none
}

fn Layout.squeezes_overlay(self, name: Str) -> Bool {
  @overlays.any(overlay => overlay.piece.name == name and overlay.is_squeezed())
}

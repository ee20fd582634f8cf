// Chooses the forms that pieces take, and which of them are hidden.

part of edgebars

// It tries each way in turn, best first. It can't bisect or skip any, since a later form needn't be
// smaller, and hiding one piece can move another onto an obstruction.
fn choose_way(request: Request) -> Attempt {
  claim result.is_laid_out(request)

  // It's the best way that isn't cramped, if there is one.
  claim every other: Way {
    if is_way(other, request.ranked)
        and (result.layout.is_cramped() or is_better(other, result.way)) {
      tried = request.lay_out(other)
      request.lay_out(other) returns _ and tried.is_cramped()
    }
  }

  // If not, it's the best one that's beyond help, if there is one.
  claim every other: Way {
    if is_way(other, request.ranked)
        and result.layout.is_cramped()
        and (not result.layout.is_beyond_help(request) or is_better(other, result.way)) {
      not request.lay_out(other).is_beyond_help(request)
    }
  }

  // If not, it's the best of those with no optional piece that give the content the most.
  claim if result.layout.is_cramped() and not result.layout.is_beyond_help(request) {
    is_bare(result.way, request.ranked) and every other: Way {
      if is_way(other, request.ranked) and is_bare(other, request.ranked) {
        share = request.lay_out(other).share_of_minimum()
        share <= result.layout.share_of_minimum()
          and (share < result.layout.share_of_minimum() or not is_better(other, result.way))
      }
    }
  }

  // These are for when no way fits. Finding the incurable bars is slow, and is seldom needed.
  var beyond_help: Attempt? = none, roomiest: Attempt? = none, incurable: Set<Text>? = none

  // With only one way, there's nothing to find out about it.
  has_one_way = request.ranked.all(piece => not piece.is_optional and piece.fallbacks.is_empty())
  var way = ways.best_way(request.ranked)
  loop {
    invariant if incurable is some(names) { are_the_incurable(names, request) }
    invariant every other: Way {
      if is_way(other, request.ranked) and is_better(other, way) {
        tried = request.lay_out(other)
        request.lay_out(other) returns _
          and tried.is_cramped()
          and (beyond_help is not none or not tried.is_beyond_help(request))
          and (not is_bare(other, request.ranked) or tried.share_of_minimum() <= share_of(roomiest))
      }
    }

    invariant if beyond_help is some(found) {
      found.is_laid_out(request)
        and found.layout.is_cramped()
        and found.is_first_beyond_help(request)
    }

    invariant if roomiest is some(found) {
      found.is_laid_out(request) and found.layout.is_cramped() and found.is_roomiest_so_far(request)
    }

    layout = request.lay_out(way)
    if has_one_way or not layout.is_cramped() { return Attempt { way, layout } }

    if beyond_help is none and layout.content_fits() {
      if incurable is none { incurable = find_incurable(request) }
      if incurable is some(names) {
        proof what_is_beyond_help(layout, request, names)
        if layout.fits_apart_from(names) { beyond_help = Attempt { way, layout } }
      }
    }

    if ways.hides_all_optional(way, request.ranked)
        and layout.share_of_minimum() > share_of(roomiest) {
      roomiest = Attempt { way, layout }
    }

    way = ways.next_way(way, request.ranked) else break
  }

  // This shows that the panic is never reached.
  prove roomiest is not none
  beyond_help else roomiest else panic("the worst way hides every optional piece")
}

// Its content fits, and each squeezed bar is a required one that nothing can cure.
spec fn Layout.is_beyond_help(self, request: Request) -> Bool {
  opaque

  @content_fits() and every bar in @bars {
    if bar.is_squeezed() {
      not bar.piece.is_optional and is_incurable(bar.piece.name, request)
    }
  }
}

// It's a squeezed bar in every way of arranging just the required pieces.
spec fn is_incurable(name: Str, request: Request) -> Bool {
  opaque

  required = request.required_only()
  every way: Way {
    if is_way(way, required.ranked) and required.lay_out(way) returns layout {
      layout.squeezes(name)
    }
  }
}

spec fn Request.required_only(self) -> Request {
  Request {
    window: @window,
    ranked: @ranked.filter(piece => not piece.is_optional),
    minimum: @minimum,
  }
}

fn find_incurable(request: Request) -> Set<Text> {
  claim are_the_incurable(result, request)

  required = Request { ..request, ranked: request.ranked.filter(piece => not piece.is_optional) }
  var way = ways.best_way(required.ranked)
  var names = required.lay_out(way).squeezed_names()
  proof the_incurable_are_squeezed(request, way)
  while not names.is_empty() {
    invariant is_way(way, required.ranked)
    invariant every name in names {
      every other: Way {
        if is_way(other, required.ranked) and (other == way or is_better(other, way)) {
          tried = required.lay_out(other)
          required.lay_out(other) returns _ and tried.squeezes(name)
        }
      }
    }

    invariant every name: Text {
      if is_incurable(name, request) { names.has(name) }
    }

    way = ways.next_way(way, required.ranked) else break
    names = names.intersection(required.lay_out(way).squeezed_names())
    proof the_incurable_are_squeezed(request, way)
  }

  names
}

fn Layout.squeezed_names(self) -> Set<Text> {
  claim every name in result { @squeezes(name) }
  claim every bar in @bars {
    if bar.is_squeezed() { result.has(bar.piece.name) }
  }

  var names = Set<Text>()
  for bar in @bars {
    if bar.is_squeezed() { names.add(bar.piece.name) }
  }

  names
}

fn Layout.fits_apart_from(self, names: Set<Text>) -> Bool {
  @content_fits()
    and @bars.all(
      bar => not bar.is_squeezed() or (not bar.piece.is_optional and names.has(bar.piece.name))
    )
}

fn share_of(attempt: Attempt?) -> Int { attempt?.layout.share_of_minimum() else -1 }

// How many pixels of its minimum the content has.
fn Layout.share_of_minimum(self) -> Int {
  spec width = max(@minimum.width, 1)
  spec height = max(@minimum.height, 1)

  claim 0 <= result <= width * height
  claim (result == width * height) == @content_fits() and (result == 0) == @content.clear.is_empty()

  geometry.share_of_minimum(@content.clear, @minimum)
}

// Gives each squeezed overlay, highest first, the first of its later floating forms that fits.
fn settle_overlays(request: Request, take chosen: Attempt) -> Attempt {
  proved require have_distinct_names(request.ranked) and chosen.is_laid_out(request)

  claim result.is_laid_out(request)
  claim differ_only_in_overlays((old chosen).way, result.way, request.ranked)

  var settled = chosen
  for at, piece in request.ranked {
    invariant settled.is_laid_out(request)

    // Each turn swaps one floating form for another.
    invariant differ_only_in_overlays((old chosen).way, settled.way, request.ranked)

    if not piece.fallbacks.is_empty() and settled.layout.squeezes_overlay(piece.name) {
      proof an_overlay_floats(request, settled.way, at)
      if unsqueeze(request, settled.way, at) is some(better) { settled = better }
    }
  }

  settled
}

fn unsqueeze(request: Request, way: [Size?], at: Size) -> Attempt? {
  proved require at < request.ranked.size and is_way(way, request.ranked)

  claim if result is some(better) {
    better.is_laid_out(request)
      and better.way == way.with_item_at(at, better.way[at])
      and floats(request.ranked[at], better.way[at])
      and is_preferred(way[at], better.way[at])
      and not better.layout.squeezes_overlay(request.ranked[at].name)
  }

  piece = request.ranked[at]
  form = try way[at]
  for later in form + 1..piece.fallbacks.size + 1 {
    if piece.in_form(later).mode == :reserves { continue }
    var other = copy way
    other[at] = later
    layout = request.lay_out(other)
    if not layout.squeezes_overlay(piece.name) { return Attempt { way: other, layout } }
  }

  none
}

fn Layout.squeezes_overlay(self, name: Str) -> Bool {
  @overlays.any(overlay => overlay.piece.name == name and overlay.is_squeezed())
}

// Finds out whether a cramped layout is beyond help, because nothing can cure its squeezed bars.

part of edgebars

// Finding the incurable bars is slow, and is seldom needed. So it's put off until then, and done
// once.
type Cures { incurable: Set<Text>? = none }

fn Cures.cannot_help(edit self, layout: Layout, request: Request) -> Bool {
  proved require @are_right_for(request)

  claim @are_right_for(request) and result == layout.is_beyond_help(request)

  if not layout.content_fits() { return false }
  if @incurable is none { @incurable = find_incurable(request) }
  @incurable is some(names)
    and layout.bars.all(
      bar => not bar.is_squeezed() or (not bar.piece.is_optional and names.has(bar.piece.name))
    )
}

fn find_incurable(request: Request) -> Set<Text> {
  claim are_the_incurable(result, request)

  required = Request { ..request, ranked: request.ranked.filter(piece => not piece.is_optional) }
  var way = ways.best_way(required.ranked)
  var names = required.lay_out(way).squeezed_names()
  proof the_incurable_are_squeezed(request, way)
  while not names.is_empty() {
    invariant is_way(way, required.ranked)
    invariant every name in names {
      every other: Way {
        if is_way(other, required.ranked) and (other == way or is_better(other, way)) {
          tried = required.lay_out(other)
          required.lay_out(other) returns _ and tried.squeezes(name)
        }
      }
    }

    invariant every name: Text {
      if is_incurable(name, request) { names.has(name) }
    }

    way = ways.next_way(way, required.ranked) else break
    names = names.intersection(required.lay_out(way).squeezed_names())
    proof the_incurable_are_squeezed(request, way)
  }

  names
}

fn Layout.squeezed_names(self) -> Set<Text> {
  claim every name in result { @squeezes(name) }
  claim every bar in @bars {
    if bar.is_squeezed() { result.has(bar.piece.name) }
  }

  var names = Set<Text>()
  for bar in @bars {
    if bar.is_squeezed() { names.add(bar.piece.name) }
  }

  names
}

// Its content fits, and each squeezed bar is a required one that nothing can cure.
spec fn Layout.is_beyond_help(self, request: Request) -> Bool {
  opaque

  @content_fits() and every bar in @bars {
    if bar.is_squeezed() {
      not bar.piece.is_optional and is_incurable(bar.piece.name, request)
    }
  }
}

// It's a squeezed bar in every way of arranging just the required pieces.
spec fn is_incurable(name: Str, request: Request) -> Bool {
  opaque

  required = request.required_only()
  every way: Way {
    if is_way(way, required.ranked) and required.lay_out(way) returns layout {
      layout.squeezes(name)
    }
  }
}

spec fn Request.required_only(self) -> Request {
  Request {
    window: @window,
    ranked: @ranked.filter(piece => not piece.is_optional),
    minimum: @minimum,
  }
}

spec fn Layout.squeezes(self, name: Str) -> Bool {
  any bar in @bars { bar.piece.name == name and bar.is_squeezed() }
}

// Checks which way is chosen, in generated scenes. A slow model lists every way, and lays each out
// by declaring just the shown pieces, as required ones with no fallbacks.

import edgebars { Layout, Minimum, Piece, Window, arrange }
import ./helpers { all_required, rects, squeezed }
import ./scenes { Scene, pixels, with_some_pixels }

// `forms` is highest piece first.
data Way { forms: List<Size>, layout: Layout }

// It's after every form.
const hidden_form = 9999

fn way_of(window: Window, ranked: [Piece], minimum: Minimum, forms: [Size]) -> Way {
  var shown = List<Piece>()
  for at, piece in ranked {
    if forms[at] == hidden_form { continue }
    var plain = Piece { ..piece, is_optional: false, fallbacks: [] }
    if piece.fallbacks.get(forms[at] - 1) is some(fallback) {
      if fallback.edge is some(edge) { plain.edge = edge }
      if fallback.thickness is some(thickness) { plain.thickness = thickness }
      if fallback.length is some(:pixels(length)) { plain.length = length }
      if fallback.length is some(:whole_edge) { plain.length = none }
      if fallback.mode is some(mode) { plain.mode = mode }
      if fallback.ignores is some(ignores) { plain.ignores = ignores }
    }

    shown.push(plain)
  }

  Way { forms, layout: arrange(window, shown, minimum) }
}

fn ways_best_first(window: Window, ranked: [Piece], minimum: Minimum) -> List<Way> {
  var ways: List<List<Size>> = [[]]
  for piece in ranked {
    var longer = List<List<Size>>()
    for way in ways {
      if piece.is_optional { longer.push(way + [hidden_form]) }
      if piece.is_optional and way.has(hidden_form) { continue }
      for form in 0..=piece.fallbacks.size { longer.push(way + [form]) }
    }

    ways = longer
  }

  ways.sorted().map(forms => way_of(window, ranked, minimum, forms))
}

fn Way.content_is_large_enough(self) -> Bool {
  clear = @layout.content.clear
  not pixels(clear).is_empty()
    and clear.width() >= @layout.minimum.width
    and clear.height() >= @layout.minimum.height
}

fn Way.fits(self) -> Bool {
  @content_is_large_enough() and squeezed(@layout.bars).is_empty()
}

fn Way.pixels_of_minimum(self) -> Int {
  clear = @layout.content.clear
  pixels(clear).count(
    ((x, y)) => x - clear.left < max(@layout.minimum.width, 1)
      and y - clear.top < max(@layout.minimum.height, 1)
  )
}

fn the_models_way(window: Window, ranked: [Piece], minimum: Minimum) -> Way {
  ways = ways_best_first(window, ranked, minimum)
  bare = ways.filter(
    way => ranked.all(piece => not piece.is_optional or way.layout.find(piece.name) is none)
  )
  most = bare.map(way => way.pixels_of_minimum()).max()
  var chosen = ways.first_where(way => way.fits())
    else ways.first_where(
      way => way.content_is_large_enough()
        and squeezed(way.layout.bars)
          .all(name => bare.all(other => squeezed(other.layout.bars).has(name)))
    )
    else bare.first_where(way => way.pixels_of_minimum() == most)
    else panic("some way hides every optional piece")

  for at, piece in ranked {
    var forms = copy chosen.forms
    while squeezed(chosen.layout.overlays).has(piece.name) and forms[at] < piece.fallbacks.size {
      forms[at] += 1
      other = way_of(window, ranked, minimum, forms)
      if other.layout.overlays.any(one => one.piece.name == piece.name and not one.is_squeezed()) {
        chosen = other
      }
    }
  }

  chosen
}

pub fn expect_the_models_way(window: Window, pieces: [Piece], minimum: Minimum) {
  ranked = pieces.sorted_by(piece => -piece.priority)
  chosen = the_models_way(window, ranked, minimum)
  layout = arrange(window, pieces, minimum)
  expect ranked.map(piece => layout.find(piece.name)?.form else hidden_form) == chosen.forms
  expect layout.hidden
    == ranked.map(piece => piece.name).filter(name => chosen.layout.find(name) is none).reversed()
  expect all_required((layout.bars + layout.overlays).map(one => one.piece))
    == (chosen.layout.bars + chosen.layout.overlays).map(one => one.piece)
  expect rects(layout) == rects(chosen.layout)
  expect layout.is_cramped() == not chosen.fits()
}

test "pieces with no fallbacks are hidden as in the model's way" (scene: Scene) {
  pieces = scene.pieces().map(piece => Piece { ..piece, fallbacks: [] })
  expect_the_models_way(scene.window(), pieces, scene.minimum_size())
}

test "pieces take the forms that the model gives them" (scene: Scene) {
  expect_the_models_way(scene.window(), scene.pieces(), scene.minimum_size())
}

test "a roomy window hides, squeezes and changes nothing" (scene: Scene) {
  layout =
    arrange(Window { ..scene.window(), width: 200, height: 200 }, with_some_pixels(scene.pieces()))
  expect layout.hidden == []
  expect not (layout.bars + layout.overlays).any(one => one.is_squeezed() or one.form > 0)
}

import ./declarations { Fallback }

// Lists every way in order, with a dash for a hidden piece. A piece is given as its number of
// forms, and whether it's optional.
fn all_ways(shapes: [(Size, Bool)]) -> Text {
  ranked = shapes.map(((forms, is_optional)) => Piece {
    name: "",
    edge: :top,
    thickness: 1,
    is_optional,
    fallbacks: List.filled(forms - 1, Fallback {}),
  })

  var way = best_way(ranked), words = List<Text>()
  loop {
    words.push(way.map(form => form.map(number => "{number}") else "-").join(""))
    way = next_way(way, ranked) else return words.join(" ")
  }
}

test all_ways {
  []                                 => ""
  [(3, false)]                       => "0 1 2"
  [(1, true), (1, false), (1, true)] => "000 00- -0-"
  [(2, false), (2, true)]            => "00 01 0- 10 11 1-"
  [(2, true), (2, false)]            => "00 01 10 11 -0 -1"
  [(2, true), (2, true)]             => "00 01 0- 10 11 1- --"
  [(1, true), (2, false), (1, true)] => "000 00- 010 01- -0- -1-"
}

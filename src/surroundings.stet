// What stacking needs to know about a window, worked out once for all the pieces.

must only panic explicitly

import ./window as windows { Obstruction, Window, is_hinge }

pub type Surroundings {
  pub readonly window: read Window,
  // A piece's contents stay clear of these.
  pub readonly obstructions: List<Obstruction>,
  // Its frame grows for these.
  pub readonly deepening: List<Obstruction>,
}
  claim @window.obstructions() returns _ and @obstructions == @window.obstructions()
  claim @deepening == deepening(@obstructions)

pub fn Surroundings.new(window: Window) -> Surroundings {
  claim result.window == window

  obstructions = window.obstructions()
  Surroundings { window, deepening: obstructions.filter(one => not is_hinge(one)), obstructions }
}

// The obstructions that can deepen a frame. A hinge can't, since frames run across it.
pub spec fn deepening(obstructions: [Obstruction]) -> [Obstruction] {
  obstructions.filter(one => not is_hinge(one))
}

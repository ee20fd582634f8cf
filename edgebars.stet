// Arranges bars, drawers and overlays along a window's edges, and works out the padding that keeps
// a box clear of notches, rounded corners and the keyboard.

pub module

import ./src/area
import ./src/geometry
import ./src/window

pub type Length = geometry.Length
pub type Coordinate = geometry.Coordinate
pub type Edge = geometry.Edge
pub type Insets = geometry.Insets
pub type Rect = geometry.Rect

pub type Window = window.Window
pub type Notch = window.Notch
pub type Span = window.Span
pub type Radii = window.Radii
pub type Kind = window.Kind
pub type Obstruction = window.Obstruction

pub type Area = area.Area
pub type Ignored = area.Ignored

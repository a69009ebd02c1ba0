// The geometry of the curve's graph, in the units of its SVG.
import ./curve { Curve, Point }
import ./level { GraphLevel, db, floor, from_decibels, to_decibels, to_nearest_notch }
import ./recording { Mark, Recording }

const units_per_decibel = 4.0

pub const left = 40.0
pub const top = 10.0
pub const side = 320.0
pub const right: F64 = left + side
pub const bottom: F64 = top + side
pub const width: F64 = right + 10.0
pub const height: F64 = bottom + 34.0

pub data Spot { x: F64, y: F64 }

pub fn x_of(input: Int) -> F64 {
  right + units_per_decibel * to_decibels(input.clamp(floor, 0))
}

pub fn y_of(output: Int) -> F64 {
  top - units_per_decibel * to_decibels(output.clamp(floor, 0))
}

// The levels at a spot, or at the nearest place to it that's on the graph.
pub fn point_at(spot: Spot) -> Point {
  Point { input: level_at(spot.x - right), output: level_at(top - spot.y) }
}

fn level_at(units: F64) -> GraphLevel {
  to_nearest_notch(from_decibels(units / units_per_decibel)).clamp(floor, 0)
}

// How near the pointer has to be to take hold of something.
const reach = 16.0

pub fn point_near(curve: Curve, spot: Spot) -> Int? {
  distances =
    curve.points.map(point => (x_of(point.input) - spot.x).hypot(y_of(point.output) - spot.y))
  var nearest = 0
  for index, distance in distances {
    if distance < distances[nearest] { nearest = index }
  }

  if distances[nearest] <= reach { nearest } else { none }
}

pub fn is_near_line(curve: Curve, spot: Spot) -> Bool {
  input = point_at(spot).input
  (y_of(input + curve.gain_at(input)) - spot.y).abs() <= reach
}

pub fn line_of(curve: Curve) -> Text {
  curve.points.map(point => "{x_of(point.input)},{y_of(point.output)}").join(" ")
}

pub type Axis = input | output

const bin = 2 * db
const hill_height = 38.0

// A hill that stands on an axis, and is highest where most of one mark's levels are.
pub fn hill(recording: Recording, levels: [Int], mark: Mark, axis: Axis) -> Text {
  var counts = List.filled(-floor / bin + 1, 0)
  for at, reading in recording.readings {
    if reading.mark == mark {
      counts[(levels[at].clamp(floor, 0) - floor + bin / 2) / bin] += 1
    }
  }

  most = max(1, counts.max() else 0)
  var corners = [corner(axis, floor, 0.0)].list()
  for index, count in counts {
    corners.push(corner(axis, floor + index * bin, (hill_height * F64(count) / F64(most)).round()))
  }

  corners.push(corner(axis, 0, 0.0))
  corners.join(" ")
}

fn corner(axis: Axis, level: Int, rise: F64) -> Text {
  match axis {
    :input => "{x_of(level)},{bottom - rise}"
    :output => "{left + rise},{y_of(level)}"
  }
}

pub fn curve_of(decibels: [(Int, Int)]) -> Curve {
  points = decibels.map(((input, output)) => Point { input: input * db, output: output * db })
  Curve.through(points) else panic("those points aren't a curve")
}

fn bent() -> Curve { curve_of([(-80, -76), (-40, -30), (0, -20)]) }

test "the gain follows the lines between the points" {
  expect bent().gain_at(-40 * db) == 10 * db
  expect bent().gain_at(-60 * db) == 7 * db
  expect bent().gain_at(-20 * db) == -5 * db
  expect bent().gain_at(0) == -20 * db
  expect bent().gain_at(-110 * db) == 4 * db
}

test "points that go back, go down or stop short aren't a curve" {
  (start, end) = (Point { input: floor, output: floor }, Point { input: 0, output: -20 * db })
  expect Curve.through([start, end]) is not none
  expect Curve.through([]) is none and Curve.through([end, start]) is none
  expect Curve.through([start, Point { input: -db, output: -30 * db }, end]) is none
  expect Curve.through([start, Point { input: -10 * db, output: -10 * db }, end]) is none
  expect Curve.through([start, Point { input: -10 * db, output: -10 * db }]) is none
}

test "a point pushes the others up or down, and stops short of its neighbors" {
  var curve = bent()
  curve.move_point(1, 5 * db, -10 * db)
  expect curve == curve_of([(-80, -76), (-2, -10), (0, -10)])
  curve.move_point(2, -30 * db, -200 * db)
  expect curve == curve_of([(-80, -80), (-2, -80), (0, -80)])
}

test "a point is added on the line, where there's room" {
  var curve = bent()
  expect curve.add_point(-41 * db) is none and curve.add_point(0) is none
  expect curve.add_point(-20 * db) == 2
  expect curve == curve_of([(-80, -76), (-40, -30), (-20, -25), (0, -20)])
  for input in [-70, -60, -50, -30] { expect curve.add_point(input * db) is not none }
  expect curve.add_point(-10 * db) is none
}

test "only an inner point can be removed" {
  var curve = bent()
  for index in [0, 2, 3] { curve.remove_point(index) }
  expect curve == bent()
  curve.remove_point(1)
  expect curve == curve_of([(-80, -76), (0, -20)])
}

pub type Bend = add(GraphLevel) | move(u8, GraphLevel, GraphLevel) | remove(u8)

// Any curve that someone could make on the page.
pub fn curve_after(bends: [Bend]) -> Curve {
  var curve = Curve.straight()
  for bend in bends {
    match bend {
      :add(input) => _ = curve.add_point(input)
      :move(index, input, output) => curve.move_point(Int(index) % curve.points.size, input, output)
      :remove(index) => curve.remove_point(Int(index) % curve.points.size)
    }
  }

  curve
}

test "a louder steady sound never comes out quieter" (bends: List<Bend>, a: Level, b: Level) {
  curve = curve_after(bends)
  (soft, loud) = (min(a, b), max(a, b))
  expect soft + curve.gain_at(soft) <= loud + curve.gain_at(loud)
  for point in curve.points {
    expect point.input + curve.gain_at(point.input) == point.output
  }
}

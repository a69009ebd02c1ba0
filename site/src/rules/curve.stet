// The compressor's curve, which maps the loudness that comes in to the loudness that goes out.
import json { Json }
import ./level { GraphLevel, Level, db, floor, to_nearest_notch }

pub const max_points = 8

// A point can't be moved closer than this to its neighbor, or one would hide the other.
pub const spacing = 2 * db

pub data Point { input: GraphLevel, output: GraphLevel }

pub fn Point.gain(self) -> Int {
  claim @input + result == @output

  @output - @input
}

// Straight lines join the points, which go from one side of the graph to the other and never down.
pub type Curve { pub readonly points: List<Point> }
  claim 2 <= @points.size <= max_points
  claim @points[0].input == floor and @points[@points.size - 1].input == 0
  claim every i in 1..@points.size {
    @points[i - 1].input + spacing <= @points[i].input
      and @points[i - 1].output <= @points[i].output
  }

pub Curve is Json

fn is_curve(points: [Point]) -> Bool {
  2 <= points.size <= max_points
    and points[0].input == floor
    and points[points.size - 1].input == 0
    and every i in 1..points.size { is_in_order(points[i - 1], points[i]) }
}

fn is_in_order(left: Point, right: Point) -> Bool {
  left.input + spacing <= right.input and left.output <= right.output
}

pub fn Curve.through(take points: List<Point>) -> Curve? {
  if is_curve(points) { Curve { points } } else { none }
}

// The one-to-one curve, with points where someone is likely to want to bend it.
pub fn Curve.straight() -> Curve {
  claim result.is_straight()

  inputs: List<GraphLevel> = [floor, -60 * db, -40 * db, -20 * db, 0]
  Curve { points: inputs.map(input => Point { input, output: input }) }
}

pub fn Curve.is_straight(self) -> Bool {
  claim result == every point in @points { point.output == point.input }

  @points.all(point => point.output == point.input)
}

// How much louder the curve makes a steady sound at this level. A sound that's below the graph gets
// the same gain as one at its edge.
pub fn Curve.gain_at(self, input: Level) -> Int {
  claim if @is_straight() { result == 0 }
  claim input + result <= 0
  claim any point in @points { result <= point.gain() }
  claim if input <= floor { result == @points[0].output - floor }
  claim every i in 1..@points.size {
    if @points[i - 1].input <= input <= @points[i].input {
      is_on_line(@points[i - 1], @points[i], input, input + result)
    }
  }

  if input <= floor { return @points[0].gain() }
  var right = 1
  while @points[right].input < input { right += 1 }

  output_between(@points[right - 1], @points[right], input) - input
}

// The output is on the straight line between the two points, or less than a hundredth under it.
spec fn is_on_line(left: Point, right: Point, input: Int, output: Int) -> Bool {
  (run, rise) = (right.input - left.input, right.output - left.output)
  0 <= rise * (input - left.input) - run * (output - left.output) < run
}

// If no point is lowered by more than `drop`, nor is the line between them.
pub proof fn gain_drops_no_further(upper: Curve, lower: Curve, drop: Int, input: Level) {
  require lower.points.size == upper.points.size
  require every i, point in upper.points {
    lower.points[i].input == point.input and lower.points[i].output >= point.output - drop
  }

  claim lower.gain_at(input) >= upper.gain_at(input) - drop

  if input > floor and upper.points.find_where(point => point.input >= input) is some(i) {
    prove is_on_line(upper.points[i - 1], upper.points[i], input, input + upper.gain_at(input))
    prove is_on_line(lower.points[i - 1], lower.points[i], input, input + lower.gain_at(input))
  }
}

fn output_between(left: Point, right: Point, input: Int) -> Int {
  require left.input <= input <= right.input and is_in_order(left, right)
  claim is_on_line(left, right, input, result)
  claim left.output <= result <= right.output
  claim result - input <= max(left.gain(), right.gain())
  claim if left.output == left.input and right.output == right.input { result == input }

  left.output + (right.output - left.output) * (input - left.input) / (right.input - left.input)
}

// Moves a point as near as it may go. It stops short of its neighbors, the two at the ends only
// move up and down, and any other points that are in its way are pushed up or down with it.
pub fn Curve.move_point(edit self, index: Int, input: Int, output: Int) {
  require 0 <= index < @points.size
  claim @points.size == old @points.size
  claim @points[index].output == output.clamp(floor, 0)

  moved = Point { input: @nearest_free_input(index, input), output: output.clamp(floor, 0) }
  before = @points
  @points = List.filled_by(before.size, i => {
    point = before[i]
    if i < index {
      Point { ..point, output: min(point.output, moved.output) }
    } else if i > index {
      Point { ..point, output: max(point.output, moved.output) }
    } else {
      moved
    }
  })
}

fn Curve.nearest_free_input(self, index: Int, input: Int) -> GraphLevel {
  require 0 <= index < @points.size

  if not @is_inner(index) { return @points[index].input }
  input.clamp(@points[index - 1].input + spacing, @points[index + 1].input - spacing)
}

pub fn Curve.is_inner(self, index: Int) -> Bool { 0 < index < @points.size - 1 }

// Adds a point on the line, and returns its index, or none if there's no room for one there.
pub fn Curve.add_point(edit self, input: GraphLevel) -> Int? {
  claim if result is some(index) { @points[index].input == input } else { self == old self }

  index = try @points.find_where(point => point.input > input)
  if @points.size == max_points { return none }
  (left, right) = (@points[index - 1], @points[index])
  if input < left.input + spacing or input > right.input - spacing { return none }
  output = to_nearest_notch(output_between(left, right, input)).clamp(left.output, right.output)
  @points.insert(index, Point { input, output })
  index
}

// The middle of the widest space between two points, or none if no more can be added.
pub fn Curve.roomiest_input(self) -> GraphLevel? {
  if @points.size == max_points { return none }
  var widest = 0, middle = floor
  for i in 1..@points.size {
    width = @points[i].input - @points[i - 1].input
    if width > widest { (widest, middle) = (width, @points[i].input - width / 2) }
  }

  GraphLevel.of(to_nearest_notch(middle))
}

// The points at the two ends always stay.
pub fn Curve.remove_point(edit self, index: Int) {
  if @is_inner(index) { _ = @points.remove(index) }
}

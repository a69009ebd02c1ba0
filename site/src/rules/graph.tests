import ./recording { ana, pause, recording_of }

test "a spot stands for the levels that are drawn there" (point: Point) {
  snapped = Point { input: to_nearest_notch(point.input), output: to_nearest_notch(point.output) }
  expect point_at(Spot { x: x_of(point.input), y: y_of(point.output) }) == snapped
}

test "a hill is made of its own mark's levels" {
  recording = recording_of([(ana, -20, 4), (ana, -30, 2), (pause, -60, 9)])
  raised = hill(recording, recording.levels(), ana, :input)
    .split(' ')
    .filter(corner => not corner.ends_with(",330"))
  expect raised == ["240,311", "280,292"]
}

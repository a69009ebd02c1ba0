import ./recording { ana, ben, pause, recording_of }

test "an outline steps through the readings in view, and stays on the plot" {
  levels = [-1000, -2050, -2050, -11000, 900]
  expect outline(levels, Span { start: 0, end: 5 }) == "M0 10H1V20.5H3V80H4V-4H5"
  expect outline(levels, Span { start: 1, end: 3 }) == "M1 20.5H3"
}

test "an area has only its own mark's readings" {
  recording = recording_of([(pause, -60, 1), (ana, -20, 2), (ben, -30, 1)])
  span = Span { start: 0, end: 4 }
  expect area_of_mark(recording, [-5000, -1500, -1500, -2500], ana, span)
    == "M0 80H1V15H3V80H4V80H0Z"
}

test "a single loud reading shows in a long recording" {
  var levels = List.filled(9000, -6000)
  levels[4321] = -300
  span = Span { start: 0, end: 9000 }
  expect outline(levels, span) == "M0 60H4320V3H4330V60H9000"
  expect gain_area(List.filled(9000, -6000), levels, span) == "M0 0H4320V-57H4330V0H9000V0H0Z"
}

test "the ticks are at round times" {
  expect ticks(Span { start: 0, end: 2000 }, recording_of([]))
      .map(tick => (tick.label, tick.percent))
    == [("0:00", 0.0), ("0:05", 25.0), ("0:10", 50.0), ("0:15", 75.0)]
  expect ticks(Span { start: 3010, end: 3110 }, recording_of([], step: 20))
      .map(tick => (tick.label, tick.percent))
    == [("1:00.50", 15.0), ("1:01.00", 40.0), ("1:01.50", 65.0), ("1:02.00", 90.0)]
}

test "only what's over the base is in its area" {
  span = Span { start: 0, end: 3 }
  expect area_of_all([-900, -200, -600], span, base: -600) == "M0 6H1V2H2V6H3V6H0Z"
}

test "flags of one kind that would overlap share a pin, and those out of view have none" {
  flags = [(Fault.hiss, 10), (:hiss, 1200), (:hiss, 1205), (:peak, 1205), (:hiss, 1500)].map(
    ((fault, start)) => flag_on(fault, start, start + 5)
  )
  expect pins(flags, Span { start: 1000, end: 2000 }, 2000)
      .map(pin => (pin.flag.fault, pin.bar.left, pin.bar.right))
    == [(:hiss, 400, 410), (:peak, 410, 420), (:hiss, 1000, 1010)]
}

fn flag_on(fault: Fault, start: Size, end: Size) -> Flag {
  Flag { fault, stretch: recording.Stretch { start, end, mark: pause }, amount: 1 }
}

fn icons(flags: [Flag], end: Size, plot_pixels: Size) -> List<(Int, Int)> {
  pins(flags, Span { start: 0, end }, plot_pixels).map(pin => (pin.icon.left, pin.icon.right))
}

test "an icon is over the middle of what's in view of its flag, and is left out only for want of room" {
  flags = [flag_on(:peak, 10, 12), flag_on(:peak, 12, 14), flag_on(:peak, 14, 500)]
  expect icons(flags, 100, 900) == [(90, 108), (108, 126), (504, 522)]
  expect icons(flags, 100, 800) == [(79, 97), (447, 465)]
}

test "at the closest zoom, an icon shrinks to fit a narrow flag" {
  flags = [flag_on(:peak, 0, 1), flag_on(:peak, 1, 2), flag_on(:peak, 2, 4)]
  expect icons(flags, 20, 260) == [(0, 13), (13, 26), (30, 48)]
}

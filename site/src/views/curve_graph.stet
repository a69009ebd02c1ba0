// The graph on which the curve is bent, by the pointer or by the keys.
import ../player
import ../rules/curve { Curve, Point }
import ../rules/graph { Spot, bottom, left, right, side, top, x_of, y_of }
import ../rules/level { db, in_db, notch }
import ../studio
import ./drag { Drag }
import ./looks { class_of }

// Each move is made to the curve as it was when the drag began, so pushed points spring back.
data Grip { index: Int, curve: Curve, from: Spot }

pub view CurveGraph(selected: Int, on.select: Int) {
  var drag = Drag()
  var grip: Grip? = none

  fn take_point(event: PointerEvent) {
    // A second finger would take another point, or add one, so it's ignored.
    if @drag.is_under_way() { return }
    from = spot_of(event)
    var curve = studio.curve
    index = graph.point_near(curve, from) else add_point_near(edit curve, from) else return
    if not @drag.begin(event) { return }
    @grip = Grip { index, curve, from }
    on.select(index)
    studio.preview(it => it.settings.curve = curve)
    Window.focus("point-{index}")
  }

  fn move_point(event: PointerEvent) {
    if @drag.follows(event) and @grip is some(held) {
      studio.preview(it => it.settings.curve = dragged(held, spot_of(event)))
    }
  }

  <svg
    id="curve-graph"
    viewBox="0 0 {graph.width} {graph.height}"
    role="group"
    aria-label="The curve"
    on.mousedown.prevent={}
    on.pointerdown={take_point(event)}
    on.pointermove={move_point(event)}
    on.pointerup={if @drag.let_go(event) { studio.keep_draft() }}
    on.pointercancel={if @drag.let_go(event) { studio.drop_draft() }}
  >
    <Axes/>
    <Hills/>
    <polygon class="bend" points="{graph.line_of(studio.curve)} {right},{top} {left},{bottom}"/>
    <polyline class="curve" points={graph.line_of(studio.curve)}/>
    if player.cursor is some(at) { <Heard at={at}/> }
    for index, point in studio.curve.points key index {
      <Handle
        index={index}
        point={point}
        is_selected={index == selected}
        on.select={on.select(index)}
      />
    }
  </svg>
}

fn spot_of(event: PointerEvent) -> Spot {
  scale = graph.width / event.width
  Spot { x: event.x * scale, y: event.y * scale }
}

fn add_point_near(edit curve: Curve, spot: Spot) -> Int? {
  if not graph.is_near_line(curve, spot) { return none }
  curve.add_point(graph.point_at(spot).input)
}

// The point moves as far as the pointer has, so it doesn't jump when it's taken by its edge.
fn dragged(grip: Grip, to: Spot) -> Curve {
  var curve = grip.curve
  start = curve.points[grip.index]
  end = graph.point_at(Spot {
    x: x_of(start.input) + to.x - grip.from.x,
    y: y_of(start.output) + to.y - grip.from.y,
  })

  curve.move_point(grip.index, end.input, end.output)
  curve
}

view Handle(index: Int, point: Point, is_selected: Bool, on.select) {
  <g
    id="point-{index}"
    class="handle"
    class.selected={is_selected}
    transform="translate({x_of(point.input)} {y_of(point.output)})"
    tabindex="0"
    role="slider"
    aria-label="Point {index + 1}"
    aria-valuemin="-80"
    aria-valuemax="0"
    aria-valuenow={level.to_decibels(point.output)}
    aria-valuetext="{in_db(point.input)} in, {in_db(point.output)} out"
    on.focus={on.select()}
    on.keydown={press(event, index)}
  >
    <circle class="halo" r="14"/>
    <circle class="knob" r="6.5"/>
  </g>
}

fn press(event: KeyEvent, index: Int) {
  if event.ctrl or event.meta or event.alt { return }
  stride = if event.shift { 3 * db } else { notch }
  match event.key {
    "ArrowLeft" => nudge(index, -stride, 0)
    "ArrowRight" => nudge(index, stride, 0)
    "ArrowDown" => nudge(index, 0, -stride)
    "ArrowUp" => nudge(index, 0, stride)
    "Delete" | "Backspace" => studio.change_curve(it => it.remove_point(index))
    else => return
  }

  event.prevent_default()
}

fn nudge(index: Int, across: Int, up: Int) {
  point = studio.curve.points.get(index) else return
  studio.change_curve(it => it.move_point(index, point.input + across, point.output + up))
}

// Where the compressor is on the curve at one reading.
view Heard(at: Int) {
  heard = studio.heard.get(at) else return
  mark = studio.recording.readings[at].mark

  <circle
    class="heard {class_of(mark)}"
    cx={x_of(heard)}
    cy={y_of(heard + studio.curve.gain_at(heard))}
    r="8"
  />
}

view Axes() {
  <g aria-hidden="true">
    <rect class="screen" x={left} y={top} width={side} height={side} rx="4"/>
    for decibels in [0, 20, 40, 60, 80] {
      (x, y) = (x_of(-decibels * db), y_of(-decibels * db))
      label = if decibels == 0 { "0" } else { "−{decibels}" }
      <path class="grid" d="M{x} {top}V{bottom}M{left} {y}H{right}"/>
      <text x={x} y={bottom + 16.0} text-anchor="middle">{label}</text>
      <text x={left - 8.0} y={y + 3.5} text-anchor="end">{label}</text>
    }
    <path class="diagonal" d="M{left} {bottom}L{right} {top}"/>
    <text x={left + side / 2.0} y={bottom + 31.0} text-anchor="middle">"Coming in (dB)"</text>
    <text transform="translate(9 {top + side / 2.0}) rotate(-90)" text-anchor="middle">
      "Going out (dB)"
    </text>
    <text class="region" x={left + 54.0} y={top + 22.0}>"turned up"</text>
    <text class="region" x={right - 12.0} y={bottom - 54.0} text-anchor="end">"turned down"</text>
  </g>
}

// The hills along the bottom show where each voice comes in, and those up the side where it goes
// out.
view Hills() {
  for i, mark in studio.recording.marks() key i {
    <polygon
      class="hill coming-in {class_of(mark)}"
      points={graph.hill(studio.recording, studio.input, mark, :input)}
    />
    <polygon
      class="hill going-out {class_of(mark)}"
      points={graph.hill(studio.recording, studio.output, mark, :output)}
    />
  }
}

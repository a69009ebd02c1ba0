// The curve's graph, with the buttons and fields that go with it.
import icons { Icon }
import ../rules/curve { Curve }
import ../rules/level { from_decibels, to_decibels, to_nearest_notch }
import ../studio
import ./curve_graph { CurveGraph }

pub view CurvePanel() {
  var selected = 2

  // The point that was selected may have been removed since.
  live index = min(@selected, studio.curve.points.size - 1)

  fn add_point() {
    input = studio.curve.roomiest_input() else return
    studio.change_curve(it => _ = it.add_point(input))
    @selected = studio.curve.points.find_where(point => point.input == input) else return
  }

  <section id="curve" class="panel" aria-labelledby="curve-title">
    <header>
      <h2 id="curve-title">"The curve"</h2>
      <div class="tools">
        <button
          class="ghost small"
          disabled={studio.curve.roomiest_input() is none}
          on.click={add_point()}
        >
          <Icon name={icons.plus}/>"Add point"
        </button>
        <button
          class="ghost small"
          disabled={studio.curve.is_straight()}
          on.click={studio.change_curve(it => it = Curve.straight())}
        >
          <Icon name={icons.slash}/>"Straighten"
        </button>
      </div>
    </header>
    <CurveGraph selected={@index} on.select={@selected = value}/>
    <PointFields key={@index} index={@index}/>
    <p class="hint">
      "Drag a point, or the line itself. The hills show where each voice comes in and goes out."
    </p>
  </section>
}

view PointFields(index: Int) {
  fn move_to(input: Int, output: Int) {
    studio.change_curve(
      it => it.move_point(index, to_nearest_notch(input), to_nearest_notch(output))
    )
  }

  point = studio.curve.points.get(index) else return
  is_inner = studio.curve.is_inner(index)

  <div class="point-fields" role="group" aria-label="Selected point">
    <label class="inline">
      "In"
      <input
        type="number"
        step="0.5"
        disabled={not is_inner}
        value={to_decibels(point.input)}
        on.change={move_to(from_decibels(value), point.output)}
      />
    </label>
    <label class="inline">
      "Out"
      <input
        type="number"
        step="0.5"
        value={to_decibels(point.output)}
        on.change={move_to(point.input, from_decibels(value))}
      />
    </label>
    <output>"{level.signed_figure(point.gain())} dB"</output>
    <button
      class="ghost small icon"
      aria-label="Remove point"
      disabled={not is_inner}
      on.click={studio.change_curve(it => it.remove_point(index))}
    >
      <Icon name={icons.trash_2}/>
    </button>
  </div>
}

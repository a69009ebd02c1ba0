// Which part of the recording is in view, and which reading is being pointed at.
import widgets/range_slider { Range }
import ./rules/plot { Span }
import ./rules/recording { Stretch }
import ./studio

var range = whole_range()
var pointer: Int? = none

live count = studio.input.size
pub live span = Span.within(@count, @range.low, @range.high)
pub live is_zoomed = @span.size() < @count

pub live pointed_at: Int? = if @pointer is some(at) and @span.has(at) { at } else { none }

fn whole_range() -> Range { Range { low: 0, high: studio.input.size } }

task start_over {
  restart on studio.recording

  show_all()
}

pub fn show_all() { @range = whole_range() }

pub fn show(part: Span) { @range = Range { low: part.start, high: part.end } }

// Shows a word or a pause, with a second on each side of it.
pub fn show_around(stretch: Stretch) {
  margin = 1000 / studio.recording.step
  show(Span.within(@count, stretch.start - margin, stretch.end + margin))
}

pub fn point_at(at: Int?) { @pointer = at }

pub view ZoomSlider() {
  <range_slider.Slider
    aria-label="Part in view"
    low_label="Start of the view"
    high_label="End of the view"
    max={@count}
    value={edit @range}
  />
}

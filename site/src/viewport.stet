// Which part of the recording is in view, and which reading is being pointed at.
import browser
import widgets/range_slider { Range }
import ./rules/plot { nearest_view }
import ./rules/recording { second }
import ./rules/span { Span }
import ./studio

var range = whole_range()
var pointer: Int? = none

live count = studio.input.size
pub live span = nearest_view(@count, @range.low, @range.high)
pub live is_zoomed = @span.size() < @count

pub live pointed_at: Int? = if @pointer is some(at) and @span.has(at) { at } else { none }

fn whole_range() -> Range { Range { low: 0, high: studio.input.size } }

task start_over {
  restart on studio.recording

  show_all()
}

pub fn show_all() { @range = whole_range() }

pub fn show(part: Span) { @range = Range { low: part.start, high: part.end } }

// Shows these readings, with as many more as fit in a second on each side of them.
pub fn show_around(part: Span) {
  recording = studio.recording
  last_left_out = recording.position_at(recording.time_at(part.start) - second - 1)
  end = recording.position_at(recording.time_at(part.end) + second)
  show(nearest_view(@count, last_left_out + 1, end))
}

pub fn point_at(at: Int?) { @pointer = at }

pub view ZoomSlider() {
  live times = [@range.low, @range.high].map(at => studio.recording.time_of(at))

  // The widget takes no words for its values, so a screen reader would give positions.
  task speak_times {
    restart on @times

    await next_draw()
    for end, thumb in document.query_selector_all("#zoom-slider input[type=range]") {
      thumb.set_attribute("aria-valuetext", @times[end])
    }
  }

  <range_slider.Slider
    id="zoom-slider"
    aria-label="Part in view"
    low_label="Start of the view"
    high_label="End of the view"
    max={@count}
    value={edit @range}
  />
}

// The line across the timeline at one reading, with its figures, and the keys that move it.
import ../rules/level { figure, in_db }
import ../rules/plot { percent_along }
import ../rules/span { Span }
import ../studio
import ../viewport

pub view Cursor(at: Int, span: Span) {
  (moment, levels) = readout(at) else return
  percent = (percent_along(span, at) + percent_along(span, at + 1)) / 2.0

  <div class="cursor" class.flipped={percent > 60.0} style.left="{percent}%">
    <p class="readout"><span>"{moment} "</span>{levels}</p>
  </div>
}

// When a reading comes and whose it is, and then its level before and after, with any peak.
fn readout(at: Int) -> (Text, Text)? {
  reading = try studio.recording.readings.get(at)
  peak = if studio.recording.is_measured { ", peak {figure(studio.peaks[at])}" } else { "" }
  (
    "{studio.recording.time_of(at)} {studio.recording.name_of(reading.mark)}",
    "{figure(reading.level)} → {in_db(studio.output[at])}{peak}",
  )
}

// This lies over the plot, and does for the keyboard what pointing at the plot does.
pub view CursorKeys(span: Span) {
  live at = viewport.pointed_at else span.start

  fn press(event: KeyEvent) {
    if event.ctrl or event.meta or event.alt { return }
    stride = if event.shift { span.size().ceil_div(20) } else { 1 }
    next = match event.key {
      "ArrowLeft" | "ArrowDown" => @at - stride
      "ArrowRight" | "ArrowUp" => @at + stride
      "Home" => span.start
      "End" => span.end - 1
      else => return
    }

    viewport.point_at(next.clamp(span.start, span.end - 1))
    event.prevent_default()
  }

  <div
    class="cursor-keys"
    tabindex="0"
    role="slider"
    aria-label="Reading to inspect"
    aria-valuemin={span.start}
    aria-valuemax={span.end - 1}
    aria-valuenow={@at}
    aria-valuetext={readout(@at).map(((moment, levels)) => "{moment} {levels}")}
    on.focus={viewport.point_at(@at)}
    on.blur={viewport.point_at(none)}
    on.keydown={press(event)}
  ></div>
}

// A limit, as a line across the timeline that can be dragged up and down.
import page
import ../rules/level { figure }
import ../rules/limits { Limit }
import ../rules/plot
import ../studio
import ./drag { Drag }

// It has to be drawn in the element whose id is "levels", which it measures.
pub view LimitLine(limit: Limit) {
  var drag = Drag()
  live level = studio.limits.level_of(limit)

  fn take_limit(event: PointerEvent) {
    // A finger on the line itself is scrolling the page, so it has to take the label inside it.
    if event.touch and event.target_is_self { return }
    _ = @drag.begin(event)
  }

  fn move_limit(event: PointerEvent) {
    if not @drag.follows(event) { return }
    lane = page.rect("#levels") else return
    dragged_to = plot.level_at(100.0 * (event.client_y - lane.y) / lane.height)
    studio.preview(it => it.limits.set(limit, dragged_to))
  }

  // The keyboard has the fields beside the suggestions for this.
  <div
    class="limit {limit.name}"
    style.top="{plot.percent_down(@level)}%"
    on.pointerdown={take_limit(event)}
    on.pointermove={move_limit(event)}
    on.pointerup={if @drag.let_go(event) { studio.keep_draft() }}
    on.pointercancel={if @drag.let_go(event) { studio.drop_draft() }}
  >
    <span><small>"{limit.label} "</small>{figure(@level)}</span>
  </div>
}

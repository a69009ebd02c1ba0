// A limit, as a line across the timeline that can be dragged up and down.
import page
import ../rules/level { figure }
import ../rules/limits { Limit }
import ../rules/plot
import ../studio

// It has to be drawn in the element whose id is "levels", which it measures.
pub view LimitLine(limit: Limit) {
  var pointer: Int? = none
  live level = studio.limits.level_of(limit)

  fn take_hold(event: PointerEvent) {
    // A finger on the line is scrolling the page, so it has to take the label.
    if event.button != 0 or (event.touch and event.x < event.width) { return }
    @pointer = event.id
    studio.preview(_ => {})
  }

  fn drag(event: PointerEvent) {
    if @pointer != event.id or not studio.is_drafting { return }
    lane = page.rect("#levels") else return
    dragged_to = plot.level_at(100.0 * (event.client_y - lane.y) / lane.height)
    studio.preview(it => it.limits.set(limit, dragged_to))
  }

  fn let_go(event: PointerEvent, is_kept: Bool) {
    if @pointer != event.id { return }
    @pointer = none
    if is_kept { studio.keep_draft() } else { studio.drop_draft() }
  }

  // The keyboard has the fields beside the suggestions for this.
  <div
    class="limit {limit.name}"
    style.top="{plot.percent_down(@level)}%"
    on.pointerdown={take_hold(event)}
    on.pointermove={drag(event)}
    on.pointerup={let_go(event, true)}
    on.pointercancel={let_go(event, false)}
  >
    <span><small>"{limit.label} "</small>{figure(@level)}</span>
  </div>
}

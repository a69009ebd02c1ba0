// The plot of the recording before and after the compressor, with the gain below it.
import page
import ../player
import ../rules/captions { captions }
import ../rules/flags { Flag }
import ../rules/level { db, floor }
import ../rules/limits { Limit }
import ../rules/plot { nearest_view, percent_along, percent_down, y_of }
import ../rules/span { Span }
import ../studio
import ../viewport
import ./cursor { Cursor, CursorKeys }
import ./looks { FaultIcon, class_of }
import ./limit_line { LimitLine }
import ./transport { Transport }

const grid_decibels = [0, -20, -40, -60]

pub view Timeline() {
  <section id="timeline" class="panel" aria-labelledby="timeline-title">
    <header>
      <h2 id="timeline-title">"Before and after"</h2>
      <Legend/>
      <Transport/>
    </header>
    <div class="lanes">
      <Pins span={viewport.span}/>
      <Levels span={viewport.span}/>
      <Captions span={viewport.span}/>
      <Gain span={viewport.span}/>
      <Times span={viewport.span}/>
      <div class="zoom">
        <span class="scale" style.top="50%" aria-hidden="true">"Zoom"</span>
        <viewport.ZoomSlider/>
        <button class="link" disabled={not viewport.is_zoomed} on.click={viewport.show_all()}>
          "Show all"
        </button>
      </div>
    </div>
  </section>
}

view Legend() {
  <ul class="legend">
    <li><i class="dash"></i>"Before"</li>
    if studio.recording.is_measured { <li><i class="swatch peaks"></i>"Peaks"</li> }
    for i, mark in studio.recording.marks() key i {
      <li><i class="swatch {class_of(mark)}"></i>{studio.recording.name_of(mark)}</li>
    }
  </ul>
}

view Pins(span: Span) {
  var pixels: Size = 0

  task measure {
    await page.watch_rect(".pins", box => @pixels = Size((box?.width else 0.0).to_int_clamped()))
  }

  <div class="pins">
    for pin in plot.pins(studio.flags, span, @pixels)
        key (pin.flag.fault.name, pin.flag.stretch.start) {
      Flag { fault, stretch, .. } = pin.flag
      title = "{fault.label} at {studio.recording.time_of(stretch.start)}"

      // The keyboard reaches the flags through their table.
      <button
        class="pin plain {fault.name}"
        style.left="{pin.bar.left}px"
        style.width="{pin.bar.right - pin.bar.left}px"
        tabindex="-1"
        aria-label={title}
        data-tip={title}
        on.click={viewport.show_around(stretch.span())}
      >
        <span
          style.left="{pin.icon.left - pin.bar.left}px"
          style.width="{pin.icon.right - pin.icon.left}px"
        >
          <FaultIcon fault={fault}/>
        </span>
      </button>
    }
  </div>
}

// Where a drag of the plot began, and what was in view then.
data Grip { x: F64, span: Span }

view Levels(span: Span) {
  var grip: Grip? = none

  fn follow(event: PointerEvent) {
    readings_per_pixel = F64(viewport.span.size()) / event.width
    if @grip is some(held) {
      shift = ((held.x - event.x) * readings_per_pixel).round().to_int_clamped()
      viewport.show(nearest_view(studio.input.size, held.span.start + shift, held.span.end + shift))
    }

    viewport.point_at(viewport.span.start + (event.x * readings_per_pixel).to_int_clamped())
  }

  <div id="levels" class="lane levels" class.zoomed={viewport.is_zoomed}>
    for decibels in grid_decibels {
      <span class="scale" style.top="{percent_down(decibels * db)}%" aria-hidden="true">
        if decibels == 0 { "0 dB" } else { "−{-decibels}" }
      </span>
    }
    <svg
      viewBox="{span.start} {y_of(plot.top)} {span.size()} {y_of(floor) - y_of(plot.top)}"
      preserveAspectRatio="none"
      role="img"
      aria-label="Levels over time"
      on.pointerdown={if event.button == 0 { @grip = Grip { x: event.x, span } }}
      on.pointermove={follow(event)}
      on.pointerup={@grip = none}
      on.pointercancel={@grip = none}
      on.pointerleave={viewport.point_at(none)}
    >
      for decibels in grid_decibels {
        <path class="grid" d="M{span.start} {-decibels}H{span.end}"/>
      }
      if studio.recording.is_measured {
        <path class="peaks" d={plot.area_of_all(studio.peaks, span)}/>
      }
      for i, mark in studio.recording.marks() key i {
        <path
          class="after {class_of(mark)}"
          d={plot.area_of_mark(studio.recording, studio.output, mark, span)}
        />
      }
      <path
        class="excess noise"
        d={plot.area_of_mark(
          studio.recording,
          studio.output,
          :pause,
          span,
          base: studio.limits.noise,
        )}
      />
      <path
        class="excess ceiling"
        d={plot.area_of_all(studio.peaks, span, base: studio.limits.ceiling)}
      />
      <path class="before" d={plot.outline(studio.input, span)}/>
    </svg>
    for limit in Limit.all { <LimitLine limit={limit}/> }
    if player.cursor is some(at) { <Cursor at={at} span={span}/> }
    <CursorKeys span={span}/>
  </div>
}

view Gain(span: Span) {
  <div class="lane gain">
    <span class="scale" style.top="12%" aria-hidden="true">"+20"</span>
    <span class="scale" style.top="50%" aria-hidden="true">"Gain"</span>
    <span class="scale" style.top="88%" aria-hidden="true">"−20"</span>
    <svg
      viewBox="{span.start} -26 {span.size()} 52"
      preserveAspectRatio="none"
      role="img"
      aria-label="Gain over time"
    >
      <path class="grid" d="M{span.start} 0H{span.end}"/>
      <path class="applied" d={plot.gain_area(studio.input, studio.output, span)}/>
    </svg>
  </div>
}

view Captions(span: Span) {
  <div class="captions">
    for caption in captions(studio.recording, span) {
      left = percent_along(span, caption.start)
      <span
        class="caption {class_of(caption.mark)}"
        style.left="{left}%"
        style.width="{percent_along(span, caption.end) - left}%"
      >
        {caption.text}
      </span>
    }
  </div>
}

view Times(span: Span) {
  <div class="times" aria-hidden="true">
    for tick in plot.ticks(span, studio.recording) {
      <span class.minor={tick.is_minor} style.left="{tick.percent}%">{tick.label}</span>
    }
  </div>
}

// The plot of the recording before and after the compressor, with the gain below it.
import ../rules/level { db, floor }
import ../rules/measure { Limit }
import ../rules/plot { Span, percent_down, y_of }
import ../studio
import ./looks { FaultIcon, class_of }
import ./limit_line { LimitLine }

const grid_decibels = [0, -20, -40, -60]

pub view Timeline() {
  live span = Span { start: 0, end: studio.input.size }

  <section class="panel" aria-labelledby="timeline-title">
    <header>
      <h2 id="timeline-title">"Before and after"</h2>
      <Legend/>
    </header>
    <div class="lanes">
      <Pins span={@span}/>
      <Levels span={@span}/>
      <Gain span={@span}/>
      <div class="times" aria-hidden="true">
        for tick in plot.ticks(@span, studio.recording.step) {
          <span style.left="{tick.percent}%">{tick.label}</span>
        }
      </div>
    </div>
  </section>
}

view Legend() {
  <ul class="legend">
    <li><i class="dash"></i>"Before"</li>
    for i, mark in studio.recording.marks() key i {
      <li><i class="swatch {class_of(mark)}"></i>{studio.recording.name_of(mark)}</li>
    }
  </ul>
}

view Pins(span: Span) {
  <div class="pins">
    for pin in plot.pins(studio.flags, span) key (pin.flag.fault.name, pin.flag.stretch.start) {
      <span class="pin {pin.flag.fault.name}" style.left="{pin.left}%" style.width="{pin.width}%">
        <FaultIcon fault={pin.flag.fault}/>
      </span>
    }
  </div>
}

view Levels(span: Span) {
  <div id="levels" class="lane levels">
    for decibels in grid_decibels {
      <span class="scale" style.top="{percent_down(decibels * db)}%" aria-hidden="true">
        if decibels == 0 { "0 dB" } else { "−{-decibels}" }
      </span>
    }
    <svg
      viewBox="{span.start} {y_of(plot.top)} {span.size()} {y_of(floor) - y_of(plot.top)}"
      preserveAspectRatio="none"
      role="img"
      aria-label="Levels over time"
    >
      for decibels in grid_decibels {
        <path class="grid" d="M{span.start} {-decibels}H{span.end}"/>
      }
      for i, mark in studio.recording.marks() key i {
        <path
          class="after {class_of(mark)}"
          d={plot.area(studio.recording, studio.output, mark, span)}
        />
      }
      <path
        class="excess noise"
        d={plot.area(studio.recording, studio.output, :pause, span, base: studio.limits.noise)}
      />
      <path class="excess ceiling" d={plot.area_over(studio.limits.ceiling, studio.output, span)}/>
      <path class="before" d={plot.outline(studio.input, span)}/>
    </svg>
    for limit in Limit.all { <LimitLine limit={limit}/> }
  </div>
}

view Gain(span: Span) {
  <div class="lane gain">
    <span class="scale" style.top="12%" aria-hidden="true">"+20"</span>
    <span class="scale" style.top="50%" aria-hidden="true">"Gain"</span>
    <span class="scale" style.top="88%" aria-hidden="true">"−20"</span>
    <svg
      viewBox="{span.start} -26 {span.size()} 52"
      preserveAspectRatio="none"
      role="img"
      aria-label="Gain over time"
    >
      <path class="grid" d="M{span.start} 0H{span.end}"/>
      <path class="applied" d={plot.gain_area(studio.input, studio.output, span)}/>
    </svg>
  </div>
}

// The figures that say whether the settings are working.
import ../rules/flags { Fault, count_of }
import ../rules/level { excess_in_db, in_db }
import ../studio

pub view Scoreboard() {
  <dl class="scores">
    <Gap/>
    <AgainstLimit
      fault={:peak}
      title="Highest peak"
      level={studio.after.peak}
      limit={studio.limits.ceiling}
      name="ceiling"
    />
    <AgainstLimit
      fault={:hiss}
      title="Loudest hiss"
      level={studio.after.pauses?.peak}
      limit={studio.limits.noise}
      name="noise limit"
    />
    <Swallowed/>
  </dl>
}

view Gap() {
  <div id="gap">
    <dt>"Gap between speakers"</dt>
    if studio.before.gap is some(before) and studio.after.gap is some(after) {
      <dd class="figure">{in_db(after)}</dd>
      <dd>"was {in_db(before)}"</dd>
    } else {
      <dd class="figure">"None"</dd>
      <dd>"it takes two speakers"</dd>
    }
  </div>
}

view AgainstLimit(fault: Fault, title: Str, level: Int?, limit: Int, name: Str) {
  <div id={fault.name} class={fault.name} class.faulty={(level else limit) > limit}>
    <dt>{title}</dt>
    if level is some(loudest) {
      <dd class="figure">{in_db(loudest)}</dd>
      <dd>
        if loudest > limit {
          "{excess_in_db(loudest - limit)} over your {name}"
        } else {
          "within your {name}"
        }
      </dd>
    } else {
      <dd class="figure">"None"</dd>
      <dd>"there are no pauses"</dd>
    }
  </div>
}

view Swallowed() {
  live count = count_of(studio.flags, :swallowed)

  <div id="swallowed" class="swallowed" class.faulty={@count > 0}>
    <dt>"Swallowed beginnings"</dt>
    <dd class="figure">{@count.with_commas()}</dd>
    <dd>"in {studio.word_count.with_noun("word", "words")}"</dd>
  </div>
}

// Each speaker's levels, and those of the pauses, before and after.
import fields
import extra/data_table { column }
import ../rules/figures { loudness_of }
import ../rules/level { figure, signed_figure }
import ../studio
import ./looks { class_of }

// `position` is the row's place among the recording's marks. A silent speaker has no figures.
data Row { position: Int, name: Text, before: Int?, after: Int?, change: Int? }

Row is fields.Fields

fn rows() -> List<Row> {
  var found = List<Row>()
  for position, mark in studio.recording.marks() {
    if not studio.recording.has_mark(mark) { continue }
    before = loudness_of(studio.recording, studio.input, mark)?.average
    after = loudness_of(studio.recording, studio.output, mark)?.average
    change: Int? = if before is some(from) and after is some(to) { to - from } else { none }
    found.push(Row { position, name: studio.recording.name_of(mark), before, after, change })
  }

  found
}

fn average_text(average: Int?) -> Text {
  if average is some(level) { figure(level) } else { "silent" }
}

pub view SpeakerTable() {
  live columns = [
    column("name", "Who"),
    column("before", "Before", numeric: true),
    column("after", "After", numeric: true),
    column("change", "Change", numeric: true),
  ]
  live table = data_table.table(rows(), row => "{row.position}", @columns)

  <section id="speakers" class="panel" aria-labelledby="speakers-title">
    <header><h2 id="speakers-title">"Average levels"</h2><p class="hint">"in dB"</p></header>
    <data_table.Table table={@table} label="Average levels" cards={false}>
      view cell(row, field) {
        match field {
          "name" => {
            mark = studio.recording.marks().get(row.position) else return
            <span class="tagged"><i class="swatch {class_of(mark)}"></i>{row.name}</span>
          }
          "before" => "{average_text(row.before)}"
          "after" => "{average_text(row.after)}"
          else => if row.change is some(change) { "{signed_figure(change)}" }
        }
      }
    </data_table.Table>
  </section>
}

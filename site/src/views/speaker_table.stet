// Each speaker's levels, and those of the pauses, before and after.
import fields
import extra/data_table { column }
import ../rules/level { figure, signed_figure }
import ../rules/measure { loudness_of }
import ../studio
import ./looks { class_of }

// `position` is the row's place among the recording's marks.
data Row { position: Int, name: Text, before: Int, after: Int, change: Int }

Row is fields.Fields

fn rows() -> List<Row> {
  var found = List<Row>()
  for position, mark in studio.recording.marks() {
    before = loudness_of(studio.recording, studio.input, mark) else continue
    after = loudness_of(studio.recording, studio.output, mark) else continue
    found.push(Row {
      position,
      name: studio.recording.name_of(mark),
      before: before.average,
      after: after.average,
      change: after.average - before.average,
    })
  }

  found
}

pub view SpeakerTable() {
  live columns = [
    column("name", "Who"),
    column("before", "Before", numeric: true),
    column("after", "After", numeric: true),
    column("change", "Change", numeric: true),
  ]
  live table = data_table.table(rows(), row => "{row.position}", @columns)

  <section id="speakers" class="panel" aria-labelledby="speakers-title">
    <header><h2 id="speakers-title">"Average levels"</h2><p class="hint">"in dB"</p></header>
    <data_table.Table table={@table} label="Average levels" cards={false}>
      view cell(row, field) {
        match field {
          "name" => {
            mark = studio.recording.marks().get(row.position) else return
            <span class="tagged"><i class="swatch {class_of(mark)}"></i>{row.name}</span>
          }
          "before" => "{figure(row.before)}"
          "after" => "{figure(row.after)}"
          else => "{signed_figure(row.change)}"
        }
      }
    </data_table.Table>
  </section>
}

// Every flag, with what went wrong there and a way to see it.
import fields
import extra/data_table { column }
import ../rules/flags { Fault, Flag, count_of }
import ../rules/level { excess_in_db, in_db }
import ../studio
import ../viewport
import ./looks { FaultIcon }

// `index` is the row's place among the flags.
data Row { index: Int, time: Text, fault: Fault, description: Text }

Row is fields.Fields

fn rows() -> List<Row> {
  List.filled_by(studio.flags.size, index => {
    flag = studio.flags[index]
    time = studio.recording.time_of(flag.stretch.start)
    Row { index, time, fault: flag.fault, description: description(flag) }
  })
}

fn description(flag: Flag) -> Text {
  name = studio.recording.name_of(flag.stretch.mark)
  word = match studio.recording.words.get(flag.stretch.start) {
    some(said) => "{name}'s “{said}”"
    none => if flag.stretch.mark == :pause { "A pause" } else { "A word from {name}" }
  }

  match flag.fault {
    :swallowed => "{word} begins {in_db(flag.amount)} too quietly"
    :hiss => "{word} goes {excess_in_db(flag.amount)} over your noise limit"
    :peak => "{word} goes {excess_in_db(flag.amount)} over your ceiling"
  }
}

table remedy(fault: Fault) -> Str {
  :swallowed => "After a loud word, let go sooner. After a pause, react sooner, or raise the curve above the gray hill."
  :hiss      => "Lower the curve where it's furthest above the dashed line, between the gray hill and the voices."
  :peak      => "Lower the right end of the curve, or react sooner."
}

fn show(index: Int) {
  flag = studio.flags.get(index) else return
  viewport.show_around(flag.stretch.span())
  Window.scroll_into_view("timeline")
}

pub view FlagTable() {
  live columns = [
    column("time", "Time", sortable: false, width: 100),
    column("fault", "Flag", width: 220),
    column("description", "What happens", sortable: false),
  ]
  live table = data_table.table(rows(), row => "{row.index}", @columns, is_paged: false)

  <section id="flags" class="panel" aria-labelledby="flags-title">
    <header>
      <h2 id="flags-title">"Flags"</h2>
      if not studio.flags.is_empty() {
        <p class="hint">"{studio.flags.size.with_commas()} to check"</p>
      }
    </header>
    if studio.flags.is_empty() {
      <p class="muted">"No word is swallowed, and nothing goes over your limits."</p>
    } else {
      <data_table.Table table={@table} label="Flags" style.max-height="22.5rem">
        view cell(row, field) {
          match field {
            "time" => <button class="link" aria-label="Show {row.time}" on.click={show(row.index)}>
              {row.time}
            </button>
            "fault" => <span class="tagged {row.fault.name}">
              <FaultIcon fault={row.fault}/>{row.fault.label}
            </span>
            else => "{row.description}"
          }
        }
      </data_table.Table>
    }
    for fault in Fault.all {
      if count_of(studio.flags, fault) > 0 {
        <p class="hint tagged remedy {fault.name}"><FaultIcon fault={fault}/>{remedy(fault)}</p>
      }
    }
  </section>
}

// The parts that the dialogs for a paste and for a sound file are both built from.
import widgets/dialog
import ../rules/figures { loudness_of }
import ../rules/level { Level, from_decibels, silence, to_decibels }
import ../rules/quiet_speech { average_over, possible_hiss }
import ../rules/recording { Recording }
import ./looks { class_of }

// Both dialogs can be open at once, so each gives its title an id of its own.
pub view ReadingsDialog(title: Str, title_id: Literal, children: view(), on.submit, on.escape) {
  <dialog.AlertDialog class="dark" aria-labelledby={title_id} on.close={on.escape()}>
    <form on.submit={on.submit()}>
      <h2 id={title_id}>{title}</h2>
      children()
    </form>
  </dialog.AlertDialog>
}

// What the page makes of the readings, which a screen reader says whenever it changes.
pub view Verdict(children: view()) {
  <div role="status" class="verdict">children()</div>
}

pub view Contents(recording: Recording, is_guessed: Bool) {
  live count = recording.readings.size

  <p>"{@count.with_noun("reading", "readings")}, lasting {recording.time_of(@count)}"</p>
  <ul>
    for i, mark in recording.marks() key i {
      if not recording.has_mark(mark) { continue }
      <li>
        <i class="swatch {class_of(mark)}"></i>
        match loudness_of(recording, recording.levels(), mark) {
          some(loudness) => "{recording.name_of(mark)} at {level.in_db(loudness.average)}"
          none => "{recording.name_of(mark)} is silent"
        }
      </li>
    }
  </ul>
  if is_guessed and possible_hiss(recording) is some(run) {
    <div class="alert warning">
      "From {recording.time_of(run.start)}, what counts as speech is very quiet, "
      "at {level.in_db(average_over(recording, run))} on average. "
      "This may be hiss, which your noise limit won't cover unless you raise the threshold."
    </div>
  }
}

// It reports each key, since Enter would accept the readings before any warning was seen.
pub view ThresholdField(threshold: Level, on.choose: Level) {
  // The field has a number of its own, which may be out of range or finer than a level. Putting the
  // threshold back in it at each key would change what she's in the middle of typing.
  var typed = to_decibels(threshold)

  task show_a_new_guess {
    restart on threshold

    if nearest_level(@typed) != threshold { @typed = to_decibels(threshold) }
  }

  <label class="inline">
    "Count as a pause below (dB)"
    <input
      type="number"
      step="any"
      value={edit @typed}
      on.input={on.choose(nearest_level(@typed))}
      on.change={@typed = to_decibels(nearest_level(@typed))}
    />
  </label>
}

fn nearest_level(decibels: F64) -> Level { from_decibels(decibels).clamp(silence, 0) }

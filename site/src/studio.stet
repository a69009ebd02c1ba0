// The recording and the settings that are on the page, and all that follows from them.
import storage
import extra/undo { History }
import ./rules/catching { catch_peaks, tally }
import ./rules/compressor
import ./rules/curve { Curve }
import ./rules/figures { summarize }
import ./rules/flags { find_flags }
import ./rules/setup { Setup, first_guess }
import ./rules/suggest { suggest }
import ./source

live kept = storage.slot("setup", first_guess(), on.outside_change: yield_to_other_tab())
var history = History<Setup>.new()

// While something is being dragged, the page shows this in place of what's kept.
var draft: Setup? = none

pub live is_drafting = @draft is not none
pub live current = @draft else @kept.value
pub live can_undo = @history.can_undo()
pub live can_redo = @history.can_redo()

pub live recording = source.recording
pub live curve = @current.settings.curve
pub live timing = @current.settings.timing
pub live limits = @current.limits
pub live settings = @current.settings
pub live catches_peaks = @current.catches_peaks

pub live input = @recording.levels()
live compressed = compressor.process(@recording, @settings)
pub live output = catch_peaks(@recording, @compressed, @current)
pub live caught = tally(@compressed, @output)
pub live gains = compressor.gains_of(@recording, @output)
pub live peaks = @recording.peaks(@output)
pub live heard = compressor.follow(@recording, @timing)
pub live before = summarize(@recording, @input)
pub live after = summarize(@recording, @output)
pub live flags = find_flags(@recording, @curve, @compressed, @output, @limits)
pub live word_count = @recording.stretches().count(stretch => stretch.mark != :pause)
pub live suggestions = suggest(@recording, @limits)

// A drag has a draft from the moment that it begins, so that it can be abandoned before it moves.
pub fn begin_draft() { @draft = @current }

pub fn preview(make_change: fn(edit Setup)) {
  var next = @current
  make_change(edit next)
  @draft = next
}

// A whole drag is one step for Undo.
pub fn keep_draft() {
  next = @draft.take() else return
  if next == @kept.value { return }
  @history.record(@kept.value)
  @kept.set(next)
}

pub fn drop_draft() { @draft = none }

pub fn change(make_change: fn(edit Setup)) {
  preview(make_change)
  keep_draft()
}

pub fn change_curve(make_change: fn(edit Curve)) {
  change(it => make_change(edit it.settings.curve))
}

// Undo, or the end of a drag, would otherwise erase what was done there.
fn yield_to_other_tab() {
  @history.clear()
  drop_draft()
}

pub fn undo() {
  drop_draft()
  var setup = copy @kept.value
  if @history.undo(edit setup) { @kept.set(setup) }
}

pub fn redo() {
  drop_draft()
  var setup = copy @kept.value
  if @history.redo(edit setup) { @kept.set(setup) }
}

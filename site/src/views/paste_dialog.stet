// The dialog in which the host pastes her own readings, and sees how they'll be understood.
import icons { Icon }
import router
import uploads
import widgets/dialog
import ../rules/paste { Parsed, Paste }
import ../rules/recording { Step }
import ../source
import ./readings_dialog { Contents, ReadingsDialog, ThresholdField, Verdict }

const example = "-21.5 Maya\n-19.0 Maya\n-63.2 pause\n-36.4 Theo"
const sound_hint = "For a WAV file, close this and choose “Open sound”."
const discard_question = "Discard these readings?"

// The most readings that can be used take far less room than this.
const max_file_bytes = 4_000_000

type Attempt = blank | refused(Text) | understood(Parsed)

fn attempt_at(paste: Paste) -> Attempt {
  if paste.text.is_blank() { return :blank }
  :understood(paste.parse() catch problem { return :refused(problem.message) })
}

// The dialog starts from her last paste, or from a blank one.
live earlier = source.pasted else Paste {}

pub view PasteDialog(on.close) {
  var text = @earlier.text
  var step: Step? = @earlier.step
  var pause_below = @earlier.pause_below
  var file_problem = ""

  live paste = Paste { text: @text, step: @step else @earlier.step, pause_below: @pause_below }
  live attempt = attempt_at(@paste)
  live has_new_text = not @text.is_blank() and @text != @earlier.text

  task guard_new_text {
    run while @has_new_text

    await router.ask_before_leaving(discard_question)
  }

  // Escape is easily pressed by mistake, and marking the speakers may have taken a long time.
  action escape() {
    skip if running

    if @has_new_text {
      is_sure = await dialog.confirm(
        discard_question,
        accept: "Discard",
        decline: "Keep editing",
        is_destructive: true,
      )
      if not is_sure { return }
    }

    await on.close()
  }

  // A threshold that suited the last readings may not suit these.
  fn start_afresh() {
    @pause_below = none
    @file_problem = ""
  }

  action open_file(file: File) {
    restart if running

    if Files.size(file) > max_file_bytes {
      @file_problem = "That file is too large to be a list of levels. {sound_hint}"
    } else if await Files.read_text(file) is some(contents) {
      @text = contents
      start_afresh()
    } else {
      @file_problem = "That isn't a text file. {sound_hint}"
    }
  }

  fn submit() {
    if @attempt is not :understood(_) { return }
    source.use_paste(@paste)
    on.close()
  }

  <ReadingsDialog
    title="Paste level readings"
    title_id="paste-title"
    on.submit={submit()}
    on.escape={escape()}
  >
    <p class="hint">
      "Give each level in dBFS, followed by who's speaking or “pause”. A line may begin with its "
      "time in seconds. Bare levels work too, and the page then guesses the rest. Nothing leaves your browser."
    </p>
    <uploads.DropZone on.files={open_file(value.first() else return)}>
      <textarea
        aria-label="Readings"
        autofocus
        spellcheck="false"
        placeholder={example}
        value={edit @text}
        on.input={start_afresh()}
      ></textarea>
    </uploads.DropZone>
    <Verdict>
      if not @file_problem.is_empty() { <p class="danger">{@file_problem}</p> }
      match @attempt {
        :blank => {}
        :refused(message) => <p class="danger">{message}</p>
        :understood(parsed) => <Contents
          recording={parsed.recording}
          is_guessed={parsed.guessed_below is not none}
        />
      }
    </Verdict>
    if @attempt is :understood(parsed) {
      if not parsed.has_times {
        <label class="inline">
          "Milliseconds between readings" <input inputmode="numeric" required value={edit @step}/>
        </label>
      }
      if parsed.guessed_below is some(below) {
        <ThresholdField threshold={below} on.choose={@pause_below = value}/>
      }
    }
    <footer>
      <uploads.FileButton
        class="ghost"
        multiple={false}
        on.files={open_file(value.first() else return)}
      >
        <Icon name={icons.folder_open}/>"Open a file"
      </uploads.FileButton>
      <button type="button" on.click={on.close()}>"Cancel"</button>
      <button class="primary" disabled={@attempt is not :understood(_)}>"Use readings"</button>
    </footer>
  </ReadingsDialog>
}

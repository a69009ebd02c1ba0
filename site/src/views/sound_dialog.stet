// The dialog that measures a sound file, and shows how it will be understood.
import ../rules/episode { Marked }
import ../rules/level { Level }
import ../rules/wav { Refusal, accepted }
import ../sound_file { FileProblem, NoWorker, Sound }
import ../source
import ./readings_dialog { Contents, ReadingsDialog, ThresholdField, Verdict }

type Stage = closed | measuring(share: F64) | refused(reason: Text) | measured(Sound)

var stage = Stage.closed
var name = ""
var pause_below: Level = 0

pub action open(files: List<File>) {
  restart if running

  file = files.first() else return
  @name = Files.name(file)
  @stage = :measuring(0.0)
  sound = await sound_file.measure(file, share => @stage = :measuring(share)) catch problem {
    @stage = :refused(match problem {
      Refusal(refusal) => "{refusal.reason} {accepted}"
      FileProblem(_) => "It couldn't be read. {accepted}"
      NoWorker(_) => sound_file.no_worker_message
    })

    return
  }

  @pause_below = sound.episode.first_threshold(source.marked)
  @stage = :measured(sound)
}

fn close() {
  open.stop()
  @stage = :closed
}

fn accept() {
  if @stage is :measured(sound) { source.use_sound(sound, @pause_below) }
  close()
}

pub view SoundDialog() {
  if @stage is :closed { return }

  <ReadingsDialog
    title="Open {@name}"
    title_id="sound-title"
    on.submit={accept()}
    on.escape={close()}
  >
    <Verdict>
      match @stage {
        :closed => {}
        :measuring(share) => <label>"Measuring" <progress value={share}></progress></label>
        :refused(reason) => <p class="danger">{reason}</p>
        :measured(sound) => <Contents
          recording={Marked { episode: sound.episode, pause_below: @pause_below }.recording()}
          is_guessed={true}
        />
      }
    </Verdict>
    if @stage is :measured(_) {
      <ThresholdField threshold={@pause_below} on.choose={@pause_below = value}/>
      <p class="hint">
        if source.has_own_readings { "These will replace your earlier readings. " }
        "Nothing leaves your browser."
      </p>
    }
    <footer>
      <button type="button" on.click={close()}>"Cancel"</button>
      <button class="primary" disabled={@stage is not :measured(_)}>"Use readings"</button>
    </footer>
  </ReadingsDialog>
}

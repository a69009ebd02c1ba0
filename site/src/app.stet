import widgets/toasts { ToastList }
import widgets/tooltips { Tooltips }
import ./keys
import ./synth { Loudspeaker, WebAudio }
import ./views/curve_panel { CurvePanel }
import ./views/flag_table { FlagTable }
import ./views/masthead { Masthead }
import ./views/scoreboard { Scoreboard }
import ./views/speaker_table { SpeakerTable }
import ./views/suggestions { Suggestions }
import ./views/takeaway { Takeaway }
import ./views/timeline { Timeline }
import ./views/timing_panel { TimingPanel }

with Loudspeaker = WebAudio {}

view Page() {
  <div class="studio dark" on.keydown={keys.press(event)}>
    <Masthead/>
    <main class="desk">
      <div class="column">
        <CurvePanel/>
        <TimingPanel/>
        <Takeaway/>
      </div>
      <div class="column">
        <Scoreboard/>
        <Timeline/>
        <Suggestions/>
      </div>
      <SpeakerTable/>
      <FlagTable/>
    </main>
    <Tooltips/>
    <ToastList/>
  </div>
}

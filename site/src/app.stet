import icons { Icon }
import ./rules/conversation { Scene }
import ./studio
import ./views/curve_panel { CurvePanel }
import ./views/scoreboard { Scoreboard }
import ./views/suggestions { Suggestions }
import ./views/timeline { Timeline }
import ./views/timing_panel { TimingPanel }

view Page() {
  <div class="studio dark" on.keydown.escape={studio.drop_draft()}>
    <header class="masthead">
      <hgroup>
        <h1><Icon name={icons.audio_lines}/>"Voice Leveling Curve"</h1>
        <p>
          "Bend the curve. Quiet speakers rise, shouts soften, and hiss creeps up between words."
        </p>
      </hgroup>
      <select aria-label="Conversation" value={studio.scene} on.change={studio.choose_scene(value)}>
        for scene in Scene.all { <option value={scene.name}>{scene.title}</option> }
      </select>
    </header>
    <main class="desk">
      <div class="column">
        <CurvePanel/>
        <TimingPanel/>
      </div>
      <div class="column">
        <Scoreboard/>
        <Timeline/>
        <Suggestions/>
      </div>
    </main>
  </div>
}

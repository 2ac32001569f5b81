import widgets/toasts
import ./music/speaker { Speaker, WebAudio }
import ./navigation
import ./player
import ./rules/story
import ./views/controls { Chapters, Transport }
import ./views/gauge { Gauge }
import ./views/help
import ./views/keeping { Keeping }
import ./views/meddling { Mishaps, Sprinkles }
import ./views/photograph { Photograph }
import ./views/stage { Stage }
import ./views/stave { Stave }

with Speaker = WebAudio {}

// Nothing reaches the speaker but the playback's cues.
claim never uses Speaker.play except [player.play_frame]

view Page() {
  <main class="light" on.keydown={help.press(event)}>
    <div class="stage">
      <Stage/>
      <header>
        <h1>"Smile for the Camera"</h1>
        <p>"March no. {player.morning.plan.seed}, for twelve teeth, one of them loose"</p>
      </header>
      <Gauge/>
      <Photograph/>
      <p class="caption" class.left-out={stage.is_caption_in_the_way} role="status">
        if navigation.must_explain_link {
          "That link’s meddling couldn’t be used, so the morning is left alone."
        } else {
          {story.caption(player.now)}
        }
      </p>
    </div>
    <div class="drawing-sheet">
      <div class="score"><Stave/><Keeping/></div>
      <Chapters/>
      <div class="controls"><Transport/><Sprinkles/><Mishaps/></div>
    </div>
    <toasts.ToastList/>
  </main>
}

import ../game
import ../player
import ../rules/coach
import ../rules/pocket { Pocket }
import ../rules/wording

live sentence = if game.phase is :counting(_) {
  "Get ready to go on from {wording.fine_clock(game.dive.elapsed_ms)}."
} else if game.phase is not :waiting {
  coach.advice(game.dive)
} else if game.dive.elapsed_ms == 0 and not player.recording.is_practice() {
  "Hold to breathe in, and let go to breathe out. She rises or sinks a moment later."
} else {
  "Paused. Take a breath to go on."
}

pub view Advice() {
  <div class="glass advice">
    if player.recording.is_practice() { <strong class="practice">"Practice"</strong> }
    if game.phase is :counting(ms_left) { <b role="timer">"{ms_left.ceil_div(1000)}"</b> }
    <p role="status">{@sentence}</p>
    if game.dive.hatch_overhead() is some(pocket) { <HatchGauge pocket={pocket}/> }
  </div>
}

pub view HatchGauge(pocket: Pocket) {
  hatch = pocket.hatch else return

  <label>
    <progress max={F64(hatch.grams) / 1000.0} value={pocket.liters()}></progress>
    <span id="hatch">{wording.lift_against(pocket.liters(), hatch.grams)}</span>
  </label>
}

import ../game
import ../rules/coach
import ../rules/pocket { Pocket }
import ../rules/wording

live sentence = if game.phase != :waiting {
  coach.advice(game.dive)
} else if game.dive.elapsed_ms == 0 {
  "Hold to breathe in, and let go to breathe out. She rises or sinks a moment later."
} else {
  "Paused. Take a breath to go on."
}

pub view Advice() {
  <div class="glass advice">
    <p role="status">{@sentence}</p>
    if game.dive.hatch_overhead() is some(pocket) { <HatchGauge pocket={pocket}/> }
  </div>
}

pub view HatchGauge(pocket: Pocket) {
  hatch = pocket.hatch else return

  <label>
    <progress max={F64(hatch.grams) / 1000.0} value={pocket.liters()}></progress>
    <span id="hatch">{wording.lift_against(pocket.liters(), hatch.grams)}</span>
  </label>
}

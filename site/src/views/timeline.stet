// A slider over a plot of the whole dive.
import ../game
import ../player
import ../rules/chart { Chart, height, width }
import ../rules/dive { Dive }
import ../rules/wording

// The slider stops at each tenth of a second, and its last stop is the dive's end.
const step_ms = 100

// The replay would play on from under the player's finger, so a press pauses it.
pub view Timeline(dive: Dive, ms: Int, ...div) {
  live end_ms = dive.elapsed_ms.ceil_div(step_ms) * step_ms
  thumb_ms: Int = if ms == dive.elapsed_ms { @end_ms } else { ms }

  <div class="timeline" ...>
    <Plot dive={dive} end_ms={@end_ms}/>
    <input
      type="range"
      aria-label="Timeline"
      aria-valuetext={wording.fine_clock(ms)}
      min="0"
      max={@end_ms}
      step={step_ms}
      value={thumb_ms}
      on.pointerdown={game.change_replay(it => it.pause())}
      on.input={game.change_replay(it => it.go_to(value))}
    />
  </div>
}

// It's stretched to fit, so a touch is a line of no length, whose round ends keep their shape.
view Plot(dive: Dive, end_ms: Int) {
  plot = Chart { ..Chart(dive), end_ms }
  profile = plot.profile(dive)

  <svg viewBox="0 0 {width} {height}" preserveAspectRatio="none" aria-hidden="true">
    <polygon points="0,0 {profile} {plot.x(dive.elapsed_ms)},0"/>
    <polyline points={profile}/>
    if player.last_chance is some(chance) {
      <line class="chance" x1={plot.x(chance.ms)} x2={plot.x(chance.ms)} y1="0" y2={height}/>
    }
    for index, touch in dive.log.touches key index {
      <path class="touch" d="M{plot.x(touch.ms)} {plot.y(touch.at.y)} h0"/>
    }
  </svg>
}

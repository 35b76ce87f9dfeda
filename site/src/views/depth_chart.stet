import ../rules/chart { Chart, height, width }
import ../rules/dive { Dive }
import ../rules/dive_log { Sample }
import ../rules/wording

pub view DepthChart(dive: Dive, last_chance: Sample?) {
  plot = Chart(dive)
  profile = plot.profile(dive)

  <figure>
    <svg viewBox="-52 -12 {width + 60.0} {height + 52.0}" role="img" aria-label="Depth over time">
      for depth in [plot.top, plot.bottom] key depth.bits() {
        <line class="rule" x1="0" x2={width} y1={plot.y(depth)} y2={plot.y(depth)}/>
        <text x="-8" y={plot.y(depth) + 4.0} text-anchor="end">"{depth.to_fixed(0)} m"</text>
      }
      <polygon points="0,0 {profile} {plot.x(dive.elapsed_ms)},0"/>
      <polyline points={profile}/>
      for ms in dive.log.breaths {
        <line class="breath" x1={plot.x(ms)} x2={plot.x(ms)} y1={height + 7.0} y2={height + 17.0}/>
      }
      if last_chance is some(chance) {
        <line class="chance" x1={plot.x(chance.ms)} x2={plot.x(chance.ms)} y1="0" y2={height}/>
      }
      for index, touch in dive.log.touches key index {
        <circle cx={plot.x(touch.ms)} cy={plot.y(touch.at.y)} r="4.5"/>
      }
      <text x="0" y={height + 36.0}>"0:00"</text>
      <text x={width} y={height + 36.0} text-anchor="end">{wording.clock(plot.end_ms)}</text>
    </svg>
    <figcaption>
      <span class="depth">"— depth"</span>
      <span class="breaths">"| a breath in"</span>
      <span class="touches">"● a touch"</span>
      if last_chance is not none { <span class="last-chance">"¦ last chance"</span> }
    </figcaption>
  </figure>
}

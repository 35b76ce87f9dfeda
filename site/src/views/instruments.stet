// The figures along the top of the screen during a dive.
import ../game
import ../rules/air_account { shares_of }
import ../rules/wording
import ./air_bar { AirBar }
import ./reading { Reading }

pub view Instruments() {
  <header class="instruments">
    <dl class="glass readings">
      <Reading id="depth" label="Depth" value={wording.meters(game.dive.depth())}/>
      <Reading id="lift" label="Lift" value={wording.lift(game.dive.lift())}/>
      <Reading
        id="photos"
        label="Photos"
        value="{game.dive.photo_count()} of {game.dive.photos.size}"
      />
      <Reading id="touches" label="Touches" value="{game.dive.log.touches.size}"/>
    </dl>
    <div class="glass supply"><AirBar shares={shares_of(game.dive.air)}/></div>
  </header>
}

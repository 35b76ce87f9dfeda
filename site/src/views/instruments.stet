// The figures along the top of the screen during a dive.
import icons { Icon }
import ../game
import ../rules/air_account { shares_of }
import ../rules/wording
import ../sound
import ./air_bar { AirBar }
import ./reading { Reading }

pub view Instruments() {
  <header class="instruments">
    <dl class="glass readings">
      <Reading id="depth" label="Depth" value={wording.meters(game.dive.depth())}/>
      <Reading id="lift" label="Lift" value={wording.lift(game.dive.lift())}/>
      <Reading
        id="photos"
        label="Photos"
        value="{game.dive.photo_count()} of {game.dive.photos.size}"
      />
      <Reading id="touches" label="Touches" value="{game.dive.log.touches.size}"/>
    </dl>
    <div class="glass supply"><AirBar shares={shares_of(game.dive.air)}/></div>
    if game.phase is :replaying(_) {
      <div class="glass tools alone">
        <Tool label="Back to the log" keys="Esc" on.click={game.open_log()}>
          <Icon name={icons.x}/>
        </Tool>
      </div>
    } else {
      <DiveTools/>
    }
  </header>
}

view DiveTools() {
  <div class="glass tools">
    <Tool
      label={if sound.is_muted { "Unmute" } else { "Mute" }}
      keys="M"
      on.click={sound.toggle_mute()}
    >
      <Icon name={if sound.is_muted { icons.volume_x } else { icons.volume_2 }}/>
    </Tool>
    <Tool label="Restart" keys="R" on.click={game.restart()}>
      <Icon name={icons.rotate_ccw}/>
    </Tool>
    <Tool label="Pause, and read the log" keys="Esc" on.click={game.open_log()}>
      <Icon name={icons.pause}/>
    </Tool>
  </div>
}

pub view Tool(label: Literal, keys: Literal, children: view(), ...button) {
  <button class="ghost icon" aria-label={label} data-tip={label} data-tip-keys={keys} ...>
    children()
  </button>
}

// The controls of a replay, which take the place of the pads and the advice.
import icons { Icon }
import ../game
import ../player
import ../rules/replay { Replay }
import ../rules/wording
import ./advice { HatchGauge }
import ./instruments { Tool }
import ./timeline { Timeline }

pub view ReplayBar(replay: Replay) {
  <section class="glass replay" aria-label="Replay">
    if game.dive.hatch_overhead() is some(pocket) {
      <div class="glass hatch"><HatchGauge pocket={pocket}/></div>
    }
    <p><strong>"Replay"</strong><span role="timer">{wording.fine_clock(replay.ms)}</span></p>
    <Timeline class="slider" dive={player.recording.dive} ms={replay.ms}/>
    <div class="buttons">
      <Tool label="Back 1 s" keys="←" on.click={game.change_replay(it => it.skip(-1s))}>
        "−1 s"
      </Tool>
      <Tool
        label={if replay.is_playing { "Pause" } else { "Play" }}
        keys="Space"
        on.click={game.change_replay(it => it.toggle_playing())}
      >
        <Icon name={if replay.is_playing { icons.pause } else { icons.play }}/>
      </Tool>
      <Tool label="Forward 1 s" keys="→" on.click={game.change_replay(it => it.skip(1s))}>
        "+1 s"
      </Tool>
      <Tool
        label="Half speed"
        keys="S"
        aria-pressed={replay.is_slow}
        on.click={game.change_replay(it => it.toggle_speed())}
      >
        "½×"
      </Tool>
      <button
        class="primary"
        data-tip="Practice from here"
        data-tip-keys="T"
        disabled={not replay.can_take_over()}
        on.click={game.take_over()}
      >
        "Take over"
      </button>
    </div>
    <div class="controls" role="group" aria-label="Her controls">
      <Lamp is_held={replay.was_held(:kick(:left))} label="Kick left">
        <Icon name={icons.arrow_left}/>
      </Lamp>
      <Lamp is_held={replay.was_held(:kick(:right))} label="Kick right">
        <Icon name={icons.arrow_right}/>
      </Lamp>
      <Lamp is_held={replay.was_held(:inhale)} label="Breathe in">
        <Icon name={icons.wind}/><span>"Breathe in"</span>
      </Lamp>
    </div>
  </section>
}

// It's lit while its control was held.
view Lamp(is_held: Bool, label: Str, children: view()) {
  <div
    class="lamp"
    class.held={is_held}
    role="img"
    aria-label={if is_held { "{label}, held" } else { "{label}, not held" }}
  >
    children()
  </div>
}

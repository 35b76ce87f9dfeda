// The log, which is both the pause screen and the end of a dive.
import browser
import icons { Icon }
import widgets/dialog
import ../game
import ../keyboard
import ../player
import ../rules/air_account { shares_of }
import ../rules/dive { Dive, Ending }
import ../rules/recording { Recording }
import ../rules/wording
import ../sites/sites
import ./air_bar { AirBar }
import ./depth_chart { DepthChart }
import ./keepsakes { Keepsakes }
import ./reading { Reading }
import ./touch_table { TouchTable }

table headline(ending: Ending?) -> Str {
  none              => "The dive so far"
  some(:completed)  => "Back at the line"
  some(:surfaced)   => "Swept to the surface"
  some(:out_of_air) => "The tank ran dry"
}

table lesson(ending: Ending?) -> Str? {
  some(:surfaced)   => "Each meter up swelled her air and lifted her harder. Breathe out as soon as she starts to rise."
  some(:out_of_air) => "The deeper she is, the more air each breath takes. Breathe slowly, and keep moving."
  else              => none
}

// A dive can end while the player is still tapping Space or a pad. So the focus starts on the
// heading and not on a button, a tap outside doesn't close the log, and for a moment it's too
// fresh to take a tap or one of the dive's keys.
pub view Logbook(recording: Recording, has_just_ended: Bool) {
  var is_fresh = has_just_ended
  var is_muffled = true
  var has_more_below = false

  task settle {
    await sleep(1s)
    @is_fresh = false
  }

  fn follow_scrolling(log: HTMLElement) {
    log.on_scroll(_ => @has_more_below = can_scroll_down(log))
    ResizeObserver(_ => @has_more_below = can_scroll_down(log)).observe(log)
  }

  dive = recording.dive

  <dialog.AlertDialog
    class="logbook"
    aria-label="Dive log"
    on.mount={follow_scrolling(element)}
    on.keydown={keyboard.muffle_in_log(event, @is_fresh, edit @is_muffled)}
    on.close={game.close_log()}
  >
    <hgroup>
      <p>
        "Dive log · {dive.site.name}"
        if recording.is_practice() { " · " <strong>"Practice"</strong> }
      </p>
      <h2 tabindex="-1" autofocus>{headline(dive.ending)}</h2>
      if lesson(dive.ending) is some(text) { <p>{text}</p> }
    </hgroup>
    if dive.ending == :surfaced { <LastChance inert={@is_fresh}/> }
    <Keepsakes recording={recording}/>
    <dl class="summary">
      <Reading label="Time" value={wording.clock(dive.elapsed_ms)}/>
      <Reading label="Shallowest" value={wording.meters(dive.log.shallowest)}/>
      <Reading label="Deepest" value={wording.meters(dive.log.deepest)}/>
      <Reading label="Breaths" value="{dive.log.breaths.size}"/>
      <Reading label="Touches" value="{dive.log.touches.size}"/>
    </dl>
    <div>
      <p class="units">"Air, in liters at surface pressure"</p>
      <AirBar shares={shares_of(dive.air)}/>
    </div>
    <DepthChart dive={dive} last_chance={player.last_chance}/>
    if dive.log.touches.is_empty() {
      <p>"She touched nothing at all."</p>
    } else {
      <TouchTable dive={dive} inert={@is_fresh}/>
    }
    <Choices dive={dive} has_more_below={@has_more_below} inert={@is_fresh}/>
  </dialog.AlertDialog>
}

// The last few pixels are only the gap above the buttons.
fn can_scroll_down(log: HTMLElement) -> Bool {
  F64(log.scroll_height - log.client_height) - log.scroll_top > 6.0
}

// It's there while the search goes on, so that the rest of the log doesn't move when that ends.
view LastChance(...button) {
  chance = player.last_chance

  <button
    class="last-chance"
    disabled={chance is none}
    on.click={if chance is some(found) { game.open_replay(found.ms) }}
    ...
  >
    <span>"Last chance to breathe out"</span>
    <span>
      if chance is some(found) {
        "{wording.clock(found.ms)}, at {wording.meters(found.depth)}"
      } else {
        "…"
      }
    </span>
  </button>
}

// On a phone these appear just where the breath pad was.
view Choices(dive: Dive, has_more_below: Bool, ...footer) {
  next = if dive.ending == :completed { sites.after(dive.site) } else { none }

  <footer ...>
    if has_more_below {
      <p class="more" aria-hidden="true">"More below"<Icon name={icons.chevrons_down}/></p>
    }
    <button on.click={game.preview(dive.site)}>"Choose a site"</button>
    <button
      class.primary={dive.ending is not none and next is none}
      on.click={game.start(dive.site)}
    >
      "Dive again"
    </button>
    if dive.elapsed_ms > 0 { <button on.click={game.open_replay(0)}>"Replay"</button> }
    if next is some(site) {
      <button class="primary" on.click={game.start(site)}>"Next site"</button>
    }
    if dive.ending is none {
      <button class="primary" on.click={game.close_log()}>"Go on"</button>
    }
  </footer>
}

import browser
import widgets/tooltips { Tooltips }
import ./game
import ./keyboard
import ./paint/scene
import ./paint/viewport
import ./player
import ./rules/dive { Dive }
import ./rules/pocket { full_swing }
import ./rules/recording { longest_frame }
import ./sound
import ./taps
import ./views/advice { Advice }
import ./views/instruments { Instruments }
import ./views/logbook { Logbook }
import ./views/menu { Menu }
import ./views/pads { Pads }
import ./views/replay_bar { ReplayBar }

// The page never asks for so much time at once that `advance` can't vouch for a hatch.
claim before Dive.advance(ms: ms) { ms < full_swing }

// Only the end of a dive that's being played saves stars, so nothing that a replay does can.
claim never uses Storage.set except [game.finish, sound.toggle_mute]

view Page() {
  <main class="dark" on.keydown={keyboard.run_shortcut(event)}>
    <canvas
      id="sea"
      class.behind-menu={game.phase is :choosing(_)}
      role="img"
      aria-label="A diver at a wreck"
      on.mount={await animate(element)}
    ></canvas>
    match game.phase {
      :choosing(_) => <Menu/>
      :waiting | :counting(_) | :diving => { <Instruments/> <Advice/> <Pads/> }
      :reading_log(has_just_ended) => <Logbook
        recording={player.recording}
        has_just_ended={has_just_ended}
      />
      :replaying(replay) => { <Instruments/> <ReplayBar replay={replay}/> }
    }
    <Tooltips/>
  </main>
}

task pause_when_away {
  loop {
    await Window.wait_for(["blur", "visibilitychange"])
    game.leave_window()
  }
}

fn animate(canvas: HTMLCanvasElement) {
  pen = canvas.get_context("2d", alpha: false) else return
  var last_frame = (await Window.next_frame()).to_int_clamped()
  loop {
    now = (await Window.next_frame()).to_int_clamped()
    show_time = F64(now) / 1000.0
    game.tick(min(now - last_frame, longest_frame), show_time)
    last_frame = now

    // The view makes way for the panels, which this frame may have changed.
    await next_draw()
    time = if game.phase is :replaying(replay) { replay.show_time() } else { show_time }
    scene.paint(pen, viewport.aim(pen, game.dive), game.dive, time)
  }
}

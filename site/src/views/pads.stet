// The controls on the screen. They take a finger or a mouse, and light up for their keys too.
import icons { Icon }
import ../game
import ../rules/held { Control }

pub view Pads() {
  <div class="pads">
    <Pad control={:kick(:left)} aria-label="Kick left"><Icon name={icons.arrow_left}/></Pad>
    <Pad control={:kick(:right)} aria-label="Kick right"><Icon name={icons.arrow_right}/></Pad>
    <Pad control={:inhale} aria-label="Breathe in">
      "Hold " <span>"Space "</span> "to breathe in"
    </Pad>
  </div>
}

// The empty `on.pointermove` makes a pad hear a release that happens outside it.
view Pad(control: Control, children: view(), ...button) {
  <button
    tabindex="-1"
    aria-pressed={game.held.is_steering(control)}
    on.pointerdown={if event.button == 0 { game.press(:pointer(event.id), control) }}
    on.pointermove={}
    on.pointerup={game.release(:pointer(event.id))}
    on.pointercancel={game.release(:pointer(event.id))}
    on.contextmenu.prevent={}
    ...
  >
    children()
  </button>
}

// A browser makes no click of a tap that shares the screen with another finger. The player nearly
// always has one on a pad, so this makes those clicks, for every button on the page.
import browser

// A finger that lifts within this many pixels of its button is still on it.
const reach = 10.0

// The button that each finger landed on.
var buttons = Map<Int, HTMLElement>()

// Whether a second finger has landed since the screen was last clear.
var is_crowded = false

task listen {
  window.on_pointerdown(event => land(event), capture: true)
  window.on_pointerup(event => lift(event), capture: true)
  window.on_pointercancel(event => _ = @buttons.swap_remove(event.pointer_id), capture: true)
}

fn land(finger: browser.PointerEvent) {
  if finger.pointer_type != "touch" { return }
  @is_crowded = not finger.is_primary
  @buttons[finger.pointer_id] = finger.target_element?.closest("button") else return
}

fn lift(finger: browser.PointerEvent) {
  button = @buttons.swap_remove(finger.pointer_id) else return
  box = button.get_bounding_client_rect()
  is_on_it = box.left - reach <= finger.client_x <= box.right + reach
    and box.top - reach <= finger.client_y <= box.bottom + reach
  if not @is_crowded or not is_on_it { return }
  index = document.query_selector_all("button").find_where(other => other.is_same_node(button))
    else return
  Window.click_match("button", index)
}

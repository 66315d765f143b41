// A button that any finger can tap, whatever the others are doing. A browser sends a click only for
// a finger that's alone, so fingers are followed here, and clicks are for the mouse and the keys.

// A finger may stray off the button, so long as it stays this many pixels from where it landed.
const wobble = 10.0

pub view TapButton(children: view(), on.tap, ...button) {
  // How each finger that's on the button landed, by its id.
  var landings = Map<Int, PointerEvent>()
  var was_last_a_finger = false

  fn land(pointer: PointerEvent) {
    @was_last_a_finger = pointer.touch
    if pointer.touch { @landings[pointer.id] = pointer }
  }

  fn follow(pointer: PointerEvent) {
    if @landings.get(pointer.id) is some(landing) and has_slid_away(landing, pointer) {
      _ = @landings.swap_remove(pointer.id)
    }
  }

  // A button that heard its own moves would hold on to the mouse, and be clicked even if that were
  // dragged off it.
  <span style.display="contents" on.pointermove={follow(event)}>
    <button
      ...
      on.pointerdown={land(event)}
      on.pointerup={if @landings.swap_remove(event.id) is not none { on.tap() }}
      on.pointercancel={_ = @landings.swap_remove(event.id)}
      on.click={if event.click_count == 0 or not @was_last_a_finger { on.tap() }}
    >
      children()
    </button>
  </span>
}

fn has_slid_away(landing: PointerEvent, now: PointerEvent) -> Bool {
  (dx, dy) = (now.client_x - landing.client_x, now.client_y - landing.client_y)
  is_on_button = 0 <= landing.x + dx <= landing.width and 0 <= landing.y + dy <= landing.height
  not is_on_button and dx.hypot(dy) > wobble
}

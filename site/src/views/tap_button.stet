// A button that can be tapped while other fingers are down, when a browser sends no click.

// A thumb can be this many pixels off a button, and the browser may still give it to the button.
const leeway = 12.0

pub view TapButton(on.press, children: view(), ...button) {
  // A finger that slid off, or that scrolled, hasn't tapped.
  var is_tap = false

  // Preventing the end of a touch stops its click, which would be a second press.
  <button
    ...
    on.click={on.press()}
    on.pointerdown={@is_tap = false}
    on.pointerup={@is_tap = event.touch and is_over_element(event)}
    on.touchend={
      if not @is_tap { return }
      @is_tap = false
      event.prevent_default()
      on.press()
    }
  >
    children()
  </button>
}

fn is_over_element(event: PointerEvent) -> Bool {
  -leeway <= event.x <= event.width + leeway and -leeway <= event.y <= event.height + leeway
}

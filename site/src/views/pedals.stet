// Controls for thumbs, which show only where there's a touch screen.
import icons { Icon }
import ../controls { Control }

pub view Pedals() {
  // A thumb may never be heard to leave a pad that has gone from under it.
  <div class="pads" aria-hidden="true" on.mount={controls.release_pads()}>
    <Pad id="wheel" left={:left} right={:right}/>
    <Pad id="pedals" left={:brake} right={:throttle}/>
  </div>
}

// A pad is two controls in one element, so that a thumb can slide between them.
view Pad(id: HtmlName, left: Control, right: Control) {
  fn point(event: PointerEvent) {
    controls.hold_pad(event.id, if event.x < event.width / 2.0 { left } else { right })
  }

  <div
    id={id}
    class="pad"
    on.pointerdown={point(event)}
    on.pointermove={if controls.is_on_a_pad(event.id) { point(event) }}
    on.contextmenu.prevent={}
  >
    for control in [left, right] {
      <span class.held={controls.is_held(control)}>
        match control {
          :left => <Icon name={icons.chevron_left}/>
          :right => <Icon name={icons.chevron_right}/>
          :throttle => "Go"
          :brake | :handbrake => "Brake"
        }
      </span>
    }
  </div>
}

import ./controls
import ./views/cockpit { Cockpit }
import ./views/windscreen { Windscreen }

view Page() {
  <main class="light" on.keydown={press(event)} on.keyup={controls.release(event.code)}>
    <Windscreen/>
    <Cockpit/>
  </main>
}

fn press(event: KeyEvent) {
  control = controls.for_key(event.code) else return
  event.prevent_default()
  controls.hold(event.code, control)
}

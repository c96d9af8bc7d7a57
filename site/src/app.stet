import ./controls
import ./windscreen { Windscreen }

view Page() {
  <main on.keydown={press(event)} on.keyup={controls.release(event.code)}>
    <Windscreen/>
  </main>
}

fn press(event: KeyEvent) {
  control = controls.for_key(event.code) else return
  event.prevent_default()
  controls.hold(event.code, control)
}

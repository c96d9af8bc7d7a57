// The canvas that fills the window, and the loop that moves the game on and paints it.
import browser
import ../frames
import ../game
import ../rules/vector { Vector }
import ../scene/scene { Cars, Scene }

// More pixels than this would slow the game down, and fog doesn't need them.
const most_pixels = 2_600_000.0

pub view Windscreen() {
  <canvas
    key={game.starts}
    role="img"
    aria-label="The road ahead, in fog"
    on.mount={await animate(element)}
  ></canvas>
}

fn animate(canvas: HTMLCanvasElement) {
  pen = canvas.get_context("2d") else return
  var scene = Scene(game.rally.run())
  var last_frame: F64? = none
  loop {
    scene.paint(pen, fit_to_window(canvas), game.rally.run(), cars())
    now = await Window.next_frame()

    // A long gap between frames counts as a short one.
    seconds = min(now - (last_frame else now), 250.0) / 1000.0
    last_frame = now
    if frames.is_moving() {
      frames.advance(seconds)
      scene.advance(game.rally.run(), seconds)
    }
  }
}

fn cars() -> Cars {
  hands = frames.hands_on_wheel()
  Cars {
    player: frames.car_pose(),
    is_braking: hands.brake or hands.handbrake,
    ghost: frames.ghost_pose(),
    ghost_name: game.ghost.name,
  }
}

fn fit_to_window(canvas: HTMLCanvasElement) -> Vector {
  (across, down) = Window.size()
  sharpness = min(window.device_pixel_ratio, (most_pixels / F64(max(across * down, 1))).sqrt())
  (width, height) = (
    (F64(across) * sharpness).to_int_clamped(1, 9999),
    (F64(down) * sharpness).to_int_clamped(1, 9999),
  )
  if canvas.width != width or canvas.height != height {
    canvas.width = width
    canvas.height = height
  }

  Vector { x: F64(width), y: F64(height) }
}

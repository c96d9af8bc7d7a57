// The canvas that fills the window, and the loop that moves the game on and paints it.
import browser
import ./game
import ./scene/scene { Scene }

// More pixels than this would slow the game down, and fog doesn't need them.
const most_pixels = 2_600_000.0

pub view Windscreen() {
  <canvas role="img" aria-label="The road ahead, in fog" on.mount={await animate(element)}></canvas>
}

fn animate(canvas: HTMLCanvasElement) {
  pen = canvas.get_context("2d") else return
  var scene = Scene(game.rally.run())
  var last_frame = await Window.next_frame()
  loop {
    (width, height) = fit_to_window(canvas)
    scene.paint(pen, width, height, game.rally.run(), game.car_pose())
    now = await Window.next_frame()

    // A long gap between frames counts as a short one.
    seconds = min(now - last_frame, 250.0) / 1000.0
    last_frame = now
    game.advance(seconds)
    scene.advance(game.rally.run(), seconds)
  }
}

fn fit_to_window(canvas: HTMLCanvasElement) -> (F64, F64) {
  (across, down) = Window.size()
  sharpness = min(window.device_pixel_ratio, (most_pixels / F64(max(across * down, 1))).sqrt())
  (width, height) = (
    (F64(across) * sharpness).to_int_clamped(1, 9999),
    (F64(down) * sharpness).to_int_clamped(1, 9999),
  )
  if canvas.width != width or canvas.height != height {
    canvas.width = width
    canvas.height = height
  }

  (F64(width), F64(height))
}

// The canvas, and the loop that paints it.
import browser
import ./art/pen { Pen }
import ./art/scene
import ./curtain_call
import ./game
import ./layout
import ./timing

pub view Stage() {
  <canvas role="img" aria-label={description()} on.mount={await animate(element)}></canvas>
}

fn description() -> Text {
  if game.is_over { return "The curtain call. {curtain_call.finale.caption}" }
  flag = timing.scene.flag
  "The seal's pool. Her flag says that she wants {flag.standard} of {flag.notches} moves."
}

fn animate(canvas: HTMLCanvasElement) {
  pen = canvas.get_context("2d") else return
  loop {
    frame_ms = await Window.next_frame()

    // For someone who has asked for less motion, only the moves themselves are animated.
    is_calm = Window.matches_media("(prefers-reduced-motion: reduce)")
    drift = if is_calm { 0.0 } else { frame_ms / 1000.0 }
    fit(canvas, pen)
    if game.is_over {
      scene.draw_finale(pen, curtain_call.finale, timing.now(), drift, has_confetti: not is_calm)
    } else {
      scene.draw(pen, timing.scene, timing.now(), drift)
    }
  }
}

// Gives the canvas a pixel for each of the screen's, and scales the picture to cover it. A narrow
// canvas loses the picture's sides, where nothing happens.
fn fit(canvas: HTMLCanvasElement, pen: Pen) {
  across = (F64(canvas.client_width) * window.device_pixel_ratio).round()
  down = (F64(canvas.client_height) * window.device_pixel_ratio).round()
  if F64(canvas.width) != across or F64(canvas.height) != down {
    canvas.width = across.to_int_clamped(0, 16_000)
    canvas.height = down.to_int_clamped(0, 16_000)
  }

  scale = max(across / layout.width, down / layout.height)
  left = (across - layout.width * scale) / 2.0
  pen.set_transform(scale, 0, 0, scale, left, down - layout.height * scale)
}

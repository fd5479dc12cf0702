// The canvas, and the loop that moves the game on and paints it.
import browser
import ./camera { Camera }
import ./game
import ./paint/brush { look_through }
import ./paint/sheet { paint_sheet, sheet_of }
import ./paint/writing { paint_writing }
import ./vector { Vector }

fn animate(canvas: HTMLCanvasElement) {
  brush = canvas.get_context("2d") else return
  var last_frame = await Window.next_frame()
  loop {
    now = await Window.next_frame()

    // A hidden tab gets no frames, so a long gap counts as a short one.
    game.advance(min(now - last_frame, 100.0))
    last_frame = now
    guide = game.course.guide
    camera = Camera.fitting(sheet_of(guide).grown(60.0), fit_pixels(canvas))
    brush.reset_transform()
    brush.clear_rect(0, 0, canvas.width, canvas.height)
    look_through(brush, camera, window.device_pixel_ratio)
    time = game.shown_time.to_int_clamped()
    written = game.course.trial.steps_by(time)
    paint_sheet(brush, guide, F64(written) / F64(guide.steps.size))
    paint_writing(brush, guide, game.course.trial.marks[..written], time, camera.in_view())
  }
}

// Gives the canvas a pixel for each of the screen's, and returns its size in CSS pixels.
fn fit_pixels(canvas: HTMLCanvasElement) -> Vector {
  size = Vector { x: F64(max(1, canvas.client_width)), y: F64(max(1, canvas.client_height)) }
  width = (size.x * window.device_pixel_ratio).round().to_int_clamped()
  height = (size.y * window.device_pixel_ratio).round().to_int_clamped()
  if canvas.width != width or canvas.height != height {
    canvas.width = width
    canvas.height = height
  }

  size
}

pub view Stage() {
  <canvas
    role="img"
    aria-label="A page that reads: {game.course.folio.title()}"
    on.mount={await animate(element)}
  ></canvas>
}

// The canvas, and the loop that moves the game on and paints it.
import browser
import ./camera { Camera }
import ./controls
import ./game
import ./guide { Guide }
import ./paint/brush { Brush, look_through }
import ./paint/cues { Flash, flash_time, paint_cue, paint_flash }
import ./paint/faults { paint_faults }
import ./paint/scene { paint_demonstration, paint_page, paint_race }
import ./paint/sheet { sheet_of }
import ./sound
import ./vector { Vector }

var camera = Camera {}
var flashes: List<Flash> = []

fn animate(canvas: HTMLCanvasElement) {
  brush = canvas.get_context("2d") else return
  var last_frame = await Window.next_frame()
  @camera = wanted_camera(fit_pixels(canvas))
  var painted: Still? = none
  loop {
    now = await Window.next_frame()

    // A hidden tab gets no frames, so a long gap counts as a short one.
    time = min(now - last_frame, 100.0)
    last_frame = now
    play(time)
    @camera = controls.next_camera(@camera, @camera.eased(wanted_camera(fit_pixels(canvas)), time))
    still = still_at(now, canvas)
    if still is none or still != painted { paint(brush, now) }
    painted = still
  }
}

// All that the picture depends on while nothing's moving. To spare the battery, it's then painted
// only once a second.
data Still { is_title: Bool, shows_faults: Bool, camera: Camera, pixels_across: Int, second: F64 }

fn still_at(now: F64, canvas: HTMLCanvasElement) -> Still? {
  if not game.is_at_rest() { return none }
  Still {
    is_title: game.desk is :choosing(_),
    shows_faults: game.desk is :admiring(admired) and admired.shows_faults,
    camera: @camera,
    pixels_across: canvas.width,
    second: (now / 1000.0).floor(),
  }
}

fn play(time: F64) {
  for edit flash in @flashes { flash.age += time }
  @flashes.retain(flash => flash.age < flash_time)
  progress = game.advance(time, controls.aim(), controls.take_twist(time)) else return
  for happening in progress.events {
    @flashes.push(Flash { event: happening, place: progress.nib })
    sound.announce(happening)
  }

  if progress.stroke is some(stroke) { sound.scratch(stroke.breadth()) }
}

fn wanted_camera(size: Vector) -> Camera {
  match game.desk {
    :choosing(_) => whole_sheet(game.course.guide, size)
    :racing(race) => Camera.following(game.course.guide, race.run.pen.at(), size)
    :admiring(admired) => whole_sheet(admired.guide, size)
  }
}

fn whole_sheet(guide: Guide, size: Vector) -> Camera {
  Camera.fitting(sheet_of(guide).grown(60.0), size)
}

fn paint(brush: Brush, now: F64) {
  brush.reset_transform()
  brush.clear_rect(0, 0, brush.canvas.width, brush.canvas.height)
  look_through(brush, @camera, window.device_pixel_ratio)
  in_view = @camera.in_view()
  match game.desk {
    :choosing(time) => paint_demonstration(brush, game.course, time.to_int_clamped(), in_view)
    :racing(race) => {
      paint_race(brush, game.course, race.run, in_view)
      for flash in @flashes { paint_flash(brush, flash) }
      paint_cue(brush, race.advice, race.run.nib(game.course), now)
    }
    :admiring(admired) => {
      paint_page(brush, admired.guide, admired.page.dabs, admired.now(), in_view)
      if admired.shows_faults and admired.page.score.hand is some(hand) {
        paint_faults(brush, admired.page.dabs, hand, 1.0 / @camera.scale)
      }
    }
  }
}

// Gives the canvas a pixel for each of the screen's, and returns its size in CSS pixels.
fn fit_pixels(canvas: HTMLCanvasElement) -> Vector {
  size = Vector { x: F64(max(1, canvas.client_width)), y: F64(max(1, canvas.client_height)) }
  width = (size.x * window.device_pixel_ratio).round().to_int_clamped()
  height = (size.y * window.device_pixel_ratio).round().to_int_clamped()
  if canvas.width != width or canvas.height != height {
    canvas.width = width
    canvas.height = height
  }

  size
}

pub view Stage() {
  <canvas
    role="img"
    aria-label="A page that reads: {game.course.folio.title()}"
    on.mount={await animate(element)}
    on.pointerdown={controls.press_pointer(event, @camera)}
    on.pointermove={controls.move_pointer(event, @camera)}
    on.pointerup={controls.lift_pointer(event)}
    on.pointerleave={controls.lose_pointer(event)}
    on.pointercancel={controls.lose_pointer(event)}
    on.wheel={controls.turn_wheel(event)}
  ></canvas>
}

// Saves the finished page as a picture.
import browser
import widgets/toasts
import ./camera { Camera }
import ./game
import ./ink { Mark }
import ./paint/brush { look_through }
import ./paint/scene { paint_page }
import ./paint/sheet { sheet_of }
import ./vector { Vector }

const picture_width = 2400.0

pub action save_picture(marks: List<Mark>) {
  skip if running

  name = "{game.course.folio.title().replace(" ", "-")}.png"
  if await painted_sheet(marks).blob("image/png") is some(picture) {
    Files.download(File([picture], name, type: "image/png"))
  } else {
    toasts.show("This browser couldn't make the picture.", kind: :error)
  }
}

// The whole sheet, as it will look when all its ink is dry.
fn painted_sheet(marks: [Mark]) -> HTMLCanvasElement {
  sheet = sheet_of(game.guide)
  size = Vector { x: picture_width, y: picture_width * sheet.height() / sheet.width() }
  canvas = document.create_element("canvas")
  canvas.width = size.x
  canvas.height = size.y.floor()
  brush = canvas.get_context("2d") else panic("a new canvas has a 2D context")
  look_through(brush, Camera.fitting(sheet, size), 1.0)
  paint_page(brush, game.guide, marks, Int.max_value(), sheet)
  canvas
}

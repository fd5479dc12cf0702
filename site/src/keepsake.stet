// Saves the finished page as a picture.
import browser
import widgets/toasts
import ./camera { Camera }
import ./guide { Guide }
import ./manuscript { Manuscript }
import ./paint/brush { look_through }
import ./paint/scene { paint_page }
import ./paint/sheet { sheet_of }
import ./vector { Vector }

const picture_width = 2400.0

// `guide` is the one that the page was written on.
pub action save_picture(page: Manuscript, guide: Guide) {
  skip if running

  name = "{page.folio().title().replace(" ", "-")}.png"
  if await painted_sheet(page, guide).blob("image/png") is some(picture) {
    Files.download(File([picture], name, type: "image/png"))
  } else {
    toasts.show("This browser couldn't make the picture.", kind: :error)
  }
}

// The whole sheet, as it will look when all its ink is dry.
fn painted_sheet(page: Manuscript, guide: Guide) -> HTMLCanvasElement {
  sheet = sheet_of(guide)
  size = Vector { x: picture_width, y: picture_width * sheet.height() / sheet.width() }
  canvas = document.create_element("canvas")
  canvas.width = size.x
  canvas.height = size.y.floor()
  brush = canvas.get_context("2d") else panic("a new canvas has a 2D context")
  look_through(brush, Camera.fitting(sheet, size), 1.0)
  paint_page(brush, guide, page.dabs, Int.max_value(), sheet)
  canvas
}

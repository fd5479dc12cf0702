// Reads the pixels of a saved page, for the page tests. It knows only the kind of PNG that a canvas
// makes, which has four bytes to a pixel and isn't interlaced.
import gzip
import test_tabs { TestColor }
import ./bounds { Bounds }
import ./vector { Vector }

// `sheet` is the part of the page that the picture is meant to fill.
pub type Picture { sheet: Bounds, rows: List<List<u8>> }

pub fn Picture.new(png: [u8], sheet: Bounds) -> Picture {
  expect png[24..29] == [8, 6, 0, 0, 0]
  row_size = number_at(png, 16) * 4
  filtered = gzip.decompress(image_data(png), format: :zlib)
  var rows = List<List<u8>>(), row = List.filled(row_size, u8(0))
  for line in filtered.chunks(1 + row_size) {
    row = unfiltered(line[0], line[1..], row)
    rows.push(row)
  }

  Picture { sheet, rows }
}

pub fn Picture.color_of(self, point: Vector) -> TestColor {
  scale = F64(@rows[0].size / 4) / @sheet.width()
  place = (point - Vector { x: @sheet.left, y: @sheet.top }) * scale
  pixel = @rows[place.y.to_int_clamped()][place.x.to_int_clamped() * 4..]
  TestColor { r: pixel[0], g: pixel[1], b: pixel[2], a: pixel[3] }
}

fn number_at(png: [u8], at: Int) -> Int { png.be32(at) else panic("the picture is cut short") }

fn image_data(png: [u8]) -> List<u8> {
  var bytes = List<u8>(), at = 8
  while at < png.size {
    size = number_at(png, at)
    if png[at + 4..].starts_with("IDAT") { bytes.extend(png[at + 8..at + 8 + size]) }
    at += 12 + size
  }

  bytes
}

// Each byte is stored as its difference from a guess, which is made from its neighbors.
fn unfiltered(filter: u8, differences: [u8], above: [u8]) -> List<u8> {
  var row = List<u8>()
  for i, difference in differences {
    (left, corner) = if i < 4 { (0, 0) } else { (Int(row[i - 4]), Int(above[i - 4])) }
    row.push(difference +% u8(guess(filter, left, above[i], corner)))
  }

  row
}

fn guess(filter: u8, left: Int, up: Int, corner: Int) -> Int {
  match filter {
    0 => 0
    1 => left
    2 => up
    3 => (left + up) / 2
    4 => [left, up, corner].min_by(it => (left + up - corner - it).abs())
      else panic("there are three")
    else => panic("PNG has five filters")
  }
}

import ./panel { Frame }
import ./rect { rect_at }

test "a picture is split between two panels, less what's behind their frames" {
  frame = Frame { left: 10, right: 10 }
  left = Panel { id: "a", x: 0, y: 0, width: 1920, height: 1080, frame }
  right = Panel { ..left, x: 1940, resolution: Extent { width: 3840, height: 2160 } }
  (picture, area) = (Extent { width: 1930, height: 540 }, rect_at(10, 0, 3860, 1080))

  expect cut_for(left, picture, area)
    == Cut { crop: rect_at(0, 0, 960, 540), target: rect_at(0, 0, 1920, 1080), rotation: 0 }
  expect cut_for(right, picture, area)
    == Cut { crop: rect_at(970, 0, 960, 540), target: rect_at(0, 0, 3840, 2160), rotation: 0 }
  expect cut_for(right, picture, rect_at(0, 0, 1950, 1080)) is none
}

test "a panel on its side draws the top of the wall along its own left edge" {
  portrait = Panel { id: "a", x: 0, y: 0, width: 1920, height: 1080, rotation: 90 }
  expect cut_for(portrait, Extent { width: 400, height: 100 }, rect_at(0, 0, 400, 100))
    == Cut { crop: rect_at(0, 0, 400, 100), target: rect_at(0, 680, 100, 400), rotation: 270 }
}

type Small = Int where 1 <= it <= 12
type Offset = Int where 0 <= it <= 8
type Turns = Int where 0 <= it <= 3

test "frameless panels draw each pixel of a picture once, at any scale" (
  width: Small,
  height: Small,
  x: Offset,
  y: Offset,
  across: Small,
  down: Small,
  turns: Turns,
) {
  var times_drawn = Map<(Int, Int), Int>()
  for column in 0..4 {
    for row in 0..4 {
      rotation = 90 * ((turns + column + row) % 4)
      panel = Panel { id: "a", x: 5 * column, y: 5 * row, width: 5, height: 5, rotation }
      cut = cut_for(panel, Extent { width, height }, rect_at(x, y, across, down)) else continue
      for pixel_x in cut.crop.x..cut.crop.right() {
        for pixel_y in cut.crop.y..cut.crop.bottom() { times_drawn.increment((pixel_x, pixel_y)) }
      }
    }
  }

  expect times_drawn.size == width * height
  expect times_drawn.all((pixel, times) => times == 1 and pixel.0 < width and pixel.1 < height)
}

// Rows of pixels, each of which says which pixel of the picture it shows.
type Image = List<List<(Int, Int)?>>

fn turned(image: Image, degrees: Int) -> Image {
  if degrees == 0 { return image }
  quarter: Image = List.filled_by(image[0].size, x => image.reversed().map(row => row[x]))
  turned(quarter, degrees - 90)
}

// This acts as a player does, turns its screen as the installer did, and looks at it from the room.
test "whichever way a panel hangs, the room sees the picture upright and in its place" (
  width: Small,
  height: Small,
  x: Offset,
  y: Offset,
  across: Small,
  down: Small,
  turns: Turns,
) {
  density = each(1, 2)
  panel = Panel {
    id: "a",
    x: 2,
    y: 1,
    width,
    height,
    rotation: 90 * turns,
    frame: Frame { top: 1, right: 2, bottom: 0, left: 3 },
    resolution: Extent { width: width * density, height: height * density },
  }

  var screen: Image = List.filled(height * density, List.filled(width * density, none))
  if cut_for(panel, Extent { width: across, height: down }, rect_at(x, y, across, down))
      is some(cut) {
    cropped: Image = List.filled_by(cut.crop.height, row => {
      List.filled_by(cut.crop.width, column => some((cut.crop.x + column, cut.crop.y + row)))
    })

    drawn = turned(cropped, cut.rotation)
    expect cut.target.extent()
      == Extent { width: drawn[0].size * density, height: drawn.size * density }
    for row in 0..cut.target.height {
      for column in 0..cut.target.width {
        screen[cut.target.y + row][cut.target.x + column] = drawn[row / density][column / density]
      }
    }
  }

  for row, pixels in turned(screen, panel.rotation) {
    for column, pixel in pixels {
      wanted = (panel.glass().x + column / density - x, panel.glass().y + row / density - y)
      is_in_window = 0 <= wanted.0 < across and 0 <= wanted.1 < down
      expect pixel == if is_in_window { some(wanted) } else { none }
    }
  }
}

test "the largest picture and area don't overflow" {
  panel = Panel { id: "a", x: 1_000_000, y: 1_000_000, width: 100_000, height: 100_000 }
  cut = cut_for(
    panel,
    Extent { width: 2_000_000, height: 2_000_000 },
    rect_at(0, 0, 2_000_000, 2_000_000),
  )
  expect cut?.crop == panel.glass()
}

// Cuts a picture into the parts that the panels draw.
//
// A pixel of the picture belongs to whichever panel's glass is under its center. So each is drawn
// once, or not at all if it falls behind a frame, and panels needn't know about their neighbors.
import ./panel { Panel }
import ./rect { Coordinate, Extent, Length, Rect }

// A player scales `crop`, which is in the picture's pixels, to fill `target`, which is in its
// screen's. Before that, it turns the crop clockwise by `rotation` degrees.
pub data Cut { crop: Rect, target: Rect, rotation: Int }

// Returns what `panel` draws of a picture that's stretched over `area`, or none if it has no pixel
// of it.
pub fn cut_for(panel: Panel, picture: Extent, area: Rect) -> Cut? {
  claim result?.crop == crop_for(panel.glass(), picture, area)
  claim if result is some(cut) { is_upright(panel, cut.rotation) }
  claim if result is some(cut) {
    every x: Int, y: Int { cut.target.has_point(x, y) == lights_up(panel, area, x, y) }
  }

  crop = try crop_for(panel.glass(), picture, area)
  part = area.intersection(panel.glass()) else panic("a crop comes from a part of its area")
  Cut { crop, target: on_screen(panel, part), rotation: (360 - panel.rotation) % 360 }
}

fn crop_for(glass: Rect, picture: Extent, area: Rect) -> Rect? {
  claim every x: Int, y: Int {
    (result is some(crop) and crop.has_point(x, y)) == is_over(glass, picture, area, x, y)
  }

  scaled(try area.intersection(glass), area, picture)
}

// Whether the picture has a pixel at (x, y), and that pixel's center is inside `part` of the wall.
pub spec fn is_over(part: Rect, picture: Extent, area: Rect, x: Int, y: Int) -> Bool {
  0 <= x < picture.width
    and 0 <= y < picture.height
    and is_centered_in(x, picture.width, area.width, part.x - area.x, part.x + part.width - area.x)
    and is_centered_in(
      y,
      picture.height,
      area.height,
      part.y - area.y,
      part.y + part.height - area.y,
    )
}

// With `pixels` spread over `length`, this is `from <= (pixel + 1/2) * length / pixels < to`.
spec fn is_centered_in(pixel: Int, pixels: Int, length: Int, from: Int, to: Int) -> Bool {
  2 * from * pixels <= (2 * pixel + 1) * length < 2 * to * pixels
}

// Whether the panel's screen has a pixel at (x, y), and the room sees its center inside `area`.
pub spec fn lights_up(panel: Panel, area: Rect, x: Int, y: Int) -> Bool {
  (across, down) =
    (panel.resolution?.width else panel.width, panel.resolution?.height else panel.height)
  (wall_x, wall_y) =
    panel.on_wall(unit_under(x, across, panel.width), unit_under(y, down, panel.height))
  0 <= x < across and 0 <= y < down and area.has_point(wall_x, wall_y)
}

// The wall unit that a pixel's center is on, with `pixels` spread over `length`.
spec fn unit_under(pixel: Int, pixels: Length, length: Length) -> Int {
  claim if 0 <= pixel < pixels { 0 <= result < length }

  (2 * pixel + 1) * length / (2 * pixels)
}

// Whether a picture that's turned clockwise by `rotation` on this panel's screen has its rows
// running to the right, as the room sees them, and its columns running down.
pub spec fn is_upright(panel: Panel, rotation: Int) -> Bool {
  (right, down) = match rotation {
    0 => (1, 0)
    90 => (0, 1)
    180 => (-1, 0)
    270 => (0, -1)
    else => return false
  }

  (x, y) = panel.on_wall(0, 0)
  panel.on_wall(right, down) == (x + 1, y) and panel.on_wall(-down, right) == (x, y + 1)
}

// Returns the pixels whose centers are in `part`, when `pixels` are spread over `whole`.
fn scaled(part: Rect, whole: Rect, pixels: Extent) -> Rect? {
  require whole.contains(part)

  claim every x: Int, y: Int {
    (result is some(found) and found.has_point(x, y)) == is_over(part, pixels, whole, x, y)
  }

  rect.between(
    left: pixels_before(part.x - whole.x, whole.width, pixels.width),
    top: pixels_before(part.y - whole.y, whole.height, pixels.height),
    right: pixels_before(part.right() - whole.x, whole.width, pixels.width),
    bottom: pixels_before(part.bottom() - whole.y, whole.height, pixels.height),
  )
}

// Counts the pixels whose centers come before `offset`, when `pixels` are spread over `length`.
fn pixels_before(offset: Coordinate, length: Length, pixels: Length) -> Int {
  require offset <= length

  claim 0 <= result <= pixels
  claim every pixel: Int {
    (pixel < result) == ((2 * pixel + 1) * length < 2 * offset * pixels)
  }

  (2 * offset * pixels + length - 1) / (2 * length)
}

// Returns the pixels of a panel's screen that show `part` of its glass. They're counted from the
// screen's own top left corner, wherever that has been turned to.
fn on_screen(panel: Panel, part: Rect) -> Rect {
  proved require panel.glass().contains(part)

  claim every x: Int, y: Int { result.has_point(x, y) == lights_up(panel, part, x, y) }

  glass = panel.glass()
  (left, right) = (part.x - glass.x, glass.right() - part.right())
  (top, bottom) = (part.y - glass.y, glass.bottom() - part.bottom())
  (x, y) = match panel.rotation {
    0 => (left, top)
    90 => (top, right)
    180 => (right, bottom)
    else => (bottom, left)
  }

  (width, height) = if panel.is_sideways() {
    (part.height, part.width)
  } else {
    (part.width, part.height)
  }

  screen = Rect { x: 0, y: 0, width: panel.width, height: panel.height }
  scaled(Rect { x, y, width, height }, screen, panel.resolution else screen.extent())
    else panic("a screen has a pixel for each wall unit")
}

// The panels of a wall, as an installer enters them. Lengths are in wall units (see README.md).
import json { Json }
import ./name { Name }
import ./rect { Extent, Rect }

pub type Position = Int where 0 <= it <= 1_000_000
pub type Side = Int where 1 <= it <= 100_000
pub type FrameWidth = Int where 0 <= it <= 100_000

// How far a panel is turned clockwise, in degrees, as seen from the room.
pub type Rotation = Int where it is 0 | 90 | 180 | 270, "must be 0, 90, 180 or 270"

pub data Frame is Json {
  top: FrameWidth = 0,
  right: FrameWidth = 0,
  bottom: FrameWidth = 0,
  left: FrameWidth = 0,
}

// `x` and `y` are the top left corner of the panel as it hangs, frame included. The other fields
// describe it upright, as its data sheet does, and `width` and `height` leave out the frame.
//
// A screen has at least a pixel for each wall unit, so that every part of a window has pixels to be
// drawn on.
pub data Panel {
  id: Name,
  x: Position,
  y: Position,
  width: Side,
  height: Side,
  rotation: Rotation = 0,
  frame: Frame = Frame {},
  resolution: Extent? = none,
}
  where resolution is not some(pixels) or (pixels.width >= width and pixels.height >= height),
    "needs a resolution of at least its width and height"

pub Panel is Json

pub fn Panel.is_sideways(self) -> Bool { @rotation is 90 | 270 }

// Returns where on the wall one unit of a panel ends up, once the panel is turned and hung. `right`
// and `down` count from the top left corner of its glass while it's upright. The claims go by this,
// so it uses only what the installer entered.
pub spec fn Panel.on_wall(self, right: Int, down: Int) -> (Int, Int) {
  (to_left, to_right) = (@frame.left + right, @width + @frame.right - 1 - right)
  (to_top, to_bottom) = (@frame.top + down, @height + @frame.bottom - 1 - down)
  match @rotation {
    0 => (@x + to_left, @y + to_top)
    90 => (@x + to_bottom, @y + to_left)
    180 => (@x + to_right, @y + to_bottom)
    else => (@x + to_top, @y + to_right)
  }
}

// The frame's sides as they hang.
fn Panel.turned_frame(self) -> Frame {
  Frame { top, right, bottom, left } = @frame
  match @rotation {
    0 => @frame
    90 => Frame { top: left, right: top, bottom: right, left: bottom }
    180 => Frame { top: bottom, right: left, bottom: top, left: right }
    else => Frame { top: right, right: bottom, bottom: left, left: top }
  }
}

// The part of the wall that this panel lights up.
pub fn Panel.glass(self) -> Rect {
  frame = @turned_frame()
  (width, height) = if @is_sideways() { (@height, @width) } else { (@width, @height) }
  Rect { x: @x + frame.left, y: @y + frame.top, width, height }
}

// The part of the wall that this panel takes up, frame included.
pub fn Panel.outline(self) -> Rect {
  (frame, glass) = (@turned_frame(), @glass())
  Rect {
    x: @x,
    y: @y,
    width: frame.left + glass.width + frame.right,
    height: frame.top + glass.height + frame.bottom,
  }
}

pub proof fn glass_and_frame_turn_together(panel: Panel, right: Int, down: Int) {
  (x, y) = (panel.on_wall(right, down).0, panel.on_wall(right, down).1)

  claim panel.glass().has_point(x, y) == (0 <= right < panel.width and 0 <= down < panel.height)
  claim panel.outline().has_point(x, y)
    == (-panel.frame.left <= right < panel.width + panel.frame.right
      and -panel.frame.top <= down < panel.height + panel.frame.bottom)
  claim panel.outline().contains(panel.glass())
}

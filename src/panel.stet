// The panels of a wall, as an installer enters them. Lengths are in wall units (see README.md).
import json { Json }
import ./name { Name }
import ./rect { Extent, Rect }

pub type Position = Int where 0 <= it <= 1_000_000
pub type Side = Int where 1 <= it <= 100_000
pub type FrameWidth = Int where 0 <= it <= 100_000

// How far a panel is turned clockwise, in degrees, as seen from the room.
pub type Rotation = Int where it is 0 | 90 | 180 | 270, "must be 0, 90, 180 or 270"

pub data Frame is Json {
  top: FrameWidth = 0,
  right: FrameWidth = 0,
  bottom: FrameWidth = 0,
  left: FrameWidth = 0,
}

// `x` and `y` are the top left corner of the panel as it hangs, frame included. The other fields
// describe it upright, as its data sheet does, and `width` and `height` leave out the frame.
//
// A screen has at least a pixel for each wall unit, so that every part of a window has pixels to be
// drawn on.
pub data Panel {
  id: Name,
  x: Position,
  y: Position,
  width: Side,
  height: Side,
  rotation: Rotation = 0,
  frame: Frame = Frame {},
  resolution: Extent? = none,
}
  where resolution is not some(pixels) or (pixels.width >= width and pixels.height >= height),
    "needs a resolution of at least its width and height"

pub Panel is Json

pub fn Panel.is_sideways(self) -> Bool { @rotation is 90 | 270 }

// The frame's sides as they hang.
fn Panel.turned_frame(self) -> Frame {
  Frame { top, right, bottom, left } = @frame
  match @rotation {
    0 => @frame
    90 => Frame { top: left, right: top, bottom: right, left: bottom }
    180 => Frame { top: bottom, right: left, bottom: top, left: right }
    else => Frame { top: right, right: bottom, bottom: left, left: top }
  }
}

// The part of the wall that this panel lights up.
pub fn Panel.glass(self) -> Rect {
  frame = @turned_frame()
  (width, height) = if @is_sideways() { (@height, @width) } else { (@width, @height) }
  Rect { x: @x + frame.left, y: @y + frame.top, width, height }
}

// The part of the wall that this panel takes up, frame included.
pub fn Panel.outline(self) -> Rect {
  (frame, glass) = (@turned_frame(), @glass())
  Rect {
    x: @x,
    y: @y,
    width: frame.left + glass.width + frame.right,
    height: frame.top + glass.height + frame.bottom,
  }
}

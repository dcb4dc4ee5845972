// A scene is an arrangement of windows, as an operator would like it with every panel working.
import error
import json { Json }
import ./name { Name }
import ./rect { Extent, Length, Rect }

pub const max_windows = 64

// Critical and important windows are moved away from dead panels. If there's no room for one, an
// important window may stay across them, as a normal one does, and a critical one is hidden.
pub type Priority = critical | important | normal

pub table Priority.outranks(self, other: Priority) -> Bool {
  :critical  | :important or :normal => true
  :important | :normal               => true
  _          | _                     => false
}

pub type Source = Text where 1 <= it.size <= 2_000, "must have 1 to 2,000 bytes"

// `source` tells a player where to get the picture, and this service never opens it. The size is in
// the picture's own pixels.
pub data Picture is Json { source: Source, width: Length, height: Length }

pub fn Picture.extent(self) -> Extent { Extent { width: @width, height: @height } }

// The whole picture is stretched over `area`. Both `area` and `min_size` are in wall units.
pub data Window { id: Name, picture: Picture, priority: Priority, area: Rect, min_size: Extent }
  where min_size.width <= area.width and min_size.height <= area.height,
    "needs a min_size that fits in its area"

pub Window is Json

// Whether this window may be shown at `size`. Its shape is kept if some scale gives both sides,
// once they're rounded down to whole wall units.
pub spec fn Window.may_have(self, size: Extent) -> Bool {
  @min_size.width <= size.width <= @area.width
    and @min_size.height <= size.height <= @area.height
    and size.width * @area.height < (size.height + 1) * @area.width
    and size.height * @area.width < (size.width + 1) * @area.height
}

// Returns the smallest size that this window may have that's at least `least`. That needn't have
// the window's shape, so one side may have to be longer.
pub fn Window.size_covering(self, least: Extent) -> Extent {
  require @min_size.fits_in(least) and least.fits_in(@area.extent())

  claim @may_have(result) and least.fits_in(result)
  claim every size: Extent {
    if @may_have(size) and least.fits_in(size) { result.fits_in(size) }
  }

  Extent {
    width: max(least.width, least.height * @area.width / @area.height),
    height: max(least.height, least.width * @area.height / @area.width),
  }
}

// This is `min_size`, with one side lengthened if that doesn't have the window's shape.
pub fn Window.smallest_size(self) -> Extent { @size_covering(@min_size) }

// Returns this window's size when it's scaled down to fit `limit`, or none if it can't be.
pub fn Window.size_within(self, limit: Extent) -> Extent? {
  claim if result is some(size) { @may_have(size) and size.fits_in(limit) }
  claim every size: Extent {
    if @may_have(size) and size.fits_in(limit) { result is not none }
  }

  full = @area.extent()
  if full.fits_in(limit) { return full }
  if not @smallest_size().fits_in(limit) { return none }

  (width, height) = if limit.width * full.height <= limit.height * full.width {
    (limit.width, limit.width * full.height / full.width)
  } else {
    (limit.height * full.width / full.height, limit.height)
  }

  // Rounding down may have gone under a minimum that fits.
  Extent { width: max(width, @min_size.width), height: max(height, @min_size.height) }
}

pub type Windows = List<Window> where it.size <= max_windows, "must have at most 64 windows"

pub data Scene is Json { windows: Windows }

pub fn has_distinct_ids(windows: [Window]) -> Bool {
  every later in 0..windows.size {
    every earlier in 0..later { windows[earlier].id != windows[later].id }
  }
}

// Fails unless these windows could all be shown together.
pub fn Scene.check_windows(self) {
  claim succeeds
    == (has_distinct_ids(@windows) and every later in 0..@windows.size {
      every earlier in 0..later { not @windows[earlier].area.overlaps(@windows[later].area) }
    })

  if rect.find_clash(@windows, (a, b) => a.id == b.id) is some((first, second)) {
    fail error.new(422, "windows[{first}] and windows[{second}] have one id", code: "duplicate_id")
  }

  if rect.find_clash(@windows, (a, b) => a.area.overlaps(b.area)) is some((first, second)) {
    fail error.new(422, "windows[{first}] and windows[{second}] overlap", code: "overlap")
  }
}

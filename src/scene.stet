// A scene is an arrangement of windows, as an operator would like it with every panel working.
import error
import json { Json }
import ./name { Name }
import ./rect { Extent, Length, Rect }

pub const max_windows = 64

// Critical and important windows are moved away from dead panels. If there's no room for one, an
// important window may stay across them, as a normal one does, and a critical one is hidden.
pub type Priority = critical | important | normal

pub type Source = Text where 1 <= it.size <= 2_000, "must have 1 to 2,000 bytes"

// `source` tells a player where to get the picture, and this service never opens it. The size is in
// the picture's own pixels.
pub data Picture is Json { source: Source, width: Length, height: Length }

// The whole picture is stretched over `area`. Both `area` and `min_size` are in wall units.
pub data Window { id: Name, picture: Picture, priority: Priority, area: Rect, min_size: Extent }
  where min_size.width <= area.width and min_size.height <= area.height,
    "needs a min_size that fits in its area"

pub Window is Json

pub type Windows = List<Window> where it.size <= max_windows, "must have at most 64 windows"

pub data Scene is Json { windows: Windows }

// Fails unless these windows could all be shown together.
pub fn Scene.check_windows(self) {
  if rect.find_clash(@windows, (a, b) => a.id == b.id) is some((first, second)) {
    fail error.new(422, "windows[{first}] and windows[{second}] have one id", code: "duplicate_id")
  }

  if rect.find_clash(@windows, (a, b) => a.area.overlaps(b.area)) is some((first, second)) {
    fail error.new(422, "windows[{first}] and windows[{second}] overlap", code: "overlap")
  }
}

import ./rect { Extent }
import ./scene { Picture, Priority }

fn strip(x: Int, width: Int) -> Rect { Rect { x, y: 0, width, height: 10 } }

// A window that was arranged as `strip(0, 10)`, and may shrink to half as wide.
fn placed(priority: Priority, area: Rect?) -> Placement {
  picture = Picture { source: "map", width: 10, height: 10 }
  min_size = Extent { width: 5, height: 5 }
  Placement { window: Window { id: "map", picture, priority, area: strip(0, 10), min_size }, area }
}

fn is_allowed(placements: [Placement]) -> Bool {
  Layout.checked(dead: [strip(20, 10)], placements: placements) is not none
}

test "only a window that isn't critical may be on a dead panel" {
  expect is_allowed([placed(:critical, strip(10, 10)), placed(:critical, none)])
  expect not is_allowed([placed(:critical, strip(11, 10))])
  expect is_allowed([placed(each(Priority.important, Priority.normal), strip(11, 10))])
}

test "a window has to keep within its sizes, and clear of the others" {
  expect is_allowed([placed(:normal, strip(0, 5)), placed(:normal, strip(5, 10))])
  expect not is_allowed([placed(:normal, strip(0, each(4, 11)))])
  expect not is_allowed([placed(:normal, strip(0, 6)), placed(:normal, strip(5, 10))])
}

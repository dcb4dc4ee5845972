// Where each window of a scene is shown. A Layout that breaks a rule can't be made, so the planner
// is free to be clever.
import server/store
import ./rect { Rect }
import ./scene { Window }

// `area` is none if the window is hidden.
pub data Placement { window: Window, area: Rect? }

// `dead` is the outlines of the panels that were dead when this was planned.
pub type Layout { pub readonly dead: List<Rect>, pub readonly placements: List<Placement> }
  // A critical window is never laid across a dead panel.
  // allow(slow-guard): a scene has at most 64 windows.
  claim every placement in @placements {
    if placement.window.priority is :critical and placement.area is some(area) {
      every outline in @dead { not area.overlaps(outline) }
    }
  }

  // No window is smaller than its minimum, or larger than it was arranged.
  claim every placement in @placements {
    if placement.area is some(area) {
      placement.window.min_size.width <= area.width <= placement.window.area.width
        and placement.window.min_size.height <= area.height <= placement.window.area.height
    }
  }

  // No window covers another.
  // allow(slow-guard): a scene has at most 64 windows.
  claim every later in 0..@placements.size {
    every earlier in 0..later {
      if @placements[earlier].area is some(a) and @placements[later].area is some(b) {
        not a.overlaps(b)
      }
    }
  }

pub Layout is store.Row

// Returns none if these placements break a rule.
pub fn Layout.checked(dead: [Rect], placements: [Placement]) -> Layout? {
  claim if result is some(layout) { layout.dead == dead and layout.placements == placements }

  var layout = Layout { dead, placements: [] }
  for placement in placements {
    if not layout.allows(placement) { return none }
    layout.placements.push(placement)
  }

  layout
}

fn Layout.allows(self, placement: Placement) -> Bool {
  area = placement.area else return true
  window = placement.window
  is_across_dead = @dead.any(outline => area.overlaps(outline))
  not (window.priority is :critical and is_across_dead)
    and window.min_size.fits_in(area.extent())
    and area.extent().fits_in(window.area.extent())
    and not @covers_any_of(area)
}

pub fn Layout.windows(self) -> List<Window> { @placements.map(placement => placement.window) }

// Whether any window is shown on any of `area`.
pub fn Layout.covers_any_of(self, area: Rect) -> Bool {
  @placements.any(placement => placement.area is some(shown) and shown.overlaps(area))
}

pub fn Placement.is_hidden_critical(self) -> Bool {
  @window.priority is :critical and @area is none
}

pub fn hides_critical(placements: [Placement]) -> Bool {
  placements.any(placement => placement.is_hidden_critical())
}

// What became of a window. One that's `obscured` is where it was arranged, but part of it is on a
// dead panel or on none. One that's `shrunk` may have been moved too.
pub type Outcome = as_arranged | obscured | moved | shrunk | hidden

pub fn Placement.outcome(self, is_on_working_panels: Bool) -> Outcome {
  claim (result is :as_arranged) == (@area == @window.area and is_on_working_panels)
  claim (result is :hidden) == (@area is none)
  claim (result is :shrunk) == (@area is some(shown) and shown.extent() != @window.area.extent())
  claim (result is :obscured) == (@area == @window.area and not is_on_working_panels)

  area = @area else return :hidden
  if area.extent() != @window.area.extent() { return :shrunk }
  if area != @window.area { return :moved }
  if is_on_working_panels { :as_arranged } else { :obscured }
}

// A wall's panels, what's known of their health, and which are held out of service.
import json { Json }
import ./rect { Rect }
import ./setup { Setup }

// A panel is `unseen` until its player first checks in, `failed` if the player says so, and
// `silent` if the player has stopped checking in.
pub type Health = unseen | working | failed | silent

// `by` names the member of staff who made a hold, and is none for an automatic one.
pub data Hold { reason: Text, since: Moment, by: Text? }
pub Hold is Json { writes_null = true }

// `health` and `holds` are by panel id, and `health` leaves out the panels that are unseen.
pub data Hardware {
  setup: Setup,
  health: Map<Text, Health> = Map(),
  holds: Map<Text, Hold> = Map(),
}

pub fn Hardware.health_of(self, panel_id: Str) -> Health { @health.get(panel_id) else :unseen }
pub fn Hardware.is_working(self, panel_id: Str) -> Bool { @health_of(panel_id) is :working }
pub fn Hardware.is_held(self, panel_id: Str) -> Bool { @holds.has(panel_id) }

// A panel that isn't in service counts as dead.
pub fn Hardware.is_in_service(self, panel_id: Str) -> Bool {
  claim result == (@health.get(panel_id) == :working and not @holds.has(panel_id))

  @is_working(panel_id) and not @is_held(panel_id)
}

// Whether nothing but an automatic hold keeps this panel out of service.
pub fn Hardware.is_settling(self, panel_id: Str) -> Bool {
  @is_working(panel_id) and @holds.get(panel_id) is some(hold) and hold.by is none
}

pub fn Hardware.settling(self) -> List<Text> {
  claim every id: Text { result.has(id) == @is_settling(id) }

  @holds.keys().filter(id => @is_settling(id))
}

pub fn Hardware.dead_outlines(self) -> List<Rect> {
  // No other panel is counted as dead, which would excuse hiding the windows on it.
  claim every outline in result {
    any panel in @setup.panels {
      panel.outline() == outline and (@health.get(panel.id) != :working or @holds.has(panel.id))
    }
  }

  @setup.panels.filter(panel => not @is_in_service(panel.id)).map(panel => panel.outline())
}

// A panel whose id was already there keeps its health and its hold, unless that's automatic and
// those are now turned off.
pub fn Hardware.with_setup(self, take setup: Setup) -> Hardware {
  claim result.setup == setup
  claim every id: Text {
    result.health_of(id) == if setup.has_panel(id) { @health_of(id) } else { :unseen }
  }

  claim every id: Text {
    result.holds.get(id)
      == if setup.has_panel(id) and (setup.settle_seconds > 0 or @holds.get(id)?.by is not none) {
        @holds.get(id)
      } else {
        none
      }
  }

  var health = copy @health, holds = copy @holds
  health.retain((panel_id, _) => setup.has_panel(panel_id))
  holds.retain(
    (panel_id, hold) => setup.has_panel(panel_id)
      and (setup.settle_seconds > 0 or hold.by is not none)
  )
  Hardware { setup, health, holds }
}

pub fn Hardware.with_hold(self, panel_id: Str, take hold: Hold) -> Hardware {
  var changed = copy self
  changed.holds[panel_id] = hold
  changed
}

// A panel that has a hold keeps it.
pub fn Hardware.with_automatic_holds(self, panel_ids: [Text], now: Moment) -> Hardware {
  var changed = copy self
  for panel_id in panel_ids {
    if not @is_held(panel_id) {
      changed.holds[panel_id] = Hold { reason: "flapping", since: now, by: none }
    }
  }

  changed
}

pub fn Hardware.without_hold(self, panel_id: Str) -> Hardware {
  var changed = copy self
  changed.holds.retain((id, _) => id != panel_id)
  changed
}

// Ends the holds of just those of these panels that are settling.
pub fn Hardware.with_settled(self, panel_ids: [Text]) -> Hardware {
  claim result.is_after_settling(self)
  claim every id: Text {
    result.is_settling(id) == (@is_settling(id) and not panel_ids.has(id))
  }

  var changed = copy self
  changed.holds.retain((id, _) => not (panel_ids.has(id) and @is_settling(id)))
  changed
}

pub fn Hardware.with_all_settled(self) -> Hardware {
  claim result.is_after_settling(self) and result.settling().is_empty()

  @with_settled(@settling())
}

pub fn Hardware.with_health(self, panel_ids: [Text], health: Health) -> Hardware {
  claim result.is_after_news(self, panel_ids, health)

  var changed = copy self
  for panel_id in panel_ids { changed.health[panel_id] = health }
  changed
}

// Whether this has the panels and the health of `before`, but for these panels having this health.
pub spec fn Hardware.is_after_news(
  self,
  before: Hardware,
  panel_ids: [Text],
  health: Health,
) -> Bool {
  @setup == before.setup and every id: Text {
    @health_of(id) == if panel_ids.has(id) { health } else { before.health_of(id) }
  }
}

// Whether this is `before`, but that the automatic holds on some working panels may have ended.
pub spec fn Hardware.is_after_settling(self, before: Hardware) -> Bool {
  identical(@setup, before.setup) and identical(@health, before.health) and every id: Text {
    @holds.get(id) == before.holds.get(id)
      or (not @holds.has(id) and before.holds.get(id)?.by is none and @health.get(id) == :working)
  }
}

// A wall's panels, and what's known of their health.
import ./rect { Rect }
import ./setup { Setup }

// A panel is dead unless it's `working`. It's `unseen` until its player first checks in, `failed`
// if the player says so, and `silent` if the player has stopped checking in.
pub type Health = unseen | working | failed | silent

// `health` is by panel id, and leaves out the panels that are unseen.
pub data Hardware { setup: Setup, health: Map<Text, Health> = Map() }

pub fn Hardware.health_of(self, panel_id: Str) -> Health { @health.get(panel_id) else :unseen }
pub fn Hardware.is_working(self, panel_id: Str) -> Bool { @health_of(panel_id) is :working }

pub fn Hardware.dead_outlines(self) -> List<Rect> {
  // No working panel is counted as dead, which would excuse hiding the windows on it.
  claim every outline in result {
    any panel in @setup.panels {
      panel.outline() == outline and @health.get(panel.id) != :working
    }
  }

  @setup.panels.filter(panel => not @is_working(panel.id)).map(panel => panel.outline())
}

// A panel whose id was already there keeps its health.
pub fn Hardware.with_setup(self, take setup: Setup) -> Hardware {
  claim result.setup == setup
  claim every id: Text {
    result.health_of(id) == if setup.has_panel(id) { @health_of(id) } else { :unseen }
  }

  var health = copy @health
  health.retain((panel_id, _) => setup.has_panel(panel_id))
  Hardware { setup, health }
}

pub fn Hardware.with_health(self, panel_ids: [Text], health: Health) -> Hardware {
  claim result.is_after_news(self, panel_ids, health)

  var changed = copy self
  for panel_id in panel_ids { changed.health[panel_id] = health }
  changed
}

// Whether this is `before`, but for these panels having this health.
pub spec fn Hardware.is_after_news(
  self,
  before: Hardware,
  panel_ids: [Text],
  health: Health,
) -> Bool {
  @setup == before.setup and every id: Text {
    @health_of(id) == if panel_ids.has(id) { health } else { before.health_of(id) }
  }
}

// One wall of screens, and the health of the player behind each.
import server/store
import ./setup { Setup }

// A panel is dead unless it's `working`. It's `unseen` until its player first checks in, `failed`
// if the player says so, and `silent` if the player has stopped checking in.
pub type Health = unseen | working | failed | silent

// `health` is by panel id, and leaves out the panels that are unseen.
pub type Wall { pub readonly setup: Setup, health: Map<Text, Health> = Map() }
pub Wall is store.Row

pub fn Wall.new(take setup: Setup) -> Wall { Wall { setup } }

pub fn Wall.health_of(self, panel_id: Str) -> Health { @health.get(panel_id) else :unseen }

// A panel whose id was already there keeps its health.
pub fn Wall.set_up(edit self, take setup: Setup) {
  @health.retain((panel_id, _) => setup.has_panel(panel_id))
  @setup = setup
}

pub fn Wall.set_health(edit self, panel_id: Str, health: Health) { @health[panel_id] = health }

pub fn Wall.mark_silent(edit self, panel_ids: [Text]) {
  for panel_id in panel_ids { @health[panel_id] = :silent }
}

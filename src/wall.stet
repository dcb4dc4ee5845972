// One wall of screens, and the health of the player behind each.
import server/store
import ./panel { Panel }

// A panel is dead unless it's `working`. It's `unseen` until its player first checks in.
pub type Health = unseen | working | failed

pub data Player { panel: Panel, health: Health = :unseen }

pub type Wall { pub readonly players: List<Player> }
pub Wall is store.Row

pub fn Wall.new(panels: [Panel]) -> Wall { Wall { players: panels.map(panel => Player { panel }) } }

pub fn Wall.panels(self) -> List<Panel> { @players.map(player => player.panel) }

// Returns the position of a panel's player.
pub fn Wall.find_player(self, panel_id: Str) -> Size? {
  @players.find_where(player => player.panel.id == panel_id)
}

// A panel whose id was already there keeps its health.
pub fn Wall.set_panels(edit self, panels: [Panel]) {
  @players = panels.map(panel => {
    known = @players.first_where(player => player.panel.id == panel.id)
    Player { panel, health: known?.health else :unseen }
  })
}

pub fn Wall.set_health(edit self, at: Size, health: Health) { @players[at].health = health }

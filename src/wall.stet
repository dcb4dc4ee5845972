// One wall of screens.
import server/store
import ./panel { Panel }

pub type Wall { pub readonly panels: List<Panel> }
pub Wall is store.Row

pub fn Wall.new(panels: [Panel]) -> Wall { Wall { panels } }

// The stored data, and the rules that every change to it follows.
import error
import server/saved_state { Tx }
import server/store
import ./access
import ./wall { Wall }

pub type State { pub walls: store.Table<Text, Wall> = store.Table() }
pub State is store.Tables

pub const database = saved_state.Database<State>.new()

pub fn State.check_wall_exists(self, wall_id: Str) {
  if not @walls.has(wall_id) { fail error.not_found() }
}

pub State is saved_state.Stored {
  fn rules(before: State, after: State, edit tx: Tx) {
    // A new table won't compile until it's listed here.
    State { walls } = after

    same_panels = walls.all_changes(before.walls, (_, was, now) => was?.panels == now?.panels)
    is_installer = tx.role >= access.installer_role
    tx.guard_rule("only an installer changes a wall's panels", is_installer or same_panels)
    tx.guard_rule("there are at most 100 walls", walls.size() <= 100, message: "Too many walls.")
  }
}

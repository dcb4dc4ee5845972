// The stored data, and the rules that every change to it follows.
import error
import server/saved_state { Tx }
import server/store
import ./access
import ./scene { Scene }
import ./wall { Wall }

pub type State {
  pub walls: store.Table<Text, Wall> = store.Table(),
  pub scenes: store.Table<(Text, Text), Scene> = store.Table(),  // by wall and name
}

pub State is store.Tables

pub const database = saved_state.Database<State>.new()

pub fn State.check_wall_exists(self, wall_id: Str) {
  if not @walls.has(wall_id) { fail error.not_found() }
}

pub fn State.remove_wall(edit self, wall_id: Str) {
  State { walls: _, scenes: _ } = self  // A new table won't compile until it's listed here.
  @walls.remove(wall_id)
  _ = @scenes.remove_range(:under(wall_id))
}

pub State is saved_state.Stored {
  fn rules(before: State, after: State, edit tx: Tx) {
    // A new table won't compile until it's listed here.
    State { walls, scenes } = after

    same_panels = walls.all_changes(before.walls, (_, was, now) => was?.panels == now?.panels)
    is_installer = tx.role >= access.installer_role
    tx.guard_rule("only an installer changes a wall's panels", is_installer or same_panels)
    tx.guard_rule("there are at most 100 walls", walls.size() <= 100, message: "Too many walls.")

    same_scenes = scenes.all_changes(before.scenes, (_, was, now) => was == now)
    tx.guard_rule("only staff change a scene", tx.role >= access.operator_role or same_scenes)

    within_quota =
      scenes.all_changes(before.scenes, ((wall_id, _), _, _) => scenes.count_under(wall_id) <= 500)
    tx.guard_rule("a wall has at most 500 scenes", within_quota, message: "Too many scenes.")
  }
}

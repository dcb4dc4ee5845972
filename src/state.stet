// The stored data, and the rules that every change to it follows.
import error
import server/saved_state { Tx }
import server/store
import ./access
import ./hardware { Health }
import ./scene { Scene }
import ./setup { Setup }
import ./wall { Refusal, Showing, Wall }

pub data WallIndexes { switches: store.Due }

pub WallIndexes is store.Indexes<Text, Wall> {
  fn add_keys(edit self, _id: Text, wall: Wall) { @switches.add(wall.next?.switch_at) }
}

pub data PlayerKey { hash: Text }
pub data KeyIndexes { hash: store.Index<Text> }

pub KeyIndexes is store.Indexes<(Text, Text), PlayerKey> {
  fn add_keys(edit self, _panel: (Text, Text), key: PlayerKey) { @hash.add_unique(key.hash) }
}

pub data DeadlineIndexes { due: store.Index<Int> }

pub DeadlineIndexes is store.Indexes<(Text, Text), MonotonicTime> {
  fn add_keys(edit self, _panel: (Text, Text), deadline: MonotonicTime) {
    @due.add(due_key(deadline))
  }
}

// A MonotonicTime can't be an index's key itself.
pub fn due_key(time: MonotonicTime) -> Int { (time - MonotonicTime.distant_past()).micros() }

pub type Deadlines = store.Table<(Text, Text), MonotonicTime, store.Unsaved, DeadlineIndexes>

pub type State {
  pub walls: store.Table<Text, Wall, store.InMemory, WallIndexes> = store.Table(),
  pub scenes: store.Table<(Text, Text), Scene> = store.Table(),  // by wall and name

  // This and `deadlines` are by wall and panel.
  pub keys: store.Table<(Text, Text), PlayerKey, store.InMemory, KeyIndexes> = store.Table(),

  // When each working player has to check in by. These aren't saved, so that a check-in with no
  // news doesn't wait for the disk. They go by the monotonic clock, whose reading is called
  // `uptime` here, so that setting the date neither hides a silence nor invents one.
  pub deadlines: Deadlines = store.Table(),
}

pub State is store.Tables

pub const database = saved_state.Database<State>.new()

pub fn State.check_wall_exists(self, wall_id: Str) {
  if not @walls.has(wall_id) { fail error.not_found() }
}

pub fn State.wall(self, wall_id: Str) -> Wall { error.found(@walls.get(wall_id)) }

// Returns the ids of the wall and the panel.
pub fn State.panel_with_key(self, hash: Str) -> (Text, Text)? {
  @keys.find(it => it.hash, hash).map(found => found.0)
}

// Makes any switch that's due, and then the change. Saves the wall only if it's different, which it
// isn't after most check-ins.
pub fn State.change_wall(
  edit self,
  wall_id: Str,
  now: Moment,
  change: fn(edit Wall) fails Refusal,
) -> Wall {
  var wall = @wall(wall_id)
  wall.advance(now)
  change(edit wall) catch refusal { fail error.conflict("{refusal.reason}", code: "{refusal}") }
  if @walls.read(wall_id, saved => saved == wall) != true { @walls.put(wall_id, wall) }
  wall
}

// Adds a wall or changes it. The players of the panels that are gone lose their keys.
pub fn State.set_up_wall(edit self, wall_id: Str, setup: Setup, now: Moment) {
  proved require setup.is_buildable()

  if not @walls.has(wall_id) { return @walls.insert(wall_id, Wall(setup)) }

  _ = @change_wall(wall_id, now, wall => wall.set_up(setup, now))
  for key in @keys.all().under(wall_id).keys() {
    if not setup.has_panel(key.1) {
      @keys.remove(key)
      @deadlines.remove(key)
    }
  }
}

pub fn State.check_in(
  edit self,
  wall_id: Str,
  panel_id: Str,
  health: Health,
  now: Moment,
  uptime: MonotonicTime,
) -> Wall {
  wall = @change_wall(wall_id, now, wall => wall.set_health([panel_id], health, now))
  if health is :working {
    @deadlines.put((wall_id, panel_id), uptime + wall.hardware.setup.allowed_silence())
  } else {
    @deadlines.remove((wall_id, panel_id))
  }

  wall
}

// This takes all of a wall's overdue players together, since they often go quiet together.
pub fn State.mark_silent(edit self, wall_id: Str, now: Moment, uptime: MonotonicTime) {
  overdue = @deadlines.all()
    .under(wall_id)
    .to_list()
    .filter(((_, deadline)) => deadline <= uptime)
    .map((((_, panel_id), _)) => panel_id)

  if overdue.is_empty() { return }
  for panel_id in overdue { @deadlines.remove((wall_id, panel_id)) }
  _ = @change_wall(wall_id, now, wall => wall.set_health(overdue, :silent, now))
}

pub fn State.remove_wall(edit self, wall_id: Str) {
  // A new table won't compile until it's listed here.
  State { walls: _, scenes: _, keys: _, deadlines: _ } = self
  @walls.remove(wall_id)
  _ = @scenes.remove_range(:under(wall_id))
  _ = @keys.remove_range(:under(wall_id))
  _ = @deadlines.remove_range(:under(wall_id))
}

pub State is saved_state.Stored {
  // A key may be revoked while a request that used it is still running.
  fn check_caller(self, user: saved_state.AppUser, _now: Moment) {
    hash = user.key_hash else return
    if @panel_with_key(hash) is none { fail error.new(401, code: "key_revoked") }
  }

  fn rules(before: State, after: State, edit tx: Tx) {
    // A new table won't compile until it's listed here.
    State { walls, scenes, keys, deadlines: _ } = after

    same_panels =
      walls.all_changes(before.walls, (_, was, now) => was?.hardware.setup == now?.hardware.setup)
    is_installer = tx.role >= access.installer_role
    tx.guard_rule("only an installer changes a wall's panels", is_installer or same_panels)
    tx.guard_rule("there are at most 100 walls", walls.size() <= 100, message: "Too many walls.")

    switched_on_time = walls.all_changes(before.walls, (_, was, now) => {
      showing = now?.current else return true
      is_same_scene(was?.current, showing)
        or (was?.next is some(cue)
          and cue.switch_at is some(time)
          and time <= tx.now
          and is_same_scene(cue.showing, showing))
    })

    tx.guard_rule("a wall changes scene only at its switching time", switched_on_time)

    same_keys = keys.all_changes(before.keys, (_, was, now) => was == now)
    tx.guard_rule("only an installer changes a player's key", is_installer or same_keys)

    same_scenes = scenes.all_changes(before.scenes, (_, was, now) => was == now)
    tx.guard_rule("only staff change a scene", tx.role >= access.operator_role or same_scenes)

    within_quota =
      scenes.all_changes(before.scenes, ((wall_id, _), _, _) => scenes.count_under(wall_id) <= 500)
    tx.guard_rule("a wall has at most 500 scenes", within_quota, message: "Too many scenes.")
  }
}

fn is_same_scene(was: Showing?, now: Showing) -> Bool {
  was?.scene_id == now.scene_id and was?.windows() == now.windows()
}

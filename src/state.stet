// The stored data, and the changes that routes and timers make to it.
part state/deadlines, state/rules

import error
import server/saved_state { Tx }
import server/store
import ./address { PanelAddress, SceneAddress, id_of, wall_of }
import ./authority { Author }
import ./flapping { Flapping }
import ./hardware { Health }
import ./panel_times { PanelTimes }
import ./scene { Scene }
import ./schedule
import ./setup { Setup }
import ./wall { Refusal, Wall }

pub data WallIndexes { switches: store.Due, countdowns: store.Index<Moment> }

pub WallIndexes is store.Indexes<Text, Wall> {
  fn add_keys(edit self, _id: Text, wall: Wall) {
    @switches.add(wall.next?.switch_at)
    if wall.countdown_time() is some(time) { @countdowns.add(time) }
  }
}

pub data PlayerKey { hash: Text }
pub data KeyIndexes { hash: store.Index<Text> }

pub KeyIndexes is store.Indexes<PanelAddress, PlayerKey> {
  fn add_keys(edit self, _panel: PanelAddress, key: PlayerKey) { @hash.add_unique(key.hash) }
}

pub type State {
  pub walls: store.Table<Text, Wall, store.InMemory, WallIndexes> = store.Table(),
  pub scenes: store.Table<SceneAddress, Scene> = store.Table(),
  pub keys: store.Table<PanelAddress, PlayerKey, store.InMemory, KeyIndexes> = store.Table(),

  // When each working player has to check in by. These aren't saved, so that a check-in with no
  // news doesn't wait for the disk.
  pub deadlines: PanelTimes = store.Table(),

  pub flapping: Flapping = Flapping(),
}

pub State is store.Tables

pub const database = saved_state.Database<State>.new()

pub fn State.check_wall_exists(self, wall_id: Str) {
  if not @walls.has(wall_id) { fail error.not_found() }
}

pub fn State.check_panel_exists(self, wall_id: Str, panel_id: Str) {
  if @walls.read(wall_id, wall => wall.hardware.setup.has_panel(panel_id)) != true {
    fail error.not_found()
  }
}

pub fn State.wall(self, wall_id: Str) -> Wall { error.found(@walls.get(wall_id)) }

pub fn State.panel_with_key(self, hash: Str) -> PanelAddress? {
  @keys.find(it => it.hash, hash).map(((panel, _)) => panel)
}

// Makes any switch that's due, and then the change. Saves the wall only if it's different, which it
// isn't after most check-ins.
pub fn State.change_wall(
  edit self,
  wall_id: Str,
  now: Moment,
  change: fn(edit Wall) fails Refusal,
) -> Wall {
  var wall = @wall(wall_id)
  wall.advance(now)
  change(edit wall) catch refusal {
    fail error.new(refusal.status, "{refusal.reason}", code: "{refusal}")
  }

  if @walls.read(wall_id, saved => saved == wall) != true { @walls.put(wall_id, wall) }
  wall
}

// Adds a wall or changes it. The players of the panels that are gone lose their keys.
pub fn State.set_up_wall(
  edit self,
  wall_id: Str,
  setup: Setup,
  now: Moment,
  uptime: MonotonicTime,
) {
  proved require setup.is_buildable()

  claim @walls.differs_only_at(old @walls, wall_id)
  claim if succeeds {
    @walls.row(wall_id) is some(after)
      and after.hardware.setup == setup
      and if (old @walls).row(wall_id) is some(before) {
        schedule.is_kept(before, after, now) and every id: Text {
          after.hardware.health_of(id)
            == if setup.has_panel(id) { before.hardware.health_of(id) } else { :unseen }
        }
      } else {
        after.current is none and after.next is none and after.hardware.health.is_empty()
      }
  }

  claim if succeeds {
    every key: PanelAddress {
      @deadlines.row(key)
        == if wall_of(key) == wall_id and (old @walls).has(wall_id) {
          deadline_under(setup, id_of(key), (old @deadlines).row(key), uptime)
        } else {
          (old @deadlines).row(key)
        }
    }
  }

  if not @walls.has(wall_id) { return @walls.insert(wall_id, Wall(setup)) }

  @flapping.set_up_again(wall_id, @wall(wall_id).hardware.setup, setup)
  settled = @flapping.take_settled(wall_id, uptime)
  _ = @change_wall(wall_id, now, wall => wall.set_up(setup, now, settled))
  for key in @keys.all().under(wall_id).keys() {
    if not setup.has_panel(id_of(key)) { @keys.remove(key) }
  }

  @shorten_deadlines(wall_id, setup, uptime)
}

pub fn State.check_in(
  edit self,
  wall_id: Str,
  panel_id: Str,
  health: Health,
  now: Moment,
  uptime: MonotonicTime,
) -> Wall {
  claim succeeds == (old @walls).has(wall_id)
  claim @walls.differs_only_at(old @walls, wall_id)
  claim @deadlines.differs_only_at(old @deadlines, (wall_id, panel_id))

  // The player is answered from the wall that's saved, which has its news and nobody else's.
  claim if succeeds {
    @walls.row(wall_id) == result
      and (old @walls).row(wall_id) is some(before)
      and result.hardware.is_after_news(before.hardware, [panel_id], health)
      and schedule.is_kept(before, result, now)
  }

  // Operators are locked out until a switch, so one is never far off, whatever the clock has done.
  claim if succeeds and result.next?.switch_at is some(time) { time <= now + 3s }

  // Otherwise a panel that had failed would later be reported as just silent.
  claim if succeeds and health is not :working { @deadlines.row((wall_id, panel_id)) is none }

  claim if succeeds and health is :working {
    @deadlines.row((wall_id, panel_id))
      == uptime + Duration.from_seconds(result.hardware.setup.silence_seconds)
  }

  flapping = if health is :working { [] } else { @count_deaths(wall_id, [panel_id], uptime) }
  wall = @change_wall(wall_id, now, wall => wall.set_health([panel_id], health, now, flapping))
  if health is :working {
    @deadlines.put((wall_id, panel_id), uptime + wall.hardware.setup.allowed_silence())
    if wall.hardware.is_settling(panel_id) {
      @flapping.begin_wait((wall_id, panel_id), wall.hardware.setup, uptime)
    }
  } else {
    @deadlines.remove((wall_id, panel_id))
  }

  wall
}

// This takes all of a wall's overdue players together, since they often go quiet together.
pub fn State.mark_silent(edit self, wall_id: Str, now: Moment, uptime: MonotonicTime) {
  claim if (old @walls).has(wall_id) { succeeds } else { @walls.row(wall_id) is none }
  claim @walls.differs_only_at(old @walls, wall_id)
  claim every key: PanelAddress {
    @deadlines.row(key)
      == if wall_of(key) == wall_id and is_overdue(old @deadlines, key, uptime) {
        none
      } else {
        (old @deadlines).row(key)
      }
  }

  claim if (old @walls).row(wall_id) is some(before) and @walls.row(wall_id) is some(after) {
    identical(@walls, old @walls) or schedule.is_kept(before, after, now)
  }

  // Each overdue player is recorded as silent, and no other.
  claim if (old @walls).row(wall_id) is some(before) {
    @walls.row(wall_id) is some(after) and every id: Text {
      after.hardware.health_of(id)
        == if is_overdue(old @deadlines, (wall_id, id), uptime) {
          :silent
        } else {
          before.hardware.health_of(id)
        }
    }
  }

  overdue = @overdue_panels(wall_id, uptime)
  if overdue.is_empty() { return }
  @remove_deadlines(wall_id, overdue)
  flapping = @count_deaths(wall_id, overdue, uptime)
  _ = @change_wall(wall_id, now, wall => wall.set_health(overdue, :silent, now, flapping))
}

// These panels are about to be recorded as dead. This breaks off their waits, counts the deaths of
// those that are in service, and returns the ones that are to be held.
fn State.count_deaths(
  edit self,
  wall_id: Str,
  panel_ids: [Text],
  uptime: MonotonicTime,
) -> List<Text> {
  claim succeeds == (old @walls).has(wall_id)
  claim identical(self, State { ..old self, flapping: @flapping })

  (dying, settle_seconds) = @walls.read(wall_id, wall => {
    (panel_ids.filter(id => wall.hardware.is_in_service(id)), wall.hardware.setup.settle_seconds)
  }) else fail error.not_found()

  for id in panel_ids { @flapping.break_wait((wall_id, id)) }
  var flapping = List<Text>()
  for id in dying {
    if @flapping.count_death((wall_id, id), settle_seconds, uptime) { flapping.push(id) }
  }

  flapping
}

// Ends the automatic holds on a wall's panels that have been working for `settle_seconds`.
pub fn State.release_settled(edit self, wall_id: Str, now: Moment, uptime: MonotonicTime) {
  settled = @flapping.take_settled(wall_id, uptime)
  if not settled.is_empty() {
    _ = @change_wall(wall_id, now, wall => wall.settle(settled, now))
  }
}

// The waits weren't saved, so each start begins them afresh.
pub fn State.restart_waits(edit self, uptime: MonotonicTime) {
  for (wall_id, wall) in @walls.all().to_list() {
    for id in wall.hardware.settling() {
      @flapping.begin_wait((wall_id, id), wall.hardware.setup, uptime)
    }
  }
}

pub fn State.remove_wall(edit self, wall_id: Str) {
  // A new table won't compile until it's listed here.
  State { walls: _, scenes: _, keys: _, deadlines: _, flapping: _ } = self
  @walls.remove(wall_id)
  _ = @scenes.remove_range(:under(wall_id))
  _ = @keys.remove_range(:under(wall_id))
  _ = @deadlines.remove_range(:under(wall_id))
  @flapping.remove_wall(wall_id)
}

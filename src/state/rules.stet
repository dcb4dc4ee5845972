// The rules that every change to the stored data follows. One that breaks a rule saves nothing.
part of state

pub State is saved_state.Stored {
  // A key may be revoked while a request that used it is still running.
  fn check_caller(self, user: saved_state.AppUser, _now: Moment) {
    hash = user.key_hash else return
    if @panel_with_key(hash) is none { fail error.new(401, code: "key_revoked") }
  }

  fn rules(before: State, after: State, edit tx: Tx) {
    // A new table won't compile until it's listed here.
    State { walls: _, scenes: _, keys: _, deadlines: _, flapping: _ } = after

    author = Author { id: tx.user_id, role: tx.role }
    (is_installer, is_staff) = (author.is_installer(), author.is_staff())

    tx.guard_rule(
      "only an installer changes a wall's panels",
      is_installer or same_panels(before, after),
    )

    within_quota = after.walls.size() <= 100
    tx.guard_rule("there are at most 100 walls", within_quota, message: "Too many walls.")

    kept_schedule = tx.keeps_rule(
      "a switch keeps to the time that it was given",
      on_schedule(before, after, tx.now),
    )

    proved require kept_schedule

    kept_watched = tx.keeps_rule("a working player has a deadline", all_watched(before, after))
    proved require kept_watched

    tx.guard_rule(
      "only staff cue a scene or call it off",
      is_staff or same_cues(before, after, tx.now),
    )

    tx.guard_rule("only staff make or end a hold of theirs", is_staff or same_holds(before, after))
    tx.guard_rule("a player reports only its own health", own_health(before, after, author))
    tx.guard_rule("a player reports only its own readiness", own_readiness(before, after, author))
    tx.guard_rule("a player checks in only for itself", own_deadline(before, after, author))
    tx.guard_rule(
      "only an installer changes a player's key",
      is_installer or same_keys(before, after),
    )

    tx.guard_rule("only staff change a scene", is_staff or same_scenes(before, after))
    tx.guard_rule(
      "a wall has at most 500 scenes",
      scenes_within_quota(before, after),
      message: "Too many scenes.",
    )
  }
}

fn same_panels(before: State, after: State) -> Bool {
  after.walls.all_changes(before.walls, (_, was, now) => was?.hardware.setup == now?.hardware.setup)
}

fn on_schedule(before: State, after: State, time: Moment) -> Bool {
  after.walls.all_changes(before.walls, (_, was, now) => {
    wall = now else return true
    earlier = was else return wall.current is none and wall.next is none
    schedule.is_kept(earlier, wall, time)
  })
}

// A working player with no deadline could go quiet, and nobody would notice.
fn all_watched(before: State, after: State) -> Bool {
  are_watched = after.walls.all_changes(before.walls, (wall_id, was, now) => {
    wall = now else return true
    wall.hardware.setup.panels.all(panel => {
      not wall.hardware.is_working(panel.id)
        or (was is some(earlier) and earlier.hardware.is_working(panel.id))
        or after.deadlines.has((wall_id, panel.id))
    })
  })

  stay_watched = after.deadlines.all_changes(before.deadlines, ((wall_id, panel_id), _, now) => {
    now is not none or after.walls.read(wall_id, wall => wall.hardware.is_working(panel_id)) != true
  })

  are_watched and stay_watched
}

fn same_cues(before: State, after: State, time: Moment) -> Bool {
  after.walls.all_changes(before.walls, (_, was, now) => {
    authority.leaves_cue_alone(was else return true, now else return true, time)
  })
}

fn same_holds(before: State, after: State) -> Bool {
  after.walls.all_changes(before.walls, (_, was, now) => {
    authority.leaves_staff_holds_alone(
      was?.hardware else return true,
      now?.hardware else return true,
    )
  })
}

fn own_health(before: State, after: State, author: Author) -> Bool {
  after.walls.all_changes(before.walls, (wall_id, was, now) => {
    wall = now else return true
    earlier = was else return wall.hardware.health.is_empty()
    author.may_set_health(wall_id, earlier.hardware, wall.hardware)
  })
}

fn own_readiness(before: State, after: State, author: Author) -> Bool {
  after.walls.all_changes(before.walls, (wall_id, was, now) => {
    author.may_set_readiness(wall_id, was else return true, now else return true)
  })
}

// A timer may put off anyone's deadline, and an installer may shorten it.
fn own_deadline(before: State, after: State, author: Author) -> Bool {
  after.deadlines.all_changes(before.deadlines, ((wall_id, panel_id), was, now) => {
    deadline = now else return true
    is_no_later = was is some(earlier) and deadline <= earlier
    author.is_timer()
      or author.is_player_of(wall_id, panel_id)
      or (author.is_installer() and is_no_later)
  })
}

fn same_keys(before: State, after: State) -> Bool {
  after.keys.all_changes(before.keys, (_, was, now) => was == now)
}

fn same_scenes(before: State, after: State) -> Bool {
  after.scenes.all_changes(before.scenes, (_, was, now) => was == now)
}

fn scenes_within_quota(before: State, after: State) -> Bool {
  after.scenes.all_changes(before.scenes, ((wall_id, _), _, _) => {
    after.scenes.count_under(wall_id) <= 500
  })
}

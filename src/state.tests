// These tests break each rule in `State.rules` on purpose. The routes never do, so nothing else
// would notice if one were weakened.
import ./panel { Panel }

const start = Moment.epoch()
const boot = MonotonicTime.distant_past()

fn one_panel(width: Int) -> Setup {
  Setup { panels: [Panel { id: "a", x: 0, y: 0, width, height: 100 }] }
}

// Returns whether the rules let this role make an edit at `now`, to a wall that switches after 3s.
fn is_allowed(role: Int, make_edit: fn(edit State) fails error.Error, now: Moment = start) -> Bool {
  var before = State {}
  before.set_up_wall("ops", one_panel(100), start)
  _ = before.check_in("ops", "a", :working, start, boot)
  _ = before.change_wall("ops", start, wall => wall.cue("blank", [], start))

  var after = copy before, tx = saved_state.fake_tx("someone", now, role)
  make_edit(edit after)
  saved_state.run_rules(before, after, edit tx)
  tx.broken_rule is none
}

test "only an installer changes a wall's panels or its keys" {
  role = each(access.player_role, access.operator_role, access.installer_role)
  may = role == access.installer_role
  expect is_allowed(role, state => state.set_up_wall("ops", one_panel(50), start)) == may
  expect is_allowed(role, state => state.remove_wall("ops")) == may
  expect is_allowed(role, state => state.keys.put(("ops", "a"), PlayerKey { hash: "00" })) == may
}

test "only staff change a scene" {
  role = each(access.player_role, access.operator_role, access.installer_role)
  is_saved = is_allowed(role, state => state.scenes.put(("ops", "day"), Scene { windows: [] }))
  expect is_saved == (role != access.player_role)
}

fn switch(edit state: State) {
  _ = state.change_wall("ops", start + 3s, _ => {})
}

test "a wall changes scene only at its switching time" {
  expect is_allowed(access.player_role, switch, now: start + 3s)
  expect not is_allowed(access.installer_role, switch, now: start + 2999ms)
}

test "a switch whose time has come can't be withdrawn" {
  now = each(start + 2999ms, start + 3s)
  expect is_allowed(access.player_role, state => {
    _ = state.check_in("ops", "a", :failed, start, boot)
  }, now: now) == (now < start + 3s)
}

test "a switching time has to be just 3 seconds ahead" {
  offset = each(-1ms, 0ms, 1ms)
  expect is_allowed(access.operator_role, state => {
    _ = state.change_wall("ops", start + 3s, wall => wall.cue("other", [], start + 3s + offset))
  }, now: start + 3s) == (offset == 0ms)
}

test "a switching time can't be put off, or its scene swapped" {
  swaps = each(false, true)
  expect not is_allowed(access.installer_role, state => {
    _ = state.change_wall("ops", start + 1s, wall => {
      wall.set_health(["a"], :failed, start + 1s)
      if swaps { wall.cue("other", [], start + 1s) }
      wall.set_health(["a"], :working, start + 1s)
    })
  }, now: start + 1s)
}

test "a working player can't be left without a deadline" {
  expect not is_allowed(access.installer_role, state => state.deadlines.remove(("ops", "a")))
}

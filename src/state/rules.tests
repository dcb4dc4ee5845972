// These tests break each rule in `State.rules` on purpose. The routes never do, so nothing else
// would notice if one were weakened.
import ../access
import ../panel { Panel }
import ../rect { Extent, Rect }
import ../scene { Picture, Window }
import ../wall { Cue }

const start = Moment.epoch()
const boot = MonotonicTime.distant_past()

table Who   | id: Str          | role: Int {
  timer     | ""               | access.player_role
  player_a  | "player:ops:a"   | access.player_role
  player_b  | "player:ops:b"   | access.player_role
  stranger  | "player:lobby:a" | access.player_role
  operator  | "otto"           | access.operator_role
  installer | "ida"            | access.installer_role
}

fn two_panels(width: Int) -> Setup {
  a = Panel { id: "a", x: 0, y: 0, width, height: 100 }
  Setup { panels: [a, Panel { ..a, id: "b", x: 100 }] }
}

fn backdrop() -> List<Window> {
  [
    Window {
      id: "map",
      picture: Picture { source: "map", width: 200, height: 100 },
      priority: :normal,
      area: Rect { x: 0, y: 0, width: 200, height: 100 },
      min_size: Extent { width: 1, height: 1 },
    },
  ]
}

fn State.edit_wall(edit self, change: fn(edit Wall) fails Refusal, now: Moment = start) {
  _ = @change_wall("ops", now, change)
}

// A wall of two working panels, with a scene cued across both. These players are ready for it, so
// if that's both, it switches after 3s.
fn cued(ready: [Str]) -> State {
  var state = State {}
  state.set_up_wall("ops", two_panels(100), start, boot)
  for id in ["a", "b"] { _ = state.check_in("ops", id, :working, start, boot) }
  state.edit_wall(wall => wall.cue("day", backdrop(), start))
  for id in ready { state.edit_wall(wall => wall.report_ready(id, 1, start)) }
  state
}

// Returns the first rule that an edit breaks, or "" if it's allowed.
fn broken_by(
  who: Who,
  before: State,
  make_edit: fn(edit State) fails error.Error,
  now: Moment = start,
) -> Text {
  var after = copy before, tx = saved_state.fake_tx(who.id, now, who.role)
  make_edit(edit after)
  saved_state.run_rules(before, after, edit tx)
  tx.broken_rule.map(rule => "{rule.text()}") else ""
}

// Expects that just these callers may make an edit, and that it's this rule that stops the others.
fn expect_only(
  allowed: [Who],
  rule: Str,
  before: State,
  make_edit: fn(edit State) fails error.Error,
) {
  for who in Who.all {
    expect broken_by(who, before, make_edit) == if allowed.has(who) { "" } else { rule }
  }
}

test "only an installer changes a wall's panels or its keys" {
  rule = "only an installer changes a wall's panels"
  expect_only(
    [:installer],
    rule,
    cued([]),
    state => state.set_up_wall("ops", two_panels(50), start, boot),
  )
  expect_only([:installer], rule, cued([]), state => state.remove_wall("ops"))
  expect_only([:installer], "only an installer changes a player's key", cued([]), state => {
    state.keys.put(("ops", "a"), PlayerKey { hash: "00" })
  })
}

test "only staff change a scene" {
  expect_only([:operator, :installer], "only staff change a scene", cued([]), state => {
    state.scenes.put(address.of_scene("ops", "day"), Scene { windows: [] })
  })
}

test "only staff cue a scene, cue it again or call it off" {
  (staff, rule) = ([Who.operator, :installer], "only staff cue a scene or call it off")
  scene_id = each("day", "night")
  var uncued = cued([])
  uncued.edit_wall(wall => wall.cancel_cue())
  for before in [cued(["a"]), uncued] {
    expect_only(
      staff,
      rule,
      before,
      state => state.edit_wall(wall => wall.cue(scene_id, backdrop(), start)),
    )
  }

  expect_only(staff, rule, cued(["a"]), state => state.edit_wall(wall => wall.cancel_cue()))
}

test "only staff change a cue's set time, even as it's rearranged" {
  var before = cued([])
  before.edit_wall(wall => wall.cue("day", backdrop(), start, at: start + 1h))
  at: Moment? = each(none, some(start + 1m), some(start + 1h))
  expect broken_by(:player_a, before, state => {
    state.edit_wall(wall => wall.cue("day", backdrop(), start, at))
    _ = state.check_in("ops", "a", :failed, start, boot)
  }) == if at == start + 1h { "" } else { "only staff cue a scene or call it off" }
}

test "only staff make a hold in someone's name, replace it or end it" {
  (staff, rule) = ([Who.operator, :installer], "only staff make or end a hold of theirs")
  var held = cued(["a"])
  held.edit_wall(wall => { _ = wall.hold("a", "cracked", "otto", start) })
  for before in [cued(["a"]), copy held] {
    expect_only(staff, rule, before, state => {
      state.edit_wall(wall => { _ = wall.hold("a", "dim", "otto", start) })
    })
  }

  expect_only(staff, rule, held, state => state.edit_wall(wall => wall.release("a", start)))
}

test "only its own player reports a panel's health, though a timer may find it silent" {
  rule = "a player reports only its own health"
  expect_only([:player_a], rule, cued(["a"]), state => {
    _ = state.check_in("ops", "a", :failed, start, boot)
  })

  expect_only([:timer, :player_a], rule, cued(["a"]), state => {
    _ = state.check_in("ops", "a", :silent, start, boot)
  })

  var failed = cued([])
  _ = failed.check_in("ops", "a", :failed, start, boot)
  expect_only([:player_a], rule, failed, state => {
    _ = state.check_in("ops", "a", :working, start, boot)
  })
}

test "only its own player keeps a panel from going silent, but for a restart" {
  expect_only([:timer, :player_a], "a player checks in only for itself", cued([]), state => {
    _ = state.check_in("ops", "a", :working, start, boot + 1s)
  })
}

test "an installer may shorten a player's time, and other callers may not" {
  expect_only(
    [:timer, :player_a, :installer],
    "a player checks in only for itself",
    cued([]),
    state => state.deadlines.put(("ops", "a"), boot + 1s),
  )
}

test "only its own player says that a panel is ready, and an installer may withdraw that" {
  rule = "a player reports only its own readiness"
  expect_only([:player_b], rule, cued(["a"]), state => {
    state.edit_wall(wall => wall.report_ready("b", 1, start))
  })

  expect_only([:player_a, :installer], rule, cued(["a", "b"]), state => {
    state.edit_wall(wall => wall.withdraw_ready("a", start))
  })
}

test "a report of readiness isn't carried over to a new cue" {
  expect broken_by(:operator, cued(["a"]), state => state.edit_wall(wall => {
    wall.cue("night", backdrop(), start)
    wall.report_ready("a", 2, start)
  })) == "a player reports only its own readiness"
}

const on_time = "a switch keeps to the time that it was given"

fn switch(edit state: State) {
  state.edit_wall(_ => {}, start + 3s)
}

test "a wall changes scene only at its switching time" {
  expect broken_by(each(Who.all), cued(["a", "b"]), switch, now: start + 3s) == ""
  expect broken_by(:installer, cued(["a", "b"]), switch, now: start + 2999ms) == on_time
}

fn withdraw(edit state: State) { state.edit_wall(wall => wall.withdraw_ready("a", start)) }

test "a switch whose time has come can't be withdrawn" {
  expect broken_by(:player_a, cued(["a", "b"]), withdraw, now: start + 2999ms) == ""
  expect broken_by(:player_a, cued(["a", "b"]), withdraw, now: start + 3s) == on_time
}

test "a switching time has to be just 3 seconds ahead" {
  offset = each(-1ms, 0ms, 1ms)
  expect broken_by(:player_b, cued(["a"]), state => {
    state.edit_wall(wall => wall.report_ready("b", 1, start + offset))
  }) == if offset == 0ms { "" } else { on_time }
}

// No wall can be made to break this, so it goes to the rule itself.
test "a switching time can't be before its cue's set time" {
  given = cued(["a", "b"]).wall("ops").next else panic("a scene is cued")
  offset = each(-1ms, 0ms, 1us)
  timed = Cue { ..given, at: start + 3s + offset }
  expect schedule.is_timed_fairly(Cue { ..timed, switch_at: none }, timed, start) == (offset <= 0s)
  expect not schedule.is_timed_fairly(given, timed, start)
}

test "a switching time can't be put off, or its scene swapped" {
  (swaps, now) = (each(false, true), start + 1s)
  expect broken_by(
    :installer,
    cued(["a", "b"]),
    state => state.edit_wall(wall => {
      wall.withdraw_ready("a", now)
      if swaps { wall.cue("night", [], now) } else { wall.report_ready("a", 1, now) }
    }),
    now,
  ) == on_time
}

test "a working player can't be left without a deadline" {
  rule = "a working player has a deadline"
  expect broken_by(:player_a, cued([]), state => state.deadlines.remove(("ops", "a"))) == rule

  var failed = cued([])
  _ = failed.check_in("ops", "a", :failed, start, boot)
  expect broken_by(:player_a, failed, state => {
    state.edit_wall(wall => wall.set_health(["a"], :working, start))
  }) == rule
}

// Cues that have a set time.
import json
import tasks
import server/scenarios { TestClient, kill, power_loss, start, wait }
import ../instructions { Instructions }
import ../report { WallReport }
import ../scene { Window }
import ../main { with_server }
import ./calls {
  check_in, cue, cue_at, get_wall, new_player, operator, put_wall, ready, show, told, wall_report,
  working_pair, working_players,
}
import ./samples { hd_cells, hd_grid, rigid, row_of_three, scene_of }

fn two_windows(scene_id: Str) -> List<Window> {
  [
    rigid("{scene_id}-alarms", hd_cells(0, 0)),
    Window { ..rigid("{scene_id}-map", hd_cells(1, 0)), priority: :normal },
  ]
}

// Two panels that show day, and have night cued for 8 seconds after `began`.
type Handover { a: TestClient, b: TestClient, began: Moment }

fn Handover.new() -> Handover {
  (a, b) = working_pair(hd_grid(2, 1, silence_seconds: 600))
  show([a, b], "day", two_windows("day"))
  for id in ["night", "drill"] {
    expect operator().put("/walls/ops/scenes/{id}", scene_of(two_windows(id))).status() == 201
  }

  handover = Handover { a, b, began: told(a).now }
  cued = cue_at("night", handover.at())
  expect cued.status() == 202 and cued.text_at("next.at") == "{handover.at()}"
  expect cued.json_at("next.switch_at") == "null"
  for (player, window) in [(a, "night-alarms"), (b, "night-map")] {
    expect told(player).next?.tiles.map(tile => tile.window) == [window]
    expect ready(player, cued.int_at("next.revision")).status() == 204
  }

  handover
}

fn Handover.at(self) -> Moment { @began + 8s }
fn Handover.wait_until(self, time: Duration) { wait(@began + time - Clock.now()) }

fn Handover.expect_showing(self, scene_id: Str, time: Duration) {
  @wait_until(time)
  expect get_wall().text_at("current.scene") == scene_id
}

fn Handover.expect_a_time_at_6(self) {
  @wait_until(4.5s)
  expect wall_report().next?.at == @at() and get_wall().json_at("next.switch_at") == "null"

  @wait_until(6s)
  expect wall_report().next?.switch_at is some(time) and @at() <= time <= @at() + 500ms
}

fn Handover.expect_night_at_8(self) {
  @expect_showing("day", 7.5s)
  @expect_showing("night", 9s)
  expect get_wall().json_at("next") == "null"
}

test "a scene with a set time comes on then, and players hear of it 3 seconds before"
    with scenarios {
  with_server(() => {
    handover = Handover()
    expect not check_in(handover.a).contains(`"at"`)
    handover.expect_a_time_at_6()
    for player in [handover.a, handover.b] {
      expect told(player).next?.switch_at == wall_report().next?.switch_at
    }

    handover.expect_night_at_8()
  })
}

test "a scene comes on at its set time though nobody calls" with scenarios {
  with_server(() => Handover().expect_showing("night", 9s))
}

test "a cue with a set time can be called off" with scenarios {
  with_server(() => {
    handover = Handover()
    handover.wait_until(each(2s, 4.9s))
    expect operator().delete("/walls/ops/cue").status() == 204
    handover.expect_showing("day", 9s)
    expect get_wall().json_at("next") == "null"
  })
}

test "a cue can't be called off or replaced in its last 3 seconds" with scenarios {
  with_server(() => {
    handover = Handover()
    handover.expect_a_time_at_6()
    for reply in [
      operator().delete("/walls/ops/cue"),
      operator().post("/walls/ops/cue", `{"scene": "drill"}`),
      cue_at("drill", handover.at() + 1h),
    ] {
      expect reply.status() == 409 and reply.text_at("error") == "switch_under_way"
    }

    handover.expect_night_at_8()
  })
}

test "a new cue drops the old one's set time" with scenarios {
  with_server(() => {
    handover = Handover()
    handover.wait_until(2s)
    body = each(`{"scene": "drill"}`, `{"scene": "drill", "at": null}`)
    cued = operator().post("/walls/ops/cue", body)
    expect cued.status() == 202 and cued.json_at("next.at") == "null"
    for player in [handover.a, handover.b] {
      expect ready(player, cued.int_at("next.revision")).status() == 204
    }

    handover.expect_showing("day", 4.9s)
    for time in [5.1s, 9s] { handover.expect_showing("drill", time) }
    expect get_wall().json_at("next") == "null"
  })
}

test "a set time outlasts a restart" with scenarios {
  with_server(() => {
    handover = Handover()
    handover.wait_until(2s)
    power_loss()
    start([])
    handover.expect_a_time_at_6()
    handover.expect_night_at_8()
  })
}

test "if the service is down at a set time, the 3 seconds start when it's back" with scenarios {
  with_server(() => {
    handover = Handover()
    handover.wait_until(2s)
    kill()
    handover.wait_until(10s)
    start([])
    handover.expect_showing("day", 12.5s)
    handover.expect_showing("night", 14s)
  })
}

test "a set time outlasts a death that rearranges its scene" with scenarios {
  with_server(() => {
    handover = Handover()
    handover.wait_until(2s)
    _ = check_in(handover.a, "failed")
    expect get_wall().text_at("next.windows.0.outcome") == "moved"
    expect wall_report().next?.windows[0].shown == hd_cells(1, 0)

    handover.wait_until(3s)
    expect ready(handover.b, get_wall().int_at("next.revision")).status() == 204
    handover.expect_a_time_at_6()
    handover.expect_night_at_8()
  })
}

test "an at that isn't a time, or is too soon, changes nothing" with scenarios {
  with_server(() => {
    handover = Handover()
    handover.wait_until(2s)
    before = get_wall().body
    for at in [`"six"`, `""`, "8", `"2027-03-01T18:00:00"`, `"2028-02-30T18:00:00.000Z"`] {
      expect operator().post("/walls/ops/cue", "\{\"scene\": \"drill\", \"at\": {at}}").status()
        == 400
    }

    for offset in [-58s, 4s, 4.99s] {
      refused = cue_at("drill", handover.began + offset)
      expect refused.status() == 422 and refused.text_at("error") == "too_soon"
    }

    expect get_wall().body == before
    handover.expect_a_time_at_6()
    handover.expect_night_at_8()
  })
}

test "an at that's too soon is refused for that, even while a switch is under way" with scenarios {
  with_server(() => {
    players = working_players(hd_grid(2, 1))
    revision = cue("day", two_windows("day"))
    for player in players { expect ready(player, revision).status() == 204 }
    before = get_wall()
    expect before.json_at("next.switch_at") != "null"

    refused = cue_at("day", Clock.now() - 1m)
    expect refused.status() == 422 and refused.text_at("error") == "too_soon"
    expect get_wall().body == before.body
  })
}

test "a set time that's finer than a millisecond is kept to as well" with scenarios {
  with_server(() => {
    handover = Handover()
    at = handover.at() + each(1us, 210us, 999us)
    revision = cue_at("night", at).int_at("next.revision")
    for player in [handover.a, handover.b] { expect ready(player, revision).status() == 204 }
    handover.wait_until(6s)
    expect wall_report().next?.switch_at is some(time) and at <= time <= at + 20ms
  })
}

test "a set time goes by the clock, whichever way it's set beforehand" with scenarios {
  with_server(() => {
    handover = Handover()
    scenarios.move_clock(each(-5m, -1s, 4.4s))
    handover.expect_a_time_at_6()
    handover.expect_night_at_8()
  })
}

test "if the clock jumps past a set time, the 3 seconds start at once" with scenarios {
  with_server(() => {
    _ = Handover()
    wait(each(0s, 1.1s))
    scenarios.move_clock(each(6s, 1h))
    jumped = Clock.now()
    wait(250ms)
    expect wall_report().next?.switch_at is some(time) and jumped + 3s <= time <= jumped + 3.25s
    expect get_wall().text_at("current.scene") == "day"
    wait(3.1s)
    expect get_wall().text_at("current.scene") == "night"
  })
}

test "a set time that passes while the disk is full is acted on once there's room" with scenarios {
  with_server(() => {
    handover = Handover()
    scenarios.set_disk_fault(:full)
    handover.wait_until(40s)
    expect told(handover.a).next is some(next) and next.switch_at is none

    scenarios.set_disk_fault(:ok)
    handover.expect_showing("day", 42.9s)
    handover.expect_showing("night", 44.1s)
  })
}

test "a set time waits for a player that isn't ready" with scenarios {
  with_server(() => {
    handover = Handover()
    handover.wait_until(each(2s, 6s))
    expect handover.b.delete("/player/ready").status() == 204
    handover.expect_showing("day", 20s)
    expect get_wall().json_at("next.waiting_for") == `["b"]`

    expect ready(handover.b, get_wall().int_at("next.revision")).status() == 204
    handover.expect_showing("day", 22.9s)
    handover.expect_showing("night", 23.1s)
  })
}

test "a set time may be far off, and have an offset" with scenarios {
  with_server(() => {
    handover = Handover()
    cued =
      operator().post("/walls/ops/cue", `{"scene": "drill", "at": "9999-12-31T23:00:00+01:00"}`)
    for player in [handover.a, handover.b] {
      expect ready(player, cued.int_at("next.revision")).status() == 204
    }

    power_loss()
    start([])
    handover.expect_showing("day", 1m)
    expect get_wall().text_at("next.at") == "9999-12-31T22:00:00.000Z"
    expect get_wall().json_at("next.switch_at") == "null"
  })
}

test "a cue that's called off or replaced as its countdown starts comes on only if that's refused"
    with scenarios {
  (replaces, early) = (each(false, true), each(-1ms, 0ms, 1ms, 2ms))
  with_server(() => {
    handover = Handover()
    handover.wait_until(5s - early)
    replies = simulate(only: [], () => tasks.map_index(2, i => {
      if i == 0 { return check_in(handover.a) }
      if replaces {
        cue_at("drill", handover.at() + 1h)
      } else {
        operator().delete("/walls/ops/cue")
      }
    }))

    is_refused = replies[1].status() == 409
    expect is_refused or replies[1].status() == if replaces { 202 } else { 204 }
    handover.expect_showing(if is_refused { "night" } else { "day" }, 20s)
  })
}

test "whatever fails, a scene with a set time comes on, and not before it" with scenarios {
  set_time_limit(2m)
  with_server(() => {
    handover = Handover()
    handover.wait_until(4.5s)
    heard = simulate(() => {
      wait(1s)
      check_in(handover.a)
    })

    if heard.end is :status(200)
        and json.decode<Instructions>(heard.body).next?.switch_at is some(time) {
      expect time >= handover.at()
    }

    expect get_wall().text_at("current.scene") == "day" or Clock.now() >= handover.at()
    wait(4.5s)
    expect get_wall().text_at("current.scene") == "night"
  })
}

test "walls that are set for one time all keep to it, though the disk is slow" with scenarios {
  with_server(() => {
    at = Clock.now() + 1m
    for i in 0..20 {
      expect put_wall(row_of_three(silence_seconds: 3600), "w{i}").status() == 201
      expect operator().put("/walls/w{i}/scenes/blank", scene_of([])).status() == 201
      expect check_in(new_player("a", "w{i}")).status() == 200
      expect cue_at("blank", at, "w{i}").status() == 202
    }

    wait(at - 3.1s - Clock.now())
    scenarios.set_disk_fault(:slow(100ms))
    wait(2s)
    for i in 0..20 {
      report = json.decode<WallReport>(operator().get("/walls/w{i}").body)
      expect report.next?.switch_at is some(time) and at <= time <= at + 500ms
    }
  })
}

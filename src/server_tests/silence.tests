// When a player that has stopped checking in is found silent, and when it's excused.
import tasks
import server/scenarios { TestClient, kill, start, wait }
import ../panel { Panel }
import ../setup { Setup }
import ../main { with_server }
import ./calls {
  check_in, cue, get_wall, new_player, operator, outcomes, put_wall, ready, set_up_again, shown,
  wall_report, wall_showing, working_players, working_trio,
}
import ./samples { hd_cells, hd_grid, rigid, row_of_three, scene_of, wide_alarms }

test "a player that goes quiet is dead after ten seconds, until it's back" with scenarios {
  with_server(() => {
    (a, b, c) = working_trio(row_of_three())
    wait(9s)
    _ = check_in(a)
    _ = check_in(c, "failed")
    expect get_wall().text_at("health.b") == "working"

    wait(1.1s)
    expect get_wall().json_at("health") == `{"a":"working","b":"silent","c":"failed"}`
    _ = check_in(b)
    expect get_wall().text_at("health.b") == "working"
  })
}

test "the time that the service is down isn't held against the players" with scenarios {
  with_server(() => {
    (a, _, _) = working_trio(row_of_three())
    kill()
    wait(1h)
    start([])
    wait(5s)
    _ = check_in(a)
    expect get_wall().json_at("health") == `{"a":"working","b":"working","c":"working"}`

    wait(6s)
    expect get_wall().json_at("health") == `{"a":"working","b":"silent","c":"silent"}`
  })
}

test "a player has just its ten seconds, whichever way the clock is set meanwhile" with scenarios {
  with_server(() => {
    (a, _, _) = working_trio(row_of_three())
    wait(2s)
    scenarios.move_clock(each(-1h, -30s, 30s, 1h))
    wait(7.8s)
    expect get_wall().json_at("health") == `{"a":"working","b":"working","c":"working"}`

    _ = check_in(a)
    wait(300ms)
    expect get_wall().json_at("health") == `{"a":"working","b":"silent","c":"silent"}`
    wait(9.8s)
    expect get_wall().text_at("health.a") == "silent"
  })
}

test "a lower silence_seconds applies to a player that's already gone" with scenarios {
  with_server(() => {
    players = wall_showing(hd_grid(2, 1), [rigid("alarms", hd_cells(0, 0))])
    set_up_again(hd_grid(2, 1, silence_seconds: 2))
    wait(500ms)
    _ = check_in(players[1])
    wait(1s)
    _ = check_in(players[1])
    expect get_wall().text_at("health.a") == "working"

    wait(1s)
    expect get_wall().json_at("health") == `{"a":"silent","b":"working"}`
    expect outcomes() == ["moved"] and shown() == [some(hd_cells(1, 0))]
  })
}

test "setting a wall up again gives no player more time" with scenarios {
  with_server(() => {
    _ = working_players(hd_grid(2, 1, silence_seconds: 10))
    wait(8s)
    set_up_again(hd_grid(2, 1, silence_seconds: each(5, 10, 600)))
    wait(1.5s)
    expect get_wall().text_at("health.a") == "working"
    wait(1s)
    expect get_wall().text_at("health.a") == "silent"
  })
}

type Seconds = Int where 2 <= it <= 5
type Beat = a_checks_in | b_checks_in | set_up(Seconds) | restart | second
type Beats = List<Beat> where it.size <= 16

test "a player is silent just when its time is up, however silence_seconds changes" (beats: Beats)
    with scenarios {
  at_first = each(5, 3600)
  with_server(() => {
    var allowed = at_first, left = [at_first, at_first]
    players = working_players(hd_grid(2, 1, allowed))
    for beat in beats + List.filled(5, Beat.second) {
      match beat {
        :a_checks_in | :b_checks_in => {
          seat = if beat is :a_checks_in { 0 } else { 1 }
          _ = check_in(players[seat])
          left[seat] = allowed
        }
        :set_up(seconds) => {
          allowed = seconds
          set_up_again(hd_grid(2, 1, allowed))
          for edit time in left { time = min(time, allowed) }
        }
        :restart => {
          kill()
          start([])
          for edit time in left {
            if time > 0 { time = allowed }
          }
        }
        :second => {
          wait(1.1s)  // This keeps clear of the deadlines themselves.
          for edit time in left { time -= 1 }
        }
      }

      expect wall_report().health.values().map(health => health is :working)
        == left.map(time => time > 0)
    }
  })
}

test "silence is noticed on every wall, and recorded once the disk works again" with scenarios {
  with_server(() => {
    _ = working_players(row_of_three())
    expect put_wall(row_of_three(), "lobby").status() == 201
    expect check_in(new_player("a", "lobby")).status() == 200
    scenarios.set_disk_fault(:full)
    wait(15s)
    scenarios.set_disk_fault(:ok)
    wait(1.1s)
    expect get_wall().json_at("health") == `{"a":"silent","b":"silent","c":"silent"}`
    expect operator().get("/walls/lobby").text_at("health.a") == "silent"
  })
}

test "players aren't silent for having checked in while a switch couldn't be saved" with scenarios {
  with_server(() => {
    (a, b, _) = working_trio(row_of_three())
    revision = cue("day", [wide_alarms()])
    for player in [a, b] { expect ready(player, revision).status() == 204 }
    scenarios.set_disk_fault(:full)
    for _ in 0..4 {
      wait(4s)
      for player in [a, b] { expect check_in(player).status() == 507 }
    }

    scenarios.set_disk_fault(:ok)
    wait(1.1s)
    expect get_wall().json_at("health") == `{"a":"working","b":"working","c":"silent"}`
  })
}

test "a check-in that can't be saved gives a player its ten seconds, and no more" with scenarios {
  with_server(() => {
    (a, b, _) = working_trio(row_of_three())
    revision = cue("day", [wide_alarms()])
    for player in [a, b] { expect ready(player, revision).status() == 204 }
    scenarios.set_disk_fault(:full)
    wait(4s)
    expect check_in(a).status() == 507

    wait(1s)
    scenarios.set_disk_fault(:ok)
    wait(8.5s)
    expect get_wall().text_at("health.a") == "working"
    wait(1s)
    expect get_wall().text_at("health.a") == "silent"
  })
}

test "a report of failure that can't be saved gives a player no more time" with scenarios {
  with_server(() => {
    (a, _, _) = working_trio(row_of_three())
    scenarios.set_disk_fault(:full)
    for _ in 0..2 {
      wait(4s)
      expect check_in(a, "failed").status() == 507
    }

    wait(1s)
    scenarios.set_disk_fault(:ok)
    wait(1.5s)
    expect get_wall().text_at("health.a") == "silent"
  })
}

// Keeps the service from hearing anyone for a while, by holding every write to the disk until then.
fn stall(length: Duration) {
  _ = tasks.map_index(2, i => {
    if i == 0 {
      began = Clock.monotonic()
      expect operator().with_timeout(1m).put("/walls/ops/scenes/slow", scene_of([])).status() == 201
      expect Clock.monotonic() >= began + length
    } else {
      var left = length
      while left > 0s {
        scenarios.set_disk_fault(:slow(left), optional: true)
        _ = tasks.sleep(100ms)
        left -= 100ms
      }

      scenarios.set_disk_fault(:ok)
    }
  })

  expect operator().delete("/walls/ops/scenes/slow").status() == 204
}

test "the time that the service is stalled isn't held against the players" with scenarios {
  with_server(() => {
    _ = working_players(row_of_three())
    stall(12s)
    wait(900ms)
    expect get_wall().json_at("health") == `{"a":"working","b":"working","c":"working"}`
  })
}

// The store's own upkeep meets this stall a minute in, and draws it out past a request's 30
// seconds.
test "a write that outlasts its time limit is still answered as saved" with scenarios {
  with_server(() => {
    _ = working_players(row_of_three())
    wait(49.86s)
    stall(20s)
  })
}

// The service runs for up to a second, and then stalls. Both are in tenths of a second.
type Running = Int where 1 <= it <= 10
type Stalled = Int where 1 <= it <= 250
type Hiccups = List<(Running, Stalled)> where it.size <= 4

test "whatever stalls the service, it finds the dead player and no other" (hiccups: Hiccups)
    with scenarios {
  allowed = each(2, 10)
  with_server(() => {
    (a, b, _) = working_trio(row_of_three(silence_seconds: allowed))
    for (running, stalled) in hiccups {
      wait(100ms * running)
      stall(100ms * stalled)
      wait(300ms)  // The check-ins that were held up needn't be the first thing that it does.
      expect get_wall().text_at("health.a") == "working"
      for player in [a, b] { _ = check_in(player) }
    }

    // b dies just as a stall ends, and gets no more time for that.
    stall(20s)
    _ = check_in(b)
    for _ in 0..allowed {
      _ = check_in(a)
      wait(1s)
    }

    wait(300ms)
    expect get_wall().json_at("health") == `{"a":"working","b":"silent","c":"silent"}`
  })
}

test "a service that keeps stalling still finds a dead player" with scenarios {
  with_server(() => {
    _ = working_players(row_of_three())
    for _ in 0..25 { stall(2s) }
    expect get_wall().text_at("health.a") == "silent"
  })
}

// `walls` of 50 panels start up at once, and each save takes `delay`. The wall that's watched has a
// `silence_seconds` of `allowed`, and its players give up on a reply after `patience`.
data Rush { walls: Int, delay: Duration, allowed: Int = 2, patience: Duration = 1m }

// Checks in once a second, or as soon as its last check-in ends if that's later.
fn check_in_for(time: Duration, player: TestClient) {
  end = Clock.monotonic() + time
  while Clock.monotonic() < end {
    next = Clock.monotonic() + 1s
    _ = check_in(player)
    _ = tasks.sleep(next - Clock.monotonic())
  }
}

// a and b check in on time throughout, and c stops for good as the rush begins.
fn expect_just_c_to_be_silent(rush: Rush) {
  players =
    wall_showing(hd_grid(3, 1), [rigid("alarms", hd_cells(0, 0)), rigid("map", hd_cells(1, 0))])
  panels = List.filled_by(50, i => Panel { id: "p{i}", x: i, y: 0, width: 1, height: 1 })
  setup = Setup { panels, silence_seconds: 3600 }
  var crowd = List<TestClient>()
  for i in 0..rush.walls {
    expect put_wall(setup, "w{i}").status() == 201
    crowd.append(panels.map(panel => new_player(panel.id, "w{i}").with_timeout(2m)))
  }

  set_up_again(hd_grid(3, 1, rush.allowed))
  scenarios.set_disk_fault(:slow(rush.delay), optional: true)
  _ = tasks.map_index(3, i => {
    if i < 2 {
      return check_in_for(1m + rush.delay * 4, players[i].with_timeout(rush.patience))
    }

    _ = tasks.map(crowd, player => check_in(player))
    scenarios.set_disk_fault(:ok)
    _ = tasks.sleep(rush.delay + Duration.from_seconds(rush.allowed) + 1s)
    expect get_wall().text_at("health.c") == "silent"
  })

  expect get_wall().json_at("health") == `{"a":"working","b":"working","c":"silent"}`
  expect get_wall().int_at("current.revision") == 1
}

test "players that check in on time aren't silent while other walls start up" with scenarios {
  set_time_limit(3m)
  with_server(() => expect_just_c_to_be_silent(Rush { walls: 99, delay: 350ms }))
}

test "whatever the rush is like, it costs a wall just the player that has stopped" with scenarios {
  set_time_limit(5m)
  rush = each(
    Rush { walls: 99, delay: 190ms },
    Rush { walls: 99, delay: 400ms, allowed: 3, patience: 1s },
    Rush { walls: 40, delay: 1.5s },
    Rush { walls: 15, delay: 5s, patience: 5s },
    Rush { walls: 1, delay: 35s },
  )

  with_server(() => expect_just_c_to_be_silent(rush))
}

test "a crowd that comes every second doesn't hide a dead player" with scenarios {
  with_server(() => {
    _ = working_players(hd_grid(1, 1, silence_seconds: 2))
    expect put_wall(row_of_three(silence_seconds: 3600), "lobby").status() == 201
    other = new_player("a", "lobby")
    scenarios.set_disk_fault(:slow(250ms))
    for _ in 0..4 {
      next = Clock.monotonic() + 1s
      _ = tasks.map_index(400, i => check_in(other, ["working", "failed"][i % 2]))
      wait(next - Clock.monotonic())
    }

    expect get_wall().text_at("health.a") == "silent"
  })
}

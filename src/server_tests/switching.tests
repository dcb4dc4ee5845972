// Cueing a scene, reporting ready for it, and switching to it.
import tasks
import server/scenarios { power_loss, start, wait }
import ../main { with_server }
import ./calls {
  check_in, cue, get_wall, new_player, operator, ready, show, tiles, told, working_players,
  working_trio,
}
import ./samples { row_of_three, scene_of, wide_alarms, window_on }

test "a scene gets its time when the last player involved is ready" with scenarios {
  with_server(() => {
    (a, b, _) = working_trio(row_of_three())
    revision = cue("day", [window_on(0, "alarms", :critical), window_on(1, "map", :normal)])
    expect get_wall().json_at("next.waiting_for") == `["a","b"]`
    expect ready(a, revision).status() == 204
    expect ready(b, revision + 1).text_at("error") == "stale_revision"
    expect get_wall().json_at("next.switch_at") == "null"

    expect ready(b, revision).status() == 204
    expect get_wall().json_at("next.switch_at") != "null"
      and get_wall().json_at("current") == "null"
    expect operator().delete("/walls/ops/cue").text_at("error") == "switch_under_way"

    wait(3s)
    expect get_wall().text_at("current.scene") == "day" and get_wall().json_at("next") == "null"
    expect ready(b, revision).text_at("error") == "nothing_cued"
  })
}

test "a player that restarts or is replaced has to report again" with scenarios {
  with_server(() => {
    (a, b, _) = working_trio(row_of_three())
    revision = cue("day", [window_on(0, "alarms", :critical), window_on(1, "map", :normal)])
    for player in [a, b] { expect ready(player, revision).status() == 204 }
    expect a.delete("/player/ready").status() == 204
    _ = new_player("b")
    expect get_wall().json_at("next.waiting_for") == `["a","b"]`
    expect get_wall().json_at("next.switch_at") == "null"

    expect operator().delete("/walls/ops/cue").status() == 204
    expect operator().delete("/walls/ops/cue").status() == 409
    expect operator().post("/walls/ops/cue", `{"scene": "night"}`).status() == 404
  })
}

test "editing or deleting a scene doesn't change what's showing" with scenarios {
  with_server(() => {
    (a, b, _) = working_trio(row_of_three())
    show([a, b], "day", [wide_alarms()])
    before = tiles(a)
    expect operator().put("/walls/ops/scenes/day", scene_of([])).status() == 200
    expect operator().delete("/walls/ops/scenes/day").status() == 204
    expect tiles(a) == before
  })
}

test "a switching time outlasts a power failure" with scenarios {
  with_server(() => {
    (a, b, _) = working_trio(row_of_three())
    revision = cue("day", [wide_alarms()])
    for player in [a, b] { expect ready(player, revision).status() == 204 }
    before = told(a).next
    power_loss()
    start([])
    expect told(a).next == before
    wait(3s)
    expect tiles(a) == before?.tiles
  })
}

test "a switch stays made if the clock is set back, though no player has checked in"
    with scenarios {
  with_server(() => {
    (a, b, _) = working_trio(row_of_three())
    show([a, b], "day", [wide_alarms()])
    scenarios.move_clock(-1h)
    expect get_wall().text_at("current.scene") == "day"
    expect told(a).current?.scene == "day"
  })
}

test "setting the clock back doesn't lock operators out until an old switching time"
    with scenarios {
  with_server(() => {
    (a, b, _) = working_trio(row_of_three())
    revision = cue("day", [wide_alarms()])
    for player in [a, b] { expect ready(player, revision).status() == 204 }
    scenarios.move_clock(-1h)
    expect told(a).next?.switch_at == told(b).next?.switch_at

    wait(3.1s)
    expect told(a).current?.scene == "day"
    _ = cue("emergency", [])
  })
}

test "players who report at the same moment all hear one time" with scenarios {
  with_server(() => {
    players = working_players(row_of_three())
    revision = cue("day", [wide_alarms(), window_on(2, "map", :normal)])
    heard = simulate(only: [], () => tasks.map_index(3, i => {
      expect ready(players[i], revision).status() == 204
      told(players[i]).next?.switch_at
    }))

    times = heard.filter_map(time => time)
    expect not times.is_empty() and times.all(time => time == times[0])
  })
}

test "a failure that races the last report leaves no time for the old layout" with scenarios {
  with_server(() => {
    (a, b, _) = working_trio(row_of_three())
    revision = cue("day", [wide_alarms()])
    expect ready(a, revision).status() == 204
    _ = simulate(only: [], () => tasks.map_index(2, i => {
      if i == 0 { ready(b, revision) } else { check_in(a, "failed") }
    }))

    expect get_wall().json_at("next.switch_at") == "null"
    expect get_wall().json_at("next.waiting_for") == `["b","c"]`
  })
}

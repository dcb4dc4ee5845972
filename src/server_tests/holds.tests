// Holds that staff make.
import tasks
import server/scenarios { TestClient, power_loss, start, wait }
import ../scene { Window }
import ../main { with_server }
import ./calls {
  check_in, cue, expect_just_y_is_hidden, forced, get_wall, hold, installer, new_player, operator,
  outcomes, pair_with_alarms, previewed, ready, release, set_up_again, show, shown, tiles, told,
  wall_report, wall_showing, working_pair, working_players,
}
import ./samples { alarms_and_map, five_windows, hd_cells, hd_grid, rigid }

fn expect_a_is_held_by_otto(a: TestClient) {
  expect outcomes() == ["moved"] and shown() == [some(hd_cells(1, 0))]
  expect get_wall().json_at("current.windows.0.dead_panels") == `["a"]`
  expect get_wall().text_at("health.a") == "working"
  expect get_wall().text_at("holds.a.reason") == "cracked"
    and get_wall().text_at("holds.a.by") == "otto"
  expect check_in(a).json_at("held") == "true" and tiles(a).is_empty()
}

test "a held panel counts as dead until it's released, whatever else happens" with scenarios {
  with_server(() => {
    (a, b) = pair_with_alarms()
    began = told(a).now
    reply = hold("a")
    expect reply.status() == 200 and reply.body == get_wall().body
    expect wall_report().holds.get("a") is some(it) and began <= it.since <= told(a).now
    expect_a_is_held_by_otto(a)
    expect check_in(b).json_at("held") == "false" and tiles(b).size == 1

    power_loss()
    start([])
    expect_a_is_held_by_otto(a)
    new_a = new_player("a")
    expect_a_is_held_by_otto(new_a)
    set_up_again(hd_grid(2, 1))
    expect_a_is_held_by_otto(new_a)

    released = release("a")
    expect released.status() == 200 and released.json_at("holds") == `{}`
    expect outcomes() == ["as_arranged"] and not told(new_a).held and tiles(new_a).size == 1
    expect release("a").body == released.body
  })
}

test "a hold replaces the one that a panel has" with scenarios {
  with_server(() => {
    _ = pair_with_alarms()
    first = hold("a")
    wait(1s)
    second = installer().put("/walls/ops/panels/a/hold", `{"reason": "on order"}`)
    expect second.text_at("holds.a.reason") == "on order" and second.text_at("holds.a.by") == "ida"
    expect second.text_at("holds.a.since") != first.text_at("holds.a.since")
    expect second.json_at("current") == first.json_at("current")
    expect installer().delete("/walls/ops/panels/a/hold").json_at("holds") == `{}`
  })
}

test "a held panel holds up no switch, and draws none of an obscured window" with scenarios {
  with_server(() => {
    (a, b) = working_pair(hd_grid(2, 1))
    revision = cue("day", [Window { ..rigid("map", hd_cells(0, 0, across: 2)), priority: :normal }])
    expect ready(a, revision).status() == 204

    reply = hold("b")
    expect reply.int_at("next.revision") == revision and reply.json_at("next.waiting_for") == "[]"
    expect reply.text_at("next.windows.0.outcome") == "obscured"
    heard = told(b)
    expect heard.next?.switch_at is some(time) and heard.now + 2.9s < time <= heard.now + 3s
    expect heard.next?.tiles.size == 0 and ready(b, revision).status() == 409

    wait(1s)
    released = release("b")
    expect released.json_at("next.switch_at") == "null"
    expect released.json_at("next.waiting_for") == `["b"]`

    _ = hold("b")
    wait(3.1s)
    expect outcomes() == ["obscured"] and tiles(a).size == 1 and tiles(b).is_empty()
  })
}

test "a hold that changes the next scene withdraws its time" with scenarios {
  with_server(() => {
    players = working_players(hd_grid(2, 1))
    revision = cue("day", [rigid("alarms", hd_cells(0, 0))])
    for player in players { expect ready(player, revision).status() == 204 }
    reply = hold("a")
    expect reply.int_at("next.revision") > revision and reply.json_at("next.switch_at") == "null"
    expect reply.json_at("next.waiting_for") == `["b"]`
  })
}

test "a held panel's silence is recorded, and keeps it dead once it's released" with scenarios {
  with_server(() => {
    (a, b) = pair_with_alarms(hd_grid(2, 1, silence_seconds: 2))
    _ = hold("a")
    for _ in 0..5 {
      wait(500ms)
      _ = check_in(b)
    }

    expect get_wall().text_at("health.a") == "silent" and get_wall().text_at("holds.a.by") == "otto"
    expect release("a").status() == 200 and shown() == [some(hd_cells(1, 0))]
    _ = check_in(a)
    expect outcomes() == ["as_arranged"]
  })
}

test "only staff hold or release a panel, which has to exist, and a hold needs a reason"
    with scenarios {
  with_server(() => {
    (a, _) = pair_with_alarms()
    body = `{"reason": "cracked"}`
    for (client, path, refusal) in [
      (a, "/walls/ops/panels/a/hold", 403),
      (operator(), "/walls/lobby/panels/a/hold", 404),
      (operator(), "/walls/ops/panels/c/hold", 404),
    ] {
      expect client.put(path, body).status() == refusal and client.delete(path).status() == refusal
    }

    for reason in ["", "é".repeat(201)] {
      expect hold("a", body.replace("cracked", reason)).status() == 400
    }

    expect hold("a", `{}`).status() == 400 and get_wall().json_at("holds") == `{}`
    expect hold("a", body.replace("cracked", "é".repeat(200))).status() == 200
  })
}

test "a hold goes with its panel" with scenarios {
  with_server(() => {
    _ = pair_with_alarms()
    expect hold("b").status() == 200
    set_up_again(hd_grid(1, 1))
    set_up_again(hd_grid(2, 1))
    expect get_wall().text_at("health.b") == "unseen" and get_wall().json_at("holds") == `{}`
  })
}

test "holding a panel rearranges the wall as its death would" with scenarios {
  with_server(() => {
    _ = wall_showing(hd_grid(3, 3), five_windows())
    expect hold("g").status() == 200
    expect_just_y_is_hidden()
  })
}

test "a hold that would hide a critical window can be previewed, and has to be forced"
    with scenarios {
  scene = each("current", "next")
  with_server(() => {
    players = working_players(hd_grid(2, 1))
    if scene == "current" {
      show(players, "day", alarms_and_map())
    } else {
      _ = cue("day", alarms_and_map())
    }

    before = get_wall().body

    refused = hold("a")
    expect refused.status() == 409 and refused.text_at("error") == "would_hide_critical"
    expect refused.text_at("message") == "that would hide these critical windows: map"

    preview = hold("a", previewed)
    expect preview.status() == 200 and preview.text_at("holds.a.by") == "otto"
    expect preview.text_at("{scene}.windows.0.outcome") == "moved"
    expect preview.text_at("{scene}.windows.1.outcome") == "hidden"
    expect hold("a", `{"reason": "cracked", "preview": true, "force": true}`).status() == 200
    expect hold("c", previewed).status() == 404
    expect get_wall().body == before

    expect hold("a", forced).status() == 200 and wall_report().holds.has("a")
    expect get_wall().json_at(scene) == preview.json_at(scene)
  })
}

test "a refusal names each window that's shown now and would be hidden, in either scene"
    with scenarios {
  with_server(() => {
    _ = wall_showing(hd_grid(2, 1), alarms_and_map())
    _ = cue("night", [rigid("clock", hd_cells(0, 0)), rigid("line", hd_cells(1, 0))])
    expect hold("a").text_at("message").ends_with(": map, line")
    _ = cue("evening", alarms_and_map())
    expect hold("a").text_at("message").ends_with(": map")

    // A window that's hidden already doesn't stand in the way.
    expect hold("a", forced).status() == 200 and hold("a").status() == 200
    expect hold("b").text_at("message").ends_with(": alarms")
  })
}

test "of two holds at once that together would hide a critical window, one is refused"
    with scenarios {
  with_server(() => {
    _ = pair_with_alarms()
    replies = simulate(only: [], () => tasks.map_index(2, i => hold(["a", "b"][i])))
    expect replies.map(reply => reply.status()).sorted() == [200, 409]
    expect wall_report().holds.size == 1 and shown()[0] is not none
  })
}

test "whatever fails, a hold and the rearrangement are saved together" with scenarios {
  with_server(() => {
    _ = pair_with_alarms()
    reply = simulate(() => hold("a"))
    is_held = wall_report().holds.has("a")
    expect outcomes() == [if is_held { "moved" } else { "as_arranged" }]
    if reply.end is :status(200) { expect is_held }
  })
}

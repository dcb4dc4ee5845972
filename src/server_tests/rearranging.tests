// Where windows go as panels die, and what operators and players are told of that.
import server/scenarios { wait }
import ../rect { Rect }
import ../scene { Picture, Window }
import ../main { with_server }
import ./calls {
  check_in, cue, expect_just_y_is_hidden, fail_in_turn, get_wall, outcomes, ready, show, shown,
  tiles, told, wall_showing, working_trio,
}
import ./samples {
  exact, five_windows, flexible, hd_cells, hd_grid, important, normal, rigid, row_of_three,
  wide_alarms, window_on,
}

test "operators are told what was moved, shrunk and hidden as panels die" with scenarios {
  with_server(() => {
    (a, b, c) = working_trio(row_of_three())
    show([a, b, c], "day", [
      window_on(0, "alarms", :critical),
      window_on(1, "map", :normal),
      window_on(2, "queue", :important),
    ])
    expect outcomes() == ["as_arranged", "as_arranged", "as_arranged"]

    _ = check_in(a, "failed")
    expect outcomes() == ["moved", "hidden", "as_arranged"]
    expect get_wall().json_at("current.windows.0.dead_panels") == `["a"]`
    expect get_wall().json_at("current.windows.0.shown")
      == `{"x":210,"y":10,"width":180,"height":80}`

    _ = check_in(b)
    wait(8s)  // c has now been silent for too long.
    expect outcomes() == ["shrunk", "shrunk", "shrunk"]

    for player in [a, b, c] { _ = check_in(player) }
    expect outcomes() == ["as_arranged", "as_arranged", "as_arranged"]
  })
}

test "a normal window that stays across a dead panel is reported too" with scenarios {
  with_server(() => {
    (a, b, c) = working_trio(row_of_three())
    backdrop = Window {
      ..window_on(0, "map", :normal),
      area: Rect { x: 0, y: 0, width: 600, height: 100 },
    }

    show([a, b, c], "day", [backdrop])
    _ = check_in(b, "failed")
    expect outcomes() == ["obscured"]
  })
}

test "players get crops that leave out just what's behind the frames, and one time" with scenarios {
  with_server(() => {
    (a, b, c) = working_trio(row_of_three())
    revision = cue("day", [wide_alarms()])
    expect check_in(a).json_at("next.tiles.0.crop") == `{"x":0,"y":0,"width":1800,"height":800}`
    expect check_in(b).json_at("next.tiles.0.crop") == `{"x":2000,"y":0,"width":1800,"height":800}`
    expect check_in(b).json_at("next.tiles.0.target") == `{"x":0,"y":0,"width":180,"height":80}`
    expect check_in(c).json_at("next.tiles") == "[]"

    expect ready(a, revision).status() == 204
    expect told(a).next is some(next) and next.is_ready and next.switch_at is none
    expect ready(b, revision).status() == 204
    first = told(a)
    switch_at = first.next?.switch_at else panic("everyone is ready")
    expect first.now + 2.9s < switch_at <= first.now + 3s

    wait(2s)
    expect [a, b, c].all(player => told(player).next?.switch_at == switch_at)
    wait(1s)
    expect tiles(a) == first.next?.tiles and told(a).current?.revision == revision
  })
}

test "a critical window leaves a panel as soon as it fails, and comes back with it" with scenarios {
  with_server(() => {
    (a, b, c) = working_trio(row_of_three())
    show([a, b], "day", [wide_alarms()])
    (left, right) = (tiles(a), tiles(b))

    expect tiles(a, "failed").is_empty()
    expect tiles(b) == left and tiles(c) == right

    expect tiles(b, "failed").is_empty()
    expect tiles(c).map(tile => (tile.crop.width, tile.target.width)) == [(3800, 180)]

    for player in [a, b] { _ = check_in(player) }
    expect tiles(a) == left and tiles(b) == right and tiles(c).is_empty()
  })
}

test "a picture of one pixel is drawn by just the panel that's under its center" with scenarios {
  with_server(() => {
    picture = Picture { source: "lamp", width: 1, height: 1 }
    players =
      wall_showing(hd_grid(3, 1), [Window { ..rigid("lamp", hd_cells(0, 0, across: 3)), picture }])
    expect outcomes() == ["as_arranged"]
    expect tiles(players[1]).map(tile => (tile.crop, tile.target))
      == [(Rect { x: 0, y: 0, width: 1, height: 1 }, hd_cells(0, 0))]
    expect tiles(players[0]).is_empty() and tiles(players[2]).is_empty()
  })
}

// This runs many times, with a crash, a power loss, a full disk or a failed sync at each write.
test "whatever fails, a panel's death and the rearrangement are saved together" with scenarios {
  with_server(() => {
    (a, b, _) = working_trio(row_of_three(silence_seconds: 3600))
    show([a, b], "day", [wide_alarms()])
    reply = simulate(() => check_in(a, "failed"))

    after = get_wall()
    is_dead = after.text_at("health.a") == "failed"
    expect after.int_at("current.windows.0.shown.x") == if is_dead { 210 } else { 10 }
    if reply.end is :status(200) { expect is_dead }
  })
}

test "two strips and a clock are all shown on eight panels of nine" with scenarios {
  with_server(() => {
    players = wall_showing(hd_grid(3, 3), [
      rigid("clock", hd_cells(1, 1)),
      rigid("alarms", hd_cells(0, 0, across: 3)),
      rigid("line", hd_cells(0, 2, across: 3)),
    ])

    _ = check_in(players[6], "failed")
    expect shown()[0] is some(clock) and hd_cells(1, 2, across: 2).contains(clock)
    expect [0, 1].all(row => shown()[1..].has(hd_cells(0, row, across: 3)))

    _ = check_in(players[6])
    expect outcomes() == ["as_arranged", "as_arranged", "as_arranged"]
  })
}

test "the critical windows are all shown, though the important ones can't be" with scenarios {
  with_server(() => {
    players = wall_showing(hd_grid(3, 3), five_windows())
    _ = check_in(players[6], "failed")
    expect_just_y_is_hidden()
  })
}

test "a map and a strip change ends, so that every window is shown" with scenarios {
  with_server(() => {
    players = wall_showing(hd_grid(5, 2), [
      rigid("clock", hd_cells(1, 1)),
      rigid("map", hd_cells(3, 0, across: 2, down: 2)),
      rigid("line", hd_cells(0, 0, across: 3)),
    ])

    _ = check_in(players[3], "failed")
    expect shown()[0] == hd_cells(2, 0) or shown()[0] == hd_cells(4, 0)
    expect shown()[1] == hd_cells(0, 0, across: 2, down: 2)
    expect shown()[2] == hd_cells(2, 1, across: 3)
  })
}

test "a critical window isn't shrunk for a normal one that's hidden anyway" with scenarios {
  with_server(() => {
    windows = [
      important(rigid("map", hd_cells(0, 0, across: 2))),
      flexible("alarms", hd_cells(2, 0), 960, 540),
      normal(rigid("news", hd_cells(3, 0))),
    ]

    fail_in_turn(wall_showing(hd_grid(4, 1), windows), [0])
    expect outcomes() == ["moved", "moved", "hidden"]
    expect shown() == [some(hd_cells(1, 0, across: 2)), some(hd_cells(3, 0)), none]
  })
}

test "a critical window isn't shrunk to leave room for a normal one" with scenarios {
  with_server(() => {
    windows = [
      rigid("clock", hd_cells(0, 1)),
      flexible("alarms", hd_cells(2, 0, down: 2), 480, 540),
      normal(flexible("news", hd_cells(0, 0, across: 2), 1920, 540)),
    ]

    fail_in_turn(wall_showing(hd_grid(3, 2), windows), [2, 3, 5])
    expect shown() == [some(hd_cells(0, 0)), some(hd_cells(1, 0, down: 2)), none]
  })
}

test "a critical window isn't shrunk for an important one that's hidden anyway" with scenarios {
  with_server(() => {
    windows = [
      flexible("line", hd_cells(0, 1, across: 3), 2880, 540),
      rigid("map", hd_cells(3, 0, down: 2)),
      important(rigid("news", hd_cells(0, 0, across: 2))),
    ]

    fail_in_turn(wall_showing(hd_grid(4, 2), windows), [3, 4])
    expect outcomes() == ["shrunk", "moved", "hidden"]
    expect shown()[0] is some(line) and line.width >= 3840 and line.height >= 720
  })
}

test "a critical window isn't hidden for a normal one, on a wall of 18 panels" with scenarios {
  with_server(() => {
    windows = [
      rigid("c1", hd_cells(0, 2, across: 2)),
      rigid("c2", Rect { x: 3840, y: 1080, width: 4800, height: 1620 }),
      rigid("c3", hd_cells(4, 0, across: 2)),
      rigid("c4", hd_cells(1, 0, down: 2)),
      normal(rigid("news", hd_cells(5, 2))),
    ]

    fail_in_turn(wall_showing(hd_grid(6, 3), windows), [4, 6, 15])
    expect shown()[..4].all(area => area is not none)
  })
}

test "a normal window keeps its place if that costs the others nothing" with scenarios {
  with_server(() => {
    windows = [rigid("alarms", hd_cells(0, 0)), normal(rigid("news", hd_cells(1, 0)))]
    fail_in_turn(wall_showing(hd_grid(3, 1), windows), [0])
    expect outcomes() == ["moved", "as_arranged"] and shown()[0] == hd_cells(2, 0)
  })
}

test "no room is kept for an important window that's partly dark" with scenarios {
  with_server(() => {
    windows = [exact("map", 0, 0, 5760, 1080), exact("queue", 5760, 0, 1920, 1080)]
    players = wall_showing(hd_grid(4, 1), windows.map(it => important(it)))
    fail_in_turn(players, [3, 0])
    expect outcomes() == ["hidden", "moved"] and shown() == [none, some(hd_cells(2, 0))]
  })
}

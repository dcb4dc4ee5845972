// These tests run the real server on a simulated network, disk and clock.
import json
import tasks
import server/access_test { Customer }
import server/request_search
import server/scenarios { Reply, TestClient, anonymous, as_user, kill, power_loss, start, wait }
import ./crop
import ./instructions { Instructions, Tile }
import ./panel { Frame, Panel }
import ./rect { Extent, Rect }
import ./report { WallReport, WindowReport }
import ./scene { Picture, Priority, Scene, Window }
import ./setup { Setup }

fn with_server(scene: fn()) {
  scenarios.run(
    main,
    settings: [
      "INSTALLER_TOKENS=ida:installer-token-0123456789",
      "OPERATOR_TOKENS=otto:operator-token-0123456789",
    ],
    scene,
  )
}

fn with_token(name: Str) -> TestClient {
  as_user(name).with_header("authorization", "Bearer {name}-token-0123456789")
}

fn installer() -> TestClient { with_token("installer") }
fn operator() -> TestClient { with_token("operator") }

// Three panels in a row. Each is 200 by 100, with 180 by 80 of glass inside a frame of 10.
fn row_of_three(silence_seconds: Int = 10) -> Setup {
  frame = Frame { top: 10, right: 10, bottom: 10, left: 10 }
  a = Panel { id: "a", x: 0, y: 0, width: 180, height: 80, frame }
  Setup {
    panels: [a, Panel { ..a, id: "b", x: 200 }, Panel { ..a, id: "c", x: 400 }],
    silence_seconds,
  }
}

fn row_with_d_for_b() -> Setup {
  var setup = row_of_three()
  setup.panels[1].id = "d"
  setup
}

fn put_wall(setup: Setup, wall_id: Str = "ops", by: TestClient = installer()) -> Reply {
  by.put("/walls/{wall_id}", json.encode(setup))
}

// Sends a wall of one panel as plain JSON, which can leave out or have what a Setup can't. Each
// of these fields ends with a comma.
fn put_json(wall_fields: Str = "", panel_fields: Str = "") -> Reply {
  panel = "\{{panel_fields} " + `"id": "a", "x": 0, "y": 0, "width": 180, "height": 80}`
  installer().put("/walls/ops", "\{{wall_fields} \"panels\": [{panel}]}")
}

test "a wall is saved, and outlasts a crash" with scenarios {
  with_server(() => {
    expect put_wall(row_of_three(), by: anonymous()).status() == 401
    expect put_wall(row_of_three()).status() == 201
    kill()
    start([])
    expect put_wall(row_of_three()).status() == 200
  })
}

test "a wall that couldn't be built is refused" with scenarios {
  with_server(() => {
    var overlapping = row_of_three(), twins = row_of_three()
    overlapping.panels[2].x = 399
    refused = put_wall(overlapping)
    expect refused.status() == 422
    expect refused.text_at("message") == "panels[1] and panels[2] overlap"

    twins.panels[2].id = "a"
    expect put_wall(twins).text_at("error") == "duplicate_id"

    for field in [`"rotation": 45,`, `"resolution": {"width": 179, "height": 80},`] {
      expect put_json(panel_fields: field).status() == 400
    }

    expect installer().put("/walls/ops", `{"panels": []}`).status() == 400
  })
}

test "a panel is upright, and has ten seconds to check in, unless that's given" with scenarios {
  with_server(() => {
    reply = put_json()
    expect reply.int_at("setup.panels.0.rotation") == 0
    expect reply.int_at("setup.silence_seconds") == 10
    expect put_json(`"silence_seconds": 2,`).int_at("setup.silence_seconds") == 2
  })
}

test "settle_seconds is 0 unless it's given, and at most an hour" with scenarios {
  with_server(() => {
    expect put_json().int_at("setup.settle_seconds") == 0
    for (seconds, answer) in [(-1, 400), (3600, 200), (3601, 400)] {
      expect put_json("\"settle_seconds\": {seconds},").status() == answer
    }
  })
}

test "an operator can see a wall, and only an installer can change or delete it" with scenarios {
  with_server(() => {
    expect put_wall(row_of_three()).status() == 201
    expect operator().get("/walls").json_at("walls") == `["ops"]`
    expect operator().get("/walls/ops").int_at("setup.panels.2.x") == 400
    expect put_wall(row_of_three(), by: operator()).status() == 403
    expect operator().delete("/walls/ops").status() == 403

    expect installer().delete("/walls/ops").status() == 204
    expect installer().delete("/walls/ops").status() == 404
    expect operator().get("/walls/ops").status() == 404
  })
}

test "there's room for 100 walls" with scenarios {
  with_server(() => {
    for i in 0..100 { expect put_wall(row_of_three(), "w{i}").status() == 201 }

    expect put_wall(row_of_three(), "another").status() == 409
    expect put_wall(row_of_three(), "w0").status() == 200
  })
}

// A window that fills the glass of one of the three panels, and may shrink to half its size.
fn window_on(column: Int, id: Str, priority: Priority) -> Window {
  Window {
    id,
    picture: Picture { source: "https://dashboards.example/{id}", width: 1800, height: 800 },
    priority,
    area: Rect { x: 200 * column + 10, y: 10, width: 180, height: 80 },
    min_size: Extent { width: 90, height: 40 },
  }
}

fn scene_of(windows: [Window]) -> Text { json.encode(Scene { windows }) }

test "scenes are saved, listed and deleted, and go with their wall" with scenarios {
  with_server(() => {
    day = scene_of([window_on(0, "alarms", :critical)])
    expect operator().put("/walls/ops/scenes/day", day).status() == 404
    expect put_wall(row_of_three()).status() == 201
    expect operator().put("/walls/ops/scenes/day", day).status() == 201
    expect operator().put("/walls/ops/scenes/day", day).status() == 200
    expect operator().put("/walls/ops/scenes/blank", scene_of([])).status() == 201
    expect operator().get("/walls/ops/scenes/day").body == day
    expect operator().get("/walls/ops/scenes").json_at("scenes") == `["blank","day"]`

    expect operator().delete("/walls/ops/scenes/blank").status() == 204
    expect operator().delete("/walls/ops/scenes/blank").status() == 404
    expect installer().delete("/walls/ops").status() == 204
    expect put_wall(row_of_three()).status() == 201
    expect operator().get("/walls/ops/scenes").int_at("scenes.size") == 0
  })
}

test "a scene that contradicts itself is refused" with scenarios {
  with_server(() => {
    expect put_wall(row_of_three()).status() == 201
    (path, alarms) = ("/walls/ops/scenes/day", window_on(0, "alarms", :critical))

    stacked = scene_of([alarms, window_on(0, "map", :normal)])
    expect operator().put(path, stacked).text_at("error") == "overlap"

    twins = scene_of([alarms, window_on(1, "alarms", :normal)])
    expect operator().put(path, twins).text_at("error") == "duplicate_id"

    too_small = scene_of([alarms]).replace(`"width":90`, `"width":181`)
    expect operator().put(path, too_small).status() == 400
  })
}

test "a wall has room for 500 scenes" with scenarios {
  with_server(() => {
    expect put_wall(row_of_three()).status() == 201
    for i in 0..500 {
      expect operator().put("/walls/ops/scenes/s{i}", scene_of([])).status() == 201
    }

    expect operator().put("/walls/ops/scenes/another", scene_of([])).status() == 409
  })
}

fn new_player(panel_id: Str, wall_id: Str = "ops") -> TestClient {
  key = installer().post("/walls/{wall_id}/panels/{panel_id}/key", "").text_at("key")
  as_user(panel_id).with_header("authorization", "Bearer {key}")
}

fn check_in(player: TestClient, health: Str = "working") -> Reply {
  player.post("/player/check-in", json.object().put("health", health).finish())
}

fn get_wall() -> Reply { operator().get("/walls/ops") }

test "each player reports the health of its own panel" with scenarios {
  with_server(() => {
    expect put_wall(row_of_three()).status() == 201
    expect check_in(new_player("a")).text_at("panel") == "a"
    expect check_in(new_player("b"), "failed").status() == 200
    expect get_wall().json_at("health") == `{"a":"working","b":"failed","c":"unseen"}`

    expect check_in(installer()).status() == 403
    expect new_player("c").get("/walls/ops").status() == 403
    expect installer().post("/walls/ops/panels/d/key", "").status() == 404
  })
}

test "a key ends when it's replaced, or its panel or its wall is removed" with scenarios {
  with_server(() => {
    (a, b, c) = working_trio(row_of_three())
    _ = new_player("a")
    expect check_in(a).status() == 401

    expect put_wall(row_with_d_for_b()).status() == 200
    expect put_wall(row_of_three()).status() == 200
    expect get_wall().json_at("health") == `{"a":"working","b":"unseen","c":"working"}`
    expect check_in(b).status() == 401 and check_in(c).status() == 200

    expect installer().delete("/walls/ops").status() == 204
    expect put_wall(row_of_three()).status() == 201
    expect check_in(c).status() == 401
  })
}

test "a player that goes quiet is dead after ten seconds, until it's back" with scenarios {
  with_server(() => {
    (a, b, c) = working_trio(row_of_three())
    wait(9s)
    _ = check_in(a)
    _ = check_in(c, "failed")
    expect get_wall().text_at("health.b") == "working"

    wait(1.1s)
    expect get_wall().json_at("health") == `{"a":"working","b":"silent","c":"failed"}`
    _ = check_in(b)
    expect get_wall().text_at("health.b") == "working"
  })
}

test "the time that the service is down isn't held against the players" with scenarios {
  with_server(() => {
    (a, _, _) = working_trio(row_of_three())
    kill()
    wait(1h)
    start([])
    wait(5s)
    _ = check_in(a)
    expect get_wall().json_at("health") == `{"a":"working","b":"working","c":"working"}`

    wait(6s)
    expect get_wall().json_at("health") == `{"a":"working","b":"silent","c":"silent"}`
  })
}

// Keeps the service from hearing anyone for a while, by holding every write to the disk until then.
fn stall(length: Duration) {
  _ = tasks.map_index(2, i => {
    if i == 0 {
      began = Clock.monotonic()
      expect operator().with_timeout(1m).put("/walls/ops/scenes/slow", scene_of([])).status() == 201
      expect Clock.monotonic() >= began + length
    } else {
      var left = length
      while left > 0s {
        scenarios.set_disk_fault(:slow(left), optional: true)
        _ = tasks.sleep(100ms)
        left -= 100ms
      }

      scenarios.set_disk_fault(:ok)
    }
  })

  expect operator().delete("/walls/ops/scenes/slow").status() == 204
}

test "the time that the service is stalled isn't held against the players" with scenarios {
  with_server(() => {
    _ = working_players(row_of_three())
    stall(12s)
    wait(900ms)
    expect get_wall().json_at("health") == `{"a":"working","b":"working","c":"working"}`
  })
}

// The store's own upkeep meets this stall a minute in, and draws it out past a request's 30
// seconds.
test "a write that outlasts its time limit is still answered as saved" with scenarios {
  with_server(() => {
    _ = working_players(row_of_three())
    wait(49.86s)
    stall(20s)
  })
}

// The service runs for up to a second, and then stalls. Both are in tenths of a second.
type Running = Int where 1 <= it <= 10
type Stalled = Int where 1 <= it <= 250
type Hiccups = List<(Running, Stalled)> where it.size <= 4

test "whatever stalls the service, it finds the dead player and no other" (hiccups: Hiccups)
    with scenarios {
  allowed = each(2, 10)
  with_server(() => {
    (a, b, _) = working_trio(row_of_three(silence_seconds: allowed))
    for (running, stalled) in hiccups {
      wait(100ms * running)
      stall(100ms * stalled)
      wait(300ms)  // The check-ins that were held up needn't be the first thing that it does.
      expect get_wall().text_at("health.a") == "working"
      for player in [a, b] { _ = check_in(player) }
    }

    // b dies just as a stall ends, and gets no more time for that.
    stall(20s)
    _ = check_in(b)
    for _ in 0..allowed {
      _ = check_in(a)
      wait(1s)
    }

    wait(300ms)
    expect get_wall().json_at("health") == `{"a":"working","b":"silent","c":"silent"}`
  })
}

// `walls` of 50 panels start up at once, and each save takes `delay`. The wall that's watched has a
// `silence_seconds` of `allowed`, and its players give up on a reply after `patience`.
data Rush { walls: Int, delay: Duration, allowed: Int = 2, patience: Duration = 1m }

// Checks in once a second, or as soon as its last check-in ends if that's later.
fn check_in_for(time: Duration, player: TestClient) {
  end = Clock.monotonic() + time
  while Clock.monotonic() < end {
    next = Clock.monotonic() + 1s
    _ = check_in(player)
    _ = tasks.sleep(next - Clock.monotonic())
  }
}

// a and b check in on time throughout, and c stops for good as the rush begins.
fn expect_just_c_to_be_silent(rush: Rush) {
  players =
    wall_showing(hd_grid(3, 1), [rigid("alarms", hd_cells(0, 0)), rigid("map", hd_cells(1, 0))])
  panels = List.filled_by(50, i => Panel { id: "p{i}", x: i, y: 0, width: 1, height: 1 })
  setup = Setup { panels, silence_seconds: 3600 }
  var crowd = List<TestClient>()
  for i in 0..rush.walls {
    expect put_wall(setup, "w{i}").status() == 201
    crowd.append(panels.map(panel => new_player(panel.id, "w{i}").with_timeout(2m)))
  }

  set_up_again(hd_grid(3, 1, rush.allowed))
  scenarios.set_disk_fault(:slow(rush.delay), optional: true)
  _ = tasks.map_index(3, i => {
    if i < 2 {
      return check_in_for(1m + rush.delay * 4, players[i].with_timeout(rush.patience))
    }

    _ = tasks.map(crowd, player => check_in(player))
    scenarios.set_disk_fault(:ok)
    _ = tasks.sleep(rush.delay + Duration.from_seconds(rush.allowed) + 1s)
    expect get_wall().text_at("health.c") == "silent"
  })

  expect get_wall().json_at("health") == `{"a":"working","b":"working","c":"silent"}`
  expect get_wall().int_at("current.revision") == 1
}

test "players that check in on time aren't silent while other walls start up" with scenarios {
  set_time_limit(3m)
  with_server(() => expect_just_c_to_be_silent(Rush { walls: 99, delay: 350ms }))
}

test "whatever the rush is like, it costs a wall just the player that has stopped" with scenarios {
  set_time_limit(5m)
  rush = each(
    Rush { walls: 99, delay: 190ms },
    Rush { walls: 99, delay: 400ms, allowed: 3, patience: 1s },
    Rush { walls: 40, delay: 1.5s },
    Rush { walls: 15, delay: 5s, patience: 5s },
    Rush { walls: 1, delay: 35s },
  )

  with_server(() => expect_just_c_to_be_silent(rush))
}

test "a crowd that comes every second doesn't hide a dead player" with scenarios {
  with_server(() => {
    _ = working_players(hd_grid(1, 1, silence_seconds: 2))
    expect put_wall(row_of_three(silence_seconds: 3600), "lobby").status() == 201
    other = new_player("a", "lobby")
    scenarios.set_disk_fault(:slow(250ms))
    for _ in 0..4 {
      next = Clock.monotonic() + 1s
      _ = tasks.map_index(400, i => check_in(other, ["working", "failed"][i % 2]))
      wait(next - Clock.monotonic())
    }

    expect get_wall().text_at("health.a") == "silent"
  })
}

test "a service that keeps stalling still finds a dead player" with scenarios {
  with_server(() => {
    _ = working_players(row_of_three())
    for _ in 0..25 { stall(2s) }
    expect get_wall().text_at("health.a") == "silent"
  })
}

test "a player has just its ten seconds, whichever way the clock is set meanwhile" with scenarios {
  with_server(() => {
    (a, _, _) = working_trio(row_of_three())
    wait(2s)
    scenarios.move_clock(each(-1h, -30s, 30s, 1h))
    wait(7.8s)
    expect get_wall().json_at("health") == `{"a":"working","b":"working","c":"working"}`

    _ = check_in(a)
    wait(300ms)
    expect get_wall().json_at("health") == `{"a":"working","b":"silent","c":"silent"}`
    wait(9.8s)
    expect get_wall().text_at("health.a") == "silent"
  })
}

test "silence is noticed on every wall, and recorded once the disk works again" with scenarios {
  with_server(() => {
    _ = working_players(row_of_three())
    expect put_wall(row_of_three(), "lobby").status() == 201
    expect check_in(new_player("a", "lobby")).status() == 200
    scenarios.set_disk_fault(:full)
    wait(15s)
    scenarios.set_disk_fault(:ok)
    wait(1.1s)
    expect get_wall().json_at("health") == `{"a":"silent","b":"silent","c":"silent"}`
    expect operator().get("/walls/lobby").text_at("health.a") == "silent"
  })
}

// Saves a scene and cues it, and returns its revision.
fn cue(scene_id: Str, windows: [Window]) -> Int {
  expect operator().put("/walls/ops/scenes/{scene_id}", scene_of(windows)).status() == 201
  cued = operator().post("/walls/ops/cue", json.object().put("scene", scene_id).finish())
  expect cued.status() == 202
  cued.int_at("next.revision")
}

fn ready(player: TestClient, revision: Int) -> Reply {
  player.post("/player/ready", json.object().put("revision", revision).finish())
}

fn show(players: [TestClient], scene_id: Str, windows: [Window]) {
  revision = cue(scene_id, windows)
  for player in players { expect ready(player, revision).status() == 204 }
  wait(3.1s)  // The report shows a switch once it has been saved.
  expect get_wall().text_at("current.scene") == scene_id
}

test "a scene gets its time when the last player involved is ready" with scenarios {
  with_server(() => {
    (a, b, _) = working_trio(row_of_three())
    revision = cue("day", [window_on(0, "alarms", :critical), window_on(1, "map", :normal)])
    expect get_wall().json_at("next.waiting_for") == `["a","b"]`
    expect ready(a, revision).status() == 204
    expect ready(b, revision + 1).text_at("error") == "stale_revision"
    expect get_wall().json_at("next.switch_at") == "null"

    expect ready(b, revision).status() == 204
    expect get_wall().json_at("next.switch_at") != "null"
      and get_wall().json_at("current") == "null"
    expect operator().delete("/walls/ops/cue").text_at("error") == "switch_under_way"

    wait(3s)
    expect get_wall().text_at("current.scene") == "day" and get_wall().json_at("next") == "null"
    expect ready(b, revision).text_at("error") == "nothing_cued"
  })
}

test "a player that restarts or is replaced has to report again" with scenarios {
  with_server(() => {
    (a, b, _) = working_trio(row_of_three())
    revision = cue("day", [window_on(0, "alarms", :critical), window_on(1, "map", :normal)])
    for player in [a, b] { expect ready(player, revision).status() == 204 }
    expect a.delete("/player/ready").status() == 204
    _ = new_player("b")
    expect get_wall().json_at("next.waiting_for") == `["a","b"]`
    expect get_wall().json_at("next.switch_at") == "null"

    expect operator().delete("/walls/ops/cue").status() == 204
    expect operator().delete("/walls/ops/cue").status() == 409
    expect operator().post("/walls/ops/cue", `{"scene": "night"}`).status() == 404
  })
}

fn outcomes() -> List<Text> {
  reply = get_wall()
  List.filled_by(
    reply.int_at("current.windows.size"),
    i => reply.text_at("current.windows.{i}.outcome"),
  )
}

test "operators are told what was moved, shrunk and hidden as panels die" with scenarios {
  with_server(() => {
    (a, b, c) = working_trio(row_of_three())
    show([a, b, c], "day", [
      window_on(0, "alarms", :critical),
      window_on(1, "map", :normal),
      window_on(2, "queue", :important),
    ])
    expect outcomes() == ["as_arranged", "as_arranged", "as_arranged"]

    _ = check_in(a, "failed")
    expect outcomes() == ["moved", "hidden", "as_arranged"]
    expect get_wall().json_at("current.windows.0.dead_panels") == `["a"]`
    expect get_wall().json_at("current.windows.0.shown")
      == `{"x":210,"y":10,"width":180,"height":80}`

    _ = check_in(b)
    wait(8s)  // c has now been silent for too long.
    expect outcomes() == ["shrunk", "shrunk", "shrunk"]

    for player in [a, b, c] { _ = check_in(player) }
    expect outcomes() == ["as_arranged", "as_arranged", "as_arranged"]
  })
}

// Full HD panels with no frames, edge to edge and row by row. They're named a, b, c and so on.
fn hd_grid(columns: Int, rows: Int, silence_seconds: Int = 3600) -> Setup {
  panels = List.filled_by(columns * rows, i => Panel {
    id: "{Char(u8('a' + i))}",
    x: i % columns * 1920,
    y: i / columns * 1080,
    width: 1920,
    height: 1080,
  })

  Setup { panels, silence_seconds }
}

fn hd_cells(column: Int, row: Int, across: Int = 1, down: Int = 1) -> Rect {
  Rect { x: 1920 * column, y: 1080 * row, width: 1920 * across, height: 1080 * down }
}

// A critical window that can't shrink.
fn rigid(id: Str, area: Rect) -> Window {
  Window { ..window_on(0, id, :critical), area, min_size: area.extent() }
}

// Sets up a wall, and returns its players, who have each checked in.
fn working_players(setup: Setup) -> List<TestClient> {
  expect put_wall(setup).status() == 201
  players = setup.panels.map(panel => new_player(panel.id))
  for player in players { expect check_in(player).status() == 200 }
  players
}

fn working_pair(setup: Setup) -> (TestClient, TestClient) {
  [a, b] = working_players(setup) else panic("there are two")
  (a, b)
}

fn working_trio(setup: Setup) -> (TestClient, TestClient, TestClient) {
  [a, b, c] = working_players(setup) else panic("there are three")
  (a, b, c)
}

fn set_up_again(setup: Setup) { expect put_wall(setup).status() == 200 }

fn shown() -> List<Rect?> {
  wall_report().current?.windows.map(window => window.shown) else []
}

test "a lower silence_seconds applies to a player that's already gone" with scenarios {
  with_server(() => {
    players = wall_showing(hd_grid(2, 1), [rigid("alarms", hd_cells(0, 0))])
    set_up_again(hd_grid(2, 1, silence_seconds: 2))
    wait(500ms)
    _ = check_in(players[1])
    wait(1s)
    _ = check_in(players[1])
    expect get_wall().text_at("health.a") == "working"

    wait(1s)
    expect get_wall().json_at("health") == `{"a":"silent","b":"working"}`
    expect outcomes() == ["moved"] and shown() == [some(hd_cells(1, 0))]
  })
}

test "setting a wall up again gives no player more time" with scenarios {
  with_server(() => {
    _ = working_players(hd_grid(2, 1, silence_seconds: 10))
    wait(8s)
    set_up_again(hd_grid(2, 1, silence_seconds: each(5, 10, 600)))
    wait(1.5s)
    expect get_wall().text_at("health.a") == "working"
    wait(1s)
    expect get_wall().text_at("health.a") == "silent"
  })
}

test "two strips and a clock are all shown on eight panels of nine" with scenarios {
  with_server(() => {
    players = wall_showing(hd_grid(3, 3), [
      rigid("clock", hd_cells(1, 1)),
      rigid("alarms", hd_cells(0, 0, across: 3)),
      rigid("line", hd_cells(0, 2, across: 3)),
    ])

    _ = check_in(players[6], "failed")
    expect shown()[0] is some(clock) and hd_cells(1, 2, across: 2).contains(clock)
    expect [0, 1].all(row => shown()[1..].has(hd_cells(0, row, across: 3)))

    _ = check_in(players[6])
    expect outcomes() == ["as_arranged", "as_arranged", "as_arranged"]
  })
}

// These fill a 3 by 3 wall, and can't all fit on eight of its panels.
fn five_windows() -> List<Window> {
  [
    rigid("clock", hd_cells(1, 1)),
    rigid("alarms", hd_cells(0, 0, across: 3)),
    rigid("line", hd_cells(0, 2, across: 3)),
    Window { ..rigid("x", hd_cells(0, 1)), priority: :important },
    Window { ..rigid("y", hd_cells(2, 1)), priority: :important },
  ]
}

fn expect_just_y_is_hidden() {
  [clock, alarms, line, x, y] = shown() else panic("there are five windows")
  expect [0, 1].all(row => [alarms, line].has(hd_cells(0, row, across: 3)))
  expect [1, 2].all(column => [clock, x].has(hd_cells(column, 2)))
  expect y is none
}

test "the critical windows are all shown, though the important ones can't be" with scenarios {
  with_server(() => {
    players = wall_showing(hd_grid(3, 3), five_windows())
    _ = check_in(players[6], "failed")
    expect_just_y_is_hidden()
  })
}

test "a map and a strip change ends, so that every window is shown" with scenarios {
  with_server(() => {
    players = wall_showing(hd_grid(5, 2), [
      rigid("clock", hd_cells(1, 1)),
      rigid("map", hd_cells(3, 0, across: 2, down: 2)),
      rigid("line", hd_cells(0, 0, across: 3)),
    ])

    _ = check_in(players[3], "failed")
    expect shown()[0] == hd_cells(2, 0) or shown()[0] == hd_cells(4, 0)
    expect shown()[1] == hd_cells(0, 0, across: 2, down: 2)
    expect shown()[2] == hd_cells(2, 1, across: 3)
  })
}

// A critical window that may shrink to this size.
fn flexible(id: Str, area: Rect, width: Int, height: Int) -> Window {
  Window { ..rigid(id, area), min_size: Extent { width, height } }
}

fn Window.with_priority(self, priority: Priority) -> Window { Window { ..self, priority } }

// Shows a scene on a new wall whose panels all work, and returns its players.
fn wall_showing(setup: Setup, windows: [Window]) -> List<TestClient> {
  players = working_players(setup)
  show(players, "day", windows)
  players
}

// Has the players at these positions report failure, one after another.
fn fail_in_turn(players: [TestClient], seats: [Int]) {
  for seat in seats { expect check_in(players[seat], "failed").status() == 200 }
}

test "a critical window isn't shrunk for a normal one that's hidden anyway" with scenarios {
  with_server(() => {
    windows = [
      rigid("map", hd_cells(0, 0, across: 2)).with_priority(:important),
      flexible("alarms", hd_cells(2, 0), 960, 540),
      rigid("news", hd_cells(3, 0)).with_priority(:normal),
    ]

    fail_in_turn(wall_showing(hd_grid(4, 1), windows), [0])
    expect outcomes() == ["moved", "moved", "hidden"]
    expect shown() == [some(hd_cells(1, 0, across: 2)), some(hd_cells(3, 0)), none]
  })
}

test "a critical window isn't shrunk to leave room for a normal one" with scenarios {
  with_server(() => {
    windows = [
      rigid("clock", hd_cells(0, 1)),
      flexible("alarms", hd_cells(2, 0, down: 2), 480, 540),
      flexible("news", hd_cells(0, 0, across: 2), 1920, 540).with_priority(:normal),
    ]

    fail_in_turn(wall_showing(hd_grid(3, 2), windows), [2, 3, 5])
    expect shown() == [some(hd_cells(0, 0)), some(hd_cells(1, 0, down: 2)), none]
  })
}

test "a critical window isn't shrunk for an important one that's hidden anyway" with scenarios {
  with_server(() => {
    windows = [
      flexible("line", hd_cells(0, 1, across: 3), 2880, 540),
      rigid("map", hd_cells(3, 0, down: 2)),
      rigid("news", hd_cells(0, 0, across: 2)).with_priority(:important),
    ]

    fail_in_turn(wall_showing(hd_grid(4, 2), windows), [3, 4])
    expect outcomes() == ["shrunk", "moved", "hidden"]
    expect shown()[0] is some(line) and line.width >= 3840 and line.height >= 720
  })
}

test "a critical window isn't hidden for a normal one, on a wall of 18 panels" with scenarios {
  with_server(() => {
    windows = [
      rigid("c1", hd_cells(0, 2, across: 2)),
      rigid("c2", Rect { x: 3840, y: 1080, width: 4800, height: 1620 }),
      rigid("c3", hd_cells(4, 0, across: 2)),
      rigid("c4", hd_cells(1, 0, down: 2)),
      rigid("news", hd_cells(5, 2)).with_priority(:normal),
    ]

    fail_in_turn(wall_showing(hd_grid(6, 3), windows), [4, 6, 15])
    expect shown()[..4].all(area => area is not none)
  })
}

test "a normal window keeps its place if that costs the others nothing" with scenarios {
  with_server(() => {
    windows = [
      rigid("alarms", hd_cells(0, 0)),
      rigid("news", hd_cells(1, 0)).with_priority(:normal),
    ]
    fail_in_turn(wall_showing(hd_grid(3, 1), windows), [0])
    expect outcomes() == ["moved", "as_arranged"] and shown()[0] == hd_cells(2, 0)
  })
}

test "no room is kept for an important window that's partly dark" with scenarios {
  with_server(() => {
    windows = [exact("map", 0, 0, 5760, 1080), exact("queue", 5760, 0, 1920, 1080)]
    fail_in_turn(wall_showing(hd_grid(4, 1), windows.map(it => it.with_priority(:important))), [
      3, 0,
    ])
    expect outcomes() == ["hidden", "moved"] and shown() == [none, some(hd_cells(2, 0))]
  })
}

// Full HD panels with their top left corners at these places, and frames of this width all round.
fn hd_panels(corners: [(Int, Int)], edge: Int = 0) -> Setup {
  var setup = hd_grid(corners.size, 1)
  for i, (x, y) in corners {
    border = Frame { top: edge, right: edge, bottom: edge, left: edge }
    setup.panels[i] = Panel { ..setup.panels[i], x, y, frame: border }
  }

  setup
}

// A critical window that can't shrink, whose picture has a pixel for each unit of its area.
fn exact(id: Str, x: Int, y: Int, width: Int, height: Int) -> Window {
  Window {
    ..rigid(id, Rect { x, y, width, height }),
    picture: Picture { source: "map", width, height },
  }
}

// How many of a window's pixels these players are told to draw.
fn pixels_drawn(players: [TestClient], id: Str) -> Int {
  players
    .flat_map(player => tiles(player))
    .filter(tile => tile.window == id)
    .sum(tile => tile.crop.size())
}

test "a window isn't moved behind frames or into a gap while a panel is empty" with scenarios {
  (pitch, edge, rows) = each((1160, 40, 90), (1300, 10, 200))
  with_server(() => {
    windows = [
      exact("map", edge, pitch + edge, 1920, 1070),
      exact("ticker", edge, edge, 1920, rows),
    ]
    players = wall_showing(hd_panels([(0, 0), (0, pitch), (0, 2 * pitch)], edge), windows)
    fail_in_turn(players, [0])
    expect outcomes() == ["as_arranged", "moved"]
    expect pixels_drawn(players[2..], "ticker") == 1920 * rows
  })
}

// Two panels in a column, and an upright one beside them that ends 240 short of their foot.
fn wall_with_a_short_side() -> Setup {
  var setup = hd_panels([(0, 0), (0, 1080), (1920, 0)])
  setup.panels[2].rotation = 90
  setup
}

test "a critical window that hangs off the wall's edge is moved onto it" with scenarios {
  with_server(() => {
    ticker = Window {
      ..exact("ticker", 0, 1960, 3000, 200),
      min_size: Extent { width: 1500, height: 100 },
    }

    players = wall_showing(wall_with_a_short_side(), [ticker])
    expect outcomes() == ["moved"] and pixels_drawn(players, "ticker") == 3000 * 200
  })
}

test "a normal window that hangs off the wall's edge is reported" with scenarios {
  with_server(() => {
    news = exact("news", 1900, 1960, 1100, 200).with_priority(:normal)
    _ = wall_showing(wall_with_a_short_side(), [news])
    expect outcomes() == ["obscured"]
  })
}

test "a window isn't moved into a notch in the wall's edge" with scenarios {
  with_server(() => {
    var setup = hd_grid(3, 1)
    for seat in [0, 2] { setup.panels[seat].height = 1200 }
    players = wall_showing(setup, [exact("ticker", 3840, 1070, 1920, 130)])
    fail_in_turn(players, [2])
    expect outcomes() == ["moved"] and pixels_drawn(players[..2], "ticker") == 1920 * 130
  })
}

test "a small step in the wall's edge doesn't disturb a window" with scenarios {
  with_server(() => {
    _ = wall_showing(hd_panels([(0, 0), (1920, 20)]), [exact("map", 0, 0, 3840, 1100)])
    expect outcomes() == ["as_arranged"]
  })
}

test "a step in the wall's edge may be up to a fiftieth of a panel's shortest side" with scenarios {
  (step, outcome) = each((21, "as_arranged"), (22, "hidden"))
  with_server(() => {
    _ = wall_showing(hd_panels([(0, 0), (1920, step)]), [exact("map", 0, 0, 3840, 1080 + step)])
    expect outcomes() == [outcome]
  })
}

test "gaps that cross may be up to a quarter of a panel's shortest side" with scenarios {
  (gap, outcome) = each((270, "as_arranged"), (271, "hidden"))
  with_server(() => {
    (x, y) = (1920 + gap, 1080 + gap)
    _ = wall_showing(hd_panels([(0, 0), (x, 0), (0, y), (x, y)]), [
      exact("map", 0, 0, 3840 + gap, 2160 + gap),
    ])
    expect outcomes() == [outcome]
  })
}

test "a dead thin panel hides a window, and its place is a gap once it's taken down"
    with scenarios {
  with_server(() => {
    var setup = hd_panels([(0, 0), (0, 1080), (0, 1180)])
    setup.panels[1].height = 100
    players = wall_showing(setup, [exact("map", 0, 0, 1920, 2260)])
    fail_in_turn(players, [1])
    expect outcomes() == ["hidden"]

    set_up_again(Setup { ..setup, panels: [setup.panels[0], setup.panels[2]] })
    expect outcomes() == ["as_arranged"]
    expect tiles(players[0]).map(tile => tile.crop) == [hd_cells(0, 0)]
    expect tiles(players[2]).map(tile => tile.crop) == [Rect { ..hd_cells(0, 0), y: 1180 }]
  })
}

// These panels, with a thin strip below them.
fn wall_with_a_strip(corners: [(Int, Int)]) -> Setup {
  strip = Panel { id: "strip", x: 0, y: 2220, width: 3870, height: 100 }
  Setup { ..hd_grid(1, 1), panels: hd_panels(corners).panels + [strip] }
}

test "a thin panel doesn't turn the gaps between the others into holes" with scenarios {
  with_server(() => {
    setup = wall_with_a_strip([(0, 0), (1950, 0), (0, 1110), (1950, 1110)])
    map = flexible("map", Rect { x: 0, y: 0, width: 3870, height: 2190 }, 2400, 1350)
    _ = wall_showing(setup, [map])
    expect outcomes() == ["as_arranged"]
  })
}

test "the place of a missing panel is a hole" with scenarios {
  with_server(() => {
    map = flexible("map", Rect { x: 0, y: 0, width: 3870, height: 2190 }, 960, 540)
    _ = wall_showing(wall_with_a_strip([(0, 0), (1950, 0), (0, 1110)]), [map])
    expect outcomes() == ["shrunk"]
    expect shown()[0] is some(area)
      and not area.overlaps(Rect { x: 1950, y: 1110, width: 1920, height: 1080 })
  })
}

type Seconds = Int where 2 <= it <= 5
type Beat = a_checks_in | b_checks_in | set_up(Seconds) | restart | second
type Beats = List<Beat> where it.size <= 16

test "a player is silent just when its time is up, however silence_seconds changes" (beats: Beats)
    with scenarios {
  at_first = each(5, 3600)
  with_server(() => {
    var allowed = at_first, left = [at_first, at_first]
    players = working_players(hd_grid(2, 1, allowed))
    for beat in beats + List.filled(5, Beat.second) {
      match beat {
        :a_checks_in | :b_checks_in => {
          seat = if beat is :a_checks_in { 0 } else { 1 }
          _ = check_in(players[seat])
          left[seat] = allowed
        }
        :set_up(seconds) => {
          allowed = seconds
          set_up_again(hd_grid(2, 1, allowed))
          for edit time in left { time = min(time, allowed) }
        }
        :restart => {
          kill()
          start([])
          for edit time in left {
            if time > 0 { time = allowed }
          }
        }
        :second => {
          wait(1.1s)  // This keeps clear of the deadlines themselves.
          for edit time in left { time -= 1 }
        }
      }

      expect wall_report().health.values().map(health => health is :working)
        == left.map(time => time > 0)
    }
  })
}

test "a normal window that stays across a dead panel is reported too" with scenarios {
  with_server(() => {
    (a, b, c) = working_trio(row_of_three())
    backdrop = Window {
      ..window_on(0, "map", :normal),
      area: Rect { x: 0, y: 0, width: 600, height: 100 },
    }

    show([a, b, c], "day", [backdrop])
    _ = check_in(b, "failed")
    expect outcomes() == ["obscured"]
  })
}

fn told(player: TestClient, health: Str = "working") -> Instructions {
  json.decode<Instructions>(check_in(player, health).body)
}

fn tiles(player: TestClient, health: Str = "working") -> List<Tile> {
  told(player, health).current?.tiles else panic("a scene is showing")
}

// This has ten pixels for each wall unit, and lies across the glass of a and b.
fn wide_alarms() -> Window {
  Window {
    id: "alarms",
    picture: Picture { source: "alarms", width: 3800, height: 800 },
    priority: :critical,
    area: Rect { x: 10, y: 10, width: 380, height: 80 },
    min_size: Extent { width: 95, height: 20 },
  }
}

test "players get crops that leave out just what's behind the frames, and one time" with scenarios {
  with_server(() => {
    (a, b, c) = working_trio(row_of_three())
    revision = cue("day", [wide_alarms()])
    expect check_in(a).json_at("next.tiles.0.crop") == `{"x":0,"y":0,"width":1800,"height":800}`
    expect check_in(b).json_at("next.tiles.0.crop") == `{"x":2000,"y":0,"width":1800,"height":800}`
    expect check_in(b).json_at("next.tiles.0.target") == `{"x":0,"y":0,"width":180,"height":80}`
    expect check_in(c).json_at("next.tiles") == "[]"

    expect ready(a, revision).status() == 204
    expect told(a).next is some(next) and next.is_ready and next.switch_at is none
    expect ready(b, revision).status() == 204
    first = told(a)
    switch_at = first.next?.switch_at else panic("everyone is ready")
    expect first.now + 2.9s < switch_at <= first.now + 3s

    wait(2s)
    expect [a, b, c].all(player => told(player).next?.switch_at == switch_at)
    wait(1s)
    expect tiles(a) == first.next?.tiles and told(a).current?.revision == revision
  })
}

test "a critical window leaves a panel as soon as it fails, and comes back with it" with scenarios {
  with_server(() => {
    (a, b, c) = working_trio(row_of_three())
    show([a, b], "day", [wide_alarms()])
    (left, right) = (tiles(a), tiles(b))

    expect tiles(a, "failed").is_empty()
    expect tiles(b) == left and tiles(c) == right

    expect tiles(b, "failed").is_empty()
    expect tiles(c).map(tile => (tile.crop.width, tile.target.width)) == [(3800, 180)]

    for player in [a, b] { _ = check_in(player) }
    expect tiles(a) == left and tiles(b) == right and tiles(c).is_empty()
  })
}

test "a picture of one pixel is drawn by just the panel that's under its center" with scenarios {
  with_server(() => {
    picture = Picture { source: "lamp", width: 1, height: 1 }
    players =
      wall_showing(hd_grid(3, 1), [Window { ..rigid("lamp", hd_cells(0, 0, across: 3)), picture }])
    expect outcomes() == ["as_arranged"]
    expect tiles(players[1]).map(tile => (tile.crop, tile.target))
      == [(Rect { x: 0, y: 0, width: 1, height: 1 }, hd_cells(0, 0))]
    expect tiles(players[0]).is_empty() and tiles(players[2]).is_empty()
  })
}

test "editing or deleting a scene doesn't change what's showing" with scenarios {
  with_server(() => {
    (a, b, _) = working_trio(row_of_three())
    show([a, b], "day", [wide_alarms()])
    before = tiles(a)
    expect operator().put("/walls/ops/scenes/day", scene_of([])).status() == 200
    expect operator().delete("/walls/ops/scenes/day").status() == 204
    expect tiles(a) == before
  })
}

test "a switching time outlasts a power failure" with scenarios {
  with_server(() => {
    (a, b, _) = working_trio(row_of_three())
    revision = cue("day", [wide_alarms()])
    for player in [a, b] { expect ready(player, revision).status() == 204 }
    before = told(a).next
    power_loss()
    start([])
    expect told(a).next == before
    wait(3s)
    expect tiles(a) == before?.tiles
  })
}

test "a switch stays made if the clock is set back, though no player has checked in"
    with scenarios {
  with_server(() => {
    (a, b, _) = working_trio(row_of_three())
    show([a, b], "day", [wide_alarms()])
    scenarios.move_clock(-1h)
    expect get_wall().text_at("current.scene") == "day"
    expect told(a).current?.scene == "day"
  })
}

test "setting the clock back doesn't lock operators out until an old switching time"
    with scenarios {
  with_server(() => {
    (a, b, _) = working_trio(row_of_three())
    revision = cue("day", [wide_alarms()])
    for player in [a, b] { expect ready(player, revision).status() == 204 }
    scenarios.move_clock(-1h)
    expect told(a).next?.switch_at == told(b).next?.switch_at

    wait(3.1s)
    expect told(a).current?.scene == "day"
    _ = cue("emergency", [])
  })
}

test "players aren't silent for having checked in while a switch couldn't be saved" with scenarios {
  with_server(() => {
    (a, b, _) = working_trio(row_of_three())
    revision = cue("day", [wide_alarms()])
    for player in [a, b] { expect ready(player, revision).status() == 204 }
    scenarios.set_disk_fault(:full)
    for _ in 0..4 {
      wait(4s)
      for player in [a, b] { expect check_in(player).status() == 507 }
    }

    scenarios.set_disk_fault(:ok)
    wait(1.1s)
    expect get_wall().json_at("health") == `{"a":"working","b":"working","c":"silent"}`
  })
}

test "a check-in that can't be saved gives a player its ten seconds, and no more" with scenarios {
  with_server(() => {
    (a, b, _) = working_trio(row_of_three())
    revision = cue("day", [wide_alarms()])
    for player in [a, b] { expect ready(player, revision).status() == 204 }
    scenarios.set_disk_fault(:full)
    wait(4s)
    expect check_in(a).status() == 507

    wait(1s)
    scenarios.set_disk_fault(:ok)
    wait(8.5s)
    expect get_wall().text_at("health.a") == "working"
    wait(1s)
    expect get_wall().text_at("health.a") == "silent"
  })
}

test "a report of failure that can't be saved gives a player no more time" with scenarios {
  with_server(() => {
    (a, _, _) = working_trio(row_of_three())
    scenarios.set_disk_fault(:full)
    for _ in 0..2 {
      wait(4s)
      expect check_in(a, "failed").status() == 507
    }

    wait(1s)
    scenarios.set_disk_fault(:ok)
    wait(1.5s)
    expect get_wall().text_at("health.a") == "silent"
  })
}

test "players who report at the same moment all hear one time" with scenarios {
  with_server(() => {
    players = working_players(row_of_three())
    revision = cue("day", [wide_alarms(), window_on(2, "map", :normal)])
    heard = simulate(only: [], () => tasks.map_index(3, i => {
      expect ready(players[i], revision).status() == 204
      told(players[i]).next?.switch_at
    }))

    times = heard.filter_map(time => time)
    expect not times.is_empty() and times.all(time => time == times[0])
  })
}

test "a failure that races the last report leaves no time for the old layout" with scenarios {
  with_server(() => {
    (a, b, _) = working_trio(row_of_three())
    revision = cue("day", [wide_alarms()])
    expect ready(a, revision).status() == 204
    _ = simulate(only: [], () => tasks.map_index(2, i => {
      if i == 0 { ready(b, revision) } else { check_in(a, "failed") }
    }))

    expect get_wall().json_at("next.switch_at") == "null"
    expect get_wall().json_at("next.waiting_for") == `["b","c"]`
  })
}

test "a check-in that races its panel's removal is answered or refused, and leaves nothing"
    with scenarios {
  with_server(() => {
    (_, b, _) = working_trio(row_of_three())
    replies = simulate(only: [], () => tasks.map_index(2, i => {
      if i == 0 { check_in(b) } else { put_wall(row_with_d_for_b()) }
    }))

    expect replies[0].status() is 200 | 401 and replies[1].status() == 200
    expect put_wall(row_of_three()).status() == 200
    wait(11s)
    expect get_wall().text_at("health.b") == "unseen"
  })
}

// This runs many times, with a crash, a power loss, a full disk or a failed sync at each write.
test "whatever fails, a panel's death and the rearrangement are saved together" with scenarios {
  with_server(() => {
    (a, b, _) = working_trio(row_of_three(silence_seconds: 3600))
    show([a, b], "day", [wide_alarms()])
    reply = simulate(() => check_in(a, "failed"))

    after = get_wall()
    is_dead = after.text_at("health.a") == "failed"
    expect after.int_at("current.windows.0.shown.x") == if is_dead { 210 } else { 10 }
    if reply.end is :status(200) { expect is_dead }
  })
}

fn hold(panel_id: Str, body: Str = `{"reason": "cracked"}`) -> Reply {
  operator().put("/walls/ops/panels/{panel_id}/hold", body)
}

fn release(panel_id: Str) -> Reply { operator().delete("/walls/ops/panels/{panel_id}/hold") }

// Sets up two panels with a critical window on the first, and returns their players.
fn pair_with_alarms(setup: Setup = hd_grid(2, 1)) -> (TestClient, TestClient) {
  (a, b) = working_pair(Setup { ..setup, silence_seconds: 3600 })
  show([a, b], "day", [rigid("alarms", hd_cells(0, 0))])
  set_up_again(setup)
  (a, b)
}

fn expect_a_is_held_by_otto(a: TestClient) {
  expect outcomes() == ["moved"] and shown() == [some(hd_cells(1, 0))]
  expect get_wall().json_at("current.windows.0.dead_panels") == `["a"]`
  expect get_wall().text_at("health.a") == "working"
  expect get_wall().text_at("holds.a.reason") == "cracked"
    and get_wall().text_at("holds.a.by") == "otto"
  expect check_in(a).json_at("held") == "true" and tiles(a).is_empty()
}

test "a held panel counts as dead until it's released, whatever else happens" with scenarios {
  with_server(() => {
    (a, b) = pair_with_alarms()
    began = told(a).now
    reply = hold("a")
    expect reply.status() == 200 and reply.body == get_wall().body
    expect wall_report().holds.get("a") is some(it) and began <= it.since <= told(a).now
    expect_a_is_held_by_otto(a)
    expect check_in(b).json_at("held") == "false" and tiles(b).size == 1

    power_loss()
    start([])
    expect_a_is_held_by_otto(a)
    new_a = new_player("a")
    expect_a_is_held_by_otto(new_a)
    set_up_again(hd_grid(2, 1))
    expect_a_is_held_by_otto(new_a)

    released = release("a")
    expect released.status() == 200 and released.json_at("holds") == `{}`
    expect outcomes() == ["as_arranged"] and not told(new_a).held and tiles(new_a).size == 1
    expect release("a").body == released.body
  })
}

test "a hold replaces the one that a panel has" with scenarios {
  with_server(() => {
    _ = pair_with_alarms()
    first = hold("a")
    wait(1s)
    second = installer().put("/walls/ops/panels/a/hold", `{"reason": "on order"}`)
    expect second.text_at("holds.a.reason") == "on order" and second.text_at("holds.a.by") == "ida"
    expect second.text_at("holds.a.since") != first.text_at("holds.a.since")
    expect second.json_at("current") == first.json_at("current")
    expect installer().delete("/walls/ops/panels/a/hold").json_at("holds") == `{}`
  })
}

test "a held panel holds up no switch, and draws none of an obscured window" with scenarios {
  with_server(() => {
    (a, b) = working_pair(hd_grid(2, 1))
    revision = cue("day", [Window { ..rigid("map", hd_cells(0, 0, across: 2)), priority: :normal }])
    expect ready(a, revision).status() == 204

    reply = hold("b")
    expect reply.int_at("next.revision") == revision and reply.json_at("next.waiting_for") == "[]"
    expect reply.text_at("next.windows.0.outcome") == "obscured"
    heard = told(b)
    expect heard.next?.switch_at is some(time) and heard.now + 2.9s < time <= heard.now + 3s
    expect heard.next?.tiles.size == 0 and ready(b, revision).status() == 409

    wait(1s)
    released = release("b")
    expect released.json_at("next.switch_at") == "null"
    expect released.json_at("next.waiting_for") == `["b"]`

    _ = hold("b")
    wait(3.1s)
    expect outcomes() == ["obscured"] and tiles(a).size == 1 and tiles(b).is_empty()
  })
}

test "a hold that changes the next scene withdraws its time" with scenarios {
  with_server(() => {
    players = working_players(hd_grid(2, 1))
    revision = cue("day", [rigid("alarms", hd_cells(0, 0))])
    for player in players { expect ready(player, revision).status() == 204 }
    reply = hold("a")
    expect reply.int_at("next.revision") > revision and reply.json_at("next.switch_at") == "null"
    expect reply.json_at("next.waiting_for") == `["b"]`
  })
}

test "a held panel's silence is recorded, and keeps it dead once it's released" with scenarios {
  with_server(() => {
    (a, b) = pair_with_alarms(hd_grid(2, 1, silence_seconds: 2))
    _ = hold("a")
    for _ in 0..5 {
      wait(500ms)
      _ = check_in(b)
    }

    expect get_wall().text_at("health.a") == "silent" and get_wall().text_at("holds.a.by") == "otto"
    expect release("a").status() == 200 and shown() == [some(hd_cells(1, 0))]
    _ = check_in(a)
    expect outcomes() == ["as_arranged"]
  })
}

test "only staff hold or release a panel, which has to exist, and a hold needs a reason"
    with scenarios {
  with_server(() => {
    (a, _) = pair_with_alarms()
    body = `{"reason": "cracked"}`
    for (client, path, refusal) in [
      (a, "/walls/ops/panels/a/hold", 403),
      (operator(), "/walls/lobby/panels/a/hold", 404),
      (operator(), "/walls/ops/panels/c/hold", 404),
    ] {
      expect client.put(path, body).status() == refusal and client.delete(path).status() == refusal
    }

    for reason in ["", "é".repeat(201)] {
      expect hold("a", body.replace("cracked", reason)).status() == 400
    }

    expect hold("a", `{}`).status() == 400 and get_wall().json_at("holds") == `{}`
    expect hold("a", body.replace("cracked", "é".repeat(200))).status() == 200
  })
}

test "a hold goes with its panel" with scenarios {
  with_server(() => {
    _ = pair_with_alarms()
    expect hold("b").status() == 200
    set_up_again(hd_grid(1, 1))
    set_up_again(hd_grid(2, 1))
    expect get_wall().text_at("health.b") == "unseen" and get_wall().json_at("holds") == `{}`
  })
}

test "holding a panel rearranges the wall as its death would" with scenarios {
  with_server(() => {
    _ = wall_showing(hd_grid(3, 3), five_windows())
    expect hold("g").status() == 200
    expect_just_y_is_hidden()
  })
}

const forced = `{"reason": "cracked", "force": true}`
const previewed = `{"reason": "cracked", "preview": true}`

fn alarms_and_map() -> List<Window> {
  [rigid("alarms", hd_cells(0, 0)), rigid("map", hd_cells(1, 0))]
}

test "a hold that would hide a critical window can be previewed, and has to be forced"
    with scenarios {
  scene = each("current", "next")
  with_server(() => {
    players = working_players(hd_grid(2, 1))
    if scene == "current" {
      show(players, "day", alarms_and_map())
    } else {
      _ = cue("day", alarms_and_map())
    }

    before = get_wall().body

    refused = hold("a")
    expect refused.status() == 409 and refused.text_at("error") == "would_hide_critical"
    expect refused.text_at("message") == "that would hide these critical windows: map"

    preview = hold("a", previewed)
    expect preview.status() == 200 and preview.text_at("holds.a.by") == "otto"
    expect preview.text_at("{scene}.windows.0.outcome") == "moved"
    expect preview.text_at("{scene}.windows.1.outcome") == "hidden"
    expect hold("a", `{"reason": "cracked", "preview": true, "force": true}`).status() == 200
    expect hold("c", previewed).status() == 404
    expect get_wall().body == before

    expect hold("a", forced).status() == 200 and wall_report().holds.has("a")
    expect get_wall().json_at(scene) == preview.json_at(scene)
  })
}

test "a refusal names each window that's shown now and would be hidden, in either scene"
    with scenarios {
  with_server(() => {
    _ = wall_showing(hd_grid(2, 1), alarms_and_map())
    _ = cue("night", [rigid("clock", hd_cells(0, 0)), rigid("line", hd_cells(1, 0))])
    expect hold("a").text_at("message").ends_with(": map, line")
    _ = cue("evening", alarms_and_map())
    expect hold("a").text_at("message").ends_with(": map")

    // A window that's hidden already doesn't stand in the way.
    expect hold("a", forced).status() == 200 and hold("a").status() == 200
    expect hold("b").text_at("message").ends_with(": alarms")
  })
}

test "of two holds at once that together would hide a critical window, one is refused"
    with scenarios {
  with_server(() => {
    _ = pair_with_alarms()
    replies = simulate(only: [], () => tasks.map_index(2, i => hold(["a", "b"][i])))
    expect replies.map(reply => reply.status()).sorted() == [200, 409]
    expect wall_report().holds.size == 1 and shown()[0] is not none
  })
}

test "whatever fails, a hold and the rearrangement are saved together" with scenarios {
  with_server(() => {
    _ = pair_with_alarms()
    reply = simulate(() => hold("a"))
    is_held = wall_report().holds.has("a")
    expect outcomes() == [if is_held { "moved" } else { "as_arranged" }]
    if reply.end is :status(200) { expect is_held }
  })
}

fn settling_pair(settle_seconds: Int = 5) -> Setup { Setup { ..hd_grid(2, 1), settle_seconds } }

fn flap(player: TestClient, times: Int) {
  for _ in 0..times {
    for health in ["failed", "working"] { expect check_in(player, health).status() == 200 }
  }
}

fn held() -> List<Text> { wall_report().holds.keys().sorted() }
fn current_revision() -> Int { get_wall().int_at("current.revision") }

test "a loose cable rearranges the wall five times, and not twenty" with scenarios {
  (settle_seconds, rearrangements) = each((5, 5), (0, 20))
  with_server(() => {
    (a, _) = pair_with_alarms(settling_pair(settle_seconds))
    before = current_revision()
    flap(a, 10)
    expect current_revision() == before + rearrangements
    if settle_seconds == 0 {
      expect held().is_empty()
    } else {
      expect get_wall().text_at("holds.a.reason") == "flapping"
      expect get_wall().json_at("holds.a.by") == "null" and told(a).held
    }
  })
}

test "it takes three deaths within settle_seconds, whichever way the clock is set" with scenarios {
  with_server(() => {
    (a, _) = pair_with_alarms(settling_pair())
    flap(a, 1)
    wait(2s)
    flap(a, 1)
    scenarios.move_clock(each(-1h, 0s, 1h))
    wait(3.1s)
    for _ in 0..3 { _ = check_in(a, "failed") }
    expect held().is_empty()

    _ = check_in(a)
    scenarios.move_clock(each(-1h, 1h))
    wait(1.7s)
    _ = check_in(a, "failed")
    expect held() == ["a"]
  })
}

test "silence counts as a death, and a bad network doesn't black out the room" with scenarios {
  with_server(() => {
    (a, b) = working_pair(Setup { ..settling_pair(60), silence_seconds: 2 })
    for _ in 0..3 {
      expect held().is_empty()
      for player in [a, b] { _ = check_in(player) }
      wait(2.1s)
    }

    expect held() == ["a", "b"]
    expect not told(a).held and told(b).held and held() == ["b"]
  })
}

test "a release clears a panel's count, and its deaths while it's held aren't counted"
    with scenarios {
  with_server(() => {
    (a, _) = pair_with_alarms(settling_pair())
    flap(a, 2)
    if each(true, false) { _ = hold("a") }
    flap(a, 2)
    expect release("a").json_at("holds") == `{}`

    flap(a, 2)
    expect release("a").json_at("holds") == `{}` and hold("a", previewed).status() == 200
    flap(a, 1)
    expect held() == ["a"]
  })
}

test "an automatic hold ends when a critical window needs the panel, and staff's doesn't"
    with scenarios {
  is_replaced = each(false, true)
  with_server(() => {
    (a, b) = pair_with_alarms(settling_pair())
    flap(a, 10)
    if is_replaced { expect hold("a").status() == 200 }
    wait(1s)
    before = current_revision()
    _ = check_in(b, "failed")
    expect current_revision() == before + 1
    if is_replaced {
      expect outcomes() == ["hidden"]
      wait(1m)
      expect get_wall().text_at("holds.a.by") == "otto"
    } else {
      expect held().is_empty() and outcomes() == ["as_arranged"]
    }
  })
}

test "a hold by staff needs no force if a flapping panel can take the window" with scenarios {
  with_server(() => {
    (a, _) = pair_with_alarms(settling_pair())
    flap(a, 3)
    expect hold("b").status() == 200 and held() == ["b"] and outcomes() == ["as_arranged"]
  })
}

test "an automatic hold ends when a scene comes on with a critical window hidden" with scenarios {
  with_server(() => {
    (a, b) = pair_with_alarms(settling_pair(60))
    flap(a, 3)
    expect ready(b, cue("night", alarms_and_map())).status() == 204
    wait(2.9s)
    expect held() == ["a"] and get_wall().text_at("next.windows.1.outcome") == "hidden"
    wait(200ms)
    expect held().is_empty() and outcomes() == ["as_arranged", "as_arranged"]

    // The panel is needed, so it's held again only for as long as it's dead.
    flap(a, 2)
    expect told(a, "failed").held and not told(a).held
  })
}

test "a settle_seconds of 0 ends the automatic holds, and no others" with scenarios {
  with_server(() => {
    (a, b, _) = working_trio(Setup { ..hd_grid(3, 1), settle_seconds: 60 })
    for player in [a, b] { flap(player, 3) }
    _ = check_in(a, each("working", "failed"))
    _ = hold("b")
    set_up_again(hd_grid(3, 1))
    expect held() == ["b"]
  })
}

test "a count doesn't outlast its panel, its wall or being turned off" with scenarios {
  with_server(() => {
    flap(working_players(settling_pair())[1], 2)
    match each(0..3) {
      0 => set_up_again(Setup { ..hd_grid(1, 1), settle_seconds: 5 })
      1 => set_up_again(settling_pair(0))
      else => expect installer().delete("/walls/ops").status() == 204
    }

    _ = put_wall(settling_pair())
    b = new_player("b")
    _ = check_in(b)
    expect not told(b, "failed").held
  })
}

fn expect_a_is_released_in(time: Duration) {
  wait(time - 100ms)
  expect held() == ["a"] and outcomes() == ["moved"]
  wait(200ms)
  expect held().is_empty() and outcomes() == ["as_arranged"]
}

test "a flapping panel is released once it has settled, whichever way the clock is set"
    with scenarios {
  with_server(() => {
    (a, _) = pair_with_alarms(settling_pair())
    flap(a, 10)
    wait(1s)
    _ = check_in(a)
    scenarios.move_clock(each(-1h, 0s, 1h))
    expect_a_is_released_in(4s)
  })
}

test "a panel settles only while it's working, and without a break" with scenarios {
  with_server(() => {
    (a, _) = pair_with_alarms(settling_pair())
    flap(a, 3)
    wait(4s)
    _ = check_in(a, "failed")
    wait(each(100ms, 1m))
    _ = check_in(a)
    expect_a_is_released_in(5s)
  })
}

test "a new settle_seconds applies at once to a wait that has begun" with scenarios {
  with_server(() => {
    (a, _) = pair_with_alarms(settling_pair())
    flap(a, 3)
    wait(3s)
    seconds = each(2, 4, 5, 60)
    reply = put_wall(settling_pair(seconds))
    if seconds == 2 {
      expect reply.json_at("holds") == `{}` and outcomes() == ["as_arranged"]
    } else {
      expect_a_is_released_in(1s * (seconds - 3))
    }
  })
}

test "an automatic hold outlasts a restart, and its wait begins afresh" with scenarios {
  with_server(() => {
    (a, _) = pair_with_alarms(settling_pair())
    flap(a, 3)
    wait(3s)
    power_loss()
    start([])
    expect_a_is_released_in(5s)
  })
}

test "a panel that settles while the disk is full is released once there's room" with scenarios {
  with_server(() => {
    (a, _) = pair_with_alarms(settling_pair())
    flap(a, 3)
    scenarios.set_disk_fault(:full)
    wait(10s)
    scenarios.set_disk_fault(:ok)
    wait(1.1s)
    expect held().is_empty()
  })
}

test "a hold by staff stands, whatever the panel's player does at the same moment" with scenarios {
  with_server(() => {
    (a, b) = pair_with_alarms(settling_pair())
    flap(a, 2)
    _ = simulate(only: [], () => tasks.map_index(2, i => {
      if i == 0 { expect hold("a").status() == 200 } else { flap(a, 1) }
    }))

    _ = check_in(b, "failed")
    wait(6s)
    expect get_wall().text_at("holds.a.by") == "otto" and outcomes() == ["hidden"]
  })
}

fn two_windows(scene_id: Str) -> List<Window> {
  [
    rigid("{scene_id}-alarms", hd_cells(0, 0)),
    Window { ..rigid("{scene_id}-map", hd_cells(1, 0)), priority: :normal },
  ]
}

fn cue_at(scene_id: Str, at: Moment?, wall_id: Str = "ops") -> Reply {
  operator()
    .post("/walls/{wall_id}/cue", json.object().put("scene", scene_id).put("at", at).finish())
}

// Two panels that show day, and have night cued for 8 seconds after `began`.
type Handover { a: TestClient, b: TestClient, began: Moment }

fn Handover.new() -> Handover {
  (a, b) = working_pair(hd_grid(2, 1, silence_seconds: 600))
  show([a, b], "day", two_windows("day"))
  for id in ["night", "drill"] {
    expect operator().put("/walls/ops/scenes/{id}", scene_of(two_windows(id))).status() == 201
  }

  handover = Handover { a, b, began: told(a).now }
  cued = cue_at("night", handover.at())
  expect cued.status() == 202 and cued.text_at("next.at") == "{handover.at()}"
  expect cued.json_at("next.switch_at") == "null"
  for (player, window) in [(a, "night-alarms"), (b, "night-map")] {
    expect told(player).next?.tiles.map(tile => tile.window) == [window]
    expect ready(player, cued.int_at("next.revision")).status() == 204
  }

  handover
}

fn Handover.at(self) -> Moment { @began + 8s }
fn Handover.wait_until(self, time: Duration) { wait(@began + time - Clock.now()) }

fn Handover.expect_showing(self, scene_id: Str, time: Duration) {
  @wait_until(time)
  expect get_wall().text_at("current.scene") == scene_id
}

fn Handover.expect_a_time_at_6(self) {
  @wait_until(4.5s)
  expect wall_report().next?.at == @at() and get_wall().json_at("next.switch_at") == "null"

  @wait_until(6s)
  expect wall_report().next?.switch_at is some(time) and @at() <= time <= @at() + 500ms
}

fn Handover.expect_night_at_8(self) {
  @expect_showing("day", 7.5s)
  @expect_showing("night", 9s)
  expect get_wall().json_at("next") == "null"
}

test "a scene with a set time comes on then, and players hear of it 3 seconds before"
    with scenarios {
  with_server(() => {
    handover = Handover()
    expect not check_in(handover.a).contains(`"at"`)
    handover.expect_a_time_at_6()
    for player in [handover.a, handover.b] {
      expect told(player).next?.switch_at == wall_report().next?.switch_at
    }

    handover.expect_night_at_8()
  })
}

test "a scene comes on at its set time though nobody calls" with scenarios {
  with_server(() => Handover().expect_showing("night", 9s))
}

test "a cue with a set time can be called off" with scenarios {
  with_server(() => {
    handover = Handover()
    handover.wait_until(each(2s, 4.9s))
    expect operator().delete("/walls/ops/cue").status() == 204
    handover.expect_showing("day", 9s)
    expect get_wall().json_at("next") == "null"
  })
}

test "a cue can't be called off or replaced in its last 3 seconds" with scenarios {
  with_server(() => {
    handover = Handover()
    handover.expect_a_time_at_6()
    for reply in [
      operator().delete("/walls/ops/cue"),
      operator().post("/walls/ops/cue", `{"scene": "drill"}`),
      cue_at("drill", handover.at() + 1h),
    ] {
      expect reply.status() == 409 and reply.text_at("error") == "switch_under_way"
    }

    handover.expect_night_at_8()
  })
}

test "a new cue drops the old one's set time" with scenarios {
  with_server(() => {
    handover = Handover()
    handover.wait_until(2s)
    body = each(`{"scene": "drill"}`, `{"scene": "drill", "at": null}`)
    cued = operator().post("/walls/ops/cue", body)
    expect cued.status() == 202 and cued.json_at("next.at") == "null"
    for player in [handover.a, handover.b] {
      expect ready(player, cued.int_at("next.revision")).status() == 204
    }

    handover.expect_showing("day", 4.9s)
    for time in [5.1s, 9s] { handover.expect_showing("drill", time) }
    expect get_wall().json_at("next") == "null"
  })
}

test "a set time outlasts a restart" with scenarios {
  with_server(() => {
    handover = Handover()
    handover.wait_until(2s)
    power_loss()
    start([])
    handover.expect_a_time_at_6()
    handover.expect_night_at_8()
  })
}

test "if the service is down at a set time, the 3 seconds start when it's back" with scenarios {
  with_server(() => {
    handover = Handover()
    handover.wait_until(2s)
    kill()
    handover.wait_until(10s)
    start([])
    handover.expect_showing("day", 12.5s)
    handover.expect_showing("night", 14s)
  })
}

test "a set time outlasts a death that rearranges its scene" with scenarios {
  with_server(() => {
    handover = Handover()
    handover.wait_until(2s)
    _ = check_in(handover.a, "failed")
    expect get_wall().text_at("next.windows.0.outcome") == "moved"
    expect wall_report().next?.windows[0].shown == hd_cells(1, 0)

    handover.wait_until(3s)
    expect ready(handover.b, get_wall().int_at("next.revision")).status() == 204
    handover.expect_a_time_at_6()
    handover.expect_night_at_8()
  })
}

test "an at that isn't a time, or is too soon, changes nothing" with scenarios {
  with_server(() => {
    handover = Handover()
    handover.wait_until(2s)
    before = get_wall().body
    for at in [`"six"`, `""`, "8", `"2027-03-01T18:00:00"`, `"2028-02-30T18:00:00.000Z"`] {
      expect operator().post("/walls/ops/cue", "\{\"scene\": \"drill\", \"at\": {at}}").status()
        == 400
    }

    for offset in [-58s, 4s, 4.99s] {
      refused = cue_at("drill", handover.began + offset)
      expect refused.status() == 422 and refused.text_at("error") == "too_soon"
    }

    expect get_wall().body == before
    handover.expect_a_time_at_6()
    handover.expect_night_at_8()
  })
}

test "an at that's too soon is refused for that, even while a switch is under way" with scenarios {
  with_server(() => {
    players = working_players(hd_grid(2, 1))
    revision = cue("day", two_windows("day"))
    for player in players { expect ready(player, revision).status() == 204 }
    before = get_wall()
    expect before.json_at("next.switch_at") != "null"

    refused = cue_at("day", Clock.now() - 1m)
    expect refused.status() == 422 and refused.text_at("error") == "too_soon"
    expect get_wall().body == before.body
  })
}

test "a set time that's finer than a millisecond is kept to as well" with scenarios {
  with_server(() => {
    handover = Handover()
    at = handover.at() + each(1us, 210us, 999us)
    revision = cue_at("night", at).int_at("next.revision")
    for player in [handover.a, handover.b] { expect ready(player, revision).status() == 204 }
    handover.wait_until(6s)
    expect wall_report().next?.switch_at is some(time) and at <= time <= at + 20ms
  })
}

test "a set time goes by the clock, whichever way it's set beforehand" with scenarios {
  with_server(() => {
    handover = Handover()
    scenarios.move_clock(each(-5m, -1s, 4.4s))
    handover.expect_a_time_at_6()
    handover.expect_night_at_8()
  })
}

test "if the clock jumps past a set time, the 3 seconds start at once" with scenarios {
  with_server(() => {
    _ = Handover()
    wait(each(0s, 1.1s))
    scenarios.move_clock(each(6s, 1h))
    jumped = Clock.now()
    wait(250ms)
    expect wall_report().next?.switch_at is some(time) and jumped + 3s <= time <= jumped + 3.25s
    expect get_wall().text_at("current.scene") == "day"
    wait(3.1s)
    expect get_wall().text_at("current.scene") == "night"
  })
}

test "a set time that passes while the disk is full is acted on once there's room" with scenarios {
  with_server(() => {
    handover = Handover()
    scenarios.set_disk_fault(:full)
    handover.wait_until(40s)
    expect told(handover.a).next is some(next) and next.switch_at is none

    scenarios.set_disk_fault(:ok)
    handover.expect_showing("day", 42.9s)
    handover.expect_showing("night", 44.1s)
  })
}

test "a set time waits for a player that isn't ready" with scenarios {
  with_server(() => {
    handover = Handover()
    handover.wait_until(each(2s, 6s))
    expect handover.b.delete("/player/ready").status() == 204
    handover.expect_showing("day", 20s)
    expect get_wall().json_at("next.waiting_for") == `["b"]`

    expect ready(handover.b, get_wall().int_at("next.revision")).status() == 204
    handover.expect_showing("day", 22.9s)
    handover.expect_showing("night", 23.1s)
  })
}

test "a set time may be far off, and have an offset" with scenarios {
  with_server(() => {
    handover = Handover()
    cued =
      operator().post("/walls/ops/cue", `{"scene": "drill", "at": "9999-12-31T23:00:00+01:00"}`)
    for player in [handover.a, handover.b] {
      expect ready(player, cued.int_at("next.revision")).status() == 204
    }

    power_loss()
    start([])
    handover.expect_showing("day", 1m)
    expect get_wall().text_at("next.at") == "9999-12-31T22:00:00.000Z"
    expect get_wall().json_at("next.switch_at") == "null"
  })
}

test "a cue that's called off or replaced as its countdown starts comes on only if that's refused"
    with scenarios {
  (replaces, early) = (each(false, true), each(-1ms, 0ms, 1ms, 2ms))
  with_server(() => {
    handover = Handover()
    handover.wait_until(5s - early)
    replies = simulate(only: [], () => tasks.map_index(2, i => {
      if i == 0 { return check_in(handover.a) }
      if replaces {
        cue_at("drill", handover.at() + 1h)
      } else {
        operator().delete("/walls/ops/cue")
      }
    }))

    is_refused = replies[1].status() == 409
    expect is_refused or replies[1].status() == if replaces { 202 } else { 204 }
    handover.expect_showing(if is_refused { "night" } else { "day" }, 20s)
  })
}

test "whatever fails, a scene with a set time comes on, and not before it" with scenarios {
  set_time_limit(2m)
  with_server(() => {
    handover = Handover()
    handover.wait_until(4.5s)
    heard = simulate(() => {
      wait(1s)
      check_in(handover.a)
    })

    if heard.end is :status(200)
        and json.decode<Instructions>(heard.body).next?.switch_at is some(time) {
      expect time >= handover.at()
    }

    expect get_wall().text_at("current.scene") == "day" or Clock.now() >= handover.at()
    wait(4.5s)
    expect get_wall().text_at("current.scene") == "night"
  })
}

test "walls that are set for one time all keep to it, though the disk is slow" with scenarios {
  with_server(() => {
    at = Clock.now() + 1m
    for i in 0..20 {
      expect put_wall(row_of_three(silence_seconds: 3600), "w{i}").status() == 201
      expect operator().put("/walls/w{i}/scenes/blank", scene_of([])).status() == 201
      expect check_in(new_player("a", "w{i}")).status() == 200
      expect cue_at("blank", at, "w{i}").status() == 202
    }

    wait(at - 3.1s - Clock.now())
    scenarios.set_disk_fault(:slow(100ms))
    wait(2s)
    for i in 0..20 {
      report = json.decode<WallReport>(operator().get("/walls/w{i}").body)
      expect report.next?.switch_at is some(time) and at <= time <= at + 500ms
    }
  })
}

// The proofs stop where the routes and the timers begin. So this plays a day in the room against
// the server, and holds its replies to a plain account of what each caller has said.
type Seat = a | b | c
type Program = wide | mixed
type Ticks = Int where 1 <= it <= 5

type Event =
  | works(Seat)
  | breaks(Seat)
  | is_ready(Seat)
  | restarts(Seat)
  | is_held(Seat)
  | is_released(Seat)
  | all_ready
  | cue(Program)
  | cue_for(Program, Ticks)
  | call_off
  | pause(Ticks)
  | crash

type Events = List<Event> where it.size <= 24

// A switch comes in the second tick after its time is given, and silence late in the fifth.
const tick = 2.1s

fn Program.windows(self) -> List<Window> {
  match self {
    :wide => [wide_alarms()]
    :mixed => [
      window_on(0, "map", :normal),
      window_on(1, "queue", :important),
      window_on(2, "alarms", :critical),
    ]
  }
}

type Player { health: Text = "working", quiet_ticks: Int = 0, ready_for: Int? = none }

type Account {
  players: List<Player> = List.filled(3, Player {}),
  held: Set<Seat> = Set(),
  current: Program? = none,
  next: Program? = none,
  at: Moment? = none,
  ticks_to_countdown: Int = 0,
  switch_at: Moment? = none,
  ticks_since_timed: Int = 0,
}

fn Account.is_live(self, seat: Seat) -> Bool {
  @players[Int(seat)].health == "working" and not @held.has(seat)
}

fn wall_report() -> WallReport { json.decode<WallReport>(get_wall().body) }

fn Account.check_in(edit self, seat: Seat, client: TestClient, health: Str) {
  edit player = @players[Int(seat)]
  player = Player { health, ready_for: if health == "working" { player.ready_for } else { none } }

  (heard, report) = (told(client, health), wall_report())
  panel = report.setup.panels[Int(seat)]
  (current, next) = if @held.has(seat) { (none, none) } else { (@current, @next) }
  expect heard.held == @held.has(seat)
  expect heard.current?.tiles == report.current.map(it => tiles_on(panel, current, it.windows))
  expect heard.next?.tiles == report.next.map(it => tiles_on(panel, next, it.windows))
  expect heard.next?.switch_at == report.next?.switch_at
}

fn tiles_on(panel: Panel, program: Program?, reported: [WindowReport]) -> List<Tile> {
  var tiles = List<Tile>()
  for i, window in program?.windows() else [] {
    area = reported[i].shown else continue
    cut = crop.cut_for(panel, window.picture.extent(), area) else continue
    tiles.push(Tile {
      window: window.id,
      picture: window.picture,
      crop: cut.crop,
      target: cut.target,
      rotation: cut.rotation,
    })
  }

  tiles
}

fn Account.report_ready(edit self, seat: Seat, client: TestClient) {
  revision = wall_report().next?.revision else 0
  is_taken = @next is not none and @is_live(seat)
  expect ready(client, revision).status() == if is_taken { 204 } else { 409 }
  if is_taken { @players[Int(seat)].ready_for = revision }
  @compare()
}

// Unless `ticks` is 0, the cue has a set time, whose 3 seconds start as the last of them ends.
// So its switch comes as far into a tick as any other, which allows for the time that events take.
fn Account.cue(edit self, program: Program, ticks: Int) {
  at = if ticks > 0 { some(Clock.now() + tick * ticks + 2.95s) } else { none }
  body = json.object().put("scene", program.name).finish()
  reply = if at is none {
    operator().post("/walls/ops/cue", body)
  } else {
    cue_at(program.name, at)
  }

  expect reply.status() == if @switch_at is none { 202 } else { 409 }
  if @switch_at is none {
    self = Account { ..self, next: program, at, ticks_to_countdown: ticks }
  }
}

fn Account.pass_a_tick(edit self) {
  wait(tick)
  @ticks_to_countdown -= 1
  @ticks_since_timed += 1
  if @switch_at is not none and @ticks_since_timed == 2 {
    @current = @next.take()
    @switch_at = none
  }

  for edit player in @players {
    player.quiet_ticks += 1
    if player.health == "working" and player.quiet_ticks == 5 {
      player = Player { health: "silent" }
    }
  }

  @compare()
}

fn Account.compare(edit self) {
  report = wall_report()
  expect report.health.values().map(health => "{health}") == @players.map(player => player.health)
  expect report.current.map(it => it.windows.map(window => window.id))
    == @current.map(it => it.windows().map(window => window.id))
  expect report.next.map(it => it.windows.map(window => window.id))
    == @next.map(it => it.windows().map(window => window.id))

  windows = (report.current?.windows else []) + (report.next?.windows else [])
  var may_switch =
    @next is not none and @ticks_to_countdown <= 0 and Seat.all.any(seat => @is_live(seat))
  for i, panel in report.setup.panels {
    for window in windows {
      area = window.shown else continue
      if not @is_live(Seat.all[i]) {
        expect window.priority is not :critical or not area.overlaps(panel.outline())
      } else if area.overlaps(panel.glass()) and @players[i].ready_for != report.next?.revision {
        may_switch = false
      }
    }
  }

  expect (report.next?.switch_at is not none) == may_switch
  if report.next is some(cue) {
    expect cue.at == @at
    if cue.switch_at is some(time) and @at is some(at) { expect time >= at }
  }

  if @switch_at is none {
    @ticks_since_timed = 0
  } else if may_switch {
    expect report.next?.switch_at == @switch_at
  }

  @switch_at = report.next?.switch_at
}

fn play(events: [Event]) {
  var setup = row_of_three()
  setup.panels[1] = Panel { ..setup.panels[1], width: 80, height: 180, rotation: 90 }
  clients = working_players(setup)
  for program in Program.all {
    expect operator().put("/walls/ops/scenes/{program}", scene_of(program.windows())).status()
      == 201
  }

  var account = Account {}
  for event in events {
    match event {
      :works(seat) => account.check_in(seat, clients[Int(seat)], "working")
      :breaks(seat) => account.check_in(seat, clients[Int(seat)], "failed")
      :is_ready(seat) => account.report_ready(seat, clients[Int(seat)])
      :all_ready => for seat in Seat.all { account.report_ready(seat, clients[Int(seat)]) }
      :restarts(seat) => {
        expect clients[Int(seat)].delete("/player/ready").status() == 204
        account.players[Int(seat)].ready_for = none
      }
      :is_held(seat) => {
        expect hold(seat.name, forced).status() == 200
        _ = account.held.add(seat)
        account.players[Int(seat)].ready_for = none
      }
      :is_released(seat) => {
        expect release(seat.name).status() == 200
        account.held.retain(other => other != seat)
      }
      :cue(program) => account.cue(program, 0)
      :cue_for(program, ticks) => account.cue(program, ticks)
      :call_off => {
        is_taken = account.switch_at is none and account.next is not none
        expect operator().delete("/walls/ops/cue").status() == if is_taken { 204 } else { 409 }
        if is_taken { account.next = none }
      }
      :pause(ticks) => for _ in 0..ticks { account.pass_a_tick() }
      :crash => {
        power_loss()
        start([])
        for edit player in account.players { player.quiet_ticks = 0 }
      }
    }

    account.compare()
  }
}

test "the server's replies agree with a plain account of the room" (events: Events) with scenarios {
  set_time_limit(2m)
  opening: List<Event> =
    each([], [:cue(:wide), :all_ready, :pause(2), :cue(:mixed)], [:cue_for(:wide, 2), :all_ready])
  with_server(() => play(opening + events))
}

test "a set time holds through three restarts and a hold" with scenarios {
  with_server(() => play([
    :cue_for(:wide, 2),
    :all_ready,
    :crash,
    :crash,
    :is_ready(:c),
    :is_held(:c),
    :is_held(:c),
    :all_ready,
    :crash,
    :pause(3),
    :all_ready,
    :works(:c),
    :is_held(:c),
    :pause(1),
  ]))
}

// This is a plain account of holds, as README.md gives them. Three panels show some critical
// windows that take a whole panel each. Time passes in steps of 1.1s, to keep off whole seconds.
type Settle = Int where 0 <= it <= 6
type Flaps = Int where 1 <= it <= 3

type HoldEvent =
  | works(Seat)
  | breaks(Seat)
  | flaps(Seat, Flaps)
  | hold(Seat, Bool)
  | release(Seat)
  | set_up(Settle)
  | pause(Ticks)
  | crash

type HoldEvents = List<HoldEvent> where it.size <= 24
type Holder = nobody | staff | service

// `deaths` and `working_since` are in steps.
type Screen {
  works: Bool = true,
  holder: Holder = :nobody,
  deaths: List<Int> = [],
  working_since: Int = 0,
}

fn Screen.release(edit self) {
  @holder = :nobody
  @deaths = []
}

type HoldAccount {
  critical: Int,
  settle: Int,
  step: Int = 0,
  screens: List<Screen> = List.filled(3, Screen {}),
}

fn HoldAccount.live(self) -> Int {
  @screens.count(screen => screen.works and screen.holder is :nobody)
}

fn HoldAccount.hidden(self) -> Int { max(@critical - @live(), 0) }

fn HoldAccount.end_automatic_holds(edit self) {
  is_needed = @hidden() > 0 or @live() == 0
  for edit screen in @screens {
    has_settled = @step - screen.working_since >= @settle
    if screen.holder is :service
        and (@settle == 0 or (screen.works and (is_needed or has_settled))) {
      screen.release()
    }
  }
}

fn HoldAccount.check_in(edit self, seat: Seat, client: TestClient, works: Bool) {
  edit screen = @screens[Int(seat)]
  if works and not screen.works { screen.working_since = @step }
  if screen.works and not works and screen.holder is :nobody and @settle > 0 {
    screen.deaths.push(@step)
    if screen.deaths.count(step => @step - step < @settle) >= 3 { screen.holder = :service }
  }

  screen.works = works
  @end_automatic_holds()
  expect told(client, if works { "working" } else { "failed" }).held
    == (@screens[Int(seat)].holder is not :nobody)
}

fn HoldAccount.hold(edit self, seat: Seat, force: Bool) {
  var after = copy self
  after.screens[Int(seat)].holder = :staff
  after.end_automatic_holds()
  after.compare(hold(seat.name, previewed))

  is_made = force or after.hidden() <= @hidden()
  reply = if force { hold(seat.name, forced) } else { hold(seat.name) }
  expect reply.status() == if is_made { 200 } else { 409 }
  if is_made { self = after }
}

fn HoldAccount.compare(self, reply: Reply) {
  report = json.decode<WallReport>(reply.body)
  holders = Seat.all.map(seat => match report.holds.get(seat.name) {
    none => Holder.nobody
    some(it) => if it.by is none { :service } else { :staff }
  })

  expect holders == @screens.map(screen => screen.holder)
  expect report.current?.windows.count(window => window.outcome is :hidden) == @hidden()
}

fn play_holds(critical: Int, events: [HoldEvent]) {
  var account = HoldAccount { critical, settle: 4 }
  clients = working_players(Setup { ..hd_grid(3, 1), settle_seconds: account.settle })
  show(clients, "day", List.filled_by(critical, i => rigid("w{i}", hd_cells(i, 0))))
  for event in events {
    match event {
      :works(seat) => account.check_in(seat, clients[Int(seat)], true)
      :breaks(seat) => account.check_in(seat, clients[Int(seat)], false)
      :flaps(seat, times) => for _ in 0..times {
        for works in [false, true] { account.check_in(seat, clients[Int(seat)], works) }
      }
      :hold(seat, force) => account.hold(seat, force)
      :release(seat) => {
        expect release(seat.name).status() == 200
        edit screen = account.screens[Int(seat)]
        if screen.holder is not :nobody { screen.release() }
      }
      :set_up(seconds) => {
        set_up_again(Setup { ..hd_grid(3, 1), settle_seconds: seconds })
        account.settle = seconds
        for edit screen in account.screens {
          if seconds == 0 { screen.deaths = [] }
        }
      }
      :pause(steps) => {
        wait(1.1s * steps)
        account.step += steps
      }
      :crash => {
        power_loss()
        start([])
        for edit screen in account.screens {
          screen = Screen { ..screen, deaths: [], working_since: account.step }
        }
      }
    }

    account.end_automatic_holds()
    account.compare(get_wall())
  }
}

test "the server's holds agree with a plain account of them" (events: HoldEvents) with scenarios {
  set_time_limit(2m)
  critical = each(0, 1, 2)
  opening: List<HoldEvent> = each([], [:flaps(:a, 3), :pause(1), :flaps(:b, 2)])
  with_server(() => play_holds(critical, opening + events))
}

// Each wall stands for a customer: its players may reach nothing of another's. There are no
// `leavers`, since a player's routes take no ids to try. A scene above tests revoked keys.
fn set_up_customer(name: Str) -> Customer {
  wall = "/walls/{name}"
  expect put_wall(row_of_three(silence_seconds: 3600), name).status() == 201
  expect operator().put(wall + "/scenes/day", scene_of([wide_alarms()])).status() == 201
  (a, b) = (new_player("a", name), new_player("b", name))
  for player in [a, b] { expect check_in(player).status() == 200 }
  revision = operator().post(wall + "/cue", `{"scene": "day"}`).int_at("next.revision")
  expect ready(a, revision).status() == 204

  Customer {
    people: [a, b],
    staff: [installer(), operator()],
    staff_only: ["/walls/*"],
    refused: [
      (operator(), "PUT DELETE /walls/:wall_id"),
      (operator(), "/walls/:wall_id/panels/:panel_id/key"),
    ],
  }
}

test "each route keeps players to their own wall, and staff to their roles" with scenarios {
  set_time_limit(5m)
  access_test.run(with_server, set_up_customer)
}

test "no sequence of requests breaks a rule" (seed: request_search.Seed) with scenarios {
  set_time_limit(5m)
  request_search.run(with_server, seed, name => {
    customer = set_up_customer(name)
    Customer { people: customer.staff + customer.people }
  })
}

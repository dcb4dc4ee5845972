// Runs the built server on real sockets and files, with the largest wall and scene that it allows.
import exec
import json
import random
import tasks
import ./built_server { Caller, check_in, new_installer, new_player, panel_json, send }

const side = 16  // panels

// Each panel hangs up to `play` units from its place on the grid.
fn largest_wall(play: Int = 0) -> Text {
  var rng = random.new(1)
  panels = List.filled_by(side * side, i => {
    x = i % side * (1940 + play) + rng.below(play + 1)
    y = i / side * (1100 + play) + rng.below(play + 1)
    panel_json(i, x, y, 1920, 1080, edge: 10)
  })

  "\{\"silence_seconds\": 3600, \"settle_seconds\": 3600, \"panels\": [{panels.join(",")}]}"
}

// 64 critical windows of four panels each, which leave no panel spare.
fn largest_scene() -> Text {
  windows = List.filled_by(64, i => """
    \{"id": "w{i}", "priority": "critical",
      "picture": \{"source": "{"s".repeat(2000)}", "width": 3840, "height": 2160},
      "area": \{"x": {i % 8 * 3880 + 10}, "y": {i / 8 * 2200 + 10}, "width": 3860, "height": 2180},
      "min_size": \{"width": 960, "height": 540}}
    """)

  "\{\"windows\": [{windows.join(",")}]}"
}

// 64 strips across the whole wall. The first can't shrink, and the rest can without limit.
fn tickers(priorities: [Str]) -> Text {
  windows = List.filled_by(64, i => """
    \{"id": "w{i}", "priority": "{priorities[i % priorities.size]}",
      "picture": \{"source": "ticker", "width": 31000, "height": 260},
      "area": \{"x": 0, "y": {i * 270}, "width": 31000, "height": 260},
      "min_size": \{"width": {if i == 0 { 31000 } else { 1 }}, "height": 1}}
    """)

  "\{\"windows\": [{windows.join(",")}]}"
}

// Each panel is a step to the right of the one above, which makes for very many free rectangles.
fn staircase(width: Int) -> Text {
  panels = List.filled_by(side * side, i => panel_json(i, 100 * i, 100 * i, width, 100))
  "\{\"silence_seconds\": 3600, \"panels\": [{panels.join(",")}]}"
}

// 64 critical strips from the top of the staircase to its foot.
fn banners() -> Text {
  windows = List.filled_by(64, i => """
    \{"id": "w{i}", "priority": "critical",
      "picture": \{"source": "banner", "width": 400, "height": 25600},
      "area": \{"x": {400 * i}, "y": 0, "width": 400, "height": 25600},
      "min_size": \{"width": 1, "height": 1}}
    """)

  "\{\"windows\": [{windows.join(",")}]}"
}

// Sets up a wall, cues a scene on it, and returns its players, who have all reported ready.
fn ready_players(installer: Caller, id: Str, wall: Str, scene: Str) -> List<Caller> {
  _ = send(installer, "PUT", "/walls/{id}", wall)
  _ = send(installer, "PUT", "/walls/{id}/scenes/day", scene)
  players = List.filled_by(side * side, i => new_player(installer, id, i))
  _ = tasks.map(players, player => check_in(player, "working"))
  cued = send(installer, "POST", "/walls/{id}/cue", `{"scene": "day"}`)
  readiness = json.object().put("revision", cued.at("next").at("revision").int()).finish()
  _ = tasks.map(players, player => send(player, "POST", "/player/ready", readiness))
  players
}

// Each death rearranges two scenes, and is refused if that takes more CPU time than a change may.
fn fail_an_uneven_wall(installer: Caller, id: Str, priorities: [Str]) {
  var players = ready_players(installer, id, largest_wall(play: 130), tickers(priorities))
  _ = tasks.sleep(3s)
  _ = send(installer, "POST", "/walls/{id}/cue", `{"scene": "day"}`)

  var rng = random.new(1)
  rng.shuffle(edit players)
  for player in players[..80] { _ = check_in(player, "failed") }
  flap_where_needed(players[80])
  hold_and_release(installer, id, players[81])
}

// The first ticker is hidden by now, so the hold ends as the panel comes back. That's the most work
// that a check-in can be, since it plans the current scene twice.
fn flap_where_needed(player: Caller) {
  for death in 1..=3 {
    if check_in(player, "failed").at("held").bool() != (death == 3) {
      panic("a flap was miscounted")
    }

    if check_in(player, "working").at("held").bool() { panic("a panel that's needed is held") }
  }
}

fn hold_and_release(installer: Caller, wall_id: Str, player: Caller) {
  panel_id = copy check_in(player, "working").at("panel").text()
  path: Url = "/walls/{wall_id}/panels/{panel_id}/hold"
  preview = send(installer, "PUT", path, `{"reason": "cracked", "preview": true}`)
  made = send(installer, "PUT", path, `{"reason": "cracked", "force": true}`)
  for scene in ["current", "next"] {
    if made.at(scene).json() != preview.at(scene).json() { panic("a preview was wrong") }
    if check_in(player, "working").at(scene).at("tiles").json() != "[]" {
      panic("a held panel has tiles")
    }
  }

  if send(installer, "DELETE", path).at("holds").json() != `{}` { panic("a hold wasn't released") }
}

fn fail_a_staircase(installer: Caller, width: Int) {
  id = "stairs{width}"
  players = ready_players(installer, id, staircase(width), banners())
  _ = tasks.sleep(3s)
  _ = send(installer, "POST", "/walls/{id}/cue", `{"scene": "day"}`)
  _ = check_in(players[128], "failed")

  report = send(installer, "GET", "/walls/{id}")
  if report.at("health").at("p128").text() != "failed" { panic("a death wasn't recorded") }
  for scene in ["current", "next"] {
    for window in report.at(scene).at("windows").items() {
      if window.at("outcome").text() == "hidden" {
        panic("a window was hidden, though there's room")
      }

      (top, height) = (window.at("shown").at("y").int(), window.at("shown").at("height").int())
      if top < 12_900 and top + height > 12_800 { panic("a critical window is on a dead panel") }
    }
  }

  hold_and_release(installer, id, players[64])
}

// Cues the scene that's showing again, for a set time, and checks what each player hears of that.
fn cue_for_a_set_time(installer: Caller, players: [Caller]) {
  at = Clock.now() + 8s
  cued = send(
    installer,
    "POST",
    "/walls/ops/cue",
    json.object().put("scene", "day").put("at", at).finish(),
  )
  revision = cued.at("next").at("revision").int()
  readiness = json.object().put("revision", revision).finish()
  _ = tasks.map(players, player => send(player, "POST", "/player/ready", readiness))
  ready_by = Clock.now()

  _ = tasks.sleep(at - 2.4s - Clock.now())
  for heard in tasks.map(players, player => check_in(player, "working")) {
    if heard.at("current").at("revision").int() == revision {
      if heard.at("now").decode<Moment>() < at { panic("a scene came on before its set time") }
      continue  // This machine is so slow that the switch has been made.
    }

    switch_at = heard.at("next").at("switch_at").decode<Moment>()
    if switch_at < at or switch_at > max(at, ready_by + 3s) + 500ms {
      panic("a set time was missed")
    }
  }

  _ = tasks.sleep(3s)
  if check_in(players[0], "working").at("current").at("revision").int() != revision {
    panic("a scene didn't come on at its set time")
  }
}

fn main() {
  var server = built_server.start(log: :inherit)
  installer = new_installer()
  players = ready_players(installer, "ops", largest_wall(), largest_scene())
  times = tasks.map(players, player => {
    copy check_in(player, "working").at("next").at("switch_at").text()
  })

  if times.any(time => time != times[0]) { panic("the players heard different times") }
  _ = tasks.sleep(3s)
  cue_for_a_set_time(installer, players)

  // Every seventh panel fails, and the rearrangement is really on the disk.
  for i in 0..side * side by 7 { _ = check_in(players[i], "failed") }
  _ = exec.stop(server, :kill, 0s)
  server = built_server.start(log: :inherit)

  for i, player in players {
    if i % 7 != 0 { continue }
    if check_in(player, "failed").at("current").at("tiles").json() != "[]" {
      panic("a critical window is on a dead panel")
    }
  }

  for window in send(installer, "GET", "/walls/ops").at("current").at("windows").items() {
    if window.at("outcome").text() == "hidden" { panic("a window was hidden, though there's room") }
  }

  fail_an_uneven_wall(installer, "uneven", ["critical"])
  fail_an_uneven_wall(installer, "mixed", ["critical", "important", "normal"])
  for width in [16_000, 25_600] { fail_a_staircase(installer, width) }
  built_server.stop(server)
}

// Has four large walls start up on the built server, while 40 others check in on time. It loads the
// whole machine for about two minutes, so run it by hand, as README.md says.
import client
import random
import tasks
import /test/built_server { Caller, check_in, new_installer, new_player, panel_json, send }

// The first 40 walls have 8 by 8 panels. The rest have 16 by 16, which hang a little unevenly.
fn side_of(wall: Int) -> Int {
  if wall < 40 { 8 } else { 16 }
}

fn setup(wall: Int, silence_seconds: Int) -> Text {
  var rng = random.new(wall)
  side = side_of(wall)
  (edge, play) = if side == 8 { (0, 0) } else { (10, 20) }
  panels = List.filled_by(side * side, i => {
    x = i % side * (1920 + 2 * edge + play) + rng.below(max(play, 1))
    y = i / side * (1080 + 2 * edge + play) + rng.below(max(play, 1))
    panel_json(i, x, y, 1920, 1080, edge)
  })

  "\{\"silence_seconds\": {silence_seconds}, \"panels\": [{panels.join(",")}]}"
}

fn scene(wall: Int) -> Text {
  (count, width, height, scale) = if wall < 40 { (1, 15360, 8640, 2) } else { (64, 3840, 2160, 20) }
  windows = List.filled_by(count, i => """
    \{"id": "w{i}", "priority": "critical",
      "picture": \{"source": "map", "width": {width}, "height": {height}},
      "area": \{"x": {i % 8 * 3920}, "y": {i / 8 * 2240}, "width": {width}, "height": {height}},
      "min_size": \{"width": {width / scale}, "height": {height / scale}}}
    """)

  "\{\"windows\": [{windows.join(",")}]}"
}

// Sets up a wall with time to spare, shows its scene, and returns its players.
fn working_players(installer: Caller, wall: Int) -> List<Caller> {
  _ = send(installer, "PUT", "/walls/w{wall}", setup(wall, 3600))
  _ = send(installer, "PUT", "/walls/w{wall}/scenes/day", scene(wall))
  players = tasks.map_index(side_of(wall) * side_of(wall), i => new_player(installer, "w{wall}", i))
  _ = tasks.map(players, player => check_in(player, "working"))
  _ = send(installer, "POST", "/walls/w{wall}/cue", `{"scene": "day"}`)
  _ = tasks.map(players, player => send(player, "POST", "/player/ready", `{"revision": 1}`))
  players
}

// Checks in once a second, or as soon as its last reply comes. Returns when it last had a slow one.
fn play(player: Caller, from: MonotonicTime, until: MonotonicTime) -> MonotonicTime {
  var next = from + 1ms * Random.below(1000), last_slow = from
  while next < until and tasks.sleep(next - Clock.monotonic()) is :woke {
    next = Clock.monotonic() + 1s
    _ = check_in(player, "working")
    if Clock.monotonic() > next - 200ms { last_slow = Clock.monotonic() }
  }

  last_slow
}

// Returns when p0 of the first wall was found silent. Nothing else may happen to the first 40.
fn watch(installer: Caller, until: MonotonicTime) -> MonotonicTime {
  while send(installer, "GET", "/walls/w0").at("health").at("p0").text() != "silent" {
    if Clock.monotonic() > until { panic("a player that had stopped wasn't found") }
    _ = tasks.sleep(200ms)
  }

  found = Clock.monotonic()
  _ = tasks.sleep(until - found)
  for wall in 0..40 {
    revision = send(installer, "GET", "/walls/w{wall}").at("current").at("revision").int()
    if revision != if wall == 0 { 2 } else { 1 } { panic("a punctual player was marked silent") }
  }

  found
}

fn rush() {
  installer = new_installer(is_patient: true)
  var players = List<Caller>()
  for wall in 0..44 { players.append(working_players(installer, wall)) }

  began = Clock.monotonic()
  (comeback, end) = (began + 8s, began + 35s)
  (slow_times, found) = tasks.all(
    () => tasks.map_index(players.size, i => {
      play(
        players[i],
        if i < 40 * 64 { began } else { comeback },
        if i == 0 { comeback } else { end },
      )
    }),
    () => {
      _ = tasks.sleep(3s)
      for wall in 0..44 { _ = send(installer, "PUT", "/walls/w{wall}", setup(wall, 2)) }
      watch(installer, end - 2s)
    },
  )

  prompt = slow_times.max() else panic("there are players")
  Console.print(
    "replies were prompt after {prompt - comeback}, and p0 was found after {found - comeback}"
  )
  if found > prompt + 5s { panic("a player that had stopped was found late") }
  for wall in 0..44 { _ = send(installer, "DELETE", "/walls/w{wall}") }
}

fn main() {
  server = built_server.start(log: :default)
  with Http = client.new_pool(max_idle: 4_000) {
    for _ in 0..3 { rush() }
  }

  built_server.stop(server)
}

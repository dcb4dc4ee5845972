// Has four large walls start up on the built server, while 40 others check in on time. It loads the
// whole machine for about two minutes, so run it by hand, as README.md says.
import client
import exec
import json
import random
import settings
import tasks
import web

const installer_token = "installer-token-0123456789"

fn caller(token: Str) -> web.Client {
  url = settings.url("URL") else panic("URL isn't set")
  web.Client { site: web.site(url), auth: web.bearer_from_secret(copy token, url), timeout: 1m }
}

fn send(from: web.Client, method: Str, path: Url, body: Str = "") -> json.Doc {
  reply = from.request(path, web.Request {
    method,
    body: if body == "" { :empty } else { :json(body) },
    effect: :repeatable,
  })

  json.parse(if reply.status == 204 { "null".bytes } else { reply.body })
}

fn check_in(player: web.Client) -> json.Doc {
  send(player, "POST", "/player/check-in", `{"health": "working"}`)
}

// The first 40 walls have 8 by 8 panels. The rest have 16 by 16, which hang a little unevenly.
fn side_of(wall: Int) -> Int {
  if wall < 40 { 8 } else { 16 }
}

fn setup(wall: Int, silence_seconds: Int) -> Text {
  var rng = random.new(wall)
  side = side_of(wall)
  (edge, play) = if side == 8 { (0, 0) } else { (10, 20) }
  panels = List.filled_by(side * side, i => {
    x = i % side * (1920 + 2 * edge + play) + rng.below(max(play, 1))
    y = i / side * (1080 + 2 * edge + play) + rng.below(max(play, 1))
    """
      \{"id": "p{i}", "x": {x}, "y": {y}, "width": 1920, "height": 1080,
        "frame": \{"top": {edge}, "right": {edge}, "bottom": {edge}, "left": {edge}}}
      """
  })

  "\{\"silence_seconds\": {silence_seconds}, \"panels\": [{panels.join(",")}]}"
}

fn scene(wall: Int) -> Text {
  (count, width, height, scale) = if wall < 40 { (1, 15360, 8640, 2) } else { (64, 3840, 2160, 20) }
  windows = List.filled_by(count, i => """
    \{"id": "w{i}", "priority": "critical",
      "picture": \{"source": "map", "width": {width}, "height": {height}},
      "area": \{"x": {i % 8 * 3920}, "y": {i / 8 * 2240}, "width": {width}, "height": {height}},
      "min_size": \{"width": {width / scale}, "height": {height / scale}}}
    """)

  "\{\"windows\": [{windows.join(",")}]}"
}

// Sets up a wall with time to spare, shows its scene, and returns its players.
fn working_players(installer: web.Client, wall: Int) -> List<web.Client> {
  _ = send(installer, "PUT", "/walls/w{wall}", setup(wall, 3600))
  _ = send(installer, "PUT", "/walls/w{wall}/scenes/day", scene(wall))
  players = tasks.map_index(side_of(wall) * side_of(wall), i => {
    caller(send(installer, "POST", "/walls/w{wall}/panels/p{i}/key").at("key").text())
  })

  _ = tasks.map(players, player => check_in(player))
  _ = send(installer, "POST", "/walls/w{wall}/cue", `{"scene": "day"}`)
  _ = tasks.map(players, player => send(player, "POST", "/player/ready", `{"revision": 1}`))
  players
}

// Checks in once a second, or as soon as its last reply comes. Returns when it last had a slow one.
fn play(player: web.Client, from: MonotonicTime, until: MonotonicTime) -> MonotonicTime {
  var next = from + 1ms * Random.below(1000), last_slow = from
  while next < until and tasks.sleep(next - Clock.monotonic()) is :woke {
    next = Clock.monotonic() + 1s
    _ = check_in(player)
    if Clock.monotonic() > next - 200ms { last_slow = Clock.monotonic() }
  }

  last_slow
}

// Returns when p0 of the first wall was found silent. Nothing else may happen to the first 40.
fn watch(installer: web.Client, until: MonotonicTime) -> MonotonicTime {
  while send(installer, "GET", "/walls/w0").at("health").at("p0").text() != "silent" {
    if Clock.monotonic() > until { panic("a player that had stopped wasn't found") }
    _ = tasks.sleep(200ms)
  }

  found = Clock.monotonic()
  _ = tasks.sleep(until - found)
  for wall in 0..40 {
    revision = send(installer, "GET", "/walls/w{wall}").at("current").at("revision").int()
    if revision != if wall == 0 { 2 } else { 1 } { panic("a punctual player was marked silent") }
  }

  found
}

fn rush() {
  installer = caller(installer_token)
  var players = List<web.Client>()
  for wall in 0..44 { players.append(working_players(installer, wall)) }

  began = Clock.monotonic()
  (comeback, end) = (began + 8s, began + 35s)
  (slow_times, found) = tasks.all(
    () => tasks.map_index(players.size, i => {
      play(
        players[i],
        if i < 40 * 64 { began } else { comeback },
        if i == 0 { comeback } else { end },
      )
    }),
    () => {
      _ = tasks.sleep(3s)
      for wall in 0..44 { _ = send(installer, "PUT", "/walls/w{wall}", setup(wall, 2)) }
      watch(installer, end - 2s)
    },
  )

  prompt = slow_times.max() else panic("there are players")
  Console.print(
    "replies were prompt after {prompt - comeback}, and p0 was found after {found - comeback}"
  )
  if found > prompt + 5s { panic("a player that had stopped was found late") }
  for wall in 0..44 { _ = send(installer, "DELETE", "/walls/w{wall}") }
}

fn main() {
  program = settings.program("PROGRAM") else panic("PROGRAM isn't set")
  options = exec.Start {
    output: :pipe,
    overrides: exec.any_environment(),
    env: [exec.Variable { name: "INSTALLER_TOKENS", value: "ida:{installer_token}" }],
  }

  :started(server) = exec.start(program, options) else panic("the server didn't start")
  if Exec.stream(server, :output)?.next() is none { panic("the server didn't start") }
  with Http = client.new_pool(max_idle: 4_000) {
    for _ in 0..3 { rush() }
  }

  if exec.stop(server, :term, 10s) is not :exited(0) { panic("the server didn't stop cleanly") }
}

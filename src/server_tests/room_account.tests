// The proofs stop where the routes and the timers begin. So this plays a day in the room against
// the server, and holds its replies to a plain account of what each caller has said.
import json
import server/scenarios { TestClient, power_loss, start, wait }
import ../crop
import ../instructions { Tile }
import ../panel { Panel }
import ../report { WindowReport }
import ../scene { Window }
import ../main { with_server }
import ./calls {
  cue_at, forced, hold, operator, ready, release, told, wall_report, working_players,
}
import ./samples { row_of_three, scene_of, wide_alarms, window_on }

pub type Seat = a | b | c
type Program = wide | mixed
pub type Ticks = Int where 1 <= it <= 5

type Event =
  | works(Seat)
  | breaks(Seat)
  | is_ready(Seat)
  | restarts(Seat)
  | is_held(Seat)
  | is_released(Seat)
  | all_ready
  | cue(Program)
  | cue_for(Program, Ticks)
  | call_off
  | pause(Ticks)
  | crash

type Events = List<Event> where it.size <= 24

// A switch comes in the second tick after its time is given, and silence late in the fifth.
const tick = 2.1s

fn Program.windows(self) -> List<Window> {
  match self {
    :wide => [wide_alarms()]
    :mixed => [
      window_on(0, "map", :normal),
      window_on(1, "queue", :important),
      window_on(2, "alarms", :critical),
    ]
  }
}

type Player { health: Text = "working", quiet_ticks: Int = 0, ready_for: Int? = none }

type Account {
  players: List<Player> = List.filled(3, Player {}),
  held: Set<Seat> = Set(),
  current: Program? = none,
  next: Program? = none,
  at: Moment? = none,
  ticks_to_countdown: Int = 0,
  switch_at: Moment? = none,
  ticks_since_timed: Int = 0,
}

fn Account.is_live(self, seat: Seat) -> Bool {
  @players[Int(seat)].health == "working" and not @held.has(seat)
}

fn Account.check_in(edit self, seat: Seat, client: TestClient, health: Str) {
  edit player = @players[Int(seat)]
  player = Player { health, ready_for: if health == "working" { player.ready_for } else { none } }

  (heard, report) = (told(client, health), wall_report())
  panel = report.setup.panels[Int(seat)]
  (current, next) = if @held.has(seat) { (none, none) } else { (@current, @next) }
  expect heard.held == @held.has(seat)
  expect heard.current?.tiles == report.current.map(it => tiles_on(panel, current, it.windows))
  expect heard.next?.tiles == report.next.map(it => tiles_on(panel, next, it.windows))
  expect heard.next?.switch_at == report.next?.switch_at
}

fn tiles_on(panel: Panel, program: Program?, reported: [WindowReport]) -> List<Tile> {
  var tiles = List<Tile>()
  for i, window in program?.windows() else [] {
    area = reported[i].shown else continue
    cut = crop.cut_for(panel, window.picture.extent(), area) else continue
    tiles.push(Tile {
      window: window.id,
      picture: window.picture,
      crop: cut.crop,
      target: cut.target,
      rotation: cut.rotation,
    })
  }

  tiles
}

fn Account.report_ready(edit self, seat: Seat, client: TestClient) {
  revision = wall_report().next?.revision else 0
  is_taken = @next is not none and @is_live(seat)
  expect ready(client, revision).status() == if is_taken { 204 } else { 409 }
  if is_taken { @players[Int(seat)].ready_for = revision }
  @compare()
}

// Unless `ticks` is 0, the cue has a set time, whose 3 seconds start as the last of them ends.
// So its switch comes as far into a tick as any other, which allows for the time that events take.
fn Account.cue(edit self, program: Program, ticks: Int) {
  at = if ticks > 0 { some(Clock.now() + tick * ticks + 2.95s) } else { none }
  body = json.object().put("scene", program.name).finish()
  reply = if at is none {
    operator().post("/walls/ops/cue", body)
  } else {
    cue_at(program.name, at)
  }

  expect reply.status() == if @switch_at is none { 202 } else { 409 }
  if @switch_at is none {
    self = Account { ..self, next: program, at, ticks_to_countdown: ticks }
  }
}

fn Account.pass_a_tick(edit self) {
  wait(tick)
  @ticks_to_countdown -= 1
  @ticks_since_timed += 1
  if @switch_at is not none and @ticks_since_timed == 2 {
    @current = @next.take()
    @switch_at = none
  }

  for edit player in @players {
    player.quiet_ticks += 1
    if player.health == "working" and player.quiet_ticks == 5 {
      player = Player { health: "silent" }
    }
  }

  @compare()
}

fn Account.compare(edit self) {
  report = wall_report()
  expect report.health.values().map(health => "{health}") == @players.map(player => player.health)
  expect report.current.map(it => it.windows.map(window => window.id))
    == @current.map(it => it.windows().map(window => window.id))
  expect report.next.map(it => it.windows.map(window => window.id))
    == @next.map(it => it.windows().map(window => window.id))

  windows = (report.current?.windows else []) + (report.next?.windows else [])
  var may_switch =
    @next is not none and @ticks_to_countdown <= 0 and Seat.all.any(seat => @is_live(seat))
  for i, panel in report.setup.panels {
    for window in windows {
      area = window.shown else continue
      if not @is_live(Seat.all[i]) {
        expect window.priority is not :critical or not area.overlaps(panel.outline())
      } else if area.overlaps(panel.glass()) and @players[i].ready_for != report.next?.revision {
        may_switch = false
      }
    }
  }

  expect (report.next?.switch_at is not none) == may_switch
  if report.next is some(cue) {
    expect cue.at == @at
    if cue.switch_at is some(time) and @at is some(at) { expect time >= at }
  }

  if @switch_at is none {
    @ticks_since_timed = 0
  } else if may_switch {
    expect report.next?.switch_at == @switch_at
  }

  @switch_at = report.next?.switch_at
}

fn play(events: [Event]) {
  var setup = row_of_three()
  setup.panels[1] = Panel { ..setup.panels[1], width: 80, height: 180, rotation: 90 }
  clients = working_players(setup)
  for program in Program.all {
    expect operator().put("/walls/ops/scenes/{program}", scene_of(program.windows())).status()
      == 201
  }

  var account = Account {}
  for event in events {
    match event {
      :works(seat) => account.check_in(seat, clients[Int(seat)], "working")
      :breaks(seat) => account.check_in(seat, clients[Int(seat)], "failed")
      :is_ready(seat) => account.report_ready(seat, clients[Int(seat)])
      :all_ready => for seat in Seat.all { account.report_ready(seat, clients[Int(seat)]) }
      :restarts(seat) => {
        expect clients[Int(seat)].delete("/player/ready").status() == 204
        account.players[Int(seat)].ready_for = none
      }
      :is_held(seat) => {
        expect hold(seat.name, forced).status() == 200
        _ = account.held.add(seat)
        account.players[Int(seat)].ready_for = none
      }
      :is_released(seat) => {
        expect release(seat.name).status() == 200
        account.held.retain(other => other != seat)
      }
      :cue(program) => account.cue(program, 0)
      :cue_for(program, ticks) => account.cue(program, ticks)
      :call_off => {
        is_taken = account.switch_at is none and account.next is not none
        expect operator().delete("/walls/ops/cue").status() == if is_taken { 204 } else { 409 }
        if is_taken { account.next = none }
      }
      :pause(ticks) => for _ in 0..ticks { account.pass_a_tick() }
      :crash => {
        power_loss()
        start([])
        for edit player in account.players { player.quiet_ticks = 0 }
      }
    }

    account.compare()
  }
}

test "the server's replies agree with a plain account of the room" (events: Events) with scenarios {
  set_time_limit(2m)
  opening: List<Event> =
    each([], [:cue(:wide), :all_ready, :pause(2), :cue(:mixed)], [:cue_for(:wide, 2), :all_ready])
  with_server(() => play(opening + events))
}

test "a set time holds through three restarts and a hold" with scenarios {
  with_server(() => play([
    :cue_for(:wide, 2),
    :all_ready,
    :crash,
    :crash,
    :is_ready(:c),
    :is_held(:c),
    :is_held(:c),
    :all_ready,
    :crash,
    :pause(3),
    :all_ready,
    :works(:c),
    :is_held(:c),
    :pause(1),
  ]))
}

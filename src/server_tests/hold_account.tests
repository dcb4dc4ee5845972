// This is a plain account of holds, as README.md gives them. Three panels show some critical
// windows that take a whole panel each. Time passes in steps of 1.1s, to keep off whole seconds.
import json
import server/scenarios { Reply, TestClient, power_loss, start, wait }
import ../report { WallReport }
import ../setup { Setup }
import ../main { with_server }
import ./calls {
  forced, get_wall, hold, previewed, release, set_up_again, show, told, working_players,
}
import ./room_account { Seat, Ticks }
import ./samples { hd_cells, hd_grid, rigid }

type Settle = Int where 0 <= it <= 6
type Flaps = Int where 1 <= it <= 3

type HoldEvent =
  | works(Seat)
  | breaks(Seat)
  | flaps(Seat, Flaps)
  | hold(Seat, Bool)
  | release(Seat)
  | set_up(Settle)
  | pause(Ticks)
  | crash

type HoldEvents = List<HoldEvent> where it.size <= 24
type Holder = nobody | staff | service

// `deaths` and `working_since` are in steps.
type Screen {
  works: Bool = true,
  holder: Holder = :nobody,
  deaths: List<Int> = [],
  working_since: Int = 0,
}

fn Screen.release(edit self) {
  @holder = :nobody
  @deaths = []
}

type HoldAccount {
  critical: Int,
  settle: Int,
  step: Int = 0,
  screens: List<Screen> = List.filled(3, Screen {}),
}

fn HoldAccount.live(self) -> Int {
  @screens.count(screen => screen.works and screen.holder is :nobody)
}

fn HoldAccount.hidden(self) -> Int { max(@critical - @live(), 0) }

fn HoldAccount.end_automatic_holds(edit self) {
  is_needed = @hidden() > 0 or @live() == 0
  for edit screen in @screens {
    has_settled = @step - screen.working_since >= @settle
    if screen.holder is :service
        and (@settle == 0 or (screen.works and (is_needed or has_settled))) {
      screen.release()
    }
  }
}

fn HoldAccount.check_in(edit self, seat: Seat, client: TestClient, works: Bool) {
  edit screen = @screens[Int(seat)]
  if works and not screen.works { screen.working_since = @step }
  if screen.works and not works and screen.holder is :nobody and @settle > 0 {
    screen.deaths.push(@step)
    if screen.deaths.count(step => @step - step < @settle) >= 3 { screen.holder = :service }
  }

  screen.works = works
  @end_automatic_holds()
  expect told(client, if works { "working" } else { "failed" }).held
    == (@screens[Int(seat)].holder is not :nobody)
}

fn HoldAccount.hold(edit self, seat: Seat, force: Bool) {
  var after = copy self
  after.screens[Int(seat)].holder = :staff
  after.end_automatic_holds()
  after.compare(hold(seat.name, previewed))

  is_made = force or after.hidden() <= @hidden()
  reply = if force { hold(seat.name, forced) } else { hold(seat.name) }
  expect reply.status() == if is_made { 200 } else { 409 }
  if is_made { self = after }
}

fn HoldAccount.compare(self, reply: Reply) {
  report = json.decode<WallReport>(reply.body)
  holders = Seat.all.map(seat => match report.holds.get(seat.name) {
    none => Holder.nobody
    some(it) => if it.by is none { :service } else { :staff }
  })

  expect holders == @screens.map(screen => screen.holder)
  expect report.current?.windows.count(window => window.outcome is :hidden) == @hidden()
}

fn play_holds(critical: Int, events: [HoldEvent]) {
  var account = HoldAccount { critical, settle: 4 }
  clients = working_players(Setup { ..hd_grid(3, 1), settle_seconds: account.settle })
  show(clients, "day", List.filled_by(critical, i => rigid("w{i}", hd_cells(i, 0))))
  for event in events {
    match event {
      :works(seat) => account.check_in(seat, clients[Int(seat)], true)
      :breaks(seat) => account.check_in(seat, clients[Int(seat)], false)
      :flaps(seat, times) => for _ in 0..times {
        for works in [false, true] { account.check_in(seat, clients[Int(seat)], works) }
      }
      :hold(seat, force) => account.hold(seat, force)
      :release(seat) => {
        expect release(seat.name).status() == 200
        edit screen = account.screens[Int(seat)]
        if screen.holder is not :nobody { screen.release() }
      }
      :set_up(seconds) => {
        set_up_again(Setup { ..hd_grid(3, 1), settle_seconds: seconds })
        account.settle = seconds
        for edit screen in account.screens {
          if seconds == 0 { screen.deaths = [] }
        }
      }
      :pause(steps) => {
        wait(1.1s * steps)
        account.step += steps
      }
      :crash => {
        power_loss()
        start([])
        for edit screen in account.screens {
          screen = Screen { ..screen, deaths: [], working_since: account.step }
        }
      }
    }

    account.end_automatic_holds()
    account.compare(get_wall())
  }
}

test "the server's holds agree with a plain account of them" (events: HoldEvents) with scenarios {
  set_time_limit(2m)
  critical = each(0, 1, 2)
  opening: List<HoldEvent> = each([], [:flaps(:a, 3), :pause(1), :flaps(:b, 2)])
  with_server(() => play_holds(critical, opening + events))
}

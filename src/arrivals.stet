// The players' requests that have reached this service and haven't been answered. A player isn't
// silent while it has a check-in among them, however long that takes. timers/silence.stet says
// how the tickets, the crowds and the roll call are used.
import tasks
import ./address { PanelAddress }

// A busy core runs as few as 64 requests at once. The rest wait for a slot, or are refused, before
// any of our code can tell whose they are. This leaves some of the 64 for staff.
const crowd = 48

// Many requests end together, a moment before the next ones take their slots.
const lull = 50ms

pub locked port Arrivals = Reception

// `running` has each core's tickets. `waiting` has the panel for each ticket that's a working
// player's check-in. `absent` is the cores that have yet to answer a roll call.
pub port type Reception {
  cores: Int,
  last_ticket: Int = 0,
  running: Map<Int, Set<Int>> = Map(),
  waiting: Map<Int, PanelAddress> = Map(),
  last_crowded: MonotonicTime = MonotonicTime.distant_past(),
  absent: List<Int> = [],
}

pub fn Reception.new(cores: Int) -> Reception { Reception { cores } }

// Runs a player's request, which has a ticket until it ends. If it's a check-in that says a panel
// is working, `working` is that panel.
pub fn with_ticket<T: Owned, E>(working: PanelAddress? = none, respond: fn() -> T fails E) -> T
    fails E {
  _ticket = Ticket(working)  // Its cleanup runs however `respond` ends.
  respond()
}

unique type Ticket { core: Int, number: Int } cleanup Arrivals.leave(core, number)

fn Ticket.new(working: PanelAddress? = none) -> Ticket {
  core = tasks.current_unit().core()
  Ticket { core, number: Arrivals.enter(core, working) }
}

internal fn Reception.enter(edit self, core: Int, working: PanelAddress?) -> Int {
  @last_ticket += 1
  @running.get_or_insert(core, Set()).add(@last_ticket)
  if working is some(panel) { @waiting[@last_ticket] = panel }
  @last_ticket
}

internal fn Reception.leave(edit self, core: Int, number: Int) {
  if @is_full() { @last_crowded = Clock.monotonic() }
  _ = @running.get_or_insert(core, Set()).swap_remove(number)
  _ = @waiting.swap_remove(number)
}

fn Reception.is_full(self) -> Bool { @running.any((_, tickets) => tickets.size >= crowd) }

// Whether there may be check-ins that are waiting for a slot, and so have no tickets.
pub fn Reception.is_crowded(self) -> Bool { @is_full() or Clock.monotonic() < @last_crowded + lull }

pub fn Reception.waiting_panels(self) -> List<PanelAddress> { @waiting.values() }

const roll_changed = tasks.Notify.new()

// Waits for each core to read what it has been sent, since one may be held up while the rest
// aren't. Returns false if it's canceled.
pub fn call_the_roll() -> Bool {
  Arrivals.mark_all_absent()
  roll_changed.wait_until(forever, () => Arrivals.absent_cores().is_empty())
}

// Each core runs this beside its server.
pub fn answer_roll_calls(core: Int) {
  while roll_changed.wait_until(forever, () => Arrivals.absent_cores().has(core)) {
    // In the first of these the core looks at its sockets, and in the second it starts what came.
    for _ in 0..2 { _ = tasks.sleep(1ms) }
    Arrivals.mark_present(core)
  }
}

internal fn Reception.absent_cores(self) -> List<Int> { @absent }

internal fn Reception.mark_all_absent(edit self) {
  @absent = List.filled_by(@cores, core => core)
  roll_changed.wake_all()
}

internal fn Reception.mark_present(edit self, core: Int) {
  @absent.retain(other => other != core)
  roll_changed.wake_all()
}

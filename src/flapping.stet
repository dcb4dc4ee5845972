// What it takes to tell that a panel is flapping, and when it has settled. The holds themselves are
// saved with their wall. This isn't saved, and goes by the monotonic clock, so that setting the
// date changes none of it.
import server/store
import ./address { PanelAddress, id_of }
import ./panel_times { PanelTimes }
import ./setup { SettleSeconds, Setup }

pub type Flapping {
  // A panel's last two deaths, oldest first, however long ago, since `settle_seconds` may be
  // raised. They're forgotten when it's held, so it has none when it's released.
  deaths: store.Table<PanelAddress, List<MonotonicTime>, store.Unsaved> = store.Table(),

  // When each working panel with an automatic hold will have settled. If its hold ends some other
  // way, its row stays until that time or its next death.
  pub readonly settle_times: PanelTimes = store.Table(),
}

pub Flapping is store.Tables { may edit }

pub fn Flapping.new() -> Flapping { Flapping {} }

// Counts the death of a panel that isn't held, and returns whether it's to be held for it.
pub fn Flapping.count_death(
  edit self,
  panel: PanelAddress,
  settle_seconds: SettleSeconds,
  uptime: MonotonicTime,
) -> Bool {
  if settle_seconds == 0 { return false }
  earlier = @deaths.get(panel) else []
  if earlier is [first, _] and uptime - first <= Duration.from_seconds(settle_seconds) {
    @forget_deaths(panel)
    return true
  }

  @deaths.put(panel, earlier.last_items(1) + [uptime])
  false
}

pub fn Flapping.forget_deaths(edit self, panel: PanelAddress) { @deaths.remove(panel) }

// Begins a working panel's wait, unless it has begun already.
pub fn Flapping.begin_wait(edit self, panel: PanelAddress, setup: Setup, uptime: MonotonicTime) {
  if not @settle_times.has(panel) {
    @settle_times.put(panel, uptime + Duration.from_seconds(setup.settle_seconds))
  }
}

pub fn Flapping.break_wait(edit self, panel: PanelAddress) { @settle_times.remove(panel) }

// Ends the waits that are over on a wall, and returns the ids of their panels.
pub fn Flapping.take_settled(edit self, wall_id: Str, uptime: MonotonicTime) -> List<Text> {
  var settled = List<Text>()
  for (panel, time) in @settle_times.all().under(wall_id).to_list() {
    if time > uptime { continue }
    @settle_times.remove(panel)
    settled.push(id_of(panel))
  }

  settled
}

// A wait that has begun is measured from the same start, by the new `settle_seconds`.
pub fn Flapping.set_up_again(edit self, wall_id: Str, was: Setup, setup: Setup) {
  longer_by = Duration.from_seconds(setup.settle_seconds - was.settle_seconds)
  for (panel, time) in @settle_times.all().under(wall_id).to_list() {
    @settle_times.put(panel, time + longer_by)
  }

  for panel in @deaths.keys_in(:under(wall_id)) {
    if setup.settle_seconds == 0 or not setup.has_panel(id_of(panel)) { @forget_deaths(panel) }
  }
}

pub fn Flapping.remove_wall(edit self, wall_id: Str) {
  _ = @deaths.remove_range(:under(wall_id))
  _ = @settle_times.remove_range(:under(wall_id))
}

// What it takes to tell that a panel is flapping. The holds themselves are saved with their wall.
// This isn't saved, and goes by the monotonic clock, so that setting the date changes none of it.
import server/store
import ./setup { SettleSeconds, Setup }

// The table is by wall and panel.
pub type Flapping {
  // A panel's last two deaths, oldest first, however long ago, since `settle_seconds` may be
  // raised. They're forgotten when it's held, so it has none when it's released.
  deaths: store.Table<(Text, Text), List<MonotonicTime>, store.Unsaved> = store.Table(),
}

pub Flapping is store.Tables { may edit }

pub fn Flapping.new() -> Flapping { Flapping {} }

// Counts the death of a panel that isn't held, and returns whether it's to be held for it.
pub fn Flapping.count_death(
  edit self,
  panel: (Text, Text),
  settle_seconds: SettleSeconds,
  uptime: MonotonicTime,
) -> Bool {
  if settle_seconds == 0 { return false }
  earlier = @deaths.get(panel) else []
  if earlier is [first, _] and uptime - first <= Duration.from_seconds(settle_seconds) {
    @forget_deaths(panel)
    return true
  }

  @deaths.put(panel, earlier.last_items(1) + [uptime])
  false
}

pub fn Flapping.forget_deaths(edit self, panel: (Text, Text)) { @deaths.remove(panel) }

pub fn Flapping.set_up_again(edit self, wall_id: Str, setup: Setup) {
  for panel in @deaths.keys_in(:under(wall_id)) {
    if setup.settle_seconds == 0 or not setup.has_panel(panel.1) { @forget_deaths(panel) }
  }
}

pub fn Flapping.remove_wall(edit self, wall_id: Str) { _ = @deaths.remove_range(:under(wall_id)) }

// A table that has a time for some panels, and finds those that are due. It isn't saved. It goes by
// the monotonic clock, whose reading is called `uptime`, so that setting the date changes nothing.
import server/store
import ./address { PanelAddress, wall_of }

pub type PanelTimes = store.Table<PanelAddress, MonotonicTime, store.Unsaved, TimeIndexes>

pub data TimeIndexes { due: store.Index<Int> }

pub TimeIndexes is store.Indexes<PanelAddress, MonotonicTime> {
  fn add_keys(edit self, _panel: PanelAddress, time: MonotonicTime) { @due.add(due_key(time)) }
}

// A MonotonicTime can't be an index's key itself.
fn due_key(time: MonotonicTime) -> Int { (time - MonotonicTime.distant_past()).micros() }

// Returns the ids of the walls that have a panel whose time has come.
pub fn walls_due(times: PanelTimes, uptime: MonotonicTime) -> Set<Text> {
  due = times.all_by(it => it.due).through(due_key(uptime)).keys()
  Set.of(due.map(panel => copy wall_of(panel)))
}

pub fn first_after(times: PanelTimes, uptime: MonotonicTime) -> MonotonicTime? {
  times.all_by(it => it.due).after(due_key(uptime)).limit(1).values().first()
}

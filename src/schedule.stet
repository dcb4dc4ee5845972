// How a wall's scenes and switching time may differ from one saved state to the next. These judge
// the code in wall.stet, so they use none of its helpers, and not its constant either.
import ./wall { Cue, Showing, Wall }

pub fn is_kept(before: Wall, after: Wall, now: Moment) -> Bool {
  switches_on_time(before, after, now) and is_timed_fairly(before.next, after.next, now)
}

// A scene comes on when its time has come, and no sooner. Until then, it can't be replaced.
fn switches_on_time(before: Wall, after: Wall, now: Moment) -> Bool {
  time = before.next?.switch_at else return is_same_scene(before.current, after.current)
  if time <= now { return is_same_scene(before.next?.showing, after.current) }
  is_same_scene(before.current, after.current)
    and is_same_scene(before.next?.showing, after.next?.showing)
}

// A switching time is 3 seconds ahead when it's given, and moves only if it would be further than
// that, which takes a clock that has been set back. None is given that's before its cue's `at`.
pub fn is_timed_fairly(before: Cue?, after: Cue?, now: Moment) -> Bool {
  time = after?.switch_at else return true
  if before?.showing.revision == after?.showing.revision and before?.switch_at is some(given) {
    time == min(given, now + 3s) and after?.at == before?.at
  } else {
    time == now + 3s and not (after?.at is some(at) and time < at)
  }
}

// Its windows may have been rearranged.
pub fn is_same_scene(before: Showing?, after: Showing?) -> Bool {
  before?.scene_id == after?.scene_id and before?.windows() == after?.windows()
}

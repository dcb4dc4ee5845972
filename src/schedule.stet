// How a wall's scenes and switching time may differ from one saved state to the next. These judge
// the code in wall.stet, so they use none of its helpers, and not its constant either.
import ./wall { Cue, Showing, Wall }

pub fn is_kept(before: Wall, after: Wall, now: Moment) -> Bool {
  switches_on_time(before, after, now) and is_timed_fairly(before.next, after.next, now)
}

// A scene comes on when its time has come, and no sooner. Until then, it can't be replaced.
fn switches_on_time(before: Wall, after: Wall, now: Moment) -> Bool {
  time = before.next?.switch_at else return is_same_scene(before.current, after.current)
  if time <= now { return is_same_scene(before.next?.showing, after.current) }
  is_same_scene(before.current, after.current)
    and is_same_scene(before.next?.showing, after.next?.showing)
}

// A switching time is 3 seconds ahead when it's given, and moves only if it would be further than
// that, which takes a clock that has been set back. None is given that's before its cue's `at`.
pub fn is_timed_fairly(before: Cue?, after: Cue?, now: Moment) -> Bool {
  time = after?.switch_at else return true
  if before?.showing.revision == after?.showing.revision and before?.switch_at is some(given) {
    time == min(given, now + 3s) and after?.at == before?.at
  } else {
    time == now + 3s and not (after?.at is some(at) and time < at)
  }
}

// Its windows may have been rearranged.
pub fn is_same_scene(before: Showing?, after: Showing?) -> Bool {
  before?.scene_id == after?.scene_id and before?.windows() == after?.windows()
}

// The rest restates that from the room's side. Each is about any one change that may be saved.

spec fn is_not_early(next: Cue?) -> Bool {
  not (next?.switch_at is some(time) and next?.at is some(at) and time < at)
}

// A new wall has no cue, so this holds of every change until the clock is set back. That's the only
// way for a time that was given to be over 3 seconds ahead.
pub proof fn no_scene_comes_on_early(before: Wall, after: Wall, now: Moment) {
  require is_kept(before, after, now) and is_not_early(before.next)
  require not (before.next?.switch_at is some(time) and time > now + 3s)

  claim is_not_early(after.next)
  claim if before.next?.at is some(at) and now < at { is_same_scene(before.current, after.current) }
}

// So a cue that has been called off or replaced can't come on, since it isn't the next one.
pub proof fn only_the_next_scene_comes_on(before: Wall, after: Wall, now: Moment) {
  require is_kept(before, after, now)

  claim is_same_scene(before.current, after.current)
    or (before.next is some(cue) and is_same_scene(cue.showing, after.current))
}

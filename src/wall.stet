// One wall of screens: what it shows, and what it will switch to.
import server/store
import ./hardware { Hardware, Health, Hold }
import ./layout { Layout, hides_critical }
import ./panel { Panel }
import ./planner
import ./scene { Window, has_distinct_ids }
import ./schedule
import ./setup { Setup }

// A switching time is this far ahead, so that players who check in every second all hear of it.
const switch_lead = 3s

// A scene as it's laid out on this wall. It gets a new revision whenever its crops change.
pub data Showing { scene_id: Text, revision: Int, layout: Layout }

pub fn Showing.windows(self) -> List<Window> { @layout.windows() }

// The scene that's to come. `ready` is the panels whose players are ready for its revision. `at` is
// the time that an operator set for it, if any, and `switch_at` is the one that players are given.
pub data Cue {
  showing: Showing,
  ready: List<Text> = [],
  switch_at: Moment? = none,
  at: Moment? = none,
}

pub table Refusal   | status: u16 | reason: Literal {
  switch_under_way  | 409         | "a switch has its time already, so try again once that has passed"
  nothing_cued      | 409         | "no scene is cued"
  stale_revision    | 409         | "that isn't the next scene's revision"
  panel_not_working | 409         | "this panel isn't working, so check in first"
  too_soon          | 422         | "a set time has to be at least 3 seconds ahead"
}

pub type Wall {
  pub readonly hardware: Hardware,
  pub readonly current: Showing? = none,
  pub readonly next: Cue? = none,
  last_revision: Int = 0,
}
  // No two panels overlap or share an id, and no two windows of a scene share one.
  claim @hardware.setup.is_buildable()
  claim if @current is some(showing) { has_distinct_ids(showing.windows()) }
  claim if @next is some(cue) { has_distinct_ids(cue.showing.windows()) }

  // Both layouts were planned for the panels that are dead now.
  claim if @current is some(showing) { showing.layout.dead == @hardware.dead_outlines() }
  claim if @next is some(cue) { cue.showing.layout.dead == @hardware.dead_outlines() }

  // So a revision that's above `last_revision` has never been used.
  claim if @current is some(showing) { showing.revision <= @last_revision }
  claim if @next is some(cue) { cue.showing.revision <= @last_revision }

  // The next scene has a switching time exactly while nothing holds it back, except that one with a
  // set time may still be waiting for that.
  claim if @next is some(cue) and (cue.at is none or cue.switch_at is not none) {
    (cue.switch_at is not none) == may_switch(@hardware, @current, cue.showing, cue.ready)
  }

  // A bad network mustn't black out the room.
  claim not must_end_automatic_holds(@hardware, @current)

  // Neither a player's news nor the passing of time makes or ends a hold by staff.
  claim every method except [set_up, hold, release, change_hardware] {
    every id: Text {
      if (old @hardware).holds.get(id)?.by is not none or @hardware.holds.get(id)?.by is not none {
        @hardware.holds.get(id) == (old @hardware).holds.get(id)
      }
    }
  }

  // A cue keeps its set time for as long as it's the next scene.
  claim every method except [cue] { @next is none or @next?.at == (old self).next?.at }

  // Nothing else brings a cue into being or changes its scene, so one that was dropped stays so.
  claim every method except [cue] {
    @next is none or schedule.is_same_scene((old self).next?.showing, @next?.showing)
  }

  // Nothing else touches the panels, their health or their holds.
  claim every method except [advance, set_up, set_health, hold, release, settle, change_hardware] {
    identical(@hardware, old @hardware)
  }

pub Wall is store.Row

pub fn Wall.new(take setup: Setup) -> Wall {
  proved require setup.is_buildable()

  Wall { hardware: Hardware { setup } }
}

// Returns the panels in service that are involved in a switch and aren't ready for it. A panel is
// involved if it has something to draw, or something to clear.
pub fn awaited(hardware: Hardware, current: Showing?, next: Showing, ready: [Text]) -> List<Panel> {
  hardware.setup.panels.filter(panel => {
    has_to_draw = next.layout.covers_any_of(panel.glass())
    has_to_clear = current is some(showing) and showing.layout.covers_any_of(panel.glass())
    hardware.is_in_service(panel.id) and (has_to_draw or has_to_clear) and not ready.has(panel.id)
  })
}

// A wall that's all dead waits too, or its players would come back to a scene that none had loaded.
fn may_switch(hardware: Hardware, current: Showing?, next: Showing, ready: [Text]) -> Bool {
  hardware.setup.panels.any(panel => hardware.is_in_service(panel.id))
    and awaited(hardware, current, next, ready).is_empty()
}

// Whether the room can't spare the working panels that are held automatically, if there are any.
fn must_end_automatic_holds(hardware: Hardware, current: Showing?) -> Bool {
  if hardware.settling().is_empty() { return false }
  if current is some(showing) and hides_critical(showing.layout.placements) { return true }
  not hardware.setup.panels.any(panel => hardware.is_in_service(panel.id))
}

// Gives a cue its switching time unless that would be before its `at`, lets it keep the one that it
// has, or withdraws it.
fn timed(take cue: Cue, hardware: Hardware, current: Showing?, now: Moment) -> Cue {
  if not may_switch(hardware, current, cue.showing, cue.ready) {
    return Cue { ..cue, switch_at: none }
  }

  latest = now + switch_lead
  if cue.switch_at is none and cue.at is some(at) and latest < at { return cue }

  // If the clock has been set back, the time that was given would hold up the wall for as long.
  Cue { ..cue, switch_at: min(cue.switch_at else latest, latest) }
}

// Returns when the next scene is to get its switching time, if it's waiting for nothing but that.
pub fn Wall.countdown_time(self) -> Moment? {
  cue = try @next
  at = try cue.at
  is_waiting = cue.switch_at is none and may_switch(@hardware, @current, cue.showing, cue.ready)
  if is_waiting { at - switch_lead } else { none }
}

// Gives the next scene its switching time, if `countdown_time` has come. `advance` doesn't, or a
// cue that's still reported with no time could refuse to be called off.
pub fn Wall.start_countdown(edit self, now: Moment) {
  claim if (old self).countdown_time() is some(time) and time <= now {
    @next?.switch_at == now + 3s
  }

  claim schedule.is_timed_fairly(old @next, @next, now)

  cue = @next else return
  @next = timed(cue, @hardware, @current, now)
}

// Brings this wall up to `now`, by switching to the next scene if its time has come. The players do
// that by their own clocks, so call this before anything else that happens at `now`.
pub fn Wall.advance(edit self, now: Moment) {
  claim if (old self).next is some(cue) and cue.switch_at is some(time) and time <= now {
    @next is none
      and if must_end_automatic_holds(old @hardware, cue.showing) {
        @hardware.is_after_settling(old @hardware)
          and is_rearranged(cue.showing, @current, @hardware)
      } else {
        identical(@hardware, old @hardware) and @current == cue.showing
      }
  } else if (old self).next is some(cue) and cue.switch_at is some(time) and time > now + 3s {
    identical(@hardware, old @hardware)
      and identical(@current, old @current)
      and identical(@next, Cue { ..cue, switch_at: now + 3s })
  } else {
    identical(self, old self)
  }

  // So a cue that's made next can't be taken for the one that came on.
  claim @last_revision >= old @last_revision

  cue = @next else return
  time = cue.switch_at else return
  if time > now {
    @next = timed(cue, @hardware, @current, now)
  } else if must_end_automatic_holds(@hardware, cue.showing) {
    Stage { hardware, current, last_revision } = @ending_automatic_holds(@hardware, cue.showing)
    self = Wall { hardware, current, next: none, last_revision }
  } else {
    self = Wall { ..self, current: cue.showing, next: none }
  }
}

// Makes a scene the next one, in place of any other. If there's an `at`, it waits until then.
pub fn Wall.cue(edit self, scene_id: Str, windows: [Window], now: Moment, at: Moment? = none) {
  require has_distinct_ids(windows)

  claim if succeeds {
    @next is some(cue) and cue.ready.is_empty() and cue.showing.revision > old @last_revision
  }

  claim if succeeds {
    @next is some(cue)
      and cue.showing.scene_id == scene_id
      and cue.showing.windows() == windows
      and cue.at == at
      and planner.hides_only_for_want_of_room(@hardware.setup.panels, cue.showing.layout)
  }

  claim succeeds
    == ((old self).next?.switch_at is none and not (at is some(time) and time < now + 3s))
  claim if fails { identical(self, old self) }
  claim if succeeds { schedule.is_timed_fairly(old @next, @next, now) }

  if at is some(time) and time < now + switch_lead { fail Refusal.too_soon }
  @check_no_switch_under_way()
  layout = planner.arrange(@hardware.setup.panels, @hardware.dead_outlines(), windows)
  @last_revision += 1
  showing = Showing { scene_id, revision: @last_revision, layout }
  @next = timed(Cue { showing, at }, @hardware, @current, now)
}

pub fn Wall.cancel_cue(edit self) {
  claim succeeds == ((old self).next is some(cue) and cue.switch_at is none)
  claim if succeeds { @next is none } else { identical(self, old self) }

  if @next is none { fail Refusal.nothing_cued }
  @check_no_switch_under_way()
  @next = none
}

// Some players might not hear in time that a switch was called off, so an operator can't do that.
fn Wall.check_no_switch_under_way(self) {
  if @next?.switch_at is not none { fail Refusal.switch_under_way }
}

pub fn Wall.report_ready(edit self, panel_id: Str, revision: Int, now: Moment) {
  claim succeeds
    == ((old self).next?.showing.revision == revision and @hardware.is_in_service(panel_id))
  claim if fails { identical(self, old self) }
  claim if succeeds { schedule.is_timed_fairly(old @next, @next, now) }
  claim if succeeds {
    (old self).next is some(before)
      and @next is some(after)
      and after.showing == before.showing
      and after.ready.has(panel_id)
      and before.ready.all(id => after.ready.has(id))
      and after.ready.all(id => id == panel_id or before.ready.has(id))
  }

  var cue = @next else fail Refusal.nothing_cued
  if cue.showing.revision != revision { fail Refusal.stale_revision }
  if not @hardware.is_in_service(panel_id) { fail Refusal.panel_not_working }
  cue.ready.push_unique(panel_id)
  @next = timed(cue, @hardware, @current, now)
}

// Forgets that a panel was ready, as when its player has restarted or been replaced.
pub fn Wall.withdraw_ready(edit self, panel_id: Str, now: Moment) {
  claim schedule.is_timed_fairly(old @next, @next, now)
  claim (@next is none) == (old @next is none)
  claim if @next is some(after) {
    (old self).next is some(before)
      and after.showing == before.showing
      and before.ready.all(id => id == panel_id or after.ready.has(id))
      and after.ready.all(id => id != panel_id and before.ready.has(id))
  }

  var cue = @next else return
  cue.ready.retain(id => id != panel_id)
  @next = timed(cue, @hardware, @current, now)
}

// `settled` is the panels that have been working for the new `settle_seconds`.
pub fn Wall.set_up(edit self, take setup: Setup, now: Moment, settled: [Text] = []) {
  proved require setup.is_buildable()

  claim @hardware.setup == setup
  claim every panel in setup.panels {
    @hardware.health_of(panel.id) == (old @hardware).health_of(panel.id)
  }

  @change_hardware(@hardware.with_setup(setup).with_settled(settled), now)
}

// `flapping` is those of the panels that are to be held for this death.
pub fn Wall.set_health(
  edit self,
  panel_ids: [Text],
  health: Health,
  now: Moment,
  flapping: [Text] = [],
) {
  claim @hardware.is_after_news(old @hardware, panel_ids, health)

  if panel_ids.all(panel_id => @hardware.health_of(panel_id) == health) { return }
  @change_hardware(
    @hardware.with_health(panel_ids, health).with_automatic_holds(flapping, now),
    now,
  )
}

// Holds a panel out of service for a member of staff, in place of any hold that it has. Unless it's
// forced, this does nothing if it would hide critical windows, and returns their ids.
pub fn Wall.hold(
  edit self,
  panel_id: Str,
  reason: Str,
  by: Str,
  now: Moment,
  force: Bool = false,
) -> List<Text> {
  claim if force { result.is_empty() }
  claim if result.is_empty() {
    @hardware.holds.get(panel_id) == Hold { reason, since: now, by }
  } else {
    identical(self, old self)
  }

  claim if not force {
    keeps_critical((old self).current, @current)
      and keeps_critical((old self).next?.showing, @next?.showing)
  }

  var held = copy self
  held.change_hardware(@hardware.with_hold(panel_id, Hold { reason, since: now, by }), now)
  if not force {
    lost = critical_lost(@current, held.current) + critical_lost(@next?.showing, held.next?.showing)
    if not lost.is_empty() { return lost }
  }

  self = held
  []
}

// Returns the critical windows that are shown in `before`, and hidden once it has been rearranged.
fn critical_lost(before: Showing?, after: Showing?) -> List<Text> {
  proved require before?.windows() == after?.windows()

  claim result.is_empty() == keeps_critical(before, after)

  was = before else return []
  now = after else panic("a rearrangement keeps its scene")
  var lost = List<Text>()
  for at, placement in was.layout.placements {
    if placement.area is not none and now.layout.placements[at].is_hidden_critical() {
      lost.push(placement.window.id)
    }
  }

  lost
}

// Whether each critical window that's shown in `before` is shown in `after` too.
spec fn keeps_critical(before: Showing?, after: Showing?) -> Bool {
  was = before else return true
  every at, placement in was.layout.placements {
    if placement.window.priority is :critical and placement.area is not none {
      after?.layout.placements.get(at) is some(kept)
        and kept.window == placement.window
        and kept.area is not none
    }
  }
}

pub fn Wall.release(edit self, panel_id: Str, now: Moment) {
  claim not @hardware.holds.has(panel_id)
  claim if not (old @hardware).holds.has(panel_id) { identical(self, old self) }

  if @hardware.is_held(panel_id) { @change_hardware(@hardware.without_hold(panel_id), now) }
}

// Ends any automatic holds on these panels, which have been working for long enough.
pub fn Wall.settle(edit self, panel_ids: [Text], now: Moment) {
  claim @hardware.is_after_settling(old @hardware)
  claim every id in panel_ids { not @hardware.is_settling(id) }

  if not panel_ids.any(id => @hardware.is_settling(id)) { return }
  @change_hardware(@hardware.with_settled(panel_ids), now)
}

// The scene that's showing is rearranged at once, without waiting for anyone. Any automatic holds
// that this ends go in the same step, so no revision is spent on a layout that nobody sees.
fn Wall.change_hardware(edit self, wanted: Hardware, now: Moment) {
  proved require wanted.setup.is_buildable()

  claim @hardware.is_after_settling(wanted)
  claim schedule.is_timed_fairly(old @next, @next, now)
  claim is_rearranged((old self).current, @current, @hardware)
  claim is_rearranged((old self).next?.showing, @next?.showing, @hardware)

  // A report of readiness doesn't outlast the layout that it was for, or its panel's death or hold.
  claim if @next is some(after) {
    (old self).next is some(before) and every id in after.ready {
      before.ready.has(id)
        and @hardware.is_in_service(id)
        and after.showing.layout.placements == before.showing.layout.placements
        and @hardware.setup.panels == (old self).hardware.setup.panels
    }
  }

  var stage = @staged(wanted, @current), next: Cue? = none
  if must_end_automatic_holds(stage.hardware, stage.current) {
    stage = @ending_automatic_holds(wanted, @current)
  }

  var Stage { hardware, current, last_revision } = stage
  if @next is some(cue) {
    showing = replanned(cue.showing, @hardware, hardware, edit last_revision)
    kept = if showing.revision == cue.showing.revision {
      Cue { ..cue, showing, ready: cue.ready.filter(id => hardware.is_in_service(id)) }
    } else {
      Cue { showing, at: cue.at }
    }

    next = timed(kept, hardware, current, now)
  }

  self = Wall { hardware, current, next, last_revision }
}

// What a wall's panels and current scene would be after a change.
type Stage { hardware: Hardware, current: Showing?, last_revision: Int }

// Lays out one of this wall's scenes on `hardware`, as the current one.
fn Wall.staged(self, take hardware: Hardware, scene: Showing?) -> Stage {
  var last_revision = @last_revision, current: Showing? = none
  if scene is some(showing) {
    current = replanned(showing, @hardware, hardware, edit last_revision)
  }

  Stage { hardware, current, last_revision }
}

// The room needs the panels that are held automatically, so this lays a scene out with them back.
fn Wall.ending_automatic_holds(self, hardware: Hardware, scene: Showing?) -> Stage {
  @staged(hardware.with_all_settled(), scene)
}

// Whether `after` is the same scene as `before`, with the same windows, making the most of
// `hardware`.
spec fn is_rearranged(before: Showing?, after: Showing?, hardware: Hardware) -> Bool {
  was = before else return after is none
  after is some(now)
    and now.scene_id == was.scene_id
    and now.windows() == was.windows()
    and planner.hides_only_for_want_of_room(hardware.setup.panels, now.layout)
}

// Lays out on `hardware` a scene that was laid out on `was`. New panels change its crops, and so
// its revision, even if no window moves.
fn replanned(
  showing: Showing,
  was: Hardware,
  hardware: Hardware,
  edit last_revision: Int,
) -> Showing {
  require showing.revision <= last_revision

  claim result.revision <= last_revision and last_revision >= old last_revision
  claim result.revision == showing.revision or result.revision > old last_revision
  claim result.layout.dead == hardware.dead_outlines()
  claim result.scene_id == showing.scene_id and result.windows() == showing.windows()
  claim planner.hides_only_for_want_of_room(hardware.setup.panels, result.layout)
  claim (result.revision == showing.revision)
    == (result.layout.placements == showing.layout.placements
      and hardware.setup.panels == was.setup.panels)

  layout = planner.arrange(hardware.setup.panels, hardware.dead_outlines(), showing.windows())
  if hardware.setup.panels == was.setup.panels and layout.placements == showing.layout.placements {
    return Showing { ..showing, layout }
  }

  last_revision += 1
  Showing { ..showing, revision: last_revision, layout }
}

// These restate the claims on Wall and Layout from the room's side, without their helpers.

pub proof fn no_critical_window_is_on_a_dead_panel(wall: Wall, showing: Showing) {
  require wall.current == showing or wall.next?.showing == showing

  claim every panel in wall.hardware.setup.panels {
    every placement in showing.layout.placements {
      if placement.window.priority is :critical
          and placement.area is some(area)
          and area.overlaps(panel.outline()) {
        wall.hardware.health.get(panel.id) == :working and not wall.hardware.holds.has(panel.id)
      }
    }
  }
}

pub proof fn no_automatic_hold_darkens_the_room(wall: Wall, panel_id: Text, hold: Hold) {
  require wall.hardware.holds.get(panel_id) == hold and hold.by is none
  require wall.hardware.health.get(panel_id) == :working

  claim if wall.current is some(showing) {
    every placement in showing.layout.placements {
      if placement.window.priority is :critical { placement.area is not none }
    }
  }

  claim any panel in wall.hardware.setup.panels {
    wall.hardware.health.get(panel.id) == :working and not wall.hardware.holds.has(panel.id)
  }
}

pub proof fn nobody_is_switched_unready(wall: Wall, cue: Cue, showing: Showing) {
  require wall.next == cue and cue.switch_at is not none
  require wall.current == showing or cue.showing == showing

  claim every panel in wall.hardware.setup.panels {
    every placement in showing.layout.placements {
      if wall.hardware.health.get(panel.id) == :working
          and not wall.hardware.holds.has(panel.id)
          and placement.area is some(area)
          and area.overlaps(panel.glass()) {
        cue.ready.has(panel.id)
      }
    }
  }
}

pub proof fn a_ready_wall_has_its_time(wall: Wall, cue: Cue, working: Panel) {
  require wall.next == cue
  require wall.hardware.setup.panels.has(working)
    and wall.hardware.health.get(working.id) == :working
    and not wall.hardware.holds.has(working.id)
  require every panel in wall.hardware.setup.panels {
    if wall.hardware.health.get(panel.id) == :working and not wall.hardware.holds.has(panel.id) {
      cue.ready.has(panel.id)
    }
  }

  claim cue.switch_at is not none or (cue.at is some(at) and wall.countdown_time() == at - 3s)
}

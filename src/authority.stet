// Which parts of a wall's state each caller may change. The routes keep to this anyway, and
// `State.rules` holds every change to it, for the day that one doesn't.
import ./access
import ./hardware { Hardware }
import ./schedule
import ./wall { Wall }

// Who a change is made for. The service's own timers have no id.
pub data Author { id: Text, role: Int }

pub fn Author.is_staff(self) -> Bool { @role >= access.operator_role }
pub fn Author.is_installer(self) -> Bool { @role >= access.installer_role }
pub fn Author.is_timer(self) -> Bool { @id == "" }

pub fn Author.is_player_of(self, wall_id: Str, panel_id: Str) -> Bool {
  @role == access.player_role and @id == access.player_id(wall_id, panel_id)
}

// Whether no scene was cued, called off or set for another time. The next one may have come on, or
// have been rearranged for a change in the panels.
pub fn leaves_cue_alone(before: Wall, after: Wall, now: Moment) -> Bool {
  if before.next?.switch_at is some(time) and time <= now { return after.next is none }
  schedule.is_same_scene(before.next?.showing, after.next?.showing)
    and before.next?.at == after.next?.at
    and (before.next?.showing.revision == after.next?.showing.revision
      or before.hardware != after.hardware)
}

// Health is for a panel's own player to report, though a timer may find it silent.
pub fn Author.may_set_health(self, wall_id: Str, before: Hardware, after: Hardware) -> Bool {
  after.setup.panels.all(panel => {
    health = after.health_of(panel.id)
    health == before.health_of(panel.id)
      or @is_player_of(wall_id, panel.id)
      or (@is_timer() and health is :silent)
  })
}

// Whether every hold by staff is as it was, and there's no new one.
pub fn leaves_staff_holds_alone(before: Hardware, after: Hardware) -> Bool {
  before.holds.all((id, hold) => hold.by is none or after.holds.get(id) == hold)
    and after.holds.all((id, hold) => hold.by is none or before.holds.get(id) == hold)
}

// Only a panel's own player says that it's ready. Its report lapses if the revision changes or the
// panel dies or is held, and an installer withdraws it by replacing the player.
pub fn Author.may_set_readiness(self, wall_id: Str, before: Wall, after: Wall) -> Bool {
  cue = after.next else return true
  earlier = if before.next is some(it) and it.showing.revision == cue.showing.revision {
    Set.of(it.ready)
  } else {
    Set<Text>()
  }

  later = Set.of(cue.ready)
  later.difference(earlier).all(id => @is_player_of(wall_id, id))
    and earlier.difference(later).all(id => {
      @is_player_of(wall_id, id) or @is_installer() or not after.hardware.is_in_service(id)
    })
}

// Keeps the time by which each working player has to check in. A check-in sets it, and the rest is
// here: a new setup may shorten it, and a restart, a stall or a late reply puts it off.
part of state

// No player ever has more time left than its wall's `silence_seconds`.
spec fn latest_deadline(setup: Setup, uptime: MonotonicTime) -> MonotonicTime {
  uptime + Duration.from_seconds(setup.silence_seconds)
}

// A new setup leaves a player the shorter of the time that it had and the new `silence_seconds`.
spec fn deadline_under(
  setup: Setup,
  panel_id: Text,
  was: MonotonicTime?,
  uptime: MonotonicTime,
) -> MonotonicTime? {
  if setup.has_panel(panel_id) { min(try was, latest_deadline(setup, uptime)) } else { none }
}

fn State.shorten_deadlines(edit self, wall_id: Str, setup: Setup, uptime: MonotonicTime) {
  claim identical(self, State { ..old self, deadlines: @deadlines })
  claim every key: PanelAddress {
    @deadlines.row(key)
      == if wall_of(key) == wall_id {
        deadline_under(setup, id_of(key), (old @deadlines).row(key), uptime)
      } else {
        (old @deadlines).row(key)
      }
  }

  panels = @deadlines.keys_in(:under(wall_id))
  for done, panel in panels {
    invariant every key: PanelAddress {
      @deadlines.row(key)
        == if panels[..done].has(key) {
          deadline_under(setup, id_of(key), (old @deadlines).row(key), uptime)
        } else {
          (old @deadlines).row(key)
        }
    }

    if not setup.has_panel(id_of(panel)) {
      @deadlines.remove(panel)
    } else if @deadlines.get(panel) is some(deadline) {
      @deadlines.put(panel, min(deadline, uptime + setup.allowed_silence()))
    }
  }
}

spec fn is_overdue(deadlines: PanelTimes, panel: PanelAddress, uptime: MonotonicTime) -> Bool {
  deadlines.row(panel) is some(deadline) and deadline <= uptime
}

fn State.overdue_panels(self, wall_id: Str, uptime: MonotonicTime) -> List<Text> {
  claim every id: Text {
    result.has(id) == is_overdue(@deadlines, (wall_id, id), uptime)
  }

  keys = @deadlines.keys_in(:under(wall_id))
  prove every id: Text {
    if @deadlines.row((wall_id, id)) is not none { keys.has((wall_id, id)) }
  }

  keys
    .map(key => copy id_of(key))
    .filter(id => @deadlines.get((wall_id, id)) is some(deadline) and deadline <= uptime)
}

fn State.remove_deadlines(edit self, wall_id: Str, panel_ids: [Text]) {
  claim identical(self, State { ..old self, deadlines: @deadlines })
  claim every key: PanelAddress {
    @deadlines.row(key)
      == if wall_of(key) == wall_id and panel_ids.has(id_of(key)) {
        none
      } else {
        (old @deadlines).row(key)
      }
  }

  for panel_id in panel_ids { @deadlines.remove((wall_id, panel_id)) }
}

// Nobody could check in while this service was down, and that mustn't count against them. So each
// start gives every working player its full time again.
pub fn State.restart_deadlines(edit self, uptime: MonotonicTime) {
  claim every wall_id: Text {
    if @walls.row(wall_id) is some(wall) { has_all_deadlines(@deadlines, wall_id, wall) }
  }

  claim identical(@walls, old @walls)

  walls = @walls.all().to_list()
  for done, (wall_id, wall) in walls {
    invariant every i in 0..done { has_all_deadlines(@deadlines, walls[i].0, walls[i].1) }

    give_deadlines(edit @deadlines, wall_id, wall, uptime)
  }
}

fn give_deadlines(edit deadlines: PanelTimes, wall_id: Str, wall: Wall, uptime: MonotonicTime) {
  claim has_all_deadlines(deadlines, wall_id, wall)
  claim every key: PanelAddress {
    if (old deadlines).row(key) is not none { deadlines.row(key) is not none }
  }

  for panel in wall.hardware.setup.panels {
    if wall.hardware.is_working(panel.id) {
      deadlines.put((wall_id, panel.id), uptime + wall.hardware.setup.allowed_silence())
    }
  }
}

spec fn has_all_deadlines(deadlines: PanelTimes, wall_id: Str, wall: Wall) -> Bool {
  every panel in wall.hardware.setup.panels {
    if wall.hardware.is_working(panel.id) { deadlines.row((wall_id, panel.id)) is not none }
  }
}

// Nor could anyone check in while this service was stalled, so each player gets that time back.
pub fn State.excuse_stall(edit self, stalled: Duration, uptime: MonotonicTime) {
  for (panel, deadline) in @deadlines.all().to_list() {
    @put_off_deadline(panel, deadline + stalled, uptime)
  }
}

// Gives each of these players that's working as long as if it had checked in at `uptime`.
pub fn State.count_as_heard(edit self, panels: [PanelAddress], uptime: MonotonicTime) {
  claim identical(@walls, old @walls)
  claim every key: PanelAddress { @deadlines.has(key) == (old @deadlines).has(key) }

  // This asks for all the time there is, which `put_off_deadline` cuts to `silence_seconds`.
  for panel in panels {
    @put_off_deadline(panel, MonotonicTime.distant_future(), uptime)
  }
}

// Gives a working player until `time`, but no longer than if it had checked in at `uptime`.
pub fn State.put_off_deadline(
  edit self,
  panel: PanelAddress,
  time: MonotonicTime,
  uptime: MonotonicTime,
) {
  claim @deadlines.differs_only_at(old @deadlines, panel)
  claim @deadlines.has(panel) == (old @deadlines).has(panel)
  claim identical(@walls, old @walls)
  claim if @deadlines.row(panel) is some(deadline) {
    @walls.row(wall_of(panel)) is some(wall)
      and deadline == min(time, latest_deadline(wall.hardware.setup, uptime))
  }

  if not @deadlines.has(panel) { return }
  allowed = @walls.read(wall_of(panel), wall => wall.hardware.setup.allowed_silence())
    else panic("a deadline is removed with its wall")
  @deadlines.put(panel, min(time, uptime + allowed))
}

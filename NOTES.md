# Notes

## Rules that must always hold
A held panel counts as dead, and not as working, in all of these but 11, 12 and 15, which go by health.

1. Neighboring crops line up. No pixel of a picture is drawn twice, and none goes missing unless it's
   behind a frame or off the working screens.
2. On any wall that's accepted, however much work it is to rearrange, a critical window is never laid
   across a dead panel. Nor does it hang off the wall, beyond a small step in its edge.
3. No window covers another, or is made smaller than its minimum size.
4. A window is hidden only for want of room, and never while a lower one holds room that it could use.
   No critical or important window is hidden or made smaller because the scene has a normal one.
5. On a wall of up to 16 panels, up to four critical or important windows are all shown on working
   panels whenever they can all fit. Up to four critical ones are all shown whenever they can fit by
   themselves, whatever other windows there are.
6. A moved or shrunk window never has most of its picture behind frames or in gaps while it would fit
   whole, at that size, on one panel's empty working glass.
7. Adding a working panel never makes a gap between the others into a hole.
8. Every window that was moved, shrunk or hidden is reported.
9. A scene has a switching time only while every working player involved has reported ready for it.
10. A scene never comes on before its `at`, unless the clock is set back once it has a switching time.
    A cue that was called off or replaced never comes on, whatever its `at` was.
11. A player that reports a failure or misses its deadline is recorded as dead, and no other panel's
    health changes with it.
12. No player has more time left than its wall's present `silence_seconds`, and one that checks in on
    time is never marked dead, however busy the service is.
13. A held panel is given nothing to draw and holds up no switch, whatever its player says.
14. Only staff can end a hold that staff made, and making one never hides a critical window without
    `force`.
15. An automatic hold never keeps a working panel out while the current scene has a critical window
    hidden, or while no panel is both working and unheld.
16. Only installers change a wall, only staff change what it shows, and a player speaks only for its
    own panel.

## Other rules
- If the clock is set back so that a switching time is over 3 seconds off, the next check-in brings it
  to 3 seconds ahead. If the clock is set forward, the time stays as it was given, and players that
  hadn't heard of it catch up at their next check-in.
- An `at` that's too soon gets 422 even while a switch is under way. It may be any distance ahead, and a
  null `at` makes an ordinary cue.
- A switching time is withdrawn, even at the last moment, if a death or a hold changes the coming
  scene, or a player that's involved comes back, is released or withdraws its report.
- A cue takes a copy of its scene, so an edit shows only once the scene is cued again.
- Critical and important windows shrink toward their minimums to keep each other visible. Within a
  priority, the one that's listed first wins.
- A critical window is at least as large as in a plan that's made without the important windows that
  have no room. Those then get what that plan leaves.
- A small wall packs its critical windows by themselves only if one of them would be hidden otherwise.
  The important ones then get what's left.
- A shrunk window keeps its shape, and a moved one keeps its edges off the frames if it can.
- The quick plan for an intricate wall keeps all the numbered rules. It may put windows' edges on
  frames, and take a normal window's place though there's empty room.
- A critical window keeps off a dead panel's frame as well as its glass.
- A wall whose panels overlap, a scene whose windows overlap, and a repeated id in either get 422.
- When a wall is set up again, a panel with the same id keeps its key.
- The time that the service is down doesn't count as a player's silence. Nor does a stall, beyond
  about half a second, so a service that's overloaded takes longer to find a dead player. Setting the
  clock neither lengthens a silence nor shortens it.
- A working player's check-in counts for as long as it waits for its reply, and even if it can't be
  saved. A report of failure that's waiting, or can't be saved, gives no more time.
- During an overload, no automatic hold ends by settling. One that lasts for a second or more doesn't
  count as silence, and nobody is marked for another second.
- Whether a hold would hide a window is judged after any automatic holds that it would end.
- When the room needs them, the automatic holds on all working panels end together, even if one
  would have been enough.
- A `DELETE` on a panel with no hold isn't a release, so its count of deaths stands.
- Deaths don't count while `settle_seconds` is 0, and setting it to 0 forgets those that were counted.
- A new `settle_seconds` is measured from the deaths and the recovery that have already happened.
- A restart keeps automatic holds, forgets the counts of deaths, and begins each wait afresh.

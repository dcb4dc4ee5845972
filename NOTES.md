# Notes

## Open questions
- **Is the place of a missing thin panel a hole?** Not if it lies between two large ones that are within
  a quarter of their shortest side, since it can't be told from a gap that thin panels were added to.
- **Should a dead player be found during an overload that never ends?** It isn't, since rule 9 comes
  first. A limit on each player's requests would stop one player from causing that.

## Rules that must always hold
A held panel counts as dead, and not as working, in all of these but 8, 9 and 15, which go by health.

1. Neighboring crops line up. No pixel of a picture is drawn twice, and none goes missing unless it's
   behind a frame or off the working screens.
2. A critical window is never laid across a dead panel.
3. A scene has a switching time only while every working player involved has reported ready for it.
4. No window covers another, or is made smaller than its minimum size.
5. Every window that was moved, shrunk or hidden is reported.
6. Only installers change a wall, only staff change what it shows, and a player speaks only for its
   own panel.
7. A window is hidden only for want of room, and never while a lower one holds room that it could use.
8. A player that reports a failure or misses its deadline is recorded as dead, and no other panel's
   health changes with it.
9. No player has more time left than its wall's present `silence_seconds`, and one that checks in on
   time is never marked dead, however busy the service is.
10. On a wall of up to 16 panels, up to four critical or important windows are all shown on working
    panels whenever they can all fit.
11. On any wall that's accepted, the work of rearranging never leaves a critical window on a dead panel.
12. On a wall of up to 16 panels, up to four critical windows are all shown whenever they can fit by
    themselves, whatever other windows there are. A scene with five or more isn't promised that packing.
13. A held panel is given nothing to draw, has no critical window on it, and holds up no switch,
    whatever its player says.
14. Only staff can end a hold that staff made, and making one never hides a critical window without
    `force`.
15. An automatic hold never keeps a working panel out while the current scene has a critical window
    hidden, or while no panel is both working and unheld.
16. A scene never comes on before its `at`, unless the clock is set back once it has a switching time.
17. A cue that was called off or replaced never comes on, whatever its `at` was.
18. No critical or important window is hidden or made smaller because the scene has a normal one.
19. A moved or shrunk window never has most of its picture behind frames or in gaps while it would fit
    whole, at that size, on one panel's empty working glass.
20. A critical window never hangs off the wall, beyond a small step in its edge.
21. Adding a working panel never makes a gap between the others into a hole.

## Other rules
- A switching time is 3 seconds ahead when it's given. That's at the last report, or 3 seconds before
  the cue's `at` if that's later. If the clock is set back so that it's further off than that, the next
  check-in brings it to 3 seconds ahead, even if that's before `at`. Until it has passed, operators
  can't cue another scene or call it off (409). Before there's a time, a new cue replaces the old one.
- A scene with an `at` waits for a player that isn't ready, however late. It comes on 3 seconds after
  the last report, unless it's called off.
- A cue keeps its `at` through a restart and any rearranging, and a new cue drops it. If the service
  is down 3 seconds before `at`, or the clock jumps past that, the 3 seconds start as soon as they can.
- An `at` that's under 3 seconds ahead gets 422 `too_soon`, even while a switch is under way. It may be
  any distance beyond that, and have any UTC offset. A null `at` makes an ordinary cue.
- Only a change of scene waits for the players. When a panel dies, comes back, is held or is released,
  the scene that's showing is rearranged at once, and neighbors may disagree until each has checked in
  again.
- A switching time is withdrawn, even at the last moment, if a death or a hold changes the coming
  scene, or a player that's involved comes back, is released or withdraws its report. One that doesn't
  check in before the old time switches alone, and is put right at its next check-in.
- If the clock is set forward, a switching time stays as it was given. Players that hadn't heard of it
  catch up at their next check-in.
- A working player that never reports ready holds up the switch until an operator calls it off or
  holds its panel.
- A cue takes a copy of its scene, so an edit shows only once the scene is cued again.
- Critical and important windows shrink toward their minimums to keep each other visible. Within a
  priority, the one that's listed first wins.
- A critical window is at least as large as in a plan that's made without the important windows that
  have no room. Those then get what that plan leaves.
- A small wall packs its critical windows by themselves only if one of them would be hidden otherwise.
  The important ones then get what's left.
- No room is reserved for a partly dark window. An important one with no wholly working place stays only
  if no other has moved into its area, even a later one that could have shrunk elsewhere.
- A shrunk window keeps its shape, and a moved one keeps its edges off the frames if it can.
- No wall is refused for its shape. Where the usual plan would be too much work, a quick one is used,
  which keeps all the numbered rules. It may shrink or move windows further than they need, put their
  edges on frames, and take a normal window's place though there's empty room.
- No pixel is repeated, however far it's enlarged. A panel with no pixel centered on it gets no tile,
  and the window is still reported `as_arranged`.
- Panels turn only by quarter turns, and windows never overlap.
- A layout that an older build saved stands until its wall is next rearranged, cued or set up. If a
  window in it hangs off the wall where it was arranged, that's reported as `obscured`.
- A critical window keeps off a dead panel's frame as well as its glass.
- A wall whose panels overlap, a scene whose windows overlap, and a repeated id in either get 422.
- When a wall is set up again, a panel with the same id keeps its key and its health. Its player has
  the shorter of the time that it had left and the new `silence_seconds`, so a higher value applies
  from its next check-in.
- Nothing limits how often a player checks in.
- The time that the service is down doesn't count as a player's silence. Nor does a stall, beyond
  about half a second, so a service that's overloaded takes longer to find a dead player. Setting the
  clock neither lengthens a silence nor shortens it.
- A working player's check-in counts for as long as it waits for its reply, and even if it can't be
  saved. A report of failure that's waiting, or can't be saved, gives no more time.
- While players' requests nearly fill any core's slots, nobody is marked silent and no automatic hold
  ends by settling. If that lasts for a second or more, it doesn't count as silence, and nobody is marked
  for another second.
- A hold forgets its panel's report of ready, as a death does.
- Whether a hold would hide a window is judged after any automatic holds that it would end.
- When the room needs them, the automatic holds on all working panels end together, even if one
  would have been enough. A cued scene with a critical window hidden ends them when it comes on.
- A `DELETE` on a panel with no hold isn't a release, so its count of deaths stands.
- Deaths don't count while `settle_seconds` is 0, and setting it to 0 forgets those that were counted.
- A new `settle_seconds` is measured from the deaths and the recovery that have already happened.
- A restart keeps automatic holds, forgets the counts of deaths, and begins each wait afresh.

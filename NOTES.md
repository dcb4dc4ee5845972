# Notes

## Open questions
- **Does a rearrangement wait for the players?** The spec wants a critical window off a dead panel
  always, and a switching time only once everyone is ready. So only a change of scene waits. When a
  panel dies or comes back, the scene that's showing is rearranged at once, and neighbors may
  disagree until each has checked in again.
- **What if a panel dies after a switching time was given?** If that changes the coming scene, the
  time is withdrawn and the players report again. A player that doesn't check in before the old time
  switches alone, and is put right at its next check-in.
- **Which rotations are there?** Quarter turns only, since a crop at any other angle isn't a rectangle.
- **May windows overlap?** No. The spec has them compete for room, and says nothing of stacking.

## Rules that must always hold
1. Neighboring crops line up. No pixel of a picture is drawn twice, and none goes missing unless it's
   behind a frame or off the working screens.
2. A critical window is never laid across a dead panel.
3. A scene has a switching time only while every working player involved has reported ready for it.
4. No window covers another, or is made smaller than its minimum size.
5. Every window that was moved, shrunk or hidden is reported.
6. Only installers change a wall, only staff change what it shows, and a player speaks only for its
   own panel.

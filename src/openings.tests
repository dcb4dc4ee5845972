import ./rect { Patch }

test "a clear place is in just one opening, and any other is in none" (
  taken: List<Patch>,
  asked: Patch,
) {
  (room, place) = (Rect { x: 1, y: 1, width: 8, height: 8 }, asked.rect())
  found = all(room, place.extent(), taken.map(patch => patch.rect()))
  is_clear = room.contains(place) and not taken.any(patch => patch.rect().overlaps(place))
  expect found.count(opening => opening.contains(place)) == if is_clear { 1 } else { 0 }
}

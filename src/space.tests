import ./effort { Allowance }
import ./rect { Patch }

with Effort = Allowance { steps: 1_000_000 }

test "a rectangle is free exactly if nothing was taken from it" (taken: List<Patch>, asked: Patch) {
  bounds = Rect { x: 1, y: 1, width: 8, height: 8 }
  var space = Space(bounds)
  for patch in taken { space.remove(patch.rect()) }

  is_untouched = taken.all(patch => not patch.rect().overlaps(asked.rect()))
  expect space.is_free(asked.rect()) == (bounds.contains(asked.rect()) and is_untouched)
  expect space.rooms.all(room => space.rooms.count(other => other.contains(room)) == 1)
}

test "dropping small rooms loses no rectangle that's large enough" (
  taken: List<Patch>,
  asked: Patch,
) {
  var whole = Space(Rect { x: 1, y: 1, width: 8, height: 8 })
  var pruned = whole.for_at_least(asked.rect().extent())
  for patch in taken {
    whole.remove(patch.rect())
    pruned.remove(patch.rect())
  }

  expect pruned.is_free(asked.rect()) == whole.is_free(asked.rect())
}

import random
import ./samples { batch }

expect Method.for_update(50_000) == :standard and Method.for_update(50_001) == :quick

fn by_region(records: [Record]) -> Groups {
  var groups: Groups = Map()
  for record in records { groups.get_or_insert(record.name_at(0), []).push(record) }
  groups
}

// Leaving them out makes a lean near the end of an order that takes many runs to see.
test "finished categories count when the phases are drawn again" {
  (north, south) = (batch("N", 4), batch("S", 3))
  all_done = batch("W", 1) + north[..2] + south[..1]
  all_waiting = north[2..] + south[1..]
  done = by_region(all_done)
  waiting = by_region(all_waiting)
  quotas = [Quota { size: 4, taken: 2 }, Quota { size: 3, taken: 1 }, Quota { size: 1, taken: 1 }]
  var rng = random.new(1), same_rng = random.new(1)
  expect draw(quotas[..2], waiting, done, edit rng, :standard).phases
    == phases.draw(quotas, 2, edit same_rng)[..2]
}

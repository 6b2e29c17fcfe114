part of assignment

proof fn level_after_step(steps: [Step], index: Int) {
  require 0 <= index < steps.size

  spec change = steps[index].change
  claim level(steps[..index + 1])
    == level(steps[..index]) + change.cooked + change.inferred - change.sold - change.discarded
}

// The case lists its batches in order, and has each one that has pieces left.
spec fn Case.holds(self, remaining: [Pieces]) -> Bool {
  is_rising(@stale.items())
    and is_rising(@fresh.items())
    and every older in @stale.items() {
      every newer in @fresh.items() { older < newer }
    }
    and every batch in @stale.items() { batch < remaining.size }
    and every batch in @fresh.items() { batch < remaining.size }
    and every batch in 0..remaining.size {
      remaining[batch] == 0 or @stale.items().has(batch) or @fresh.items().has(batch)
    }
}

spec fn is_rising(batches: [Size]) -> Bool {
  every i in 0..batches.size {
    every j in 0..i { batches[j] < batches[i] }
  }
}

spec fn lacks_only_empty(kept: [Size], all: [Size], remaining: [Pieces]) -> Bool {
  (not is_rising(all) or is_rising(kept))
    and every batch in kept { all.has(batch) }
    and every batch in all { kept.has(batch) or remaining.get(batch) == 0 }
}

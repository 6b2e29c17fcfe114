// Assigns each sold or discarded piece to a batch. Nobody knows the true assignment, so a policy
// chooses one, and the extreme policies give bounds.
part proofs/assignment

import ./stock { Pieces, Step, Stock, Time, flow_before, level }

pub type Origin = logged | inferred
pub data Batch { cooked_at: Time, pieces: Pieces, origin: Origin }

// The last two are both discarded pieces.
pub type Fate = sold | logged_discard | missing

// Some pieces of one batch that left the case together. `batch` is an index into the batches.
pub data Removal { at: Time, fate: Fate, batch: Size, pieces: Pieces }

pub type Assignment {
  pub readonly batches: List<Batch> = [],     // From oldest to newest.
  pub readonly removals: List<Removal> = [],  // In time order.
  pub readonly remaining: List<Pieces> = [],  // What's left of each batch.
}
  // Each of a batch's pieces is sold, discarded or remaining, exactly once.
  claim @remaining.size == @batches.size
  claim every index, batch in @batches {
    batch.pieces == @remaining[index] + removed_from(@removals, index)
  }
  // Nothing leaves the case before it's cooked.
  claim every removal in @removals {
    removal.batch < @batches.size and @batches[removal.batch].cooked_at <= removal.at
  }
  claim every removal in @removals { removal.pieces > 0 }
  claim every i in 0..@batches.size {
    every j in 0..i { @batches[j].cooked_at <= @batches[i].cooked_at }
  }
  claim every i in 0..@removals.size {
    every j in 0..i { @removals[j].at <= @removals[i].at }
  }

pub spec fn removed_from(removals: [Removal], batch: Int) -> Int {
  removals.sum(removal => if removal.batch == batch { removal.pieces } else { 0 })
}

pub spec fn added_before(batches: [Batch], origin: Origin, time: Int) -> Int {
  batches.sum(batch => if batch.origin == origin and batch.cooked_at < time {
    batch.pieces
  } else {
    0
  })
}

pub spec fn removed_before(removals: [Removal], fate: Fate, time: Int) -> Int {
  removals.sum(removal => if removal.fate == fate and removal.at < time {
    removal.pieces
  } else {
    0
  })
}

pub spec fn Assignment.follows(self, steps: [Step], time: Int) -> Bool {
  added_before(@batches, :logged, time) == flow_before(steps, :cooked, time)
    and added_before(@batches, :inferred, time) == flow_before(steps, :inferred, time)
    and removed_before(@removals, :sold, time) == flow_before(steps, :sold, time)
    and removed_before(@removals, :logged_discard, time) + removed_before(@removals, :missing, time)
      == flow_before(steps, :discarded, time)
    and removed_before(@removals, :missing, time) == flow_before(steps, :missing, time)
}

// `oldest_fresh` takes the oldest piece that's within its holding time, or else the oldest.
pub type Pick = oldest | oldest_fresh | newest

// `oldest_first` makes the longest stay shortest. `sell_newest` makes the sold pieces' total wait
// shortest, and `discard_newest` makes it longest.
pub table Policy | for_sale: Pick | for_discard: Pick {
  fewest_overdue | :oldest_fresh  | :oldest
  oldest_first   | :oldest        | :oldest
  sell_newest    | :newest        | :oldest
  discard_newest | :oldest        | :newest
}

pub fn Policy.pick(self, fate: Fate) -> Pick {
  if fate == :sold { @for_sale } else { @for_discard }
}

// No removal passed over a batch that its pick prefers. This says nothing about `oldest_fresh`.
pub spec fn Assignment.obeys(self, policy: Policy) -> Bool {
  every i, removal in @removals {
    every batch in 0..@batches.size {
      if is_preferred(@batches, batch, removal, policy.pick(removal.fate)) { @is_gone_by(batch, i) }
    }
  }
}

pub spec fn is_preferred(batches: [Batch], batch: Int, taken: Removal, pick: Pick) -> Bool {
  require 0 <= batch < batches.size

  match pick {
    :oldest => batch < taken.batch
    :newest => batch > taken.batch and batches[batch].cooked_at <= taken.at
    :oldest_fresh => false
  }
}

// Nothing is left of the batch by the time of removals[index].
pub spec fn Assignment.is_gone_by(self, batch: Int, index: Int) -> Bool {
  require 0 <= batch < @batches.size

  @remaining[batch] == 0 and every i, removal in @removals { i < index or removal.batch != batch }
}

pub fn assign(stock: Stock, policy: Policy) -> Assignment {
  // The batches, sales and discards are the stock's, with the same times and the same labels.
  claim every time: Int { result.follows(stock.steps, time) }
  claim result.remaining.sum() == level(stock.steps)
  claim result.obeys(policy)

  var assignment = Assignment {}, case = Case {}
  for index, step in stock.steps {
    invariant every time: Int { assignment.follows(stock.steps[..index], time) }
    invariant assignment.remaining.sum() == level(stock.steps[..index])
    invariant every batch in assignment.batches {
      index > 0 and batch.cooked_at <= stock.steps[index - 1].at
    }

    invariant every removal in assignment.removals {
      index > 0 and removal.at <= stock.steps[index - 1].at
    }

    invariant assignment.obeys(policy) and case.holds(assignment.remaining)

    proof level_after_step(stock.steps, index)
    at = step.at
    assignment.add(edit case, Batch { cooked_at: at, pieces: step.change.cooked, origin: :logged })
    assignment.add(edit case, Batch {
      cooked_at: at,
      pieces: step.change.inferred,
      origin: :inferred,
    })

    case.expire(assignment.batches, at - stock.hold)
    assignment.remove(edit case, at, :sold, step.change.sold, policy)
    assignment.remove(
      edit case,
      at,
      :logged_discard,
      step.change.discarded - step.change.missing,
      policy,
    )
    assignment.remove(edit case, at, :missing, step.change.missing, policy)
  }

  assignment
}

fn Assignment.add(edit self, edit case: Case, batch: Batch) {
  proved require every earlier in @batches { earlier.cooked_at <= batch.cooked_at }
  proved require every removal in @removals { removal.at < batch.cooked_at }
  proved require case.holds(@remaining)
  claim case.holds(@remaining)
  claim every policy: Policy {
    if (old self).obeys(policy) { @obeys(policy) }
  }

  claim @batches == if batch.pieces == 0 { old @batches } else { old @batches + [batch] }
  claim @removals == old @removals
  claim @remaining.sum() == (old @remaining).sum() + batch.pieces

  if batch.pieces == 0 { return }
  case.fresh.push_back(@batches.size)
  @batches.push(batch)
  @remaining.push(batch.pieces)
}

fn Assignment.remove(
  edit self,
  edit case: Case,
  at: Time,
  fate: Fate,
  quantity: Pieces,
  policy: Policy,
) {
  proved require every batch in @batches { batch.cooked_at <= at }
  proved require every removal in @removals { removal.at <= at }
  proved require @obeys(policy) and case.holds(@remaining)
  claim @obeys(policy) and case.holds(@remaining)
  claim every removal in @removals { removal.at <= at }
  claim @batches == old @batches
  claim @remaining.sum() == (old @remaining).sum() - quantity
  claim every kind: Fate, time: Int {
    removed_before(@removals, kind, time)
      == removed_before(old @removals, kind, time)
        + if kind == fate and at < time { quantity } else { 0 }
  }

  var wanted = quantity
  while wanted > 0 {
    invariant every removal in @removals { removal.at <= at }
    invariant @remaining.sum() == (old @remaining).sum() - (quantity - wanted)
    invariant every kind: Fate, time: Int {
      removed_before(@removals, kind, time) - removed_before(old @removals, kind, time)
        == if kind == fate and at < time { quantity - wanted } else { 0 }
    }

    batch = case.choose(policy.pick(fate), @remaining) else panic("the stock is never below zero")
    pieces = min(wanted, @remaining[batch])
    @remaining[batch] -= pieces
    @removals.push(Removal { at, fate, batch, pieces })
    wanted -= pieces
  }
}

pub fn Assignment.wait(self, removal: Removal) -> Int {
  removal.at - @batches[removal.batch].cooked_at
}

// The batches in the case, from oldest to newest, split at the holding time.
type Case { stale: Deque<Size> = Deque(), fresh: Deque<Size> = Deque() }

fn Case.expire(edit self, batches: [Batch], oldest_allowed: Int) {
  claim every remaining: List<Pieces> {
    if (old self).holds(remaining) { @holds(remaining) }
  }

  while @fresh.first() is some(batch) and batches[batch].cooked_at < oldest_allowed {
    @stale.push_back(batch)
    @fresh.pop_front()
  }
}

fn Case.choose(edit self, pick: Pick, remaining: [Pieces]) -> Size? {
  proved require @holds(remaining)
  claim @holds(remaining)
  claim if result is some(batch) {
    batch < remaining.size
      and remaining[batch] > 0
      and (pick != :oldest or every older in 0..batch { remaining[older] == 0 })
      and (pick != :newest or every newer in batch + 1..remaining.size { remaining[newer] == 0 })
  }

  drop_empty_ends(edit @stale, remaining)
  drop_empty_ends(edit @fresh, remaining)
  match pick {
    :oldest => @stale.first() else @fresh.first()
    :oldest_fresh => @fresh.first() else @stale.first()
    :newest => @fresh.last() else @stale.last()
  }
}

fn drop_empty_ends(edit batches: Deque<Size>, remaining: [Pieces]) {
  claim lacks_only_empty(batches.items(), (old batches).items(), remaining)
  claim if batches.first() is some(batch) { remaining.get(batch) is some(pieces) and pieces > 0 }
  claim if batches.last() is some(batch) { remaining.get(batch) is some(pieces) and pieces > 0 }

  while batches.first() is some(batch) and remaining[batch] == 0 {
    invariant lacks_only_empty(batches.items(), (old batches).items(), remaining)

    batches.pop_front()
  }

  while batches.last() is some(batch) and remaining[batch] == 0 { batches.pop_back() }
}

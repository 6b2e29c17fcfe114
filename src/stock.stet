// Rebuilds one product's stock from its records, with the batches and discards that nobody logged.
// Everything here is a number of pieces, so none of it depends on which piece was sold.
part proofs/stock

import ./daily { TimeOfDay }

pub const earliest_time = -(1 << 40)
pub const latest_time = 1 << 40

pub type Time = Int where earliest_time <= it <= latest_time  // Seconds since 1970. Any date fits.
pub type Seconds = Int where 0 <= it <= 1 << 44               // Any Duration fits.
pub type Pieces = Int where it >= 0

pub type Event = cook | sale | discard | count
pub data Record { at: Time, event: Event, pieces: Pieces }

// The pieces that went into the case and out of it. `cooked` is only what was logged. It never
// includes `inferred`.
pub data Flows {
  cooked: Pieces = 0,
  inferred: Pieces = 0,
  sold: Pieces = 0,
  discarded: Pieces = 0,
  missing: Pieces = 0,  // The part of `discarded` that nobody logged.
}

pub fn Flows.added(self) -> Int { @cooked + @inferred }
pub fn Flows.removed(self) -> Int { @sold + @discarded }
pub fn Flows.remaining(self) -> Int { @added() - @removed() }

pub type Flow = cooked | inferred | sold | discarded | missing

pub spec fn Flows.amount(self, flow: Flow) -> Int {
  match flow {
    :cooked => @cooked
    :inferred => @inferred
    :sold => @sold
    :discarded => @discarded
    :missing => @missing
  }
}

fn Flows.plus(self, other: Flows) -> Flows {
  Flows {
    cooked: @cooked + other.cooked,
    inferred: @inferred + other.inferred,
    sold: @sold + other.sold,
    discarded: @discarded + other.discarded,
    missing: @missing + other.missing,
  }
}

fn Record.flows(self) -> Flows {
  match @event {
    :cook => Flows { cooked: @pieces }
    :sale => Flows { sold: @pieces }
    :discard => Flows { discarded: @pieces }
    :count => Flows {}
  }
}

// All that happened in one second. Pieces go into the case before any are taken out, and it's
// counted last.
pub data Step {
  at: Time,
  change: Flows = Flows {},
  count: Pieces? = none,
  has_record: Bool = true,  // If not, the case was only emptied.
}

// The case is emptied at a time each day, through `end`.
pub data Emptying { at: TimeOfDay, end: Time }

fn Step.add(edit self, record: Record) {
  require record.event != :count or @count is none or @count == record.pieces

  @change = @change.plus(record.flows())
  if record.event == :count { @count = record.pieces }
}

pub type Stock {
  pub readonly hold: Seconds,
  pub readonly emptying: Emptying?,
  pub readonly steps: List<Step>,
  pub readonly totals: List<Flows>,     // totals[i] adds up the steps before steps[i].
  pub readonly counted_at: List<Time>,  // The times of the steps that have a count.
}
  claim is_in_order(@steps)
  claim adds_up(@totals, @steps)
  // The case never holds fewer than no pieces.
  claim every i in 0..=@steps.size { level(@steps[..i]) >= 0 }
  // A shortage's batch is used up within its holding time, so none has a piece to spare.
  claim every i in 0..@steps.size { is_used_up(@steps, @hold, i, @steps.size) }
  // The stock equals every count, and only a count finds pieces missing.
  claim every i in 0..@steps.size { meets_count(@steps, i) }
  claim lists_counts(@counted_at, @steps)

pub spec fn is_in_order(steps: [Step]) -> Bool {
  every i in 0..steps.size {
    every j in 0..i { steps[j].at < steps[i].at }
  }
}

pub spec fn adds_up(totals: [Flows], steps: [Step]) -> Bool {
  totals.size == steps.size + 1 and every flow: Flow {
    every i in 0..totals.size {
      totals[i].amount(flow) == steps[..i].sum(step => step.change.amount(flow))
    }
  }
}

pub spec fn level(steps: [Step]) -> Int {
  steps.sum(step => {
    step.change.cooked + step.change.inferred - step.change.sold - step.change.discarded
  })
}

// If a shortage began a batch at steps[batch], the case runs out within `hold`, before steps[limit]
// and before it's counted.
pub spec fn is_used_up(steps: [Step], hold: Int, batch: Int, limit: Int) -> Bool {
  if 0 <= batch < limit <= steps.size
      and steps[batch].change.inferred > 0
      and steps[batch].count is none {
    any last in batch..limit {
      steps[last].at - steps[batch].at <= hold
        and runs_out(steps, last)
        and every i in batch..last { steps[i].count is none }
    }
  } else {
    true
  }
}

// The step's sales and logged discards leave nothing, though its count may then find more.
pub spec fn runs_out(steps: [Step], index: Int) -> Bool {
  require 0 <= index < steps.size

  step = steps[index]
  step.change.missing == 0
    and level(steps[..index + 1]) == if step.count is none { 0 } else { step.change.inferred }
}

pub spec fn meets_count(steps: [Step], index: Int) -> Bool {
  require 0 <= index < steps.size

  change = steps[index].change
  count = steps[index].count else return change.missing == 0
  level(steps[..index + 1]) == count and (change.missing == 0 or change.inferred == 0)
}

pub spec fn is_counted_at(steps: [Step], time: Int) -> Bool {
  steps.any(step => step.at == time and step.count is not none)
}

// The steps have each of the records' counts.
pub spec fn has_counts(steps: [Step], records: [Record]) -> Bool {
  every record in records {
    record.event != :count
      or steps.any(step => step.at == record.at and step.count == record.pieces)
  }
}

// At each emptying from the first record on, the case is empty, unless a record counts it then.
pub spec fn is_emptied(steps: [Step], records: [Record], emptying: Emptying) -> Bool {
  every time: Time {
    if emptying.is_due(time) and records.any(record => record.at <= time) {
      records.any(record => record.event == :count and record.at == time)
        or flow_before(steps, :inferred, time + 1) == shortage(steps, time + 1)
    }
  }
}

pub spec fn Emptying.is_due(self, time: Int) -> Bool {
  time.floor_mod(daily.day) == @at and time <= @end
}

// If the step has a count, a record or an emptying gave it.
pub spec fn has_true_count(step: Step, records: [Record], emptying: Emptying?) -> Bool {
  count = step.count else return true
  records.any(record => record.event == :count and record.at == step.at and record.pieces == count)
    or count == 0 and emptying is some(rule) and step.at.floor_mod(daily.day) == rule.at
}

pub spec fn recorded_in_all(records: [Record], event: Event) -> Int {
  records.sum(record => if record.event == event { record.pieces } else { 0 })
}

// The pieces in the records, or in the steps, that are earlier than `time`.
pub spec fn recorded_before(records: [Record], event: Event, time: Int) -> Int {
  records.sum(record => if record.event == event and record.at < time { record.pieces } else { 0 })
}

pub spec fn flow_before(steps: [Step], flow: Flow, time: Int) -> Int {
  steps.sum(step => if step.at < time { step.change.amount(flow) } else { 0 })
}

pub spec fn agrees(steps: [Step], records: [Record], time: Int) -> Bool {
  flow_before(steps, :cooked, time) == recorded_before(records, :cook, time)
    and flow_before(steps, :sold, time) == recorded_before(records, :sale, time)
    and flow_before(steps, :discarded, time) - flow_before(steps, :missing, time)
      == recorded_before(records, :discard, time)
}

// How many more pieces had left the case before `time` than were logged as cooked.
pub spec fn shortage(steps: [Step], time: Int) -> Int {
  flow_before(steps, :sold, time)
    + flow_before(steps, :discarded, time)
    - flow_before(steps, :cooked, time)
}

// The records may be in any order. All their pieces together have to fit in an Int, and the counts
// in any one second have to be equal.
pub fn rebuild(records: [Record], hold: Seconds, emptying: Emptying? = none) -> Stock {
  // No record is lost or moved, and no inferred piece passes for a logged one.
  claim every time: Int { agrees(result.steps, records, time) }
  claim has_counts(result.steps, records)
  claim every step in result.steps { has_true_count(step, records, emptying) }
  claim if emptying is some(rule) { is_emptied(result.steps, records, rule) }
  claim result.hold == hold and result.emptying == emptying
  claim every step in result.steps {
    records.any(record => record.at == step.at) or emptying is some(rule) and step.at <= rule.end
  }

  var steps = logged_steps(records)
  spec recorded = steps
  if emptying is some(rule) { steps = with_emptyings(steps, rule) }
  spec logged = steps
  reconcile(edit steps, hold)
  proof reconciled_keeps_records(steps, logged, records)
  if emptying is some(rule) {
    proof emptyings_are_met(steps, logged, recorded, records, rule)
  }

  totals = running_totals(steps)
  Stock { hold, emptying, totals, counted_at: count_times(steps), steps }
}

// The order of a product's records never changes its stock.
pub proof fn order_is_ignored(
  records: [Record],
  shuffled: [Record],
  hold: Seconds,
  emptying: Emptying?,
) {
  require is_permutation(records, shuffled)
  claim if rebuild(records, hold, emptying) returns stock {
    if rebuild(shuffled, hold, emptying) returns other {
      stock.steps == other.steps and stock.totals == other.totals
    }
  }

  steps_are_unique(logged_steps(records), logged_steps(shuffled), records, shuffled)
}

fn logged_steps(records: [Record]) -> List<Step> {
  claim are_steps_of(result, records)

  merge_into_steps(records.sorted_by(record => record.at))
}

fn merge_into_steps(sorted: [Record]) -> List<Step> {
  proved require every i in 0..sorted.size {
    every j in 0..i { sorted[j].at <= sorted[i].at }
  }

  claim is_in_order(result)
  claim every time: Int { agrees(result, sorted, time) }
  claim has_counts(result, sorted)
  claim every step in result { is_as_logged(step) and step.has_record }
  claim every step in result { has_true_count(step, sorted, none) }
  claim every step in result { sorted.any(record => record.at == step.at) }
  claim every record in sorted { result.any(step => step.at == record.at) }

  var steps = List<Step>()
  for index, record in sorted {
    invariant is_in_order(steps)
    invariant every i in 0..index { steps.any(step => step.at == sorted[i].at) }
    invariant every step in steps { sorted.any(other => other.at == step.at) }
    invariant every step in steps { is_as_logged(step) and step.has_record }
    invariant every step in steps { has_true_count(step, sorted, none) }
    invariant has_counts(steps, sorted[..index])
    invariant if index == 0 {
      steps.size == 0
    } else {
      steps.size > 0 and steps[steps.size - 1].at == sorted[index - 1].at
    }

    invariant every time: Int { agrees(steps, sorted[..index], time) }

    if steps.size == 0 or steps[steps.size - 1].at != record.at {
      steps.push(Step { at: record.at })
    }

    steps[steps.size - 1].add(record)
  }

  steps
}

// Adds a count of 0 for each emptying, unless that second has a count already. Once the case is
// emptied it stays empty until the next record, so any more emptyings before that are left out.
fn with_emptyings(logged: [Step], emptying: Emptying) -> List<Step> {
  proved require is_in_order(logged), every step in logged { is_as_logged(step) }
  claim is_in_order(result)
  claim every step in result { is_as_logged(step) and is_from(step, logged, emptying) }
  claim every step in logged { step.count is none or result.has(step) }
  claim every time: Time {
    if emptying.is_due(time) and logged.size > 0 and logged[0].at <= time {
      is_covered(result, time)
    }
  }

  claim every flow: Flow, time: Int {
    flow_before(result, flow, time) == flow_before(logged, flow, time)
  }

  var steps = List<Step>()
  for index, step in logged {
    invariant index == logged.size or every earlier in steps { earlier.at < logged[index].at }

    invariant every time: Time {
      is_done =
        index > 0 and logged[0].at <= time and (index == logged.size or time < logged[index].at)
      if emptying.is_due(time) and is_done { is_covered(steps, time) }
    }

    invariant every flow: Flow, time: Int {
      flow_before(steps, flow, time) == flow_before(logged[..index], flow, time)
    }

    if step.count is none and daily.next(emptying.at, step.at) == step.at {
      steps.push(Step { ..step, count: 0 })
      continue
    }

    steps.push(step)
    at = daily.next(emptying.at, step.at + 1)
    is_due = if logged.get(index + 1) is some(next) { at < next.at } else { true }
    if is_due and at <= emptying.end { steps.push(Step { at, count: 0, has_record: false }) }
  }

  steps
}

// Adds a batch wherever more leaves the case than it holds, and makes the stock meet each count.
//
// Later shortages join a batch while it's within its holding time, no other is logged and nobody
// counts, since one forgotten batch of six is likelier than six forgotten batches of one.
fn reconcile(edit steps: List<Step>, hold: Seconds) {
  proved require every step in steps { is_as_logged(step) }
  claim same_but_for_unlogged(steps, old steps)
  claim every i in 0..steps.size { meets_count(steps, i) }
  claim every i in 0..=steps.size { level(steps[..i]) >= 0 }
  claim every i in 0..steps.size { is_used_up(steps, hold, i, steps.size) }

  var in_case = 0
  var open_batch: Size? = none
  for index in 0..steps.size {
    invariant in_case == level(steps[..index]) and same_but_for_unlogged(steps, old steps)
    invariant every i in 0..index { meets_count(steps, i) }

    // Enlarging an earlier batch only raises the levels after it.
    invariant every i in 0..=index { level(steps[..i]) >= 0 }
    invariant if open_batch is some(open) { open < index }

    // Only the open batch can still grow, and those before it were used up before it began.
    invariant every i in index..steps.size { is_as_logged(steps[i]) }
    invariant every i in 0..index { is_used_up(steps, hold, i, index) }
    invariant if open_batch is some(open) {
      every i in 0..open { is_used_up(steps, hold, i, open) }
        and every i in open + 1..index { steps[i].change.inferred == 0 }
        and every i in open..index { steps[i].count is none }
    }

    step = steps[index]
    if step.change.cooked > 0 { open_batch = none }
    in_case += step.change.remaining()
    if in_case < 0 {
      batch = if open_batch is some(open) and step.at - steps[open].at <= hold {
        open
      } else {
        index
      }

      steps[batch].change.inferred += -in_case
      prove level(steps[..index + 1]) == 0
      open_batch = batch
      in_case = 0
    }

    if step.count is some(count) {
      extra = max(count - in_case, 0)
      missing = max(in_case - count, 0)
      steps[index].change =
        steps[index].change.plus(Flows { inferred: extra, discarded: missing, missing })
      open_batch = none
      in_case = count
    }
  }
}

spec fn same_but_for_unlogged(steps: [Step], others: [Step]) -> Bool {
  steps.size == others.size and every i, step in steps {
    step.at == others[i].at
      and step.change.cooked == others[i].change.cooked
      and step.change.sold == others[i].change.sold
      and step.change.discarded - step.change.missing == others[i].change.discarded
      and step.count == others[i].count
  }
}

fn running_totals(steps: [Step]) -> List<Flows> {
  claim adds_up(result, steps)

  var totals: List<Flows> = [Flows {}]
  for index, step in steps { totals.push(totals[index].plus(step.change)) }

  totals
}

fn count_times(steps: [Step]) -> List<Time> {
  proved require is_in_order(steps)
  claim lists_counts(result, steps)

  steps.filter(step => step.count is not none).map(step => step.at)
}

pub fn Stock.total(self) -> Flows {
  claim every flow: Flow {
    result.amount(flow) == @steps.sum(step => step.change.amount(flow))
  }

  claim result.cooked + result.inferred == result.sold + result.discarded + level(@steps)

  @totals[@steps.size]
}

// The pieces in the case just before a step, and just after it.
pub fn Stock.level_before(self, index: Size) -> Int { @totals[index].remaining() }
pub fn Stock.level_after(self, index: Size) -> Int { @totals[index + 1].remaining() }

pub spec fn Stock.ends_by(self, end: Int) -> Bool { @steps.all(step => step.at <= end) }

// Adds up all that happened earlier than `time`.
pub fn Stock.before(self, time: Int) -> Flows {
  claim every flow: Flow { result.amount(flow) == flow_before(@steps, flow, time) }
  claim result.sold + result.discarded <= result.cooked + result.inferred

  @totals[@steps.partition_point(step => step.at < time)]
}

// The time of the first count in the second `at`, or after it.
pub fn Stock.next_count(self, at: Time) -> Time? {
  claim if result is some(time) { at <= time and is_counted_at(@steps, time) }
  claim every step in @steps {
    if step.count is not none and at <= step.at { result is some(time) and time <= step.at }
  }

  @counted_at.get(@counted_at.partition_point(time => time < at))
}

// How many pieces of the batch that's inferred at a step were needed by then. Any others were added
// for later shortages, so they may have been cooked later.
pub fn Stock.needed_at(self, step: Step) -> Int {
  claim result
    == if step.count is none {
      shortage(@steps, step.at + 1) - flow_before(@steps, :inferred, step.at)
    } else {
      step.change.inferred
    }

  if step.count is not none { return step.change.inferred }
  through = @before(step.at + 1)
  through.removed() - through.cooked - @before(step.at).inferred
}

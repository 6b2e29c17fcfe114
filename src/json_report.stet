// Writes a product's whole history for a program. These records are the format that README.md
// describes, so they're kept apart from the types that the calculations use.
import json { Json }
import ./assignment { Assignment, Origin }
import ./history { History }
import ./spells { SpellEnd }
import ./stock { Stock, recorded_in_all }
import ./times { Zone }
import ./waits { Bounds }

data Product {
  product: Text,
  hold_seconds: Int,
  totals: Totals,
  mean_wait_until_sold_seconds: Bounds?,
  longest_stay_seconds: Bounds?,
  batches: List<Batch>,
  stock: List<Level>,
  departures: List<Departure>,
  example_assignment: List<Removal>,
  overdue_windows: List<Window>,
  empty_spells: List<EmptySpell>,
  overstays: List<Overstay>,
  overlaps: List<Overlap>,
}

Product is Json { writes_null = true }

data Totals {
  cooked: Int,
  inferred: Int,
  sold: Int,
  discarded: Int,
  missing: Int,
  remaining: Int,
  overdue: Int,
  suspect: Int,
  overlap_waste: Int,
}

data Batch { id: Int, origin: Origin, cooked_at: Text, pieces: Int, remaining: Int }
data Level { at: Text, pieces: Int }
data Departure { at: Text, sold: Int, discarded: Int, missing: Int, wait_seconds: Bounds }
data Removal { at: Text, fate: Fate, pieces: Int, batch: Int, origin: Origin, wait_seconds: Int }

// The format has `discarded` here for just the discards that were logged.
type Fate = sold | discarded | missing

data Window {
  from: Text,
  to: Text,
  sold: Int,
  cooked: Int,
  inferred: Int,
  overdue: Int,
  suspect: Int,
}

data EmptySpell { from: Text, to: Text, ended_by: SpellEnd }
data Overstay { from: Text, to: Text, pieces: Int }
data Overlap { at: Text, batch: Int, older_pieces: Int, wasted: Int }

// Returns one line of JSON.
pub fn render(history: History, zone: Zone) -> Text {
  claim result.ends_with("\n") and is_report(result.bytes[..result.size - 1], history, zone)

  product = Product {
    product: history.product,
    hold_seconds: history.stock.hold,
    totals: totals(history),
    mean_wait_until_sold_seconds: history.waits.mean_until_sold,
    longest_stay_seconds: history.waits.longest_stay,
    batches: batches(history.assignment, zone),
    stock: levels(history.stock, zone),
    departures: history.waits.departures.map(departure => Departure {
      at: zone.format(departure.at),
      sold: departure.sold,
      discarded: departure.discarded,
      missing: departure.missing,
      wait_seconds: departure.wait,
    }),
    example_assignment: removals(history.assignment, zone),
    overdue_windows: history.overdue_windows.map(window => Window {
      from: zone.format(window.from),
      to: zone.format(window.to),
      sold: window.sold,
      cooked: window.cooked,
      inferred: window.inferred,
      overdue: window.overdue(),
      suspect: window.suspect(),
    }),
    empty_spells: history.empty_spells.map(spell => EmptySpell {
      from: zone.format(spell.from),
      to: zone.format(spell.to),
      ended_by: spell.ended_by,
    }),
    overstays: history.overstays.map(overstay => Overstay {
      from: zone.format(overstay.from),
      to: zone.format(overstay.to),
      pieces: overstay.pieces,
    }),
    overlaps: history.overlaps.map(overlap => Overlap {
      at: zone.format(overlap.at),
      batch: overlap.batch,
      older_pieces: overlap.older_pieces,
      wasted: overlap.wasted,
    }),
  }

  json.encode(product) + "\n"
}

fn totals(history: History) -> Totals {
  claim result.show(history)

  proof history.totals_are_recorded()
  total = history.stock.total()
  Totals {
    cooked: total.cooked,
    inferred: total.inferred,
    sold: total.sold,
    discarded: total.discarded,
    missing: total.missing,
    remaining: total.remaining(),
    overdue: history.overdue,
    suspect: history.suspect,
    overlap_waste: history.overlap_waste(),
  }
}

fn batches(assignment: Assignment, zone: Zone) -> List<Batch> {
  claim shows_batches(result, assignment, zone)

  List.filled_by(assignment.batches.size, id => {
    batch = assignment.batches[id]
    Batch {
      id,
      origin: batch.origin,
      cooked_at: zone.format(batch.cooked_at),
      pieces: batch.pieces,
      remaining: assignment.remaining[id],
    }
  })
}

fn levels(stock: Stock, zone: Zone) -> List<Level> {
  var shown = List<Level>()
  shown.reserve(stock.steps.size)
  for index, step in stock.steps {
    if step.has_record or step.change.missing > 0 {
      shown.push(Level { at: zone.format(step.at), pieces: stock.level_after(index) })
    }
  }

  shown
}

fn removals(assignment: Assignment, zone: Zone) -> List<Removal> {
  claim shows_removals(result, assignment, zone)

  assignment.removals.map(removal => Removal {
    at: zone.format(removal.at),
    fate: printed_fate(removal.fate),
    pieces: removal.pieces,
    batch: removal.batch,
    origin: assignment.batches[removal.batch].origin,
    wait_seconds: assignment.wait(removal),
  })
}

table printed_fate(fate: assignment.Fate) -> Fate {
  :sold           => :sold
  :logged_discard => :discarded
  :missing        => :missing
}

// What's promised

// Any reader of this JSON gets the history's numbers.
pub spec fn is_report(line: [u8], history: History, zone: Zone) -> Bool {
  any product: Product { json.spells(line, product) and product.shows(history, zone) }
}

spec fn Product.shows(self, history: History, zone: Zone) -> Bool {
  @product == history.product
    and @hold_seconds == history.stock.hold
    and @totals.show(history)
    and @mean_wait_until_sold_seconds == history.waits.mean_until_sold
    and @longest_stay_seconds == history.waits.longest_stay
    and shows_batches(@batches, history.assignment, zone)
    and shows_removals(@example_assignment, history.assignment, zone)
    and shows_departures(@departures, history, zone)
    and shows_windows(@overdue_windows, history, zone)
    and shows_overstays(@overstays, history, zone)
}

// The totals are the records', and they balance.
spec fn Totals.show(self, history: History) -> Bool {
  @cooked == recorded_in_all(history.records, :cook)
    and @sold == recorded_in_all(history.records, :sale)
    and @discarded - @missing == recorded_in_all(history.records, :discard)
    and @inferred == history.stock.steps.sum(step => step.change.inferred)
    and @missing == history.stock.steps.sum(step => step.change.missing)
    and @cooked + @inferred == @sold + @discarded + @remaining
    and @remaining >= 0
    and @overdue == history.overdue
}

// Every batch is listed with its label, and so is every piece that's taken from one.
spec fn shows_batches(shown: [Batch], assignment: Assignment, zone: Zone) -> Bool {
  shown.size == assignment.batches.size and every id, batch in assignment.batches {
    shown[id].id == id
      and shown[id].origin == batch.origin
      and shown[id].cooked_at == zone.format(batch.cooked_at)
      and shown[id].pieces == batch.pieces
      and shown[id].remaining == assignment.remaining[id]
  }
}

spec fn shows_removals(shown: [Removal], assignment: Assignment, zone: Zone) -> Bool {
  shown.size == assignment.removals.size and every index, removal in assignment.removals {
    batch = assignment.batches[removal.batch]
    shown[index].at == zone.format(removal.at)
      and (shown[index].fate == :sold) == (removal.fate == :sold)
      and (shown[index].fate == :missing) == (removal.fate == :missing)
      and shown[index].pieces == removal.pieces
      and shown[index].batch == removal.batch
      and shown[index].origin == batch.origin
      and shown[index].wait_seconds == removal.at - batch.cooked_at
  }
}

spec fn shows_departures(shown: [Departure], history: History, zone: Zone) -> Bool {
  shown.size == history.waits.departures.size
    and every index, departure in history.waits.departures {
      shown[index].at == zone.format(departure.at)
        and shown[index].discarded == departure.discarded
        and shown[index].missing == departure.missing
        and shown[index].wait_seconds == departure.wait
    }
}

spec fn shows_windows(shown: [Window], history: History, zone: Zone) -> Bool {
  shown.size == history.overdue_windows.size and every index, window in history.overdue_windows {
    shown[index].from == zone.format(window.from)
      and shown[index].to == zone.format(window.to)
      and shown[index].sold == window.sold
      and shown[index].cooked == window.cooked
      and shown[index].inferred == window.inferred
      and shown[index].overdue == window.asserted()
  }
}

spec fn shows_overstays(shown: [Overstay], history: History, zone: Zone) -> Bool {
  shown.size == history.overstays.size and every index, period in history.overstays {
    shown[index].from == zone.format(period.from)
      and shown[index].to == zone.format(period.to)
      and shown[index].pieces == period.pieces
  }
}

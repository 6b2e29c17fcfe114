// Writes a product's whole history for a program. These records are the format that README.md
// describes, so they're kept apart from the types that the calculations use.
import json { Json }
import ./assignment { Assignment, Fate, Origin }
import ./history { History }
import ./spells { Ending }
import ./stock { Stock }
import ./times { Zone }
import ./waits { Bounds }

data Product {
  product: Text,
  hold_seconds: Int,
  totals: Totals,
  mean_wait_until_sold_seconds: Bounds?,
  longest_stay_seconds: Bounds?,
  batches: List<Batch>,
  stock: List<Level>,
  departures: List<Departure>,
  example_assignment: List<Removal>,
  overdue_windows: List<Window>,
  empty_spells: List<EmptySpell>,
  overstays: List<Overstay>,
  overlaps: List<Overlap>,
}

Product is Json { writes_null = true }

data Totals {
  cooked: Int,
  inferred: Int,
  sold: Int,
  discarded: Int,
  remaining: Int,
  overdue: Int,
  suspect: Int,
  overlap_waste: Int,
}

data Batch { id: Int, origin: Origin, cooked_at: Text, pieces: Int, remaining: Int }
data Level { at: Text, pieces: Int }
data Departure { at: Text, sold: Int, discarded: Int, wait_seconds: Bounds }
data Removal { at: Text, fate: Fate, pieces: Int, batch: Int, origin: Origin, wait_seconds: Int }

data Window {
  from: Text,
  to: Text,
  sold: Int,
  cooked: Int,
  inferred: Int,
  overdue: Int,
  suspect: Int,
}

data EmptySpell { from: Text, to: Text, ended_by: Ending }
data Overstay { from: Text, to: Text, pieces: Int }
data Overlap { at: Text, batch: Int, older_pieces: Int, wasted: Int }

// Returns one line of JSON.
pub fn render(history: History, zone: Zone) -> Text {
  product = Product {
    product: history.product,
    hold_seconds: history.stock.hold,
    totals: totals(history),
    mean_wait_until_sold_seconds: history.waits.mean_until_sold,
    longest_stay_seconds: history.waits.longest_stay,
    batches: batches(history.assignment, zone),
    stock: levels(history.stock, zone),
    departures: history.waits.departures.map(departure => Departure {
      at: zone.format(departure.at),
      sold: departure.sold,
      discarded: departure.discarded,
      wait_seconds: departure.wait,
    }),
    example_assignment: removals(history.assignment, zone),
    overdue_windows: history.overdue_windows.map(window => Window {
      from: zone.format(window.from),
      to: zone.format(window.to),
      sold: window.sold,
      cooked: window.cooked,
      inferred: window.inferred,
      overdue: window.overdue(),
      suspect: window.suspect(),
    }),
    empty_spells: history.empty_spells.map(spell => EmptySpell {
      from: zone.format(spell.from),
      to: zone.format(spell.to),
      ended_by: spell.ended_by,
    }),
    overstays: history.overstays.map(overstay => Overstay {
      from: zone.format(overstay.from),
      to: zone.format(overstay.to),
      pieces: overstay.pieces,
    }),
    overlaps: history.overlaps.map(overlap => Overlap {
      at: zone.format(overlap.at),
      batch: overlap.batch,
      older_pieces: overlap.older_pieces,
      wasted: overlap.wasted,
    }),
  }

  json.encode(product) + "\n"
}

fn totals(history: History) -> Totals {
  total = history.stock.total()
  Totals {
    cooked: total.cooked,
    inferred: total.inferred,
    sold: total.sold,
    discarded: total.discarded,
    remaining: total.remaining(),
    overdue: history.overdue(),
    suspect: history.suspect(),
    overlap_waste: history.overlap_waste(),
  }
}

fn batches(assignment: Assignment, zone: Zone) -> List<Batch> {
  List.filled_by(assignment.batches.size, id => {
    batch = assignment.batches[id]
    Batch {
      id,
      origin: batch.origin,
      cooked_at: zone.format(batch.cooked_at),
      pieces: batch.pieces,
      remaining: assignment.remaining[id],
    }
  })
}

fn levels(stock: Stock, zone: Zone) -> List<Level> {
  List.filled_by(stock.steps.size, index => Level {
    at: zone.format(stock.steps[index].at),
    pieces: stock.level_after(index),
  })
}

fn removals(assignment: Assignment, zone: Zone) -> List<Removal> {
  assignment.removals.map(removal => Removal {
    at: zone.format(removal.at),
    fate: removal.fate,
    pieces: removal.pieces,
    batch: removal.batch,
    origin: assignment.batches[removal.batch].origin,
    wait_seconds: assignment.wait(removal),
  })
}

// Gathers all that's worked out about one product.
import ./assignment { Assignment, assign }
import ./overdue
import ./overlap { Overlap }
import ./spells { EmptySpell, Overstay }
import ./stock { Seconds, Stock, Time }
import ./waits { Waits }

pub data History {
  product: Text,
  stock: Stock,
  assignment: Assignment,  // One believable account of which pieces went where.
  waits: Waits,
  overdue_windows: List<overdue.Window>,
  empty_spells: List<EmptySpell>,
  overstays: List<Overstay>,
  overlaps: List<Overlap>,
}

// `end` is when the log ends.
pub fn History.new(product: Str, take stock: Stock, end: Time, lookback: Seconds) -> History {
  proved require stock.ends_by(end)

  assignment = assign(stock, :fewest_overdue)
  History {
    product,
    waits: waits.bound(stock, end),
    overdue_windows: overdue.find(stock, lookback),
    empty_spells: spells.empty_spells(stock, end),
    overstays: spells.overstays(stock, end),
    overlaps: overlap.find(stock, assignment),
    assignment,
    stock,
  }
}

pub fn History.overdue(self) -> Int { @overdue_windows.sum(window => window.overdue()) }
pub fn History.suspect(self) -> Int { @overdue_windows.sum(window => window.suspect()) }
pub fn History.overlap_waste(self) -> Int { @overlaps.sum(overlap => overlap.wasted) }

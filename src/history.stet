// Gathers all that's worked out about one product.
import ./overdue
import ./spells { EmptySpell, Overstay }
import ./stock { Seconds, Stock, Time }
import ./waits { Waits }

pub data History {
  product: Text,
  stock: Stock,
  waits: Waits,
  overdue_windows: List<overdue.Window>,
  empty_spells: List<EmptySpell>,
  overstays: List<Overstay>,
}

// `end` is when the log ends, which can't be before the product's last record.
pub fn History.new(product: Str, take stock: Stock, end: Time, lookback: Seconds) -> History {
  History {
    product,
    waits: waits.bound(stock, end),
    overdue_windows: overdue.find(stock, lookback),
    empty_spells: spells.empty_spells(stock, end),
    overstays: spells.overstays(stock, end),
    stock,
  }
}

pub fn History.overdue(self) -> Int { @overdue_windows.sum(window => window.overdue()) }
pub fn History.suspect(self) -> Int { @overdue_windows.sum(window => window.suspect()) }

// Gathers all that's worked out about one product.
import ./overdue
import ./stock { Seconds, Stock }

pub data History { product: Text, stock: Stock, overdue_windows: List<overdue.Window> }

pub fn History.new(product: Str, take stock: Stock, lookback: Seconds) -> History {
  History { product, overdue_windows: overdue.find(stock, lookback), stock }
}

pub fn History.overdue(self) -> Int { @overdue_windows.sum(window => window.overdue()) }
pub fn History.suspect(self) -> Int { @overdue_windows.sum(window => window.suspect()) }

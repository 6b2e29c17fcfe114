// Estimates the waste that comes of cooking a batch while an older one is still on sale.
//
// Each sale that the older batch makes after that, within its holding time, is one that the new
// batch would have had. Up to that many of the new batch's discards are put down to the overlap.
import ./assignment { Assignment, Removal }
import ./stock { Stock, Time }

pub data Overlap {
  batch: Size,
  at: Time,
  older_pieces: Int,  // What was in the case when the batch went in.
  wasted: Int,
}

// Lists the logged batches that an overlap wasted part of, in time order. `assignment` has to
// follow the policy `fewest_overdue`, which both sells and discards from oldest to newest.
pub fn find(stock: Stock, assignment: Assignment) -> List<Overlap> {
  var wasted = List.filled(assignment.batches.size, 0)
  var sales = Deque<Removal>()  // The sales in time that no discard has been matched with.
  for removal in assignment.removals {
    match removal.fate {
      :sold => if assignment.wait(removal) <= stock.hold { sales.push_back(removal) }
      :logged_discard | :missing => {
        // Nobody knows when an inferred batch went in, so it isn't blamed.
        batch = assignment.batches[removal.batch]
        if batch.origin == :inferred { continue }
        wasted[removal.batch] += match_lost_sales(edit sales, removal, batch.cooked_at)
      }
    }
  }

  var overlaps = List<Overlap>()
  for batch, pieces in wasted {
    if pieces == 0 { continue }
    at = assignment.batches[batch].cooked_at
    overlaps.push(Overlap { batch, at, older_pieces: stock.before(at).remaining(), wasted: pieces })
  }

  overlaps
}

// Returns how many of the discarded pieces lost a sale to an older batch. It uses those sales up,
// so that one sale is never blamed for two discards.
fn match_lost_sales(edit sales: Deque<Removal>, discard: Removal, cooked_at: Time) -> Int {
  var matched = 0
  while matched < discard.pieces {
    edit sale = sales.first() else break
    if sale.batch >= discard.batch { break }

    pieces = if sale.at >= cooked_at { min(sale.pieces, discard.pieces - matched) } else { 0 }
    matched += pieces
    sale.pieces -= pieces
    if sale.at < cooked_at or sale.pieces == 0 { sales.pop_front() }
  }

  matched
}

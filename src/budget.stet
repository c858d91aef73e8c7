// A limit on the work that the search or the full solver may put into one puzzle. Each counts its
// own units, which NOTES.md gives. They aren't time, so every machine gets the same answers.
import ./grid { Grid }

pub const max_work = 30_000_000

// A grid with at most this many squares has no limit, so it always gets an answer.
const small_area = 25

pub type Budget { pub readonly limit: Int?, work: Int = 0 }

pub fn Budget.new(grid: Grid, limit: Int = max_work) -> Budget {
  Budget { limit: if grid.area() > small_area { limit } else { none } }
}

pub fn Budget.spend(edit self, units: Int) { @work += units }

pub fn Budget.is_spent(self) -> Bool { @limit is some(limit) and @work > limit }

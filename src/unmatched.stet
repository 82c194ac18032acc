// Finds the works that overlap no parcel.
//
// The general join is given each work's row number in place of its id, and each pair that it finds
// marks that row. The rows that are left without a mark are then listed in order.
import ./csv_input { Id }
import ./join { Join, Stats }
import ./marks { Marks }
import ./plan { Plan }
import ./rectangle { Bounds, Rectangle }
import ./roster { Roster }
import ./work_printer { IdKind, WorkPrinter }

pub type Search { folder: Path, capacity: Size, join: Join, roster: Roster }

// Temporary files go in `folder`, if there are more rectangles than the plan's capacity.
pub fn Search.new(plan: Plan, folder: Path, kind: IdKind) -> Search {
  Search {
    folder,
    capacity: plan.capacity,
    join: Join(plan, folder),
    roster: Roster(folder, plan.capacity, kind.max_bytes),
  }
}

pub fn Search.add_parcel(edit self, bounds: Bounds) { @join.add(Rectangle(:parcel, 0, bounds)) }

pub fn Search.add_work(edit self, id: Id, bounds: Bounds) {
  @join.add(Rectangle(:work, @roster.add(id), bounds))
}

// Passes on the works that overlap no parcel, and returns how many pairs do overlap.
pub fn Search.finish(take self, edit output: WorkPrinter) -> (Stats, Int) {
  Search { folder, capacity, join, roster } = take self
  rows = roster.rows
  var ids = roster.finish(), pairs = 0
  var matched = Marks(folder, rows, (capacity * plan.mark_bytes).ceil_div(marks.unit_bytes))
  (stats, _) = join.finish((_, row) => {
    pairs += 1
    matched.add(row)
  })

  for row in 0..rows {
    id = ids.next_id()
    if not matched.has(row) { output.add(id) }
  }

  temporary_bytes = stats.temporary_bytes + ids.temporary_bytes() + matched.temporary_bytes()
  (Stats { ..stats, temporary_bytes }, pairs)
}

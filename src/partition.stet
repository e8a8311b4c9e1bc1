// Sorts rows into classes. Two rows stay in the same class until a split tells them apart.

pub type Partition {
  // Each row's class.
  class_of: List<Size>,
  // For each class, the newest class that was split from it, or 0 if there's none.
  offshoots: List<Size>,
}

// Returns the rows from 0 to `size - 1`, all in one class.
pub fn Partition.new(size: Size) -> Partition {
  Partition { class_of: List.filled(size, 0), offshoots: [0] }
}

// Separates these rows from all the others, in time proportional to their number.
pub fn Partition.split(edit self, rows: Set<Int>) {
  first_new = @offshoots.size
  for row in rows {
    class = @class_of[row]
    if @offshoots[class] < first_new {
      @offshoots[class] = @offshoots.size
      @offshoots.push(0)
    }

    @class_of[row] = @offshoots[class]
  }
}

// Returns one row from each class, as if the row `ignored` weren't there.
pub fn Partition.representatives(self, ignored: Int?) -> List<Int> {
  var rows = List<Int>(), is_seen = List.filled(@offshoots.size, false)
  for row, class in @class_of {
    if is_seen[class] or row == ignored { continue }
    is_seen[class] = true
    rows.push(row)
  }

  rows
}

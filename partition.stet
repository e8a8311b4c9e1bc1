// Sorts rows into classes. Two rows stay in the same class until a split tells them apart.

internal type Partition {
  // Each row's class.
  internal readonly class_of: List<Size>,
  // For each class, the newest class that was split from it, or 0 if there's none.
  offshoots: List<Size>,
}
  claim every class in @class_of { class < @offshoots.size }
  claim every class in @offshoots { class < @offshoots.size }

// Returns the rows from 0 to `size - 1`, all in one class.
internal fn Partition.new(size: Size) -> Partition {
  claim result.class_of.size == size

  Partition { class_of: List.filled(size, 0), offshoots: [0] }
}

// Separates these rows from all the others, in time proportional to their number.
internal fn Partition.split(edit self, rows: Set<Int>) {
  proved require every row in rows { 0 <= row < @class_of.size }
  claim @class_of.size == old @class_of.size
  claim every a in 0..@class_of.size {
    every b in 0..@class_of.size {
      if @class_of[a] == @class_of[b] {
        (old @class_of)[a] == (old @class_of)[b] and rows.has(a) == rows.has(b)
      }
    }
  }

  spec before = @class_of
  first_new = @offshoots.size
  for row in rows {
    invariant every a in 0..first_new {
      every b in 0..first_new {
        if @offshoots[a] == @offshoots[b] and @offshoots[a] >= first_new { a == b }
      }
    }

    invariant every at in 0..before.size {
      if rows.has(at) and not _rest.has(at) {
        @class_of[at] == @offshoots[before[at]] and @class_of[at] >= first_new
      } else {
        @class_of[at] == before[at]
      }
    }

    class = @class_of[row]
    if @offshoots[class] < first_new {
      @offshoots[class] = @offshoots.size
      @offshoots.push(0)
    }

    @class_of[row] = @offshoots[class]
  }
}

// Returns one row from each class, as if the row `ignored` weren't there.
internal fn Partition.representatives(self, ignored: Int?) -> List<Int> {
  claim every row in result { 0 <= row < @class_of.size and row != ignored }
  claim every row, class in @class_of {
    row == ignored or any chosen in result { @class_of[chosen] == class }
  }

  var rows = List<Int>(), is_seen = List.filled(@offshoots.size, false)
  for row, class in @class_of {
    invariant every chosen in rows { 0 <= chosen < @class_of.size and is_seen[@class_of[chosen]] }
    invariant every seen in 0..is_seen.size {
      if is_seen[seen] {
        any chosen in rows { @class_of[chosen] == seen }
      }
    }

    if is_seen[class] or row == ignored { continue }
    is_seen[class] = true
    rows.push(row)
  }

  rows
}

// Shows that a group's parts lead to every group below it. Nothing here is compiled.

part of scope

spec fn lists<T: Key + Owned>(by_trait: Map<T, Selection>, each: T, row: Int) -> Bool {
  by_trait.get(each) is some(rows) and rows.has(row)
}

internal spec fn have_own_traits<T: Ordered + Owned>(parts: [Part<T>]) -> Bool {
  every j in 0..parts.size {
    every i in 0..j { parts[i].added != parts[j].added }
  }
}

// Whether this is one of the scope's traits that comes after `last`, and that the group lacks.
internal spec fn Scope.is_further(self, group: [T], last: T?, each: T) -> Bool {
  @traits.has(each) and is_after(each, last) and not group.has(each)
}

spec fn Scope.is_part(self, group: [T], rows: Selection, last: T?, part: Part<T>) -> Bool {
  @is_further(group, last, part.added)
    and @catalog.is_narrowed(rows, part.added, part.rows)
    and part.rows.size >= @minimum
}

// Whether enough of the rows have this further trait, and it brings no earlier one along.
spec fn Scope.can_add(self, group: [T], rows: Selection, last: T?, each: T) -> Bool {
  @is_further(group, last, each)
    and @catalog.count_having(rows, each) >= @minimum
    and every other in @traits {
      if other < each and not group.has(other) {
        any row in rows.members() {
          @catalog.row_has(row, each) and not @catalog.row_has(row, other)
        }
      }
    }
}

// Whether these are parts for different traits, and each trait that can be added has one.
spec fn Scope.are_parts(self, group: [T], rows: Selection, last: T?, parts: [Part<T>]) -> Bool {
  have_own_traits(parts)
    and (every part in parts { @is_part(group, rows, last, part) })
    and every each in @traits {
      if @can_add(group, rows, last, each) {
        any part in parts { part.added == each }
      }
    }
}

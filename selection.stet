// Some of the rows, such as those of a group's items. They're kept in blocks of 64, and a block is
// narrowed to the rows that have a trait, or counted, in one step.

part proofs/selection

import ./column { Column, Place, bit_of }
import ./trait_sets { has_no_repeats }

internal type Selection { blocks: List<Block>, internal readonly size: Size }
  claim are_apart(@blocks) and @size == size_of(@blocks)

// Some of the 64 rows from `64 * at` on. Blocks are in no order, and several may have one place.
data Block { at: Place, bits: u64 }

internal spec fn Selection.has(self, row: Int) -> Bool {
  opaque

  is_in(@blocks, row)
}

// Each of the rows, once.
internal spec fn Selection.members(self) -> [Int] {
  opaque

  claim every row in result { 0 <= row < 1 << 57 }
  claim has_no_repeats(result) and result.size == @size
  claim every row: Int { result.has(row) == @has(row) }

  rows_in(@blocks)
}

internal fn Selection.new() -> Selection {
  claim result.size == 0 and every row: Int { not result.has(row) }

  Selection { blocks: [], size: 0 }
}

// Returns the rows from 0 to `count - 1`, other than `skipped`.
internal fn Selection.below(count: Size, skipped: Int?) -> Selection {
  claim every row: Int { result.has(row) == (0 <= row < count and row != skipped) }

  blocks = List.filled_by(count.ceil_div(64), at => block_below(count, skipped, at))
  prove every row in 0..count { blocks[row / 64].has(row) == (row != skipped) }
  size = blocks.sum(block => block.bits.count_ones())
  Selection { blocks, size }
}

// Returns one block of those rows.
fn block_below(count: Size, skipped: Int?, at: Place) -> Block {
  proved require at * 64 < count
  claim result.at == at
  claim every row: Int {
    result.has(row) == (0 <= row < count and row / 64 == at and row != skipped)
  }

  var bits = if at < count / 64 { u64.max_value() } else { bits_before(count) }
  if skipped is some(row) and 0 <= row < count and row / 64 == at { bits &= ~bit_of(row) }
  Block { at, bits }
}

// Returns a column's rows, other than `skipped`. They're all below `count`.
internal fn Selection.of(column: Column, count: Size, skipped: Int?) -> Selection {
  proved require every row in column.rows { 0 <= row < count }
  claim every row: Int { result.has(row) == (column.rows.has(row) and row != skipped) }

  // Unless most blocks would be empty, it's quicker to go by blocks than by rows.
  if column.rows.size >= count / 256 { return Selection.below(count, skipped).within(column) }

  var rows = Selection.new()
  for row in column.rows {
    invariant every other: Int {
      rows.has(other) == (column.rows.has(other) and not _rest.has(other) and other != skipped)
    }

    if row != skipped { rows.add(row) }
  }

  rows
}

// Returns the bits of the rows that come before this one in its block.
fn bits_before(row: Size) -> u64 {
  claim every bit in 0..64 { has_bit(result, bit) == (bit < row % 64) }

  (u64(1) << (row % 64)) - 1
}

// Adds a row that it doesn't have yet.
internal fn Selection.add(edit self, row: Size) {
  proved require not @has(row)
  claim @size == old @size + 1
  claim every other: Int { @has(other) == (other == row or (old self).has(other)) }

  last = @blocks.size - 1
  if last >= 0 and @blocks[last].at == row / 64 {
    @blocks[last].bits |= bit_of(row)
  } else {
    @blocks.push(Block { at: row / 64, bits: bit_of(row) })
  }

  // `+= 1` would count as a counter, whose guard `stet add` doesn't try to prove, and warns of.
  size = @size + 1
  @size = size
}

// The time that it takes to compare these rows with a column goes by this.
internal fn Selection.block_count(self) -> Size { @blocks.size }

// Returns those of the rows that are in this column.
internal simd fn Selection.within(self, column: Column) -> Selection {
  claim every row: Int { result.has(row) == (@has(row) and column.rows.has(row)) }

  var blocks = List.filled(@blocks.size, Block { at: 0, bits: 0 }), kept: Size = 0, size: Size = 0
  for at, block in @blocks {
    invariant blocks.size == @blocks.size and kept <= at and size <= at * 64
    invariant size == size_of(blocks[..kept]) and are_apart(blocks[..kept])
    invariant every row: Int {
      is_in(blocks[..kept], row) == (is_in(@blocks[..at], row) and column.rows.has(row))
    }

    // An empty block is overwritten by the next, since a branch would be hard to predict.
    bits = block.bits & column.word(block.at)
    blocks[kept] = Block { at: block.at, bits }
    kept += Int(bits != 0)
    size += bits.count_ones()
  }

  blocks.truncate(kept)
  Selection { blocks, size }
}

// Returns true if at least `minimum` of the rows are in this column.
internal simd fn Selection.has_enough_in(self, column: Column, minimum: Int) -> Bool {
  claim result == (@members().count(row => column.rows.has(row)) >= minimum)

  proof blocks_count_rows(@blocks, column)
  var count = 0
  for at, block in @blocks {
    invariant count == count_in(@blocks[..at], column) and count <= at * 64

    if count >= minimum { break }
    count += (block.bits & column.word(block.at)).count_ones()
  }

  count >= minimum
}

// Returns true if all the rows are in this column.
internal fn Selection.is_within(self, column: Column) -> Bool {
  claim result == every row: Int { column.rows.has(row) or not @has(row) }

  prove every block in @blocks {
    (block.bits & ~column.word(block.at) == 0)
      == every row: Int { column.rows.has(row) or not block.has(row) }
  } by {
    bits_show_rows(block, column)
  }

  @blocks.all(block => block.bits & ~column.word(block.at) == 0)
}

// Returns `most` of the rows, or all of them if there aren't that many.
internal fn Selection.list(self, most: Size) -> List<Int> {
  claim result.size == min(most, @size) and has_no_repeats(result)
  claim every row in result { @has(row) }
  claim most < @size or every row: Int { result.has(row) == @has(row) }

  var rows = List<Int>()
  for at, block in @blocks {
    invariant rows.size == size_of(@blocks[..at]) and rows.size <= most and has_no_repeats(rows)
    invariant every row: Int { rows.has(row) == is_in(@blocks[..at], row) }

    var left = block
    while left.bits != 0 {
      invariant left.at == block.at and left.bits & ~block.bits == 0
      invariant rows.size + left.bits.count_ones() == size_of(@blocks[..at + 1])
      invariant rows.size <= most and has_no_repeats(rows)
      invariant every row: Int {
        rows.has(row) == (is_in(@blocks[..at + 1], row) and not left.has(row))
      }

      decreases left.bits.count_ones()

      prove left.bits.count_ones() > 0
      prove rows.size < @size
      if rows.size == most { return rows }
      rows.push(left.at * 64 + left.bits.trailing_zeros())
      left.bits &= left.bits - 1
    }
  }

  rows
}

// Shows that counting a selection's bits counts its rows. Nothing here is compiled.

part of selection

spec fn Block.has(self, row: Int) -> Bool {
  row >= 0 and row / 64 == @at and has_bit(@bits, row % 64)
}

spec fn is_in(blocks: [Block], row: Int) -> Bool {
  any block in blocks { block.has(row) }
}

// Whether no row is in two of these.
spec fn are_apart(blocks: [Block]) -> Bool {
  every j in 0..blocks.size {
    every i in 0..j {
      every row: Int { not (blocks[i].has(row) and blocks[j].has(row)) }
    }
  }
}

spec fn size_of(blocks: [Block]) -> Int { blocks.sum(block => block.bits.count_ones()) }

spec fn count_in(blocks: [Block], column: Column) -> Int {
  blocks.sum(block => (block.bits & column.word(block.at)).count_ones())
}

// The rows that a block's lowest bits stand for.
spec fn Block.rows(self, bit_count: Int) -> [Int] {
  require 0 <= bit_count <= 64
  decreases bit_count
  claim every row in result { 0 <= row < 1 << 57 }
  claim has_no_repeats(result) and result.size == count_ones(@bits, bit_count)
  claim every row: Int { result.has(row) == (@has(row) and row % 64 < bit_count) }

  if bit_count == 0 { return [] }
  last = bit_count - 1
  @rows(last) + if has_bit(@bits, last) { [@at * 64 + last] } else { [] }
}

spec fn rows_in(blocks: [Block]) -> [Int] {
  claim result.size == size_of(blocks) and every row in result { 0 <= row < 1 << 57 }
  claim every row: Int { result.has(row) == is_in(blocks, row) }
  claim if are_apart(blocks) { has_no_repeats(result) }

  last = blocks.last() else return []
  rows_in(blocks[..blocks.size - 1]) + last.rows(64)
}

proof fn bits_count_rows(block: Block, column: Column, bit_count: Int) {
  require 0 <= bit_count <= 64
  decreases bit_count
  claim block.rows(bit_count).count(row => column.rows.has(row))
    == count_ones(block.bits & column.word(block.at), bit_count)

  if bit_count == 0 { return }
  last = bit_count - 1
  bits_count_rows(block, column, last)
  prove column.rows.has(block.at * 64 + last) == has_bit(column.word(block.at), last)
}

proof fn blocks_count_rows(blocks: [Block], column: Column) {
  decreases blocks.size
  claim rows_in(blocks).count(row => column.rows.has(row)) == count_in(blocks, column)

  last = blocks.last() else return
  blocks_count_rows(blocks[..blocks.size - 1], column)
  bits_count_rows(last, column, 64)
}

// A block has no bit that a column lacks just when it has no such row.
proof fn bits_show_rows(block: Block, column: Column) {
  spec word = column.word(block.at)

  claim (block.bits & ~word == 0) == every row: Int { column.rows.has(row) or not block.has(row) }

  if block.bits & ~word == 0 {} else {
    row = block.at * 64 + (block.bits & ~word).trailing_zeros()
    prove block.has(row) and not column.rows.has(row)
  }
}

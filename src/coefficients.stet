// The coefficients of some polynomials as machine integers, for finding which of them fit between
// two others. Trying every pair exactly would take seconds for one sum of two long counts. This
// only rules pairs out, so a slip here could leave a count too long, but couldn't change its value.
import big { Nat }
import ./polynomial { Polynomial }

const max_bits = 56  // So that a coefficient is a Size.

// A row is a polynomial's position.
type Cell { row: Size, coefficient: read Nat }

// One term.
type Column {
  by_row: List<Size>,
  ranking: List<Size>,  // The rows that have the term, from the largest coefficient down.
  is_rounded: Bool,     // Whether the coefficients lost their low bits.
}

fn Column.new(cells: [Cell], row_count: Size) -> Column {
  var lost_bits: Size = 0
  for cell in cells {
    lost_bits = max(lost_bits, cell.coefficient.bit_length() - max_bits)
  }

  var by_row = List.filled(row_count, Size(0))
  for cell in cells {
    word = if lost_bits == 0 {
      cell.coefficient.to_u64()
    } else {
      cell.coefficient.shr(lost_bits).to_u64()
    }

    by_row[cell.row] = Size(word else panic("enough bits were dropped"))
  }

  var ranking = cells.map(cell => cell.row)
  ranking.sort_by_int(row => -by_row[row])
  Column { by_row, ranking, is_rounded: lost_bits > 0 }
}

pub type Table { columns: List<Column>, row_count: Size }

pub fn Table.new(rows: [Polynomial]) -> Table {
  var by_names = Map<List<Text>, List<Cell>>()
  for row, sum in rows {
    for term in sum.terms {
      by_names.get_or_insert(term.names, []).push(Cell { row, coefficient: term.coefficient })
    }
  }

  // A term that's the same in every row rules nothing out.
  var columns = by_names.map((_, cells) => Column.new(cells, rows.size))
  columns.retain(column => column.by_row.min() != column.by_row.max())
  Table { columns, row_count: rows.size }
}

// How much of a term one row has, and the rows that have more.
type Need { amount: Int, by_row: [Size], rows_with_more: [Size] }

// Another row may have lost nearly 1 in rounding, so it's asked for 1 less.
fn Column.need_of(self, row: Size) -> Need? {
  amount = if @is_rounded { @by_row[row] - 1 } else { @by_row[row] }
  if amount <= 0 { return none }

  end = @ranking.partition_point(other => @by_row[other] > amount)
  Need { amount, by_row: @by_row, rows_with_more: @ranking[..end] }
}

// This is negative if the row is short of the term.
fn Need.spare_in(self, row: Size) -> Int { @by_row[row] - @amount }

type Weights { first: Int, second: Int }

fn Need.is_met(self, first: Size, second: Size, weights: Weights) -> Bool {
  i128(@spare_in(first)) * weights.first + i128(@spare_in(second)) * weights.second >= 0
}

// Gives the second row the least weight that makes up for all that the first is short of.
fn are_met_between(needs: [Need], first: Size, second: Size) -> Bool {
  var weights = Weights { first: 1, second: 0 }
  for need in needs {
    if need.is_met(first, second, weights) { continue }
    if need.spare_in(second) <= 0 { return false }
    weights = Weights { first: need.spare_in(second), second: -need.spare_in(first) }
  }

  needs.all(need => need.is_met(first, second, weights))
}

// Whether `accepts` is true of two rows that this one may fit between, of which the first comes
// before it. The two may be the same.
pub fn Table.any_pair_around(self, row: Size, accepts: fn(Size, Size) -> Bool) -> Bool {
  var needs = List<Need>()
  for column in @columns {
    if column.need_of(row) is some(need) { needs.push(need) }
  }

  needs.sort_by_int(need => need.rows_with_more.size)
  for first in 0..row {
    if needs.first_where(need => need.spare_in(first) < 0) is some(unmet) {
      for second in unmet.rows_with_more {
        if are_met_between(needs, first, second) and accepts(first, second) { return true }
      }
    } else {
      // Only what was lost in rounding can call for a second row.
      if accepts(first, first) { return true }
      for second in 0..@row_count {
        if accepts(first, second) { return true }
      }
    }
  }

  false
}

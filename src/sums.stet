// Facts about sums that the proofs about kinship share. None of this runs.

pub proof fn is_linear(
  items: [Size],
  whole: fn(Size) -> Int,
  factor: Int,
  part: fn(Size) -> Int,
  other_factor: Int,
  other_part: fn(Size) -> Int,
) {
  require every item in items {
    whole(item) == factor * part(item) + other_factor * other_part(item)
  }

  claim items.sum(whole) == factor * items.sum(part) + other_factor * items.sum(other_part)

  if items.size > 0 {
    is_linear(items[..items.size - 1], whole, factor, part, other_factor, other_part)
  }
}

// The mean of a table's row means is the mean of its column means.
pub proof fn means_swap(
  rows: [Size],
  row_weight: Int,
  row_mean: fn(Size) -> Int,
  columns: [Size],
  column_weight: Int,
  column_mean: fn(Size) -> Int,
  cell: fn(Size, Size) -> Int,
) {
  require every row in rows {
    row_mean(row) == column_weight * columns.sum(column => cell(row, column))
  }

  require every column in columns {
    column_mean(column) == row_weight * rows.sum(row => cell(row, column))
  }

  claim row_weight * rows.sum(row_mean) == column_weight * columns.sum(column_mean)

  sum_scaled(rows, column_weight, row => columns.sum(column => cell(row, column)), row_mean)
  sum_scaled(columns, row_weight, column => rows.sum(row => cell(row, column)), column_mean)
  sum_by_rows_or_columns(
    rows,
    columns,
    cell,
    row => columns.sum(column => cell(row, column)),
    column => rows.sum(row => cell(row, column)),
  )
}

pub proof fn counts(items: [Size], wanted: Size, each_is: Int, term: fn(Size) -> Int) {
  require every item in items {
    term(item) == if item == wanted { each_is } else { 0 }
  }

  claim items.sum(term) == items.count_of(wanted) * each_is

  if items.size > 0 { counts(items[..items.size - 1], wanted, each_is, term) }
}

pub proof fn divides_back(total: Int, count: Int, mean: Int) {
  require count > 0, total == count * mean
  claim total / count == mean
}

// Adding a constant to each term and scaling it does the same to their mean.
pub proof fn is_affine(
  items: [Size],
  whole: fn(Size) -> Int,
  factor: Int,
  constant: Int,
  part: fn(Size) -> Int,
  mean: Int,
) {
  require every item in items { whole(item) == factor * (constant + part(item)) }
  require items.sum(part) == items.size * mean
  claim items.sum(whole) == items.size * (factor * (constant + mean))

  is_linear(items, whole, factor * constant, _ => 1, factor, part)
}

// Lemmas about the size of a product.

part of combine

// What's shared, along with the product of the rest, is no more than the full product.
proof fn sharing_saves(
  left: Bulk,
  right: Bulk,
  left_shared: Bulk,
  rows: Bulk,
  shared: Bulk,
  columns: Bulk,
) {
  require left_shared.plus(rows).at_most(left), rows.clauses >= 1, columns.at_most(right)
  require right.clauses >= 1 or left_shared == Bulk { clauses: 0, literals: 0 }
  require shared.plus(columns).at_most(left_shared.plus(right))
  claim shared.plus(rows.times(columns)).at_most(left.times(right))
}

proof fn first_row_apart(rows: [Clause], columns: Bulk) {
  require rows.size > 0
  claim bulk_of(rows).times(columns)
    == one_clause(rows[0].size).times(columns).plus(bulk_of(rows[1..]).times(columns))
}

proof fn first_column_apart(row_size: Size, columns: [Clause]) {
  require columns.size > 0
  claim one_clause(row_size).times(bulk_of(columns)) == one_clause(row_size + columns[0].size)
    .plus(one_clause(row_size).times(bulk_of(columns[1..])))
}

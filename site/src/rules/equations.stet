// Solves linear equations.

// Gauss and Jordan's elimination. Each row has a factor for each unknown, and then their total.
// The result is none unless they have just one answer.
pub fn eliminate(take rows: List<List<F64>>) -> List<F64>? {
  count = rows.size
  for column in 0..count {
    for row in column + 1..count {
      if rows[row][column].abs() > rows[column][column].abs() { rows.swap(row, column) }
    }

    pivot = copy rows[column]
    if pivot[column].abs() < 1e-18 { return none }
    for row in 0..count {
      if row == column { continue }
      factor = rows[row][column] / pivot[column]
      for i in column..=count { rows[row][i] -= factor * pivot[i] }
    }
  }

  List.filled_by(count, i => rows[i][count] / rows[i][i])
}

expect eliminate([[0.0, 2.0, 6.0], [4.0, 1.0, 11.0]]) == some([2.0, 3.0])
expect eliminate([[1.0, 2.0, 6.0], [2.0, 4.0, 11.0]]) is none

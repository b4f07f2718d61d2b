import ./helpers { amount, item }

test "a full batch of the largest adjustments can be added up" {
  swing = each(2, -2) * 10.pow(15)
  batch = Batch(List.filled(max_lines, Line { item: item("A"), amount: amount(swing, swing) }))
  expect batch.totals
    == ControlTotals { lines: 1_000, amount: amount(1_000 * swing, 1_000 * swing) }
}

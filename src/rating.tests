fn decode(columns: Str, rows: [(Int, Str)]) -> Rating {
  entries = rows.map(((level, flows)) => "\{\"level_m\": {level}, \"flows_m3s\": {flows}}")
  json.decode<Rating>("\{\"open_percent\": {columns}, \"rows\": [{entries.join(",")}]}")
}

fn sample() -> Rating {
  decode("[0, 50, 100]", [(100, "[0, 0, 0]"), (104, "[0, 80, 120]"), (110, "[0, 200, 360]")])
}

test "the table's own entries are given exactly" {
  rating = sample()
  for row in rating.rows {
    for column, percent in rating.open_percent {
      expect rating.flow(row.level_m, percent) == row.flows_m3s[column]
    }
  }
}

test "flows between entries are interpolated" {
  expect sample().flow(104.0, 25.0) == 40.0
  expect sample().flow(101.0, 100.0) == 30.0
  expect sample().flow(107.0, 75.0) == 190.0
}

test "a table that's empty, unsorted, tied, ragged or negative is refused" {
  rows: List<(Int, Str)> = [(100, "[0, 0]"), (110, "[0, 9]")]
  expect decode("[0, 100]", rows).covers(105.0)
  expect decode(each("[]", "[0, 90]", "[10, 100]", "[100, 0]"), rows) fails json.Error { .. }
  expect decode("[0, 100]", rows[..each(0, 1)]) fails json.Error { .. }
  last: (Int, Str) = each((100, "[0, 9]"), (90, "[0, 9]"), (110, "[0]"), (110, "[0, -1]"))
  expect decode("[0, 100]", [rows[0], last]) fails json.Error { .. }
}

// The instructor's table, which turns the lake's level and a gate's opening into that gate's flow.
import json { Json }

// These bounds keep every reading within a 32-bit DNP3 point.
pub type Meters = F64 where -100_000.0 <= it <= 100_000.0
pub type Flow = F64 where 0.0 <= it <= 1_000_000.0  // in cubic meters a second

pub data Row { level_m: Meters, flows_m3s: List<Flow> }

pub data Rating is Json { open_percent: List<F64>, rows: List<Row> }
  where open_percent.first() == 0.0 and open_percent.last() == 100.0 and is_rising(open_percent),
    "open_percent must rise from 0 to 100",
    rows.size >= 2 and is_rising(rows.map(row => F64(row.level_m))),
    "needs two or more rows, with rising levels",
    rows.all(row => row.flows_m3s.size == open_percent.size),
    "each row needs one flow for each entry of open_percent",
    rows[0].flows_m3s.all(flow => flow == 0.0), "the first row is the sill, so its flows must be 0"

fn is_rising(values: [F64]) -> Bool {
  claim result == every i in 1..values.size { values[i - 1] < values[i] }

  for i in 1..values.size {
    if not (values[i - 1] < values[i]) { return false }
  }

  true
}

pub fn Rating.lowest_level(self) -> Meters { @rows[0].level_m }

pub fn Rating.highest_level(self) -> Meters { @rows[@rows.size - 1].level_m }

pub fn Rating.covers(self, level: Meters) -> Bool { @lowest_level() <= level <= @highest_level() }

// Interpolates in a straight line between the nearest rows, and between the nearest columns.
pub fn Rating.flow(self, level: Meters, percent_open: F64) -> F64 {
  require @covers(level), 0.0 <= percent_open <= 100.0

  // An empty lake has no water to pass.
  claim if level == @lowest_level() { result == 0.0 }

  above = max(@rows.partition_point(row => row.level_m < level), 1)
  lower = @rows[above - 1]
  upper = @rows[above]
  interpolate(
    level,
    (lower.level_m, @flow_in_row(lower, percent_open)),
    (upper.level_m, @flow_in_row(upper, percent_open)),
  )
}

fn Rating.flow_in_row(self, row: Row, percent_open: F64) -> F64 {
  right = max(@open_percent.partition_point(column => column < percent_open), 1)
  interpolate(
    percent_open,
    (@open_percent[right - 1], row.flows_m3s[right - 1]),
    (@open_percent[right], row.flows_m3s[right]),
  )
}

fn interpolate(x: F64, from: (F64, F64), to: (F64, F64)) -> F64 {
  // Rounding can't turn no flow into some.
  spec is_between = -1e6 <= from.0 <= x <= to.0 <= 1e6 and from.0 < to.0
  claim if is_between and from.1 == 0.0 and to.1 == 0.0 { result == 0.0 }
  claim if is_between and from.1.abs() <= 1e6 and to.1.abs() <= 1e6 { result.abs() <= 1e7 }
  claim if is_between and x == from.0 and from.1 == 0.0 and to.1.abs() <= 1e7 { result == 0.0 }

  share = (x - from.0) / (to.0 - from.0)
  from.1 * (1.0 - share) + to.1 * share
}

import ./samples

fn Plant.run_for(edit self, time: Duration) {
  for _ in 0..time / gate.step_time { @step() }
}

fn is_near(a: F64, b: F64) -> Bool { (a - b).abs() < 0.0001 }

test "behind closed gates, the lake keeps all that flows in" {
  var plant = Plant { ..Plant(samples.scenario()), inflow: 500.0 }
  plant.run_for(100s)
  expect is_near(plant.level, 105.05) and plant.outflow() == 0.0
}

test "the lake settles where the gates pass the inflow" {
  var plant = Plant { ..Plant(samples.scenario()), inflow: 60.0, area: 0.001 }
  plant.order(0, :move_to(500))
  plant.order(1, :move_to(250))
  plant.run_for(20m)
  expect is_near(plant.level, 104.0) and is_near(plant.outflow(), 60.0)
}

test "a flood raises the alarm, and then runs over the top of the dam" {
  var plant = Plant { ..Plant(samples.scenario()), inflow: 100_000.0 }
  plant.run_for(29s)
  expect not plant.is_lake_high()
  plant.run_for(2s)
  expect plant.is_lake_high() and not plant.is_overtopping()
  plant.run_for(1m)
  expect plant.is_overtopping() and plant.level == 110.0
}

test "even a tiny lake doesn't drain below the sill" {
  var plant = Plant { ..Plant(samples.scenario()), area: 1e-300 }
  plant.order(0, :move_to(1000))
  plant.run_for(1s)
  expect plant.level == 100.0
}

type Depth = Int where 0 <= it <= 10  // in meters above the sill
type Inflow = Int where 0 <= it <= 1000
type Happening = level(Depth) | inflow(Inflow) | order(is_first: Bool, to: gate.Opening)

test "the lake gains what flows in, less what's shown flowing out" (happenings: List<Happening>) {
  area = 1000.0  // in square meters
  var plant = Plant { ..Plant(samples.scenario()), area: area / 1e6 }
  for happening in happenings {
    match happening {
      :level(depth) => plant.follow(:level(100.0 + F64(depth)))
      :inflow(flow) => plant.follow(:inflow(F64(flow)))
      :order(is_first, opening) => plant.order(if is_first { 0 } else { 1 }, :move_to(opening))
    }

    for _ in 0..20 {
      (before, surplus) = (plant.level, plant.inflow - plant.outflow())
      plant.step()
      kept = (plant.level - before) * area / 0.1

      // The step that fills the lake only has room for some of its water.
      if before < 110.0 and plant.level == 110.0 {
        expect kept <= surplus + 0.0001
      } else {
        expect is_near(kept, surplus)
      }
    }
  }
}

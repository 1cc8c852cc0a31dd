import ./samples

fn Plant.run_for(edit self, time: Duration) {
  for _ in 0..time / gate.step_time { @step() }
}

fn is_near(a: F64, b: F64) -> Bool { (a - b).abs() < 0.0001 }

test "behind closed gates, the lake keeps all that flows in" {
  var plant = Plant { ..Plant(samples.scenario()), inflow: 500.0 }
  plant.run_for(100s)
  expect is_near(plant.level, 105.05) and plant.outflow() == 0.0
}

test "the lake settles where the gates pass the inflow" {
  var plant = Plant { ..Plant(samples.scenario()), inflow: 60.0, area: 0.001 }
  plant.order(0, :move_to(500))
  plant.order(1, :move_to(250))
  plant.run_for(20m)
  expect is_near(plant.level, 104.0) and is_near(plant.outflow(), 60.0)
}

test "a flood raises the alarm, and then runs over the top of the dam" {
  var plant = Plant { ..Plant(samples.scenario()), inflow: 100_000.0 }
  plant.run_for(29s)
  expect not plant.is_lake_high()
  plant.run_for(2s)
  expect plant.is_lake_high() and not plant.is_overtopping()
  plant.run_for(1m)
  expect plant.is_overtopping() and plant.level == 110.0
}

test "even a tiny lake doesn't drain below the sill" {
  var plant = Plant { ..Plant(samples.scenario()), area: 1e-300 }
  plant.order(0, :move_to(1000))
  plant.run_for(1s)
  expect plant.level == 100.0
}

import ./samples

fn values(plant: Plant, kind: Kind) -> List<i32> {
  read_all(plant).filter(point => point.kind == kind).map(point => point.value)
}

test "the points of a dam whose first gate is opening" {
  var plant = Plant(samples.scenario())
  plant.follow(:inflow(12.34))
  plant.order(0, :move_to(500))
  for _ in 0..100 { plant.step() }

  expect values(plant, :analog_input) == [105_000, 123, 100, 100, 100, 0, 0]
  expect values(plant, :analog_output) == [500, 0]
  expect values(plant, :binary_output) == [0, 0, 0, 0, 0, 0]
  expect values(plant, :binary_input) == [0, 0, 1, 0, 0, 0, 0, 0, 0, 0, 0, 0, 1, 0, 0, 0, 0, 0]
}

// Returns the indexes of the binary inputs that are on.
fn lit(plant: Plant) -> List<u16> {
  read_all(plant).filter(it => it.kind is :binary_input and it.value == 1).map(it => it.index)
}

test "each alarm and contact has its own input" {
  var plant = Plant(samples.scenario())
  plant.order(0, :move_to(1000))
  for _ in 0..1000 { plant.step() }

  expect lit(plant) == [5, 12]
  plant.order(0, :move_to(0))
  expect lit(plant) == [3, 5, 12]
  plant.follow(:fault(1, :jam))
  plant.follow(:level(108.0))
  expect lit(plant) == [0, 5, 6, 12]
  plant.follow(:fault(2, :power))
  expect lit(plant) == [0, 5, 6, 12, 15]
  plant.follow(:fault(2, :local))
  plant.follow(:level(110.0))
  expect lit(plant) == [0, 1, 5, 6, 12, 15, 16]
}

test "a failed sensor raises its alarm, and its reading is stuck and offline" {
  var plant = Plant(samples.scenario())
  plant.follow(:fault(1, :sensor))
  plant.order(0, :move_to(500))
  for _ in 0..100 { plant.step() }

  expect lit(plant) == [2, 9, 12]
  expect read_all(plant).filter(point => not point.is_online) == [
    Point { kind: :analog_input, index: 3, value: 0, is_online: false, role: :changing_opening },
  ]
}

fn roles(kind: Kind) -> List<Role> {
  var plant = Plant(samples.scenario())
  plant.order(1, :move_to(500))
  read_all(plant).filter(point => point.kind == kind).map(point => point.role)
}

test "each input has the class in README.md, and the right deadband" {
  of_gate: List<Class?> = [:two, :two, :two, :two, :one, :one, :one, :one]
  of_lake: List<Class?> = [:one, :one]
  expect roles(:binary_input).map(role => role.class) == of_lake + of_gate + of_gate
  expect roles(:analog_input).all(role => role.class == :three)
  expect roles(:analog_input)
    == [:level, :flow, :flow, :steady_opening, :flow, :changing_opening, :flow]
}

expect Instruction.read("fault 2 jam") == :fault(2, :jam)
expect Instruction.read(" repair  1 sensor ") == :repair(1, :sensor)
expect Instruction.read("inflow 850.5") == :inflow(850.5)
expect Instruction.read("level -3") == :level(-3.0)

test "an instruction reads back from its text" (instruction: Instruction) {
  expect Instruction.read("{instruction}") == instruction
}

test "nonsense isn't an instruction" {
  text = each("", "fault 0 jam", "fault 1 fire", "fault 1", "inflow -1", "inflow nan", "level inf")
  expect Instruction.read(text) is none
}

// Compares every kind of control, for any gates and among faults, with a plain model that was
// written from README.md and NOTES.md. It shares no helper with the code.
import ./gate { Fault }
import ./rig { Rig, Who }

// ## Commands

type Number = one | two | missing

table Value | tenths: Int {
  closed    | 0
  near      | 15
  open      | 1000
  too_far   | 1001
}

type Button = open | close | stop
type Form = press(Button) | set_16(Value) | set_32(Value)
data Command { number: Number, form: Form, is_wide: Bool }
type Commands = List<Command> where 1 <= it.size <= 3

fn Command.header(self) -> List<u8> {
  qualifier: u8 = if @is_wide { 0x28 } else { 0x17 }
  match @form {
    :press(_) => [12, 1, qualifier]
    :set_32(_) => [41, 1, qualifier]
    :set_16(_) => [41, 2, qualifier]
  }
}

fn little(value: Int, size: Size) -> List<u8> { copy u64(value).le_bytes()[..size] }

fn Command.width(self) -> Size {
  if @is_wide { 2 } else { 1 }
}

fn Command.object(self) -> List<u8> {
  match @form {
    :press(button) =>
      concat([little(3 * Int(@number) + Int(button), @width()), [1, 1], little(0, 8)])
    :set_32(value) => little(Int(@number), @width()) + little(value.tenths, 4)
    :set_16(value) => little(Int(@number), @width()) + little(value.tenths, 2)
  }
}

// Neighbors of one form share a header.
fn encode(commands: [Command], status_of: fn(Command) -> u8) -> List<u8> {
  var out = List<u8>()
  for run in commands.chunks_by(it => it.header()) {
    out.extend(run[0].header() + little(run.size, run[0].width()))
    for command in run { out.extend(command.object() + [status_of(command)]) }
  }

  out
}

// ## The model

// Distances are in hundredths of a percent, and the speed is for one step.
data Hoist {
  speed: Int,
  position: Int = 0,
  target: Int = 0,
  faults: Set<Fault> = Set(),
  has_stalled: Bool = false,
}

fn Hoist.stall_if_jammed(edit self) {
  if @faults.has(:jam) and @target != @position {
    @target = @position
    @has_stalled = true
  }
}

data Choice { commands: List<Command>, sequence: Int, expires: Duration }
data Operator { choice: Choice? = none, request: List<u8> = [], echo: List<u8> = [] }

data World {
  rig: Rig,
  hoists: List<Hoist> = [Hoist { speed: 10 }, Hoist { speed: 1 }],
  operators: List<Operator> = [Operator {}, Operator {}],
}

table Verb       | code: u8 {
  select         | 3
  operate        | 4
  direct_operate | 5
}

fn World.status(self, command: Command) -> u8 {
  hoist = @hoists.get(Int(command.number)) else return 4
  if command.form is :set_16(:too_far) | :set_32(:too_far) { return 12 }
  if hoist.faults.has(:local) { 7 } else if hoist.faults.has(:power) { 6 } else { 0 }
}

fn World.obey(edit self, command: Command) -> u8 {
  if @status(command) != 0 { return @status(command) }
  edit hoist = @hoists[Int(command.number)]
  hoist.target = match command.form {
    :press(:open) => 10_000
    :press(:close) => 0
    :press(:stop) => hoist.position
    :set_16(value) | :set_32(value) => value.tenths * 10
  }

  hoist.stall_if_jammed()
  0
}

// Returns what a master should be left with by a request that isn't a retransmission.
fn World.decide(edit self, verb: Verb, asked: Choice, chosen: Choice?) -> Operator {
  commands = asked.commands
  match verb {
    :select => {
      choice = if commands.all(it => @status(it) == 0) { asked } else { none }
      Operator { choice, echo: encode(commands, it => @status(it)) }
    }
    :direct_operate => Operator { echo: encode(commands, _ => 4) }
    :operate => {
      if chosen is some(choice)
          and choice.commands == commands
          and (choice.sequence + 1) % 16 == asked.sequence {
        is_late = @rig.elapsed >= choice.expires
        return Operator { echo: encode(commands, it => if is_late { 1 } else { @obey(it) }) }
      }

      Operator { echo: encode(commands, _ => 2) }
    }
  }
}

// `advance` is how far the sequence number moves on, which is 1 for a master that behaves.
fn World.ask(edit self, who: Who, verb: Verb, commands: [Command], advance: Int = 1) {
  sequence = (@rig.sequences[Int(who)] + advance) % 16
  @rig.sequences[Int(who)] = sequence
  request = [u8(0xc0 + sequence), verb.code] + encode(commands, _ => 0)
  if request != @operators[Int(who)].request {
    asked = Choice { commands, sequence, expires: @rig.elapsed + 2s }
    decided = @decide(verb, asked, @operators[Int(who)].choice)
    @operators[Int(who)] = Operator { ..decided, request }
  }

  @send_latest(who)
}

fn World.send_latest(edit self, who: Who) {
  Operator { request, echo, .. } = @operators[Int(who)]
  if request.is_empty() { return }
  response = @rig.send(who, request)
  expect response[..2] == [request[0], 0x81] and response[4..] == echo
}

fn World.wait_a_second(edit self) {
  @rig.elapsed += 1s
  for _ in 0..10 {
    @rig.station.step(Moment.epoch())
    for edit hoist in @hoists {
      hoist.position += (hoist.target - hoist.position).clamp(-hoist.speed, hoist.speed)
    }
  }
}

fn World.toggle(edit self, index: Size, fault: Fault) {
  edit hoist = @hoists[index]
  if hoist.faults.add(fault) {
    @rig.station.follow(:fault(index + 1, fault), Moment.epoch())
    if fault is :power | :local { hoist.target = hoist.position }
    hoist.stall_if_jammed()
  } else {
    @rig.station.follow(:repair(index + 1, fault), Moment.epoch())
    hoist.faults.swap_remove(fault)
    if fault is :jam { hoist.has_stalled = false }
  }
}

// ## The test

type Advance = Int where 0 <= it <= 2
type HoistIndex = Int where 0 <= it <= 1

type Action =
  | ask(Verb, Commands, Advance)
  | both(Commands)
  | both_after(Commands, seconds: Advance, advance: Advance)
  | mismatch(Commands, Commands)
  | operate_choice_of(Who)
  | repeat
  | reconnect
  | wait
  | toggle(HoistIndex, Fault)

fn World.act(edit self, who: Who, action: Action) {
  match action {
    :ask(verb, commands, advance) => @ask(who, verb, commands, advance)
    :both(commands) => for verb in [Verb.select, :operate] { @ask(who, verb, commands) }
    :both_after(commands, seconds, advance) => {
      @ask(who, :select, commands)
      for _ in 0..seconds { @wait_a_second() }

      @ask(who, :operate, commands, advance)
    }
    :mismatch(selected, operated) => {
      @ask(who, :select, selected)
      @ask(who, :operate, operated)
    }
    :operate_choice_of(owner) => if @operators[Int(owner)].choice is some(choice) {
      @ask(who, :operate, choice.commands)
    }
    :repeat => @send_latest(who)
    :reconnect => {
      @rig.reconnect(who)
      if @operators[Int(who)].request.get(1) == Verb.select.code {
        @operators[Int(who)] = Operator {}
      }
    }
    :wait => @wait_a_second()
    :toggle(index, fault) => @toggle(index, fault)
  }
}

test "every status and every gate agrees with the model" (steps: List<(Who, Action)>) {
  var world = World { rig: Rig() }
  for (who, action) in steps {
    world.act(who, action)

    // A gate counts 600 units to a hundredth of a percent.
    expect world.rig.station.plant.gates.map(
      it => (Int(it.position), Int(it.target), it.has_stalled)
    ) == world.hoists.map(it => (it.position * 600, it.target * 600, it.has_stalled))
  }
}

test "of all pairs of sequence numbers, an operate only works with the one after its select's" {
  commands = [Command { number: :two, form: :press(:open), is_wide: false }]
  var world = World { rig: Rig() }
  world.ask(:first, :select, commands, each(0..16))
  advance = each(0..16)
  world.ask(:first, :operate, commands, advance)
  expect world.rig.station.plant.gates.map(it => it.is_at_rest()) == [true, advance != 1]
}

// Compares every kind of control, for any gates and among faults, with a plain model that was
// written from README.md and NOTES.md. It shares no helper with the code, and keeps its own
// debrief.
import ./gate { Fault }
import ./rig { Rig, Who }
import ./seconds { Seconds }

// ## Commands

type Number = one | two | missing

table Value | tenths: Int {
  closed    | 0
  near      | 15
  far       | 900
  open      | 1000
  too_far   | 1001
}

type Button = open | close | stop
type Form = press(Button) | set_16(Value) | set_32(Value)
data Command { number: Number, form: Form, is_wide: Bool }
type Commands = List<Command> where 1 <= it.size <= 3

fn Command.header(self) -> List<u8> {
  qualifier: u8 = if @is_wide { 0x28 } else { 0x17 }
  match @form {
    :press(_) => [12, 1, qualifier]
    :set_32(_) => [41, 1, qualifier]
    :set_16(_) => [41, 2, qualifier]
  }
}

fn little(value: Int, size: Size) -> List<u8> { copy u64(value).le_bytes()[..size] }

fn Command.width(self) -> Size {
  if @is_wide { 2 } else { 1 }
}

fn Command.object(self) -> List<u8> {
  match @form {
    :press(button) =>
      concat([little(3 * Int(@number) + Int(button), @width()), [1, 1], little(0, 8)])
    :set_32(value) => little(Int(@number), @width()) + little(value.tenths, 4)
    :set_16(value) => little(Int(@number), @width()) + little(value.tenths, 2)
  }
}

// Neighbors of one form share a header.
fn encode(commands: [Command], status_of: fn(Command) -> u8) -> List<u8> {
  var out = List<u8>()
  for run in commands.chunks_by(it => it.header()) {
    out.extend(run[0].header() + little(run.size, run[0].width()))
    for command in run { out.extend(command.object() + [status_of(command)]) }
  }

  out
}

// ## The model

// Distances are in hundredths of a percent, and the speed is for one step.
data Hoist {
  speed: Int,
  position: Int = 0,
  target: Int = 0,
  faults: Set<Fault> = Set(),
  has_stalled: Bool = false,
}

fn Hoist.stall_if_jammed(edit self) {
  if @faults.has(:jam) and @target != @position {
    @target = @position
    @has_stalled = true
  }
}

data Message { verb: Verb, sequence: Int, commands: List<Command> }

data Choice {
  commands: List<Command>,
  sequence: Int,
  seconds_waited: Int = 0,
  is_late: Bool = false,
}

data Operator {
  choice: Choice? = none,
  history: List<Message> = [],  // all that it has made up, any of which it may send again
  first_echoes: List<(Message, List<u8>)> = [],  // for those that would be retransmissions
  aside: List<u8>? = none,  // its latest request, if that had no controls
}

data World {
  rig: Rig,
  hoists: List<Hoist> = [Hoist { speed: 10 }, Hoist { speed: 1 }],
  operators: List<Operator> = [Operator {}, Operator {}],
  timeout_seconds: Int = 2,
  debrief: List<Text> = [],
  alarms_on: Set<Text> = Set(),
}

table Verb       | code: u8 | word: Str {
  select         | 3        | "select"
  operate        | 4        | "operate"
  direct_operate | 5        | "direct"
}

table status_name(status: u8) -> Str {
  0    => "SUCCESS"
  1    => "TIMEOUT"
  2    => "NO_SELECT"
  4    => "NOT_SUPPORTED"
  6    => "HARDWARE_ERROR"
  7    => "LOCAL"
  12   => "OUT_OF_RANGE"
  else => panic("there's no such status")
}

fn Command.wording(self) -> Text {
  order = match @form {
    :set_16(:too_far) | :set_32(:too_far) => return "invalid"
    :set_16(:near) | :set_32(:near) => "to 1.5%"
    :set_16(:far) | :set_32(:far) => "to 90.0%"
    :set_16(:open) | :set_32(:open) | :press(:open) => "to 100.0%"
    :set_16(:closed) | :set_32(:closed) | :press(:close) => "to 0.0%"
    :press(:stop) => "stop"
  }

  if @number is :missing { "invalid" } else { "gate {Int(@number) + 1} {order}" }
}

fn World.note(edit self, what: Str) { @debrief.push("{@rig.elapsed.seconds()}.0 {what}") }

fn World.note_alarms(edit self) {
  for index, hoist in copy @hoists {
    faults = [Fault.power, :local, :sensor].map(it => (it.name, hoist.faults.has(it)))
    for (kind, is_on) in [("stalled", hoist.has_stalled)] + faults {
      alarm = "alarm gate {index + 1} {kind}"
      if is_on and @alarms_on.add(alarm) { @note("{alarm} on") }
      if not is_on and @alarms_on.swap_remove(alarm) { @note("{alarm} off") }
    }
  }
}

// Puts a command's status in the debrief, and returns it.
fn World.answer(edit self, who: Who, verb: Verb, command: Command, status: u8) -> u8 {
  if verb is not :select or status != 0 {
    @note("master {Int(who) + 1} {verb.word} {command.wording()} {status_name(status)}")
  }

  status
}

fn World.status(self, command: Command) -> u8 {
  hoist = @hoists.get(Int(command.number)) else return 4
  if command.form is :set_16(:too_far) | :set_32(:too_far) { return 12 }
  if hoist.faults.has(:local) { 7 } else if hoist.faults.has(:power) { 6 } else { 0 }
}

fn World.obey(edit self, command: Command) -> u8 {
  if @status(command) != 0 { return @status(command) }
  edit hoist = @hoists[Int(command.number)]
  hoist.target = match command.form {
    :press(:open) => 10_000
    :press(:close) => 0
    :press(:stop) => hoist.position
    :set_16(value) | :set_32(value) => value.tenths * 10
  }

  hoist.stall_if_jammed()
  0
}

// Takes a request that isn't a retransmission, and returns its echo.
fn World.decide(edit self, who: Who, message: Message) -> List<u8> {
  Message { verb, sequence, commands } = message
  chosen = @operators[Int(who)].choice.take()
  if verb is :operate
      and chosen is some(choice)
      and choice.commands == commands
      and (choice.sequence + 1) % 16 == sequence {
    is_late = choice.is_late
    return encode(commands, it => @answer(who, verb, it, if is_late { 1 } else { @obey(it) }))
  }

  // Only the operate that matches it leaves a select to be sent again.
  @operators[Int(who)].first_echoes = []
  match verb {
    :select => {
      if commands.all(it => @status(it) == 0) {
        @operators[Int(who)].choice = Choice { commands, sequence }
      }

      encode(commands, it => @answer(who, verb, it, @status(it)))
    }
    :operate => encode(commands, it => @answer(who, verb, it, 2))
    :direct_operate => encode(commands, it => @answer(who, verb, it, 4))
  }
}

fn World.send(edit self, who: Who, message: Message) {
  @operators[Int(who)].aside = none
  if not @operators[Int(who)].first_echoes.any(it => it.0 == message) {
    decided = @decide(who, message)
    @note_alarms()
    @operators[Int(who)].first_echoes.push((message, decided))
  }

  echo = @operators[Int(who)].first_echoes.first_where(it => it.0 == message)?.1
  control = u8(0xc0 + message.sequence)
  response = @rig.send(who, [control, message.verb.code] + encode(message.commands, _ => 0))
  expect response[..2] == [control, 0x81] and echo == copy response[4..]
}

// `advance` is how far the sequence number moves on, which is 1 for a master that behaves.
fn World.ask(edit self, who: Who, verb: Verb, commands: [Command], advance: Int = 1) {
  sequence = (@rig.sequences[Int(who)] + advance) % 16
  @rig.sequences[Int(who)] = sequence
  message = Message { verb, sequence, commands }
  @operators[Int(who)].history.push(message)
  @send(who, message)
}

fn World.resend(edit self, who: Who, age: Age) {
  history = @operators[Int(who)].history
  @send(who, history.get(history.size - 1 - age) else return)
}

// Once a choice is late, it stays so.
fn World.age_choices(edit self, seconds: Int) {
  for edit operator in @operators {
    edit choice = operator.choice else continue
    choice.seconds_waited += seconds
    if choice.seconds_waited >= @timeout_seconds { choice.is_late = true }
  }
}

fn World.set_timeout(edit self, seconds: Patience) {
  @rig.set_timeout(Seconds(seconds))
  @note("instructor timeout {seconds}.0")
  @timeout_seconds = seconds
  @age_choices(0)
}

fn World.wait_a_second(edit self) {
  @rig.elapsed += 1s
  @age_choices(1)
  for _ in 0..10 {
    @rig.station.step(Moment.epoch())
    for edit hoist in @hoists {
      hoist.position += (hoist.target - hoist.position).clamp(-hoist.speed, hoist.speed)
    }
  }
}

fn World.toggle(edit self, index: Size, fault: Fault) {
  verb = if @hoists[index].faults.has(fault) { "repair" } else { "fault" }
  @note("instructor {verb} {index + 1} {fault.name}")
  edit hoist = @hoists[index]
  if hoist.faults.add(fault) {
    @rig.station.follow(:fault(index + 1, fault), Moment.epoch())
    if fault is :power | :local { hoist.target = hoist.position }
    hoist.stall_if_jammed()
  } else {
    @rig.station.follow(:repair(index + 1, fault), Moment.epoch())
    hoist.faults.swap_remove(fault)
    if fault is :jam { hoist.has_stalled = false }
  }

  @note_alarms()
}

// ## The test

type Advance = Int where 0 <= it <= 2
type Age = Int where 0 <= it <= 3  // A master's latest message has age 0.
type Ages = List<Age> where 1 <= it.size <= 4
type Patience = Int where 1 <= it <= 4  // a select timeout, in seconds
type HoistIndex = Int where 0 <= it <= 1

// A poll, a write, a function that's left out, and one that's never answered.
table Aside   | request: Str {
  poll        | "01 3c 01 06"
  write       | "02 50 01 00 07 07 00"
  unsupported | "0d"
  unanswered  | "06"
}

type Action =
  | ask(Verb, Commands, Advance)
  | both(Commands)
  | both_after(Commands, seconds: Advance, advance: Advance)
  | mismatch(Commands, Commands)
  | operate_choice_of(Who)
  | repeat
  | resend(Ages)
  | retry_after_stop(Commands)
  | aside(Aside)
  | confirm
  | reconnect
  | wait
  | timeout(Patience)
  | toggle(HoistIndex, Fault)

fn World.act(edit self, who: Who, action: Action) {
  match action {
    :ask(verb, commands, advance) => @ask(who, verb, commands, advance)
    :both(commands) => for verb in [Verb.select, :operate] { @ask(who, verb, commands) }
    :both_after(commands, seconds, advance) => {
      @ask(who, :select, commands)
      for _ in 0..seconds { @wait_a_second() }

      @ask(who, :operate, commands, advance)
    }
    :mismatch(selected, operated) => {
      @ask(who, :select, selected)
      @ask(who, :operate, operated)
    }
    :operate_choice_of(owner) => if @operators[Int(owner)].choice is some(choice) {
      @ask(who, :operate, choice.commands)
    }
    :repeat => match @operators[Int(who)].aside {
      some(request) => _ = @rig.send(who, request)
      none => @resend(who, 0)
    }
    :resend(ages) => for age in ages { @resend(who, age) }
    :retry_after_stop(commands) => {
      @act(who, :both(commands))
      stops = commands.map(it => Command { ..it, form: :press(:stop) })
      @act(if who is :first { :second } else { :first }, :both(stops))
      @act(who, :resend([1, 0]))
    }
    :aside(aside) => {
      request = @rig.new_request(who, aside.request)
      _ = @rig.send(who, request)
      @operators[Int(who)] = Operator { history: @operators[Int(who)].history, aside: request }
    }
    :confirm => _ = @rig.send(who, [u8(0xc0 + @rig.sequences[Int(who)]), 0])
    :reconnect => {
      @rig.reconnect(who)
      @operators[Int(who)].choice = none
      @operators[Int(who)].first_echoes.retain(it => it.0.verb is not :select)
    }
    :wait => @wait_a_second()
    :timeout(seconds) => @set_timeout(seconds)
    :toggle(index, fault) => @toggle(index, fault)
  }

  // A gate counts 600 units to a hundredth of a percent.
  expect @rig.station.plant.gates.map(it => (Int(it.position), Int(it.target), it.has_stalled))
    == @hoists.map(it => (it.position * 600, it.target * 600, it.has_stalled))
  lines = @rig.station.debrief.report().lines().map(line => "{line}")
  expect lines[..lines.size - 1] == @debrief
}

test "every status and every gate agrees with the model" (steps: List<(Who, Action)>) {
  var world = World { rig: Rig() }
  for (who, action) in steps { world.act(who, action) }
}

type Target = low | high
type Step = select(Target) | operate(Target) | both(Target) | poll | repeat | reconnect | wait

fn Target.commands(self) -> Commands {
  value: Value = if self is :low { :near } else { :far }
  [Command { number: :one, form: :set_16(value), is_wide: false }]
}

table action_for(step: Step) -> Action {
  :select(target)  => :ask(:select, target.commands(), 1)
  :operate(target) => :ask(:operate, target.commands(), 1)
  :both(target)    => :both(target.commands())
  :poll            => :aside(:poll)
  :repeat          => :repeat
  :reconnect       => :reconnect
  :wait            => :wait
}

// With only two commands, selects and operates that were drawn apart often match, even across
// masters.
test "a gate obeys exactly the operates that match a live selection" (steps: List<(Who, Step)>) {
  var world = World { rig: Rig() }
  for (who, step) in steps { world.act(who, action_for(step)) }
}

fn any_sequel() -> Action {
  each(:resend([0]), :resend([1]), :confirm, :aside(:unanswered), :reconnect)
}

test "whatever a command's operate got, each way of sending it again agrees with the model" {
  open = [Command { number: :one, form: :press(:open), is_wide: false }]
  stop = [Command { number: :one, form: :press(:stop), is_wide: false }]

  // The operate succeeds, is late, is refused or doesn't match. Then the gate is free, and stopped.
  (seconds, toggles, advance) = each((0, 0, 1), (2, 0, 1), (0, 1, 1), (0, 0, 2))
  var world = World { rig: Rig() }
  world.ask(:first, :select, open)
  for _ in 0..seconds { world.wait_a_second() }

  for _ in 0..toggles { world.toggle(0, :local) }

  world.ask(:first, :operate, open, advance)
  for _ in 0..toggles { world.toggle(0, :local) }

  world.act(:second, :both(stop))
  for _ in 0..3 { world.act(:first, any_sequel()) }

  world.act(:first, :resend([1, 0]))
}

test "of all pairs of sequence numbers, an operate only works with the one after its select's" {
  commands = [Command { number: :two, form: :press(:open), is_wide: false }]
  var world = World { rig: Rig() }
  world.ask(:first, :select, commands, each(0..16))
  advance = each(0..16)
  world.ask(:first, :operate, commands, advance)
  expect world.rig.station.plant.gates.map(it => it.is_at_rest()) == [true, advance != 1]
}

test "however waits and timeouts come between a select and its operate, they agree with the model" {
  var world = World { rig: Rig() }
  world.ask(:first, :select, [Command { number: :one, form: :press(:open), is_wide: false }])
  world.wait_a_second()
  world.ask(:second, :select, [Command { number: :two, form: :press(:open), is_wide: false }])
  for _ in 0..4 {
    world.act(:first, each(:wait, :repeat, :timeout(1), :timeout(3)))
  }

  for who in Who.all { world.act(who, :operate_choice_of(who)) }

  // A later timeout doesn't change what a retransmission gets.
  world.set_timeout(each(1, 4))
  for who in Who.all { world.act(who, :resend([1, 0])) }
}

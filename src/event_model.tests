// Compares polls of mixed classes and kinds with a plain model, so that events are confirmed from
// the middle of a queue. It was written from README.md and NOTES.md, and works on fragments' bytes.
import ./hex
import ./requests
import ./rig { Rig, Who }

// ## Events and polls

// Gate 2 loses its power, gate 1 begins to open, or the river rises. The next change undoes that.
table Source | class: Int | group: u8 | index: u8 {
  power      | 1          | 2         | 15
  motion     | 2          | 2         | 2
  inflow     | 3          | 32        | 1
}

// No two have the same time.
data Happening { source: Source, is_on: Bool, time: Int }

table Topic       | group: u8 | variation: u8 | size: Int {
  class_1         | 60        | 2             | 0
  class_2         | 60        | 3             | 0
  class_3         | 60        | 4             | 0
  binary          | 2         | 1             | 3
  timed_binary    | 2         | 2             | 9
  analog_16       | 32        | 2             | 5
  timed_analog_32 | 32        | 3             | 13
}

type Limit = u8 where it <= 3
data Ask { topic: Topic, limit: Limit? = none }
type Asks = List<Ask> where 1 <= it.size <= 3

fn Ask.header(self) -> List<u8> {
  if @limit is some(limit) {
    [@topic.group, @topic.variation, 7, limit]
  } else {
    [@topic.group, @topic.variation, 6]
  }
}

// Returns the form that an event takes in a poll for this topic, if it's part of that.
fn Topic.form_of(self, source: Source) -> Topic? {
  if @group != 60 {
    return if @group == source.group { self } else { none }
  }

  if Int(@variation) != source.class + 1 { return none }
  if source is :inflow { :timed_analog_32 } else { :timed_binary }
}

fn Happening.object(self, form: Topic) -> List<u8> {
  reading: List<u8> = if @source is :inflow {
    [0x01, if @is_on { 100 } else { 0 }, 0, 0, 0]
  } else {
    [if @is_on { 0x81 } else { 0x01 }]
  }

  copy concat([[@source.index, 0], reading, u64(@time).le_bytes()])[..form.size]
}

fn objects_in(response: [u8]) -> List<(Topic, List<u8>)> {
  var objects = List<(Topic, List<u8>)>(), at = 4
  while at < response.size {
    form = Topic.all.first_where(it => response[at..at + 3] == [it.group, it.variation, 0x28])
      else panic("that isn't a header for events")
    count = response.le16(at + 3) else panic("cut short")
    expect count > 0 and objects.last()?.0 != form  // Neighbors of one form share a header.
    at += 5
    for _ in 0..count {
      objects.push((form, response[at..at + form.size]))
      at += form.size
    }
  }

  objects
}

// ## The model of one master

data Poll { asks: List<Ask>, bytes: List<u8> }

data Fragment { bytes: List<u8>, events: List<Happening>, losses: Int }

data Reader {
  who: Who,
  capacity: Int,  // for each class
  owed: List<Happening> = [],
  to_come: List<(Happening, Topic)> = [],  // the rest of the latest poll's answer
  poll: Poll? = none,                      // the latest request, if that was a poll
  unconfirmed: Fragment? = none,
  losses: Int = 0,
  losses_heard: Int = 0,
}

fn Reader.has_room(self, class: Int) -> Bool {
  @owed.count(it => it.source.class == class) < @capacity
}

fn Reader.check_indications(self, response: [u8]) {
  carried = Set.of((@unconfirmed?.events else []).map(it => it.time))
  for class in 1..=3 {
    has_more = @owed.any(it => it.source.class == class and not carried.has(it.time))
    expect ((response[2] >> class) % 2 == 1) == has_more
  }

  expect response[3] == if @losses > @losses_heard { 0x08 } else { 0 }
}

fn Reader.receive(edit self, response: [u8]) {
  objects = objects_in(response)
  due = copy @to_come.first_items(objects.size)
  expect response.size <= 2048 and objects == due.map(((event, form)) => (form, event.object(form)))
  @to_come.remove_range(0, due.size)

  needs_confirm = not due.is_empty() or @losses > @losses_heard
  expect ((response[0] & 0x40) != 0) == @to_come.is_empty()
  expect ((response[0] & 0x20) != 0) == needs_confirm
  if needs_confirm {
    @unconfirmed = Fragment { bytes: response, events: due.map(it => it.0), losses: @losses }
  }

  @check_indications(response)
}

fn Reader.start_poll(edit self, edit rig: Rig, asks: [Ask]) {
  bytes = rig.new_request(@who, "01 {hex.text(asks.flat_map(it => it.header()))}")
  @expect_fresh_answer(edit rig, Poll { asks, bytes })
}

fn Reader.expect_fresh_answer(edit self, edit rig: Rig, poll: Poll) {
  var forms = Map<Int, Topic>()
  for ask in poll.asks {
    fitting = @owed
      .filter(it => not forms.has(it.time))
      .filter_map(it => (it.time, try ask.topic.form_of(it.source)))
    count = if ask.limit is some(limit) { Int(limit) } else { fitting.size }
    for (time, form) in fitting.first_items(count) { forms[time] = form }
  }

  @to_come = @owed.filter_map(it => (it, try forms.get(it.time)))
  @unconfirmed = none
  @poll = poll
  @receive(rig.send(@who, poll.bytes))
}

// The master may confirm either copy of a first fragment, so that's the same while it's waiting.
fn Reader.repeat_poll(edit self, edit rig: Rig) {
  poll = @poll else return
  if @unconfirmed is some(fragment) and (fragment.bytes[0] & 0x80) != 0 {
    again = rig.send(@who, poll.bytes)
    expect again[0] == fragment.bytes[0] and again[4..] == fragment.bytes[4..]
    @check_indications(again)
  } else {
    @expect_fresh_answer(edit rig, poll)
  }
}

// With a `slip`, the sequence number is that much too high.
fn Reader.confirm(edit self, edit rig: Rig, slip: u8 = 0) {
  latest = if @unconfirmed is some(fragment) {
    fragment.bytes[0] % 16
  } else {
    u8(rig.sequences[Int(@who)])
  }

  next = rig.send(@who, [0xc0 + (latest + slip) % 16, 0])
  if slip == 0 and @unconfirmed.take() is some(fragment) {
    @owed.retain(it => not fragment.events.has(it))
    if [1, 2, 3].all(class => @has_room(class)) { @losses_heard = fragment.losses }
    if not @to_come.is_empty() {
      expect next[0] % 16 == (latest + 1) % 16 and (next[0] & 0x80) == 0
      return @receive(next)
    }
  }

  expect next == []
}

// A new connection wasn't sent the fragment that was waiting, so it can't confirm it.
fn Reader.reconnect(edit self, edit rig: Rig, tries_to_confirm: Bool) {
  rig.reconnect(@who)
  if @unconfirmed.take() is some(fragment) and tries_to_confirm {
    expect rig.send(@who, [0xc0 + fragment.bytes[0] % 16, 0]) == []
  }
}

// Sends a request that isn't a poll, which ends any answer that's under way.
fn Reader.command(edit self, edit rig: Rig, request: Str) {
  @poll = none
  @unconfirmed = none
  @check_indications(rig.send(@who, rig.new_request(@who, request)))
}

// ## The tests

data World { rig: Rig, readers: List<Reader>, are_on: [Bool; 3] = [false; 3], time: Int = 0 }

fn World.change(edit self, who: Who, source: Source) {
  is_on = not @are_on[Int(source)]
  @are_on[Int(source)] = is_on
  @time += 1
  @rig.time = Moment.from_ms(@time)
  match source {
    :power =>
      @rig.station.follow(if is_on { :fault(2, :power) } else { :repair(2, :power) }, @rig.time)
    :inflow => @rig.station.follow(:inflow(if is_on { 10.0 } else { 0.0 }), @rig.time)
    :motion => for function in ["03", "04"] {
      control = requests.press(1, if is_on { :open } else { :stop })
      @readers[Int(who)].command(edit @rig, "{function} {control} 00")
    }
  }

  for edit reader in @readers {
    if reader.has_room(source.class) {
      reader.owed.push(Happening { source, is_on, time: @time })
    } else {
      reader.losses += 1
    }
  }
}

// A burst fills more than one fragment, and a run fills one class of a small queue. A burst of
// alarms fills more than a fragment with one class, and two of them overflow a queue of 300.
type Move =
  | change(Source)
  | one_of_each
  | burst
  | burst_of_alarms
  | run(Source)
  | poll(Asks)
  | collect(Asks)
  | repeat
  | confirm
  | confirm_wrongly(is_early: Bool)
  | reconnect(tries_to_confirm: Bool)

const every_class: [Ask] = [
  Ask { topic: :class_3 },
  Ask { topic: :class_1 },
  Ask { topic: :class_2 },
]

fn World.make(edit self, who: Who, move: Move) {
  at = Int(who)
  match move {
    :change(source) => @change(who, source)
    :one_of_each => for source in Source.all { @change(who, source) }
    :burst => for i in 0..160 { @change(who, Source.all[i % 3]) }
    :burst_of_alarms => for _ in 0..240 { @change(who, :power) }
    :run(source) => for _ in 0..5 { @change(who, source) }
    :poll(asks) => @readers[at].start_poll(edit @rig, asks)
    :collect(asks) => {
      @readers[at].start_poll(edit @rig, asks)
      while @readers[at].unconfirmed is not none { @readers[at].confirm(edit @rig) }
    }
    :repeat => @readers[at].repeat_poll(edit @rig)
    :confirm => @readers[at].confirm(edit @rig)
    :confirm_wrongly(is_early) =>
      @readers[at].confirm(edit @rig, slip: if is_early { 1 } else { 15 })
    :reconnect(tries_to_confirm) => @readers[at].reconnect(edit @rig, tries_to_confirm)
  }
}

fn play(capacity: Int, moves: [(Who, Move)]) {
  var world = World { rig: Rig(capacity), readers: Who.all.map(who => Reader { who, capacity }) }
  for (who, move) in moves { world.make(who, move) }

  // In the end, one poll collects all that's owed, and the next finds nothing.
  for who in Who.all {
    world.make(who, :collect(every_class))
    reader = world.readers[Int(who)]
    expect reader.owed == [] and reader.losses_heard == reader.losses
    world.make(who, :poll(every_class))
  }
}

test "each poll gets just the events that it names, and a confirmation removes just those" (
  is_small: Bool,
  moves: List<(Who, Move)>,
) {
  play(if is_small { 5 } else { 100 }, moves)
}

type Step = change | burst | poll | poll_two | repeat | confirm | confirm_wrongly | reconnect

table move_for(step: Step) -> Move {
  :change          => :change(:power)
  :burst           => :burst_of_alarms
  :poll            => :poll([Ask { topic: :class_1 }])
  :poll_two        => :poll([Ask { topic: :class_1, limit: 2 }])
  :repeat          => :repeat
  :confirm         => :confirm
  :confirm_wrongly => :confirm_wrongly(false)
  :reconnect       => :reconnect(true)
}

// With only alarms, every poll has something to do with every event, and answers are often long.
test "each master gets each event once and in order, or hears of its loss" (
  steps: List<(Who, Step)>,
) {
  play(300, steps.map(((who, step)) => (who, move_for(step))))
}

test "events leave the middle of a full queue, while more arrive between an answer's fragments" {
  asks: Asks = [Ask { topic: each(Topic.all) }, Ask { topic: each(Topic.all) }]
  play(100, [
    (:second, :burst),
    (:second, :burst),
    (:first, :poll(asks)),
    (:second, :one_of_each),
    (:first, :repeat),
    (:first, :confirm),
    (:second, :one_of_each),
    (:first, :confirm),
  ])
}

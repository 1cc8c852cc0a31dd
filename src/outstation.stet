// The state that all connections share: the dam, and a session for each master. A change runs on a
// draft, so if it fails or panics, the state stays as it was and the other connections carry on.
import shared_state { SharedState, Table, Visitor }
import tasks
import ./application { Request, Response }
import ./debrief { Debrief, Source }
import ./events { Change }
import ./exercise_clock { ClockCommand, ClockRefusal, ExerciseClock }
import ./instruction { Instruction, Misfit }
import ./link { Address }
import ./plant { Plant }
import ./points
import ./scenario { Action, Cue, Scenario, Timeout }
import ./session { ConnectionId, Session, Superseded }
import ./turn { Turn }
import ./watcher { Watcher }
import ./controls

pub shared port Shared = SharedState<Outstation>

// A change that adds an event may copy every master's queue, and that counts against its
// connection.
pub const change_limits: tasks.Limits = tasks.Limits { cpu: :per_slice(10s), memory: 256 << 20 }

pub type Outstation {
  pub readonly plant: Plant,
  pub readonly sessions: Table<Address, Session>,
  pub readonly clock: ExerciseClock = ExerciseClock(),
  pub readonly debrief: Debrief,
  pub readonly select_timeout_seconds: Timeout,
  // The scenario's masters. A proof knows nothing of what `sessions.keys()` returns.
  masters: Frozen<Set<Address>>,
  watcher: Watcher,
  script: Frozen<List<Cue>>,  // in order of time
  cues_done: Size = 0,
  last_connection: ConnectionId = 0,
}
  claim every method { identical(@masters, old @masters) }
  // Nothing but a master's request sets a gate moving, whatever methods are added later.
  claim every method except [handle] { @plant.coasted_from(old @plant) }
  // Nor does anything else put a control in the debrief, or change a line that's there.
  claim every method except [handle] { @debrief.has_added_no_control(old @debrief) }
  // Time only passes by whole steps, so no pace can skip any of it.
  claim every method except [step, pass_time] { @clock.elapsed == old @clock.elapsed }
  // A select timeout lasts until the next one is set.
  claim every method except [set_select_timeout] {
    @select_timeout_seconds == old @select_timeout_seconds
  }

pub fn Outstation.new(scenario: Scenario, time: Moment) -> Outstation {
  claim every master in scenario.dnp3.masters {
    result.masters.has(master) and result.sessions.has(master)
  }

  claim result.select_timeout_seconds == scenario.dnp3.select_timeout_seconds

  masters = Frozen.of(Set.of(scenario.dnp3.masters))
  var sessions = Table<Address, Session>()
  for master in scenario.dnp3.masters { sessions.put(master, Session(scenario.dnp3)) }

  script = Frozen.of(scenario.script.sorted_by(cue => cue.at_seconds))
  dam = Plant(scenario)
  watcher = Watcher(scenario.dnp3.deadbands, points.read_all(dam))
  var station = Outstation {
    plant: dam,
    sessions,
    debrief: Debrief(dam),
    select_timeout_seconds: scenario.dnp3.select_timeout_seconds,
    masters,
    watcher,
    script,
  }

  station.follow_script(time)
  station
}

fn Outstation.visit_tables(edit self, edit visitor: Visitor) {
  @sessions.visit(edit visitor)
  @debrief.visit_tables(edit visitor)
}

pub fn share(scenario: Scenario) -> SharedState<Outstation> {
  shared_state.new(Outstation(scenario, Clock.now()), Outstation.visit_tables)
}

// Whether this master's session has been given these changes, and is otherwise as it was.
spec fn Outstation.has_told(self, master: Address, changes: [Change], before: Outstation) -> Bool {
  was = before.sessions.get(master) else return true
  @sessions.get(master) is some(session) and session.has_recorded(changes, was)
}

// Whether all that's news in the dam has gone to every master, leaving aside the one that's asking.
spec fn Outstation.has_reported(self, before: Outstation, time: Moment, asking: Address?) -> Bool {
  present = points.read_all(@plant)
  @watcher.has_noted(present, before.watcher) and every master in @masters {
    asking == master or @has_told(master, before.watcher.news(present, time), before)
  }
}

// Whether each master's session has only been given events, however many times that was.
spec fn Outstation.has_only_reported(self, before: Outstation) -> Bool {
  every master in @masters {
    if before.sessions.get(master) is some(was) {
      @sessions.get(master) is some(session) and session.has_only_recorded(was)
    }
  }
}

pub fn Outstation.step(edit self, time: Moment) {
  claim @plant.coasted_from(old @plant)

  // `pass_time` reports what time changes, and `follow` reports what each cue does.
  claim never uses Plant.step except [Outstation.pass_time]
  claim @has_only_reported(old self)

  spec is_paused = old @clock.mode is :paused
  claim if is_paused { identical(self, old self) }
  claim if not is_paused and @cues_done == old @cues_done { @has_reported(old self, time, none) }

  // A step is 100 ms of exercise time, and runs the cues that are due.
  claim if not is_paused {
    @clock.elapsed == old @clock.elapsed + 100ms and @has_run_cues_since(old @cues_done)
  }

  // A gate moves at its full speed, and the script only halts it by a fault of its own that's due.
  claim is_paused or every i in 0..@plant.gates.size {
    @plant.gates[i].kept_pace_from((old @plant.gates)[i], @has_cued_halt(i, old @cues_done))
  }

  if @clock.mode is :paused { return }
  @pass_time(time)
  @follow_script(time)
}

pub fn Outstation.set_clock(edit self, command: ClockCommand) fails ClockRefusal {
  // Pacing touches no gate, selection, event or line of the debrief, and passes no time by itself.
  claim identical(self, Outstation { ..old self, clock: @clock })
  claim @clock.elapsed == old @clock.elapsed
  claim if fails { identical(self, old self) }

  @clock.obey(command)
}

// For claims, which check `Seconds.duration` and so mustn't call it.
spec fn length_of(timeout: Timeout) -> Duration { 1s / 10 * timeout.units }

spec fn Outstation.has_retimed(
  self,
  master: Address,
  timeout: Duration,
  now: MonotonicTime,
  before: Outstation,
) -> Bool {
  was = before.sessions.get(master) else return true
  @sessions.get(master) is some(session) and session.has_retimed(timeout, now, was)
}

pub fn Outstation.set_select_timeout(edit self, seconds: Timeout, now: MonotonicTime) {
  // It touches no gate, and each selection that's waiting gets the new time.
  claim identical(self, Outstation {
    ..old self,
    select_timeout_seconds: seconds,
    sessions: @sessions,
    debrief: @debrief,
  })

  claim every master in @masters { @has_retimed(master, length_of(seconds), now, old self) }

  // Nobody gains or loses an event, and no operate that would be refused now can work later.
  claim every master in @masters {
    if old @sessions.get(master) is some(was) and @sessions.get(master) is some(session) {
      identical(session.queue, was.queue) and every request: Request {
        every later: MonotonicTime {
          if later >= now and session.has_selected(request, later) {
            was.has_selected(request, now)
          }
        }
      }
    }
  }

  @select_timeout_seconds = seconds
  timeout = @select_timeout_seconds.duration()
  for master in @masters {
    invariant every other in @masters {
      if _rest.has(other) {
        identical(@sessions.get(other), old @sessions.get(other))
      } else {
        @has_retimed(other, timeout, now, old self)
      }
    }

    @sessions.at_to_edit(master).retime_selection(timeout, now)
  }

  @debrief.add(@clock.elapsed, :timeout(seconds))
}

fn Outstation.pass_time(edit self, time: Moment) {
  claim @has_reported(old self, time, none)

  @debrief.count_step(@plant)
  @plant.step()
  @clock.step()
  @record_changes(time)
}

pub fn Outstation.follow(edit self, action: Instruction, time: Moment, source: Source = :instructor)
    fails Misfit {
  claim @plant.coasted_from(old @plant)
  claim if succeeds { @has_reported(old self, time, none) } else { identical(self, old self) }
  claim every i in 0..@plant.gates.size {
    @plant.gates[i].stood_from((old @plant.gates)[i], succeeds and action.halts(i))
  }

  @plant.follow(action)
  @debrief.add(@clock.elapsed, :instruction(source, action))
  @record_changes(time)
}

// Call this after anything that changes the plant.
fn Outstation.record_changes(edit self, time: Moment) {
  claim points.read_all(@plant) returns _
  claim @has_reported(old self, time, none) and identical(@plant, old @plant)

  @debrief.note_level(@clock.elapsed, @plant.level)
  changes = @watcher.scan(points.read_all(@plant), time)
  if changes.is_empty() { return }

  @debrief.add_alarms(@clock.elapsed, changes.map(change => change.point))
  for master in @masters {
    invariant every other in @masters {
      if _rest.has(other) {
        identical(@sessions.get(other), old @sessions.get(other))
      } else {
        @has_told(other, changes, old self)
      }
    }

    @sessions.at_to_edit(master).record(changes)
  }
}

// Whether the cues from `first` on have been run, up to the first one that isn't due.
spec fn Outstation.has_run_cues_since(self, first: Int) -> Bool {
  first <= @cues_done
    and not @is_cue_due(@cues_done)
    and every at in first..@cues_done { @is_cue_due(at) }
}

spec fn Outstation.is_cue_due(self, at: Int) -> Bool {
  @script.get(at) is some(cue) and cue.time() <= @clock.elapsed
}

// Whether one of those cues halts this gate.
spec fn Outstation.has_cued_halt(self, index: Int, first: Int) -> Bool {
  any at in first..@cues_done {
    @script.get(at) is some(cue) and cue.action is :instruct(given) and given.halts(index)
  }
}

fn Outstation.follow_script(edit self, time: Moment) {
  claim @has_only_reported(old self)
  claim if @cues_done == old @cues_done { identical(self, old self) }
  claim @plant.coasted_from(old @plant) and @has_run_cues_since(old @cues_done)
  claim every i in 0..@plant.gates.size {
    @plant.gates[i].stood_from((old @plant.gates)[i], @has_cued_halt(i, old @cues_done))
  }

  while @script.get(@cues_done) is some(cue) and cue.time() <= @clock.elapsed {
    @follow_cue(cue.action, time) catch _ { panic("the script was checked as it was read") }
    @cues_done += 1
  }
}

fn Outstation.follow_cue(edit self, action: Action, time: Moment) {
  match action {
    :instruct(given) => @follow(given, time, :script)
    :pause => @set_clock(:pause)
    :speed(speed) => @set_clock(:speed(speed))
  }
}

pub fn Outstation.connect(edit self) -> ConnectionId {
  // No two connections have the same number, and making one disturbs nobody.
  claim result > old @last_connection
  claim identical(self, Outstation { ..old self, last_connection: result })

  @last_connection += 1
  @last_connection
}

// Selections expire by `now`, so that setting the machine's clock can't revive one, and events are
// stamped with `time`.
pub fn Outstation.handle(
  edit self,
  master: Address,
  connection: ConnectionId,
  request: Request,
  now: MonotonicTime,
  time: Moment,
) -> Response? fails Superseded {
  require @masters.has(master), @sessions.has(master)

  spec before = (old @sessions).at(master)
  spec dam_before = old @plant

  // Only a request on an abandoned connection is refused, and it changes nothing.
  claim fails == before.has_abandoned(connection)
  claim if fails {
    identical(@sessions.at(master), before) and identical(@plant, dam_before)
  }

  // Any other keeps the rules for selections, retransmissions, confirmations and overflow.
  claim if succeeds {
    after = @sessions.at(master)
    this = Turn {
      connection,
      request,
      now,
      timeout: length_of(old @select_timeout_seconds),
      response: result,
      before,
      after,
      dam_before,
      dam_after: @plant,
    }

    if this.changed_the_dam() {
      this.keeps_the_rules((old @watcher).news(points.read_all(@plant), time))
    } else {
      this.keeps_the_rules([])
    }
  }

  // What an operate changes is reported to the other masters. Nothing else touches their sessions.
  claim if identical(@plant, dam_before) {
    identical(@watcher, old @watcher) and every other: Address {
      other == master or identical(@sessions.get(other), old @sessions.get(other))
    }
  } else {
    @has_reported(old self, time, master)
  }

  // An operate that's carried out has a line for each of its controls, and no more if it's resent.
  claim @debrief.continues(old @debrief)
  claim if before.connection == connection and before.has_selected(request, now) {
    listed = controls.listed_in(request.objects, dam_before.gates.size)
    @debrief.has_added_operate(@clock.elapsed, master, listed, old @debrief)
  }

  claim if request.function is :operate and before.kept_reply_to(request) is not none {
    identical(@debrief, old @debrief)
  }

  gates = copy @plant.gates
  timeout = @select_timeout_seconds.duration()
  outcome = @sessions.at_to_edit(master).take_turn(connection, request, edit @plant, now, timeout)
  response = outcome.response
  if not outcome.is_retransmission and response is some(sent) {
    @debrief.add_controls(@clock.elapsed, master, request, sent.reply, gates.size)
  }

  if @plant.gates == gates { return response }

  // The rules hold of the turn so far, and recording its changes doesn't break them.
  spec after = @sessions.at(master)
  spec answered = Turn {
    connection,
    request,
    now,
    timeout,
    response,
    before,
    after,
    dam_before,
    dam_after: @plant,
  }

  @record_changes(time)
  spec news = (old @watcher).news(points.read_all(@plant), time)
  proof turn.recording_keeps_the_rules(answered, news, @sessions.at(master))
  response
}

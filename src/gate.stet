// One spillway gate and its hoist. Other modules can't write its fields.
must not panic

// The simulation moves in steps of this length.
pub const step_time = 100ms

// A position is counted in the distance that a gate covers in one step at 0.01% a minute, so every
// speed is a whole number of units for each step, and nothing is rounded.
pub const fully_open = 100 * 100 * (1m / step_time)
const units_per_tenth = fully_open / 1000

pub type Position = Int where 0 <= it <= fully_open
pub type Opening = Int where 0 <= it <= 1000  // in tenths of a percent
pub type PercentPerMinute = Decimal(2)
pub type HoistSpeed = PercentPerMinute where it > 0, "must be more than 0"

pub fn percent(opening: Opening) -> Text { "{opening / 10}.{opening % 10}%" }

pub type Order = move_to(Opening) | stop

pub type Fault =
  | jam     // Orders are accepted, and then the hoist stalls.
  | power   // The hoist has no power.
  | local   // Someone at the gate has switched it to local control.
  | sensor  // The opening's reading is stuck, though the gate still moves.

pub type Refusal = in_local | no_power

pub type Gate {
  pub readonly speed: HoistSpeed,
  pub readonly position: Position,
  pub readonly target: Position,
  pub readonly is_jammed: Bool = false,
  pub readonly has_stalled: Bool = false,
  pub readonly has_power: Bool = true,
  pub readonly is_local: Bool = false,
  pub readonly stuck_reading: Opening? = none,
}
  // A gate that can't move has no order left, so no repair can set it moving.
  claim if @is_jammed or @is_local or not @has_power { @position == @target }

pub fn Gate.new(speed: HoistSpeed, opening: Opening) -> Gate {
  claim result.is_at_rest() and result.opening() == opening

  Gate { speed, position: opening * units_per_tenth, target: opening * units_per_tenth }
}

pub fn Gate.opening(self) -> Opening { @position / units_per_tenth }

pub fn Gate.target_opening(self) -> Opening { @target / units_per_tenth }

pub fn Gate.percent_open(self) -> F64 { F64(@position) * 100.0 / F64(fully_open) }

pub fn Gate.is_at_rest(self) -> Bool { @position == @target }

pub fn Gate.has_fault(self, fault: Fault) -> Bool {
  match fault {
    :jam => @is_jammed
    :power => not @has_power
    :local => @is_local
    :sensor => @stuck_reading is not none
  }
}

pub fn Gate.refusal(self) -> Refusal? {
  if @is_local { :in_local } else if not @has_power { :no_power } else { none }
}

// Where this gate is headed once it has been given an order, which it may refuse or stall on.
pub spec fn Gate.target_after(self, order: Order) -> Int {
  if @is_jammed or @is_local or not @has_power { return @target }
  match order {
    :move_to(opening) => opening * fully_open / 1000
    :stop => @position
  }
}

// Whether this gate would take an order to go somewhere else, and find itself jammed.
pub spec fn Gate.stalls_on(self, order: Order) -> Bool {
  @is_jammed
    and @has_power
    and not @is_local
    and order is :move_to(opening)
    and opening * fully_open != @position * 1000
}

// Whether this gate has that target, and is otherwise as it was, apart from a new stall.
pub spec fn Gate.was_sent_to(self, target: Int, stalls: Bool, before: Gate) -> Bool {
  @target == target
    and (@speed, @position, @stuck_reading) == (before.speed, before.position, before.stuck_reading)
    and (@is_jammed, @has_stalled) == (before.is_jammed, before.has_stalled or stalls)
    and (@has_power, @is_local) == (before.has_power, before.is_local)
}

pub fn Gate.obey(edit self, order: Order) fails Refusal {
  claim @was_sent_to((old self).target_after(order), (old self).stalls_on(order), old self)
  claim fails == (old @is_local or not old @has_power)
  claim @position == old @position
  claim if succeeds and not @is_jammed {
    match order {
      :move_to(opening) => @target * 1000 == opening * fully_open
      :stop => @target == @position
    }
  }

  if @refusal() is some(reason) { fail reason }
  target = match order {
    :move_to(opening) => opening * units_per_tenth
    :stop => @position
  }

  if @is_jammed and target != @position { @has_stalled = true } else { @target = target }
}

// Begins or ends a fault.
pub fn Gate.set_fault(edit self, fault: Fault, is_present: Bool) {
  claim @coasted_from(old self)
  claim @stood_from(old self, is_present and fault is :jam | :power | :local)

  // A gate never stops short without an alarm to say why.
  claim if @target != old @target { @has_stalled or @is_local or not @has_power }

  match fault {
    :jam => {
      @is_jammed = is_present
      @has_stalled = is_present and (@has_stalled or @position != @target)
    }
    :power => @has_power = not is_present
    :local => @is_local = is_present
    :sensor => @stuck_reading = if is_present { @stuck_reading else @opening() } else { none }
  }

  // The order is forgotten, so that the gate doesn't surprise anyone by moving after a repair.
  if @is_jammed or @is_local or not @has_power { @target = @position }
}

// Whether this gate has only gone on toward the target that it had before, or stopped on the way.
// So if it was at rest, it's still there.
pub spec fn Gate.coasted_from(self, before: Gate) -> Bool {
  min(before.position, before.target) <= @position <= max(before.position, before.target)
    and (@target == before.target or @target == @position)
}

// Whether this gate is where it was, with the same speed, and has kept its order unless it's
// halted.
pub spec fn Gate.stood_from(self, before: Gate, is_halted: Bool) -> Bool {
  (@speed, @position) == (before.speed, before.position)
    and @target == if is_halted { @position } else { before.target }
}

// Whether this gate has taken one step at its full speed, or has arrived. It keeps its order,
// unless it's halted at the end of the step.
pub spec fn Gate.kept_pace_from(self, before: Gate, is_halted: Bool) -> Bool {
  if @speed != before.speed { return false }
  remaining = (before.target - before.position).abs()
  @target == (if is_halted { @position } else { before.target })
    and (@position - before.position).abs() == min(before.speed.units, remaining)
}

pub fn Gate.step(edit self) {
  claim @coasted_from(old self) and @kept_pace_from(old self, false)

  distance = min(@speed.units, (@target - @position).abs())
  if @target > @position { @position += distance } else { @position -= distance }
}

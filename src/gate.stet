// One spillway gate and its hoist. Other modules can't write its fields.
must not panic

// The simulation moves in steps of this length.
pub const step_time = 100ms

// A position is counted in the distance that a gate covers in one step at 0.01% a minute, so every
// speed is a whole number of units for each step, and nothing is rounded.
pub const fully_open = 100 * 100 * (1m / step_time)
const units_per_tenth = fully_open / 1000

pub type Position = Int where 0 <= it <= fully_open
pub type Opening = Int where 0 <= it <= 1000  // in tenths of a percent
pub type PercentPerMinute = Decimal(2)
pub type Speed = PercentPerMinute where it > 0, "must be more than 0"

pub type Order = move_to(Opening) | stop

pub type Gate {
  pub readonly speed: Speed,
  pub readonly position: Position,
  pub readonly target: Position,
}

pub fn Gate.new(speed: Speed, opening: Opening) -> Gate {
  claim result.is_at_rest() and result.opening() == opening

  Gate { speed, position: opening * units_per_tenth, target: opening * units_per_tenth }
}

pub fn Gate.opening(self) -> Opening { @position / units_per_tenth }

pub fn Gate.target_opening(self) -> Opening { @target / units_per_tenth }

pub fn Gate.percent_open(self) -> F64 { F64(@position) * 100.0 / F64(fully_open) }

pub fn Gate.is_at_rest(self) -> Bool { @position == @target }

pub fn Gate.obey(edit self, order: Order) {
  claim @position == old @position
  claim match order {
    :move_to(opening) => @target * 1000 == opening * fully_open
    :stop => @target == @position
  }

  @target = match order {
    :move_to(opening) => opening * units_per_tenth
    :stop => @position
  }
}

pub fn Gate.step(edit self) {
  // A gate never moves away from its target or past it, so one that's at rest stays there.
  claim min(old @position, old @target) <= @position <= max(old @position, old @target)
  claim @target == old @target

  // It moves at its full speed until it arrives.
  claim (@position - old @position).abs() == min(@speed.units, (old @target - old @position).abs())

  distance = min(@speed.units, (@target - @position).abs())
  if @target > @position { @position += distance } else { @position -= distance }
}

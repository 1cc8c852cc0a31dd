// A length of time as instructors write and read it, in seconds with one decimal place.

pub type Seconds = Decimal(1)

// The last place of a Seconds. It's only by choice that `gate.step_time` is as long.
const tenth_of_a_second = 100ms

pub fn Seconds.duration(self) -> Duration { tenth_of_a_second * @units }

// Rounds toward zero.
pub fn in_seconds(time: Duration) -> Seconds { Seconds.units(time / tenth_of_a_second) }

// Notices which inputs have changed enough to be worth an event.
import ./events { Change }
import ./points { Point, Role }
import ./scenario { Deadbands }

pub type Watcher { deadbands: Deadbands, last_reported: List<Point> }

pub fn Watcher.new(deadbands: Deadbands, present: [Point]) -> Watcher {
  Watcher { deadbands, last_reported: present }
}

// The rule in NOTES.md for when a point has an event. Only a moving analog input has a deadband.
spec fn is_due(point: Point, reported: Point, deadbands: Deadbands) -> Bool {
  moved = (Int(point.value) - Int(reported.value)).abs()
  is_far_enough = match point.role {
    :output => return false
    :alarm | :status | :steady_opening => true
    :level => moved >= deadbands.level_m.units
    :flow => moved >= deadbands.flow_m3s.units or point.value == 0
    :changing_opening => moved >= deadbands.open_percent.units
  }

  point.is_online != reported.is_online or (moved > 0 and is_far_enough)
}

// A change for each of these points that's due an event, in their order.
pub spec fn Watcher.news(self, present: [Point], time: Moment) -> [Change] {
  point = present.last() else return []
  earlier = @news(present[..present.size - 1], time)
  reported = @last_reported.get(present.size - 1) else return earlier
  class = point.role.class else return earlier
  if is_due(point, reported, @deadbands) {
    earlier + [Change { class, point, time }]
  } else {
    earlier
  }
}

// Whether each point that was due an event, and no other, is now measured from its present value.
pub spec fn Watcher.has_noted(self, present: [Point], before: Watcher) -> Bool {
  @deadbands == before.deadbands
    and @last_reported.size == present.size
    and before.last_reported.size == present.size
    and every i, reported in before.last_reported {
      @last_reported[i]
        == if is_due(present[i], reported, @deadbands) { present[i] } else { reported }
    }
}

pub fn Watcher.scan(edit self, present: [Point], time: Moment) -> List<Change> {
  require present.size == @last_reported.size
  claim result == (old self).news(present, time)
  claim @has_noted(present, old self)

  var changes = List<Change>()
  for at, point in present {
    invariant changes == (old self).news(present[..at], time)

    class = point.role.class else continue
    if @is_news(@last_reported[at], point) {
      changes.push(Change { class, point, time })
      @last_reported[at] = point
    }
  }

  changes
}

fn Watcher.is_news(self, before: Point, now: Point) -> Bool {
  if now.is_online != before.is_online { return true }
  if now.value == before.value { return false }

  // Otherwise a master could go on showing a trickle through a closed gate.
  if now.role is :flow and now.value == 0 { return true }
  (Int(now.value) - before.value).abs() >= @deadband(now.role)
}

fn Watcher.deadband(self, role: Role) -> Int {
  match role {
    :level => @deadbands.level_m.units
    :flow => @deadbands.flow_m3s.units
    :changing_opening => @deadbands.open_percent.units
    :steady_opening | :alarm | :status | :output => 0
  }
}

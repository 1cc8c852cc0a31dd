// Notices which inputs have changed enough to be worth an event.
import ./events { Change }
import ./points { Point, Role }
import ./scenario { Deadbands }

pub type Watcher { deadbands: Deadbands, last_reported: List<Point> }

pub fn Watcher.new(deadbands: Deadbands, present: [Point]) -> Watcher {
  Watcher { deadbands, last_reported: present }
}

pub fn Watcher.scan(edit self, present: [Point], time: Moment) -> List<Change> {
  require present.size == @last_reported.size

  var changes = List<Change>()
  for at, point in present {
    class = point.role.class else continue
    if @is_news(@last_reported[at], point) {
      changes.push(Change { class, point, time })
      @last_reported[at] = point
    }
  }

  changes
}

fn Watcher.is_news(self, before: Point, now: Point) -> Bool {
  if now.is_online != before.is_online { return true }
  if now.value == before.value { return false }

  // Otherwise a master could go on showing a trickle through a closed gate.
  if now.role is :flow and now.value == 0 { return true }
  (Int(now.value) - before.value).abs() >= @deadband(now.role)
}

fn Watcher.deadband(self, role: Role) -> Int {
  match role {
    :level => @deadbands.level_m.units
    :flow => @deadbands.flow_m3s.units
    :changing_opening => @deadbands.open_percent.units
    :steady_opening | :alarm | :status | :output => 0
  }
}

// What the app does for players who aren't there to do it. These functions can look at the durian,
// so none of them returns anything.
import ./lots
import ./ride { Ride }
import ./state { State }

// If the smuggler missed the last stop, the fruit rolls one seat by itself. Were it to stay put,
// the next readings would show that a silent passenger has it.
pub fn shake_durian(edit db: State, code: Str, ride: Ride) {
  var durian = db.uncover_durian(code) else panic("a bus that has left has a durian")
  if durian.trail.size <= ride.stage.leg() {
    durian.slide(copy durian.smuggler_id, lots.draw(durian.seat().neighbors()))
  }

  db.hide_durian(code, durian)
}

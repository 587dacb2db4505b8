// A private aid that does the arithmetic. Whom to believe is still the player's call.
import ../../share/bus { Seat }
import ../../share/clues
import ../../src/rides { RideView }

// The seats that fit. A passenger always believes their own nose, and never their announcements.
pub fn marked_seats(ride: RideView, believed: Set<Text>, leg: Size) -> List<Seat> {
  hearsay = ride.passengers.filter(it => believed.has(it.id)).flat_map(clues.announced_by)
  clues.possible_seats(clues.smelled_by(ride.me, ride.secrets.readings) + hearsay, leg)
}

pub view Notebook(ride: RideView, marked_count: Int, edit believed: Set<Text>) {
  <div class="notebook">
    <p class="caption" class.danger={marked_count == 0} role="status">
      match marked_count {
        0 => "No seat fits. Someone you believe is lying!"
        1 => "1 marked seat fits your nose and those you believe."
        else => "{marked_count} marked seats fit your nose and those you believe."
      }
    </p>
    <div class="row" role="group" aria-label="Whom you believe">
      <strong>"Believe"</strong>
      for other in ride.passengers if other.id != ride.me.id {
        <label>
          <input
            type="checkbox"
            aria-label="Believe {other.name}"
            checked={@believed.has(other.id)}
            on.change={
              if checked { @believed.add(other.id) } else { @believed.swap_remove(other.id) }
            }
          />
          {other.name}
        </label>
      }
    </div>
  </div>
}

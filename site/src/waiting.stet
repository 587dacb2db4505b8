// What a passenger sees between their own turn and everyone else's.
import ../../src/rides { RideView }

pub view Waiting(ride: RideView) {
  live awaited = ride.passengers.filter(it => it.is_awaited(ride.stage)).map(it => it.name)

  <div class="card row">
    <p role="status">"Waiting for " <strong>{@awaited.join(", ")}</strong></p>
  </div>
}

// How the search turned out. This takes the ticket's place once nothing is secret.
import router
import ../../share/bus { Seat }
import ../../src/boarding
import ../../src/rides { RideView }

pub view Verdict(ride: RideView, searched: Seat) {
  durian = ride.secrets.durian else return
  fruit = durian.trail.last() else return
  smuggler = ride.passengers.first_where(it => it.id == durian.smuggler_id) else return
  accusers = ride.passengers.filter(it => it.vote?.suspect_id == smuggler.id).map(it => it.name)

  <section class="ticket verdict">
    <div class="stack">
      <p class="eyebrow">
        if ride.is_win == true { "You win!" } else { "You lose" }
      </p>
      <h2>
        if fruit == searched {
          "{smuggler.name} is caught!"
        } else {
          "{smuggler.name} got away with it!"
        }
      </h2>
      <p>
        if fruit == searched {
          "The conductor searched {searched.label()}, and there was the durian."
        } else {
          "The conductor searched {searched.label()}, but the durian was under {fruit.label()}."
        }
      </p>
      <p>
        if accusers.is_empty() {
          "Nobody named the smuggler."
        } else {
          "Named by {accusers.join(", ")}."
        }
      </p>
      <button
        class="primary"
        on.click={
          code = await Server.boarding.ride_again(ride.code)
          router.push("/rides/{code}")
        }
      >
        if ride.has_open_rematch { "Join the next ride" } else { "Ride again" }
      </button>
    </div>
    <img src="/durian.svg" alt="" class.caught={fruit == searched}/>
  </section>
}

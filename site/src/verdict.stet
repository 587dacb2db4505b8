// How the search turned out. This takes the ticket's place once nothing is secret.
import router
import ../../share/bus { Seat, all_seats }
import ../../share/passenger { name_of, votes_for }
import ../../src/boarding
import ../../src/rides { RideView }
import ./route_sign { describe_leg }

pub view Verdict(ride: RideView, searched: Seat) {
  durian = ride.secrets.durian else return
  fruit = durian.trail.last() else return
  smuggler = ride.passengers.first_where(it => it.id == durian.smuggler_id) else return
  top_count = votes_for(searched, ride.passengers)
  is_tie = all_seats.count(seat => votes_for(seat, ride.passengers) == top_count) > 1
  accusers = ride.passengers
    .filter(it => it.vote?.suspect_id == smuggler.id and it.id != durian.accomplice_id)
    .map(it => it.name)

  <section class="ticket verdict">
    <div class="stack">
      <p class="eyebrow">
        if ride.is_win == true { "You win!" } else { "You lose" }
      </p>
      <h2>
        if fruit == searched {
          "{smuggler.name} is caught!"
        } else {
          "{smuggler.name} got away with it!"
        }
      </h2>
      <p>
        if is_tie { "The vote was tied, so lots were drawn. " }
        if fruit == searched {
          "The conductor searched {searched.label()}, and there was the durian."
        } else {
          "The conductor searched {searched.label()}, but the durian was under {fruit.label()}."
        }
      </p>
      if durian.accomplice_id is some(id) {
        covers = durian.covers.map(it => "{it.seat.label()} at {describe_leg(it.leg)}")
        <p>
          "{name_of(id, ride.passengers)} was the accomplice. "
          if covers.is_empty() {
            "They had no cover."
          } else {
            "Their cover was {covers.join(", then ")}."
          }
        </p>
      }
      <p>
        if accusers.is_empty() {
          "Nobody {if durian.accomplice_id is none { "" } else { "innocent " }}named the smuggler."
        } else {
          "{accusers.join(", ")} knew it all along."
        }
      </p>
      <button
        class="primary"
        on.click={
          code = await Server.boarding.ride_again(ride.code)
          router.push("/rides/{code}")
        }
      >
        if ride.has_open_rematch { "Join the next ride" } else { "Ride again" }
      </button>
    </div>
    <img src="/durian.svg" alt="" class.caught={fruit == searched}/>
  </section>
}

// What only this passenger may know. Friends often play in one room, so it starts face down.
import icons { Icon }
import ../../share/bus { Seat, true_reading }
import ../../share/passenger { name_of }
import ../../src/rides { RideView }
import ./route_sign { describe_leg }
import ./smell { SmellChip }

pub view Ticket(ride: RideView, edit is_peeking: Bool) {
  <section class="ticket stack" aria-label="Your secret ticket">
    <div class="row">
      <h2 class="eyebrow">"For your nose only"</h2>
      if @is_peeking {
        <button class="ghost small end" on.click={@is_peeking = false}>
          <Icon name={icons.eye_off}/>"Hide"
        </button>
      }
    </div>
    if @is_peeking {
      <Role ride={ride}/>
      <Whiff ride={ride}/>
      if ride.secrets.plot is some(plot) { <CoverStory ride={ride} cover={plot.cover}/> }
      if ride.stage.leg() > 0 { <EarlierWhiffs ride={ride}/> }
    } else {
      <div class="row">
        <p>"Make sure that nobody can see your screen."</p>
        <button class="primary end" on.click={@is_peeking = true}>
          <Icon name={icons.eye}/>"Take a peek"
        </button>
      </div>
    }
  </section>
}

view Role(ride: RideView) {
  <p class="role">
    if ride.secrets.durian is some(durian) {
      <strong>"You brought the durian."</strong>
      " It's under {durian.trail[ride.stage.leg()].label()}."
      if durian.trail.get(ride.stage.leg() + 1) is some(next) {
        " It will slide to {next.label()} as the bus leaves."
      }
      " You win if the search at the Depot misses it."
      if ride.secrets.plot is some(plot) {
        " {name_of(plot.accomplice_id, ride.passengers)} is your accomplice."
      }
    } else if ride.secrets.plot is some(plot) {
      <strong>"You're the accomplice."</strong>
      " {name_of(plot.smuggler_id, ride.passengers)} is the smuggler. You both win if the search at the Depot misses the durian."
    } else {
      <strong>"You're an innocent passenger."</strong>
      " You win if the search at the Depot finds the durian."
    }
  </p>
}

view Whiff(ride: RideView) {
  leg = ride.stage.leg()
  reading = ride.secrets.readings.get(leg) else return

  <div class="whiff">
    <SmellChip reading={reading}/>
    <p>
      <strong>{smell.describe(reading)}</strong>
      "The fruit is {smell.distance(reading)} {ride.me.seat_at(leg).label()}."
    </p>
  </div>
}

view CoverStory(ride: RideView, cover: Seat?) {
  leg = ride.stage.leg()
  own_seat = ride.me.seat_at(leg)

  <p class="cover">
    if cover is some(seat) {
      <strong>"The cover is {seat.label()}."</strong>
      " If the fruit were there, you'd smell "
      <SmellChip reading={true_reading(own_seat, seat)}/>
      " from {own_seat.label()}."
    } else {
      "There's no cover at {describe_leg(leg)}."
    }

    // Only the smuggler is sent this one.
    if ride.secrets.durian?.covers.first_where(it => it.leg == leg + 1) is some(next) {
      " You've named {next.seat.label()} for {describe_leg(next.leg)}."
    }
  </p>
}

// The logbook has only what they announced, which may not be what they smelled.
view EarlierWhiffs(ride: RideView) {
  <p class="earlier">
    "Earlier:"
    for stop, reading in ride.secrets.readings[..ride.stage.leg()] key stop {
      <span><SmellChip reading={reading}/> " {ride.me.seat_at(stop).label()}"</span>
    }
  </p>
}

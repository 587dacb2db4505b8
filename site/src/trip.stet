// A ride once it has left. Its screen starts this over at each stage, which clears any choices.
import ../../share/bus { Seat }
import ../../src/durian { Secrets }
import ../../src/rides { RideView }
import ./bus_scene { BusScene }
import ./ticket { Ticket }
import ./turn_form { TurnForm, free_seats }
import ./waiting { Waiting }

pub view Trip(ride: RideView, edit is_peeking: Bool) {
  var picked: Seat? = none
  live secrets = if @is_peeking { ride.secrets } else { Secrets {} }

  <Ticket ride={ride} is_peeking={edit @is_peeking}/>
  <BusScene ride={ride} secrets={@secrets} choices={seat_choices(ride)} picked={edit @picked}/>
  <section class="controls stack">
    if not ride.me.is_awaited(ride.stage) {
      <Waiting ride={ride}/>
    } else if ride.stage is :at_stop(stop) {
      // The form would show a neighbor who the smuggler is, so it's hidden with the ticket.
      if @is_peeking {
        <TurnForm ride={ride} stop={stop} picked={edit @picked}/>
      } else {
        <p class="card"><strong>"It's your turn."</strong> " Peek at your ticket to take it."</p>
      }
    }
  </section>
}

// The seats that can be picked on the diagram.
fn seat_choices(ride: RideView) -> List<Seat> {
  if ride.stage is :at_stop(stop) and ride.me.is_awaited(ride.stage) {
    free_seats(ride, stop)
  } else {
    []
  }
}

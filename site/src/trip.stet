// A ride once it has left. Its screen starts this over at each stage, which clears any choices.
import ../../share/bus { Seat, all_seats }
import ../../share/passenger { free_seats }
import ../../src/rides { RideView }
import ./bus_scene { BusScene }
import ./logbook { Logbook }
import ./ticket { Ticket }
import ./turn_area { TurnArea }
import ./turn_form { TurnForm }
import ./verdict { Verdict }
import ./vote_form { VoteForm }
import ./waiting { BellNotice, Waiting }
import ./whiff_form { WhiffForm }

pub view Trip(ride: RideView, edit is_peeking: Bool, edit believed: Set<Text>) {
  var picked: Seat? = none

  if ride.stage is :over(searched) {
    <Verdict ride={ride} searched={searched}/>
  } else {
    <Ticket ride={ride} is_peeking={edit @is_peeking}/>
  }
  <BusScene
    ride={ride}
    is_peeking={@is_peeking}
    believed={edit @believed}
    choices={seat_choices(ride)}
    picked={edit @picked}
  />
  <section class="controls stack">
    if ride.has_bell_rung { <BellNotice ride={ride}/> }
    match ride.stage {
      :boarding | :over(_) => {}
      _ if not ride.me.is_awaited(ride.stage) => <Waiting ride={ride}/>
      :voting => {
        if ride.has_last_whiff and ride.me.may_tell() { <WhiffForm code={ride.code}/> }
        <TurnArea label="Go to your vote">
          <VoteForm ride={ride} picked={edit @picked}/>
        </TurnArea>
      }
      :at_stop(stop) => <TurnArea label="Go to your turn">
        <TurnForm ride={ride} stop={stop} is_peeking={@is_peeking} picked={edit @picked}/>
      </TurnArea>
    }
    <Logbook ride={ride}/>
  </section>
}

// The seats that can be picked on the diagram.
fn seat_choices(ride: RideView) -> List<Seat> {
  if not ride.me.is_awaited(ride.stage) { return [] }
  if ride.stage is :at_stop(stop) { free_seats(ride.passengers, stop) } else { all_seats }
}

// A turn at a stop. It's the same form for everyone, with more choices for the smuggler while their
// ticket is face up.
import ../../share/bus { Reading, Seat, all_seats }
import ../../share/passenger { free_seats }
import ../../share/route { Stop }
import ../../src/rides { RideView }
import ../../src/turns
import ./reading_choice { ReadingChoice }
import ./route_sign { describe_leg }
import ./seat_select { SeatSelect }

// `picked` is the seat to move to, which can also be chosen on the diagram.
pub view TurnForm(ride: RideView, stop: Stop, is_peeking: Bool, edit picked: Seat?) {
  var announced: Reading? = none
  var slide: Seat? = none
  var cover: Seat? = none

  // A neighbor may be watching a face-down form, so it mustn't ask for a slide or wait for one. It
  // still sends any slide or cover that was chosen face up.
  live fruit = if is_peeking { ride.secrets.durian?.trail.last() } else { none }
  live is_ready = @announced is not none and (@fruit is none or @slide is not none)

  <form
    class="card"
    data-never-store=""
    on.submit={
      reading = @announced else return
      seat = @picked else ride.me.seat
      await Server.turns.take_turn(ride.code, stop, reading, seat, @slide, @cover)
    }
  >
    <h2>"Your turn"</h2>
    <ReadingChoice announced={edit @announced}/>
    <div class="choice">
      <p>"Choose your next seat" <small>"Or pick one on the bus."</small></p>
      <SeatSelect
        label="Next seat"
        blank="Stay in {ride.me.seat.label()}"
        seats={free_seats(ride.passengers, stop)}
        picked={edit @picked}
      />
    </div>
    if @fruit is some(from) { <SlideChoice from={from} slide={edit @slide}/> }
    if @fruit is not none and ride.has_accomplice {
      <CoverChoice leg={stop + 1} cover={edit @cover}/>
    }
    <button class="primary" disabled={not @is_ready}>"Take my turn"</button>
  </form>
}

view SlideChoice(from: Seat, edit slide: Seat?) {
  <div class="choice" role="group" aria-label="Slide the durian">
    <p>"Slide the durian from {from.label()}" <small>"Nobody else sees this."</small></p>
    for seat in from.neighbors() key seat.label() {
      <button
        type="button"
        class="slide"
        aria-label="Slide to {seat.label()}"
        aria-pressed={@slide == seat}
        on.click={@slide = seat}
      >
        "{arrow(from, seat)} {seat.label()}"
      </button>
    }
  </div>
}

view CoverChoice(leg: Int, edit cover: Seat?) {
  <div class="choice">
    <p>"Name a cover for {describe_leg(leg)}" <small>"Only your accomplice is shown it."</small></p>
    <SeatSelect label="Cover" blank="No cover" seats={all_seats} picked={edit @cover}/>
  </div>
}

fn arrow(from: Seat, to: Seat) -> Text {
  if to.row < from.row { return "↑" }
  if to.row > from.row { return "↓" }
  if to.column < from.column { "←" } else { "→" }
}

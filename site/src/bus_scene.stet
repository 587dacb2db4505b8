// The bus during a ride: who sat where, what they said, and the fruit for those who may see it.
import icons { Icon }
import widgets/tabs
import ../../share/bus { Seat, all_seats }
import ../../share/passenger { Passenger, votes_for }
import ../../share/route { stop_count }
import ../../src/rides { RideView }
import ./bus_diagram { Bus, Fruit, Rider, SeatButton }
import ./notebook { Notebook, marked_seats }
import ./smell { SmellChip }

pub view BusScene(
  ride: RideView,
  is_peeking: Bool,
  choices: List<Seat>,
  edit picked: Seat?,
  edit believed: Set<Text>,
) {
  var leg = ride.stage.leg()
  live is_over = ride.stage is :over(_)
  live fruit = if is_peeking or @is_over { ride.secrets.durian?.trail.get(@leg) } else { none }
  live has_notebook = is_peeking and not @is_over
  live marked = if @has_notebook { marked_seats(ride, @believed, @leg) } else { List<Seat>() }

  <section class="bus-bay">
    <tabs.Tabs
      id="legs"
      aria-label="Look back"
      items={List.filled_by(ride.stage.leg() + 1, it => it)}
      selected={@leg}
      on.select={@leg = value}
    >
      view label(it) {
        if it < stop_count { "Stop {it + 1}" } else { "Depot" }
      }
    </tabs.Tabs>
    <tabs.Panel id="legs">
      <Bus>
        for seat in all_seats key seat.label() {
          notes = seat_notes(ride, seat, @leg)
            + (if @marked.has(seat) { ["fits what you know"] } else { [] })
            + if @fruit == seat { ["the durian"] } else { [] }
          <SeatButton
            seat={seat}
            notes={notes}
            class.marked={@marked.has(seat)}
            class.searched={@leg == stop_count and ride.stage == :over(seat)}
            disabled={not choices.has(seat)}
            aria-pressed={if choices.has(seat) { @picked == seat }}
            on.click={@picked = if @picked == seat { none } else { seat }}
          >
            if @marked.has(seat) { <span class="mark"><Icon name={icons.star}/></span> }
            if mover_to(ride, seat, @leg) is some(mover) {
              <span class="next-up">"{mover.name} next"</span>
            }
            votes = votes_for(seat, ride.passengers)
            if @leg == stop_count and votes > 0 {
              <span class="tally"><Icon name={icons.hand}/>"{votes}"</span>
            }
          </SeatButton>
        }
        for it in ride.passengers {
          <Rider passenger={it} seat={it.seat_at(@leg)} is_me={it.id == ride.me.id}>
            if it.announced_at(@leg) is some(reading) {
              <span class="speech" class.below-tally={@leg == stop_count}>
                <SmellChip reading={reading}/>
              </span>
            }
          </Rider>
        }
        if @fruit is some(seat) { <Fruit seat={seat}/> }
      </Bus>
    </tabs.Panel>
    if @has_notebook {
      <Notebook ride={ride} marked_count={@marked.size} believed={edit @believed}/>
    }
  </section>
}

fn mover_to(ride: RideView, seat: Seat, leg: Int) -> Passenger? {
  ride.passengers.first_where(it => it.seat_at(leg) != seat and it.seat_at(leg + 1) == seat)
}

fn seat_notes(ride: RideView, seat: Seat, leg: Int) -> List<Text> {
  var notes = List<Text>()
  if ride.passengers.first_where(it => it.seat_at(leg) == seat) is some(sitter) {
    announced = sitter.announced_at(leg)
    notes.push(announced.map(reading => "{sitter.name} says {reading}") else sitter.name)
  }

  if mover_to(ride, seat, leg) is some(mover) { notes.push("{mover.name} is moving here") }
  if leg < stop_count { return notes }

  votes = votes_for(seat, ride.passengers)
  if votes > 0 { notes.push(votes.with_noun("vote", "votes")) }
  if ride.stage == :over(seat) { notes.push("searched") }
  notes
}

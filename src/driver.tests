import clock { FakeRandom }
import ../share/bus { Reading, Seat, all_seats, seat }
import ../share/passenger { Vote, free_seats }
import ./durian { Cover }
import ./party { smell_between }
import ./ride { sample_ride }
import ./state { empty_state }

// Everything that decides a ride with Ann, Bo and Auntie Mei, apart from where the fruit is.
data Script {
  people: [Part; 2],
  has_last_whiff: Bool = false,
  has_accomplice: Bool = false,
  luck: u32,
}

// What a person does. Each move picks one of the free seats, and none stays put.
data Part { announced: [Reading; 4], moves: [u8?; 4] = [none; 4], vote: Seat }

// Any trail that the fruit could take. Each slide picks one of the neighboring seats.
data Path { start: Seat, slides: [u8; 4] }

fn Path.trail(self) -> List<Seat> {
  var trail: List<Seat> = [@start]
  for slide in @slides { trail.push(pick(trail[trail.size - 1].neighbors(), slide)) }
  trail
}

fn pick(seats: [Seat], number: u8) -> Seat { seats[Int(number) % seats.size] }

// Plays a whole ride in which Auntie Mei smuggles, and returns all that she did in public, and
// her covers. Her luck at each stage comes from the script, and the trail overrules her slides.
fn meis_play(script: Script, trail: [Seat]) -> (Passenger, List<Cover>) {
  var db = empty_state()
  var ride = Ride {
    ..sample_ride(:at_stop(0)),
    has_last_whiff: script.has_last_whiff,
    has_accomplice: script.has_accomplice,
  }

  ride.passengers[2] = Passenger {
    id: "mei",
    name: "Auntie Mei",
    is_regular: true,
    seat: seat("3C"),
  }

  accomplice_id: Text? = if script.has_accomplice { "bo" } else { none }
  for leg in 0..=4 {
    covers = db.uncover_durian("BUS")?.covers else []
    db.hide_durian("BUS", Durian {
      smuggler_id: "mei",
      trail: trail[..leg + 1],
      accomplice_id,
      covers,
    })

    with Random = FakeRandom { seed: u64(script.luck) * 5 + u64(leg) } {
      arrive(edit db, "BUS", ride)
      ride = db.rides.get("BUS") else never
      if ride.stage is :at_stop(stop) {
        for place, part in script.people { part.take_turn(edit ride, place, stop) }
        ride.drive_on_if_ready()
      } else {
        for place, part in script.people {
          ride.cast_vote(place, Vote { seat: part.vote, suspect_id: none })
        }

        count_votes(edit db, "BUS", ride)
      }
    }
  }

  (db.rides.get("BUS")?.passengers[2] else never, db.uncover_durian("BUS")?.covers else never)
}

fn Part.take_turn(self, edit ride: Ride, place: Size, stop: Stop) {
  next_seat = @moves[stop].map(it => pick(free_seats(ride.passengers, stop), it))
  ride.take_turn(place, stop, @announced[stop], next_seat else ride.passengers[place].seat)
}

test "with the same luck, Auntie Mei plays the same whether the fruit is in row 2 or row 4" {
  front = ["2B", "2C", "2B", "2C", "2B"].map(it => seat(it))
  back = ["4C", "4B", "4C", "4B", "4C"].map(it => seat(it))
  part = Part { announced: [1, 1, 1, 1], vote: seat("2B") }
  has_accomplice = each(false, true)
  for luck in 0..50 {
    script = Script { people: [part, part], has_accomplice, luck: u32(luck) }
    expect meis_play(script, front) == meis_play(script, back)
  }
}

test "whatever the people do, a smuggling regular's play is the same along any two trails" (
  script: Script,
  one: Path,
  other: Path,
) {
  expect meis_play(script, one.trail()) == meis_play(script, other.trail())

  // A vote for the fruit's seat is what would most tempt her to look.
  var found = copy script
  for edit part in found.people { part.vote = one.trail()[4] }
  expect meis_play(found, one.trail()) == meis_play(found, other.trail())
}

// Whether a fruit that's here at this leg could go on to fit the rest of her turns, any covers and
// last whiff, and her vote.
fn fits_story(mei: Passenger, covers: [Cover], leg: Int, fruit: Seat) -> Bool {
  if covers.any(it => it.leg == leg and it.seat != fruit) { return false }
  turn = mei.turns.get(leg) else {
    last_smell = smell_between(mei.seat.label(), fruit.label())
    return mei.vote?.seat == fruit and (mei.last_whiff is none or mei.last_whiff == last_smell)
  }

  turn.announced == smell_between(turn.seat.label(), fruit.label())
    and fruit.neighbors().any(next => fits_story(mei, covers, leg + 1, next))
}

test "some trail fits all of a smuggling regular's announcements, and ends where she votes" (
  script: Script,
  path: Path,
) {
  (mei, covers) = meis_play(script, path.trail())
  expect mei.turns.size == 4 and all_seats.any(start => fits_story(mei, covers, 0, start))
  expect (mei.last_whiff is not none) == script.has_last_whiff
  expect covers.size == if script.has_accomplice { 4 } else { 0 }
}

// Regulars are passengers that the app plays, so that one or two people can fill a bus. None is
// given a secret that a person in their seat wouldn't be shown.
import unicode
import ../share/bus { Reading, Seat, all_seats, true_reading }
import ../share/clues
import ../share/passenger { Passenger, Vote, free_seats, votes_for }
import ../share/route { Stop, stop_count }
import ./durian { Plot }
import ./lots
import ./ride { Ride }

// There's one for every place on the bus, and no person can take one.
const names: List<Text> = [
  "Auntie Mei", "Uncle Raj", "Pak Din", "Mrs Tan", "Kak Siti", "Old Lim", "Nurse Joy", "Chef Boon",
  "Lola Bea", "Dr Nair",
]

pub fn is_regulars_name(name: Str) -> Bool {
  names.any(it => unicode.name_key(it) == unicode.name_key(name))
}

pub fn next_name(ride: Ride) -> Text {
  names.first_where(name => ride.passengers.all(it => it.name != name))
    else panic("the host isn't a regular, so a name is left")
}

// All that a regular knows in private when they play in public. The smuggler isn't even told what
// they smell, so nothing that they do can give the fruit away.
pub type Role =
  | innocent(readings: List<Reading>)
  | smuggler(plot: Plot?)
  | accomplice(readings: List<Reading>, plot: Plot)

// The smuggler tells the story of an imaginary fruit, and makes it up as they go. These are the
// seats where it could be by this leg, if all that they've announced were true. Once they've named
// a cover, it's there.
fn story_seats(me: Passenger, plot: Plot?, leg: Size) -> List<Seat> {
  if plot?.cover is some(cover) { return [cover] }
  clues.possible_seats(clues.announced_by(me), leg)
}

// What they announce at a stop, or tell at the Depot.
pub fn choose_reading(me: Passenger, role: Role, leg: Size) -> Reading {
  match role {
    :innocent(readings) => readings[leg]
    :smuggler(plot) => true_reading(me.seat, lots.draw(story_seats(me, plot, leg)))
    :accomplice(readings, plot) =>
      plot.cover.map(it => true_reading(me.seat, it)) else readings[leg]
  }
}

// The imaginary fruit's next seat. Call this once their turn has their announcement.
pub fn choose_cover(me: Passenger, role: Role, stop: Stop) -> Seat? {
  claim (result is not none) == (role is :smuggler(some(_)))

  :smuggler(some(plot)) = role else return none
  lots.draw(lots.draw(story_seats(me, plot, stop)).neighbors())
}

pub fn choose_seat(me: Passenger, ride: Ride, stop: Stop) -> Seat {
  claim result == me.seat or every it in ride.passengers { not it.holds(result, stop) }

  nearby = free_seats(ride.passengers, stop).filter(seat => me.seat.neighbors().has(seat))
  lots.draw(nearby + [me.seat])
}

// Of the votes that suit them, they side with one that's already popular.
pub fn choose_vote(me: Passenger, role: Role, ride: Ride) -> Vote {
  claim result.suspect_id is some(id) and id != me.id and ride.carries(id)

  others = ride.passengers.filter(it => it.id != me.id)
  choices = match role {
    :innocent(readings) => theories(clues.smelled_by(me, readings), others, ride.has_accomplice)
    :smuggler(plot) => bluffs(me, plot, others)
    :accomplice(_, plot) => [diversion(plot, others)]
  }

  most_votes = choices.map(it => votes_for(it.seat, others)).max()
  lots.draw(choices.filter(it => votes_for(it.seat, others) == most_votes))
}

spec fn blames_one_of(others: [Passenger], vote: Vote) -> Bool {
  id = vote.suspect_id else return false
  others.any(it => it.id == id)
}

fn bluffs(me: Passenger, plot: Plot?, others: [Passenger]) -> List<Vote> {
  claim every vote in result { blames_one_of(others, vote) }

  scapegoat = lots.draw(others)
  story_seats(me, plot, stop_count).map(seat => Vote { seat, suspect_id: scapegoat.id })
}

// The accomplice's vote, which is for the Depot's cover, or with none for any seat.
fn diversion(plot: Plot, others: [Passenger]) -> Vote {
  claim blames_one_of(others, result) and result.suspect_id != plot.smuggler_id

  scapegoat = lots.draw(others.filter(it => it.id != plot.smuggler_id))
  seats = all_seats.filter(it => plot.cover is none or it == plot.cover)
  lots.draw(seats.map(seat => Vote { seat, suspect_id: scapegoat.id }))
}

// Each theory supposes that all of the others told the truth, apart from a suspect and any
// accomplice of theirs. If more have lied, it's back to their own nose, and a suspect by lot.
fn theories(smelled: List<clues.Clue>, others: [Passenger], has_accomplice: Bool) -> List<Vote> {
  claim every vote in result { blames_one_of(others, vote) }

  found = others.flat_map(suspect => {
    rest = others.filter(it => it.id != suspect.id)
    seats = if has_accomplice {
      rest.flat_map(partner => seats_believing(rest.filter(it => it.id != partner.id), smelled))
    } else {
      seats_believing(rest, smelled)
    }

    seats.map(seat => Vote { seat, suspect_id: suspect.id })
  })

  if not found.is_empty() { return found }
  guess = lots.draw(others)
  clues.possible_seats(smelled, stop_count).map(seat => Vote { seat, suspect_id: guess.id })
}

fn seats_believing(witnesses: [Passenger], smelled: List<clues.Clue>) -> List<Seat> {
  clues.possible_seats(witnesses.flat_map(clues.announced_by) + copy smelled, stop_count)
}

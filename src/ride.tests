import ../share/bus { seat }

// Ann is the host, in 1A. Bo is in 3B, and Cy is in 5D. They've all announced 0 at any earlier
// stop. At the vote, Bo and Cy have chosen 2B.
pub fn sample_ride(stage: Stage) -> Ride {
  passengers = [("Ann", "1A"), ("Bo", "3B"), ("Cy", "5D")].map(((name, label)) => Passenger {
    id: name.lower_ascii(),
    name,
    seat: seat(label),
    turns: List.filled(stage.leg(), Turn { seat: seat(label), announced: 0 }),
    vote: if stage == :voting and name != "Ann" {
      Vote { seat: seat("2B"), suspect_id: none }
    } else {
      none
    },
  })

  Ride { host_id: "ann", opened_at: Moment.epoch(), stage, passengers }
}

import ../share/bus { seat }

// Ann is the host, in 1A. Bo is in 3B, and Cy is in 5D.
pub fn sample_ride(stage: Stage) -> Ride {
  Ride {
    host_id: "ann",
    opened_at: Moment.epoch(),
    stage,
    passengers: [
      Passenger { id: "ann", name: "Ann", seat: seat("1A") },
      Passenger { id: "bo", name: "Bo", seat: seat("3B") },
      Passenger { id: "cy", name: "Cy", seat: seat("5D") },
    ],
  }
}

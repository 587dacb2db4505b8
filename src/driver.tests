import clock { FakeRandom }
import ../share/bus { Reading, Seat, seat }
import ../share/passenger { Vote }
import ./ride { sample_ride }
import ./state { empty_state }

// Auntie Mei smuggles the fruit along this trail, with Ann and Bo, and the finished ride is
// returned. Her luck at each stage depends only on `luck`, and the trail overrules her slides.
fn ride_with_mei(trail: [Seat], luck: u32) -> Ride {
  var db = empty_state(), ride = sample_ride(:at_stop(0))
  ride.passengers[2] = Passenger {
    id: "mei",
    name: "Auntie Mei",
    is_regular: true,
    seat: seat("3C"),
  }

  for leg in 0..=4 {
    db.hide_durian("BUS", Durian { smuggler_id: "mei", trail: trail[..leg + 1] })
    with Random = FakeRandom { seed: u64(luck) * 5 + u64(leg) } {
      if ride.stage is :at_stop(stop) {
        arrive(edit db, "BUS", ride)
        ride = db.rides.get("BUS") else never
        for place in 0..2 { ride.take_turn(place, stop, 1, ride.passengers[place].seat) }
        ride.drive_on_if_ready()
      } else {
        for place in 0..2 {
          ride.cast_vote(place, Vote { seat: seat("2B"), suspect_id: none })
        }

        count_votes(edit db, "BUS", ride)
      }
    }
  }

  db.rides.get("BUS") else never
}

test "with the same luck, Auntie Mei plays the same whether the fruit is in row 2 or row 4" {
  front = ["2B", "2C", "2B", "2C", "2B"].map(it => seat(it))
  back = ["4C", "4B", "4C", "4B", "4C"].map(it => seat(it))
  for luck in 0..50 {
    expect ride_with_mei(front, u32(luck)).passengers[2]
      == ride_with_mei(back, u32(luck)).passengers[2]
  }
}

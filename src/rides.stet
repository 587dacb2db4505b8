// What the page is shown of a ride.
import server/backend { User }
import ../share/passenger { Passenger }
import ../share/route { Stage }
import ./access
import ./durian { Secrets }
import ./ride_rules
import ./state { State }

pub data RideView {
  code: Text,
  host_id: Text,
  is_host: Bool,
  me: Passenger,
  passengers: List<Passenger>,
  stage: Stage,
  has_last_whiff: Bool,
  has_accomplice: Bool,
  has_bell_rung: Bool,
  has_open_rematch: Bool,
  secrets: Secrets,
  is_win: Bool?,  // This is none until the search.
}

pub data RideSummary {
  key code: Text,
  opened_at: Moment,
  names: List<Text>,
  stage: Stage,
  is_my_turn: Bool,
  is_win: Bool?,
}

fn is_win_for(passenger_id: Str, stage: Stage, secrets: Secrets) -> Bool? {
  :over(searched) = stage else return none
  secrets.durian?.is_win_for(passenger_id, searched)
}

export query show(user: User, db: State, code: Text) -> RideView {
  claim succeeds == ride_rules.is_aboard(db.rides.row(code), user.id)

  // The proofs of secrecy would also hold if this sent wrong readings, or none.
  claim if succeeds
      and db.rides.row(code) is some(saved)
      and db.uncover_durian(code) is some(fruit) {
    result.me.id == user.id
      and saved.passengers.has(result.me)
      and (if fruit.shown_to(result.me, saved) returns own { result.secrets == own })
      and if saved.stage is :over(searched) {
        is_guilty = user.id == fruit.smuggler_id or fruit.accomplice_id == user.id
        result.is_win == (is_guilty == (fruit.trail.last() != searched))
      }
  }

  ride = access.ride(db, user, code)
  secrets = access.secrets(db, user, code)
  RideView {
    code,
    host_id: ride.host_id,
    is_host: access.is_host(ride, user),
    me: ride.passengers[ride.place_of(user.id)],
    passengers: ride.passengers,
    stage: ride.stage,
    has_last_whiff: ride.has_last_whiff,
    has_accomplice: ride.has_accomplice,
    has_bell_rung: ride.deadline is not none,
    has_open_rematch: access.open_rematch(db, ride) is not none,
    secrets,
    is_win: is_win_for(user.id, ride.stage, secrets),
  }
}

export query mine(user: User, db: State) -> List<RideSummary> {
  access.latest_rides(db, user).map(((code, ride, secrets)) => RideSummary {
    code,
    opened_at: ride.opened_at,
    names: ride.passengers.map(it => it.name),
    stage: ride.stage,
    is_my_turn: ride.passengers[ride.place_of(user.id)].is_awaited(ride.stage),
    is_win: is_win_for(user.id, ride.stage, secrets),
  })
}

// What the page is shown of a ride.
import server/backend { User }
import ../share/passenger { Passenger }
import ../share/route { Stage }
import ./access
import ./durian { Secrets }
import ./state { State }

pub data RideView {
  code: Text,
  host_id: Text,
  is_host: Bool,
  me: Passenger,
  passengers: List<Passenger>,
  stage: Stage,
  secrets: Secrets,
}

pub data RideSummary { key code: Text, opened_at: Moment, names: List<Text> }

export query show(user: User, db: State, code: Text) -> RideView {
  ride = access.ride(db, user, code)
  RideView {
    code,
    host_id: ride.host_id,
    is_host: access.is_host(ride, user),
    me: ride.passengers[ride.place_of(user.id)],
    passengers: ride.passengers,
    stage: ride.stage,
    secrets: access.secrets(db, user, code),
  }
}

export query mine(user: User, db: State) -> List<RideSummary> {
  access.latest_rides(db, user).map(((code, ride)) => RideSummary {
    code,
    opened_at: ride.opened_at,
    names: ride.passengers.map(it => it.name),
  })
}

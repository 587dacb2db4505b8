// How someone and their friends have done, over the rides that they've finished together.
import fields
import server/backend { User }
import ./access
import ./durian { Secrets }
import ./ride { Ride }
import ./state { State }

// `getaways` counts wins as the smuggler, and `unmaskings` votes that named the smuggler, apart
// from an accomplice's.
pub data Standing {
  name: Text,
  rides: Int = 0,
  wins: Int = 0,
  getaways: Int = 0,
  unmaskings: Int = 0,
}

pub Standing is fields.Fields

export query among_friends(user: User, db: State) -> List<Standing> {
  tally(access.latest_rides(db, user))
}

// This isn't given the store, so it can't count anything that the user may not see.
fn tally(rides: [(Text, Ride, Secrets)]) -> List<Standing> {
  var standings = Map<Text, Standing>()
  for (_, ride, secrets) in rides {
    :over(searched) = ride.stage else continue
    durian = secrets.durian else panic("the search reveals the durian")
    for person in ride.passengers.filter(it => not it.is_regular) {
      is_win = durian.is_win_for(person.id, searched)
      edit standing = standings.get_or_insert(person.id, Standing { name: person.name })
      standing.rides += 1
      if is_win { standing.wins += 1 }
      if is_win and person.id == durian.smuggler_id { standing.getaways += 1 }
      if person.vote?.suspect_id == durian.smuggler_id and durian.accomplice_id != person.id {
        standing.unmaskings += 1
      }
    }
  }

  standings.values()
}

// The rules that every change has to pass, by topic. Nothing is saved if one is broken, whichever
// mutation made the change, and each `proved require` has the prover show that none can break it.
// Where ride_rules.stet has a rule's function, that has the same name, under the same heading.
part of state

pub State is saved_state.Stored {
  keeps_members = true

  // This runs just before the rules. Signing in or out isn't a change to State, so isn't counted.
  fn add_to_change(_before: State, edit after: State, edit tx: saved_state.Tx) {
    after.count_change(tx.caller_id, tx.now)
  }

  fn rules(before: State, after: State, edit tx: saved_state.Tx) {
    // A new table won't compile until it's listed here.
    State { names: _, rides, messages, durians: _, change_counts: _ } = after

    // This rule spans the topics. `rules` needs a `proved require` of its own, or theirs wouldn't
    // be passed on to each mutation.
    keeps_strangers_out = tx.keeps_rule(
      "a stranger can't change a ride or its chat",
      rides.all_changes(before.rides, (_, was, now) => {
        ride_rules.is_aboard(was, tx.user_id) or ride_rules.is_aboard(now, tx.user_id)
      })
        and messages.all_changes(before.messages, (key, _, _) => {
          ride_rules.is_aboard(before.rides.get(key.0), tx.user_id)
        }),
    )
    proved require keeps_strangers_out

    keep_name_rules(before, after, edit tx)
    keep_boarding_rules(before, after, edit tx)
    keep_turn_rules(before, after, edit tx)
    keep_route_rules(before, after, edit tx)
    keep_durian_rules(before, after, edit tx)
    keep_chat_rules(before, after, edit tx)
    keep_daily_limits(before, after, edit tx)
  }
}

// ## Names

fn keep_name_rules(before: State, after: State, edit tx: saved_state.Tx) {
  sets_only_own_name = tx.keeps_rule(
    "nobody can set someone else's name",
    after.names.all_changes(before.names, (id, _, _) => id == tx.user_id),
  )
  proved require sets_only_own_name

  // The chat looks up each author's name, so a new one would go on all that they've said.
  never_changes_name = tx.keeps_rule(
    "a name never changes",
    after.names.all_changes(before.names, (_, was, _) => was is none),
  )
  proved require never_changes_name
}

// ## Boarding

fn keep_boarding_rules(before: State, after: State, edit tx: saved_state.Tx) {
  keeps_one_host = tx.keeps_rule(
    "a ride's host is whoever opened it",
    after.rides.all_changes(before.rides, (_, was, now) => {
      ride_rules.keeps_one_host(was, now else return true, tx.user_id)
    }),
  )
  proved require keeps_one_host

  leaves_house_rules_to_host = tx.keeps_rule(
    "the host sets the house rules, before leaving",
    after.rides.all_changes(before.rides, (_, was, now) => {
      ride_rules.leaves_house_rules_to_host(was else return true, now else return true, tx.user_id)
    }),
  )
  proved require leaves_house_rules_to_host

  // A proof starts from any rows at all, so this lets off a ride that was already wrong.
  has_a_seat_each = tx.keeps_rule(
    "no two people have the same seat",
    after.rides.all_changes(before.rides, (_, was, now) => {
      now.map(ride_rules.has_a_seat_each) != false or was.map(ride_rules.has_a_seat_each) == false
    }),
  )
  proved require has_a_seat_each

  leaves_seating_to_host = tx.keeps_rule(
    "only the host arranges, starts or cancels a ride",
    after.rides.all_changes(before.rides, (_, was, now) => {
      ride_rules.leaves_seating_to_host(was else return true, now, tx.user_id)
    }),
  )
  proved require leaves_seating_to_host

  boards_afresh = tx.keeps_rule(
    "people board as themselves, with nothing played",
    after.rides.all_changes(before.rides, (_, was, now) => {
      ride = now else return true
      ride_rules.boards_afresh(was, ride, tx.user_id, after.names.get(tx.user_id) else "")
    }),
  )
  proved require boards_afresh

  keeps_doors_shut = tx.keeps_rule(
    "nobody gets on or off once the bus has left",
    after.rides.all_changes(before.rides, (_, was, now) => {
      ride_rules.keeps_doors_shut(was else return true, now)
    }),
  )
  proved require keeps_doors_shut

  carries_three_to_ten = tx.keeps_rule(
    "a bus carries 3 to 10 passengers",
    after.rides.all_changes(before.rides, (_, was, now) => {
      ride_rules.carries_three_to_ten(was, now else return true)
    }),
  )
  proved require carries_three_to_ten

  has_five_for_accomplice = tx.keeps_rule(
    "an accomplice needs five passengers",
    after.rides.all_changes(before.rides, (_, was, now) => {
      ride_rules.has_five_for_accomplice(was else return true, now else return true)
    }),
  )
  proved require has_five_for_accomplice

  keeps_identities = tx.keeps_rule(
    "nobody becomes someone else during a ride",
    after.rides.all_changes(before.rides, (_, was, now) => {
      ride_rules.keeps_identities(was else return true, now else return true)
    }),
  )
  proved require keeps_identities
}

// ## Turns, last whiffs and votes

fn keep_turn_rules(before: State, after: State, edit tx: saved_state.Tx) {
  keeps_turns_personal = tx.keeps_rule(
    "nobody plays twice, plays for someone else or takes a turn back",
    after.rides.all_changes(before.rides, (_, was, now) => {
      ride_rules.keeps_turns_personal(
        was else return true,
        now else return true,
        tx.user_id,
        tx.now,
      )
    }),
  )
  proved require keeps_turns_personal

  records_true_seats = tx.keeps_rule(
    "a turn records the seat that it was taken in",
    after.rides.all_changes(before.rides, (_, was, now) => {
      ride_rules.records_true_seats(was else return true, now else return true)
    }),
  )
  proved require records_true_seats

  tells_last_whiff_once = tx.keeps_rule(
    "a last whiff is told once, before its owner votes",
    after.rides.all_changes(before.rides, (_, was, now) => {
      ride_rules.tells_last_whiff_once(was else return true, now else return true, tx.user_id)
    }),
  )
  proved require tells_last_whiff_once

  has_regulars_name_suspects = tx.keeps_rule(
    "a regular's vote names another passenger",
    after.rides.all_changes(before.rides, (_, was, now) => {
      ride_rules.has_regulars_name_suspects(was else return true, now else return true, tx.user_id)
    }),
  )
  proved require has_regulars_name_suspects
}

// ## The bell, the route and the search

fn keep_route_rules(before: State, after: State, edit tx: saved_state.Tx) {
  gives_fair_warning = tx.keeps_rule(
    "a bell gives fair warning, from someone who has played",
    after.rides.all_changes(before.rides, (_, was, now) => {
      ride_rules.gives_fair_warning(was, now else return true, tx.user_id, tx.now)
    }),
  )
  proved require gives_fair_warning

  follows_route = tx.keeps_rule(
    "the vote comes after everyone's turn at four stops",
    after.rides.all_changes(before.rides, (_, was, now) => {
      ride_rules.follows_route(was else return true, now else return true, tx.now)
    }),
  )
  proved require follows_route

  searches_top_seat = tx.keeps_rule(
    "one seat is searched, and none has more votes",
    after.rides.all_changes(before.rides, (_, was, now) => {
      ride_rules.searches_top_seat(was else return true, now else return true)
    }),
  )
  proved require searches_top_seat
}

// ## The durian

fn keep_durian_rules(before: State, after: State, edit tx: saved_state.Tx) {
  keeps_one_smuggler = tx.keeps_rule(
    "the smuggler is on the bus, and never changes",
    after.durians.all_changes(before.durians, (code, _, _) => {
      (was, now) = (before.uncover_durian(code), after.uncover_durian(code))
      ride_rules.keeps_one_smuggler(was, now, after.rides.get(code))
    }),
  )
  proved require keeps_one_smuggler

  keeps_one_accomplice = tx.keeps_rule(
    "an accomplice is dealt by the house rule, for good",
    after.durians.all_changes(before.durians, (code, _, _) => {
      now = after.uncover_durian(code) else return true
      ride_rules.keeps_one_accomplice(before.uncover_durian(code), now, after.rides.get(code))
    }),
  )
  proved require keeps_one_accomplice

  slides_one_seat = tx.keeps_rule(
    "the fruit slides one seat at a time",
    after.durians.all_changes(before.durians, (code, _, _) => {
      now = after.uncover_durian(code) else return true
      ride_rules.slides_one_seat(before.uncover_durian(code) else as_dealt(now), now)
    }),
  )
  proved require slides_one_seat

  leaves_covers_to_smuggler = tx.keeps_rule(
    "a cover comes with the smuggler's slide, for good",
    after.durians.all_changes(before.durians, (code, _, _) => {
      now = after.uncover_durian(code) else return true
      was = before.uncover_durian(code) else as_dealt(now)
      ride_rules.leaves_covers_to_smuggler(was, now, after.rides.get(code), tx.user_id)
    }),
  )
  proved require leaves_covers_to_smuggler

  stays_in_step = tx.keeps_rule(
    "the fruit slides once for each of the smuggler's turns",
    after.rides.all_changes(before.rides, (code, _, _) => stays_in_step(before, after, code))
      and after.durians.all_changes(
        before.durians,
        (code, _, _) => stays_in_step(before, after, code),
      ),
  )
  proved require stays_in_step

  // That proof lets off a ride that another release saved wrongly.
  tx.guard_rule(
    "a ride that's out of step isn't played on",
    after.rides.all_changes(before.rides, (code, _, _) => after.is_in_step(code))
      and after.durians.all_changes(before.durians, (code, _, _) => after.is_in_step(code)),
  )
}

// A regular may slide the fruit and name a cover in the change that deals it.
fn as_dealt(durian: Durian) -> Durian { Durian { ..durian, trail: [durian.trail[0]], covers: [] } }

fn stays_in_step(before: State, after: State, code: Str) -> Bool {
  after.is_in_step(code) or not before.is_in_step(code)
}

// ## The chat

fn keep_chat_rules(before: State, after: State, edit tx: saved_state.Tx) {
  speaks_only_as_self = tx.keeps_rule(
    "nobody can put words in someone else's mouth",
    after.messages.all_changes(before.messages, (_, _, now) => {
      now is none or now?.author_id == tx.user_id
    }),
  )
  proved require speaks_only_as_self

  keeps_last_200_messages = tx.keeps_rule(
    "a message stays until 200 more have come",
    after.messages.all_changes(before.messages, ((code, number), was, now) => {
      was is none
        or (now is none and (not after.rides.has(code) or after.messages.has((code, number + 200))))
    }),
  )
  proved require keeps_last_200_messages
}

// ## The daily limits

fn keep_daily_limits(before: State, after: State, edit tx: saved_state.Tx) {
  limits_daily_messages = tx.keeps_rule(
    "nobody sends more than a day's messages",
    after.messages.all_new_values(
      before.messages,
      message => (message.author_id, message.sent_at),
      ((id, at)) => at == tx.now and after.messages_sent(id, at) <= max_daily_messages,
    ),
  )
  proved require limits_daily_messages

  limits_daily_rides = tx.keeps_rule(
    "nobody hosts more than a day's rides",
    after.rides.all_new_values(
      before.rides,
      ride => (ride.host_id, ride.opened_at),
      ((id, at)) => at == tx.now and after.rides_hosted(id, at) <= max_daily_rides,
    ),
  )
  proved require limits_daily_rides

  // Joining has no caller yet.
  changes_today = after.changes_saved(tx.caller_id, tx.now)
  counts_change_once = tx.keeps_rule(
    "a change counts once, for its caller alone",
    after.change_counts.all_changes(before.change_counts, (id, _, _) => id == tx.caller_id)
      and (tx.caller_id == "" or changes_today == before.changes_saved(tx.caller_id, tx.now) + 1),
  )
  proved require counts_change_once

  // This one is the refusal itself, so that no mutation has to ask.
  tx.guard_rule(
    "nobody saves more than a day's changes",
    changes_today <= max_daily_changes,
    message: "You've saved 5,000 changes today. Please try again later.",
  )
}

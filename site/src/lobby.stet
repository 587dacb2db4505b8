// A ride before it leaves, while friends board and the host seats them.
import avatar { Avatar }
import browser
import icons { Icon }
import router
import widgets/dialog
import widgets/toasts
import ../../share/bus { Seat, all_seats, max_passengers, min_passengers, min_with_accomplice }
import ../../share/passenger { Passenger }
import ../../src/boarding
import ../../src/rides { RideView }
import ./bus_diagram { Bus, Rider, SeatButton }

pub view Lobby(ride: RideView) {
  <BoardingCode code={ride.code}/>
  <SeatingPlan ride={ride}/>
  <section class="controls card stack">
    <h2>"Passengers " <small class="muted">"{ride.passengers.size} of {max_passengers}"</small></h2>
    <ul class="list">
      for passenger in ride.passengers { <PassengerRow ride={ride} passenger={passenger}/> }
    </ul>
    <HouseRuleSwitches ride={ride}/>
    if ride.is_host { <HostButtons ride={ride}/> } else { <GuestButtons code={ride.code}/> }
  </section>
}

view BoardingCode(code: Text) {
  action copy_link() {
    skip if running

    link = "{window.location.origin}/board/{code}"
    if await Clipboard.write(link) {
      toasts.show("The link is copied.", kind: :success)
    } else {
      toasts.show("Send your friends this link: {link}", duration: 0s)
    }
  }

  <section class="ticket row">
    <div>
      <h2 class="eyebrow">"Boarding code"</h2>
      <p class="ride-code">{code}</p>
    </div>
    <button class="end" on.click={copy_link()}><Icon name={icons.link}/>"Copy link"</button>
  </section>
}

view SeatingPlan(ride: RideView) {
  var moving_id: Text? = none
  live moving = ride.passengers.first_where(it => it.id == @moving_id)

  action pick(seat: Seat) {
    skip if running

    if @moving is some(mover) {
      await Server.boarding.assign_seat(ride.code, mover.id, seat)
      @moving_id = none
    } else {
      @moving_id = ride.passengers.first_where(it => it.seat == seat)?.id
    }
  }

  <section class="bus-bay">
    <Bus>
      for seat in all_seats key seat.label() {
        names = ride.passengers.filter(it => it.seat == seat).map(it => it.name)
        <SeatButton
          seat={seat}
          notes={names}
          aria-pressed={@moving?.seat == seat}
          disabled={not ride.is_host or (@moving is none and names.is_empty())}
          on.click={pick(seat)}
        />
      }
      for it in ride.passengers {
        <Rider passenger={it} seat={it.seat} is_me={it.id == ride.me.id}/>
      }
    </Bus>
    <p class="caption" role="status">
      if @moving is some(mover) {
        "Now pick a seat for {mover.name}."
      } else if ride.is_host {
        "To move someone, pick them and then a seat."
      } else {
        "The host decides who sits where."
      }
    </p>
  </section>
}

view PassengerRow(ride: RideView, passenger: Passenger) {
  <li>
    <Avatar name={passenger.name}/>
    <div>{passenger.name}<small>"Seat {passenger.seat.label()}"</small></div>
    if passenger.is_regular {
      <span class="badge"><Icon name={icons.bot}/>"Regular"</span>
    }
    if passenger.id == ride.host_id {
      <span class="badge">"Host"</span>
    } else if ride.is_host {
      <button
        class="ghost icon"
        aria-label="Take {passenger.name} off the bus"
        on.click={await Server.boarding.take_off(ride.code, passenger.id)}
      >
        <Icon name={icons.x}/>
      </button>
    }
  </li>
}

view HouseRuleSwitches(ride: RideView) {
  live has_last_whiff =
    Server.boarding.set_last_whiff.pending_for(ride.code)?.is_on else ride.has_last_whiff
  live has_accomplice =
    Server.boarding.set_accomplice.pending_for(ride.code)?.is_on else ride.has_accomplice

  <HouseRuleSwitch
    name="One last whiff"
    hint="Everyone sniffs once more before the vote, and may tell the others."
    is_on={@has_last_whiff}
    is_host={ride.is_host}
    on.switch={Server.boarding.set_last_whiff(ride.code, value)}
  />
  <HouseRuleSwitch
    name="An accomplice"
    hint="The smuggler gets a secret partner, on a bus of {min_with_accomplice} or more. Try both rules together."
    is_on={@has_accomplice}
    is_host={ride.is_host}
    on.switch={Server.boarding.set_accomplice(ride.code, value)}
  />
}

view HouseRuleSwitch(name: Str, hint: Str, is_on: Bool, is_host: Bool, on.switch: Bool) {
  <label>
    <input
      type="checkbox"
      role="switch"
      aria-label={name}
      checked={is_on}
      disabled={not is_host}
      on.change={on.switch(checked)}
    />
    <span>"House rule: {name.lower_ascii()}"</span>
    <small>{hint}</small>
  </label>
}

view HostButtons(ride: RideView) {
  action cancel() {
    skip if running

    if await dialog.confirm(
      "Cancel this ride for everyone?",
      accept: "Yes, cancel it",
      decline: "Keep it",
      is_destructive: true,
    ) {
      await Server.boarding.cancel(ride.code)
      router.push("/")
    }
  }

  needed = if ride.has_accomplice { min_with_accomplice } else { min_passengers }
  missing = needed - ride.passengers.size

  if missing > 0 {
    <p class="muted">
      "The bus can leave with {missing} more on board. Short of friends? Add a regular, whom the app will play."
    </p>
  }
  <div class="row">
    <button
      class="primary"
      disabled={ride.passengers.size < min_passengers}
      on.click={await Server.boarding.depart(ride.code)}
    >
      "Start the ride"
    </button>
    <button
      disabled={ride.passengers.size >= max_passengers}
      on.click={await Server.boarding.add_regular(ride.code)}
    >
      <Icon name={icons.bot}/>"Add a regular"
    </button>
    <button class="ghost end" on.click={cancel()}>"Cancel ride"</button>
  </div>
}

view GuestButtons(code: Text) {
  <div class="row">
    <p class="muted">"Waiting for the host to start."</p>
    <button
      class="ghost end"
      on.click={
        await Server.boarding.get_off(code)
        router.push("/")
      }
    >
      "Get off"
    </button>
  </div>
}

// The first screen, where someone hosts a ride, boards one, or goes back to one of theirs.
import icons { Icon }
import router
import widgets/relative_time { RelativeTime }
import ../../src/boarding
import ../../src/rides { RideSummary }
import ../../src/standings
import ./layout { Shell }
import ./route_sign
import ./standings_table { StandingsTable }

view HomeScreen() at "/" in Shell {
  live my_rides = await Server.rides.mine()
  live friends = await Server.standings.among_friends()

  <main class="flow">
    <header>
      <hgroup>
        <h1>"The bus stop"</h1><p>"No smoking, no littering, and absolutely no durians."</p>
      </hgroup>
    </header>
    <div class="ways-on"><HostCard/><BoardCard/></div>
    <div class="columns">
      <section>
        <h2>"Your rides"</h2>
        if @my_rides.is_empty() {
          <p class="empty">"The rides that you host or board will be listed here."</p>
        }
        <ul class="list">
          for ride in @my_rides { <RideRow ride={ride}/> }
        </ul>
      </section>
      <section>
        <h2>"Best noses"</h2>
        if @friends.is_empty() {
          <p class="empty">"Finish a ride to see how you and your friends compare."</p>
        } else {
          <StandingsTable rows={@friends}/>
        }
      </section>
    </div>
  </main>
}

view HostCard() {
  <div class="ticket host">
    <div class="stack">
      <h2>"Start a new game"</h2>
      <p>"You get a code to share, and decide who sits where."</p>
      <button
        class="primary"
        on.click={
          code = await Server.boarding.host()
          router.push("/rides/{code}")
        }
      >
        <Icon name={icons.bus_front}/>"Host a ride"
      </button>
    </div>
    <img src="/durian.svg" alt=""/>
  </div>
}

view BoardCard() {
  <div class="card stack">
    <h2>"Join your friends"</h2>
    <p>"Ask the host for their six-letter code."</p>
    <form
      class="row"
      on.submit={
        code = await Server.boarding.board(form)
        router.push("/rides/{code}")
      }
    >
      <div>
        <input
          name="code"
          aria-label="Ride code"
          placeholder="Code"
          autocomplete="off"
          autocapitalize="characters"
          required
        />
      </div>
      <button>"Board"</button>
    </form>
  </div>
}

view RideRow(ride: RideSummary) {
  <li>
    <div>
      <a href="/rides/{ride.code}">{ride.names.join(", ")}</a>
      <small>"Bus {ride.code} · " <RelativeTime at={ride.opened_at} is_past={true}/></small>
    </div>
    match ride.is_win {
      some(true) => <span class="badge success">"Won"</span>
      some(false) => <span class="badge">"Lost"</span>
      none if ride.is_my_turn => <span class="badge warning">"Your turn"</span>
      none => <span class="badge">{route_sign.describe(ride.stage)}</span>
    }
  </li>
}

// The host's link leads here. It asks first, so that a link alone can't put anyone on a bus.
view BoardingLinkScreen(code: Text) at "/board/{code}" in Shell {
  <title>"You're invited"</title>
  <main class="flow narrow">
    <form
      class="ticket boarding-link"
      on.submit={
        boarded = await Server.boarding.board(code)
        router.replace("/rides/{boarded}")
      }
    >
      <img src="/durian.svg" alt=""/>
      <h1>"You're invited on a ride"</h1>
      <p class="ride-code">{code}</p>
      <button class="primary">"Board the bus"</button>
    </form>
  </main>
}

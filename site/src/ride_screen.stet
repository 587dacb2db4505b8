// One ride, from boarding to the search.
import ../../src/rides
import ./layout { Shell }
import ./lobby { Lobby }

view RideScreen(code: Text) at "/rides/{code}" in Shell {
  live ride = await Server.rides.show(code)

  <title>"Bus {@ride.code}"</title>
  <main class="ride">
    <header class="route-sign"><h1>"Now boarding"</h1></header>
    <Lobby ride={@ride}/>
  </main>
}

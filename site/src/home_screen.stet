// The first screen, where someone hosts a ride.
import ../../src/boarding
import ./layout { Shell }

view HomeScreen() at "/" in Shell {
  var code = ""

  <main class="flow">
    <button class="primary" on.click={@code = await Server.boarding.host()}>"Host a ride"</button>
    <p role="status">{@code}</p>
  </main>
}

// The first screen, where someone hosts a ride.
import router
import ../../src/boarding
import ./layout { Shell }

view HomeScreen() at "/" in Shell {
  <main class="flow">
    <button
      class="primary"
      on.click={
        code = await Server.boarding.host()
        router.push("/rides/{code}")
      }
    >
      "Host a ride"
    </button>
  </main>
}

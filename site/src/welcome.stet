// What a visitor sees, whichever address they came to.
import ../../share/bus { max_passengers, min_passengers }
import ./how_to_play { HowToPlay }
import ./sign_in { SignInForm }

pub view Welcome() {
  <main class="welcome">
    <header>
      <img src="/durian.svg" alt="A durian in sunglasses"/>
      <h1>"Who Brought the Durian?"</h1>
      <p>
        "Something stinks on this bus, and one of your friends is lying about it. A game of noses and nerve for {min_passengers} to {max_passengers} passengers, each on their own screen."
      </p>
    </header>
    <SignInForm first={:joining}/>
    <section class="card stack"><h2>"How to play"</h2><HowToPlay/></section>
  </main>
}

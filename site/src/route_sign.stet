// The lit sign over the driver's head, which says how far the ride has got.
import ../../share/route { Stage, stop_count }

const stop_names: List<Text> = [
  "Wet Market", "Temple Street", "Orchid Gardens", "Ferry Pier", "Depot",
]

pub fn describe(stage: Stage) -> Text {
  match stage {
    :boarding => "Now boarding"
    :at_stop(stop) => "Stop {stop + 1} of {stop_count}"
    :voting => "Time to vote"
    :over(_) => "End of the line"
  }
}

// A leg of the route, as it's named in the middle of a sentence.
pub fn describe_leg(leg: Int) -> Text {
  if leg < stop_count { "stop {leg + 1}" } else { "the Depot" }
}

pub view RouteSign(stage: Stage) {
  <header class="route-sign">
    <h1 aria-live="polite">{describe(stage)}</h1>
    <ol aria-label="The route">
      for leg, name in stop_names key leg {
        <li
          class.passed={leg < stage.leg()}
          aria-current={if stage != :boarding and leg == stage.leg() { "step" }}
        >
          {name}
        </li>
      }
    </ol>
  </header>
}

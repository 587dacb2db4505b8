// What a passenger sees between their own turn and everyone else's, and the bell that hurries the
// others up.
import icons { Icon }
import widgets/toasts
import ../../src/bell
import ../../src/rides { RideView }

pub view Waiting(ride: RideView) {
  live awaited = ride.passengers.filter(it => it.is_awaited(ride.stage)).map(it => it.name)

  <div class="card row">
    <p role="status">"Waiting for " <strong>{@awaited.join(", ")}</strong></p>
    if not ride.has_bell_rung {
      <button class="end" on.click={await Server.bell.ring(ride.code)}>
        <Icon name={icons.bell}/>"Ring the bell"
      </button>
    }
  </div>
}

pub view BellNotice(ride: RideView) {
  live seconds_left = Server.bell.seconds_left(ride.code)

  // On a phone, this notice may be scrolled out of sight.
  task warn {
    if ride.me.is_awaited(ride.stage) {
      toasts.show("Ding! The bus is waiting for you.", duration: 10s)
    }
  }

  seconds = @seconds_left else return

  <div class="alert warning row bell">
    <Icon name={icons.bell_ring}/>
    if seconds > 0 {
      <p role="timer">"Ding! The bus can leave in {countdown(seconds)}."</p>
    } else if ride.me.is_awaited(ride.stage) {
      <p role="alert">"Hurry! The others can now go on without you."</p>
    } else {
      <p role="status">"Their time is up."</p>
      <button class="primary end" on.click={await Server.bell.drive_on(ride.code)}>
        "Go on without them"
      </button>
    }
  </div>
}

fn countdown(seconds: Int) -> Text {
  rest = (seconds % 60).with_noun("second", "seconds")
  if seconds < 60 { rest } else { "{(seconds / 60).with_noun("minute", "minutes")} {rest}" }
}

test countdown {
  1   => "1 second"
  59  => "59 seconds"
  60  => "1 minute 0 seconds"
  61  => "1 minute 1 second"
  299 => "4 minutes 59 seconds"
}

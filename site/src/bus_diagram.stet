// The bus from above. A screen draws the seats in it, and then whatever goes on top of them.
import avatar { Avatar }
import ../../share/bus { Seat }
import ../../share/passenger { Passenger }

pub view Bus(children: view()) {
  <div class="bus" role="group" aria-label="The bus">
    <div class="cab" aria-hidden="true">
      <span class="no-durians"><img src="/durian.svg" alt=""/></span>
      <span class="steering-wheel"></span>
    </div>
    <div class="floor">children()</div>
  </div>
}

// These give the middle of a seat, as a percentage of the floor. The gap is the aisle.
fn across(seat: Seat) -> Int { [13, 35, 65, 87][seat.column] }
fn down(seat: Seat) -> Int { 10 + 20 * seat.row }

// `notes` tell a screen reader what's drawn on the seat.
pub view SeatButton(seat: Seat, notes: List<Text>, children: view(), ...button) {
  <button
    type="button"
    class="plain seat"
    aria-label={([seat.label()] + notes).join(", ")}
    style.left="{across(seat)}%"
    style.top="{down(seat)}%"
    ...
  >
    <span>{seat.label()}</span>
    children()
  </button>
}

// A rider isn't inside their seat's button, so that they glide when they change seats.
pub view Rider(passenger: Passenger, seat: Seat, is_me: Bool, children: view()) {
  <div class="rider" class.me={is_me} style.left="{across(seat)}%" style.top="{down(seat)}%">
    <Avatar name={passenger.name}/>
    <span class="name">{passenger.name}</span>
    children()
  </div>
}

pub view Fruit(seat: Seat) {
  <img
    class="fruit"
    src="/durian.svg"
    alt=""
    style.left="{across(seat)}%"
    style.top="{down(seat)}%"
  />
}

import ../../share/bus { Seat, all_seats }

// A list of seats, for when the diagram is out of sight. If someone else takes the picked seat, it
// stays picked, so that the server can say what happened and no other choice is sent unnoticed.
pub view SeatSelect(label: Str, blank: Str, seats: List<Seat>, edit picked: Seat?) {
  <select
    aria-label={label}
    value={@picked?.label() else ""}
    on.change={@picked = all_seats.first_where(it => it.label() == value)}
  >
    <option value="">{blank}</option>
    for seat in all_seats.filter(it => seats.has(it) or it == @picked) key seat.label() {
      <option value={seat.label()}>
        {if seats.has(seat) { seat.label() } else { "{seat.label()} (taken)" }}
      </option>
    }
  </select>
}

// A table of everything that's been announced. After the search, it marks each lie.
import fields
import extra/data_table
import ../../share/bus { Seat, true_reading }
import ../../share/passenger { Passenger }
import ../../share/route { Stage, stop_count }
import ../../src/rides { RideView }
import ./smell { SmellChip }

data Line { id: Text, name: Text }
Line is fields.Fields

// A column of readings is named by its leg.
fn columns_at(stage: Stage, has_last_whiff: Bool) -> List<data_table.Column> {
  var columns: List<data_table.Column> = [data_table.column("name", "Who", sortable: false)]
  for stop in 0..stage.stops_reached() {
    columns.push(data_table.column("{stop}", "Stop {stop + 1}", has_data: false))
  }

  if stage is :voting | :over(_) {
    if has_last_whiff {
      columns.push(data_table.column("{stop_count}", "Depot", has_data: false))
    }

    columns.push(data_table.column("vote", "Vote", has_data: false))
  }

  columns
}

pub view Logbook(ride: RideView) {
  live lines = ride.passengers.map(it => Line { id: it.id, name: it.name })
  live columns = columns_at(ride.stage, ride.has_last_whiff)
  live table = data_table.table(@lines, line => line.id, @columns)
  live revealed = if ride.stage is :over(_) { ride.secrets.durian } else { none }

  <div class="card stack logbook">
    <h2>"Who said what"</h2>
    <data_table.Table table={@table} label="Announcements" cards={false}>
      view cell(line, field) {
        passenger = ride.passengers.first_where(it => it.id == line.id) else return
        if field == "name" {
          <span class="who">{passenger.name}</span>
          if @revealed?.smuggler_id == passenger.id { <span class="badge danger">"Smuggler"</span> }
          if @revealed?.accomplice_id == passenger.id {
            <span class="badge warning">"Accomplice"</span>
          }
        } else if field.to_int() is some(leg) {
          <ReadingCell passenger={passenger} leg={leg} fruit={@revealed?.trail.get(leg)}/>
        } else {
          <VoteCell voter={passenger} ride={ride}/>
        }
      }
    </data_table.Table>
  </div>
}

view ReadingCell(passenger: Passenger, leg: Int, fruit: Seat?) {
  seat = passenger.seat_at(leg)

  if passenger.announced_at(leg) is some(announced) {
    <span class="said">
      <SmellChip reading={announced}/> <small>" {seat.label()}"</small>
    </span>
    if fruit.map(it => true_reading(seat, it)) is some(truth) and truth != announced {
      <small class="note danger">" really {truth}"</small>
    }
  } else {
    <span class="muted">
      // Nobody waits for a last whiff.
      if leg == stop_count { "–" } else if leg < passenger.turns.size { "silent" } else { "…" }
    </span>
  }
}

view VoteCell(voter: Passenger, ride: RideView) {
  if voter.vote is some(vote) {
    <strong>{vote.seat.label()}</strong>
    if ride.passengers.first_where(it => it.id == vote.suspect_id) is some(suspect) {
      <small class="note">" blames {suspect.name}"</small>
    }
  } else {
    <span class="muted">
      if voter.is_awaited(ride.stage) { "…" } else { "no vote" }
    </span>
  }
}

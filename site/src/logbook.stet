// A table of everything that's been announced. After the search, it marks each lie.
import fields
import extra/data_table
import ../../share/bus { Seat, true_reading }
import ../../share/passenger { Passenger, Turn }
import ../../share/route { Stage }
import ../../src/rides { RideView }
import ./smell { SmellChip }

data Line { id: Text, name: Text }
Line is fields.Fields

// A stop's column is named by its number.
fn columns_at(stage: Stage) -> List<data_table.Column> {
  var columns: List<data_table.Column> = [data_table.column("name", "Who", sortable: false)]
  for stop in 0..stage.stops_reached() {
    columns.push(data_table.column("{stop}", "Stop {stop + 1}", has_data: false))
  }

  if stage is :voting | :over(_) {
    columns.push(data_table.column("vote", "Vote", has_data: false))
  }

  columns
}

pub view Logbook(ride: RideView) {
  live lines = ride.passengers.map(it => Line { id: it.id, name: it.name })
  live columns = columns_at(ride.stage)
  live table = data_table.table(@lines, line => line.id, @columns)
  live revealed = if ride.stage is :over(_) { ride.secrets.durian } else { none }

  <div class="card stack logbook">
    <h2>"Who said what"</h2>
    <data_table.Table table={@table} label="Announcements" cards={false}>
      view cell(line, field) {
        passenger = ride.passengers.first_where(it => it.id == line.id) else return
        if field == "name" {
          <span class="who">{passenger.name}</span>
          if @revealed?.smuggler_id == passenger.id { <span class="badge danger">"Smuggler"</span> }
        } else if field.to_int() is some(stop) {
          <TurnCell turn={passenger.turns.get(stop)} fruit={@revealed?.trail.get(stop)}/>
        } else {
          <VoteCell voter={passenger} ride={ride}/>
        }
      }
    </data_table.Table>
  </div>
}

view TurnCell(turn: Turn?, fruit: Seat?) {
  if turn is some(taken) and taken.announced is some(announced) {
    <span class="said">
      <SmellChip reading={announced}/> <small>" {taken.seat.label()}"</small>
    </span>
    if fruit.map(it => true_reading(taken.seat, it)) is some(truth) and truth != announced {
      <small class="note danger">" really {truth}"</small>
    }
  } else {
    <span class="muted">
      if turn is none { "…" } else { "silent" }
    </span>
  }
}

view VoteCell(voter: Passenger, ride: RideView) {
  if voter.vote is some(vote) {
    <strong>{vote.seat.label()}</strong>
    if ride.passengers.first_where(it => it.id == vote.suspect_id) is some(suspect) {
      <small class="note">" blames {suspect.name}"</small>
    }
  } else {
    <span class="muted">
      if voter.is_awaited(ride.stage) { "…" } else { "no vote" }
    </span>
  }
}

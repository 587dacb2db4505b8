// The vote at the end of the line, which is the same for the smuggler as for anyone else.
import ../../share/bus { Seat, all_seats }
import ../../src/rides { RideView }
import ../../src/turns
import ./seat_select { SeatSelect }

pub view VoteForm(ride: RideView, edit picked: Seat?) {
  var suspect_id: Text? = none

  <form
    class="card"
    data-never-store=""
    on.submit={
      seat = @picked else return
      await Server.turns.vote(ride.code, seat, @suspect_id)
    }
  >
    <hgroup>
      <h2>"The conductor will search one seat"</h2>
      <p>"Remember that the fruit has slid once more since stop 4."</p>
    </hgroup>
    <div class="choice">
      <p>"Where is it now?" <small>"Or pick a seat on the bus."</small></p>
      <SeatSelect
        label="Seat to search"
        blank="Choose a seat"
        seats={all_seats}
        picked={edit @picked}
      />
    </div>
    <div class="choice">
      <p>"And who brought it?" <small>"This is only for the glory."</small></p>
      <select aria-label="Suspect" value={edit @suspect_id}>
        <option value="">"I couldn't say"</option>
        for other in ride.passengers if other.id != ride.me.id {
          <option value={other.id}>{other.name}</option>
        }
      </select>
    </div>
    <button class="primary" disabled={@picked is none}>"Cast my vote"</button>
  </form>
}

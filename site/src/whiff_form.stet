// Telling the last whiff, which is the same for every role.
import ../../share/bus { Reading }
import ../../src/turns
import ./reading_choice { ReadingChoice }

pub view WhiffForm(code: Text) {
  var announced: Reading? = none

  <form
    class="card"
    data-never-store=""
    on.submit={
      reading = @announced else return
      await Server.turns.tell_last_whiff(code, reading)
    }
  >
    <hgroup>
      <h2>"One last whiff"</h2>
      <p>"If you like, tell the others once, before you vote."</p>
    </hgroup>
    <ReadingChoice announced={edit @announced}/>
    <button disabled={@announced is none}>"Tell my last whiff"</button>
  </form>
}

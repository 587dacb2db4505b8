// The five readings, for a turn or a last whiff to announce.
import ../../share/bus { Reading }
import ./smell { SmellChip }

pub view ReadingChoice(edit announced: Reading?) {
  <div class="choice" role="group" aria-label="Announce a reading">
    <p>"Announce a reading" <small>"It needn't be true."</small></p>
    for reading in 0..=4 {
      <button
        type="button"
        class="plain reading"
        aria-label="Announce {reading}"
        aria-pressed={@announced == reading}
        on.click={@announced = reading}
      >
        <SmellChip reading={reading}/>
      </button>
    }
  </div>
}

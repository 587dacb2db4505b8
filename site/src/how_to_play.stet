// The rules, for a visitor and for anyone who has forgotten them in the middle of a ride.
import icons { Icon }
import widgets/dialog
import ../../share/bus { Seat, all_seats, min_with_accomplice, true_reading }
import ./smell { SmellChip }

pub view HowToPlay() {
  <div class="how-to-play">
    <ol>
      <li>
        <strong>"One of you is the smuggler."</strong>
        "Their durian starts under their own seat or the next one. Only they are shown where."
      </li>
      <li>
        <strong>"At each stop, sniff and speak up."</strong>
        "You learn in private how strong the smell is. Announce any number you like, and change seats if you want. If your turn is out of sight, a button leads you to it."
      </li>
      <li>
        <strong>"Peek, hide, then play."</strong>
        "You can take your turn with your ticket face down, even without a peek. That form is the same for everyone, and your choices are kept when you turn the ticket over."
      </li>
      <li>
        <strong>"The fruit keeps moving."</strong>
        "As the bus leaves each stop, even the last, the smuggler slides it one seat forward, back, left or right. They choose the way with their ticket face up. If they play face down without choosing, it rolls one seat by lot."
      </li>
      <li>
        <strong>"After four stops, vote."</strong>
        "The seat with the most votes is searched, and a tie is settled by lot. If it's bare, the smuggler wins."
      </li>
    </ol>
    <SmellExample/>
    <HouseRules/>
  </div>
}

view HouseRules() {
  <div class="house-rules">
    <h3>"The host can add two house rules. Try both together."</h3>
    <p>
      <strong>"One last whiff."</strong>
      "Everyone sniffs once more at the Depot. Until you vote, you may tell the others once, as any number you like, and can't take it back. Nobody waits for it."
    </p>
    <p>
      <strong>"An accomplice."</strong>
      "With {min_with_accomplice} or more aboard, one more of you is secretly on the smuggler's side, and wins when they do. The two are shown each other. The accomplice plays like anyone else, isn't shown the fruit and can't slide it."
    </p>
    <p>
      <strong>"Their cover story."</strong>
      "With each turn, the smuggler may name any seat as the cover for the next stop, or for the Depot. They choose it face up too. Once the bus is there, just those two are shown it, and what they'd smell if the fruit were there, so that their lies agree."
    </p>
    <p>
      <strong>"Regulars, and the reckoning."</strong>
      "A regular may have either role, and tells a last whiff too. The search reveals the accomplice, each cover and every lie. An accomplice scores a win, but never a “Got away” or a “Named”."
    </p>
  </div>
}

view SmellExample() {
  <figure>
    <div class="example" role="img" aria-label="The smell fades from 4 to 0 around the fruit">
      for seat in all_seats key seat.label() {
        <SmellChip reading={true_reading(seat, Seat { row: 1, column: 1 })}/>
      }
    </div>
    <figcaption class="caption">
      "The smell is 4 over the fruit, and 1 less for each row or column away. The aisle doesn't count."
    </figcaption>
  </figure>
}

pub view HowToPlayButton() {
  var is_open = false

  <button class="ghost" aria-label="How to play" on.click={@is_open = true}>
    <Icon name={icons.book_open}/>
    <span class="wide-only">"How to play"</span>
  </button>
  if @is_open {
    <dialog.Dialog class="rules" aria-label="The rules" on.close={@is_open = false}>
      <div class="stack">
        // The focus would otherwise go to the button, and scroll the first rules out of sight.
        <h2 tabindex="-1" autofocus>"How to play"</h2>
        <HowToPlay/>
        <button class="primary" on.click={@is_open = false}>"Got it"</button>
      </div>
    </dialog.Dialog>
  }
}

// README.md's example, step by step.
import test_tabs { css, open_tab }
import server/scenarios
import ./main { play }
import ./page { join_by_form, logbook_column, marked_seats }

with scenarios, test_tabs

test "a newcomer can play the README's first ride, whoever is dealt the durian" {
  play(() => {
    ann = open_tab("/")
    join_by_form(ann, "Ann")
    for label in ["Host a ride", "Add a regular", "Add a regular"] { ann.click(label) }
    for seated in ["1A, Ann", "5D, Auntie Mei", "1D, Uncle Raj"] { expect ann.is_visible(seated) }

    // The fruit starts under the smuggler's first neighbor, which for Uncle Raj is 1C.
    smuggler = each(0..3)
    for lot in [smuggler, 0] { Random.below.answer_next(lot) }
    for label in ["Start the ride", "Take a peek"] { ann.click(label) }
    expect ann.has_text(css(".role"), "You brought the durian.") == (smuggler == 0)
    if smuggler == 2 {
      expect ann.texts(css(".whiff .smell")) == ["2"] and marked_seats(ann) == ["1C", "2B", "3A"]
    }

    ann.click("Hide")
    for stop in 1..=4 {
      expect ann.is_visible("Stop {stop} of 4")
      for label in ["Announce 2", "Take my turn"] { ann.click(label) }
    }

    ann.type("Seat to search", "2B")
    ann.click("Cast my vote")
    expect ann.is_visible("You win!") != ann.is_visible("You lose")
    expect logbook_column(ann, 1)[smuggler].contains("Smuggler") and ann.is_visible("Ride again")
  })
}

// Notices on a phone, where there's little room for both them and a turn.
import test_tabs { BoundingBox, css }
import server/scenarios { becomes_true, wait }
import ../share/bus { seat }
import ./main { play }
import ./page { logbook_column }
import ./party {
  Party, cy_smuggles, ed_and_bo, five_aboard, play_scripted_stop, play_scripted_turn,
}
import ./phone { Phone, Screen, any_notice }

with scenarios, test_tabs

const unreachable = "The server can't be reached. Please try again."
const ding = "Ding! The bus is waiting for you."

fn waiting_for_ann() -> Party {
  party = cy_smuggles()
  for name in ["Bo", "Cy"] { party.take_turn(name) }
  party
}

fn Phone.fail_to_take_turn(self) {
  @tab.set_network(:offline)
  for label in ["Announce 2", "Take my turn"] { @tab.click(label) }
  wait(35s)
  expect @tab.has_text(css("body"), unreachable)
}

test "a turn that couldn't be sent is forgotten at the next stop, whose button leads to the form" {
  set_time_limit(2m)
  play(() => {
    party = waiting_for_ann()
    ann = Phone(party, "Ann", each(Screen.all))
    ann.fail_to_take_turn()
    party.leave_stragglers("Bo")
    ann.tab.set_network(:ok)
    expect becomes_true(20s, () => ann.tab.is_visible("Stop 2 of 4"))
    wait(1s)
    expect not ann.tab.has_text(css("body"), unreachable) and ann.notice_boxes().is_empty()

    ann.scroll_to_top()
    ann.tap_middle("Go to your turn")
    expect ann.is_clear(css(".reading")) and ann.is_clear("Take my turn")
  })
}

test "someone who stays offline can read why at the top of the page, and go back to their turn" {
  set_time_limit(2m)
  play(() => {
    ann = Phone(waiting_for_ann(), "Ann", each(Screen.all))
    ann.fail_to_take_turn()
    ann.scroll_to_top()
    expect ann.is_clear("Go to your turn") and ann.can_read(unreachable)
    ann.tap_middle("Go to your turn")
    expect ann.is_clear(css(".reading")) and ann.is_clear("Take my turn")
  })
}

test "a refusal that comes with the next stop is still shown" {
  play(() => {
    party = waiting_for_ann()
    ann = Phone(party, "Ann", :small)
    ann.tab.set_network(:offline)
    party.leave_stragglers("Bo")
    for label in ["Announce 2", "Take my turn"] { ann.tab.click(label) }
    ann.tab.set_network(:ok)
    wait(20s)
    expect ann.tab.is_visible("Stop 2 of 4") and ann.can_read("The bus isn't at that stop now.")
  })
}

test "a failure goes at the vote too, even if its owner had turned to something else" {
  play(() => {
    party = cy_smuggles()
    party.pass_stops(3)
    for name in ["Bo", "Cy"] { party.take_turn(name) }
    ann = Phone(party, "Ann", :small)
    ann.tab.set_network(:offline)
    for label in ["Announce 2", "Take my turn"] { ann.tab.click(label) }
    wait(2s)
    if each(true, false) { ann.tab.click("Take a peek") } else { ann.tab.hide() }
    party.leave_stragglers("Bo")
    ann.tab.set_network(:ok)
    ann.tab.show()
    expect becomes_true(20s, () => ann.tab.is_visible("Time to vote"))
    wait(1s)
    expect ann.notice_boxes().is_empty() and ann.is_clear("Go to your vote")
  })
}

test "a message that couldn't be sent has its error beside it, even at the next stop" {
  play(() => {
    party = waiting_for_ann()
    ann = party.open("Ann")
    ann.set_network(:offline)
    ann.type("Message", "Wait for me!")
    ann.click("Send")
    party.leave_stragglers("Bo")
    ann.set_network(:ok)
    expect becomes_true(20s, () => ann.is_visible("Stop 2 of 4"))
    wait(1s)
    expect ann.texts(css(".chatter .form-error")) == [unreachable] and ann.count(any_notice) == 0
  })
}

test "someone who hears the bell goes to their turn and takes it, dismissing nothing" {
  set_time_limit(2m)
  play(() => {
    party = waiting_for_ann()
    ann = Phone(party, "Ann", each(Screen.all))
    party.ring_bell("Bo")
    wait(1s)
    for target in ["Go to your turn", "Announce 2", "Take my turn"] {
      expect ann.can_read(ding)
      ann.tap_middle(target)
    }

    expect ann.tab.is_visible("Stop 2 of 4") and logbook_column(ann.tab, 2)[0] == "2 1A"
  })
}

test "at the vote, the bell reaches the foot of the page, and leaves the way to vote clear" {
  set_time_limit(2m)
  play(() => {
    party = cy_smuggles()
    party.pass_stops(4)
    party.vote("Bo", seat("3C"))
    ann = Phone(party, "Ann", each(Screen.all))
    ann.tab.scroll_by(css(".logbook"), 0.0, 4000.0)
    party.ring_bell("Bo")
    wait(1s)
    expect ann.can_read(ding)
    ann.scroll_to_top()
    ann.tap_middle("Go to your vote")
    expect ann.can_read(ding) and ann.is_clear("Cast my vote")
  })
}

// ## Any mix of notices
// Ed is the smuggler, and both house rules are on, so his forms are the longest that there are.

type Mishap = bell | outage | back_online | failed_send | late_send
type Mishaps = List<Mishap> where it.size <= 4

fn play_all_but_ed(party: Party) {
  for name in party.names.filter(it => it != "Ed") {
    if party.view(name).stage == :voting {
      party.vote(name, seat("3C"))
    } else {
      play_scripted_turn(party, name)
    }
  }
}

fn Phone.send_form(self) {
  if @tab.is_visible("Cast my vote") {
    @tab.type("Seat to search", "1A")
    @tab.click("Cast my vote")
  } else {
    if @tab.is_visible(css(".slide")) { @tab.click(css(".slide:first-of-type")) }
    for label in ["Announce 2", "Take my turn"] { @tab.click(label) }
  }
}

fn Phone.suffer(self, mishap: Mishap, party: Party) {
  match mishap {
    :bell => party.ring_bell("Bo")
    :outage => @tab.set_network(:offline, optional: true)
    :back_online => @tab.set_network(:ok)
    :failed_send => {
      @tab.set_network(:offline)
      @send_form()
      wait(30s)
    }
    :late_send => if party.view("Ed").stage != :voting {
      @tab.set_network(:offline, optional: true)
      party.leave_stragglers("Bo")
      play_all_but_ed(party)
      @send_form()
      @tab.set_network(:ok)
    }
  }

  wait(5s)
}

// At the vote, the readings are those of the last whiff.
fn Phone.has_clear_form(self) -> Bool {
  @is_clear(css(".reading")) and @is_clear(css("#turn button.primary"))
}

// He goes to the form from the top of the page, and then from the foot if it's out of sight there.
fn Phone.find_form(self) {
  @scroll_to_top()
  @tap_middle(css(".to-turn"))
  expect @has_clear_form()

  @tab.scroll_by(css("#turn"), 0.0, 4000.0)
  wait(1s)
  if not @tab.is_visible(css(".to-turn")) { @scroll_to_top() }
  @tap_middle(css(".to-turn"))
  expect @has_clear_form()
}

fn ride_through(screen: Screen, is_at_vote: Bool, is_face_up: Bool, mishaps: [Mishap]) {
  party = ed_and_bo()
  if is_at_vote {
    for _ in 0..4 { play_scripted_stop(party) }
  }

  play_all_but_ed(party)
  ed = Phone(party, "Ed", screen)
  if is_face_up { ed.tab.click("Take a peek") }
  ed.find_form()
  for mishap in mishaps {
    title = ed.tab.title()
    ed.suffer(mishap, party)

    // A new stop takes him back to the top.
    if ed.tab.title() == title { expect ed.has_clear_form() }
    ed.find_form()
  }
}

test "whatever has gone wrong, the button is clear, and so is the form that it leads to" (
  screen: Screen,
  is_at_vote: Bool,
  is_face_up: Bool,
  mishaps: Mishaps,
) {
  set_time_limit(5m)
  play(() => ride_through(screen, is_at_vote, is_face_up, mishaps))
}

test "the longest forms stay clear on the smallest screen, with several notices at once" {
  set_time_limit(2m)
  mishaps: List<Mishap> = [:failed_send, :back_online, :bell, :outage]
  play(() => ride_through(:small, each(false, true), true, mishaps))
}

// If this fails, site/notice_layout.css says what to change.
test "the longest forms fit below the notices' room, on a narrow screen of any height" {
  set_time_limit(2m)
  play(() => {
    party = ed_and_bo()
    for _ in 0..each(0, 4) { play_scripted_stop(party) }
    play_all_but_ed(party)
    ed = Phone(party, "Ed", :small)
    ed.tab.click("Take a peek")
    ed.tap_middle(css(".to-turn"))
    gap_below_form = F64(Screen.small.height) - foot_of(ed.tab.bounding_box(css("#turn")))

    // With a toast in it, their list reaches down to the end of the room.
    party.ring_bell("Bo")
    wait(1s)
    for height in Screen.small.height..=Screen.large.height by 10 {
      ed.tab.resize(Screen.small.width, height)
      readings = ed.tab.bounding_boxes(css(".reading"))[0]
      needed = foot_of(ed.tab.bounding_box(css("#turn"))) + gap_below_form - readings.y
      expect needed <= F64(height) - foot_of(ed.tab.bounding_box(css(".toasts")))
    }
  })
}

fn foot_of(box: BoundingBox) -> F64 { box.y + box.height }

test "toasts from the lobby hide neither the bell nor a form" {
  play(() => {
    party = five_aboard()
    ed = Phone(party, "Ed", :small)
    for _ in 0..3 { ed.tab.click("Copy link") }
    _ = party.depart_with(smuggler: "Ed", fruit: "3C", accomplice: "Bo")
    for _ in 0..4 { play_scripted_stop(party) }
    play_all_but_ed(party)
    party.ring_bell("Bo")
    wait(1s)
    ed.tap_middle("Go to your vote")
    expect ed.tab.count(css(".toast")) == 3 and ed.can_read(ding) and ed.has_clear_form()
  })
}

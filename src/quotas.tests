// One account mustn't be able to fill the server, since every bus on it would then be stranded.
import test_tabs { css, open_tab }
import server/scenarios { kill, start, wait }
import ../share/bus { seat }
import ./boarding
import ./chat
import ./main { play }
import ./page { sign_in_by_form }
import ./party { Party, on_the_road }

with scenarios

test "someone can host 200 rides a day, and can then still play and board" {
  play(() => {
    party = on_the_road()
    (ann, hosting) = (party.host(), Server.boarding.host())
    codes = List.filled_by(199, _ => ann.send(hosting))
    party.play_out(is_found: true)
    kill()
    start([])

    again = Server.boarding.ride_again(party.code)
    for call in [hosting, again] {
      expect ann.send(call) fails e and e.message.starts_with("You've hosted 200 rides today")
    }

    expect party.client("Bo").send(again) == ann.send(again)

    // A canceled ride takes no room, so it doesn't count.
    ann.send(Server.boarding.cancel(codes[0]))
    expect ann.send(hosting) succeeds
    wait(24h)
    expect ann.send(hosting) succeeds
  })
}

test "someone can send 1,000 messages a day, over all their buses" {
  set_time_limit(2m)
  play(() => {
    party = Party(["Ann", "Bo"])
    ann = party.host()
    for _ in 0..20 {
      code = ann.send(Server.boarding.host())
      for _ in 0..50 { ann.send(Server.chat.say(code, "Phew.")) }
    }

    saying = Server.chat.say(party.code, "One more thing.")
    expect ann.send(saying) fails e and e.message.starts_with("You've sent 1,000 messages today")
    expect party.client("Bo").send(saying) succeeds
    wait(24h)
    expect ann.send(saying) succeeds
  })
}

const out_of_changes = "You've saved 5,000 changes today. Please try again later."

test "someone who keeps switching a house rule is stopped, and can look on while others play"
    with test_tabs {
  set_time_limit(5m)
  play(() => {
    (ann, bo) = (Party(["Ann"]), Party(["Bo"]))
    switch = [true, false].map(it => Server.boarding.set_last_whiff(ann.code, it))

    // Hosting was the first change.
    for i in 0..4_999 { ann.host().send(switch[i % 2]) }
    for call in [switch[1], Server.chat.say(ann.code, "Hello?")] {
      expect ann.host().send(call) fails e and e.message == out_of_changes
    }

    tab = open_tab("/rides/{ann.code}", browser: "laptop")
    sign_in_by_form(tab, "Ann", "a-password")
    tab.click("One last whiff")
    expect tab.texts(css(".notice p")) == [out_of_changes] and tab.is_checked("One last whiff")
    for label in ["Ann's menu", "Sign out"] { tab.click(label) }
    expect tab.is_visible("Get a bus pass")
    tab.close()

    expect ann.view("Ann").has_last_whiff
    expect bo.host().send(Server.boarding.board(ann.code)) == ann.code
    bo.add_regulars(2)
    bo.depart()
    bo.pass_stops(4)
    bo.vote("Bo", seat("3C"))
    expect bo.view("Bo").stage is :over(_)

    wait(48h)
    ann.host().send(switch[1])
    expect not ann.view("Ann").has_last_whiff
  })
}

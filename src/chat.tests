import test_tabs { css }
import server/scenarios { becomes_true }
import ./account { joined }
import ./main { play }
import ./party { Party }

with scenarios

test "what's said reaches everyone on that bus, in order, and no other bus" with test_tabs {
  play(() => {
    (party, other) = (Party(["Ann", "Bo"]), Party(["Mal"]))
    other.host().send(Server.chat.say(other.code, "Anyone there?"))
    (ann, bo) = (party.open("Ann"), party.open("Bo"))
    for (tab, text) in [(ann, "What's that smell?"), (bo, "<b>Not me</b>")] {
      tab.type("Message", text)
      tab.click("Send")
      expect tab.value("Message") == ""
      scenarios.wait(2s)
    }

    expect ann.texts(css(".message p")) == ["What's that smell?", "<b>Not me</b>"]
    expect ann.texts(css(".message small")) == ["You", "Bo"]
  })
}

test "a stranger can't listen or speak, and nobody can say nothing" {
  play(() => {
    (party, stranger) = (Party(["Ann"]), joined("Mal"))
    expect stranger.send(Server.chat.messages(party.code)) fails e and e.kind is :not_found
    expect stranger.send(Server.chat.say(party.code, "Hi")) fails e and e.kind is :not_found
    blank = "\{\"code\":\"{party.code}\",\"text\":\" \"}"
    expect party.host().post("/_calls/chat/say", blank).contains("up to 280 characters")
  })
}

test "only the latest 200 messages are kept" {
  play(() => {
    party = Party(["Ann"])
    for number in 1..=202 { party.host().send(Server.chat.say(party.code, "{number}")) }
    kept = party.host().send(Server.chat.messages(party.code))
    expect kept.size == 200 and kept[0].text == "3" and kept[199].text == "202"
  })
}

import test_tabs { css }
import server/scenarios { becomes_true }
import ./main { play }
import ./party { Party, joined }

with scenarios

test "what's said reaches everyone on that bus, in order, and no other bus" with test_tabs {
  play(() => {
    (party, other) = (Party(["Ann", "Bo"]), Party(["Mal"]))
    other.host().send(Server.chat.say(other.code, "Anyone there?"))
    (ann, bo) = (party.open("Ann"), party.open("Bo"))
    for (tab, text) in [(ann, "What's that smell?"), (bo, "<b>Not me</b>")] {
      tab.type("Message", text)
      tab.click("Send")
      expect tab.value("Message") == ""
      scenarios.wait(2s)
    }

    expect ann.texts(css(".message p")) == ["What's that smell?", "<b>Not me</b>"]
    expect ann.texts(css(".message small")) == ["You", "Bo"]
  })
}

test "a stranger can't listen or speak, and nobody can say nothing" {
  play(() => {
    (party, stranger) = (Party(["Ann"]), joined("Mal"))
    expect stranger.send(Server.chat.messages(party.code)) fails e and e.kind is :not_found
    expect stranger.send(Server.chat.say(party.code, "Hi")) fails e and e.kind is :not_found
    blank = "\{\"code\":\"{party.code}\",\"text\":\" \"}"
    expect party.host().post("/_calls/chat/say", blank).contains("up to 280 characters")
  })
}

test "a message may have 280 characters, however many bytes they take, and no more" with test_tabs {
  play(() => {
    party = Party(["Ann"])
    (ann, longest) = (party.open("Ann"), "榴".repeat(280))
    for text in [longest, longest + "榴"] {
      ann.type("Message", text)
      ann.click("Send")
    }

    refusal = "Say something, in up to 280 characters."
    expect ann.is_visible(refusal)
    too_long = "\{\"code\":\"{party.code}\",\"text\":\"{longest}榴\"}"
    expect party.host().post("/_calls/chat/say", too_long).contains(refusal)
    expect party.open("Ann").texts(css(".message p")) == [longest]
  })
}

test "only the latest 200 messages are kept" {
  play(() => {
    party = Party(["Ann"])
    for number in 1..=202 { party.host().send(Server.chat.say(party.code, "{number}")) }
    kept = party.host().send(Server.chat.messages(party.code))
    expect kept.size == 200 and kept[0].text == "3" and kept[199].text == "202"
  })
}

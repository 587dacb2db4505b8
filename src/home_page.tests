import test_tabs { css, open_tab }
import server/scenarios
import ./main { play }
import ./page { join_by_form }
import ./party { Party, joined }
import ./phone { Screen }

with scenarios, test_tabs

test "a newcomer follows the host's link, makes an account and boards" {
  play(() => {
    ann = joined("Ann").open_tab("/")
    ann.click("Host a ride")
    code = ann.texts(css(".ride-code"))[0]
    ann.click("Copy link")
    expect ann.copied() is some(link) and link.ends_with("/board/{code}")

    bo = open_tab("/board/{code}", browser: "phone")
    expect bo.is_visible("How to play")
    join_by_form(bo, "Bo")
    bo.click("Board the bus")
    expect bo.address() == "/rides/{code}" and bo.is_visible("2 of 10")
  })
}

test "someone mistypes a code, boards, and finds the ride on their first screen" {
  play(() => {
    (party, bo) = (Party(["Ann"]), joined("Bo").open_tab("/"))
    expect bo.is_visible("The rides that you host or board will be listed here.")
    bo.type("Ride code", "NOSUCH")
    bo.click("Board")
    expect bo.is_visible("No bus has that code.")
    bo.type("Ride code", party.code.lower_ascii())
    bo.click("Board")
    bo.click("Who Brought the Durian")
    bo.click("Ann, Bo")
    expect bo.address() == "/rides/{party.code}"
  })
}

test "the rules can be read from any screen" {
  play(() => {
    ann = Party(["Ann"]).open("Ann")
    ann.click("How to play")
    for rule in ["One last whiff.", "An accomplice.", "Their cover story."] {
      expect ann.is_visible(rule)
    }

    for words in ["take your turn with your ticket face down", "it rolls one seat by lot"] {
      expect ann.has_text(css("dialog"), words)
    }

    expect ann.bounding_box(css("dialog h2")).y > 0.0
    expect ann.texts(css(".example .smell")).join("") == "23213432232112100100"
    ann.resize(Screen.medium.width, Screen.medium.height)
    expect not ann.overflows_horizontally(css("dialog"))
    ann.click("Got it")
    expect not ann.is_visible("After four stops, vote.")
  })
}

import test_tabs { BrowserTab, open_tab }
import server/scenarios { anonymous, checkpoint, kill, start }
import ./account
import ./main { play }
import ./page { join_by_form, sign_in_by_form }
import ./party { Party }

with scenarios

const pickles = "back-seat-pickles"
const refusal = "That isn't the invitation word."

fn join_with_word(tab: BrowserTab, name: Str, word: Str) {
  tab.type("Invitation word", word)
  join_by_form(tab, name)
}

test "with an invitation word set, a stranger can't make an account" {
  play(() => {
    start(["JOIN_WORD={pickles}"])
    word = each("", " ", "Back-Seat-Pickles", "back-seat-pickle", "back-seat-pickles!")
    expect anonymous().send(Server.account.join("Mal", "a-password", word)) fails e
      and e.message == refusal
    expect anonymous()
      .post("/_calls/account/join", `{"name":"Mal","password":"a-password"}`)
      .contains(refusal)
    expect anonymous().send(Server.account.sign_in("Mal", "a-password")) fails e
      and e.message == "Those details don't match an account."
  })
}

test "without the word, a stranger isn't told which names are taken" {
  play(() => {
    _ = Party(["Ann"])
    start(["JOIN_WORD={pickles}"])
    expect anonymous().send(Server.account.join(each("Ann", "Auntie Mei"), "a-password")) fails e
      and e.message == refusal
  })
}

test "a friend's link and the word lead to their bus, and signing in needs no word" with test_tabs {
  play(() => {
    party = Party(["Ann"])
    start(["JOIN_WORD={pickles}"])
    ann = open_tab("/", browser: "laptop")
    sign_in_by_form(ann, "Ann", "a-password")
    expect ann.is_visible("Ann's menu")

    bo = open_tab("/board/{party.code}")
    for wrong in ["", "Back-Seat-Pickles"] {
      join_with_word(bo, "Bo", wrong)
      expect bo.is_visible(refusal)
      expect anonymous().post_call(Server.account.sign_in("Bo", "a-password")).status() != 200
    }

    join_with_word(bo, "Bo", " {pickles} ")
    bo.click("Board the bus")
    expect party.seating() == ["Ann 1A", "Bo 5D"]
  })
}

test "with the word unset or empty, the form asks for none" with test_tabs {
  play(() => {
    if each(false, true) { start(["JOIN_WORD="]) }
    tab = open_tab("/")
    expect not tab.is_visible("Invitation word")
    join_by_form(tab, "Bo")
    expect tab.is_visible("Bo's menu")
  })
}

test "a form that was opened before the word was set goes on to ask for it" with test_tabs {
  play(() => {
    tab = open_tab("/")
    start(["JOIN_WORD={pickles}"])
    join_by_form(tab, "Bo")
    expect tab.is_visible(refusal)
    join_with_word(tab, "Bo", pickles)
    expect tab.is_visible("Bo's menu")
  })
}

test "the server won't start with a word of under 12 characters, and says why" {
  play(() => {
    kill()
    word = each("pickles", "eleven-long", "   pickles   ", " ", "榴莲榴莲榴莲")
    ended = scenarios.run_command("JOIN_WORD='{word}'")
    expect ended.exit_code == 2
      and ended.stderr.contains("JOIN_WORD: must have at least 12 characters")
    expect not ended.stderr.contains("pickles")

    start(["JOIN_WORD= twelve-long! "])
    anonymous().send(Server.account.join("Bo", "a-password", "twelve-long!"))
  })
}

test "the word isn't sent, logged or saved" {
  play(() => {
    since = checkpoint()
    start(["JOIN_WORD={pickles}"])
    replies = [
      anonymous().post_call(Server.account.needs_invitation()),
      anonymous().post_call(Server.account.join("Mal", "a-password", "a-wrong-word")),
      anonymous().post_call(Server.account.join("Bo", "a-password", pickles)),
    ]

    expect replies.map(it => it.status()) == [200, 400, 200]
    expect not replies.any(it => it.contains(pickles))
    expect since.places_reached(pickles).is_empty()
    expect scenarios.count_writes_containing(pickles) == 0
  })
}

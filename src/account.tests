import test_tabs { BrowserTab, css, open_tab }
import server/members
import server/saved_state
import server/scenarios { TestClient, anonymous, as_user }
import ./boarding
import ./main { play, play_after }
import ./page { join_by_form, sign_in_by_form }
import ./party { Party, joined }

test "signing in takes the right password, which its owner can change" with scenarios, test_tabs {
  play(() => {
    (_, tab) = (joined("Ann"), open_tab("/"))
    sign_in_by_form(tab, "Ann", "a-wrong-one")
    expect tab.is_visible("Those details don't match an account.")
    sign_in_by_form(tab, "ann ", "a-password")
    tab.visit("/account")
    tab.type("Current password", "a-password")
    tab.type("New password", "another-password")
    tab.click("Change password")
    expect tab.is_visible("Your password has been changed.")

    tab.click("Ann's menu")
    tab.click("Sign out")
    sign_in_by_form(tab, "Ann", "another-password")
    expect tab.is_visible("Host a ride")
  })
}

test "a name that's taken is refused, whatever its case or spaces" with scenarios, test_tabs {
  play(() => {
    (_, tab) = (joined("Ann"), open_tab("/"))
    join_by_form(tab, each(" ANN ", "auntie mei"))
    expect tab.is_visible("That name is taken.")
    join_by_form(tab, "Ann/Lee")
    expect tab.is_visible("Try a name with just letters, digits and spaces.")
    join_by_form(tab, "Ann Lee")
    expect tab.is_visible("Ann Lee's menu")
  })
}

test "a name may have 16 characters, and no more" with scenarios, test_tabs {
  play(() => {
    (tab, refusal) = (open_tab("/"), "Enter a name of up to 16 characters.")
    join_by_form(tab, "Wilhelmina Marian")
    expect tab.is_visible(refusal)
    expect anonymous()
      .post("/_calls/account/join", `{"name":"Wilhelmina Marian","password":"a-password"}`)
      .contains(refusal)

    join_by_form(tab, "Wilhelmina Maria")
    expect tab.is_visible("Wilhelmina Maria's menu")
  })
}

test "a name that the page would show as someone else's is refused" with scenarios {
  play(() => {
    _ = joined("Ann Lee")
    joining = Server.account.join(each("Ann  Lee", "Auntie  Mei", "You"), "a-password")
    expect anonymous().post_call(joining).status() == 400
  })
}

// Spaces go before, between and after the words.
data Spelling { gaps: (Gap, Gap, Gap), is_shouted: Bool }
type Gap = Int where 0 <= it <= 2

fn Spelling.of_name(self, name: Str) -> Text {
  spaced = " ".repeat(@gaps.0) + name.replace(" ", " ".repeat(@gaps.1)) + " ".repeat(@gaps.2)
  if @is_shouted { spaced.upper_ascii() } else { spaced }
}

test "however a newcomer spaces their name, no two names read the same" (spelling: Spelling)
    with scenarios {
  play(() => {
    party = Party(["Ann Lee"])
    party.add_regulars(1)
    for name in ["Ann Lee", "Auntie Mei", "You"] {
      reply = anonymous().post_call(Server.account.join(spelling.of_name(name), "a-password"))
      if reply.status() == 400 { continue }
      _ = as_user("Mal").with_login(reply).send(Server.boarding.board(party.code))
    }

    // The chat calls its reader "You".
    shown = party.view("Ann Lee").passengers.map(it => it.name) + ["You"]
    expect Set.of(shown.map(it => it.lower_ascii().words().list().join(" "))).size == shown.size
  })
}

test "a name that hides a Cyrillic or Greek letter among Latin ones is refused"
    with scenarios, test_tabs {
  play(() => {
    (_, tab) = (joined("Ann"), open_tab("/"))
    join_by_form(tab, each("\u{410}nn", "\u{410}untie Mei", "B\u{3bf}"))
    expect tab.is_visible("Use one alphabet in a name.")
  })
}

test "a name in one alphabet is accepted, and so is Latin with Chinese" with scenarios {
  play(() => {
    for name in ["Zoë", "Иван", "Иван 2", "美玲", "Mei 美玲"] {
      expect joined(name).send(Server.account.my_name()) == name
    }
  })
}

// Saves the account that the settings NAME and PASSWORD give, without the checks on joining. The
// library calls it an admin, which means nothing to this app.
fn add_old_account() {
  {
    with saved_state.Store = database.open(state.store_options) {
      members.add_admin_from_env_with("NAME", "PASSWORD", database, (draft, user) => {
        draft.state.names.insert(user.id, "\u{410}nn")
      })
    }
  } catch e {
    panic("{e}")
  }
}

test "an account that already has a mixed name still signs in" with scenarios {
  play_after(add_old_account, ["NAME=\u{410}nn", "PASSWORD=a-password"], () => {
    reply = anonymous().post_call(Server.account.sign_in("\u{410}nn", "a-password"))
    expect as_user("Ann").with_login(reply).send(Server.account.my_name()) == "\u{410}nn"
  })
}

// Pieces of a name. A look-alike is a Cyrillic or Greek letter.
table Piece   | text: Str  | is_latin: Bool | is_look_alike: Bool {
  plain       | "n"        | true           | false
  accented    | "ë"        | true           | false
  vietnamese  | "ễ"        | true           | false
  cyrillic    | "\u{410}"  | false          | true
  komi        | "\u{501}"  | false          | true
  greek       | "\u{3bf}"  | false          | true
  old_greek   | "\u{1f40}" | false          | true
  chinese     | "美"       | false          | false
  digit       | "2"        | false          | false
  second_word | " 7"       | false          | false
}

type Pieces = List<Piece> where 1 <= it.size <= 6

test "a new name is refused just when it mixes Latin with Cyrillic or Greek" (pieces: Pieces)
    with scenarios {
  play(() => {
    name = pieces.map(it => it.text).join("")
    joining = Server.account.join(name, "a-password")
    if pieces.any(it => it.is_latin) and pieces.any(it => it.is_look_alike) {
      expect anonymous().send(joining) fails e and e.message == "Use one alphabet in a name."
      expect anonymous().post_call(Server.account.sign_in(name, "a-password")).status() != 200
    } else {
      anonymous().send(joining)
    }
  })
}

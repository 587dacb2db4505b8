// The invitation word. Quotas are for each account, so they only protect the server if strangers
// can't make accounts.
import calls
import settings { Secret }
import sha256
import unicode

const min_word_length = 12

// With no word, anyone may join.
pub type Invitation { word: Secret? }

pub fn Invitation.from_settings() -> Invitation {
  word = settings.secret("JOIN_WORD")
  if word is some(given) and unicode.trim(given.expose()).char_count() < min_word_length {
    fail settings.invalid("JOIN_WORD", "must have at least {min_word_length} characters")
  }

  Invitation { word }
}

pub fn Invitation.is_needed(self) -> Bool { @word is not none }

pub fn Invitation.check_word(self, typed: Str) {
  claim if @word is some(right) {
    succeeds == (unicode.trim(typed) == unicode.trim(right.expose()))
  } else {
    succeeds
  }

  word = @word else return
  if not sha256.constant_time_eq(unicode.trim(typed), unicode.trim(word.expose())) {
    fail calls.invalid("That isn't the invitation word.", field: "word")
  }
}

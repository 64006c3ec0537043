// The code that the operator may require of anyone who signs up.
import error
import settings
import sha256
import server/account
import server/http { Request }

const min_chars = 16

// Only the hash is kept, so the code can't be logged or stored. It's none if sign-up is open.
pub type JoinCode { hash: [u8; 32]? }

pub fn from_settings() -> JoinCode {
  // `settings.secret` would take an empty code for one that isn't set, and so leave sign-up open.
  code = Env.get("JOIN_CODE") else return JoinCode { hash: none }
  if code.char_count() < min_chars {
    fail settings.invalid("JOIN_CODE", "has to be at least {min_chars} characters long")
  }

  JoinCode { hash: sha256.sha256(code) }
}

pub fn JoinCode.permit_sign_up(self, request: Request) {
  claim if @hash is none { succeeds }
  claim if succeeds and @hash is some(expected) {
    any account.text_if_sent(_, _) returned given {
      given is some(text) and sha256.sha256(text) == expected
    }
  }

  hash = @hash else return

  // A body that can't be read, or a `join_code` that isn't text, doesn't have the code either.
  sent = account.text_if_sent(request, "join_code") catch _ { none }
  if sent is some(code) and sha256.constant_time_eq(sha256.sha256(code), hash) { return }
  fail error.forbidden("the join code is missing or wrong", code: "bad_join_code")
}

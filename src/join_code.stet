// The code that the school hands its families and staff, so that a stranger can't sign up.
import error
import settings
import sha256
import server/account
import server/http { Request }
import server/rate

// With no secret, sign-up is open.
pub type JoinCode { secret: settings.Secret? }

pub fn JoinCode.from_setting() -> JoinCode {
  // `settings` takes an empty value for none, which would let a slip in a script open sign-up.
  is_set = Env.names().has("JOIN_CODE")
  secret = settings.secret("JOIN_CODE")
  if is_set and not 8 <= (secret?.expose().exact_bytes().size else 0) <= 200 {
    fail settings.invalid("JOIN_CODE", "must have 8 to 200 bytes")
  }

  JoinCode { secret }
}

// This leaves room for the typing slips of many families who share the school's address.
const wrong_guesses = rate.Rate { name: "join codes", n: 60, per: 1h, burst: 30 }

// Fails unless sign-up is open, or the request has the code.
pub fn check(request: Request) {
  claim if succeeds {
    any settings.Given<JoinCode>.get() returned given {
      given.secret is not some(wanted) or any account.text_in(_, field) returned sent {
        field == "code" and sent.bytes == wanted.expose().bytes
      }
    }
  }

  secret = settings.Given<JoinCode>.get().secret else return

  // Past the limit the right code is refused too, or a guesser would still learn when it was right.
  address = "{request.source()}"
  guess = rate.try_charge(wrong_guesses, address, 1)
    else fail rate.over_limit_error(wrong_guesses, address)
  sent: Text? = account.text_in(request, "code") catch _ { none }
  if sent is some(code) and sha256.constant_time_eq(code, secret.expose()) {
    return rate.refund(wrong_guesses, take guess)
  }

  rate.commit(take guess)
  fail error.forbidden("signing up needs the school's code", code: "bad_code")
}

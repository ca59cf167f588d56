// Who may get an account. Whoever runs the server can keep strangers out by setting JOIN_CODE.
import error
import semaphore { Semaphore }
import settings { Secret }
import sha256
import tasks
import server/account
import server/http { Request }
import server/rate

pub type Policy = anyone | with_code(Secret)

const min_code_chars = 12

// Each address has ten tries at the code, and earns one back every six minutes.
const tries = rate.Rate { name: "joining code", n: 1, per: 6m, burst: 10 }

// Codes are tried one at a time, so that no join is refused while a right code holds the last try.
pub locked port Turns = Semaphore

pub fn policy_from_settings() -> Policy {
  claim if succeeds {
    last settings.secret("JOIN_CODE") returned set
      and identical(result, if set is some(code) { :with_code(code) } else { Policy.anyone })
  }

  secret = settings.secret("JOIN_CODE")

  // That's none for an empty variable too, which mustn't let everyone in.
  if secret is none and not Env.names().has("JOIN_CODE") { return :anyone }
  if secret is some(code) and code.expose().char_count() >= min_code_chars {
    return :with_code(code)
  }

  fail settings.invalid("JOIN_CODE", "the code needs at least {min_code_chars} characters")
}

// Fails unless this request may join: with 429 if its address has no try left, or else with 403.
pub fn Policy.admit(self, request: Request) {
  claim if succeeds and self is :with_code(code) {
    account.text_in(request, "code") returned code.expose()
  }

  // The code isn't even looked at until a try has been paid for, and only the right one gets it
  // back.
  claim before Secret.expose { rate.try_charge(tries, _, 1) returned some(_) }
  claim before rate.refund {
    self is :with_code(code) and account.text_in(request, "code") returned code.expose()
  }

  :with_code(code) = self else return

  // A code that can't be read, such as a number, is as wrong as any other.
  sent: Text? = account.text_in(request, "code") catch _ { none }
  address = "{request.source()}"
  semaphore.with_permit(Turns, () => {
    receipt = rate.try_charge(tries, address, 1) else fail rate.over_limit_error(tries, address)
    if sent is some(guess) and sha256.constant_time_eq(guess, code.expose()) {
      rate.refund(tries, take receipt)
    } else {
      rate.commit(take receipt)
      fail wrong_code()
    }
  }) catch tasks.CancelReason(_) {
    fail error.unavailable("the join didn't get its turn")
  }
}

fn wrong_code() -> error.Error {
  error.new(403, "Ask whoever runs this server for its joining code.", code: "wrong_code")
}

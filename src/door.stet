// Who may join. If JOIN_CODE is set, it's only those who know it.
import error
import settings { Secret }
import sha256
import server/account
import server/http { Request }

const min_code_bytes = 16

// `code` is none if anyone may join.
pub type Door { code: Secret? }

pub fn from_settings() -> Door {
  claim if succeeds and result.code is none {
    any Env.names() returned names { not names.has("JOIN_CODE") }
  }

  // `settings.has` takes an empty variable for an unset one, which would leave the door open.
  if not Env.names().has("JOIN_CODE") { return Door { code: none } }
  if settings.secret("JOIN_CODE") is some(code)
      and code.expose().exact_bytes().size >= min_code_bytes {
    return Door { code }
  }

  fail settings.invalid("JOIN_CODE", "must have at least {min_code_bytes} bytes")
}

// Fails unless the request may make an account.
pub fn Door.admit(self, request: Request) {
  claim if succeeds { Door.opens_to returned true }

  // A code that can't be read, such as a number, is as wrong as any other.
  sent = account.text_if_sent(request, "code") catch _ { none }
  if not @opens_to(sent) {
    fail error.forbidden("Joining needs this server's code.", code: "wrong_code")
  }
}

fn Door.opens_to(self, sent: Text?) -> Bool {
  claim result
    == if @code is some(code) { sent is some(given) and given.bytes == code.expose().bytes }

  code = @code else return true
  sent is some(given) and sha256.constant_time_eq(given, code.expose())
}

// The operator decides who may open a studio, since a few studios can fill a server.
import error
import net
import settings
import sha256

const min_code_chars = 16

pub type Policy { coach_code: settings.Secret?, is_local: Bool }

pub fn read_policy(host: Str) -> Policy {
  coach_code = settings.secret("COACH_CODE")

  // `settings` takes an empty variable as unset, but an empty code is one that's too short.
  is_set = Env.names().has("COACH_CODE")
  if is_set and (coach_code?.expose().char_count() else 0) < min_code_chars {
    fail settings.invalid("COACH_CODE", "must have at least {min_code_chars} characters")
  }

  Policy { coach_code, is_local: net.is_loopback(host) and not settings.has("HOSTS") }
}

// A studio can't be made without one of these.
pub check Approval {}

pub fn Policy.approve(self, sent: Str?) -> Approval {
  // Where there's a code, nothing else will do, even on the server's own machine.
  claim if @coach_code is some(code) { succeeds == (sent is some(text) and text == code.expose()) }
  claim if @coach_code is none { succeeds == @is_local }

  is_approved = match @coach_code {
    some(code) => sent is some(text) and sha256.constant_time_eq(text, code.expose())
    none => @is_local
  }

  if not is_approved {
    fail error.forbidden("opening a studio needs the operator's code", code: "not_approved")
  }

  Approval {}
}

// Who the agency's staff are: those who send its key.
import error
import settings
import sha256
import server/http

const min_key_bytes = 16

// If it has no key, nobody is staff.
pub type Agency { key: settings.Secret? }

pub fn Agency.from_settings() -> Agency {
  key = settings.secret("AGENCY_KEY")
  if key is some(given) and given.expose().exact_bytes().size < min_key_bytes {
    fail settings.invalid("AGENCY_KEY", "must have at least 16 bytes")
  }

  Agency { key }
}

// Creating an audit takes one of these, and only `Agency.admit` makes one.
pub check Staff {}

pub fn Agency.admit(self, request: http.Request) -> Staff {
  claim if succeeds {
    any http.Request.header_bytes(_, name) returned some(sent) {
      name == http.HeaderToRead.of("agency-key")
        and @key is some(key)
        and sent == key.expose().exact_bytes()
    }
  }

  // A header that's sent twice can't be read, and so isn't the key.
  header = request.header_bytes("agency-key") catch error.Error { status: 400, .. } { none }
  if header is some(sent)
      and @key is some(key)
      and sha256.constant_time_eq(sent, key.expose().exact_bytes()) {
    return Staff {}
  }

  fail error.forbidden("Only the agency's staff may create an audit.", code: "not_staff")
}

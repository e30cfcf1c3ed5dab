// Reads ADMIN_TOKEN. `Keys.get` would hide its text, and then nothing could check that it can be
// sent. So this takes it from the same places, and in the same forms.
import codec
import keys { Keys }
import settings

// Returns a key for each text that the administrator may sign in with.
pub fn token_keys() -> List<keys.Key> {
  settings.load(() => {
    written = read_token()
    if not can_be_sent(written) {
      fail invalid("must be UTF-8, with no control character, and no space at either end")
    }

    secret = decoded(written) else fail invalid("must be valid after hex: or base64:")
    if secret.size < 16 { fail invalid("must be at least 16 bytes") }
    if secret.size > 2_048 { fail invalid("must be at most 2,048 bytes") }
    [Keys.from_bytes(written), Keys.from_bytes(secret)]
  })
}

fn invalid(reason: LogLine) -> settings.Invalid { settings.invalid("ADMIN_TOKEN", reason) }

// A key file comes before the variable, and may end in a newline.
fn read_token() -> List<u8> {
  file = settings.path("STET_KEYS/ADMIN_TOKEN") else "/run/secrets/ADMIN_TOKEN"
  line = settings.read_file(file) catch e {
    // If nobody named the folder, it may be another program's, and closed to this one.
    is_absent = e.reason is :missing or (e.reason is :denied and not settings.has("STET_KEYS"))
    if not is_absent { fail invalid("{e}") }
    variable = settings.secret("ADMIN_TOKEN") else fail invalid("is required")
    return variable.expose().exact_bytes()
  }

  copy (line.strip_suffix("\n") else line)
}

// The server trims a request's token, and ignores one that isn't UTF-8 or has a control character.
fn can_be_sent(token: [u8]) -> Bool {
  text = token.utf8() else return false
  text.trim() == text and not text.chars.any(c => c is '\u{0}'..='\u{1f}' | '\u{7f}'..='\u{9f}')
}

fn decoded(written: [u8]) -> List<u8>? {
  if written.strip_prefix("hex:") is some(digits) { return codec.from_hex(digits) }
  if written.strip_prefix("base64:") is some(digits) { return codec.from_base64(digits) }
  copy written
}

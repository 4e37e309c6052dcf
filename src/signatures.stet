// A datagram's sender can be forged, so agents sign their reports with a key that they share.
import codec
import keys
import settings

const min_key_size = 16

// A message whose signature is right. Only this module can make one.
pub type Signed { pub readonly message: List<u8> }

pub fn key_from_env() -> keys.Key {
  key = Keys.get_signing_key("REPORT_KEY") else fail settings.invalid("REPORT_KEY", "isn't set")
  if not keys.has_min_size(key, min_key_size) {
    fail settings.invalid("REPORT_KEY", "needs at least {min_key_size} bytes")
  }

  key
}

// A datagram is a message, a space, and the message's HMAC-SHA-256 in hex.
pub fn verify(key: keys.Key, datagram: [u8]) -> Signed? {
  claim if succeeds and result is some(signed) {
    any keys.verify(used, checked, _) returned some(_) {
      identical(used, key) and checked == signed.message
    }
  }

  (message, last_word) = datagram.trim_end().cut_last(' ')
  signature = try codec.from_hex(try last_word)
  _ = try keys.verify(key, message, signature)
  Signed { message }
}

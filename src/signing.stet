// Anyone can forge a datagram's sender, so each one ends with a space and the HMAC-SHA-256 of what
// comes before, in hex.
import codec
import error
import keys { Key }
import server/config

// Reads a key from the environment. The program doesn't start if one is under 16 bytes.
pub fn load_key(name: Literal) -> Key {
  Keys.get_signing_key(name) else fail config.invalid(name, "isn't set")
}

// Whether whoever has `station_key` could sign for the gates. It tries that, since keys that are
// written differently can sign alike, and either may be a set of keys.
pub fn can_forge(station_key: Key, gate_key: Key) -> Bool {
  :ok(signatures) =
    Keys.sign_by_each(station_key, "probe") else fail error.other("a message couldn't be signed")
  for signature in signatures {
    if keys.verify(gate_key, "probe", signature) is not none { return true }
  }

  false
}

// Returns the message without its signature, or none if that's missing or wrong.
pub fn verified(key: Key, datagram: [u8]) -> [u8]? fails keys.CheckError {
  claim if succeeds and result is some(signed) {
    any keys.verify(used, checked, _) returned some(_) {
      identical(used, key) and checked == signed
    }
  }

  (message, signature) = datagram.trim_end().cut_last(' ')
  _ = try keys.verify(key, message, try codec.from_hex(try signature))
  message
}

pub fn signed(key: Key, message: Str) -> Text {
  :ok(signature) = Keys.sign(key, message) else fail error.other("a message couldn't be signed")
  "{message} {codec.hex(signature)}"
}

// Anyone can forge a datagram's sender, so each one ends with a space and the HMAC-SHA-256 of what
// comes before, in hex.
import codec
import error
import keys { Key }
import server/config
import ./units { Name }

const min_key_size = 16

pub type OperatorKeys = Map<Text, Key>

// Reads a key from the environment. The program doesn't start if one is under 16 bytes.
pub fn load_key(name: Literal) -> Key {
  Keys.get_signing_key(name) else fail config.invalid(name, "isn't set")
}

// Reads each operator's key from the environment. None may match another, or one of `others`.
pub fn load_operator_keys(operators: [Name], others: [Key]) -> OperatorKeys {
  var loaded = OperatorKeys()
  for operator in operators {
    // A key from `Keys.get_any` can't sign, so there would be no way to compare two of those.
    name = "OPERATOR_KEY_{operator.replace("-", "_")}"
    secret = (Env.get_any(name) else fail config.exit_error(2, "{name} isn't set")).exact_bytes()
    if secret.size < min_key_size {
      fail config.exit_error(2, "{name} must be at least {min_key_size} bytes")
    }

    // The others' text may stand for different bytes, as it does after `hex:`.
    key = Keys.from_bytes(secret)
    for other in others + loaded.values() {
      if can_forge(other, key) or keys.equal(other, secret) is not none {
        fail config.exit_error(2, "{name} must differ from every other key")
      }
    }

    loaded[operator] = key
  }

  loaded
}

// Whether whoever has `held` could sign for `other`. It tries that, since keys that are written
// differently can sign alike, and either may be a set of keys.
pub fn can_forge(held: Key, other: Key) -> Bool {
  :ok(signatures) =
    Keys.sign_by_each(held, "probe") else fail error.other("a message couldn't be signed")
  for signature in signatures {
    if keys.verify(other, "probe", signature) is not none { return true }
  }

  false
}

// Returns the message without its signature, or none if that's missing or wrong.
pub fn verified(key: Key, datagram: [u8]) -> [u8]? fails keys.CheckError {
  claim if succeeds and result is some(signed) {
    any keys.verify(used, checked, _) returned some(_) {
      identical(used, key) and checked == signed
    }
  }

  (message, signature) = datagram.trim_end().cut_last(' ')
  _ = try keys.verify(key, message, try codec.from_hex(try signature))
  message
}

pub fn signed(key: Key, message: Str) -> Text {
  :ok(signature) = Keys.sign(key, message) else fail error.other("a message couldn't be signed")
  "{message} {codec.hex(signature)}"
}

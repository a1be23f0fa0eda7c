// Reads what the dispatcher types.
import time
import unicode
import ./freight { Stop }
import ./refusal { Refusal }

// Names are kept in capitals, so that "Acme" and "ACME" are one shipper.
pub fn name(text: Str) -> Text {
  trimmed = unicode.trim(text)
  if trimmed.is_empty() { fail Refusal("a name can't be blank") }
  if trimmed.char_list().any(c => c is ':' | '=' or c.is_unsafe_to_print()) {
    fail Refusal("a name can't have a colon, an equals sign or a control character: {text}")
  }

  unicode.nfc(unicode.upper(trimmed))
}

// Reads a stop with its time from the dock, such as Dallas=9h30m.
pub fn stop(text: Str) -> Stop {
  (place, length) = text.cut('=')
  if length is some(written) and time.parse_duration(written) is some(transit) {
    if transit > 0s and transit.round_down(1m) == transit {
      return Stop { name: name(place), transit }
    }
  }

  fail Refusal("write a stop with its time from the dock, such as Dallas=9h30m, not {text}")
}

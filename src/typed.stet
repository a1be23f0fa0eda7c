// Reads what the dispatcher types.
import time
import unicode
import ./freight { Kg, Stop }
import ./hours { DayTime, Span, Week, Weekday }
import ./refusal { Refusal }

// Names are kept in capitals, so that "Acme" and "ACME" are one shipper.
pub fn name(text: Str) -> Text {
  trimmed = unicode.trim(text)
  if trimmed.is_empty() { fail Refusal("a name can't be blank") }
  if trimmed.char_list().any(c => c is ':' | '=' or c.is_unsafe_to_print()) {
    fail Refusal("a name can't have a colon, an equals sign or a control character: {text}")
  }

  unicode.nfc(unicode.upper(trimmed))
}

// This only catches slips of the finger. No truck takes so long to cross the continent.
const max_transit = 720h

// Reads a stop with its time from the dock, such as Dallas=9h30m.
pub fn stop(text: Str) -> Stop {
  (place, length) = text.cut('=')
  if length is some(written) and time.parse_duration(written) is some(transit) {
    if transit > max_transit {
      fail Refusal("a stop can be at most {max_transit / 1h}h from the dock, not {text}")
    }

    if transit > 0s and transit.round_down(1m) == transit {
      return Stop { name: name(place), transit }
    }
  }

  fail Refusal("write a stop with its time from the dock, such as Dallas=9h30m, not {text}")
}

// This only catches slips of the finger, which could otherwise use up the memory.
const max_group = 10_000

// Reads groups such as 6x450, which is six pallets of 450 kg, and returns each pallet's weight.
pub fn pallets(groups: [Text]) -> List<Kg> {
  var weights = List<Kg>()
  for group in groups {
    (count, kg) = pallet_group(group.lower_ascii()) else fail Refusal(
      "write pallets as a count and the whole kg of each, such as 6x450, not {group}"
    )
    weights.grow_by(count, kg)
  }

  weights
}

fn pallet_group(text: Str) -> (Size, Kg)? {
  (count_text, kg_text) = text.cut('x')
  count = try count_text.parse_digits(10)
  kg = try Kg.of(try (try kg_text).parse_digits(10))
  if 1 <= count <= max_group { (Size(count), kg) } else { none }
}

// Reads pallet numbers as a load list prints them, such as 1-4,7. None may be above `highest`.
pub fn pallet_numbers(text: Str, highest: Size) -> List<Size> {
  var numbers = List<Size>()
  for range in text.split(',') {
    (low_text, high_text) = range.cut('-')
    (some(low), some(high)) = (
      low_text.parse_digits(10),
      (high_text else low_text).parse_digits(10),
    ) else fail Refusal("write pallet numbers as 1-4,7, not {text}")
    if not (1 <= low <= high <= highest) {
      fail Refusal("{range} isn't among the pallet numbers, which run from 1 to {highest}")
    }

    for number in low..=high { numbers.push(Size(number)) }
  }

  numbers
}

// Reads spans such as Mon-Fri=06:00-20:00, or just "always".
pub fn week(words: [Text]) -> Week {
  require not words.is_empty()

  if words is [word] and word.equals_no_case_ascii("always") { return Week {} }
  Week {
    spans: words.map(
      word => span(word) else fail Refusal(
        "write a span as Mon-Fri=06:00-20:00, with rising days from Mon to Sun and rising times up to 24:00, not {word}"
      )
    ),
  }
}

fn span(text: Str) -> Span? {
  (days, some(times)) = text.cut('=') else return none
  (first, last) = days.cut('-')
  (start, some(end)) = times.cut('-') else return none
  (first_day, last_day) = (try weekday(first), try weekday(last else first))
  (opens, closes) = (try day_time(start), try day_time(end))
  if (last is not none and last_day <= first_day) or closes <= opens { return none }
  Span { as_typed: text, first_day, last_day, opens, closes }
}

const day_names: [Str; 7] = ["Mon", "Tue", "Wed", "Thu", "Fri", "Sat", "Sun"]

fn weekday(text: Str) -> Weekday? {
  Weekday(try day_names.find_where(day => day.equals_no_case_ascii(text)))
}

fn day_time(text: Str) -> DayTime? {
  (hour_text, some(minute_text)) = text.cut(':') else return none
  if hour_text.size != 2 or minute_text.size != 2 { return none }

  (hour, minute) = (try hour_text.parse_digits(10), try minute_text.parse_digits(10))
  if minute < 60 { DayTime.of(60 * hour + minute) } else { none }
}

// When two addresses are the same home.
//
// Each address is stored with two keys, and both decide. A unique index on each refuses an address
// whose key is that of one that hasn't been struck off.
// - `address_key` is today's rule, as README.md gives it.
// - `line_key` is the first build's rule, and has never changed. It refuses next to nothing that
//   `address_key` doesn't (NOTES.md has the exception), but it's the one key that every row has.
//
// Stored keys are never rewritten, so an earlier build's row may not have today's `address_key`.
// The first build stored none, and the rule has changed twice since: `in_plain_chars` was added,
// and then `in_plain_letters`. `keys_taken_by_old_rows` in addresses.stet finds such rows, and
// works out today's key from each one's line.
//
// The functions in database.stet only find those rows, and decide nothing. `may_be_old_key` picks
// the rows whose stored key may not be today's, and `rougher_key` narrows them to those that are
// roughly like a new address. `without_lookalikes` and `rough_key` are steps of those two. So if
// the rule changes again, a new migration has to replace those two and their index.
import unicode

// The line's words without their case, with one space between each.
pub fn line_key(line: Str) -> Text {
  unicode.name_key(with_spaces_for_gaps(line).words().list().join(" "))
}

// Two addresses with the same key are the same home.
pub fn address_key(line: Str) -> Text {
  in_plain_letters(with_words_joined(line_key(in_plain_chars(line))))
}

pub fn is_blank(line: Str) -> Bool { line_key(in_plain_chars(line)).is_empty() }

// A space is only kept between digits, so that "Flat 1, 23" isn't "Flat 12, 3", and not even there
// in a postcode such as "CB7 4AA".
pub fn with_words_joined(words: Str) -> Text {
  // A space may have stood between a letter and its accent.
  with_postcode_joined(unicode.nfc(with_breaks_only(words)))
}

// The database's function without_lookalikes has to drop each character that this changes.
fn in_plain_chars(line: Str) -> Text {
  var plain = ""
  for char in line.chars {
    if unicode.is_default_ignorable(char) { continue }
    plain.push_char(match char {
      '\u{2018}' | '\u{2019}' | '\u{2bc}' => '\''
      '\u{2010}'..='\u{2015}' | '\u{2212}' => '-'
      '\u{ff01}'..='\u{ff5e}' => Char(u8(Int(char) - 0xff01) + '!')
      else => char
    })
  }

  plain
}

// Folding case misses that Turkish pairs ı with I and i with İ, and that Greek capitals drop their
// accents. The database's function may_be_old_key has to find each key that this changes.
fn in_plain_letters(key: Str) -> Text {
  var plain = "", is_on_i = false, is_on_greek = false
  for char in unicode.nfd(key).chars {
    if (is_on_i and char == dot_above) or (is_on_greek and char is '\u{301}' | '\u{308}') {
      continue
    }

    plain.push_char(if char == 'ı' { 'i' } else { char })
    if unicode.category(char) is :nonspacing_mark {
      is_on_i = is_on_i and is_sorted_before_dot(char)
    } else {
      is_on_i = char is 'i' | 'ı'
      is_on_greek = unicode.is_letter(char) and unicode.script(char) is :greek
    }
  }

  unicode.nfc(plain)
}

const dot_above: Char = '\u{307}'

// An accent below a letter is put ahead of one above, even if it was typed after it.
fn is_sorted_before_dot(accent: Char) -> Bool {
  typed = "{dot_above}{accent}"
  unicode.nfd(typed) != typed
}

spec fn code_of(char: Char) -> Int { Int(u32(char)) }

fn with_spaces_for_gaps(line: Str) -> Text {
  claim utf8_chars(result) == line.chars.remaining().map(char => spaced_code(char))

  spec var done: List<Char> = []
  var spaced = ""
  for char in line.chars {
    invariant done + _rest.chars.remaining() == line.chars.remaining()
    invariant utf8_chars(spaced) == done.map(one => spaced_code(one))

    spaced.push_char(if char.is_space() or char is ',' | '.' { ' ' } else { char })
    spec done = done + [char]
  }

  spaced
}

spec fn spaced_code(char: Char) -> Int {
  if char.is_space() or char == ',' or char == '.' { 32 } else { code_of(char) }
}

// Every character but the spaces, with one space wherever there were any between two digits.
spec fn breaks_only(chars: [Char]) -> [Char] {
  // Nothing but a space is ever lost or added, so no other difference can be overlooked.
  claim result.filter(char => char != ' ') == chars.filter(char => char != ' ')

  last = chars.last() else return []
  before = chars[..chars.size - 1]
  if last == ' ' { return breaks_only(before) }
  is_break = before.last() == ' ' and ends_in_digit(before) and unicode.is_digit(last)
  breaks_only(before) + if is_break { [' ', last] } else { [last] }
}

// Spaces at the end are passed over.
spec fn ends_in_digit(chars: [Char]) -> Bool {
  last = chars.last() else return false
  if last == ' ' { ends_in_digit(chars[..chars.size - 1]) } else { unicode.is_digit(last) }
}

fn with_breaks_only(words: Str) -> Text {
  claim utf8_chars(result) == breaks_only(words.chars.remaining()).map(char => code_of(char))

  spec var done: List<Char> = []
  var joined = "", is_after_digit = false, is_after_space = false
  for char in words.chars {
    invariant done + _rest.chars.remaining() == words.chars.remaining()
    invariant utf8_chars(joined) == breaks_only(done).map(one => code_of(one))
    invariant is_after_digit == ends_in_digit(done) and is_after_space == (done.last() == ' ')

    if char != ' ' {
      if is_after_space and is_after_digit and unicode.is_digit(char) { joined.push(' ') }
      joined.push_char(char)
      is_after_digit = unicode.is_digit(char)
    }

    is_after_space = char == ' '
    spec done = done + [char]
  }

  joined
}

fn with_postcode_joined(key: Str) -> Text {
  // The last break goes exactly when the end of a postcode follows it, and nothing else does.
  claim if key.find_last(' ') is some(at) and is_end_of_postcode(key[at + 1..]) {
    result.bytes == key.bytes[..at] + key.bytes[at + 1..]
  } else {
    result == key
  }

  if key.cut_last(' ') is (start, some(end)) and is_end_of_postcode(end) {
    start + end
  } else {
    key
  }
}

// One digit and two letters, each with any accents that it has.
fn is_end_of_postcode(text: Str) -> Bool {
  unicode.graphemes(text).filter_map(shown => shown.chars.first()) is [digit, first, second]
    and unicode.is_digit(digit)
    and unicode.is_letter(first)
    and unicode.is_letter(second)
}

// A model of when two addresses are the same home. It builds each line from parts whose meaning it
// knows, and so shares no code with address_keys.stet, which has to read that from the text.
import sim
import unicode

pub type Symbol = one | arabic_two | a | e_acute | i | upsilon | dash | apostrophe
pub type Symbols = List<Symbol> where 1 <= it.size <= 7

fn Symbol.is_digit(self) -> Bool { self is :one | :arabic_two }
fn Symbol.is_letter(self) -> Bool { self is :a | :e_acute | :i | :upsilon }

fn Symbol.ways_to_type(self) -> List<Str> {
  match self {
    :one => ["1", "\u{ff11}", "\u{200b}1", "1\u{ad}"]
    :arabic_two => ["\u{662}", "\u{202b}\u{662}\u{202c}"]
    :a => ["a", "A", "\u{ff41}", "\u{ff21}", "\u{feff}a"]
    :e_acute => ["\u{e9}", "\u{c9}", "e\u{301}", "E. \u{301}", "\u{ff25}\u{34f}\u{301}"]
    :i => ["i", "I", "\u{131}", "\u{130}", "i\u{307}", "\u{ff29}\u{200b}\u{307}", "\u{131} \u{307}"]
    :upsilon => ["υ", "Υ", "ύ", "Ύ", "ϋ", "Ϋ", "ΰ", "Υ\u{344}", "υ\u{ad}\u{308}.\u{301}"]
    :dash => ["-", "\u{2010}", "\u{2015}", "\u{2212}", "\u{ff0d}"]
    :apostrophe => ["'", "\u{2018}", "\u{2019}", "\u{2bc}", "\u{ff07}"]
  }
}

const gaps: List<Text> = [
  " ",
  ",",
  ".",
  ", ",
  " . ,",
  "\t",
  "\u{a0}",
  "\u{ff0c}",
  "\u{ff0e}",
  " \u{200b} ",
  "\u{e0001},",
]

// The gap comes before the symbol, and may be empty.
data Piece { gap: Text, symbol: Symbol, typed: Text }

pub type Spelling { pieces: List<Piece> = [], last_gap: Text = "" }

pub fn Spelling.line(self) -> Text {
  @pieces.map(piece => piece.gap + piece.typed).join("") + @last_gap
}

// All that counts in an address. A break is given by the position of the symbol after it.
pub data Home { symbols: List<Symbol>, breaks: List<Int> }

pub fn Spelling.home(self) -> Home {
  symbols = @pieces.map(piece => piece.symbol)
  var breaks = List<Int>()
  for at in 1..symbols.size {
    is_between_digits = symbols[at - 1].is_digit() and symbols[at].is_digit()
    ends_postcode = symbols[at..] is [_, first, second] and first.is_letter() and second.is_letter()
    if @pieces[at].gap != "" and is_between_digits and not ends_postcode { breaks.push(at) }
  }

  Home { symbols, breaks }
}

fn draw_gap() -> Text {
  if Sim.below(2) == 0 { "" } else { sim.one_of(gaps) }
}

// Any way to type these symbols.
pub fn draw(symbols: [Symbol]) -> Spelling {
  var pieces = List<Piece>()
  for symbol in symbols {
    pieces.push(Piece { gap: draw_gap(), symbol, typed: sim.one_of(symbol.ways_to_type()) })
  }

  Spelling { pieces, last_gap: draw_gap() }
}

// Every run of up to `most` symbols, with and without each gap. The kinds of gap and the ways to
// type a symbol take turns.
pub fn all_up_to(most: Size) -> List<Spelling> {
  var all = List<Spelling>(), shorter: List<Spelling> = [Spelling {}]
  for _ in 0..most {
    var longer = List<Spelling>()
    for turn, start in shorter {
      for symbol in Symbol.all {
        ways = symbol.ways_to_type()
        for gap in ["", gaps[turn % gaps.size][..]] {
          piece = Piece { gap, symbol, typed: ways[turn / 3 % ways.size] }
          longer.push(Spelling { pieces: start.pieces + [piece] })
        }
      }
    }

    all += longer
    shorter = longer
  }

  all
}

// The first and last of each range of Default_Ignorable_Code_Point, in Unicode 17.
const ignorables: List<(Int, Int)> = [
  (0xad, 0xad),
  (0x34f, 0x34f),
  (0x61c, 0x61c),
  (0x115f, 0x1160),
  (0x17b4, 0x17b5),
  (0x180b, 0x180f),
  (0x200b, 0x200f),
  (0x202a, 0x202e),
  (0x2060, 0x206f),
  (0x3164, 0x3164),
  (0xfe00, 0xfe0f),
  (0xfeff, 0xfeff),
  (0xffa0, 0xffa0),
  (0xfff0, 0xfff8),
  (0x1bca0, 0x1bca3),
  (0x1d173, 0x1d17a),
  (0xe0000, 0xe0fff),
]

// What a character stands for, or none if it only stands for itself.
pub fn meaning_of(char: Char) -> Text? {
  code = Int(char)
  if ignorables.any(((first, last)) => first <= code <= last) { return "" }
  if code is 0x2018 | 0x2019 | 0x2bc { return "'" }
  if code is 0x2010..=0x2015 | 0x2212 { return "-" }
  if code is 0xff01..=0xff5e { unicode.nfkc("{char}") } else { none }
}

// The letter that a character is one with, or none if it's only itself.
pub fn letter_of(char: Char) -> Text? {
  code = Int(char)
  if code is 0x130 | 0x131 { return "i" }
  if code is not 0x370..=0x3ff | 0x1f00..=0x1fff or not unicode.is_letter(char) { return none }
  unicode.nfd("{char}").replace("\u{301}", "").replace("\u{308}", "")
}

// All but NUL, which Postgres can't store.
pub fn all_chars() -> List<Char> {
  List.filled_by(0x10ffff, at => u32(at + 1)).filter_map(code => Char.of(code))
}

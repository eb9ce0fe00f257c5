// A model of when two addresses are the same home. It builds each line from parts whose meaning it
// knows, and so shares no code with address_keys.stet, which has to read that from the text.
import sim

pub type Symbol = one | arabic_two | a | e_acute | dash
pub type Symbols = List<Symbol> where 1 <= it.size <= 7

fn Symbol.is_digit(self) -> Bool { self is :one | :arabic_two }
fn Symbol.is_letter(self) -> Bool { self is :a | :e_acute }

fn Symbol.ways_to_type(self) -> List<Str> {
  match self {
    :one => ["1"]
    :arabic_two => ["\u{662}"]
    :a => ["a", "A"]
    :e_acute => ["\u{e9}", "\u{c9}", "e\u{301}", "E. \u{301}"]
    :dash => ["-"]
  }
}

const gaps: List<Text> = [" ", ",", ".", ", ", " . ,", "\t", "\u{a0}"]

// The gap comes before the symbol, and may be empty.
data Piece { gap: Text, symbol: Symbol, typed: Text }

pub type Spelling { pieces: List<Piece> = [], last_gap: Text = "" }

pub fn Spelling.line(self) -> Text {
  @pieces.map(piece => piece.gap + piece.typed).join("") + @last_gap
}

// All that counts in an address. A break is given by the position of the symbol after it.
pub data Home { symbols: List<Symbol>, breaks: List<Int> }

pub fn Spelling.home(self) -> Home {
  symbols = @pieces.map(piece => piece.symbol)
  var breaks = List<Int>()
  for at in 1..symbols.size {
    is_between_digits = symbols[at - 1].is_digit() and symbols[at].is_digit()
    ends_postcode = symbols[at..] is [_, first, second] and first.is_letter() and second.is_letter()
    if @pieces[at].gap != "" and is_between_digits and not ends_postcode { breaks.push(at) }
  }

  Home { symbols, breaks }
}

fn draw_gap() -> Text {
  if Sim.below(2) == 0 { "" } else { sim.one_of(gaps) }
}

// Any way to type these symbols.
pub fn draw(symbols: [Symbol]) -> Spelling {
  var pieces = List<Piece>()
  for symbol in symbols {
    pieces.push(Piece { gap: draw_gap(), symbol, typed: sim.one_of(symbol.ways_to_type()) })
  }

  Spelling { pieces, last_gap: draw_gap() }
}

// Every run of up to `most` symbols, with and without each gap. The kinds of gap and the ways to
// type a symbol take turns.
pub fn all_up_to(most: Size) -> List<Spelling> {
  var all = List<Spelling>(), shorter: List<Spelling> = [Spelling {}]
  for _ in 0..most {
    var longer = List<Spelling>()
    for turn, start in shorter {
      for symbol in Symbol.all {
        ways = symbol.ways_to_type()
        for gap in ["", gaps[turn % gaps.size][..]] {
          piece = Piece { gap, symbol, typed: ways[turn / 3 % ways.size] }
          longer.push(Spelling { pieces: start.pieces + [piece] })
        }
      }
    }

    all += longer
    shorter = longer
  }

  all
}

import keys
import sim
import sql
import tasks
import unicode
import server/db { Db }
import server/scenarios
import server/test_db
import ./address_keys { address_key, line_key, with_words_joined }
import ./spellings
import ./scenes {
  EarlierBuild, add_district, add_homes, close_district, office, post_homes, refusal, refused_field,
  start_count, test_keys, with_server, with_server_upgraded,
}

with scenarios, Keys, keys.KeyChecks = test_keys()

expect line_key(" 12  HIGH St.,\tÉly ") == "12 high st ély"
expect address_key("Flat 1,23 High St") != address_key("Flat 12,3 High St")
expect address_key("Straße 1 2ß") == address_key("STRASSE 12SS")
expect address_key("CB7 4İA") == address_key("CB74İA")

test "the office lists each district's addresses" {
  with_server(() => {
    (north, south) = (add_district("North"), add_district("South"))
    expect refusal(office().post("/districts", `{"name":"North"}`)) == "409 name_taken"
    expect office().get("/districts").text_at("items.1.name") == "South"

    _ = add_homes(north, ["1 High St", "2 High St"])
    ids = add_homes(south, ["1 Low Rd"])
    expect office().get("/addresses").int_at("items.size") == 3

    in_south = office().get("/addresses?district_id={south}")
    expect in_south.int_at("items.size") == 1 and in_south.int_at("items.0.id") == ids[0]
    expect post_homes(99, ["3 High St"]).status() == 404
    expect post_homes(north, [" , "]).status() == 400
  })
}

test "a list has 1 to 1,000 addresses, and each has up to 500 bytes" {
  with_server(() => {
    north = add_district("North")
    too_many = List.filled_by(1001, at => "{at} High St")
    expect refused_field(post_homes(north, [])) == "addresses"
    expect refused_field(post_homes(north, too_many.map(line => line[..]))) == "addresses"
    expect refused_field(post_homes(north, ["é".repeat(250) + "a"])) == "addresses[0]"
    expect post_homes(north, ["é".repeat(250)]).status() == 201
  })
}

test "a home can't be listed twice, even in another district or spelling" {
  with_server(() => {
    (north, south) = (add_district("North"), add_district("South"))
    _ = add_homes(north, ["1 High St, Ely"])
    expect refusal(post_homes(south, ["5 Low Rd", "1 HIGH ST. ELY"])) == "409 duplicate_address"
    expect refusal(post_homes(south, ["6 Low Rd", "6 low rd"])) == "409 duplicate_address"
    expect office().get("/addresses").int_at("items.size") == 1

    districts = [north, south]
    statuses = tasks.map_index(2, i => post_homes(districts[i], ["7 Low Rd"]).status())
    expect statuses.sorted() == [201, 409]
  })
}

test "an address that's struck off takes no more work, and can be listed afresh" {
  with_server(() => {
    team = start_count()
    home = team.homes[0]
    expect office().post("/addresses/{home}/strike-off", "").status() == 204
    expect refusal(team.ann.submit(home, [])) == "409 struck_off"
    expect refusal(team.ann.visit(home)) == "409 struck_off"
    expect refusal(team.assign(team.bob, [home])) == "409 struck_off"
    expect office().get("/addresses?status=struck_off").int_at("items.0.id") == home
    expect post_homes(team.district, ["1 High St"]).status() == 201
  })
}

// ## Spacing

fn is_refused(district: Int, lines: [Str]) -> Bool {
  reply = post_homes(district, lines)
  expect reply.status() == 201 or refusal(reply) == "409 duplicate_address"
  reply.status() != 201
}

fn strike(home: Int) {
  expect office().post("/addresses/{home}/strike-off", "").status() == 204
}

// In the order that they were listed, with those that are struck off.
fn lines_shown() -> List<Text> {
  reply = office().get("/addresses")
  List.filled_by(reply.int_at("items.size"), at => reply.text_at("items.{at}.line"))
}

test "a postcode is the same however it's spaced, in any district" {
  with_server(() => {
    (north, south) = (add_district("North"), add_district("South"))
    _ = add_homes(north, ["4 Mill Lane, Ely CB7 4AA"])
    for district in [north, south] {
      expect is_refused(district, ["4 Mill Lane, Ely CB74AA"])
      expect is_refused(district, ["4 mill lane ely cb7 4 aa."])
    }

    expect not is_refused(north, ["4 Mill Lane, Ely CB7 4AB"])
  })
}

test "spaces and full stops beside a letter are ignored" {
  with_server(() => {
    north = add_district("North")
    _ = add_homes(north, ["9 J.F.K. Road, Ely", "12A High St, Ely"])
    for line in ["9 JFK Road, Ely", "12 A High St, Ely", "12a HighSt,Ely"] {
      expect is_refused(north, [line])
    }
  })
}

test "a break between digits counts, unless it's at the end of a postcode" {
  with_server(() => {
    north = add_district("North")
    for line in [
      "Flat 1, 23 High St, Ely",
      "Flat 12, 3 High St, Ely",
      "Flat 123 High St, Ely",
      "Flat 5, 11 4th Ave, Ely",
      "Flat 5, 114th Ave, Ely",
      "2 Storgatan, 114 55",
      "2 Storgatan, 11455",
    ] {
      expect not is_refused(north, [line])
    }

    expect is_refused(north, ["flat1 23 high st ely"])
  })
}

test "a request that has one home in two spacings lists nothing" {
  with_server(() => {
    lines = ["5 Low Rd, Ely", "6 Low Rd, Ely CB6 1AB", "6 Low Rd, Ely CB61AB"]
    reply = post_homes(add_district("North"), lines)
    expect refusal(reply) == "409 duplicate_address" and reply.contains("addresses[2]")
    expect lines_shown().is_empty()
  })
}

test "an address that's struck off can be listed in another spacing, and is shown as typed" {
  with_server(() => {
    north = add_district("North")
    strike(add_homes(north, ["4 Mill Lane, Ely CB7 4AA"])[0])
    expect not is_refused(north, ["4 Mill Lane, Ely CB74AA"])
    expect lines_shown() == ["4 Mill Lane, Ely CB7 4AA", "4 Mill Lane, Ely CB74AA"]
  })
}

test "of several spacings that are sent at once, one is listed" {
  with_server(() => {
    districts = [add_district("North"), add_district("South")]
    lines = ["7 Low Rd CB6 1AB", "7 Low Rd CB61AB", "7 LowRd CB6 1AB", "7Low Rd CB6 1 A.B."]
    statuses = tasks.map_index(4, i => post_homes(districts[i % 2], [lines[i]]).status())
    expect statuses.sorted() == [201, 409, 409, 409]
  })
}

test "an earlier build's address is found despite its case or a parted accent, but keeps its breaks" {
  with_server(() => {
    north = add_district("North")
    expect add_as_earlier_build(:before_spacing, north, "Flat 1, 23 Straße, E. \u{301}ly")
      is not none
    expect is_refused(north, ["FLAT1 23 STRASSE ÉLY"])
    expect not is_refused(north, ["Flat 12, 3 Straße, Ély", "Flat 123 Straße, Ély"])
  })
}

// ## Characters that only look different

test "an invisible or full-width character doesn't make another home, in any district" {
  with_server(() => {
    (north, south) = (add_district("North"), add_district("South"))
    _ = add_homes(north, ["1 High St, Ely"])
    for line in [
      "\u{feff}1 High St, Ely",
      "1 Hi\u{ad}gh St, Ely",
      "\u{202a}1 High St, Ely\u{202c}",
      "\u{ff11} High St\u{ff0c} Ely",
    ] {
      expect is_refused(north, [line]) and is_refused(south, [line])
    }
  })
}

test "apostrophes and hyphens count, whatever their shape, and are shown as typed" {
  with_server(() => {
    north = add_district("North")
    _ = add_homes(north, ["3 St John\u{2019}s Rd, Ely", "2\u{2013}4 Low Rd, Ely"])
    expect lines_shown() == ["3 St John\u{2019}s Rd, Ely", "2\u{2013}4 Low Rd, Ely"]
    for line in ["3 St John's Rd, Ely", "2-4 Low Rd, Ely"] { expect is_refused(north, [line]) }
    for line in ["3 St Johns Rd, Ely", "24 Low Rd, Ely"] { expect not is_refused(north, [line]) }
  })
}

test "an invisible character makes no break between digits, and doesn't hide a postcode" {
  with_server(() => {
    north = add_district("North")
    _ = add_homes(north, ["Flat 1\u{200b}23 High St, Ely", "4 Mill Lane, Ely CB7 4AA\u{200b}"])
    expect is_refused(north, ["Flat 123 High St, Ely"])
    expect not is_refused(north, ["Flat 1, 23 High St, Ely"])
    expect is_refused(north, ["4 Mill Lane, Ely CB74AA"])
  })
}

test "a request lists nothing if an address looks blank, or looks like another of its own" {
  with_server(() => {
    north = add_district("North")
    for line in ["\u{200b}", "\u{feff} , ", "\u{ff0e}"] {
      expect post_homes(north, [line]).status() == 400
    }

    expect is_refused(north, ["5 Low Rd, Ely", "6 Low Rd, Ely", "\u{feff}6 Low Rd, Ely"])
    expect lines_shown().is_empty()
  })
}

test "a break beside an invisible character counts, though an earlier build overlooked it" {
  (parted, joined) = ("Flat 1 \u{200b}23 High St", "Flat 1\u{200b}23 High St")
  (first, second) = each((parted, joined), (joined, parted))
  build = each(old_key_builds)
  with_server(() => {
    north = add_district("North")
    expect add_as_earlier_build(build, north, first) is not none
    expect is_refused(north, [first]) and not is_refused(north, [second])
  })
}

test "the single letter for an apostrophe and n is still refused beside the two that it folds to" {
  with_server(() => {
    expect is_refused(add_district("North"), ["\u{149} Huis, Ely", "\u{2bc}n Huis, Ely"])
  })
}

// ## Turkish and Greek capitals

const in_small_letters: List<Str> = [
  "5 Moda Cd, Kadıköy",
  "5 Gazi Cd, İzmir",
  "Ερμού 5, Αθήνα",
  "Οδός Μαΐου 3, Βόλος",
]

const in_other_cases: List<Text> = [
  "5 MODA CD, KADIKÖY",
  "5 Moda Cd, Kadiköy",
  "5 GAZİ CD, İZMİR",
  "5 gazi cd, izmir",
  "ΕΡΜΟΥ 5, ΑΘΗΝΑ",
  "ΟΔΟΣ ΜΑΙΟΥ 3, ΒΟΛΟΣ",
]

const other_homes: List<Text> = [
  "5 Moda Cd, Kadıkoy",
  "ΕΡΜΟΥ 6, ΑΘΗΝΑ",
  "1 Rue Pré, Lyon",
  "1 Rue Pre, Lyon",
]

test "a Turkish or Greek address is the same in capitals, and other accents still count" {
  with_server(() => {
    (north, south) = (add_district("North"), add_district("South"))
    _ = add_homes(north, in_small_letters)
    for line in in_other_cases { expect is_refused(south, [line]) }
    for line in other_homes { expect not is_refused(south, [line]) }
    expect lines_shown() == in_small_letters.map(line => "{line}") + other_homes
  })
}

// ## After an upgrade

// An address as a build stored it: its line, its line_key and its address_key. These are written
// out, so that they stay as they were whatever happens to address_keys.stet.
type OldRow = (Text, Text, Text?)

data Upgrade {
  build: EarlierBuild,
  closed: List<OldRow>,  // in district 1, which is closed
  same_as_closed: List<Text>,
  twins: List<OldRow>,  // one home that it listed twice, in district 2
  same_as_twins: Text,
}

const upgrades: List<Upgrade> = [
  Upgrade {
    build: :before_spacing,
    closed: [("9 J.F.K. Road, Ely", "9 j f k road ely", none)],
    same_as_closed: ["9 JFK Road, Ely"],
    twins: [
      ("4 Mill Lane, Ely CB7 4AA", "4 mill lane ely cb7 4aa", none),
      ("4 Mill Lane, Ely CB74AA", "4 mill lane ely cb74aa", none),
    ],
    same_as_twins: "4 MillLane, Ely CB7 4AA",
  },
  Upgrade {
    build: :before_lookalikes,
    closed: [
      ("\u{feff}1 High St, Ely", "\u{feff}1 high st ely", "\u{feff}1highstely"),
      ("\u{200b}", "\u{200b}", "\u{200b}"),
    ],
    same_as_closed: ["1 High St, Ely"],
    twins: [
      ("3 St John's Rd, Ely", "3 st john's rd ely", "3stjohn'srdely"),
      ("3 St John\u{2019}s Rd, Ely", "3 st john\u{2019}s rd ely", "3stjohn\u{2019}srdely"),
    ],
    same_as_twins: "3 St John\u{2018}s Rd, Ely",
  },
  Upgrade {
    build: :before_capitals,
    closed: [
      ("5 Moda Cd, Kadıköy", "5 moda cd kadıköy", "5modacdkadıköy"),
      ("5 Gazi Cd, İzmir", "5 gazi cd i\u{307}zmir", "5gazicdi\u{307}zmir"),
      ("Ερμού 5, Αθήνα", "ερμού 5 αθήνα", "ερμού5αθήνα"),
      ("Οδός Μαΐου 3, Βόλος", "οδόσ μαΐου 3 βόλοσ", "οδόσμαΐου3βόλοσ"),
    ],
    same_as_closed: in_other_cases,
    twins: [
      ("7 Moda Cd, Kadıköy", "7 moda cd kadıköy", "7modacdkadıköy"),
      ("7 MODA CD, KADIKÖY", "7 moda cd kadiköy", "7modacdkadiköy"),
    ],
    same_as_twins: "7 moda cd, kadiköy",
  },
]

fn insert_of(district: Int, row: OldRow) -> Sql {
  (line, words, key) = row
  if key is none {
    return "insert into address (district_id, line, line_key) values ({district}, {line}, {words})"
  }

  """
    insert into address (district_id, line, line_key, address_key)
    values ({district}, {line}, {words}, {key})
    """
}

// There are three districts, and the twins have the ids 1 and 2.
fn Upgrade.inserts(self) -> List<Sql> {
  var inserts: List<Sql> = ["insert into district (name) values ('North'), ('South'), ('East')"]
  for row in @twins { inserts.push(insert_of(2, row)) }
  for row in @closed { inserts.push(insert_of(1, row)) }
  inserts.push("update district set is_closed = true where id = 1")
  inserts
}

test "an earlier build's addresses are all kept, and protected even in a closed district" {
  upgrade = each(upgrades)
  with_server_upgraded(upgrade.build, upgrade.inserts(), () => {
    for line in upgrade.same_as_closed { expect is_refused(2, [line]) }
    for line in other_homes { expect not is_refused(2, [line]) }
    expect lines_shown() == (upgrade.twins + upgrade.closed).map(row => copy row.0) + other_homes
  })
}

test "a home that an earlier build listed twice is protected until both are struck off" {
  (upgrade, order, district) = (each(upgrades), each((1, 2), (2, 1)), each(2, 3))
  with_server_upgraded(upgrade.build, upgrade.inserts(), () => {
    for home in [order.0, order.1] {
      expect is_refused(district, [upgrade.same_as_twins])
      strike(home)
    }

    expect not is_refused(district, [upgrade.same_as_twins])
  })
}

// ## Against the model in spellings.tests

test "short addresses have the same key exactly when they're the same home" {
  var home_of = Map<Text, spellings.Home>(), key_of = Map<spellings.Home, Text>()
  for spelling in spellings.all_up_to(5) {
    (key, home) = (address_key(spelling.line()), spelling.home())
    expect home_of.get_or_insert(key, home) == home
    expect key_of.get_or_insert(home, key) == key
  }
}

test "every character is read as what it stands for" {
  for char in spellings.all_chars() {
    meaning = spellings.meaning_of(char) else spellings.letter_of(char) else "{char}"
    expect address_key("1{char}23") == with_words_joined(line_key("1{meaning}23"))
  }
}

test "every character is the same in capitals and in small letters" {
  for char in spellings.all_chars() {
    line = "1{char}23"
    for other in [unicode.upper(line), unicode.lower(line)] {
      // An address is refused if it has either key of one that's listed.
      expect address_key(other) == address_key(line) or line_key(other) == line_key(line)
    }
  }
}

test "an accent counts, unless it's the dot of an i, or a Greek letter's tonos or dialytika" {
  for letter in ["i", "e", "j", "\u{456}", "α", "ἁ", "Ω"] {
    for code in 0x300..0x340 {
      accent = Char.of(u32(code)) else panic("it's a character")
      is_ignored =
        (letter == "i" and code == 0x307) or (letter is "α" | "ἁ" | "Ω" and code is 0x301 | 0x308)
      expect (address_key("{letter}{accent}") == address_key(letter)) == is_ignored
    }
  }

  // An accent below doesn't come between an i and its dot, but one above does.
  expect address_key("İ\u{328}") == address_key("į") and address_key("İ\u{301}") == address_key("í")
  expect address_key("í\u{307}") != address_key("í") and address_key("αé") != address_key("αe")
}

// Lines in which an invisible character keeps this one's parts from being joined, or keeps it from
// changing places with an accent.
fn awkward_lines(char: Char) -> List<Text> {
  parts = unicode.nfd("{char}").char_list().map(part => "{part}")
  between_accents = "a\u{345}{char}\u{334}"
  is_ordinary = spellings.meaning_of(char) is none
    and spellings.letter_of(char) is none
    and unicode.fold_full("{char}") == "{char}"
    and unicode.nfd(between_accents) == between_accents
  if is_ordinary { return [] }
  [
    "a{char}",
    "a" + parts.join("\u{200b}"),
    "a\u{301}\u{200b}{char}\u{200b}\u{334}",
    "α{char}\u{301}",
    "{char}\u{308}",
    "I{char}\u{307}",
  ]
}

test "the database can find an earlier build's address by today's key, whatever its characters" {
  lines = spellings.all_chars().flat_map(char => awkward_lines(char))
  build = each(EarlierBuild.before_lookalikes, EarlierBuild.before_capitals)
  missed: Sql = """
    select line from unnest(
      {lines}::text[], {lines.map(line => line_key(line))}::text[],
      {lines.map(line => key_stored_by(build, line))}::text[],
      {lines.map(line => address_key(line))}::text[]
    ) listed (line, line_key, old_key, new_key)
    where (rougher_key(line_key) <> rougher_key(new_key)
      or (old_key <> new_key and not may_be_old_key(old_key)))
    """

  with_server(() => { expect test_db.rows(missed) == [] })
}

// Between them, these stored every kind of old key.
const old_key_builds: List<EarlierBuild> = [:before_spacing, :before_lookalikes, :before_capitals]

fn key_stored_by(build: EarlierBuild, line: Str) -> Text? {
  match build {
    :before_spacing => none
    :before_lookalikes => with_words_joined(line_key(line))
    :before_regions | :before_moves | :before_capitals => {
      plain = line.chars.map(char => spellings.meaning_of(char) else "{char}").join("")
      with_words_joined(line_key(plain))
    }
  }
}

// Adds a row as that build did. Returns none if a unique index would have refused it.
fn add_as_earlier_build(build: EarlierBuild, district: Int, line: Str) -> Int? {
  insert: Sql = """
    insert into address (district_id, line, line_key, address_key)
    values ({district}, {line}, {line_key(line)}, {key_stored_by(build, line)})
    on conflict do nothing returning id
    """

  with db.Pool = db.new_pool(), Db = test_db.of_scene() {
    db.transaction(tx => tx.execute_one<Int>(db.unchecked(insert)))
  }
}

type Action = list_one | list_three | list_by_earlier_build | strike_one | close_one
type Actions = List<Action> where it.size <= 12

test "an address is refused exactly when the same home is listed" (
  symbols: spellings.Symbols,
  actions: Actions,
) {
  with_server(() => {
    var district = add_district("First")
    var shown = List<Text>(), homes = List<spellings.Home>()

    // The addresses in the open district that haven't been struck off.
    var strikable = List<(Int, spellings.Home)>()

    for step, action in actions + [Action.list_one] {
      match action {
        :list_one | :list_three => {
          sent =
            List.filled_by(if action is :list_one { 1 } else { 3 }, _ => spellings.draw(symbols))
          lines = sent.map(spelling => spelling.line())
          added = sent.map(spelling => spelling.home())
          reply = post_homes(district, lines.map(line => line[..]))
          if added.any(home => (homes + added).count(other => other == home) > 1) {
            expect refusal(reply) == "409 duplicate_address"
          } else {
            for at, spelling in sent { strikable.push((reply.int_at("ids.{at}"), spelling.home())) }
            shown += lines
            homes += added
          }
        }
        :list_by_earlier_build => {
          spelling = spellings.draw(symbols)
          build = sim.one_of(old_key_builds)
          id = add_as_earlier_build(build, district, spelling.line()) else continue
          strikable.push((id, spelling.home()))
          shown.push(spelling.line())
          homes.push(spelling.home())
        }
        :strike_one => if not strikable.is_empty() {
          (id, home) = strikable.remove(Sim.below(strikable.size))
          strike(id)
          _ = homes.remove(homes.find(home) else panic("it was listed"))
        }
        :close_one => {
          expect close_district(district).status() == 204
          district = add_district("District {step}")
          strikable.clear()
        }
      }
    }

    expect lines_shown() == shown
  })
}

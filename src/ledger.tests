// A model of the fieldwork, kept in plain lists and written from SPEC.md and NOTES.md. It shares no
// code with the routes or their rules.
import random
import ./census { Sex }

// Districts, enumerators and addresses are numbered from 0, in the order that they were added.
pub const district_count = 3
pub const enumerator_count = 3

// Each person is an age and a sex.
pub type People = List<(Int, Sex)>

// A door is a real home, which may be listed again once its address has been struck off.
pub data Entry {
  district: Int,
  door: Int,
  assigned_to: List<Int> = [],
  visited_by: List<Int> = [],
  returns: List<People> = [],
  is_struck_off: Bool = false,
}

pub data Ledger { entries: List<Entry> = [], closed: Set<Int> = Set(), dismissed: Set<Int> = Set() }

pub data Form { sender: Int, home: Int, headcount: Int, people: People, replaces: Int? }

pub type Step =
  | list(district: Int, door: Int)
  | assign(enumerator: Int, homes: List<Int>)
  | visit(enumerator: Int, home: Int)
  | submit(Form)
  | strike_off(home: Int)
  | close(district: Int, despite_missing: Bool, despite_none: Bool)
  | dismiss(enumerator: Int)

// ## What the service should do

// Returns the reply's status, and its code if it's a refusal, which changes nothing.
pub fn Ledger.apply(edit self, step: Step) -> Text {
  if @refusal(step) is some(answer) { return answer }
  match step {
    :list(district, door) => @entries.push(Entry { district, door })
    :assign(enumerator, homes) => for home in homes {
      edit history = @entries[home].assigned_to
      if history.last() != enumerator { history.push(enumerator) }
    }
    :visit(enumerator, home) => @entries[home].visited_by.push(enumerator)
    :submit(form) => {
      edit entry = @entries[form.home]
      if entry.returns.is_empty() { entry.visited_by.push(form.sender) }
      entry.returns.push(form.people)
    }
    :strike_off(home) => @entries[home].is_struck_off = true
    :close(district, _, _) => _ = @closed.add(district)
    :dismiss(enumerator) => _ = @dismissed.add(enumerator)
  }

  if step is :list(_, _) | :visit(_, _) | :submit(_) { "201" } else { "204" }
}

fn Ledger.refusal(self, step: Step) -> Str? {
  match step {
    :list(district, door) => {
      if @closed.has(district) { return "409 district_closed" }
      if @entries.any(entry => entry.door == door and not entry.is_struck_off) {
        return "409 duplicate_address"
      }
    }
    :assign(enumerator, homes) => {
      if @dismissed.has(enumerator) { return "409 not_an_enumerator" }
      return homes.filter_map(home => @refusal_to_give(home, enumerator)).first()
    }
    :visit(enumerator, home) => return @refusal_to_work(home, enumerator)
    :submit(form) => {
      if @refusal_to_work(form.home, form.sender) is some(answer) { return answer }
      if form.headcount != form.people.size { return "422 wrong_headcount" }
      latest = @entries[form.home].returns.size
      if form.replaces is none and latest > 0 { return "409 already_returned" }
      if form.replaces is some(revision) and (latest == 0 or revision != latest) {
        return "409 not_latest"
      }
    }
    :strike_off(home) => return @refusal_to_change(home)
    :close(district, despite_missing, despite_none) => {
      if @closed.has(district) { return "409 district_closed" }
      if not despite_none and @counted_in(district).is_empty() { return "409 no_addresses" }
      if not despite_missing and @counted_in(district).any(entry => entry.returns.is_empty()) {
        return "409 missing_returns"
      }
    }
    :dismiss(_) => {}
  }

  none
}

fn Ledger.refusal_to_change(self, home: Int) -> Str? {
  if @closed.has(@entries[home].district) { return "409 district_closed" }
  if @entries[home].is_struck_off { "409 struck_off" } else { none }
}

fn Ledger.refusal_to_work(self, home: Int, enumerator: Int) -> Str? {
  if @dismissed.has(enumerator) { return "401" }
  if @entries[home].assigned_to.last() != enumerator { return "403 not_your_address" }
  @refusal_to_change(home)
}

fn Ledger.refusal_to_give(self, home: Int, enumerator: Int) -> Str? {
  entry = @entries[home]
  if entry.assigned_to.last() == enumerator { return none }
  if @refusal_to_change(home) is some(answer) { return answer }
  holder = try entry.assigned_to.last()
  if entry.visited_by.is_empty() or @dismissed.has(holder) { none } else { "409 already_visited" }
}

// ## What it should show

pub fn Entry.status(self) -> Str {
  if @is_struck_off { return "struck_off" }
  if not @returns.is_empty() { return "returned" }
  if not @visited_by.is_empty() { return "visited" }
  if @assigned_to.is_empty() { "unassigned" } else { "unvisited" }
}

pub fn Ledger.counted_in(self, district: Int) -> List<Entry> {
  @entries.filter(entry => entry.district == district and not entry.is_struck_off)
}

// Everyone in the district, taking one household from each door.
pub fn Ledger.people_in(self, district: Int) -> People {
  by_door = Map.of(@counted_in(district), entry => (entry.door, copy entry.returns.last() else []))
  by_door.values().flat_map(people => people)
}

// ## Drawing steps

// Both ends of the range, and both sides of two boundaries between age groups.
const ages: List<Int> = [0, 9, 10, 79, 80, 130]

// There are few doors, so that they're often listed again. Most steps are ones that could succeed.
pub fn Ledger.draw(self, edit rng: random.Rng) -> Step {
  (district, anyone) = (rng.below(district_count), rng.below(enumerator_count))
  if rng.below(1 + @entries.count(entry => not entry.is_struck_off) * 3) == 0 {
    return :list(district, rng.below(4))
  }

  home = rng.below(@entries.size)
  if @entries[home].is_struck_off and rng.below(3) == 0 {
    return :list(district, @entries[home].door)
  }

  holder = @entries[home].assigned_to.last()
  worker = if holder is some(id) and rng.below(6) > 0 { id } else { anyone }
  if holder is none and rng.below(2) == 0 { return :assign(anyone, [home]) }
  match rng.below(24) {
    0 => {
      flags = rng.below(4)
      :close(district, flags < 2, flags % 2 == 0)
    }
    1 => :dismiss(worker)
    2..=3 => :strike_off(home)
    4 => :list(district, rng.below(4))
    5..=6 => :assign(anyone, [home])
    7..=8 => :assign(anyone, @draw_batch(edit rng, anyone, home))
    9..=11 => :visit(worker, home)
    else => :submit(@draw_form(edit rng, worker, home))
  }
}

// If two homes would be refused for different reasons, nothing says which the reply should give.
fn Ledger.draw_batch(self, edit rng: random.Rng, enumerator: Int, home: Int) -> List<Int> {
  homes = [home, rng.below(@entries.size)]
  reasons = Set.of(homes.filter_map(one => @refusal_to_give(one, enumerator)))
  if reasons.size > 1 { [home] } else { copy homes }
}

fn Ledger.draw_form(self, edit rng: random.Rng, sender: Int, home: Int) -> Form {
  people = List.filled_by(rng.below(5), _ => (ages[rng.below(ages.size)], Sex.all[rng.below(2)]))
  headcount = people.size + if rng.below(8) == 0 { rng.below(3) - 1 } else { 0 }
  latest = @entries[home].returns.size
  replaces: Int? = match rng.below(8) {
    0 => none
    1 => rng.below(latest + 2)
    else => if latest == 0 { none } else { latest }
  }

  Form { sender, home, headcount, people, replaces }
}

test "the drawn runs reach every answer, and count homes that were corrected or listed again" {
  var answers = Set<Text>(), corrected = 0, relisted = 0
  for seed in 0..20 {
    var rng = random.new(u64(seed)), model = Ledger {}
    for _ in 0..40 { _ = answers.add(model.apply(model.draw(edit rng))) }
    counted =
      model.entries.filter(entry => not entry.is_struck_off and not entry.returns.is_empty())
    corrected += counted.count(entry => entry.returns.size > 1)
    relisted += counted.count(entry => model.entries.any(other => {
      other.door == entry.door and other.is_struck_off and not other.returns.is_empty()
    }))
  }

  expect answers.size == 14 and corrected >= 10 and relisted >= 3
}

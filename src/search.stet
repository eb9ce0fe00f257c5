// Looks for an alternative for each small group (safety.stet says what that is). It has to leave
// the earlier tables' visible figures as they are, and should change few of the new table's, since
// each that it changes has to be hidden. The search is greedy, and safety doesn't rest on it.
import ./census { Census, Region }
import ./layout { Layout, Row }
import ./tweaks { Categories, Change, Tweak, Offset, kinds }
import ./plan { Plan }
import ./safety { Alternatives, RowIndex, Shift, added_to }

// How many districts on each side, in order of id, are tried as the second one of a tweak.
// The farther ones are only tried to save a figure in the total's row or a region's.
const reaches = [16, 64, 256, 1024, census.max_districts]

// How many of those farther ones are tried for one table, over all of its groups. Without a limit,
// each overlapping table could double the work for the next. Past it, the table hides more.
const max_far_tries = 150_000_000

// What the earlier tables show of two districts, in the rows that have one or both of them.
data Neighbor {
  id: Int,
  shown_here: Categories,
  shown_there: Categories,
  shown_together: Categories,
}

// The neighbors that have been looked up for one district, and how many of `reaches` that took.
data Circle { neighbors: List<Neighbor> = [], widenings: Size = 0 }

// A tweak, made for `people` people at once.
data Step { own: Change, offset: (Int, Change)?, people: Int, cost: Int }

// A region whose figures the search tries to spare. Its districts are sorted.
data Spared { districts: List<Int>, in_table: List<Int>, is_safeguarded: Bool }

fn Spared.new(region: Region, plan: Plan, is_safeguarded: Bool) -> Spared {
  districts = region.district_ids
  Spared { in_table: districts.filter(id => plan.has(id)), districts, is_safeguarded }
}

// A group that's `shortfall` people below its threshold. `last` is its alternative from the earlier
// tables, which is empty if it has none.
data SmallGroup { group: census.Group, threshold: Int, shortfall: Int, last: [Shift] }

fn SmallGroup.shortfall_after(self, shifts: [Shift]) -> Int {
  @shortfall - added_to(@group, shifts)
}

type Search {
  index: RowIndex,                 // of the earlier rows
  shown: List<Categories>,         // in each earlier row
  people: Map<Int, [Int; kinds]>,  // the true counts, plus the alternative that's being built
  in_table: List<Int>,             // sorted
  in_any_table: List<Int>,         // sorted
  regions: List<Spared>,
  region_of: Map<Int, Size>,  // a district's position in `regions`
  has_safeguards: Bool,
  is_by_district: Bool,
  plan: Plan,
  far_tries_left: Int,
}

// The group is below the threshold of the new table, or of an earlier one, that has its district.
pub spec fn is_small(truth: Census, earlier: [Row], table: Layout, group: census.Group) -> Bool {
  (table.districts.has(group.district) and truth.count(group) < table.threshold)
    or any row in earlier {
      row.districts.has(group.district) and truth.count(group) < row.threshold
    }
}

// The district has been in an earlier table, but never at so high a threshold.
pub spec fn is_raised(earlier: [Row], district: Int, threshold: Int) -> Bool {
  (any row in earlier { row.districts.has(district) })
    and every row in earlier { not row.districts.has(district) or row.threshold < threshold }
}

// Returns none if some group can't be protected. That only happens to one that's not in `known` at
// the new threshold, because an alternative from there can always be kept by hiding enough.
// The earlier rows have to include all the figures of the safeguarded regions.
pub fn find_alternatives(
  truth: Census,
  earlier: [Row],
  known: Alternatives,
  table: Layout,
  safeguarded: [Region],
  far_tries: Int = max_far_tries,
) -> Alternatives? {
  claim if result is some(found) {
    every group, _ in found { is_small(truth, earlier, table, group) }
  }

  claim if safety.raises_small_groups(truth, earlier, known)
      and not any district in table.districts { is_raised(earlier, district, table.threshold) } {
    result is not none
  }

  var search = Search(truth, earlier, table, safeguarded, far_tries), found = Alternatives()
  (index, in_table) = (safety.rows_by_district(earlier), Set.of(table.districts))
  for district in copy search.in_any_table {
    held_to = safety.highest_threshold(earlier, index, district)
    threshold = if in_table.has(district) { max(held_to, table.threshold) } else { held_to }

    var circle = Circle {}
    for group in census.groups_in(district) {
      shortfall = threshold - truth.count(group)
      if shortfall <= 0 { continue }
      small = SmallGroup { group, threshold, shortfall, last: known.get(group) else [] }
      found[group] = try search.alternative_for(small, edit circle)
    }
  }

  found
}

fn Search.new(
  truth: Census,
  earlier: [Row],
  table: Layout,
  safeguarded: [Region],
  far_tries: Int,
) -> Search {
  claim every district: Int {
    if result.index.has(district) {
      any row in earlier { row.districts.has(district) }
    }
  }

  index = safety.rows_by_district(earlier)
  in_any_table = Set.of(index.keys() + table.districts).keys().sorted()
  people = Map.of(in_any_table, district => {
    var counts = [0; kinds]
    for group in census.groups_in(district) { counts[tweaks.kind_of(group)] = truth.count(group) }
    (district, counts)
  })

  // The small figures will be hidden anyway, so a tweak that changes them costs nothing.
  var plan = Plan(table)
  plan.hide_small_counts(table.areas(), table.true_rows(truth))

  shown = earlier.map(
    row => tweaks.set_of(
      row.cells.filter(cell => cell.count is not none).map(cell => cell.category)
    )
  )

  regions = regions_to_spare(table, safeguarded, plan)
  var region_of = Map<Int, Size>()
  for at, region in regions {
    for id in region.districts { region_of[id] = at }
  }

  Search {
    index,
    shown,
    people,
    in_table: table.districts.sorted(),
    in_any_table,
    regions,
    region_of,
    has_safeguards: not safeguarded.is_empty(),
    is_by_district: table.by.has(:district),
    plan,
    far_tries_left: far_tries,
  }
}

// The safeguarded regions, and any others that have a row in the table.
fn regions_to_spare(table: Layout, safeguarded: [Region], plan: Plan) -> List<Spared> {
  ids = Set.of(safeguarded.map(region => region.id))
  others = table.regions.filter(region => table.by.has(:region) and not ids.has(region.id))
  safeguarded.map(region => Spared(region, plan, is_safeguarded: true))
    + others.map(region => Spared(region, plan, is_safeguarded: false))
}

// ## Finding a second district

fn around(district: Int, reach: Int, ids: [Int]) -> [Int] {
  at = ids.partition_point(id => id < district)
  ids[max(at - reach, 0)..min(at + reach + 1, ids.size)]
}

fn Search.region_with(self, district: Int) -> read Spared? {
  @regions[try @region_of.get(district)]
}

fn Search.is_safeguarded(self, district: Int) -> Bool {
  @region_with(district) is some(region) and region.is_safeguarded
}

// Leaves out those that no tweak can use. After a few tables of overlapping districts, that's
// nearly all of them.
fn Search.neighbors_of(self, district: Int, reach: Int) -> List<Neighbor> {
  own_rows = @rows_with(district)
  var ids = Set<Int>()
  if @region_with(district) is some(region) {
    ids.extend(around(district, reach, region.in_table) + around(district, reach, region.districts))
  }

  if not @is_safeguarded(district) {
    ids.extend(around(district, reach, @in_table) + around(district, reach, @in_any_table))
  }

  ids.filter_map(id => if id == district { none } else { @as_neighbor(id, own_rows) })
}

// Walks both districts' rows together. A tweak changes some group in each, so this returns none if
// all of one's groups are shown without the other's.
fn Search.as_neighbor(self, id: Int, own_rows: [Size]) -> Neighbor? {
  var neighbor = Neighbor { id, shown_here: 0, shown_there: 0, shown_together: 0 }
  var ours = own_rows, theirs = @rows_with(id)
  while not (ours.is_empty() and theirs.is_empty()) {
    (here, there) = (ours.first() else @shown.size, theirs.first() else @shown.size)
    if here < there {
      neighbor.shown_here |= @shown[here]
    } else if there < here {
      neighbor.shown_there |= @shown[there]
    } else {
      neighbor.shown_together |= @shown[here]
    }

    if tweaks.has_every_group(neighbor.shown_here) or tweaks.has_every_group(neighbor.shown_there) {
      return none
    }

    if here <= there { ours = ours[1..] }
    if there <= here { theirs = theirs[1..] }
  }

  neighbor
}

// The positions of a district's earlier rows, in order.
fn Search.rows_with(self, district: Int) -> [Size] { (@index.get(district) else return [])[..] }

// Returns the categories that are visible in some of a district's earlier rows.
fn Search.shown_of(self, district: Int) -> Categories {
  var shown: Categories = 0
  for at in @index.get(district) else return 0 { shown |= @shown[at] }
  shown
}

// ## One group's alternative

// Keeps the last one if that hides nothing more. Otherwise it looks for a new one, and failing that
// adds to the last.
fn Search.alternative_for(edit self, small: SmallGroup, edit circle: Circle) -> List<Shift>? {
  claim if added_to(small.group, small.last) >= small.shortfall
      or not @index.has(small.group.district) {
    result is not none
  }

  if small.shortfall_after(small.last) <= 0 and @plan.already_hides(small.last) {
    return small.last
  }

  kind = tweaks.kind_of(small.group)
  proof tweaks.someone_can_arrive(kind)  // So the second try can't fail in a new district.
  @raise_afresh(small, edit circle)
    else @raise(small, small.last, tweaks.tweaks_into[kind], edit circle)
}

fn Search.raise_afresh(edit self, small: SmallGroup, edit circle: Circle) -> List<Shift>? {
  kind = tweaks.kind_of(small.group)
  choices = if @spares_population(small) {
    tweaks.exchanges_into[kind][..]
  } else {
    tweaks.tweaks_into[kind][..]
  }

  start = try @raise_population(small, edit circle)
  @raise(small, start, choices, edit circle)
}

// Whether the group first tries to do with exchanges, which leave its district's population to be
// shown. In a safeguarded region it always does. Safeguards also leave the other districts fewer to
// pair with, which shouldn't cost one a population that the table could show. But they mustn't get
// a table refused, so a group that has no fallback has every tweak from the start.
fn Search.spares_population(self, small: SmallGroup) -> Bool {
  if @is_safeguarded(small.group.district) { return true }
  @has_safeguards and @is_by_district and @population_shortfall(small) <= 0 and @has_fallback(small)
}

// The second try of `alternative_for` is sure to succeed.
fn Search.has_fallback(self, small: SmallGroup) -> Bool {
  small.shortfall_after(small.last) <= 0 or not @index.has(small.group.district)
}

// How far the group's whole district is below the threshold.
fn Search.population_shortfall(self, small: SmallGroup) -> Int {
  small.threshold - @people[small.group.district].sum()
}

// Exchanges can't raise a group if its whole district is too small. So in a safeguarded region,
// such a district first takes people of any kind, and one other can usually give them all. Any
// other district starts with no shifts.
fn Search.raise_population(edit self, small: SmallGroup, edit circle: Circle) -> List<Shift>? {
  (district, shortfall) = (small.group.district, @population_shortfall(small))
  if shortfall <= 0 or not @is_safeguarded(district) { return [] }
  @add_steps(district, [], tweaks.arrivals, shortfall, edit circle)
}

// Adds to the alternative `start` until the group reaches its threshold.
fn Search.raise(
  edit self,
  small: SmallGroup,
  start: [Shift],
  choices: [Tweak],
  edit circle: Circle,
) -> List<Shift>? {
  claim if added_to(small.group, start) >= small.shortfall
      or (not @index.has(small.group.district) and has_arrival(choices)) {
    result is not none
  }

  @add_steps(small.group.district, start, choices, small.shortfall_after(start), edit circle)
}

// ## Steps

spec fn has_arrival(choices: [Tweak]) -> Bool {
  any tweak in choices { tweak.own.losses.is_empty() }
}

// Returns `start` with steps in this district for so many more people, or none if it runs out of
// steps. Either way, it plans to hide what they change.
fn Search.add_steps(
  edit self,
  district: Int,
  start: [Shift],
  choices: [Tweak],
  people: Int,
  edit circle: Circle,
) -> List<Shift>? {
  claim if people <= 0 or (not @index.has(district) and has_arrival(choices)) { result is not none }

  var shifts = copy start
  @apply(start, 1)
  @plan.hide(start)

  var needed = people
  while needed > 0 {
    step = @next_step(district, choices, needed, edit circle) else break
    added = step.shifts(district)
    @apply(added, 1)
    @plan.hide(added)
    shifts.extend(added)
    needed -= step.people
  }

  @apply(shifts, -1)
  if needed > 0 { none } else { merged(shifts) }
}

fn Search.apply(edit self, shifts: [Shift], sign: Int) {
  for shift in shifts {
    // After a promise has ended, a shift may be in a district that's in no row. No step uses that.
    edit counts = @people.get(shift.group.district) else continue
    counts[tweaks.kind_of(shift.group)] += sign * Int(shift.people)
  }
}

fn merged(shifts: [Shift]) -> List<Shift> {
  var sums = Map<census.Group, i16>()
  for shift in shifts { sums.get_or_insert(shift.group, 0) += shift.people }
  sums.filter_map((group, people) => if people == 0 { none } else { Shift { group, people } })
}

// Looks at more and more neighbors, until the best step is good enough, there are no more, or the
// table's far tries have run out.
fn Search.next_step(
  edit self,
  district: Int,
  choices: [Tweak],
  needed: Int,
  edit circle: Circle,
) -> Step? {
  claim if needed > 0 and not @index.has(district) and has_arrival(choices) { result is not none }

  loop {
    best = @best_step(district, choices, needed, circle.neighbors)
    if circle.widenings > 1 { @far_tries_left -= circle.neighbors.size }
    if best is some(step) {
      if step.cost == 0 { return best }
      if circle.widenings > 0 and @is_good_enough(district, step, reaches[circle.widenings - 1]) {
        return best
      }
    }

    if circle.widenings > 0 and @far_tries_left <= 0 { return best }
    reach = reaches.get(circle.widenings) else return best
    circle = Circle { neighbors: @neighbors_of(district, reach), widenings: circle.widenings + 1 }
  }
}

// Only a region's own districts can spare its row, so that's given up once they're all in reach.
fn Search.is_good_enough(self, district: Int, step: Step, reach: Int) -> Bool {
  shifts = step.shifts(district)
  has_more = @region_with(district) is some(region) and region.districts.size > reach
  @plan.spares_total(shifts) and (not has_more or @plan.spares_regions(shifts))
}

// Returns the step that hides the least for each person that it adds. A tie goes to the first one
// found, and not to the smallest count, which would tell a reader about the hidden ones.
fn Search.best_step(
  self,
  district: Int,
  choices: [Tweak],
  needed: Int,
  neighbors: [Neighbor],
) -> Step? {
  // Where nothing has been published, people can always be added from nowhere.
  claim if needed > 0 and not @index.has(district) and has_arrival(choices) { result is not none }

  var best = @best_step_alone(district, choices, needed)
  (here, is_safeguarded) = (@plan.place_of(district), @is_safeguarded(district))
  for neighbor in neighbors {
    if best is some(step) and step.cost == 0 { break }
    (there, people_there) = (@plan.place_of(neighbor.id), @people[neighbor.id])
    for tweak in choices {
      if is_safeguarded and people_there[tweak.own.gains[0]] == 0 { continue }  // No stand-in fits.
      if (tweak.own.changed & neighbor.shown_here) != 0 { continue }
      most = room_for(tweak.own, @people[district], needed)
      if not is_better(most, @plan.cost_in_row(here, tweak.own), best) { continue }

      for offset in tweak.offsets {
        if (offset.change.changed & neighbor.shown_there) != 0 { continue }
        if (offset.together & neighbor.shown_together) != 0 { continue }
        people = room_for(offset.change, people_there, most)
        cost = @plan.cost_with_offset(here, tweak.own, there, offset)
        if is_better(people, cost, best) {
          best = Step { own: tweak.own, offset: (neighbor.id, offset.change), people, cost }
        }
      }
    }
  }

  best
}

// The same, for the steps that have no second district.
fn Search.best_step_alone(self, district: Int, choices: [Tweak], needed: Int) -> Step? {
  claim if needed > 0 and not @index.has(district) and has_arrival(choices) { result is not none }

  var best: Step? = none
  here = @plan.place_of(district)
  shown = @shown_of(district)
  for at, tweak in choices {
    invariant if needed > 0 and shown == 0 and best is none {
      every tried in choices[..at] { not tried.own.losses.is_empty() }
    }

    if (tweak.own.changed & shown) != 0 { continue }
    people = room_for(tweak.own, @people[district], needed)
    cost = @plan.cost_alone(here, tweak.own)
    if is_better(people, cost, best) { best = Step { own: tweak.own, offset: none, people, cost } }
  }

  best
}

// Returns how many times, up to `most`, the change can be made before some kind runs out.
fn room_for(change: Change, people: [Int; kinds], most: Int) -> Int {
  var room = most
  for kind in change.losses { room = min(room, people[kind]) }
  room
}

fn is_better(people: Int, cost: Int, best: Step?) -> Bool {
  people > 0 and if best is some(step) { cost * step.people < step.cost * people } else { true }
}

fn Step.shifts(self, district: Int) -> List<Shift> {
  var shifts = shifts_of(@own, district, i16(@people))
  if @offset is some((other, change)) { shifts.extend(shifts_of(change, other, i16(@people))) }
  shifts
}

fn shifts_of(change: Change, district: Int, people: i16) -> List<Shift> {
  change.gains.map(kind => Shift { group: tweaks.group_of(district, kind), people })
    + change.losses.map(kind => Shift { group: tweaks.group_of(district, kind), people: -people })
}

// The tweaks that an alternative is built from. Each adds one person to a chosen group, and may
// make up for that in the same district, in a second one, or in both, so that fewer figures change.
import ./census { AgeGroup, Group, Sex }
import ./layout { Category }

// An age group and a sex, as an index.
pub const kinds = 18
pub type Kind = Int where 0 <= it < kinds

pub fn kind_of(group: Group) -> Kind { Int(group.age) * 2 + Int(group.sex) }

pub fn group_of(district: Int, kind: Kind) -> Group {
  Group { district, age: AgeGroup.all[kind / 2], sex: Sex.all[kind % 2] }
}

fn other_sex(kind: Kind) -> Kind { kind ^ 1 }

fn other_ages(kind: Kind) -> List<Kind> {
  all_kinds().filter(other => other != kind and other % 2 == kind % 2)
}

fn all_kinds() -> List<Kind> { List.filled_by(kinds, kind => Kind(kind)) }

// A set of categories, with a bit for each.
pub type Categories = u32

const all_categories: List<Category> = layout.columns([:age_group, :sex])

pub fn bit_of(category: Category) -> Categories {
  age = if category.age_group is some(group) { Int(group) } else { 9 }
  sex = if category.sex is some(one) { Int(one) } else { 2 }
  u32(1) << (age * 3 + sex)
}

pub fn set_of(categories: [Category]) -> Categories {
  var set: Categories = 0
  for category in categories { set |= bit_of(category) }
  set
}

const single_groups =
  set_of(all_categories.filter(one => one.age_group is not none and one.sex is not none))

// Returns true if the set has each age group of each sex.
pub fn has_every_group(set: Categories) -> Bool { (set & single_groups) == single_groups }

const members: List<(Categories, List<Kind>)> = all_categories.map(category => {
  (bit_of(category), all_kinds().filter(kind => category.has(group_of(0, kind))))
})

// Returns the categories whose counts change if each kind gains so many people.
pub fn changed_by(gains: [Int; kinds]) -> Categories {
  var changed: Categories = 0
  for (bit, its_kinds) in members {
    if its_kinds.sum(kind => gains[kind]) != 0 { changed |= bit }
  }

  changed
}

// What a tweak does to one district. No kind is in it twice.
pub data Change { gains: List<Kind>, losses: List<Kind>, changed: Categories }

fn Change.new(take gains: List<Kind>, take losses: List<Kind>) -> Change {
  changed = changed_by_one_each(gains, losses)
  Change { gains, losses, changed }
}

fn changed_by_one_each(gains: [Kind], losses: [Kind]) -> Categories {
  var net = [0; kinds]
  for kind in gains { net[kind] += 1 }
  for kind in losses { net[kind] -= 1 }
  changed_by(net)
}

// A change in a second district. `together` is what still changes in a total over both.
pub data Offset { change: Change, together: Categories }

// The own change can be made alone, or with any one of the offsets.
pub data Tweak { own: Change, offsets: List<Offset> }

fn Tweak.new(take own: Change, changes: [Change]) -> Tweak {
  offsets = changes.map(change => Offset {
    change,
    together: changed_by_one_each(own.gains[..] + change.gains, own.losses[..] + change.losses),
  })

  Tweak { own, offsets }
}

// For each kind, the tweaks that add a person to it.
pub const tweaks_into: List<List<Tweak>> = all_kinds().map(list_tweaks_into)

// Those of them that change no district's population, and then the others, of all kinds together.
pub const exchanges_into: List<List<Tweak>> =
  tweaks_into.map(all => all.filter(tweak => not tweak.own.losses.is_empty()))

pub const arrivals: List<Tweak> =
  tweaks_into.flat_map(all => all.filter(tweak => tweak.own.losses.is_empty()))

// One tweak takes nobody from anywhere, so it never runs out of people.
pub proof fn someone_can_arrive(target: Kind) {
  claim any tweak in tweaks_into[target] { tweak.own.losses.is_empty() }
}

fn list_tweaks_into(target: Kind) -> List<Tweak> {
  // The second district may have nobody of the target's kind. In a table that's only by age group
  // or only by sex, one of these does as well.
  stand_ins = [target, other_sex(target)] + other_ages(target)

  // Someone of another kind becomes the target's, and someone elsewhere changes back.
  var tweaks = List<Tweak>()
  for source in all_kinds().filter(kind => kind != target) {
    var changes = List<Change>()
    for loss in stand_ins {
      for gain in [source, other_sex(source)] {
        if gain != loss { changes.push(Change([gain], [loss])) }
      }
    }

    tweaks.push(Tweak(Change([target], [source]), changes))
  }

  // A woman and a man swap ages, which changes no total by age group or by sex.
  for age in other_ages(target) {
    (gains, losses) = ([target, other_sex(age)], [other_sex(target), age])
    tweaks.push(Tweak(Change(copy gains, copy losses), [Change(copy losses, copy gains)]))
  }

  // Someone arrives, from nowhere or from the second district.
  tweaks.push(Tweak(Change([target], []), stand_ins.map(loss => Change([], [loss]))))
  tweaks
}

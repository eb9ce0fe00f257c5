// The office closes a district, which fixes its counts for good. Tables are only made from those,
// because the difference between counts from two moments could show a single household.
import error
import sql { Row }
import server/db { Tx }
import server/http
import server/row
import server/verbs { Verbs }
import ./access { Bearer, Office }
import ./census { Age, Group, Sex }
import ./districts

pub fn add_routes(edit router: http.Router<Bearer>) {
  router.change("POST /districts/:id/close", close)
}

data Closing is http.Query {
  despite_missing_returns: Bool = false,
  despite_no_addresses: Bool = false,
}

data Progress is Row { listed: Int, missing: Int }
data Cohort is Row { age: Age, sex: Sex, people: Size }
pub data Tally is Row { group: Group, people: Size }

fn close(office: Office, edit tx: Tx, id: Int, closing: Closing) {
  districts.lock_open(office, edit tx, id)
  Progress { listed, missing } = row.required(tx.one<Progress>("""
    select count(*) as listed, count(*) filter (where revision is null) as missing
    from {office.addresses()} where district_id = {id} and not is_struck_off
    """))

  if listed == 0 and not closing.despite_no_addresses {
    fail error.conflict("District {id} has no addresses.", code: "no_addresses")
  }

  if missing > 0 and not closing.despite_missing_returns {
    fail error.conflict("{missing} of its addresses have no return.", code: "missing_returns")
  }

  cohorts = tx.all<Cohort>(
    "select age, sex, count(*) as people from {office.people_counted_in(id)} group by age, sex"
  )

  _ = tx.insert_all(office.tallies(), tallies_of(id, cohorts))
  tx.must_change("update {office.districts()} set is_closed = true where id = {id}")
}

spec fn people_in(group: Group, cohorts: [Cohort]) -> Int {
  cohorts.sum(cohort => {
    is_in = cohort.sex == group.sex and group.age.youngest <= cohort.age <= group.age.oldest
    if is_in { cohort.people } else { 0 }
  })
}

// Leaves out the groups that have nobody.
fn tallies_of(district: Int, cohorts: [Cohort]) -> List<Tally> {
  claim every tally in result {
    tally.group.district == district and tally.people == people_in(tally.group, cohorts)
  }

  claim every group: Group {
    if group.district == district and people_in(group, cohorts) > 0 {
      result.count(tally => tally.group == group) == 1
    }
  }

  var counts = Map<Group, Size>()
  for cohort in cohorts {
    group = Group { district, age: census.age_group_of(cohort.age), sex: cohort.sex }
    counts.get_or_insert(group, 0) += cohort.people
  }

  counts.map((group, people) => Tally { group, people })
}

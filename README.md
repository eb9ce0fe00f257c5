# Enumeration district return service

A census office runs its count through this HTTP service, which keeps its data in Postgres. The office
lists the homes in each district, and supervisors assign them to enumerators, who go door to door and
send in a return for each household. Once the office has closed a district, analysts can publish
tables of its people by age group and sex.

A small count could identify someone, so a table hides each count below a threshold that the office
sets. It also hides enough other figures that nobody can get one back by subtraction, within that
table or across earlier ones. [What's proved, and what isn't](#whats-proved-and-what-isnt) says how
far you can rely on that.

## Running it
This builds the service, and runs it on a development database that Stet starts for you:

    stet build
    export OFFICE_TOKEN=$(openssl rand -hex 16)
    kit/bin/with-database tmp/main &

OFFICE_TOKEN is the token of the office's first account, and the service won't start unless it has at
least 16 bytes. For real use, run `tmp/main` with DATABASE_URL set to a UTF8 database on Postgres 14 or
later. The service creates its own tables, and several copies may share a database. It listens on
127.0.0.1:8080 unless HOST or PORT is set, and it's ready once `GET /healthz` gets 200.

## From listing homes to a table
Run this in the same shell, while the database is still empty. It needs curl 7.82 or later. The lines
that begin with `#>` are the replies, each followed by its status.

```sh
call() {
  curl -s -w ' %{http_code}\n' -H "Authorization: Bearer $1" -X "$2" \
    "127.0.0.1:${PORT:-8080}$3" ${4:+--json "$4"}
}
office=$OFFICE_TOKEN

# The office lists the homes in two districts.
call $office POST /districts '{"name":"North"}'
#> {"id":1} 201
call $office POST /districts '{"name":"South"}'
#> {"id":2} 201
call $office POST /districts/1/addresses '{"addresses":["1 High St, Ely","2 High St, Ely"]}'
#> {"ids":[1,2]} 201
call $office POST /districts/2/addresses '{"addresses":["1 Mill Lane, Soham"]}'
#> {"ids":[3]} 201

# It adds three accounts, and gets a token for each.
call $office POST /accounts '{"name":"Ann","role":"enumerator"}'
#> {"id":2} 201
call $office POST /accounts '{"name":"Sue","role":"supervisor"}'
#> {"id":3} 201
call $office POST /accounts '{"name":"Ada","role":"analyst"}'
#> {"id":4} 201
token_for() { call $office POST /accounts/$1/token | cut -d'"' -f4; }
ann=$(token_for 2); sue=$(token_for 3); ada=$(token_for 4)

# Sue assigns the homes to Ann, and sees how many are outstanding in North.
call $sue POST /assignments '{"enumerator_id":2,"address_ids":[1,2,3]}'
#> 204
call $sue GET '/outstanding?district_id=1'
#> {"items":[{"district_id":1,"enumerator_id":2,"assigned":2,"outstanding":2}]} 200

# Ann sends in each household's return.
call $ann POST /addresses/1/return '{"headcount":2,"occupants":[
  {"name":"Ida","age":34,"sex":"female"}, {"name":"Tom","age":36,"sex":"male"}]}'
#> {"address_id":1,"revision":1,"headcount":2} 201
call $ann POST /addresses/2/return '{"headcount":1,"occupants":[
  {"name":"Sam","age":71,"sex":"male"}]}'
#> {"address_id":2,"revision":1,"headcount":1} 201
call $ann POST /addresses/3/return '{"headcount":4,"occupants":[
  {"name":"Eve","age":41,"sex":"female"}, {"name":"Joe","age":43,"sex":"male"},
  {"name":"Amy","age":12,"sex":"female"}, {"name":"Max","age":9,"sex":"male"}]}'
#> {"address_id":3,"revision":1,"headcount":4} 201

# The office closes both districts, and sets a threshold that suits so small a census.
call $office POST /districts/1/close
#> 204
call $office POST /districts/2/close
#> 204
call $office PUT /threshold '{"threshold":2}'
#> 204

# Ada publishes a table, which anyone with a token can read.
call $ada POST /tables '{"by":["district","sex"]}'
#> {"id":1} 201
call $ada GET /tables/1
#> {"id":1,"by":["district","sex"],"threshold":2,"made_at":"…",
#>  "columns":[{"age_group":null,"sex":"female"},{"age_group":null,"sex":"male"},
#>             {"age_group":null,"sex":null}],
#>  "rows":[{"district_ids":[1],"counts":[null,null,3]},
#>          {"district_ids":[2],"counts":[null,null,4]},
#>          {"district_ids":[1,2],"counts":[3,4,7]}]} 200
```

A table has `columns`, in which null stands for all age groups or both sexes, and `rows`, of which
the last is the total. Each row has a count for each column, which is null if it's hidden. So that
reply is this table:

| District | Female | Male | Everyone |
|-|-|-|-|
| North | hidden | hidden | 3 |
| South | hidden | hidden | 4 |
| Total | 3 | 4 | 7 |

North's one woman is below the threshold. The other three cells aren't, but subtracting any of them
from the totals would give her away.

If you want tables of regions, read [Regions](#regions) before you publish anything.

## Routes
Each request sends its caller's token as `Authorization: Bearer …`, and any body as JSON.

| Route | Who | What it takes |
|-|-|-|
| `POST /accounts` | office | `name`, and `role`: `enumerator`, `supervisor`, `analyst` or `office` |
| `POST /accounts/:id/token` | office | Nothing. It shows a new token once, and ends the last |
| `POST /accounts/:id/dismiss` | office | Nothing. It can't be undone |
| `GET /accounts` | office, supervisor | A supervisor only sees enumerators |
| `POST /districts` | office | `name`. There may be 10,000 |
| `GET /districts` | all | `?region_id`. It gives each one's `region_id`, if it has one |
| `POST /regions` | office | `name`, and `district_ids` that are in no other region. There may be 1,000 |
| `GET /regions` | all | |
| `PUT /districts/:id/region` | office | `region_id`. It moves the district there, from another region or from none |
| `POST /districts/:id/addresses` | office | `addresses`: up to 1,000 postal addresses |
| `POST /addresses/:id/strike-off` | office | Nothing. Its return no longer counts |
| `GET /addresses` | office, supervisor | `?district_id`, `?enumerator_id`, and `?status`: `unassigned`, `unvisited`, `visited`, `returned` or `struck_off` |
| `GET /my/addresses` | enumerator | The same |
| `POST /assignments` | supervisor | `enumerator_id`, and up to 1,000 `address_ids`. It assigns or reassigns all or none |
| `GET /outstanding` | office, supervisor | `?district_id`, `?enumerator_id`, `?region_id`. It counts assigned addresses with no return |
| `POST /addresses/:id/visits` | its enumerator | `outcome`: `answered`, `no_answer`, `refused` or `not_found` |
| `GET /addresses/:id/visits`, `…/assignments` | office, supervisor | |
| `POST /addresses/:id/return` | its enumerator | `headcount`, and up to 2,000 `occupants`, each with `name`, `age` and `sex`. A correction also has `replaces`, the latest revision |
| `GET /addresses/:id/return` | its enumerator | |
| `POST /districts/:id/close` | office | `?despite_missing_returns=true` if some are missing, and `?despite_no_addresses=true` if it has none, or only struck-off ones. It fixes the counts for good |
| `PUT /threshold` | office | `threshold`, from 1 to 100 |
| `POST /tables` | analyst | `by`: any of `region`, `district`, `age_group` and `sex`. `district_ids` or `region_ids`, by default all the closed ones. `despite_open_regions` |
| `GET /threshold`, `/tables`, `/tables/:id` | all | |
| `GET /healthz` | anyone, with no token | |

An address may have up to 500 bytes of UTF-8. The name of an account, a district, a region or an
occupant may have up to 200 characters, however many bytes they take. Neither may be blank.

A list is `{"items", "next"}`, with up to 1,000 items, and takes `?limit`. If it has a `next`, pass
that as `?after` to get the next page.

A refusal is an object whose `error` says what's wrong. Some also have a `code` for programs to go by,
as a 409 does, but most 400s and 404s have none. A 400 that's about one field or query parameter has
a `field` that names it, such as `addresses[0]`. A query parameter that the route doesn't take gets
400 too, and nothing is done. 401 and 403 come first.

A write can be retried under an `Idempotency-Key` header, and a different request under the same key
gets 409 `key_reused`. A request for a token ignores that header, and always makes a new one. A
request for a table needs none, since asking again gets the same table.

Writes to one district take turns. Those to different districts only wait for each other's commits, when
Postgres checks the rules, unless they list the same address. Listing or assigning 1,000 homes takes
about 0.2 s.

Requests for tables take turns across all copies of the service, and one that has waited three
minutes gets 429. Fieldwork and reading never wait for a turn. If a copy dies, or can't reach the
database, the others carry on after 15 seconds.

## Regions
A region is a set of districts, and it's closed when they all are. Any table can
give `region_ids` in place of `district_ids`. A table by `region` is of whole, closed regions, and
takes no `district_ids`. It has a row for each region, after its districts' if it's also by
`district`. Each row has a `level`, which is `district`, `region` or `total`, and all but the total
have a `region_id`.

**Make the regions before publishing anything.** A region is *safeguarded* if, when a table first has
any of its districts, it exists, is closed, and has at least the threshold of people of each age
group and sex. From then on, nothing is hidden in a row of exactly its districts, or in one that
adds up only safeguarded regions, whatever order the tables come in. That promise lasts until any
table is published at a higher threshold than that first one's. No reply says which regions have it.
Other regions can be published too, with figures hidden as needed.

So a new table that has a closed district of an open region gets 409 `region_not_closed`. With
`"despite_open_regions": true` it's published, and that region can't be safeguarded while it has
that district.

**A tiny region, or a district in none, can cost a table its totals.** Its small counts can't be
hidden among a safeguarded region's figures, so the total's may be hidden instead. The same goes for a
table of part of a region. Districts' populations are spared where the search finds a way.

## Moving a district
The office can move any district, open or closed, to another region. That changes none of its
fieldwork, but it can open or close either region. A region's only district gets 409 `last_district`.

Lists and new tables then go by the new boundaries. A published table keeps those that it had, so
asking for a table by region again gets a new one if its regions have changed. Figures are hidden in
that if subtracting the old one would give away a small count.

**Settle the boundaries before publishing anything.** A region is *pinned* if it exists and is closed
when a table first has any of its districts, until any table is published at a higher threshold than
that one's. Moving a district into or out of it gets 409 `region_pinned`, since that could break its
promise. Small regions are pinned too, or the refusal would say which are safeguarded. And a region
that hasn't been in a table can't be safeguarded if it takes in a district that has.

## When two addresses are the same
A request gets 409 `duplicate_address`, and lists nothing, if it has an address twice, or one that's
the same as an address in any district that hasn't been struck off. So each has to include its town
or postcode. An address is shown exactly as it was typed, but is read like this:

- Characters that Unicode calls default ignorable, such as the byte order mark, soft hyphen and
  zero-width space, are as if never typed. So they make no break between digits.
- U+2018, U+2019 and U+02BC are the plain apostrophe. U+2010 to U+2015, and U+2212, are the plain
  hyphen. Apostrophes and hyphens count.
- The full-width forms U+FF01 to U+FF5E are their ASCII characters.

One that then has only spaces, commas and full stops gets 400. The rest are compared like this:

- Case, spaces, commas and full stops are ignored, so "9 J.F.K. Road" is "9 JFK Road".
- But between two digits, any run of spaces, commas and full stops is one break, which counts.
  "Flat 1, 23" is neither "Flat 12, 3" nor "Flat 123".
- That break is ignored too if only one digit and two letters follow it, so "CB7 4AA" is "CB74AA".
- i, I, ı (U+0131) and İ (U+0130) are one letter, and so is i followed by a dot above (U+0307). The
  tonos and the dialytika on a Greek letter are ignored. So "KADIKÖY" is "Kadıköy", and "ΑΘΗΝΑ" is
  "Αθήνα".

An address doesn't say its language, so those rules hold for all of them, and no other accent is
ignored. So "Pré" differs from "Pre", and from "PRE" if its capitals were typed without the accent. Two
Turkish addresses that differ only by ı and i can't both be listed, nor two Greek ones by a tonos.

Other spellings aren't noticed, such as "Street" for "St", or an all-digit postcode with and without
its space. The rule for postcodes only goes by how an address ends. So "CB7 4AA, UK" differs from
"CB74AA, UK", and "Flat 1, 2 Rd" with no town is the same as "Flat 12 Rd".

## How cells are chosen
A *group* is one district's people of one age group and sex. For each group below the threshold,
the service keeps an *alternative*: a made-up population in which that group reaches the threshold,
and which gives the same visible figures in every table. A new table hides each figure that an
alternative changes, and a greedy search looks for those that change few, and spare the totals.

A safeguarded region's figures are treated as if they were already published, so the alternatives
of its groups only move people between its own districts.

Districts are *linked* once a table has had them together, or a chain of tables joins them. A table's
threshold covers its own districts and all that are linked to them, because a reader can subtract
one table from another. That only matters after the threshold has been raised.

**The office should settle the threshold before anything is published.** After a table of the whole
country, all districts are linked. If the threshold is then raised, one count that's already out and
below it can stop tables of any district, until it's lowered again.

**A threshold of 1 shows counts of one person.** It only protects zeros, so a hidden total can also
reveal that a district is empty.

The search doesn't always hide the fewest cells, and each table leaves less room for the next. So
publish the ones that matter most first. With 10,000 districts a table takes a second or two, or
about 40 s at the highest threshold. Tables of overlapping selections of districts take longer, up
to about two minutes at that threshold, and so do tables of many regions whose counts are close to
it. The search's effort is limited, and past that limit it hides more, even totals.

## Upgrading
Start the new build on the same database, and it updates the tables by itself. Then stop every copy of
an earlier build, because those go by their own rules:

- They may accept an address that today's build would refuse as a duplicate.
- The oldest ones don't take turns for tables.
- Once there's a region, a build from before districts could be moved gets 500 if it's asked for a new
  table, and may answer with a table of the old boundaries.
- A build from before regions can't list or show tables by region.

The addresses that earlier builds listed are kept, and a new one that's the same is refused. Two of
them may be the same as each other. Both then count until the office strikes one off, which it can't
do in a closed district, and no other like them is accepted until both are struck off.

An upgrade from before districts could be moved pins each closed region that the earlier build could
have safeguarded. Those builds didn't record when a region was made or closed, so that includes one
which came after its first table, unless that table is from a build without regions.

## What's proved, and what isn't
A rule that's proved holds for every input, and `stet prove` checks that. One that's only tested has
held for the cases that `stet test --scripts` tries.

The proofs are about the code that decides, and hold whenever it returns an answer. The code around it
is only tested: finding the districts and regions that a request means, loading the facts from the
database, the locks that keep them true, saving the answer and showing it. Below, a *tally* is the
stored count of one group in a closed district.

**Proved**
- Closing a district adds each person to the right tally for their age group and sex, and each age is
  in exactly one age group.
- A new table has the rows and columns that were asked for, and each visible figure is the sum of its
  tallies, a region's too. A row's `level` and `region_id` are only tested.
- The safety check passes a set of tables exactly when every visible figure is true and reaches its
  threshold, and each small group has an alternative.
- If tables pass that check, no arithmetic on their visible figures can recover a small count in their
  districts, be it a cell, a total or a difference between tables. The same figures would come from a
  population in which it isn't small. But see "Known limits" below.
- A figure is only hidden if a small group's alternative changes it. That group may be in this table,
  an earlier one or a safeguarded region. If there's no small group in any of those, nothing is
  hidden. Once there's one, the proof doesn't limit how much is hidden.
- A table is only refused as `would_disclose` if it raises a threshold: one of its districts, or a
  linked one, has been published before, and was only ever held to a lower threshold.
- A table makes a promise for exactly the regions that "Regions" says it safeguards, and pins exactly
  those that "Moving a district" says it pins. No count affects a pin.
- A table ends a promise or a pin exactly when its threshold is higher than theirs. So a region stays
  pinned for as long as its promise lasts. The pins that an upgrade makes are only tested.
- A return is accepted exactly when it's from the current enumerator, its headcount matches, it
  replaces the latest revision if there's one, and the address isn't struck off or in a closed
  district. The rules for visits and reassignment are proved too, and the functions that save the
  three are only called when their rule allows it.
- In comparing addresses, commas, full stops and every kind of space are dropped, and one break is
  kept wherever they're between digits. The last break is dropped too if the end of a postcode
  follows. Those steps lose no other character. The rest is only tested: reading invisible and
  lookalike characters, trimming, folding case and accents, the Turkish and Greek letters,
  recognizing the end of a postcode, and putting the steps together.

**Checked on every call**
- Each new table goes through the safety check before it's saved, with all of the earlier ones and
  every figure of the safeguarded regions. If it failed, the request would get 500, and nothing would
  be published. It's proved that a table which passes keeps these two rules:
  - Each group that's below the table's threshold has an alternative, in the table's districts and in
    all that are linked to them.
  - Nothing is hidden in the row of a safeguarded region, or in one that adds up only such regions.
- Postgres refuses these, unless someone turns its triggers off or truncates a table:
  - a return or a visit from another enumerator, a wrong headcount, a second counted return for an
    address, or moving a visited home whose enumerator hasn't been dismissed
  - closing a district unless each tally is the number of people of its age group and sex on the
    returns that count, or adding a tally at any other time
  - adding an address or a return to a closed district, or any update to it or its addresses
  - changing an address's district or text, or any update to one that's struck off
  - updating or deleting an assignment, a visit, a return, an occupant, a tally or a published
    table, and deleting a district or an address
  - putting a district in a second region, or leaving it in none once it's been in one
  - moving a region's last district, or moving any into or out of a pinned region

**Only tested**
- No household is counted twice, and the statuses and outstanding counts are right. Random runs of
  listing, assigning, visiting, returning, correcting, striking off, dismissing and closing are
  compared with a model. So are three callers at once, though not with dismissals.
- A write to a home goes by one that's under way in its district, and neither waits for one in
  another nor makes it start again. Each kind of write is held up while each kind is made.
- The search's answer passes the check and hides little, and tables are saved, loaded and shown
  whole, through races and crashes. Random runs of tables, both in memory and from the returns to
  the replies, are attacked by a solver that shares no code with the search or the check.
- A safeguarded region always has alternatives that pass the check, and its districts' populations
  are shown unless one is below the threshold. Random runs are compared with a model of the promise,
  with moves and without, and the server's tables and moves are compared with those runs.
- A promise gets no table refused, unless the threshold is lowered and then raised again (rule 13 in
  NOTES.md).
- Requests about regions are refused as this page says. A table takes account of a new threshold, or
  of a region that's made, changed or closed, while it's being worked out. It isn't held back by a
  region that has none of its districts.
- A move changes no fieldwork, and lists and tables then go by the new boundaries. Moves that are
  made at once get the right answers, even from two copies.
- No later request overtakes a table that's being worked out, which is tried with random requests to
  three copies. The others carry on when a copy is killed or frozen.
- A table gives away no small count of a district that isn't linked to it.
- An address is refused exactly when the same one is listed, even by an earlier build. Every short
  run of a few digits, letters and gaps is compared with a model, and so are random listings. So is
  the reading of every character of Unicode, which also has to match its capital's.
- No reply to anyone but a home's enumerator depends on who lives there, apart from what the tables
  make of the counts. Three scenes are each played with different households, and every route has to
  send the others the same bytes.
- Each route takes its own query parameters, and refuses others.
- A name, an address, a list of addresses, an assignment or a return is refused if it's too long.
- Each route only lets in its own roles. A write gets 401 if its token ends while its body is on the
  way, or while its table is being worked out.

## Known limits
Neither the proofs nor the tests cover what a reader knows from elsewhere, or might infer from which
cells were hidden, which tables were refused, or how long a reply takes.

- **Which cells are hidden can give a small count away.** Say that the threshold is 5, and a district
  has 20 people in each group under 70, and 8 who are older, all women. It's published by
  `age_group`. If 4 are in their 70s and 4 are 80+, just those two cells are hidden, and the total
  says that they add up to 8. Any other split of the 8 hides 0-9 and only one of the two. So a reader
  who knows how cells are chosen can tell that both counts are 4.
- **An enumerator can subtract their own returns from a total.** They can still read those after the
  district is closed. So someone who counted all of one district in a table of two can work out the
  other's hidden counts.
- **The office can act as anyone,** since it hands out the tokens.
- **A home in a district that was wrongly closed can't be listed elsewhere.** Closing is for good, so
  its address can't be struck off, and listing it in another district gets 409 `duplicate_address`.
  If it had no return, it's never counted.
- **A dismissed enumerator's visited home can only be handed on once.** It can't be moved on from
  whoever is given it, even by mistake, unless they're dismissed too. They can read its return.
- **Other scripts' commas and digits aren't read as the ASCII ones,** apart from the full-width forms.
  So a home can be listed twice if one address has an Arabic or an ideographic comma, or "٥" for "5".
- **Long lists of the same addresses can hold each other up,** if they're in different orders and are
  sent at once to different districts. Eight such lists took 25 s to get their answers.

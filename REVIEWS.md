# Reviews

## 2027-01-07, at 7ae4177
I found one bug, and no way to get a small count by arithmetic.

### Bug: a large table gets 500 for as long as the office keeps changing other regions
**Input.** On a fresh database, with one copy of the service:
1. Call `add_closed_districts(9997, most=50)` from test/service.py, and add three open districts.
   Make region 1 of districts 9998 and 9999, and region 2 of district 10000. Set the threshold to 30.
2. Every 2 seconds, the office moves district 9999 to the other region. Each move gets 204.
3. Meanwhile an analyst sends `POST /tables` with `{"by":["district","age_group"]}`.

**The right answer** is 201, as it is in 21 s once the moves stop. The table has no district of either
region. NOTES.md only has a table start again when one of its own regions changes, and README.md has
no such refusal.

**The program** answered 500, "it may have been done, so check before you try again", after 38 s, and
published nothing. It did that on all three tries. With 9,000 districts it did the same for a table by
`district` alone, and when the office made a new region every 2 s instead of moving a district. In a
busier run on two copies, enumerators' returns waited up to 4.4 s meanwhile. At that size I didn't see
it at threshold 5, with a move every 5 s, or with only returns and closings going on.

### For the owner to decide
README.md or NOTES.md allows each of these, but they could hurt someone. The threshold is 5.

1. **Which cells are hidden can give a small count away exactly.** A district has 20 in every group
   under 70, and 8 people who are older, all women. Publish it by `age_group`. If they're 4 in their
   70s and 4 of 80+, just those two cells are hidden, and the total says that they add up to 8. Each of
   the eight other splits hides 0-9 and one of the two. So a reader who knows the method gets 4 and 4.
2. **One empty district in no region can hide every national figure.** Two regions have two
   districts each, with 1,000 in every group, and district 5 has nobody. A table of them all by `sex`
   hides 3 of 3 figures, and one by `age_group` and `sex` hides 30 of 30. With no regions, the first is
   shown whole. Nothing warns the analyst, and moving district 5 in then gets `region_pinned`. Even with
   all of 10,000 mixed districts in 1,000 regions, at threshold 10, 29 of the 30 were hidden.
3. **A district in the wrong region can still be stuck there** (the open question in NOTES.md). With the
   ticket's counts, none of them small, a table of district 1's population gets the move of district 3
   refused. Only a table at a higher threshold unpins it. But if a full table of the country has shown
   a count of exactly 5, a table of any of its districts at 6 gets `would_disclose`.
4. **Moving a tiny district can cost both regions their populations.** Two unpinned regions were shown
   as 18,002 and 36,000. After a district of 2 people moved, both were hidden. The move gave no warning.
5. **A table of an unrelated district can end every promise.** One at threshold 6, of a district in no
   region, ended another region's. Back at 5, after one more table, that region's row had 4 figures hidden.
6. **Addresses.** "1 High St, Ely" and "1 High Street, Ely" are both listed, and so are one home's
   "CB7 4AA, UK" and "CB74AA, UK". "Flat II, I Mill Rd, Ely" is refused beside "Flat I, II Mill Rd, Ely".

### What I tried, and found right
- 3,600 random runs of regions, moves, thresholds and tables on the server, with about 25,000 tables
  published. My own model checked each move's answer, the promises, the figures and when a table may be
  refused, and solved the visible figures for each district's small cells and totals.
- 10,000 districts at thresholds from 5 to 100, in 1 to 1,000 regions, with overlapping tables and with
  moves between tables. The slowest table took 53 s.
- Two million addresses, closing a district of 300,000 people, and the largest return and address list.
- Odd text and numbers, a stranger, a dismissed caller, and an `Idempotency-Key` that's repeated, reused
  or sent by someone else. Some writes that Postgres should refuse, sent to it directly.
- 100 requests for tables to two copies during fieldwork, killing a copy during a table, and an upgrade
  from the build before moves while that was still serving.

## 2027-01-07, at c6c8762
A second review, of what the first didn't try. I found two more bugs. The code hasn't changed since the
first, so its bug is still open.

### Bug: a Turkish address in capitals is listed again, and its household is counted twice
**Input.** The office lists "5 Moda Cd, Kadıköy", and then "5 MODA CD, KADIKÖY". Both are assigned, and
each gets a return of the same three people. Close the district, and publish it by `district` at
threshold 5.

**The right answer** to the second address is 409 `duplicate_address`. It's the first in capitals, by
Turkish rules and by Unicode's default ones. README.md says that case is ignored, with no exception,
so rules 4 and 8 in NOTES.md are broken.

**The program** answered 201 to both, and published a population of 6. It also lists "5 GAZİ CD, İZMİR"
beside "5 Gazi Cd, İzmir", and "6 gazi cd, izmir" beside "6 Gazi Cd, İzmir". German and Russian capitals
were refused, as they should be.

### Bug: a long list of addresses or assignments gets 503 while returns come in for other districts
**Input.** On a fresh database that's 2 ms away, as one on another machine can be. I used a proxy on
the loopback address that holds each of Postgres's replies for 2 ms. There's one copy of the service.
1. List 10,000 addresses in district 1, assign them to one enumerator, and run `analyze`.
2. That enumerator sends one return a second.
3. Meanwhile the office sends `POST /districts/2/addresses` with 1,000 new addresses.

**The right answer** is 201, as it is in 3 s once the returns stop. README.md allows 1,000, and the
requests share no address or district. One return a second is a very quiet day for a census.

**The program** answered 503, "it can't be done now", after 29 s, and listed nothing. It did that on all
nine tries, at 1, 5 and 10 returns a second, the last among 100,000 addresses. Lists of 500 got through
in 6 to 8 s. Lists of 1,000 did too, in up to 12 s at 1 ms away, and in about 2 s with no delay.

Assignments fail too, even with no delay. Take 100 districts of 1,000 addresses, with 20 returns a
second in the first 20. Three supervisors each keep reassigning the 1,000 unvisited homes of another
district, a different one each, with about a second between calls. One such call takes 0.4 s alone. In
45 s, 2 of 22 got 503, half took over 5 s, and returns waited up to 3.9 s. With eight supervisors, calls
ran out their 30 s and returns waited up to 7 s. With no returns, or 200 homes a call, none failed.

### For the owner to decide
README.md or NOTES.md allows each of these, but they could hurt someone. The threshold is 5.

1. **An enumerator can get another district's small count from the service's own replies.** District 1
   has 2 women of 80+, and both districts have 20 in every other group. The full table hides that cell
   in both, and shows a total of 22. Bob counted all of district 2, and can still read its returns after
   it's closed. They give 20, so he has the 2.
2. **A district with no addresses closes without a warning, and for good.** So one mistyped id, before
   that district's list is loaded, gets 204, and no address can ever be listed there.
3. **A home in the wrong district can be left uncounted for good.** Once that district is closed despite
   its missing return, it can't be struck off, and listing it in the right one gets `duplicate_address`.
4. **A slip in handing on a dismissed enumerator's homes can't be put right.** Ann's returned home goes
   to Bob by mistake. Moving it on to Cy gets `already_visited`, though Bob has never been there, and
   Bob can read who lives there. Only dismissing him frees it.
5. **Addresses in other scripts.** Both are listed of "Ερμού 5, Αθήνα" and "ΕΡΜΟΥ 5, ΑΘΗΝΑ", which is
   how Greek is written in capitals. So are two that only differ by an Arabic or an ideographic comma,
   or by "٥" for "5". And "中山路12号楼" is refused beside "中山路1 2号楼", by the rule for postcodes.

### What I tried, and found right
- 251 tables in a row on 10,000 districts, of every shape without regions and of 1 to 10,000 districts.
  All were published, the last ones in about 5 s. Six tables of the thinnest regions at threshold 100.
- 52 random upgrades from the first build, through the last one before regions, to this one, with tables
  and changes of threshold at each, and then moves. Old tables read the same, visible figures were
  true, old addresses stayed protected, and nothing got 500. I didn't attack those tables with a solver.
- Four copies starting at once on an empty database, and 25 first starts that were killed partway.
- 1,200 returns and corrections under an `Idempotency-Key`, while the database's connections were cut
  22 times. Each was saved once.
- 64 enumerators on two copies, during closings, listings and assignments. Some got 503, as above, but
  the returns and tallies were exactly those that had been accepted.
- Closing a district of a million people during fieldwork. Tables of 9,000 districts in 1,000 regions,
  with the database 2 ms away, during returns, closings, hiring and reading.
- Paging through lists in small pages, odd query strings, and repeated, misspelt or null fields.

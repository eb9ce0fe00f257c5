# Reviews

## 2027-01-07, at 7ae4177
I found one bug, and no way to get a small count by arithmetic.

### Bug: a large table gets 500 for as long as the office keeps changing other regions
**Input.** On a fresh database, with one copy of the service:
1. Call `add_closed_districts(9997, most=50)` from test/service.py, and add three open districts.
   Make region 1 of districts 9998 and 9999, and region 2 of district 10000. Set the threshold to 30.
2. Every 2 seconds, the office moves district 9999 to the other region. Each move gets 204.
3. Meanwhile an analyst sends `POST /tables` with `{"by":["district","age_group"]}`.

**The right answer** is 201, as it is in 21 s once the moves stop. The table has no district of either
region. NOTES.md only has a table start again when one of its own regions changes, and README.md has
no such refusal.

**The program** answered 500, "it may have been done, so check before you try again", after 38 s, and
published nothing. It did that on all three tries. With 9,000 districts it did the same for a table by
`district` alone, and when the office made a new region every 2 s instead of moving a district. In a
busier run on two copies, enumerators' returns waited up to 4.4 s meanwhile. At that size I didn't see
it at threshold 5, with a move every 5 s, or with only returns and closings going on.

### For the owner to decide
README.md or NOTES.md allows each of these, but they could hurt someone. The threshold is 5.

1. **Which cells are hidden can give a small count away exactly.** A district has 20 in every group
   under 70, and 8 people who are older, all women. Publish it by `age_group`. If they're 4 in their
   70s and 4 of 80+, just those two cells are hidden, and the total says that they add up to 8. Each of
   the eight other splits hides 0-9 and one of the two. So a reader who knows the method gets 4 and 4.
2. **One empty district in no region can hide every national figure.** Two regions have two
   districts each, with 1,000 in every group, and district 5 has nobody. A table of them all by `sex`
   hides 3 of 3 figures, and one by `age_group` and `sex` hides 30 of 30. With no regions, the first is
   shown whole. Nothing warns the analyst, and moving district 5 in then gets `region_pinned`. Even with
   all of 10,000 mixed districts in 1,000 regions, at threshold 10, 29 of the 30 were hidden.
3. **A district in the wrong region can still be stuck there** (the open question in NOTES.md). With the
   ticket's counts, none of them small, a table of district 1's population gets the move of district 3
   refused. Only a table at a higher threshold unpins it. But if a full table of the country has shown
   a count of exactly 5, a table of any of its districts at 6 gets `would_disclose`.
4. **Moving a tiny district can cost both regions their populations.** Two unpinned regions were shown
   as 18,002 and 36,000. After a district of 2 people moved, both were hidden. The move gave no warning.
5. **A table of an unrelated district can end every promise.** One at threshold 6, of a district in no
   region, ended another region's. Back at 5, after one more table, that region's row had 4 figures hidden.
6. **Addresses.** "1 High St, Ely" and "1 High Street, Ely" are both listed, and so are one home's
   "CB7 4AA, UK" and "CB74AA, UK". "Flat II, I Mill Rd, Ely" is refused beside "Flat I, II Mill Rd, Ely".

### What I tried, and found right
- 3,600 random runs of regions, moves, thresholds and tables on the server, with about 25,000 tables
  published. My own model checked each move's answer, the promises, the figures and when a table may be
  refused, and solved the visible figures for each district's small cells and totals.
- 10,000 districts at thresholds from 5 to 100, in 1 to 1,000 regions, with overlapping tables and with
  moves between tables. The slowest table took 53 s.
- Two million addresses, closing a district of 300,000 people, and the largest return and address list.
- Odd text and numbers, a stranger, a dismissed caller, and an `Idempotency-Key` that's repeated, reused
  or sent by someone else. Some writes that Postgres should refuse, sent to it directly.
- 100 requests for tables to two copies during fieldwork, killing a copy during a table, and an upgrade
  from the build before moves while that was still serving.

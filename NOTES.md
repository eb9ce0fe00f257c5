# Notes

## Rules that must always hold
1. Nobody does or sees more than their role allows. Only a home's enumerator sees who lives there.
2. A return is accepted only from the address's current enumerator.
3. A return's headcount is the number of people that it lists.
4. No household is counted twice, unless an earlier build listed it twice (see below).
5. A visited home stays with its enumerator, unless they've been dismissed.
6. No published table shows a count below its threshold. Zero is such a count.
7. Nobody can work out such a count from the visible figures of all the tables together, regional
   rows included. Nor does a new table give away a count below its threshold in a district that it
   doesn't show.
8. No address is accepted while one that's the same is listed and not struck off, in any district,
   open or closed, whichever build listed it. README.md says when two are the same.
9. Addresses that aren't the same can all be listed.
10. A count never changes once it has been published. The office closes a district for good before
    it's in a table.
11. A visible figure is the true count, from the latest return of each address that isn't
    struck off. A region's is the sum of the districts that it had when the table was published.
12. A figure is only hidden to protect a count below a threshold, and a table is only refused for
    what it would disclose if it raises the threshold of one of its districts, or of a linked one.
13. No district, address, assignment, visit, return or tally is ever deleted.
14. A table that's being worked out is never held back by later tables, whichever copies are asked.
    Fieldwork and reading never wait for a table's turn.
15. Every table is checked against all that were published before it, even if a copy dies.
16. No district is in two regions, and no region is empty, even when moves are made at once.
17. While a region's promise lasts, nothing is hidden in a row of exactly its districts, or in one
    that adds up only whole safeguarded regions, whatever tables came first, from whichever copies.
    A region is safeguarded if, when a table first has any of its districts, it exists, is closed,
    and has at least the threshold of people of each age group and sex. The promise lasts until any
    table is published at a higher threshold than that one's.
18. The promise is never a reason to refuse a table, unless the threshold was lowered and then raised
    again, so that a promised row would give away a count that's small once more. That table gets 409
    `would_disclose`, as if the region's figures were already out.
19. No reply says which regions are safeguarded.
20. A move changes no address, assignment, visit or return, and no published table.
21. No district leaves or joins a pinned region, so a move never ends a promise. A region is pinned
    if, when a table first has any of its districts, it exists and is closed, whatever its counts. It
    stays pinned until any table is published at a higher threshold than that one's.
22. Making, changing or closing a region that has none of a table's districts never fails the table,
    or makes it start again.
23. A listing or an assignment is all or nothing. Fieldwork in other districts never makes it fail or
    start again, and only waits for it while it commits.

## Other rules
- A household is an address. A family that fills in returns at two homes isn't noticed, nor is one
  home that's listed as "High St" and "High Street". The office can strike either address off.
- A visited home can be reassigned once its enumerator has been dismissed.
- The choice of hidden cells depends on the true counts, and needn't hide them from someone who
  studies the method. It never prefers the smallest cell, which is the best-known such leak.
- A home's first return also records a visit, with the outcome `answered`.
- A return for an empty home has a headcount of 0.
- In comparing addresses, digits and letters are those of any script, and a letter with its accents
  is one letter.
- A dot above is ignored on any of the four i's, even with an accent below, but not on top of another
  accent. Polytonic Greek's oxia is the tonos, and its breathings and other accents count.
- An address is also refused if, as typed, it only differs from a listed one by Unicode's case
  folding. So "ŉ" (U+0149) is refused beside U+02BC and "n", though it isn't read as "'n".
- Two addresses that an earlier build listed may be the same. Both stay, and both count, until the
  office strikes one off. No other like them is accepted until both are struck off.
- A home that an earlier build listed in two closed districts stays counted in both, since closed
  counts never change.
- The office is trusted with the tokens. No route shows it a return under its own.
- Striking an address off can't be undone, but the same address can then be listed again.
- Closing is refused for an unknown or closed district first. Then it gets `no_addresses` or
  `missing_returns`, each of which only its own flag lifts. A flag that isn't needed does no harm.
- Writes to one district's homes take turns, so a return can wait for a listing or an assignment there.
- A closed district takes no more addresses, assignments, visits, returns or corrections, and has
  nothing outstanding.
- Asking for a table that's been published at the same threshold gets that one again. A table by
  region is only the same one if each region has the same districts.
- Copies that have requests for tables waiting take a turn each, so a request that's only waiting
  can be passed by a later one to another copy.
- A copy that the database hasn't heard from for 15 seconds is taken for dead, and is passed. If it
  comes back, it has its place again, and checks its table against any that were published meanwhile.
- Lowering the threshold doesn't show what an earlier table protected. After it's raised, a table is
  refused if one of its districts, or a linked one, has a count below the new threshold that the
  search finds no way to protect, even a count that the table wouldn't show. That holds even if
  it refuses many tables.
- A threshold of 1 is allowed, though it only protects zeros.
- A region can't be renamed or deleted. It may have the same name as a district.
- A district can't go back to being in no region.
- A move is refused for an unknown district or region first, then for `last_district`, and last for
  `region_pinned`. Moving a district to its own region gets 204, even if that's pinned.
- For rules 17 and 21, a region that a move has changed is like one that was made then. So it can't be
  safeguarded while it has a district that was already in a table, and can be once those have left.
- Builds from before moves didn't record whether a region existed and was closed at its first table.
  So at the upgrade, one that's closed is pinned as if it was, unless that table is from a build
  without regions.
- A new region is refused for an unknown district first, then for its name, then for a district
  that's in a region, and last for being one too many.
- An unknown query parameter is refused even if it has no value, and ahead of a bad body or a repeated
  `Idempotency-Key`. Its code is `unknown_name`, as in a body. Of several, the first is named.
- `?region_id` of an unknown region gives an empty list.
- A table of an open district gets `district_not_closed`, even if it also has part of an open region.
- If a region is made, changed or closed while a table of its districts is being worked out, the table
  starts again. So it safeguards that region, or is refused because the region is open. A closing that
  comes just as the table is committed counts as coming after it.
- While a promise lasts, all of the region's districts are held to its first table's threshold, even
  those that no table has had, and even if the threshold is lowered.
- A safeguarded region's districts have their populations shown, unless one has fewer people than
  that threshold.
- Once there's a region, a copy of a build from before moves can't publish.

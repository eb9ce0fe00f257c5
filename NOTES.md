# Notes

## Rules that must always hold
1. Nobody does or sees more than their role allows. Only a home's enumerator sees who lives there.
2. A return is accepted only from the address's current enumerator, and only if its headcount is the
   number of people that it lists.
3. No household is counted twice, unless an earlier build listed it twice.
4. An address is refused as a duplicate exactly when one that's the same is listed and not struck
   off, in any district, open or closed, whichever build listed it. README.md says when two are the
   same.
5. A visited home stays with its enumerator, unless they've been dismissed.
6. No district, address, assignment, visit, return or tally is ever deleted.
7. A listing or an assignment is all or nothing. Fieldwork in other districts never makes it fail or
   start again, and only waits for it while it commits, unless both list the same address.
8. No published table shows a count below its threshold, and zero is such a count. Nobody can work
   one out from the visible figures of all the tables together, regional rows included, even in a
   district that a new table doesn't show. So every table is checked against all that were published
   before it, even if a copy dies.
9. A visible figure is the true count, from the latest return of each address that isn't struck off,
   and it never changes. The office closes a district for good before it's in a table, and a region's
   figure is the sum of the districts that it had when the table was published.
10. A figure is only hidden to protect a count below a threshold, and a table is only refused for
    what it would disclose if it raises the threshold of one of its districts, or of a linked one.
11. A table that's being worked out is never held back by later tables, whichever copies are asked.
    Making, changing or closing a region that has none of its districts never fails it, or makes it
    start again. Fieldwork and reading never wait for a table's turn.
12. No district is in two regions, and no region is empty, even when moves are made at once.
13. A region is pinned if it exists and is closed when a table first has any of its districts. It's
    also safeguarded if it then has at least the threshold of people of each age group and sex. Both
    last until any table is published at a higher threshold than that one's. Until then:
    - No district leaves or joins a pinned region, so a move never ends a promise.
    - Nothing is hidden in a row of exactly a safeguarded region's districts, or in one that adds up
      only whole safeguarded regions, whatever tables came first, from whichever copies.
    - That promise is never a reason to refuse a table, unless the threshold was lowered and then
      raised again, so that a promised row would give away a count that's small once more. That table
      gets 409 `would_disclose`, as if the region's figures were already out.
    - No reply says which regions are safeguarded.

## Other rules

### Homes
- A household is an address. A family that fills in returns at two homes isn't noticed.
- A home's first return also records a visit, with the outcome `answered`.
- A return for an empty home has a headcount of 0.
- Striking an address off can't be undone.
- In comparing addresses, digits and letters are those of any script, and a letter with its accents
  is one letter.
- A dot above is ignored on any of the four i's, even with an accent below, but not on top of another
  accent. Polytonic Greek's oxia is the tonos, and its breathings and other accents count.
- An address is also refused if, as typed, it only differs from a listed one by Unicode's case
  folding. So "ŉ" (U+0149) is refused beside U+02BC and "n", though it isn't read as "'n".
- A closed district takes no more addresses, assignments, visits, returns or corrections, and has
  nothing outstanding.

### Tables
- Asking for a table again only gets the published one if the threshold is the same.
- The choice of hidden cells never prefers the smallest cell, which would tell a reader about it.
- Lowering the threshold doesn't show what an earlier table protected. After it's raised, a table is
  refused if one of its districts, or a linked one, has a count below the new threshold that the
  search finds no way to protect, even a count that the table wouldn't show.
- A table starts again if the threshold changes while it's being worked out, or if a region of its
  districts is made, changed or closed. So it has the new threshold, and it safeguards that region or
  is refused because the region is open. A closing that comes just as the table is committed counts as
  coming after it.
- Copies that have requests for tables waiting take a turn each, so a request that's only waiting
  can be passed by a later one to another copy.
- A copy that was taken for dead has its place again if it comes back.

### Regions
- A region can't be renamed or deleted. It may have the same name as a district.
- `?region_id` of an unknown region gives an empty list.
- For rule 13, a region that a move has changed is like one that was made then. So it can be
  safeguarded once the districts that were already in a table have left it.
- While a promise lasts, all of the region's districts are held to its first table's threshold, even
  those that no table has had, and even if the threshold is lowered.

### Which refusal comes first
- An unknown query parameter is refused even if it has no value, and ahead of a bad body or a repeated
  `Idempotency-Key`. Its code is `unknown_name`, as in a body. Of several, the first is named.
- Closing is refused for an unknown or closed district first. Then it gets `no_addresses` or
  `missing_returns`, each of which only its own flag lifts. A flag that isn't needed does no harm.
- A new region is refused for an unknown district first, then for its name, then for a district
  that's in a region, and last for being one too many.
- A move is refused for an unknown district or region first, then for `last_district`, and last for
  `region_pinned`. Moving a district to its own region gets 204, even if that's pinned.
- A table of an open district gets `district_not_closed`, even if it also has part of an open region.

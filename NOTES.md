# Notes

## Open question
**Which gives way when the threshold is lowered and then raised again?** Say North is safeguarded at
10. At 3, a table shows the total of North and Isle, which has 4 women of 80+. Back at 10, North's
promise still lasts, but its row would give away those 4. The ticket says that the row is never
hidden, and that the promise is never a reason to refuse, and rule 7 forbids showing it. Rules 7 and
17 are kept: a table that would hold Isle to 10 gets 409 `would_disclose`, as if North's figures were
already out. North can still be published whole at 3. The other choice is to end the promise there.

## Rules that must always hold
1. Nobody does or sees more than their role allows. Only a home's enumerator sees who lives there.
2. A return is accepted only from the address's current enumerator.
3. A return's headcount is the number of people that it lists.
4. No household is counted twice, unless an earlier build listed it twice (see below).
5. A visited home stays with its enumerator, unless they've been dismissed.
6. No published table shows a count below its threshold. Zero is such a count.
7. Nobody can work out such a count from the visible figures of all the tables together, regional
   rows included. Nor does a new table give away a count below its threshold in a district that it
   doesn't show.
8. No address is accepted while one that's the same is listed and not struck off, in any district,
   open or closed, whichever build listed it. README.md says when two are the same.
9. Addresses that aren't the same can all be listed.
10. A count never changes once it has been published. The office closes a district for good before
    it's in a table.
11. A visible figure is the true count, from the latest return of each address that isn't
    struck off. A region's is the sum of its districts'.
12. A figure is only hidden to protect a count below a threshold, and a table is only refused for
    what it would disclose if it raises the threshold of one of its districts, or of a linked one.
13. No district, address, assignment, visit, return or tally is ever deleted.
14. A table that's being worked out is never held back by later tables, whichever copies are asked.
    Fieldwork and reading never wait for a table's turn.
15. Every table is checked against all that were published before it, even if a copy dies.
16. No district is in two regions.
17. While a region's promise lasts, nothing is hidden in a row of exactly its districts, or in one
    that adds up only whole safeguarded regions, whatever tables came first, from whichever copies.
    A region is safeguarded if, when a table first has any of its districts, it exists, is closed,
    and has at least the threshold of people of each age group and sex. The promise lasts until any
    table is published at a higher threshold than that one's.
18. The promise is never a reason to refuse a table, apart from the open question above.
19. No reply says which regions are safeguarded.

## Other rules
- A household is an address. A family that fills in returns at two homes isn't noticed, nor is one
  home that's listed as "High St" and "High Street". The office can strike either address off.
- A visited home can be reassigned once its enumerator has been dismissed.
- The choice of hidden cells depends on the true counts, and needn't hide them from someone who
  studies the method. It never prefers the smallest cell, which is the best-known such leak.
- A home's first return also records a visit, with the outcome `answered`.
- A return for an empty home has a headcount of 0.
- In comparing addresses, digits and letters are those of any script, and a letter with its accents
  is one letter.
- An address is also refused if, as typed, it only differs from a listed one by Unicode's case
  folding. So "ŉ" (U+0149) is refused beside U+02BC and "n", though it isn't read as "'n".
- Two addresses that an earlier build listed may be the same. Both stay, and both count, until the
  office strikes one off. No other like them is accepted until both are struck off.
- A home that an earlier build listed in two closed districts stays counted in both, since closed
  counts never change.
- The office is trusted with the tokens. No route shows it a return under its own.
- Striking an address off can't be undone, but the same address can then be listed again.
- A closed district takes no more addresses, assignments, visits, returns or corrections, and has
  nothing outstanding.
- Asking for a table that's been published at the same threshold gets that one again.
- Copies that have requests for tables waiting take a turn each, so a request that's only waiting
  can be passed by a later one to another copy.
- A copy that the database hasn't heard from for 15 seconds is taken for dead, and is passed. If it
  comes back, it has its place again, and checks its table against any that were published meanwhile.
- Lowering the threshold doesn't show what an earlier table protected. After it's raised, a table is
  refused if one of its districts, or a linked one, has a count below the new threshold that the
  search finds no way to protect, even a count that the table wouldn't show. That holds even if
  it refuses many tables.
- A threshold of 1 is allowed, though it only protects zeros.
- A region can't be changed or deleted. It may have the same name as a district.
- A new region is refused for an unknown district first, then for its name, then for a district
  that's in a region, and last for being one too many.
- `?region_id` of an unknown region gives an empty list.
- A table of an open district gets `district_not_closed`, even if it also has part of an open region.
- If a region is made or closed while a table of its districts is being worked out, the table starts
  again. So it safeguards that region, or is refused because the region is open. A closing that comes
  while the table is already being saved counts as coming after it.
- While a promise lasts, all of the region's districts are held to its first table's threshold, even
  those that no table has had, and even if the threshold is lowered.
- A safeguarded region's districts have their populations shown, unless one has fewer people than
  that threshold.
- Once there's a region, a copy of a build from before regions can't publish.

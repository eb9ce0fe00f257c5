# Notes

## Open questions about the spec
- **May a visited home ever be reassigned?** The spec only speaks of unvisited ones. Here it may,
  but only once its enumerator has been dismissed, since nobody could ever count it otherwise.
- **What makes two households the same?** Here a household is an address. A family that fills in
  returns at two homes isn't noticed, nor is one home that's listed as "High St" and "High Street".
  The office can strike either address off.
- **May a count change once it has been published?** Here it can't, since the difference between
  two tables would show one household. The office closes a district for good before it's in a table.
- **Is zero a count below the threshold?** Here it is, so zeros are hidden too.
- **Must the choice of hidden cells give nothing away either?** The spec only speaks of subtracting
  figures. The choice depends on the true counts, so someone who studies the method might learn
  something from it. It never prefers the smallest cell, which is the best-known such leak.

## Rules that must always hold
1. Nobody does or sees more than their role allows. Only a home's enumerator sees who lives there.
2. A return is accepted only from the address's current enumerator.
3. A return's headcount is the number of people that it lists.
4. No household is counted twice.
5. A visited home stays with its enumerator, unless they've been dismissed.
6. No published table shows a count below its threshold.
7. Nobody can work out such a count from the visible figures of all the tables together.

## Other rules
- A home's first return also records a visit, with the outcome `answered`.
- A return for an empty home has a headcount of 0.
- Addresses are the same if they differ only in case, spaces, commas and full stops, even in two
  districts. So each has to include its town or postcode.
- Striking an address off can't be undone, but the same address can then be listed again.
- A closed district takes no more addresses, assignments, visits, returns or corrections, and has
  nothing outstanding.
- Asking for a table that's been published at the same threshold gets that one again.
- Lowering the threshold doesn't show what an earlier table protected. After it's raised, a table is
  refused if one of its districts has a count below the new threshold that can't be protected any
  more, even a count that the table wouldn't show.

# Notes

## Rules that must always hold
1. If I have a coverage today and a quote doesn't, the sheet says that it's missing.
2. A limit that several buildings share is never shown, or judged, as if each had it to itself. The list
   of changes also says that it's shared.
3. A percentage deductible is compared only when the amount that it applies to is known.
4. The figures are the ones that really apply: an endorsement overrides an item's own terms, and
   those override the policy-wide ones.
5. A coverage is never called the same or broader if it's in doubt, or if one of its terms is worse or
   can't be compared.
6. Nothing in an export is passed over in silence. It's compared, listed for me to check, or refused.
   XML comments and processing instructions are the one exception.
7. Every figure says where it came from, on the sheet and in the list of changes.
8. The list of changes has every difference that the sheet shows, for exactly the items that have it,
   and no other.
9. A changed amount or wording is never put down to added or dropped items.
10. A limited amount that several coverages would share is shown or listed, unless an endorsement
    replaces or removes it.
11. A total is right to the cent, from the limits that really apply after the endorsements.
12. A total that's in doubt, or shared outside its row, never says `more`.
13. `--totals` adds its section and changes nothing else.

## Other rules

### Reading
- These stop the run, with no sheet: stray text, such as bare prose in an endorsement; a known element in
  the wrong place; a DOCTYPE; UTF-32; an item that's listed twice; two clauses of one rank that state the
  same term; a shared limit that's stated under a single item; a code on a kind of item that the table
  doesn't give it; an endorsement after the policy's end; and a quote in another currency.
- An unknown attribute of a policy, building or vehicle is listed to check by hand, and changes no verdict.
  So is an endorsement that's empty, or has only prose inside an element such as `Text`. Any other unknown
  attribute outside an unknown element stops the run.

### Items
- In a VIN, case, spaces, periods, commas, `#` and the plain hyphen don't count. Of two vehicles that
  match, only the first one's description is shown.
- In a building's number, those marks only keep its words apart, and leading zeros don't count. A
  number that has nothing else, such as `-`, matches 1.
- An apostrophe doesn't end a word of an address, so `West's Lane` matches `Wests Ln`, and not `W's Ln`.
- If a quote leaves an item out, that item's coverage is missing, and a limit that it shared is
  broader for those that remain.
- A policy-wide coverage with no item of its kind is shown under the policy as a whole.

### Endorsements
- The expiring policy is compared as it stands at its end, and a quote as it would at its start. A
  quote's later endorsement is listed and raises no doubt, but what it will touch is never called the same
  or broader.
- Endorsements go by their dates, even those before the policy starts, and one with no date counts as
  of its first day. Those of one date apply in the order of the file.
- A coverage that's removed and added again keeps none of its earlier terms or doubts. Nothing else clears
  a doubt.
- A `Change` or a `Remove` that has nothing to act on is listed to check by hand.
- A clause that may undo others gets one note, which names the first of them. That's so whatever
  terms they state, and even if the coverage ends up removed. Two `Endorsement` elements are two
  endorsements, even with one form.
- Only a coverage that's in force once a clause is applied is put in doubt by it. The row cites each
  clause or limit once, in the order of the notes.

### Limits
- A coverage's own limit is in place of one that it would share, with other items or within its own. The
  shared limit then gets one note, unless it's unlimited or an endorsement replaced it. It raises a doubt
  only if no coverage is left to draw on it before the endorsements, which is decided item by item if
  it's for each.
- A higher limit that's shared more widely is incomparable. So is a lower one that's shared less, and one
  that's shared with different items. The reason for the last begins `lower, and` or `higher, and` if its
  amount changes too.
- Under the policy as a whole, a limit that isn't for each is shared more widely than one that is,
  since "each" may count locations or cars that have no row there.
- An unlimited amount can't be used up, so it's never marked SHARED. The sheet still lists its sharers.
- For `MISSING (no limit)`, a limit on any basis is a limit, and a policy-wide endorsement is a
  policy-wide clause. Clauses from before a removal, and a quote's later endorsements, don't count.
  Such a coverage isn't in doubt, and its terms keep their rows, with `-` in its cells.

### Other terms
- A term that only one side states is incomparable, and isn't taken as zero. So is a coverage that
  both have, if either states no limit.
- A `value` of 0 is still shown in the Value row, though no percentage is taken of it. A percentage with
  `of="0"` is worded like one with no `of`. A limit of 0 is a known amount.
- Unknown terms add up, and never override each other. One that has a digit and covers several items
  says how many still have it after the endorsements, and is incomparable unless they're the same
  ones. The order of the terms and of their words, the nesting of their elements and where each attribute
  ends all count.

### A code that the table lacks
- It matches only the same code from the same insurer. If only the quote has it, it's incomparable and
  not added.
- For the kinds of item that it's carried to, every clause counts as stating it policy-wide or as naming
  items, even a `Change`, a `Remove` or a quote's later endorsement.
- If it's carried to no kind of item, it's judged as the policy's own. So it can read "same" when the
  buildings differ, and a percentage of its limit counts as known.
- The table tells a dotless `ı` from `i` and `I`, and an export doesn't. So if an export spells one code
  both ways, and the table has one of them, the code may read both under its name and as not in the table.
- It has its own row of totals, if the sheet shows it under a building.

### Policy-wide terms that are compared by themselves
- They're taken after the policy-wide endorsements, and without any clause that names an item of that
  kind, even a `Remove`. Those items aren't sharers in that row, and have no value to take a percentage
  of. Items of another kind still share.
- Such a row counts among a quote's verdicts in the summary. It adds nothing to the coverages in
  force, the totals, the shared limits or the notes.
- A name that the table gives to several kinds has one such row. If two kinds' clauses state the same term
  there, the later is shown, and the coverage is in doubt and cites the earlier.

### The list of changes and the totals
- The list names and orders items as the sheet does. So an item that two quotes add has the first one's
  spelling and place under both, with each quote's own source.
- For the list's third part, a building and a vehicle are several items. One building's two coverages
  aren't, and the policy as a whole doesn't count. If a coverage of an item that both policies list joins
  or leaves the sharers, it's a change of coverage.
- A limit that buildings share with vehicles is in the buildings' total in full. A total's source is
  marked SHARED if the sheet marks that limit so for any building in the row.
- A quote's total can be `more` than an expiring one that's in doubt or shared outside its row.

# Notes

## Rules that must always hold
1. If I have a coverage today and a quote doesn't, the sheet says that it's missing.
2. A limit that several buildings share is never shown, or judged, as if each had it to itself.
3. A percentage deductible is compared only when the amount that it applies to is known.
4. The figures are the ones that really apply: an endorsement overrides an item's own terms, and
   those override the policy-wide ones.
5. A coverage is never called the same or broader if one of its terms is worse or can't be compared.
6. Nothing in an export is passed over in silence. It's compared, listed for me to check, or refused.
   XML comments and processing instructions are the one exception.
7. Every figure says where it came from.
8. A coverage that's in doubt is never called the same or broader.
9. The list of changes has every difference that the sheet shows, for exactly the items that have it,
   and no other.
10. A changed amount or wording is never put down to added or dropped items.
11. Every figure in the list says where it came from, and a shared limit says that it's shared.
12. A total is right to the cent, from the limits that really apply after the endorsements.
13. `--totals` adds its section and changes nothing else.
14. A limited amount that several coverages would share is shown or listed, unless an endorsement
    replaces or removes it.
15. A total that's in doubt, or shared outside its row, never says `more`.

## Other rules
- In a VIN, case, spaces, periods, commas, `#` and the plain hyphen don't count. Two vehicles with a
  placeholder VIN such as "TBD" match, and only the first one's description is shown.
- In a building's number, those marks only keep its words apart, and leading zeros don't count. A
  number that has nothing else, such as `-`, matches a blank one, and so matches 1.
- An apostrophe doesn't end a word of an address, so `West's Lane` matches `Wests Ln`, and not `W's Ln`.
- The expiring policy is compared as it stands at its end, and a quote as it would at its start. A
  quote's later endorsement is listed, and what it will touch is never called the same or broader.
- Endorsements go by their dates, even those before the policy starts, and one with no date counts as
  of its first day. Those of one date apply in the order of the file. A policy-wide one overrides an
  item's own terms too. A coverage that's removed and added again keeps none of its earlier terms.
- For `MISSING (no limit)`, a limit on any basis is a limit, and a policy-wide endorsement is a
  policy-wide clause. Clauses from before a removal, and a quote's later endorsements, don't count.
  The quote's terms keep their rows, with `-` in its cells.
- A `Change` gives no coverage. It's listed to check by hand if it has nothing to act on, and so is
  such a `Remove`.
- A `Change` that states no terms is listed to check by hand, and so is an `Add` that states none and
  gives no new coverage. An endorsement that's empty, or has only prose inside an element such as
  `Text`, names no coverage, so it's listed and changes no verdict. Bare text in one is refused.
- A building's own limit is in place of a shared one, so it no longer draws on that. The shared limit
  is listed to check by hand, unless it's an endorsement that gave the building its own. It raises a
  doubt only if no coverage is left to draw on it before the endorsements, so a blanket that's still
  the limit for contents raises none.
- That goes for a limit that one item's several coverages would share, too. If it's for each, it gets
  one note, and the doubt is decided item by item. An unlimited one, or one that nothing would share,
  is simply overridden.
- A clause that may undo others gets one note, which names the first of them. That's so whatever
  terms they state, and even if the coverage ends up removed. Two `Endorsement` elements are two
  endorsements, even with one form. A quote's later endorsements raise no doubt.
- Only a coverage that's in force once a clause is applied is put in doubt by it. A removal clears
  the doubts, and nothing else does. A coverage that reads `MISSING (no limit)` isn't in doubt. The
  row cites each clause or limit once, in the order of the notes.
- A term that only one side states is incomparable, and isn't taken as zero. So is a coverage that
  both have, if either states no limit.
- A higher limit that's shared more widely is incomparable, and so is a lower one that's shared less.
- A limit that's shared with different items is incomparable. If its amount changes too, the reason
  begins `lower, and` or `higher, and`.
- Under the policy as a whole, a limit that isn't for each is shared more widely than one that is,
  since "each" may count locations or cars that have no row there.
- An unlimited amount can't be used up, so it isn't marked SHARED on the sheet, in the list of
  changes or in a total. The sheet still lists its sharers.
- If a quote leaves an item out, that item's coverage is missing, and a limit that it shared is
  broader for those that remain.
- A percentage is of the value in its own export. A percentage of the loss, of a limit that's
  shared, or of a `value` of 0 is of an unknown amount. The Value row still shows that 0. One with
  `of="0"` is treated and worded like one with no `of`. A limit of 0 is a known amount.
- Deductibles are compared as for a loss to one item alone. So a quote that moves a policy-wide one
  under each building reads "same".
- Unknown terms add up, and never override each other. One that has a digit and covers several items
  says how many still have it after the endorsements, and is incomparable unless they're the same
  ones. The order of its words, the nesting of its elements and where each attribute ends all count.
- An unknown term with no digit isn't taken to be a limit. So a sublimit of "fifty thousand" isn't
  marked as shared, and reads "same" however it's spread.
- A code that the table lacks is shown under its own name, and matches only the same code from the
  same insurer. If only the quote has it, it's incomparable and not added. It's listed to check by
  hand. If it's carried to no kind of item, it's judged as the policy's own, so it can read "same" when
  the buildings differ, and a percentage of its limit counts as known.
- For the kinds of item that such a code is carried to, every clause counts as stating it policy-wide
  or as naming items, even a `Change`, a `Remove` or a quote's later endorsement.
- A policy-wide coverage with no item of its kind is shown under the policy as a whole.
- A coverage name that the table gives to several kinds has one row under the policy as a whole. Its
  policy-wide terms are compared by themselves only if no item of any of those kinds is in common, and
  neither policy has it both on its items and under the policy as a whole.
- Both policies have to have a policy-wide clause in force for its terms to be compared by themselves.
  So a quote that replaces my only van, and lacks or removes the clause, reads MISSING on the old van
  alone.
- Policy-wide terms that are compared by themselves are taken after the policy-wide endorsements, and
  without any clause that names an item of that kind, even a `Remove`. Those items aren't sharers in
  that row, and have no value to take a percentage of. Items of another kind still share.
- Such a row counts among a quote's verdicts in the summary. It adds nothing to the coverages in
  force, the totals, the shared limits or the notes. If two kinds' clauses state the same term there,
  the later is shown, and the coverage is in doubt and cites the earlier.
- An unknown element outside a coverage, and an unknown attribute of a policy, building or vehicle,
  are listed to check by hand. They change no verdict.
- The list of changes names and orders items as the sheet does. So an item that two quotes add has
  the first one's spelling and place under both, with each quote's own source.
- A difference is put down to added or dropped items only if at least two items share the term in
  each policy. A building and a vehicle are two. One building's two coverages aren't, and the policy
  as a whole doesn't count. If any other coverage joins or leaves, such as the contents of a building
  that both policies list, it's a change of coverage.
- A limit that buildings share with vehicles is in the buildings' total in full. A total's source is
  marked SHARED if the sheet marks that limit so for any building in the row.
- Only a coverage that's counted in a total puts it in doubt. A quote's total can be `more` than an
  expiring one that's in doubt or shared outside its row.
- A code that the table lacks has its own row of totals, if the sheet shows it under a building.
- These stop the run, with no sheet: any other unknown attribute outside an unknown element; stray
  text; a known element in the wrong place; a DOCTYPE; UTF-32; an item that's listed twice; two
  clauses of one rank that state the same term; a shared limit that's stated under a single item; a
  code on a kind of item that the table doesn't give it; an endorsement after the policy's end; and
  a quote in another currency.

# Renewal Coverage Comparison

Compares an expiring policy's XML with renewal quotes, so that a broker can see where a cheaper
quote covers less. It works out the terms that apply to each building and vehicle, and prints them
side by side, with the line that every figure came from.

## Running it

Build it with `stet release -o out/renewal-compare`, which needs Python 3.11 or later. Keep the
folder out/ together, since the XML is read by Python's xml.etree.ElementTree, which ships in it.

    cd examples
    ../out/renewal-compare --codes codes.csv expiring.xml thrift.xml harbor.xml

The first XML file is the expiring policy, and the rest are quotes. This prints
[examples/sheet.txt](examples/sheet.txt), which has rows such as these:

    Flood                     covered                           MISSING (removed)
                              [line 24, policy-wide]            [line 31, endorsement TC 90]

      Limit per occurrence    1,200,000                         1,200,000 SHARED by 2 buildings
                              [line 6]                          [line 8, policy-wide]
                                                                NARROWER: shared more widely

| A quote's coverage is | When |
|-|-|
| MISSING | The expiring policy has it for this item, and the quote doesn't. |
| NARROWER | Some term is worse, even if another is better. |
| INCOMPARABLE | No term is plainly worse, and some term can't be compared. |
| broader | Some term is better, and the rest are the same. |
| added | The quote has it, and the expiring policy doesn't. |
| same | Every term is the same. |

A building's coverage reads `MISSING (no limit)` when the expiring policy has a limit for it, the
quote has none and only policy-wide clauses have given or changed it, and the quote has a limit for
that coverage on another building. **This rule is a guess.** An export doesn't say whether a
policy-wide clause with no limit gives coverage, or only terms. Anywhere else, it's taken to give
coverage.

If both policies have a coverage policy-wide, and list no item of its kind in common, its **policy-wide
terms are also compared by themselves**, under the policy as a whole, as if neither listed any. So a cut
shows even if a quote replaces your only van. The items keep their own rows, and a quote with nothing
to judge in that row has `-`.

A coverage is **in doubt** when its export leaves its terms open, in one of three ways:
- A policy-wide endorsement clause is applied after one that names the item, in another endorsement
  of the same date. The figures follow the order of the file.
- An `Add` or a `Change` reaches it, and doesn't say what it changes.
- It would share a limit with other coverages, of its own item or of others, and other limits take
  that one's place for them all, so that it can only be a cap on them.

It then gets a last row, `In doubt`, with the source of each doubt. If both policies have the
coverage, a doubt in either counts as a term that can't be compared.

The sheet ends with who shares each shared limit, and with what you have to check by hand. That
includes a quote that starts after the expiring policy ends, or is over three days shorter, though
neither changes a verdict. The exit code is 0 if the sheet was printed, whatever it says, 2 for bad
input, and 3 if output was lost.

## Listing only the changes

With `--changes`, it prints a short list in place of the sheet, such as
[examples/changes.txt](examples/changes.txt). Between the summary and what you have to check by hand,
each quote has up to three parts.

1. **Items added or dropped.** Each is listed once, with the names of its coverages. Their terms are
   only on the sheet, so look there for a new building's limits.
2. **Changes of coverage.** These are the other items' differences: a coverage that's MISSING, one
   that only the quote has, or a term with a verdict. The worst come first, and each term has its own
   verdict, so a gain is listed even in a narrower coverage.

       NARROWER: Windstorm, Limit per occurrence (lower limit)
         500,000 for each [line 6, policy-wide] -> 400,000 for each [line 6, policy-wide]
           all 3 buildings in both policies

3. **Shared differently because of those items.** A limit or an unknown term moves here, and keeps
   its verdict, if its amount or text is unchanged, several buildings or vehicles share it in each
   policy, and its sharers differ only by the items in part 1.

Refusals and exit codes are as for the sheet.

## Totaling the limits on the buildings

With `--totals`, the section "Total limits" follows the summary, on the sheet or with `--changes`. For
each coverage, it adds up the limits per occurrence of the buildings that each policy lists:

    Building                  2,000,000 (2 buildings)           1,200,000 (2 buildings)
                              [line 6]                          [line 8, policy-wide] SHARED
                              [line 11]                         800,000 less

- The count is of the buildings that have such a limit. With none, the cell reads `-`. Other limits
  don't count, and nor do vehicles or the policy as a whole.
- **A shared limit counts once** in a row, and `SHARED` follows its source. If it also pays for another
  coverage or a vehicle, the cell says `shared outside this total`. Don't add up rows that cite it.
- If a coverage in the total is in doubt, it counts with the figures that the sheet shows, and the cell
  says `in doubt`.
- If any limit is unlimited, so is the total.
- A quote's cell ends with how much `less` or `more` it has, if both totals are amounts and they differ.
  A cell with either of those two lines never says `more`. Nor is `more` a verdict: a quote can have
  more in all, and less on one building.

## The broker's table

It's a CSV file in UTF-8, such as [examples/codes.csv](examples/codes.csv). Each row gives an
`insurer`'s `code` your own name for the `coverage`, and says whether it `applies_to` each
`building`, each `vehicle` or the `policy` as a whole. A code may have several rows, as a blanket on
both buildings and contents does.

A code that the table lacks is compared under its own name, and listed to check by hand. The exports of
one insurer that state it policy-wide all carry it to the same kinds of item: every kind that any of
those exports names for it. If they name none, it's under the policy as a whole. **This rule is a guess,**
and a row in the table replaces it:
- Naming one van carries the code to every vehicle, and to no building unless one is named too.
- Adding a quote can move the code in that insurer's other columns, and so change their verdicts.
- An export that has the code only for named items tells the others nothing. Against it, a policy-wide
  one may read MISSING under the policy as a whole.

## The exports

[examples/expiring.xml](examples/expiring.xml) shows the layout. Attributes in brackets are optional.
Amounts are written as `1500` or `1500.00`, and dates as `2027-02-01`.

| Element | Stands in | Attributes |
|-|-|-|
| `Policy` | the top | `insurer`, `effective`, `expires`, `currency`, [`number`], [`premium`] |
| `Building` | `Policy` | `address`, [`number`] at that address, [`id`], [`value`] |
| `Vehicle` | `Policy` | `vin`, [`description`], [`id`], [`value`] |
| `Coverage` | `Building`, `Vehicle` | `code` |
| `Coverage` | `Policy` | `code`, [`items`]: ids with spaces between. With no `items`, it's policy-wide, and covers every item of its kind, even if it states no limit, except as above. |
| `Endorsement` | `Policy` | `form`, [`effective`] |
| `Add`, `Change`, `Remove` | `Endorsement` | `code`, [`items`] |

`Coverage`, `Add` and `Change` hold the terms:

| Term | Written as |
|-|-|
| `Limit` | `amount`, which may be `unlimited`. [`per`]: `occurrence` (the default), `person`, `day` or `aggregate`. [`applies`]: `shared` (the default) or `each`. |
| `Deductible` | `amount`. Or `percent`, with [`of`]: `value`, `limit`, `loss` or an amount, and [`minimum`]. |
| `Valuation` | Text. `replacement cost` is broader than `actual cash value`. |
| Anything else | It's shown as written, and is incomparable if it differs. |

Terms are overridden one at a time, in this order: policy-wide ones, those with `items`, an item's
own, and then endorsements by date. [NOTES.md](NOTES.md) has the finer rules.

## Matching items

Vehicles match by VIN, and buildings by address and `number`, which is 1 if it's blank or left out. In
an address, case doesn't count, and common words such as Road and North are abbreviated. After that,
spaces, periods, commas, `#`, apostrophes, hyphens and dashes don't count, except that they keep two
digits apart. So `100 N.W. 5th St` is `100 NW 5th Street`, and `12-A` is `12A`, but `12-14` isn't `1214`.

**This rule is a guess,** and can be wrong both ways:
- It can take two buildings for one, such as `12 E Main St` and `12E Main St`, or `10 E St` and
  `10 East St`. They're then compared with each other, and a policy that lists both is refused.
- It can take one building for two. Only a word that stands apart is abbreviated, so `MillRoad` isn't
  `Mill Road`. Nor is `Northwest` `NW`, `Fifth` `5th`, or `12/A` `12A`, and any misspelling counts. Such a
  building reads as one dropped and one new, and `--changes` doesn't show a cut in its own limits.

## Limits

- This is the only layout that's read, and no real insurer's export has been tried. One in another
  layout, such as ACORD's, has to be converted first. src/policy.stet and src/terms.stet are the
  modules that know the layout.
- XML comments and processing instructions aren't read or listed, even if they hold terms.

## What's proved, and what's only tested

The proofs cover single steps, and not the whole way from an export to the page. A *clause* is a
`Coverage`, `Add`, `Change` or `Remove`, and a limit's *sharers* are the coverages that are paid from it.
The rules below all rest on three jobs that are only tested:
- Reading the files, deciding which ones to refuse, and matching items between policies.
- Finding the items and coverages that a clause reaches, even a policy-wide one, and applying each
  clause in its turn, unless it's a quote's later endorsement. That includes finding what a policy
  would have under the policy as a whole if it listed no item of a kind.
- Printing the answers. That a cell has the verdict that was worked out is proved only for MISSING.

Proved, for every input:
- **Missing.** Every coverage that was found in any policy is among the rows to print, and each quote
  has its own column. A quote's cell says MISSING exactly when the coverage was found in the expiring
  policy, and either wasn't found in that quote or meets the three conditions of `MISSING (no limit)`.
  The one exception is under the policy as a whole, for a coverage that was found policy-wide in both,
  with no item of its kind in common. Keeping track of whether only policy-wide clauses gave or changed
  a coverage is only tested.
- **Doubt.** A coverage for which a doubt was found, in either policy, is never called the same or
  broader. Applying an `Add` or `Change` that states no terms and gives no coverage puts every
  coverage that it reaches in doubt. Finding the other kinds of doubt, and keeping a doubt until
  the coverage is removed, are only tested.
- **Sharing.** A limit's sharers are exactly the coverages that ended up with that same limit, or,
  if it's for each item, those of the one item. Its cell says SHARED after the amount exactly when
  there's another sharer, unless it's unlimited. One limit is judged the same as another, or broader,
  exactly when it's unlimited, or is at least as large and has no new sharer. Under the policy as a
  whole, a limit that's no longer for each counts as having new sharers.
- **Hidden caps.** Checking a limited amount that two coverages would share adds a note to check by
  hand, if either has another limit in its place. That every such amount is checked before the
  endorsements, and that the note is printed, are only tested.
- **Percentages.** A percentage deductible is worked out only from an amount that it states, the
  item's value in the same export, or a limit per occurrence that has no other sharer. The first two
  don't count if they're 0. The result is right to the nearest cent, or is the minimum if that's more.
  Two deductibles are incomparable exactly when one can't be worked out. Otherwise the higher amount is
  narrower.
- **Verdicts.** When both policies have a coverage, every term that either states is judged, on that
  item's own terms and sharers, and the worst judgment is the verdict. So in a coverage that's called
  the same or broader, no limit was dropped, lowered or brought in, no deductible was brought in or
  raised, replacement cost is kept, no unknown term has new text, and none that has a digit in it has
  a new sharer.
- **Overriding.** No clause is put after one that should override it. Applying a clause changes only
  the coverages that it reaches. Each limit, deductible or valuation that it states replaces the
  earlier one, source and all, and the others are carried down. Only a `Coverage` or an `Add` gives
  coverage, and only a `Remove` takes it away.
- **Silent endorsements.** Applying an `Add`, `Change` or `Remove` that states no terms, and neither
  gives coverage nor takes it away, adds a note to check by hand. So does setting aside a clause of a
  quote's later endorsement. That the note is kept until it's printed is only tested.
- **The list of changes.** Each difference that was found gets just the items that have it, leaving
  out those that are added or dropped. It goes to part 3 exactly when it meets that part's three
  conditions, so a changed amount or wording never does. Finding the differences in the sheet's rows is
  only tested, and so are part 1, the figures on each side of `->`, the order, and the line that stands
  for all buildings or vehicles.
- **Totals.** A coverage's total has just the buildings that ended up with a limit per occurrence for
  it. It's unlimited exactly when one of those limits is. Otherwise it's their sum to the cent, in
  which a limit that's for each counts for each building, and any other counts once. So buildings that
  all share one limit total just its amount. A cell never ends with `more` if a coverage in it is in
  doubt, or a limited amount in it also pays for something outside its row. The rest of the cell is only
  tested: the sum and the count as they're written, the sources, `SHARED`, the two lines of warning, and
  how much less or more a quote has.

Only tested, in more detail:
- Reading the XML and the table, matching items, writing an unknown term out as text, and finding a
  digit in it. An unknown attribute, element or text is added to each kind of element, and has to be
  printed or refused.
- The notes on a late or short quote, which are checked on drawn periods by counting days.
- That a cut in a policy-wide limit is listed whichever items come and go, which is checked on drawn
  lists of items.
- Which items a clause reaches, that every clause is applied or put off in its turn, and the order
  of endorsements of one date. So is listing a clause that may undo another.
- How amounts, sources and reasons are worded, and the cells of terms other than limits.
- Printing each cell in its row and column, the summary, and the two lists at the end.

For the last three, drawn policies and quotes go through the command. The sheet is read back by
column, and compared with a plain model that shares no code with the program: each coverage's verdict,
figures, doubts and sources, who shares each limit, and where each note points. A model of payouts
also tests that a limit that's called the same or broader never pays less. Another picks the
differences out of the printed sheet, and the whole list of changes has to match it. A third works out
the totals, and the rest of the output has to be as it is without `--totals`. test/cases/ has whole
sheets and lists. The largest test has 10,000 items, and each of its runs takes about a second.

# Renewal Coverage Comparison

This command shows an insurance broker where a cheaper renewal quote covers less. It reads the XML
exports of an expiring policy and its quotes, and works out the terms that apply to each building and
vehicle. It prints them side by side, with the line that every figure came from.

Before you rely on what it prints, read [Limits](#limits-how-it-can-mislead-you).

## A first comparison

You give it a table of codes, the expiring policy and one or more quotes. The folder examples/ has a set.

The table is a CSV file that you keep. It gives each insurer's codes your own names, so that two
insurers' coverages can be compared. These rows are from [examples/codes.csv](examples/codes.csv):

    insurer,code,coverage,applies_to
    Harbor Mutual,FLOOD,Flood,building
    Thrift Casualty,P-210,Flood,building

An export lists the *items* that a policy insures, which are buildings and vehicles, and their
coverage. In this part of [examples/thrift.xml](examples/thrift.xml), flood coverage is *policy-wide*,
so it goes to every building. An *endorsement*, which amends the policy, then takes it away from one.

    <Policy insurer="Thrift Casualty" number="Q-77" currency="USD" premium="14950"
            effective="2027-02-01" expires="2028-02-01">
      <Building id="1" address="4 DOCK ST SALEM"/>
      <Building id="2" address="12 MILL RD SALEM" value="1250000"/>
      <Coverage code="P-210">
        <Limit amount="250000" applies="each"/>
      </Coverage>
      <Endorsement form="TC 90">
        <Remove code="P-210" items="1"/>
      </Endorsement>
    </Policy>

To build the command you need Stet, and Python 3.11 or later. Run these lines from the top of the
project. The first XML file is the expiring policy, and the rest are quotes.

    stet release -o out/renewal-compare
    cd examples
    ../out/renewal-compare --codes codes.csv expiring.xml thrift.xml harbor.xml

This prints the sheet in [examples/sheet.txt](examples/sheet.txt). Under the building at 4 Dock Street,
it shows that Thrift's quote has lost the flood coverage, and where:

                              Expiring                          Quote 1                           Quote 2
    Flood                     covered                           MISSING (removed)                 same
                              [line 24, policy-wide]            [line 31, endorsement TC 90]      [line 24, policy-wide]
      Limit per occurrence    250,000 for each                  -                                 250,000 for each
                              [line 25, policy-wide]                                              [line 25, policy-wide]

The exit code is 0 if the sheet was printed, whatever it says. It's 2 for bad input, and 3 if output was
lost. If you move the command, move the whole folder out/, which has the Python that reads the XML.

## Reading the sheet

The sheet begins with a summary. Each item then has a section, and so does *the policy as a whole*, for
coverage such as liability that belongs to no item. There, each coverage of each quote gets a verdict.

| Verdict | What it means |
|-|-|
| MISSING | The expiring policy has the coverage for this item, and the quote doesn't. |
| NARROWER | Some term is worse, even if another is better. |
| INCOMPARABLE | No term is plainly worse, and some term can't be compared. |
| broader | Some term is better, and the rest are the same. |
| added | The quote has the coverage, and the expiring policy doesn't. |
| same | Every term is the same. |

A limit that several coverages are paid from says so, as in `1,200,000 SHARED by 2 buildings`. Those
coverages are its *sharers*. The sheet ends with who shares each such limit, and then with what you have
to check by hand. That includes a quote that starts after the expiring policy ends, or is over three days
shorter, though neither changes a verdict.

### Listing only the changes

With `--changes`, the command prints a short list in place of the sheet, such as
[examples/changes.txt](examples/changes.txt). Each quote has up to three parts.

1. **Items added or dropped** are each listed once, with the names of their coverages.
2. **Changes of coverage** are the other items' differences, with the worst first. Each is a coverage
   that's MISSING, a coverage that only the quote has, or a term with its own verdict. So a gain is
   listed even in a narrower coverage. One reads like this:

       NARROWER: Flood, Limit per occurrence (lower limit)
         400,000 [line 37, endorsement HM 12] -> 250,000 for each [line 13, policy-wide]
           Building 1 at 12 Mill Road, Salem

3. **Shared differently because of those items** has the differences that part 1 explains. A limit or an
   unknown term moves here, and keeps its verdict, if three things are so. Its amount or text is
   unchanged, several items share it in each policy, and its sharers differ only by the items in part 1.

### Totaling the limits on the buildings

With `--totals`, the section "Total limits" follows the summary, on the sheet or with `--changes`. For
each coverage, it adds up the limits per occurrence of the buildings that each policy lists:

    Building                  2,000,000 (2 buildings)           1,200,000 (2 buildings)
                              [line 6]                          [line 8, policy-wide] SHARED
                              [line 11]                         800,000 less

- The count is of the buildings that have such a limit. If none has, the cell reads `-`. Vehicles and
  the policy as a whole don't count. If any limit is unlimited, so is the total.
- A shared limit counts once in a row, and `SHARED` follows its source. If it also pays for another
  coverage or a vehicle, the cell says `shared outside this total`. Don't add up rows that cite it.
- If a coverage in the total is [in doubt](#coverage-in-doubt), it counts with the figures that the sheet
  shows, and the cell says `in doubt`.
- A quote's cell ends with how much `less` or `more` it has, if both totals are amounts and they differ.
  A cell with either of those two warnings never says `more`.

## What goes in the files

### The table

The table is in UTF-8. Each row gives an `insurer`'s `code` your own name for the `coverage`, and says
whether it `applies_to` each `building`, each `vehicle` or the `policy` as a whole. A code may have
several rows, as a blanket on both buildings and contents does.

### The exports

In this table, the attributes in brackets are optional. Amounts are written as `1500` or `1500.00`, and
dates as `2027-02-01`. A `Coverage`, `Add`, `Change` or `Remove` is called a *clause*.

| Element | Stands in | Attributes |
|-|-|-|
| `Policy` | the top | `insurer`, `effective`, `expires`, `currency`, [`number`], [`premium`] |
| `Building` | `Policy` | `address`, [`number`] at that address, [`id`], [`value`] |
| `Vehicle` | `Policy` | `vin`, [`description`], [`id`], [`value`] |
| `Coverage` | `Building`, `Vehicle` | `code` |
| `Coverage` | `Policy` | `code`, [`items`] |
| `Endorsement` | `Policy` | `form`, [`effective`] |
| `Add`, `Change`, `Remove` | `Endorsement` | `code`, [`items`] |

`items` has ids with spaces between them. A clause that could have `items` and doesn't is policy-wide,
and reaches every item of its kind. A `Coverage`, an `Add` or a `Change` holds the terms:

| Term | How it's written |
|-|-|
| `Limit` | It has an `amount`, which may be `unlimited`. [`per`] is `occurrence` (the default), `person`, `day` or `aggregate`. [`applies`] is `shared` (the default) or `each`. |
| `Deductible` | It has an `amount`, or else a `percent` and perhaps a [`minimum`]. A percentage is [`of`] the `value`, the `limit`, the `loss` or an amount. |
| `Valuation` | It holds text, and `replacement cost` is broader than `actual cash value`. |
| Anything else | This is an *unknown term*. It's shown as written, and is incomparable if it differs. |

Terms are overridden one at a time. Policy-wide ones come first, then those with `items`, then an
item's own, and then the endorsements by date.

## Finer rules

These are the rules that you're likeliest to meet. [NOTES.md](NOTES.md) has the rest.

### Matching items

Vehicles match by VIN. Buildings match by address and `number`, which is 1 if it's blank or left out. In
an address, case doesn't count, and common words such as Road and North are abbreviated. After that,
spaces, periods, commas, `#`, apostrophes, hyphens and dashes don't count, except that they keep two
digits apart. So `100 N.W. 5th St` is `100 NW 5th Street`, and `12-A` is `12A`, but `12-14` isn't `1214`.

### Coverage in doubt

A coverage is *in doubt* when its export leaves its terms open, in one of three ways:
- A policy-wide endorsement clause is applied after one that names the item, in another endorsement of
  the same date. The figures follow the order of the file.
- An `Add` or a `Change` reaches it, and doesn't say what it changes. An `Add` that gives any new
  coverage raises no doubt, even for the items that already had it.
- It would share a limit with other coverages, of its own item or of others, and other limits take that
  one's place for them all. That limit can then only be a cap on them.

It gets a last row, `In doubt`, with the source of each doubt. If both policies have the coverage, a
doubt in either counts as a term that can't be compared.

### A policy-wide clause with no limit

Such a clause is taken to give coverage, with one exception. A building's coverage reads
`MISSING (no limit)` if all three of these are so:
- The expiring policy has a limit for it.
- The quote has none, and only policy-wide clauses have given or changed it.
- The quote has a limit for that coverage on another building.

### When no item is in common

If both policies have a coverage policy-wide, and list no item of its kind in common, its policy-wide
terms are also compared by themselves. That row is under the policy as a whole, and is worked out as if
neither policy listed such an item. So a cut shows even if a quote replaces your only van. The items keep
their own rows, and a quote that has nothing to judge in the new row shows `-`.

### A code that the table lacks

It's compared under its own name, and listed to check by hand. The exports of one insurer that state it
policy-wide all carry it to the same kinds of item, which are all the kinds that any of those exports
names for it. If they name none, it's under the policy as a whole.

## Limits: how it can mislead you

### Your table
- **Codes with one name are one coverage.** Removing one removes the other, and a building's own limit
  hides an excess one. Give an excess layer its own name.
- **One name for several kinds of item can hide a cut from `--changes` when vans change.** That happens
  if a building is in common, or if the name is also under the policy as a whole. Give each kind its own
  name.
- **What a code that the table lacks covers is a guess.** Naming one van carries it to every vehicle, and
  to no building unless one is named too. Adding a quote can move it in that insurer's other columns, and
  change their verdicts. Against an export that has it only for named items, a policy-wide one may read
  MISSING under the policy as a whole. Give the code a row.

### Items that change
- **A quote that replaces your only van, and lacks or removes the policy-wide clause, reads MISSING on
  the old van alone.** In `--changes`, compare the coverages that are named under the two vans.
- **`--changes` doesn't show the terms of an added or dropped item.** Look for them on the sheet.
- **One building can be taken for two.** `MillRoad` isn't `Mill Road`, `Northwest` isn't `NW`, `Fifth` isn't
  `5th`, `12/A` isn't `12A`, and any misspelling counts. It then reads as one dropped and one new, so
  `--changes` doesn't show a cut in its own limits. Spell it alike in copies of the exports.
- **Two items can be taken for one,** such as `12 E Main St` and `12E Main St`, `10 E St` and `10 East St`,
  or two vehicles whose VIN is "TBD". They're compared with each other, and a policy that lists both is
  refused. Give them different numbers or VINs in copies of the exports.

### Limits and deductibles
- **A blanket's amount that's repeated under each building, with no `applies`, counts as each one's own.**
  It can read "broader", and make a total say `more`. State it once, for all the buildings that share it.
- **A limit that an endorsement sets inside a blanket also counts as the building's own.** The other
  buildings then read "broader", and a cut can make a total say `more`. Read any endorsement that a total
  cites beside a shared limit.
- **"added" ignores the terms,** so it can be a limit of 0 or a deductible alone. Read them on the sheet.
- **Whether a policy-wide clause with no limit gives coverage is a guess,** since an export doesn't say. If
  a quote leaves your only building just a deductible, it reads INCOMPARABLE and not MISSING. Ask the insurer.
- **A percentage of `value` on contents is of the building's value.** If the insurer means the contents'
  value, write that amount in `of`.
- **`--changes` never lists a changed value.** Compare the Value rows on the sheet.
- **Deductibles are compared as for a loss to one item.** So a quote that moves a policy-wide one under
  each building reads "same". Their sources on the sheet show the move.
- **An unknown term with no digit isn't taken to be a limit.** A sublimit of "fifty thousand" isn't marked
  as shared, and reads "same" however it's spread. Write it in digits.

### Endorsements
- **A policy-wide `Change` skips coverage that a later clause of the same date adds,** with no note or doubt.
- **Clauses in one endorsement raise no doubt by undoing each other.** The last one wins. In both cases,
  read the endorsements of one date together, and reorder them in a copy if the insurer means otherwise.

### Totals
- **Totals ignore aggregates and a quote's later endorsements.** The sheet and the list show both.
- **`more` isn't a verdict.** A quote can have more in all, and less on one building.

### The exports
- **Only the layout above is read,** and no real insurer's export has been tried. One in another layout,
  such as ACORD's, has to be converted first.
- **XML namespaces on elements don't count,** so a vendor's `<x:Coverage>` gives coverage, with no note.
  Take such elements out first.
- **XML comments and processing instructions aren't read or listed,** even if they hold terms.
- **An unknown element outside a coverage changes no verdict,** even if it's an exclusion. It's listed to
  check by hand, so always read that list.
- **A quote whose period is over gets no note for that.** Check the dates under its premium.

## What's proved, and what's only tested

A rule that's proved holds for every input. The proofs cover single steps, and not the whole way from an
export to the page, so they all rest on the jobs that are [only tested](#only-tested).

### Proved

**Missing coverage is shown.**
- Every coverage that was found in any policy is among the rows to print, and each quote has a column.
- A quote's cell says MISSING exactly when the coverage was found in the expiring policy, and either
  wasn't found in the quote or meets the three conditions of `MISSING (no limit)`. The one exception is
  the row that compares policy-wide terms by themselves, which never says so.

**"same" and "broader" hide no worse term.**
- When both policies have a coverage, every term that either states is judged, and the worst one decides.
- So in such a coverage, no limit was dropped, lowered or brought in, no deductible was brought in or
  raised, and replacement cost is kept. No unknown term has new text, or a new sharer if it has a digit.
- No doubt was found for it, in either policy.

**A shared limit isn't passed off as an item's own.**
- A limit's sharers are exactly the coverages that ended up with it. If it's for each, they're one item's.
- Its cell says SHARED exactly when it has another sharer and isn't unlimited.
- It's judged the same or broader exactly when it's unlimited, or is at least as large and has no new
  sharer. Under the policy as a whole, one that's no longer for each counts as having new sharers.
- Checking an amount that two coverages would share adds a note, if either has another limit in its place.

**A percentage is compared only if its base is known.**
- The base is an amount that it states or the item's value in the same export, unless that's 0, or else a
  limit per occurrence with no other sharer.
- The result is right to the nearest cent, or is the minimum if that's more.
- Two deductibles are incomparable exactly when one can't be worked out. Otherwise the higher is narrower.

**Clauses override each other in the right order.**
- No clause is put after one that should override it, and a clause changes only the coverages it reaches.
- Each limit, deductible or valuation that it states replaces the earlier one, and the others are kept.
- Only a `Coverage` or an `Add` gives coverage, and only a `Remove` takes it away.
- Applying an endorsement's clause that states no terms, and neither gives nor removes coverage, adds a
  note. It also puts the coverages that it reaches in doubt.
- Setting aside a clause of a quote's later endorsement adds a note too.

**The list of changes puts each difference in its place.**
- Each difference that was found gets just the items that have it, apart from added or dropped ones.
- It goes to part 3 exactly when it meets that part's three conditions, so a changed amount or wording
  never does.

**A total is right to the cent.**
- It has just the buildings that ended up with a limit per occurrence, and is unlimited exactly when one of
  those limits is. A limit that's for each counts for each building, and any other counts once.
- Its cell never ends with `more` if a coverage in it is in doubt, or a limited amount in it also pays for
  something outside its row.

### Only tested

- **Reading** is only tested. That includes the XML and the table, which files are refused, matching items,
  and an unknown term's text and digits.
- **Which coverages a clause reaches** is only tested, and so is applying each clause in its turn. That
  includes the order within one date, whether only policy-wide clauses gave or changed a coverage, and
  working out a policy as if it listed no item of a kind.
- **The other doubts and notes** are only tested. So are checking every shared amount before the
  endorsements, keeping a doubt until the coverage is removed, and keeping a note until it's printed.
- **Finding the differences for `--changes`** is only tested. So are its part 1, its figures, its order, and
  the line that stands for all the buildings or vehicles.
- **Printing** is only tested, apart from the words MISSING, SHARED and `more` as above. That includes the
  other verdicts, the amounts and sources, the summary, the closing lists, the rest of a total's cell, and
  putting each cell in its row and column.

Most of these are tested by running the command on randomly drawn policies. What it prints is read back,
and compared with plain models of the sheet, the list and the totals that share no code with it. A model
of payouts also tests that a limit that's called the same or broader never pays less. test/cases/ has
whole sheets and lists, and test/large.sh compares policies of 10,000 items in about a second a run.

## Changing the program

Run `stet prove --thorough` and `stet test --thorough --scripts` to check a change. The command is
src/main.stet, and the modules beside it fall into four stages.

| Stage | Where to start |
|-|-|
| Reading the files | policy.stet and terms.stet know the XML layout, and codes.stet knows the table. |
| Working out a policy | schedule.stet applies the clauses, concerns.stet finds the notes and doubts, and sharing.stet finds the sharers. |
| Comparing | exports.stet compares two policies, by comparison.stet and, where no item is in common, itemless.stet. |
| Printing | report.stet prints the rows of columns.stet, as sheet.stet or changes.stet lays them out. |

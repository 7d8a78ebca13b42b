# Reviews

## 2027-01-07, at 89f907b

Tried on the built program: blankets with own limits and endorsements, percentages, the largest
amounts, spellings of addresses, and the gaps that README.md and NOTES.md name. Also 20 encodings, odd
tables, and exports that are cut short, doubled, nested, linked or piped. Nothing panicked, and 10,000
buildings in six shapes took about 2 seconds at most. On 600 drawn pairs of policies, `--totals` agreed
with a new model on every amount, count and difference, and changed nothing else.

Each input below goes inside `<Policy insurer="H" currency="USD" effective="2026-02-01"
expires="2027-02-01">`, with a quote's dates a year later. The table is:

    insurer,code,coverage,applies_to
    H,BLDG,Building,building
    H,BPP,Contents,building
    H,BLKT,Building,building
    H,BLKT,Contents,building
    H,FLOOD,Flood,building
    H,XFLOOD,Flood,building
    H,AL,Auto liability,vehicle

### Bugs, worst first

**1. A cap on one building and its contents vanishes, and the quote reads "same".** Both policies have:

    <Building id="1" address="1 Mill Rd">
      <Coverage code="BLDG"><Limit amount="1000000"/></Coverage>
      <Coverage code="BPP"><Limit amount="300000"/></Coverage>
    </Building>

The quote adds `<Coverage code="BLKT"><Limit amount="500000" applies="shared"/></Coverage>`.
- Right: both coverages are in doubt, so INCOMPARABLE, and the limit is listed to check by hand. It's
  README.md's third kind of doubt, and falls under rules 6 and 8 of NOTES.md. With two such buildings,
  that's what the program says.
- Did: `2 same`, with nothing to check by hand, and 500,000 is nowhere on the sheet. `--changes` says
  `None.` It does so in a policy of two buildings too, if the cap has `items="1"` and no `applies`.

**2. Periods in an address stop a building from matching, which hides a cut.** The expiring policy has
`<Building address="100 N.W. 5th St">` with its own BLDG limit of 1000000. The quote has
`100 NW 5th St`, with 400000.
- Right: one building, NARROWER with a lower limit. NOTES.md says that periods and hyphens don't count.
- Did: `1 MISSING` and `1 added`. `--changes` lists one building as dropped and one as new, shows neither
  limit, and says `None.` under "Changes of coverage". So too for `9 U.S. Highway 1` and `9 US Highway 1`,
  and for `12-A Mill Rd` and `12A Mill Rd`.

**3. A first vehicle makes unchanged coverage read MISSING, and dropping the last makes a cut read
"added".** Both policies have `<Coverage code="AL"><Limit amount="1000000"/></Coverage>`, and only the
quote has `<Vehicle vin="V1"/>`.
- Right: a new vehicle, and nothing missing, since the quote has the very same policy-wide clause.
- Did: `MISSING: Auto liability` for the policy as a whole, as a change of coverage. If it's the expiring
  policy that has the vehicle, and the quote's limit is 100000, the only change of coverage is
  `added: Auto liability`, `not covered -> added`, though the client has it today at ten times the limit.

### For the owner to decide

Each of these was seen, and could mislead a broker, though it may be what you want.
- **Two codes with one name are one coverage.** If the expiring policy gives a building FLOOD, and an
  endorsement has `<Remove code="XFLOOD"/>`, its Flood is gone. A quote with no flood then shows nothing
  MISSING, and no note. Removing BLKT likewise removes a building's own BLDG. And a policy-wide XFLOOD of
  2,000,000 for each is hidden by an own FLOOD of 500,000, so a quote that drops it shows no change.
- **A blanket's amount that's repeated under each building** is refused with `applies="shared"`, but not
  with no `applies`, though README.md calls `shared` the default. Against a 1,000,000 blanket, two such
  buildings read "broader", and total `1,000,000 more`.
- **A cut can total "more".** An endorsement that holds one of three buildings to 100,000, under a
  1,000,000 blanket, gives `100,000 more`, makes the other two "broader", and raises no note.
- **A total has no mark** if a shared limit may cap it (NOTES.md's second question), if a shared aggregate
  is half of it, or if the quote removes the coverage on its second day.
- **Two different limits get the same total.** BLKT of 500,000 for each of two buildings reads
  `1,000,000 (2 buildings)` and `SHARED`, just as one blanket of 1,000,000 does.
- **Within one endorsement, no note or doubt is raised** if a cut for one building is undone by a
  policy-wide `Change`, or if a shared limit is followed by a limit for every building.
- **A quote whose period is already over** gets no note.
- **Prose straight inside `Endorsement`** stops the run, though NOTES.md says that an endorsement in prose
  is listed. It is, if the prose is in an element such as `Text`.

These are already rules or limits, and work as written. No change is shown for an exclusion in a comment
or outside a `Coverage` (only the second is listed), a sublimit in words that's newly shared, a
deductible that moves under each building, or two different vehicles with the VIN "TBD". A client's only
building reads INCOMPARABLE, and not MISSING, if a quote leaves it just a policy-wide deductible.

## 2027-01-07, a second review, at 510fc99

The code is as it was above, so those three bugs are still open. This time I tried codes that the table
lacks, blank attributes, namespaces, coverages that state no limit, the order of endorsements, and the
released program through a link and with stray Python settings. On 954 drawn sets of policies, shuffling
the items and coverages in a file, or adding another quote, changed no difference or figure that
`--changes` lists. Nothing panicked on those, or on 546 more that were refused. A 100 MB attachment, a
term nested 200,000 deep, and 10,000 buildings with 20 quotes or 10,000 endorsements took 3 seconds at
most. With 600,000 notes it took 7.

The inputs use the `Policy` line and the table above, which has no row for EQ.

### Bugs, worst first

**4. A code that the table lacks reads MISSING once a clause names a building, which hides a cut.** The
expiring policy has:

    <Building id="1" address="1 Mill Rd"/>
    <Coverage code="EQ"><Limit amount="500000"/><Deductible amount="5000"/></Coverage>

The quote has the same with a limit of 50000, and an endorsement that only restates the deductible:

    <Endorsement form="E"><Change code="EQ" items="1"><Deductible amount="5000"/></Change></Endorsement>

- Right: one coverage, NARROWER with a lower limit. NOTES.md says that such a code matches the same code
  from the same insurer. That's what the program says without the endorsement, or with a row for EQ.
- Did: `MISSING` for the policy as a whole, and `not covered -> INCOMPARABLE` for the building, which has
  ten times as much today. `--changes` shows neither limit, and `--totals` shows `-` against `50,000
  (1 building)`. The only notes say that the table lacks EQ. It reads MISSING too if the limit is
  unchanged, or if the endorsement isn't in force until June.

**5. A blank `number` makes one building into two, which hides a cut.** The expiring policy has
`<Building address="1 Mill Rd">` with its own BLDG limit of 1000000. The quote has
`<Building address="1 Mill Rd" number="">`, with 400000.
- Right: NARROWER, since no number is given and NOTES.md makes that 1. Or else a refusal, as for `value=""`.
- Did: `1 MISSING`, and `1 added` under the heading `Building  at 1 Mill Rd`, with no note. `--changes`
  shows neither limit, and says `None.` under "Changes of coverage". A quote that lists the building both
  ways isn't refused, and totals it twice.

**More inputs for bugs 1 and 2.**
- Bug 1's cap vanishes with two buildings too, if it has `applies="each"`. `--changes` says `None.`, with
  nothing to check by hand.
- As in bug 2, `12-14 Mill Rd` doesn't match itself with a non-breaking hyphen (U+2011) or an en dash.

### For the owner to decide

Each of these was seen, and could mislead a broker, though it may be what you want.
- **Replacing a client's only van hides any cut in `--changes`.** With V1 swapped for V2, and the
  policy-wide AL cut from 1,000,000 to 100,000, "Changes of coverage" says `None.` Only the sheet has it.
- **"Added" can mean no coverage.** A building gets `added: Flood`, with no note, if the quote gives it a
  limit of 0, just `<Excluded/>`, or just the policy-wide deductible of another building's flood coverage.
  `--changes` shows no terms for it. The last would read `MISSING (no limit)` if it had flood today.
- **A policy-wide cut skips a building that's added further down the file, on the same date.** If one
  undated endorsement cuts FLOOD or adds an exclusion, and the next adds FLOOD for building 2, that building
  shows no change, doubt or note. In the other order it has all three.
- **An `Add` with no terms raises no doubt if it gives any coverage.** With flood on one of two buildings,
  a policy-wide `<Add code="FLOOD"/>` leaves that one "same", with no note. That follows NOTES.md, but
  README.md's second kind of doubt has no such exception.
- **One vehicle can take a code that the table lacks away from the buildings.** If the expiring policy has
  a policy-wide EQ limit and an EQ deductible on a van, a quote with EQ on the van alone shows no change.
- **A percentage of `value` on Contents is of the building's value.** With contents limited to 50,000 in a
  1,000,000 building, 2% counts as 20,000, so a flat 10,000 reads "broader". So does 5% of `value="1"`.
- **A changed value is never in `--changes`.** A quote that values a 1,000,000 building at 400,000, and
  raises its deductible from 2% to 5%, gets `None.`
- **`10 E St` and `10 East St` are one building,** so a quote that has the other shows nothing MISSING, and
  a policy with both is refused. But `O'Neil St` and `O’Neil St` are two.
- **Namespaces don't count.** A vendor's `<x:Coverage xmlns:x="urn:declined">` gives coverage, with no note.
- **The same two exclusions in another order** read `INCOMPARABLE: the wording differs`.

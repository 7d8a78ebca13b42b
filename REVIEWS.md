# Reviews

## 2027-01-07, at 89f907b

Tried on the built program: blankets with own limits and endorsements, percentages, the largest
amounts, spellings of addresses, and the gaps that README.md and NOTES.md name. Also 20 encodings, odd
tables, and exports that are cut short, doubled, nested, linked or piped. Nothing panicked, and 10,000
buildings in six shapes took about 2 seconds at most. On 600 drawn pairs of policies, `--totals` agreed
with a new model on every amount, count and difference, and changed nothing else.

Each input below goes inside `<Policy insurer="H" currency="USD" effective="2026-02-01"
expires="2027-02-01">`, with a quote's dates a year later. The table is:

    insurer,code,coverage,applies_to
    H,BLDG,Building,building
    H,BPP,Contents,building
    H,BLKT,Building,building
    H,BLKT,Contents,building
    H,FLOOD,Flood,building
    H,XFLOOD,Flood,building
    H,AL,Auto liability,vehicle

### Bugs, worst first

**1. A cap on one building and its contents vanishes, and the quote reads "same".** Both policies have:

    <Building id="1" address="1 Mill Rd">
      <Coverage code="BLDG"><Limit amount="1000000"/></Coverage>
      <Coverage code="BPP"><Limit amount="300000"/></Coverage>
    </Building>

The quote adds `<Coverage code="BLKT"><Limit amount="500000" applies="shared"/></Coverage>`.
- Right: both coverages are in doubt, so INCOMPARABLE, and the limit is listed to check by hand. It's
  README.md's third kind of doubt, and falls under rules 6 and 8 of NOTES.md. With two such buildings,
  that's what the program says.
- Did: `2 same`, with nothing to check by hand, and 500,000 is nowhere on the sheet. `--changes` says
  `None.` It does so in a policy of two buildings too, if the cap has `items="1"` and no `applies`.

**2. Periods in an address stop a building from matching, which hides a cut.** The expiring policy has
`<Building address="100 N.W. 5th St">` with its own BLDG limit of 1000000. The quote has
`100 NW 5th St`, with 400000.
- Right: one building, NARROWER with a lower limit. NOTES.md says that periods and hyphens don't count.
- Did: `1 MISSING` and `1 added`. `--changes` lists one building as dropped and one as new, shows neither
  limit, and says `None.` under "Changes of coverage". So too for `9 U.S. Highway 1` and `9 US Highway 1`,
  and for `12-A Mill Rd` and `12A Mill Rd`.

**3. A first vehicle makes unchanged coverage read MISSING, and dropping the last makes a cut read
"added".** Both policies have `<Coverage code="AL"><Limit amount="1000000"/></Coverage>`, and only the
quote has `<Vehicle vin="V1"/>`.
- Right: a new vehicle, and nothing missing, since the quote has the very same policy-wide clause.
- Did: `MISSING: Auto liability` for the policy as a whole, as a change of coverage. If it's the expiring
  policy that has the vehicle, and the quote's limit is 100000, the only change of coverage is
  `added: Auto liability`, `not covered -> added`, though the client has it today at ten times the limit.

### For the owner to decide

Each of these was seen, and could mislead a broker, though it may be what you want.
- **Two codes with one name are one coverage.** If the expiring policy gives a building FLOOD, and an
  endorsement has `<Remove code="XFLOOD"/>`, its Flood is gone. A quote with no flood then shows nothing
  MISSING, and no note. Removing BLKT likewise removes a building's own BLDG. And a policy-wide XFLOOD of
  2,000,000 for each is hidden by an own FLOOD of 500,000, so a quote that drops it shows no change.
- **A blanket's amount that's repeated under each building** is refused with `applies="shared"`, but not
  with no `applies`, though README.md calls `shared` the default. Against a 1,000,000 blanket, two such
  buildings read "broader", and total `1,000,000 more`.
- **A cut can total "more".** An endorsement that holds one of three buildings to 100,000, under a
  1,000,000 blanket, gives `100,000 more`, makes the other two "broader", and raises no note.
- **A total has no mark** if a shared limit may cap it (NOTES.md's second question), if a shared aggregate
  is half of it, or if the quote removes the coverage on its second day.
- **Two different limits get the same total.** BLKT of 500,000 for each of two buildings reads
  `1,000,000 (2 buildings)` and `SHARED`, just as one blanket of 1,000,000 does.
- **Within one endorsement, no note or doubt is raised** if a cut for one building is undone by a
  policy-wide `Change`, or if a shared limit is followed by a limit for every building.
- **A quote whose period is already over** gets no note.
- **Prose straight inside `Endorsement`** stops the run, though NOTES.md says that an endorsement in prose
  is listed. It is, if the prose is in an element such as `Text`.

These are already rules or limits, and work as written. No change is shown for an exclusion in a comment
or outside a `Coverage` (only the second is listed), a sublimit in words that's newly shared, a
deductible that moves under each building, or two different vehicles with the VIN "TBD". A client's only
building reads INCOMPARABLE, and not MISSING, if a quote leaves it just a policy-wide deductible.

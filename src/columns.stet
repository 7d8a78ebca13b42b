// What the sheet and the list of changes are both made from: a column for each export, and the rows
// that those columns need.
import ./codes { Coverage }
import ./comparison { Finding, Topic, topics_of }
import ./covers { Cover }
import ./exports { Comparison, Export, compare_exports, marks_the_missing }
import ./figures { Figures }
import ./items { ItemKey }
import ./offer { Offer, Role }
import ./periods { period_notes }
import ./policy { Note }
import ./slots { Slot }
import ./verdicts { Judgment }

// The expiring policy's column has no findings. The first of `versions` is the policy as it's
// listed, and the rest are itemless. `itemless_rows` says which of those each such row shows.
pub type Column {
  pub readonly title: Text,
  pub readonly file: Text,
  pub readonly notes: List<Note>,
  pub readonly findings: Map<Slot, Finding>?,
  versions: List<Figures>,
  itemless_rows: Map<Slot, Int>,
}
  claim not @versions.is_empty() and every _, at in @itemless_rows { 0 < at < @versions.size }

// What one column has in the rows of one coverage. `figures` is the version of its policy that
// those rows show, and `version` is its place in the column.
pub data Block {
  slot: read Slot,
  role: Role,
  version: Int,
  figures: read Figures,
  finding: read Finding?,
}

pub fn columns_of(take expiring: Export, take quotes: List<Export>) -> List<Column> {
  // Each quote has a column, in the order that they were given, with what's missing from that
  // quote.
  claim result.size == (old quotes).size + 1 and identical(result[0].listed(), old expiring.listed)
  claim every at, quote in old quotes { is_column_for(result[at + 1], quote, old expiring) }

  var columns = List<Column>()
  for at, quote in take quotes {
    invariant columns.size == at

    columns.push(quote_column("Quote {at + 1}", quote, expiring))
  }

  // The expiring policy shows an itemless version in any row where some quote is compared with it.
  itemless_rows = Set.of(columns.flat_map(column => column.itemless_rows.keys()))
  notes = copy expiring.listed.schedule.notes
  columns.insert(0, Column("Expiring", expiring, itemless_rows, notes, findings: none))
  columns
}

fn quote_column(title: Str, take quote: Export, expiring: Export) -> Column {
  claim is_column_for(result, old quote, expiring)

  Comparison { findings, itemless_rows } = compare_exports(expiring, quote)
  notes = quote.listed.schedule.notes + period_notes(expiring.listed.policy, quote.listed.policy)
  Column(title, quote, itemless_rows, notes, findings)
}

fn Column.new(
  title: Str,
  take export: Export,
  itemless_rows: Set<Slot>,
  take notes: List<Note>,
  take findings: Map<Slot, Finding>?,
) -> Column {
  claim result.file == old export.file and identical(result.listed(), old export.listed)
  claim identical(result.findings, old findings)
  claim every slot: Slot { result.itemless_rows.has(slot) == itemless_rows.has(slot) }

  export.itemless.retain(version => version.slots.has_any(itemless_rows))
  var places = Map<Slot, Int>()
  for slot in itemless_rows {
    invariant every _, place in places { 0 < place <= export.itemless.size }

    at = export.itemless.find_where(it => it.slots.has(slot)) else panic("a version has the row")
    places[slot] = at + 1
  }

  var versions: List<Figures> = [Figures(take export.listed)]
  for at, version in take export.itemless {
    invariant versions.size == at + 1

    versions.push(Figures(version.offer))
  }

  notes.sort_by(note => note.position.order())
  Column { title, file: export.file, notes, findings, versions, itemless_rows: places }
}

spec fn is_column_for(column: Column, quote: Export, expiring: Export) -> Bool {
  column.file == quote.file
    and identical(column.listed(), quote.listed)
    and column.findings is some(findings)
    and marks_the_missing(findings, expiring, quote)
}

// This is for what's said of a whole policy. A coverage's rows get all they show from a `block`.
pub fn Column.listed(self) -> read Offer { @versions[0].offer }

pub spec fn Column.has_version(self, at: Int, offer: Offer) -> Bool {
  @versions.get(at) is some(figures) and identical(figures.offer, offer)
}

pub fn Column.block(self, slot: Slot) -> Block {
  claim if @findings is some(findings) {
    identical(result.finding, findings.get(slot))
  } else {
    result.finding is none
  }

  claim if not @itemless_rows.has(slot) { identical(result.figures.offer, @listed()) }

  version = @itemless_rows.get(slot) else 0
  figures = @versions[version]
  findings = @findings else return Block { slot, role: :expiring, version, figures, finding: none }
  Block { slot, role: :quote, version, figures, finding: findings.get(slot) }
}

pub fn blocks_for(columns: [Column], slot: Slot) -> List<Block> {
  columns.map(column => column.block(slot))
}

// A coverage that's missing may still have a cover, which has only policy-wide terms.
pub fn Block.cover(self) -> read Cover? { @figures.offer.schedule.covers.get(@slot) }

pub fn Block.is_missing(self) -> Bool { @finding is some(finding) and finding.verdict is :missing }

// Returns none if the term is the same, or isn't compared.
pub fn Block.difference_in(self, topic: Topic) -> Judgment? {
  judgment = try (try @finding).judgments.get(topic)
  if judgment is :equal { none } else { judgment }
}

// Items are in the expiring policy's order, followed by any that a quote adds, and the policy
// itself.
pub fn coverages_by_item(columns: [Column]) -> Map<ItemKey, Set<Coverage>> {
  // Every coverage of every policy gets a row.
  claim every column in columns {
    every slot, _ in column.listed().schedule.covers { has_row(result, slot) }
  }

  // So do the policy-wide terms that any quote is compared on.
  claim every slot, _ in columns[0].itemless_rows { has_row(result, slot) }

  var by_item = Map<ItemKey, Set<Coverage>>()
  for column in columns {
    for item, _ in column.listed().policy.items { by_item[item] = Set() }
  }

  for slot, _ in columns[0].itemless_rows {
    by_item.get_or_insert(slot.item, Set()).add(slot.coverage)
  }

  for column in columns {
    spec earlier = by_item
    covers = column.listed().schedule.covers
    for slot, _ in covers {
      invariant every other: Slot {
        if has_row(earlier, other) or (covers.has(other) and not _rest.has(other)) {
          has_row(by_item, other)
        }
      }

      by_item.get_or_insert(slot.item, Set()).add(slot.coverage)
    }
  }

  by_item
}

pub spec fn has_row(by_item: Map<ItemKey, Set<Coverage>>, slot: Slot) -> Bool {
  by_item.get(slot.item) is some(coverages) and coverages.has(slot.coverage)
}

pub fn by_name(coverages: Set<Coverage>) -> List<Coverage> {
  coverages.keys().sorted_by(coverage => "{coverage}")
}

pub fn item_label(columns: [Column], key: ItemKey) -> Text {
  if key.kind is :policy { return "The policy as a whole" }
  columns.filter_map(it => it.listed().policy.items.get(key).map(item => copy item.label))[0]
}

pub fn topics_under(blocks: [Block]) -> List<Topic> {
  var topics = Set<Topic>()
  for block in blocks {
    cover = block.cover() else continue

    // A doubt isn't shown for a coverage that the quote lacks.
    topics.extend(topics_of(cover).filter(topic => not (block.is_missing() and topic is :doubt)))
  }

  topics.keys().sorted_by(topic => row_order(topic))
}

table row_order(topic: Topic) -> (Int, Int) {
  :limit(basis) => (0, Int(basis))
  :deductible   => (1, 0)
  :valuation    => (2, 0)
  :wording(_)   => (3, 0)
  :doubt        => (4, 0)
}

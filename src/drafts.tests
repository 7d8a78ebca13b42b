// Draws an expiring policy and its quotes, and writes them as XML. Every element is told where it
// was written, so that a test knows what the sheet should give as its source.
import random { Rng }

pub type Kind = building | vehicle | policy

pub table Item | kind: Kind | heading: Str {
  a            | :building  | "Building 1 at a"
  b            | :building  | "Building 1 at b"
  c            | :building  | "Building 1 at c"
  van          | :vehicle   | "Vehicle van"
  truck        | :vehicle   | "Vehicle truck"
  whole        | :policy    | "The policy as a whole"
}

// The table has no row for `odd`, so a clause may name any kind of item for it.
pub table Code | kind: Kind {
  shell        | :building
  blanket      | :building
  flood        | :building
  crash        | :vehicle
  general      | :policy
  odd          | :policy
}

pub type Insurer = acme | best

pub fn Code.coverages(self, insurer: Insurer) -> List<Text> {
  match self {
    :shell => ["Building"]
    :blanket => ["Building", "Contents"]
    :flood => ["Flood"]
    :crash => ["Collision"]
    :general => ["Liability"]
    :odd => ["Code ODD of {insurer.name.upper_ascii()} (not in the table)"]
  }
}

pub fn Code.spelling(self, insurer: Insurer) -> Text {
  if insurer is :best and self is not :odd { "P-{Int(self)}" } else { @name }
}

pub fn codes_csv() -> Text {
  var csv = "insurer,code,coverage,applies_to\n"
  for insurer in Insurer.all {
    for code in Code.all.filter(code => code is not :odd) {
      for coverage in code.coverages(insurer) {
        csv.add("{insurer.name},{code.spelling(insurer)},{coverage},{code.kind.name}\n")
      }
    }
  }

  csv
}

// A limit with no amount is unlimited.
pub type Term =
  | limit(per: Text, amount: Int?, is_for_each: Bool)
  | flat(Int)
  | percentage(percent: Int, of: Text?, minimum: Int?)
  | valuation(Text)
  | exception(Text)

// The label of the sheet's row for the term.
pub fn Term.row(self) -> Text {
  match self {
    :limit(per, _, _) => if per == "aggregate" { "Aggregate limit" } else { "Limit per {per}" }
    :flat(_) | :percentage(_, _, _) => "Deductible"
    :valuation(_) => "Valuation"
    :exception(_) => "Except"
  }
}

// These are in the order in which they override each other.
pub type Rank = policy_wide | listed | own | endorsement

pub type Verb = add | change | remove

pub data Stated { term: Term, position: Text = "" }

// A clause that names no items is policy-wide. The policy starts in month 2. `endorsement` is the
// position of the one that it's in.
pub data Clause {
  rank: Rank,
  verb: Verb,
  month: Int,
  code: Code,
  items: List<Item>,
  terms: List<Stated>,
  position: Text = "",
  endorsement: Text = "",
}

pub data Listing { item: Item, value: Int?, position: Text = "" }

// `odd_kinds` has the kinds of item that a policy-wide clause for `odd` goes to.
pub data Draft {
  is_quote: Bool,
  insurer: Insurer,
  listings: List<Listing>,
  clauses: List<Clause> = [],
  odd_kinds: List<Kind> = [],
  xml: Text = "",
}

pub fn Draft.lists(self, item: Item) -> Bool { @listings.any(listing => listing.item == item) }

pub fn Draft.kinds_of(self, code: Code) -> List<Kind> {
  if code is :odd { @odd_kinds } else { [code.kind] }
}

// Returns the expiring policy and then two quotes. A quote is the expiring policy with a few edits,
// since two that were drawn apart would seldom have a term in common.
pub fn drawn_drafts(seed: u64) -> List<Draft> {
  var rng = random.new(seed)
  var expiring = Draft { is_quote: false, insurer: :acme, listings: [] }
  for _ in 0..rng.below(12) { expiring.relist(edit rng) }
  for _ in 0..rng.below(16) { expiring.admit(expiring.drawn_clause(edit rng)) }

  var drafts: List<Draft> = [expiring]
  for _ in 0..2 {
    var quote = Draft { ..expiring, is_quote: true, insurer: pick(edit rng, Insurer.all) }
    for _ in 0..rng.below(6) { quote.revise(edit rng) }
    drafts.push(quote)
  }

  finished(drafts, edit rng)
}

// The same, but the buildings start with a limit and an unknown term in common, and each quote's
// items are drawn afresh.
pub fn drawn_turnover(seed: u64) -> List<Draft> {
  var rng = random.new(seed)
  var expiring = Draft { is_quote: false, insurer: :acme, listings: drawn_listings(edit rng) }
  expiring.admit(Clause {
    rank: :policy_wide,
    verb: :add,
    month: 2,
    code: pick(edit rng, [Code.shell, :blanket, :flood]),
    items: [],
    terms: [
      Stated { term: :limit("occurrence", 2000, false) },
      Stated { term: :exception("over 50") },
    ],
  })

  for _ in 0..rng.below(8) { expiring.admit(expiring.drawn_clause(edit rng)) }

  var drafts: List<Draft> = [expiring]
  for _ in 0..2 {
    var quote = Draft { is_quote: true, insurer: :acme, listings: drawn_listings(edit rng) }
    for clause in expiring.clauses { quote.admit(clause) }
    for _ in 0..rng.below(4) { quote.revise(edit rng) }
    drafts.push(quote)
  }

  finished(drafts, edit rng)
}

// The same, but most coverage is policy-wide, and each policy has a few items that are drawn
// afresh. Any of them may restate a clause for one of its items.
pub fn drawn_policy_wide(seed: u64) -> List<Draft> {
  var rng = random.new(seed)
  clauses = [Code.odd, :crash, pick(edit rng, [Code.blanket, :flood])].map(code => {
    Clause {
      rank: :policy_wide,
      verb: :add,
      month: 2,
      code,
      items: [],
      terms: drawn_terms(edit rng),
    }
  })

  var drafts = List<Draft>()
  for at in 0..3 {
    var draft = Draft { is_quote: at > 0, insurer: :acme, listings: [] }
    for _ in 0..rng.below(5) { draft.relist(edit rng) }
    for clause in clauses {
      if rng.chance(0.85) { draft.admit(clause) }
      of_kind = draft.drawn_items_for(edit rng, clause.code)
      if not of_kind.is_empty() and rng.chance(0.4) {
        items: List<Item> = [pick(edit rng, of_kind)]
        draft.admit(Clause { ..clause, rank: :endorsement, verb: :change, items })
      }
    }

    for _ in 0..rng.below(4) { draft.admit(draft.drawn_clause(edit rng)) }
    for _ in 0..rng.below(3) { draft.revise(edit rng) }
    drafts.push(draft)
  }

  finished(drafts, edit rng)
}

fn finished(drafts: [Draft], edit rng: Rng) -> List<Draft> {
  drafts.map(draft => {
    named = drafts
      .filter(other => other.insurer == draft.insurer)
      .map(other => other.clauses.filter(clause => clause.code is :odd))
      .filter(clauses => clauses.any(clause => clause.items.is_empty()))
      .flat_map(clauses => clauses.flat_map(clause => clause.items.map(item => item.kind)))
    var written = Draft { ..draft, odd_kinds: named }
    written.write(edit rng)
    written
  })
}

fn drawn_listings(edit rng: Rng) -> List<Listing> {
  count = rng.between(3, 5)
  items = rng.sample(Item.all.filter(item => item is not :whole), count)
  items.map(item => Listing { item, value: 1000 })
}

fn pick<T: Copy>(edit rng: Rng, choices: [T]) -> T { choices[rng.below(choices.size)] }

fn Draft.relist(edit self, edit rng: Rng) {
  item = pick(edit rng, Item.all.filter(item => item is not :whole))
  @listings.retain(listing => listing.item != item)
  @listings.push(Listing { item, value: pick<Int?>(edit rng, [none, 0, 1000, 1000, 2000, 2000]) })
}

// Lists an item in place of another of its kind.
fn Draft.swap_item(edit self, edit rng: Rng) {
  if @listings.is_empty() { return }
  at = rng.below(@listings.size)
  kind = @listings[at].item.kind
  unlisted = Item.all.filter(item => item.kind == kind and not @items_of(kind).has(item))
  if not unlisted.is_empty() { @listings[at].item = pick(edit rng, unlisted) }
}

fn Draft.items_of(self, kind: Kind) -> List<Item> {
  @listings.map(listing => listing.item).filter(item => item.kind == kind)
}

fn Draft.drawn_items_for(self, edit rng: Rng, code: Code) -> List<Item> {
  @items_of(if code is :odd { pick(edit rng, Kind.all) } else { code.kind })
}

fn Draft.revise(edit self, edit rng: Rng) {
  var clauses = replace(edit @clauses, [])
  match rng.below(15) {
    0 => @relist(edit rng)
    1 => if not @listings.is_empty() { _ = @listings.remove(rng.below(@listings.size)) }
    2 => if not clauses.is_empty() { _ = clauses.remove(rng.below(clauses.size)) }
    3 => clauses.push(@drawn_clause(edit rng))
    4 => rng.shuffle(edit clauses)
    5 | 6 => clauses = @with_building_dropped(edit rng, clauses)
    7 => clauses += clauses.filter(clause => clause.rank is :policy_wide).map(clause => {
      Clause { ..clause, rank: :listed, items: @items_of(clause.code.kind) }
    })
    8 => for named in clauses.filter(clause => not clause.items.is_empty()) {
      endorsed = Clause { ..named, rank: :endorsement }
      clauses += [endorsed, Clause { ..endorsed, items: [] }]
    }
    9 | 10 => @swap_item(edit rng)
    else => for edit clause in clauses {
      for edit stated in clause.terms {
        if rng.chance(0.4) { stated = drawn_for_row(edit rng, stated.term.row()) }
      }
    }
  }

  for clause in clauses { @admit(clause) }
}

// Takes away the policy-wide limits, and gives them to all the buildings but one.
fn Draft.with_building_dropped(self, edit rng: Rng, take clauses: List<Clause>) -> List<Clause> {
  buildings = @items_of(:building)
  if buildings.size < 2 { return clauses }
  items = rng.sample(buildings, buildings.size - 1)
  var moved = List<Clause>()
  for edit clause in clauses {
    if clause.rank is :policy_wide and clause.code.kind is :building {
      moved.push(Clause { ..clause, rank: :listed, items })
      clause.terms.retain(stated => stated.term is not :limit(_, _, _))
    }
  }

  clauses + moved
}

fn Draft.drawn_clause(self, edit rng: Rng) -> Clause {
  code = pick(edit rng, Code.all[..] + [Code.shell, :flood])
  rank = pick(edit rng, Rank.all[..] + [Rank.policy_wide, :endorsement])
  of_kind = @drawn_items_for(edit rng, code)
  count = match rank {
    :policy_wide => 0
    :listed => rng.between(1, 3)
    :own => 1
    :endorsement => rng.below(3)
  }

  verb = if rank is :endorsement { pick(edit rng, Verb.all[..] + [Verb.change]) } else { Verb.add }
  Clause {
    rank,
    verb,
    month: if rank is :endorsement { pick(edit rng, [2, 2, 2, 3, 4]) } else { 2 },
    code,
    items: rng.sample(of_kind, min(count, of_kind.size)),
    terms: if verb is :remove or rng.chance(0.15) { [] } else { drawn_terms(edit rng) },
  }
}

fn drawn_terms(edit rng: Rng) -> List<Stated> {
  var terms = List<Term>()
  for (per, odds) in [("occurrence", 0.8), ("aggregate", 0.2), ("person", 0.05), ("day", 0.05)] {
    amount = pick<Int?>(edit rng, [1000, 1000, 2000, 2000, 4000, none])
    if rng.chance(odds) { terms.push(:limit(per, amount, rng.chance(0.4))) }
  }

  if rng.chance(0.3) {
    terms.push(:flat(pick(edit rng, [10, 20, 40])))
  } else if rng.chance(0.4) {
    of = pick<Text?>(edit rng, ["value", "value", "limit", "limit", "loss", "3000", "0", none])
    terms.push(:percentage(rng.between(1, 2), of, pick<Int?>(edit rng, [none, 15])))
  }

  methods: List<Text> = ["replacement cost", "actual cash value", "agreed value"]
  if rng.chance(0.25) { terms.push(:valuation(pick(edit rng, methods))) }
  if rng.chance(0.15) {
    terms.push(:exception(pick<Text>(edit rng, ["mud", "silt", "over 50"])))
  }

  rng.shuffle(edit terms)
  terms.map(term => Stated { term })
}

fn drawn_for_row(edit rng: Rng, row: Str) -> Stated {
  loop {
    if drawn_terms(edit rng).first_where(it => it.term.row() == row) is some(found) { return found }
  }
}

// Adds as much of a clause as an export may have, so that no draft is refused. That leaves out
// items that aren't listed, and terms that another clause of the same rank states.
fn Draft.admit(edit self, take clause: Clause) {
  names_items = not clause.items.is_empty() or clause.rank is :listed | :own
  clause.items.retain(item => @listings.any(listing => listing.item == item))
  if names_items and clause.items.is_empty() { return }
  for rival in @clauses {
    is_rival = rival.rank == clause.rank
      and rival.rank is not :endorsement
      and rival.code.coverages(@insurer)[0] == clause.code.coverages(@insurer)[0]
      and (rival.rank is :policy_wide or rival.items.any(item => clause.items.has(item)))
    if is_rival {
      clause.terms.retain(mine => not rival.terms.any(its => its.term.row() == mine.term.row()))
    }
  }

  @clauses.push(clause)
}

// Tags start a new line at random, so that some sources need a column. `open` is the month and
// position of an endorsement that may still get more clauses.
type Writer { rng: Rng, xml: Text, open: (Int, Text)? = none }

fn Writer.start(edit self, tag: Str) -> Text {
  is_first = @rng.chance(0.7)
  if is_first { @xml.add("\n  ") }
  lines = @xml.lines()
  line = "line {lines.size}"
  position = if is_first { line } else { "{line}, column {lines[lines.size - 1].size + 1}" }
  @xml.add(tag)
  position
}

fn attribute<T: Shown>(name: Str, value: T?) -> Text {
  if value is some(shown) { " {name}='{shown}'" } else { "" }
}

fn Term.xml(self) -> Text {
  match self {
    :limit(per, amount, is_for_each) => {
      cap = amount.map(number => "{number}") else "unlimited"
      "<Limit amount='{cap}' per='{per}'" + if is_for_each { " applies='each'/>" } else { "/>" }
    }
    :flat(amount) => "<Deductible amount='{amount}'/>"
    :percentage(percent, of, minimum) =>
      "<Deductible percent='{percent}'{attribute("of", of)}{attribute("minimum", minimum)}/>"
    :valuation(method) => "<Valuation>{method}</Valuation>"
    :exception(text) => "<Except>{text}</Except>"
  }
}

fn Writer.close_endorsement(edit self) {
  if @open.take() is not none { @xml.add("</Endorsement>") }
}

// Endorsements of one month have the same form, whether they're one element or several.
fn Writer.enter_endorsement(edit self, month: Int) -> Text {
  if @open is some((open_month, position)) and open_month == month and @rng.chance(0.4) {
    return position
  }

  @close_endorsement()
  position = @start("<Endorsement form='F{month}' effective='2027-0{month}-01'>")
  @open = (month, position)
  position
}

fn Writer.add_clause(edit self, edit clause: Clause, insurer: Insurer) {
  is_endorsement = clause.rank is :endorsement
  if is_endorsement {
    clause.endorsement = @enter_endorsement(clause.month)
  } else {
    @close_endorsement()
  }

  tag = if is_endorsement { ["Add", "Change", "Remove"][Int(clause.verb)] } else { "Coverage" }
  ids = clause.items.map(item => item.name).join(" ")
  items = if ids.is_empty() or clause.rank is :own { "" } else { " items='{ids}'" }
  clause.position = @start("<{tag} code='{clause.code.spelling(insurer)}'{items}>")
  for edit stated in clause.terms { stated.position = @start(stated.term.xml()) }
  @xml.add("</{tag}>")
}

fn Draft.write(edit self, edit rng: Rng) {
  period = "effective='2027-02-01' expires='2028-02-01'"
  var writer = Writer {
    rng: random.new(rng.next()),
    xml: "<Policy insurer='{@insurer.name}' currency='USD' {period}>",
  }

  for edit clause in @clauses {
    if clause.rank is not :own { writer.add_clause(edit clause, @insurer) }
  }

  writer.close_endorsement()
  for edit listing in @listings {
    item = listing.item
    (tag, key) = if item.kind is :building { ("Building", "address") } else { ("Vehicle", "vin") }
    value = attribute("value", listing.value)
    listing.position = writer.start("<{tag} id='{item.name}' {key}='{item.name}'{value}>")
    for edit clause in @clauses {
      if clause.rank is :own and clause.items == [item] { writer.add_clause(edit clause, @insurer) }
    }

    writer.xml.add("</{tag}>")
  }

  @xml = writer.xml + "</Policy>"
}

// Puts a coverage's terms into words, each with its source.
import ./comparison { Topic }
import ./covers { Cover }
import ./deductibles { amount_of, base_of }
import ./funds { FundId, fund_of }
import ./grid { Cell }
import ./money { money_text, percent_text }
import ./offer { Offer }
import ./slots { Slot, describe }
import ./terms { Base, Deductible, Limit, Source, Terms, Wording }

// `shared` says who shares each fund that's shared, and `spread` each unknown term that may be. A
// blanket is described once, and not again for each of its buildings.
pub type Figures {
  pub readonly offer: Offer,
  shared: Map<FundId, Text>,
  spread: Map<Wording, Text>,
}
  claim every fund: FundId {
    @shared.has(fund) == (@offer.sharers.get(fund) is some(sharers) and sharers.size > 1)
  }

pub fn Figures.new(take offer: Offer) -> Figures {
  claim identical(result.offer, old offer)

  var shared = Map<FundId, Text>()
  for fund, sharers in offer.sharers {
    if sharers.size > 1 { shared[fund] = describe(sharers) }
  }

  var spread = Map<Wording, Text>()
  for wording, holders in offer.holders {
    if wording.may_be_limit() and holders.size > 1 { spread[wording] = describe(holders) }
  }

  Figures { offer, shared, spread }
}

pub fn source_text(source: Source) -> Text {
  match source.origin {
    :policy_wide => "[{source.position}, policy-wide]"
    :listed | :own => "[{source.position}]"
    :endorsement(form) => "[{source.position}, endorsement {form}]"
  }
}

pub fn topic_label(topic: Topic) -> Text {
  match topic {
    :limit(basis) => basis.label
    :deductible => "Deductible"
    :valuation => "Valuation"
    :wording(name) => name
    :doubt => "In doubt"
  }
}

// Returns none if the coverage's terms say nothing on the topic.
pub fn Figures.cell(self, slot: Slot, cover: Cover, topic: Topic) -> Cell? {
  // A limit's cell has its own amount and source. The amount never stands alone if it's shared.
  claim if topic is :limit(basis)
      and cover.terms.limits.get(basis) is some(limit)
      and @offer.shares(slot, limit, slot) {
    result is some([text, source])
      and source == source_text(limit.source)
      and is_shown(limit, @offer.is_shared(slot, limit), text)
  }

  terms = cover.terms
  match topic {
    :limit(basis) => {
      limit = try terms.limits.get(basis)
      [@limit_text(slot, limit), source_text(limit.source)]
    }
    :deductible => @deductible_cell(slot, terms, try terms.deductible)
    :valuation => {
      valuation = try terms.valuation
      [valuation.method, source_text(valuation.source)]
    }
    :wording(name) => @wording_cell(terms, name)
    :doubt => doubt_cell(cover.doubts)
  }
}

// The sources are in the order of the file, as their notes are.
fn doubt_cell(doubts: Set<Source>) -> Cell {
  if doubts.is_empty() { return ["no"] }
  sources = doubts.keys().sorted_by(source => source.position.order())
  ["yes"] + sources.map(source => source_text(source))
}

pub spec fn is_shown(limit: Limit, is_shared: Bool, text: Str) -> Bool {
  :up_to(amount) = limit.cap else return text == "unlimited"
  figure = money_text(amount)
  if is_shared {
    text.starts_with("{figure} SHARED by ")
  } else {
    text == figure or (limit.is_for_each and text == "{figure} for each")
  }
}

fn Figures.limit_text(self, slot: Slot, limit: Limit) -> Text {
  claim if @offer.shares(slot, limit, slot) {
    is_shown(limit, @offer.is_shared(slot, limit), result)
  }

  :up_to(amount) = limit.cap else return "unlimited"
  if @shared.get(fund_of(slot, limit)) is some(sharers) {
    "{money_text(amount)} SHARED by {sharers}"
  } else if limit.is_for_each {
    "{money_text(amount)} for each"
  } else {
    money_text(amount)
  }
}

fn Figures.deductible_cell(self, slot: Slot, terms: Terms, deductible: Deductible) -> Cell {
  source = source_text(deductible.source)
  match deductible.formula {
    :flat(amount) => [money_text(amount), source]
    :percentage(percent, base, minimum) => {
      known = @offer.known(slot)
      share = "{percent_text(percent)} of"
      floor = minimum.map(least => ", at least {money_text(least)}") else ""
      (some(amount), some(whole)) = (
        amount_of(deductible.formula, known),
        base_of(deductible.formula, known),
      ) else return ["{share} {unknown_base_text(base)}{floor}", source]
      ["{money_text(amount)} ({share} {money_text(whole)}{floor})", source]
        + @base_source(slot, terms, base)
    }
  }
}

fn unknown_base_text(base: Base) -> Str {
  match base {
    :value => "a value that isn't stated"
    :limit => "a limit that's shared or not a stated amount"
    :loss => "the loss"
    :unstated => "an amount that isn't stated"
    :stated(_) => panic("a stated amount is known")
  }
}

// This is for a base that's known. A stated one has the deductible's own source.
fn Figures.base_source(self, slot: Slot, terms: Terms, base: Base) -> Cell {
  match base {
    :value => ["[value: {@offer.policy.items[slot.item].position}]"]
    :limit => ["[limit: {terms.limits[:occurrence].source.position}]"]
    :stated(_) | :loss | :unstated => []
  }
}

fn Figures.wording_cell(self, terms: Terms, name: Str) -> Cell? {
  var cell = Cell()
  for wording in terms.wordings_named(name) {
    reach = @spread.get(wording).map(holders => " (stated once for {holders})") else ""
    cell.push(if wording.text.is_empty() { "stated" } else { wording.text + reach })
    cell.push(source_text(wording.source))
  }

  if cell.is_empty() { none } else { cell }
}

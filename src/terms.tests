import ./elements { ElementTree, Invalid }

fn terms_of(xml: Str) -> Terms {
  elements = ElementTree.parse("<Coverage>\n{xml}</Coverage>")
  Terms.read(Node { elements }, :own)
}

fn formula_of(xml: Str) -> Formula? { terms_of(xml).deductible?.formula }

test "a limit is per occurrence and shared, unless it says otherwise" {
  source = Source { origin: :own, position: Position { line: 2, column: none } }
  expect terms_of(`<Limit amount="500"/>`).limits.get(:occurrence)
    == Limit { cap: :up_to(500), is_for_each: false, source }
  expect terms_of(`<Limit amount="unlimited" per="aggregate" applies="each"/>`).limits
      .get(:aggregate)
    == Limit { cap: :unlimited, is_for_each: true, source }
}

test "a deductible is an amount or a percentage" {
  expect formula_of(`<Deductible amount="250.50"/>`) == Formula.flat(250.50)
  expect formula_of(`<Deductible percent="2"/>`) == Formula.percentage(2, :unstated, none)
  expect formula_of(`<Deductible percent="1.5" of="value" minimum="900"/>`)
    == Formula.percentage(1.5, :value, 900)
  expect formula_of(`<Deductible percent="2" of="4000"/>`)
    == Formula.percentage(2, :stated(4000), none)
}

test "a percentage of 0 is read like one that doesn't say what it's of" {
  zero = each("0", "0.00", "000")
  expect formula_of("<Deductible percent='5' of='{zero}' minimum='9'/>")
    == Formula.percentage(5, :unstated, 9)
  expect formula_of(`<Deductible percent="5" of="0.01"/>`)
    == Formula.percentage(5, :stated(0.01), none)
}

test "a valuation and unknown terms are kept" {
  terms =
    terms_of(`<Valuation> Replacement  Cost</Valuation><Roof z="1" a="2">old<Age>15</Age></Roof>`)
  expect terms.valuation?.method == "replacement cost"
  expect terms.wordings.map(wording => "{wording.name}: {wording.text}")
    == [`Roof: a="2" z="1" old <Age> 15 </Age>`]
}

test "an unknown term keeps its words in order, and its elements nested" {
  terms = terms_of(`<Perils>all <Not>of <Wind/>or<Hail/></Not> but <Fire/> too</Perils> `)
  expect terms.wordings.map(wording => wording.text)
    == ["all <Not> of <Wind> </Wind> or <Hail> </Hail> </Not> but <Fire> </Fire> too"]
}

test "unknown terms that differ in where their words stand have different texts" {
  values: List<Text> = ["", "x", "x y", "x b=y", `x" b="y`, "x&amp;quot; b=&amp;quot;y"]
  var terms = List<Text>()
  for a in values.map(value => " a='{value}'") + [""] {
    for b in ["", " b='y'"] {
      for text in ["", "y", "b=y"] {
        terms += ["<T{a}{b}>{text}</T>", "<T><U{a}{b}>{text}</U></T>", "<T><U{a}{b}/>{text} z</T>"]
      }
    }
  }

  texts = terms_of(terms.join("")).wordings.map(wording => wording.text)
  expect texts.size == terms.size
  expect Set.of(texts).size == terms.size
}

test "a term that could be misread is refused" {
  xml = each(
    `<Limit/>`,
    `<Limit amount="1,000"/>`,
    `<Limit amount="1" per="week"/>`,
    `<Limit amount="1" applies="all"/>`,
    `<Limit amount="1" scale="thousands"/>`,
    `<Limit amount="1">except roofs</Limit>`,
    `<Limit amount="1"><Except/></Limit>`,
    `<Limit amount="1"/><Limit amount="2"/>`,
    `<Limits><Limit amount="1"/></Limits>`,
    `<Deductible amount="1" percent="2"/>`,
    `<Deductible amount="1" minimum="2"/>`,
    `<Deductible percent="101"/>`,
    `<Deductible percent="2" of="premium"/>`,
    `<Deductible amount="1"/><Deductible amount="1"/>`,
    `<Valuation/>`,
    `<Valuation>a</Valuation><Valuation>b</Valuation>`,
  )
  expect terms_of(xml) fails Invalid { position: Position { line: 2, .. }, .. }
}

// Decides which column is which, or what to ask the buyer.
import ./assignment { Gain, Pick }
import ./columns { Column, Field }
import ./corrections { Corrections, Offer, Recall }
import ./notes { Warnings }

// A column has to score more than this to be given to a field.
const pass_mark = 20

// A pairing is too close to call if an assignment without it is fewer points behind than this.
const min_lead = 15

pub data Mapping {
  code: Size,
  cost: Size,
  description: Size? = none,
  pack: Size? = none,
  currency: Size? = none,
  barcode: Size? = none,
}

pub fn Mapping.column_for(self, field: Field) -> Size? {
  match field {
    :code => @code
    :description => @description
    :pack => @pack
    :cost => @cost
    :currency => @currency
    :barcode => @barcode
  }
}

pub type Cause = several | unclear | missing | retail_note | vat_note | changed

// `candidates` has the likeliest column first.
pub data Doubt { field: Field, cause: Cause, candidates: List<Size> }

pub type Verdict = settled(Mapping) | in_doubt(List<Doubt>)

type Decision = use(Size?) | ask(Cause)

// A column that a buyer would take for some price other than the retail one. Whatever a heading is
// taken to mean, only the whole of it can excuse a column of amounts.
spec fn shows_a_price(column: Column) -> Bool {
  has_whole_price =
    column.heading.hints_at_price and (column.looks.has(:small_number) or column.looks.has(:number))
  match column.heading.meaning {
    :cost => true
    :price | :doubtful_price => column.has_digits
    :pack | :item => column.has_amount
    :unknown => column.has_amount or has_whole_price
    else => (column.has_amount or has_whole_price) and not column.rules_out_cost
  }
}

// Whether the buyer once chose `cost` as her cost, with `rival` among the candidates.
pub spec fn preferred(known: Corrections, cost: Column, rival: Column) -> Bool {
  any choice in known.choices {
    choice.field == :cost and choice.column == cost.key and choice.offer.candidates.has(rival.key)
  }
}

// Whether the column with this key is headed as what she pays, beside one that's headed as retail.
spec fn escapes_retail_warning(key: Text, all: [Column]) -> Bool {
  (any column in all { column.key == key and column.heading.meaning is :cost })
    and any column in all { column.is_retail_price() }
}

pub fn decide(all: [Column], warnings: Warnings, known: Corrections) -> Verdict {
  // **If two columns could both be the cost, the buyer is asked,** unless she's already chosen
  // between those two.
  claim if result is :settled(mapping) {
    mapping.cost < all.size and every at in 0..all.size {
      at == mapping.cost
        or not shows_a_price(all[at])
        or preferred(known, all[mapping.cost], all[at])
    }
  }

  // **The retail price isn't imported,** and nor is any price that isn't plainly headed as hers,
  // unless she chose that column.
  claim if result is :settled(mapping) {
    all[mapping.cost].heading.meaning is :cost | :price or any choice in known.choices {
      choice.field == :cost and choice.column == all[mapping.cost].key
    }
  }

  // **After a word of retail prices, a column isn't taken unasked,** unless its heading says that
  // she pays it and the retail prices have a column of their own.
  claim if result is :settled(mapping) and not warnings.retail.is_empty() {
    (all[mapping.cost].heading.meaning is :cost and any column in all { column.is_retail_price() })
      or any choice in known.choices {
        choice.field == :cost and choice.column == all[mapping.cost].key
      }
  }

  // **Her answer never covers a warning that she hasn't answered for,** and nor do the scores.
  claim if result is :settled(mapping) {
    known.answers_for(
      all[mapping.cost].key,
      warnings,
      escapes_retail_warning(all[mapping.cost].key, all),
    )
  }

  // **Her choices are used.** If one no longer applies, the file isn't settled without it.
  claim if result is :settled(mapping) {
    every field: Field {
      match recall_for(field, all, warnings, known) {
        :chosen(column) => mapping.column_for(field) == column
        :outdated => false
        :never_asked => true
      }
    }
  }

  claim if result is :in_doubt(doubts) { not doubts.is_empty() }

  recalls = Field.all.map(field => recall_for(field, all, warnings, known))
  picks = assignment.solve(Field.all.map(field => gains_for(field, all, recalls)))
  cost = decide_cost(all, picks[Int(Field.cost)], warnings, known)
  decisions = Field.all.map(field => {
    if field is :cost {
      cost
    } else {
      decide_other(field, all, picks[Int(field)], recalls[Int(field)])
    }
  })

  var doubts = List<Doubt>()
  for field in Field.all {
    if decisions[Int(field)] is :ask(cause) {
      doubts.push(Doubt { field, cause, candidates: candidates(field, all) })
    }
  }

  if not doubts.is_empty() { return :in_doubt(doubts) }
  :settled(Mapping {
    code: decisions[Int(Field.code)].column() else panic("a missing code is a doubt"),
    cost: cost.column() else panic("a missing cost is a doubt"),
    description: decisions[Int(Field.description)].column(),
    pack: decisions[Int(Field.pack)].column(),
    currency: decisions[Int(Field.currency)].column(),
    barcode: decisions[Int(Field.barcode)].column(),
  })
}

fn recall_for(field: Field, all: [Column], warnings: Warnings, known: Corrections) -> Recall {
  excused = all.filter(column => is_excused(column, all)).map(column => column.key)
  known.recall(field, all.map(column => column.key), offer(field, all, warnings), excused)
}

fn Decision.column(self) -> Size? {
  if self is :use(column) { column } else { none }
}

// No lead is enough for the cost. Any rival at all is too close, however badly it scores.
fn decide_cost(all: [Column], pick: Pick?, warnings: Warnings, known: Corrections) -> Decision {
  claim if result is :use(some(cost)) {
    cost < all.size and every at in 0..all.size {
      at == cost or not shows_a_price(all[at]) or preferred(known, all[cost], all[at])
    }
  }

  claim if result is :use(some(cost)) {
    all[cost].heading.meaning is :cost | :price
      or any choice in known.choices { choice.field == :cost and choice.column == all[cost].key }
  }

  claim if result is :use(some(cost)) and not warnings.retail.is_empty() {
    (all[cost].heading.meaning is :cost and any column in all { column.is_retail_price() })
      or any choice in known.choices { choice.field == :cost and choice.column == all[cost].key }
  }

  claim if result is :use(some(cost)) {
    known.answers_for(all[cost].key, warnings, escapes_retail_warning(all[cost].key, all))
  }

  claim match recall_for(:cost, all, warnings, known) {
    :chosen(column) => result == :use(column)
    :outdated => result is :ask(_)
    :never_asked => true
  }

  // Once she has chosen, the scores are never trusted again: the only price that's left may be one
  // that she turned down.
  match recall_for(:cost, all, warnings, known) {
    :chosen(column) => return :use(column)
    :outdated => return :ask(:changed)
    :never_asked => {}
  }

  first = all.find_where(column => could_be_cost(column, all)) else return :ask(:missing)
  if all.find_last_where(column => could_be_cost(column, all)) != first { return :ask(:several) }
  if pick?.column != first or all[first].heading.meaning is not :cost | :price {
    return :ask(:unclear)
  }

  if not warnings.retail.is_empty() and not is_excused(all[first], all) {
    return :ask(:retail_note)
  }

  if warnings.vat.is_empty() { :use(first) } else { :ask(:vat_note) }
}

// A note about retail prices isn't about a column whose heading says that she pays it, if they have
// a column of their own.
fn is_excused(cost: Column, all: [Column]) -> Bool {
  cost.heading.meaning is :cost and all.any(column => column.is_retail_price())
}

fn decide_other(field: Field, all: [Column], pick: Pick?, recall: Recall) -> Decision {
  match recall {
    :chosen(column) => return :use(column)
    :outdated => return :ask(:changed)
    :never_asked => {}
  }

  chosen = pick else return if field.is_required { :ask(:missing) } else { :use(none) }
  if chosen.lead >= min_lead { return :use(chosen.column) }
  :ask(if candidates(field, all).size > 1 { :several } else { :unclear })
}

// "Case" and "Item" can head a price too.
fn could_be_cost(column: Column, all: [Column]) -> Bool {
  match column.heading.meaning {
    :cost => true
    :price | :doubtful_price => column.has_digits
    :unknown | :pack | :item => holds_amounts(column, all)
    :code | :description | :barcode | :currency | :retail | :other =>
      not column.rules_out_cost and holds_amounts(column, all)
  }
}

// One amount is enough, since a supplier may put "POA" or a dash in all the other rows.
fn holds_amounts(column: Column, all: [Column]) -> Bool {
  if column.has_amount { return true }
  if not column.looks.any(look => look is :small_number | :number) { return false }

  // Whole numbers are taken for counts, unless the heading or the other prices suggest otherwise.
  // It takes both under a heading such as "Case", where a count is what's expected.
  heading = column.heading
  if heading.meaning is :pack | :item {
    (heading.hints_at_price or not heading.is_plain) and not has_decimal_prices(all)
  } else {
    heading.hints_at_price or not has_decimal_prices(all)
  }
}

fn has_decimal_prices(all: [Column]) -> Bool {
  all.any(
    column => column.looks.has(:money) and column.heading.meaning is :cost | :price | :unknown
  )
}

fn is_candidate(field: Field, column: Column, all: [Column]) -> Bool {
  if field is :cost { could_be_cost(column, all) } else { column.score(field) > pass_mark }
}

// The likeliest is first, and for the cost that's one that's plainly headed as a price.
fn candidates(field: Field, all: [Column]) -> List<Size> {
  var found = List<Size>()
  for at, column in all {
    if is_candidate(field, column, all) { found.push(at) }
  }

  found.sorted_by(at => (all[at].heading.meaning is not :cost | :price, -all[at].score(field)))
}

// What a choice for this field is a choice among.
pub fn offer(field: Field, all: [Column], warnings: Warnings) -> Offer {
  claim if field is :cost {
    every column in all {
      not shows_a_price(column) or result.candidates.has(column.key)
    }
  }

  Offer {
    candidates: all.filter(column => is_candidate(field, column, all)).map(column => column.key),
    has_retail_note: not warnings.retail.is_empty() and field is :cost,
    warnings: if field is :cost { warnings } else { Warnings {} },
  }
}

// A field that she has settled takes no part, and nor does its column.
fn gains_for(field: Field, all: [Column], recalls: [Recall]) -> List<Gain> {
  var gains = List.filled(all.size, Gain(0))
  if recalls[Int(field)] is :chosen(_) { return gains }
  for at in candidates(field, all) {
    if not recalls.has(:chosen(at)) { gains[at] = max(all[at].score(field) - pass_mark, 0) }
  }

  gains
}

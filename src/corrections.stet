// What the buyer has said about each supplier, and when it still applies.
import json { Json }
import ./columns { Field }
import ./money { Mark }
import ./notes { Warnings }
import ./terms { Kind, Terms }

// What there was to choose from. Columns are named by their keys, so they may change places.
// An offer that an earlier version saved has no `warnings`, even if it `has_retail_note`.
pub data Offer { candidates: List<Text>, has_retail_note: Bool, warnings: Warnings = Warnings {} }

// `column` is none if she said that the file doesn't have the field.
pub data Choice { field: Field, column: Text?, offer: Offer }

// The latest choice is last.
pub data Corrections {
  choices: List<Choice> = [],
  decimal_mark: Mark? = none,
  terms: Map<Kind, Terms> = Map(),
}

pub type Memory {
  pub readonly suppliers: Map<Text, Corrections> = Map(),
  pub readonly names: Set<Text> = Set(),  // These are the names that she has given.
}
  // **Nothing else gives or drops a name.**
  claim every method except [add_name, forget] { identical(@names, old @names) }

pub Memory is Json { is_saved = true }

pub type Recall = never_asked | chosen(Size?) | outdated

pub fn Memory.empty() -> Memory { Memory {} }

pub fn Memory.about(self, supplier: Str) -> Corrections {
  @suppliers.get(supplier) else Corrections {}
}

pub fn Memory.add_name(edit self, name: Str) {
  // Giving a name adds just that one, and changes nobody's corrections or terms.
  claim every other: Text {
    @names.has(other) == (other == name or (old @names).has(other))
  }

  claim identical(@suppliers, old @suppliers)

  @names.add(name)
}

pub fn Memory.correct(edit self, supplier: Str, choices: [Choice], decimal_mark: Mark?) {
  // A correction never reaches another supplier.
  claim every other: Text {
    other == supplier or @suppliers.get(other) == (old @suppliers).get(other)
  }

  // The mark that she gave is remembered, and so is the last of these choices.
  claim @suppliers.get(supplier) is some(now)
    and now.decimal_mark == (decimal_mark else (old self).about(supplier).decimal_mark)
    and (choices.is_empty() or now.choices.last() == choices.last())

  // **Correcting a column changes no terms.**
  claim @about(supplier).terms == (old self).about(supplier).terms

  edit known = @suppliers.get_or_insert(supplier, Corrections {})
  for choice in choices {
    known.choices.retain(earlier => not choice.replaces(earlier))
    known.choices.push(choice)
  }

  if decimal_mark is not none { known.decimal_mark = decimal_mark }
}

pub fn Memory.set_terms(edit self, supplier: Str, kind: Kind, given: Terms) {
  // **The terms replace those for that supplier and kind of file,** and nothing else changes.
  claim @about(supplier).terms.get(kind) == given
  claim every other: Kind {
    other == kind
      or @about(supplier).terms.get(other) == (old self).about(supplier).terms.get(other)
  }

  claim @about(supplier).choices == (old self).about(supplier).choices
    and @about(supplier).decimal_mark == (old self).about(supplier).decimal_mark
  claim every other: Text {
    other == supplier or @suppliers.get(other) == (old @suppliers).get(other)
  }

  @suppliers.get_or_insert(supplier, Corrections {}).terms[kind] = given
}

// The terms for a file of this kind, whose columns have these keys. Returns none if it has to wait.
pub fn Corrections.terms_for(self, kind: Kind, keys: [Text]) -> Terms? {
  if @terms.is_empty() { return Terms {} }
  given = try @terms.get(kind)
  if given.fit(keys) { given } else { none }
}

// Returns false if nothing was remembered.
pub fn Memory.forget(edit self, supplier: Str) -> Bool {
  // It drops that supplier's name and corrections, and no other's.
  claim result == ((old @suppliers).has(supplier) or (old @names).has(supplier))
  claim not @suppliers.has(supplier)
  claim every name: Text {
    @names.has(name) == (name != supplier and (old @names).has(name))
  }

  claim every other: Text {
    other == supplier or @suppliers.get(other) == (old @suppliers).get(other)
  }

  was_named = @names.swap_remove(supplier)
  @suppliers.swap_remove(supplier) is not none or was_named
}

// A choice among other columns, or under other warnings, is kept, since a supplier may send files
// of two kinds.
fn Choice.replaces(self, earlier: Choice) -> Bool {
  if earlier.field == @field {
    @offer.includes_with_warnings(earlier.offer)
  } else {
    @column is not none and earlier.column == @column
  }
}

// Whether, for each warning, she once chose `column` as her cost in a file that had it.
pub spec fn Corrections.answers_for(
  self,
  column: Text,
  warnings: Warnings,
  is_excused: Bool,
) -> Bool {
  (every words in warnings.vat {
    any choice in @choices {
      choice.field == :cost and choice.column == column and choice.offer.warnings.vat.has(words)
    }
  })
    and (is_excused or every words in warnings.retail {
      any choice in @choices {
        choice.field == :cost
          and choice.column == column
          and choice.offer.warnings.retail.has(words)
      }
    })
}

// `keys` are all of a file's columns, and `offer` is what the buyer would be asked about it now.
// `excused` are the columns that a retail warning isn't about.
pub fn Corrections.recall(
  self,
  field: Field,
  keys: [Text],
  offer: Offer,
  excused: [Text] = [],
) -> Recall {
  // A choice is used only if she'd seen every candidate that there is now.
  claim if result is :chosen(some(at)) {
    at < keys.size and any choice in @choices {
      choice.field == field and choice.column == keys[at] and choice.offer.includes(offer)
    }
  }

  claim if result is :chosen(some(at)) {
    @answers_for(keys[at], offer.warnings, excused.has(keys[at]))
  }

  if not @choices.any(choice => choice.field == field) { return :never_asked }

  // A choice that was made from exactly this offer comes before a later one from a wider offer.
  usable = @choices.filter(each => {
    if not each.applies(field, keys, offer) { return false }
    key = each.column else return true
    @has_heeded(key, offer.warnings, excused.has(key))
  })

  choice = usable.last_where(each => offer.includes_with_warnings(each.offer))
    else usable.last()
    else return :outdated
  :chosen(if choice.column is some(key) { keys.find(key) } else { none })
}

// Whether she has chosen this column as her cost under each of the warnings that could be about it.
fn Corrections.has_heeded(self, column: Str, warnings: Warnings, is_excused: Bool) -> Bool {
  claim if result { @answers_for(column, warnings, is_excused) }

  has_heeded_vat = warnings.vat.all(words => {
    @choices.any(each => each.is_cost(column) and each.offer.warnings.vat.has(words))
  })

  has_heeded_retail = warnings.retail.all(words => {
    @choices.any(each => each.is_cost(column) and each.offer.warnings.retail.has(words))
  })

  has_heeded_vat and (has_heeded_retail or is_excused)
}

fn Choice.is_cost(self, column: Str) -> Bool { @field == :cost and @column == column }

fn Choice.applies(self, field: Field, keys: [Text], offer: Offer) -> Bool {
  has_column = if @column is some(key) { keys.has(key) } else { not field.is_required }
  @field == field and has_column and @offer.includes(offer)
}

pub fn Offer.includes(self, other: Offer) -> Bool {
  other.candidates.all(key => @candidates.has(key))
    and (@has_retail_note or not other.has_retail_note)
}

fn Offer.includes_with_warnings(self, other: Offer) -> Bool {
  @includes(other)
    and @warnings.retail.has_all(other.warnings.retail)
    and @warnings.vat.has_all(other.warnings.vat)
}

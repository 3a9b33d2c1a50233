// Works out what a column's heading says about it.
import text_search
import unicode
import ./money { Currency }

// What a column is most likely to be. One word can decide that, so it takes `rules_out_cost` to say
// that a column isn't the cost.
pub type Meaning =
  | code
  | description
  | item  // "Product" may head either a code or a description.
  | pack
  | barcode
  | currency
  | cost            // It says that the buyer pays this: "Trade price".
  | price           // It's a price, with nothing to suggest that it isn't hers: "Unit price".
  | doubtful_price  // It's a price with a qualification: "List price" or "Cost inc VAT".
  | retail
  | other  // It mentions something that's none of these: "Weight" or "Less 30%".
  | unknown

pub fn Meaning.is_a_price(self) -> Bool { self is :cost | :price | :doubtful_price | :retail }

pub fn Meaning.names_an_item(self) -> Bool { self is :code | :description | :item }

pub data Heading {
  meaning: Meaning,
  is_plain: Bool,        // Every word of it is in the vocabulary.
  hints_at_price: Bool,  // It's worded like one, even without "price": "Less 30%" or "Per kg".
  currency: Currency?,
  is_in_pence: Bool,
}

// Words are in lower case, with no accents. A word that might qualify a price, such as "list" or
// "promo", must stay out of here, since it's being unknown that makes a price doubtful.
table Kind | words: Str {
  retail   | "retail rrp srp msrp mrp rsp pmp resale consumer recommended suggested uvp vk pvp pvc verkaufspreis adviesprijs"
  cost     | "cost costs ek einkaufspreis nettopreis inkoopprijs"
  trade    | "trade wholesale net nett netto buy buying purchase dealer achat inkoop"
  price    | "price prices preis einzelpreis prix prijs precio prezzo £ € $ gbp eur usd chf"
  untaxed  | "ex exc excl excluding ht zzgl"
  tax      | "vat tax mwst tva btw"
  topic    | "weight wt kg gewicht poids volume abv margin por % brand category group commodity date notes note comments origin moq delivery deposit"
  barcode  | "barcode bar ean ean13 gtin upc"
  name     | "description desc name title bezeichnung artikelbezeichnung designation libelle omschrijving"
  code     | "code sku ref reference id plu pn artnr artikelnr artikelnummer"
  pack     | "pack packsize packing case size outer uom ve vpe gebinde inhalt colisage conditionnement verpakking"
  number   | "no nr num number #"
  currency | "currency curr wahrung devise"
  quantity | "stock qty quantity bestand"
  item     | "item product article art part artikel produit"
  filler   | "unit units each per your our new supplier the of in d de unitaire"
  month    | "jan feb mar apr may jun jul aug sep sept oct nov dec january february march april june july august september october november december"
}

// The things that a heading can plainly name, other than a cost. It has to have one of the `names`,
// and no other words but that subject's `companions`. Leaving a word out of here costs the buyer
// one question, but a wrong word may get the wrong price imported.
table Subject | names: Str                              | companions: Str {
  retail      | Kind.retail.words                       | retail_companions
  case_retail | "rrp srp msrp mrp rsp uvp pvp"          | "{retail_companions} case pack outer"
  weight      | "weight wt gewicht poids volume"        | weight_companions
  tax         | Kind.tax.words                          | "% code"
  margin      | "margin por"                            | "% net gross profit your"
  percentage  | "% abv"                                 | percentage_companions
  stock       | "{Kind.quantity.words} moq"             | "in on hand level available free min minimum order"
  charge      | "deposit delivery"                      | ""
  date        | "date"                                  | "delivery start end effective expiry"
  range       | "brand category commodity origin"       | "product item group name code id country of"
  remark      | "note notes comments"                   | ""
  name        | Kind.name.words                         | Kind.item.words
  code        | "{Kind.code.words} {Kind.number.words}" | code_companions
  barcode     | "barcode code ean ean13 gtin upc"       | "bar case pack outer item product"
  currency    | Kind.currency.words                     | "code"
}

const retail_companions = """
  price prices preis prix prijs precio prezzo £ € $ gbp eur usd chf p pence in value
  ex exc excl excluding inc incl including inkl zzgl ht ttc brutto vat tax mwst mw st tva btw
  selling sale sales shelf list new old current our your supplier manufacturer manufacturers s
  """

const weight_companions = """
  net nett netto gross brut brutto drained average total case pack outer item product
  in kg g lb lbs oz l ml cl litres m3
  """

const percentage_companions = """
  alcohol alc vol discount disc rabatt remise markup gross profit gp
  vat tax mwst mw st ust tva btw rate
  """

const code_companions = "{Kind.item.words} stock order cat catalogue supplier our your"

// What something may be given for each of, as in "Weight per case".
const per_units = "unit each item case pack outer bottle kg l litre"

pub const digits = ascii_set("0123456789")

const vocabulary: Map<Text, Kind> = build_vocabulary()

fn build_vocabulary() -> Map<Text, Kind> {
  var kinds = Map<Text, Kind>()
  for kind in Kind.all {
    for word in kind.words.words() { kinds[word] = kind }
  }

  kinds
}

pub fn read(text: Str) -> Heading {
  // A word for retail is never outweighed by the other words.
  claim if mentions_retail(text) { result.meaning is :retail | :doubtful_price }

  words = words_of(text)
  kinds = words.filter_map(word => kind_of(word))
  is_plain = kinds.size == words.size
  Heading {
    meaning: meaning_of(kinds, is_plain),
    is_plain,
    hints_at_price: kinds.has(:trade)
      or words.any(word => word is "%" | "less")
      or words.first() == "per",
    currency: words.filter_map(word => Currency.named(word)).first(),
    is_in_pence: says_pence(text, words),
  }
}

// "p" is also short for "per", and "ct" for a carton.
fn says_pence(text: Str, words: [Text]) -> Bool {
  compact = text.lower_ascii().replace(" ", "")
  words.any(word => word is "pence" | "cent" | "cents" | "gbx")
    or words.last() == "p"
    or ["(p)", "[p]", "¢"].any(unit => compact.contains(unit))
    or [" in p ", " in ct "].any(unit => " {words.join(" ")} ".contains(unit))
}

// Whether a heading, taken as a whole, plainly names something that isn't a cost.
pub fn rules_out_cost(text: Str) -> Bool { Subject.all.any(subject => subject.is_named_by(text)) }

// Whether a heading is for something that's never a count or a price.
pub fn is_for_text(text: Str) -> Bool {
  read(text).meaning is :description | :barcode | :currency or Subject.remark.is_named_by(text)
}

// What follows "per" or a slash is never the subject: "Price per retail unit" is a cost.
fn Subject.is_named_by(self, text: Str) -> Bool {
  words = words_of(text.replace("/", " per "))
  per = words.find_where(word => word == "per") else words.size
  words[..per].any(word => @is_name(word))
    and words[..per].all(word => @is_name(word) or @is_companion(word))
    and words[per..].all(word => word == "per" or @is_name(word) or per_units.words().has(word))
}

fn Subject.is_name(self, word: Str) -> Bool { @names.words().has(word) }

fn Subject.is_companion(self, word: Str) -> Bool {
  @companions.words().has(word) or word is "unit" | "each" or is_month(word) or is_year(word)
}

pub fn mentions_retail(text: Str) -> Bool { words_of(text).any(word => kind_of(word) == :retail) }

// Whether a note or a file's name speaks of retail prices, even as "RRPs" or "RRP2027". This can
// allow more than a heading does, since it only ever raises a question.
pub fn speaks_of_retail(note: Str) -> Bool {
  words_of(note).any(word => {
    letters = word.trim_chars(digits)
    ["", "s", "e", "price", "prices", "pricelist"].any(ending => {
      letters.strip_suffix(ending) is some(stem) and kind_of(stem) == :retail
    })
  })
}

pub fn is_month(word: Str) -> Bool { kind_of(word) == :month }

pub fn is_year(word: Str) -> Bool { word.to_u64() is some(year) and 2000 <= year <= 2099 }

pub fn is_ordinal_ending(word: Str) -> Bool { word is "st" | "nd" | "rd" | "th" }

fn kind_of(word: Str) -> Kind? {
  if is_year(word) { :filler } else { vocabulary.get(word) }
}

// The first rule that fits wins, so that "Pack price" is a price and "VAT code" isn't an item code.
fn meaning_of(kinds: [Kind], is_plain: Bool) -> Meaning {
  says_cost = kinds.has(:cost) or kinds.has(:trade)
  if kinds.has(:retail) {
    return if says_cost { :doubtful_price } else { :retail }
  }

  if kinds.has(:price) or kinds.has(:cost) or kinds.has(:untaxed) {
    may_be_taxed = kinds.has(:tax) and not kinds.has(:untaxed)
    is_qualified = not is_plain or may_be_taxed or kinds.has(:topic)
    return if is_qualified { :doubtful_price } else if says_cost { :cost } else { :price }
  }

  if kinds.has(:topic) { return :other }
  if kinds.has(:tax) {
    return if is_plain and not says_cost { :other } else { :unknown }
  }

  if kinds.has(:barcode) { return :barcode }
  if kinds.has(:currency) { return :currency }
  if kinds.has(:name) { return :description }
  if kinds.has(:code) { return :code }
  if kinds.has(:pack) { return :pack }
  if kinds.has(:number) { return :code }
  if says_cost {
    return if is_plain { :cost } else { :doubtful_price }
  }

  if kinds.has(:quantity) { return :other }
  if kinds.has(:item) and is_plain { :item } else { :unknown }
}

// "UnitPrice(£)" is unit, price and £, and "R.R.P." is rrp.
pub fn words_of(text: Str) -> List<Text> {
  var spaced = "", previous = ' '
  for char in text.chars {
    if char is '£' | '€' | '$' | '%' | '#' {
      spaced.add(" {char} ")
    } else if unicode.is_letter(char) or char.is_digit() {
      if unicode.is_upper(char) and unicode.is_lower(previous) { spaced.push(' ') }
      spaced.push_char(char)
    } else {
      spaced.push(' ')
    }

    previous = char
  }

  var words = List<Text>(), follows_initial = false
  for word in text_search.fold(spaced).words() {
    is_initial = word.size == 1 and word[0].is_letter()
    if is_initial and follows_initial { words[words.size - 1].add(word) } else { words.push(word) }
    follows_initial = is_initial
  }

  words
}

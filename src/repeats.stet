// Keeps an item from being in the price list twice, whether from one file or from several.
import ./intake { Entry }
import ./items { Fate, Item }
import ./money { Amount }

data Key { supplier: Text, code: Text, pack: Text }

// Where an item was first seen, and at what cost.
data Sighting { at: Size, cost: Amount, currency: Text, is_disputed: Bool = false }

// Whether both rows came through, with the same supplier, code and pack size.
spec fn is_same_item(a: Entry, b: Entry) -> Bool {
  a.fate is :imported(one)
    and b.fate is :imported(other)
    and a.supplier == b.supplier
    and one.code == other.code
    and one.pack == other.pack
}

spec fn is_same_cost(a: Entry, b: Entry) -> Bool {
  a.fate is :imported(one)
    and b.fate is :imported(other)
    and one.cost == other.cost
    and one.currency == other.currency
}

spec fn has_two_costs(entry: Entry, entries: [Entry]) -> Bool {
  any other in entries {
    is_same_item(entry, other) and not is_same_cost(entry, other)
  }
}

pub spec fn has_no_item_twice(entries: [Entry]) -> Bool {
  every later in 0..entries.size {
    every earlier in 0..later { not is_same_item(entries[earlier], entries[later]) }
  }
}

// The first of an item's rows stands if they agree on its cost. If they don't, none does.
pub fn set_aside_repeats(take entries: List<Entry>) -> List<Entry> {
  // All that can happen to a row is that it's set aside.
  claim result.size == (old entries).size
  claim every at in 0..result.size {
    result[at] == Entry { ..(old entries)[at], fate: result[at].fate }
      and (result[at].fate == (old entries)[at].fate or result[at].fate is :set_aside(_))
  }

  // **No item is in the list twice,** so none has two costs there.
  claim has_no_item_twice(result)

  // **An item whose rows agree isn't lost:** it's in the list, at that cost.
  claim every entry in old entries {
    if entry.fate is :imported(_) and not has_two_costs(entry, old entries) {
      any kept in result { is_same_item(entry, kept) and is_same_cost(entry, kept) }
    }
  }

  // **A row is set aside here just if its item has two costs, or has been seen already.**
  claim every at in 0..result.size { result[at].fate == fate_among(old entries, at) }

  sightings = first_sightings(entries)
  for at, edit entry in entries {
    invariant every i in 0..entries.size {
      entries[i]
        == if i < at {
          Entry { ..(old entries)[i], fate: fate_among(old entries, i) }
        } else {
          (old entries)[i]
        }
    }

    :imported(item) = entry.fate else continue
    first = sightings.get(key_of(entry, item)) else panic("every imported item was sighted")
    if first.is_disputed {
      entry.fate = :set_aside(:two_costs)
    } else if first.at != at {
      entry.fate = :set_aside(:repeat)
    }
  }

  entries
}

spec fn fate_among(entries: [Entry], at: Int) -> Fate {
  require 0 <= at < entries.size

  entry = entries[at]
  if has_two_costs(entry, entries) { return :set_aside(:two_costs) }
  if any earlier in 0..at { is_same_item(entries[earlier], entry) } { return :set_aside(:repeat) }
  entry.fate
}

spec fn has_key(entry: Entry, key: Key) -> Bool {
  entry.fate is :imported(item)
    and key.supplier == entry.supplier
    and key.code == item.code
    and key.pack == item.pack
}

// Whether `sighting` sums up the first `count` entries, for the item with this key.
spec fn sums_up(sighting: Sighting, key: Key, entries: [Entry], count: Int) -> Bool {
  sighting.at < count <= entries.size
    and has_key(entries[sighting.at], key)
    and entries[sighting.at].fate is :imported(item)
    and (item.cost, item.currency) == (sighting.cost, sighting.currency)
    and (every at in 0..sighting.at { not has_key(entries[at], key) })
    and sighting.is_disputed == any at in 0..count {
      has_key(entries[at], key) and not is_same_cost(entries[at], entries[sighting.at])
    }
}

fn first_sightings(entries: [Entry]) -> Map<Key, Sighting> {
  claim every key, sighting in result { sums_up(sighting, key, entries, entries.size) }

  var sightings = Map<Key, Sighting>()
  for at, entry in entries {
    invariant every key, sighting in sightings { sums_up(sighting, key, entries, at) }
    invariant every i in 0..at {
      if entries[i].fate is :imported(item) { sightings.has(key_of(entries[i], item)) }
    }

    :imported(item) = entry.fate else continue
    sighting = Sighting { at, cost: item.cost, currency: item.currency }
    edit first = sightings.get_or_insert(key_of(entry, item), sighting)
    if first.cost != item.cost or first.currency != item.currency { first.is_disputed = true }
  }

  sightings
}

fn key_of(entry: Entry, item: Item) -> Key {
  Key { supplier: entry.supplier, code: item.code, pack: item.pack }
}

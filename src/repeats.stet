// Keeps an item from being in the price list twice, whether from one file or from several.
import ./intake { Entry }
import ./items { Item }
import ./money { Amount }

data Key { supplier: Text, code: Text, pack: Text }

// Where an item was first seen, and at what cost.
data Sighting { at: Size, cost: Amount, currency: Text, is_disputed: Bool = false }

// The first of an item's rows stands if they agree on its cost. If they don't, none does.
pub fn set_aside_repeats(take entries: List<Entry>) -> List<Entry> {
  // All that can happen to a row is that it's set aside.
  claim result.size == (old entries).size
  claim every at in 0..result.size {
    result[at] == Entry { ..(old entries)[at], fate: result[at].fate }
      and (result[at].fate == (old entries)[at].fate or result[at].fate is :set_aside(_))
  }

  sightings = first_sightings(entries)
  for at, edit entry in entries {
    :imported(item) = entry.fate else continue
    first = sightings.get(key_of(entry, item)) else panic("every imported item was sighted")
    if first.is_disputed {
      entry.fate = :set_aside(:two_costs)
    } else if first.at != at {
      entry.fate = :set_aside(:repeat)
    }
  }

  entries
}

fn first_sightings(entries: [Entry]) -> Map<Key, Sighting> {
  var sightings = Map<Key, Sighting>()
  for at, entry in entries {
    :imported(item) = entry.fate else continue
    sighting = Sighting { at, cost: item.cost, currency: item.currency }
    edit first = sightings.get_or_insert(key_of(entry, item), sighting)
    if first.cost != item.cost or first.currency != item.currency { first.is_disputed = true }
  }

  sightings
}

fn key_of(entry: Entry, item: Item) -> Key {
  Key { supplier: entry.supplier, code: item.code, pack: item.pack }
}

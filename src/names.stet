// A list of names that can be spoken, such as an editor's open files.
part proofs/names

import ./protocol { Error, NameSource }
import ./speech

data Entry { keys: List<Text>, value: Text }
Entry is Ordered

// The entries are sorted and distinct, so those that begin with the same words are together.
pub type Names { entries: List<Entry> }
  claim is_ascending(@entries)

spec fn is_ascending(entries: [Entry]) -> Bool {
  every j in 0..entries.size {
    every i in 0..j { entries[i] < entries[j] }
  }
}

// Saying words with exactly these keys can mean this value.
pub spec fn Names.has(self, keys: [Text], value: Str) -> Bool {
  any entry in @entries { entry.keys == keys and entry.value == value }
}

pub fn Names.new(sources: [NameSource]) -> Names fails Error {
  // The list has the names that it was given, and no others.
  claim if succeeds {
    every source in sources {
      any entry in result.entries {
        entry.keys == speech.keys_in(source.say) and entry.value == (source.value else source.say)
      }
    }
  }

  claim if succeeds {
    every entry in result.entries {
      any source in sources {
        entry.keys == speech.keys_in(source.say) and entry.value == (source.value else source.say)
      }
    }
  }

  var entries = List<Entry>()
  for index, source in sources {
    invariant entries.size == index
    invariant every i, entry in entries {
      entry.keys == speech.keys_in(sources[i].say)
        and entry.value == (sources[i].value else sources[i].say)
    }

    // A name such as ".." is kept, though it has no words and so is never found.
    keys = speech.keys_in(source.say)
    if keys.is_empty() and speech.written_words(source.say).is_empty() {
      fail Error { code: :bad_grammar, message: "names[{index}] has no words to say" }
    }

    entries.push(Entry { keys, value: source.value else source.say })
  }

  Names { entries: sorted_and_distinct(entries) }
}

fn sorted_and_distinct(take entries: List<Entry>) -> List<Entry> {
  claim is_ascending(result)
  claim every entry: Entry { result.has(entry) == (old entries).has(entry) }

  entries.sort()
  prove every i in 1..entries.size { not (entries[i] < entries[i - 1]) }
  entries.dedup()
  prove every i in 1..entries.size { entries[i - 1] < entries[i] }
  entries
}

pub fn Names.size(self) -> Size { @entries.size }

// A name's value, and the position after its last word.
pub data Name { value: Str, end: Size }

// `words_read` is how far the search went, as a measure of its work.
pub data Search { found: List<Name>, words_read: Size }

pub spec fn Names.has_at(self, keys: [Text], start: Size, name: Name) -> Bool {
  start < name.end <= keys.size and @has(keys[start..name.end], name.value)
}

// The name was found, or else two others were that sound the same.
pub spec fn accounts_for(found: [Name], name: Name) -> Bool {
  found.has(name) or any first in found {
    any second in found {
      first.end == name.end and second.end == name.end and first.value != second.value
    }
  }
}

// Finds the names that begin at `start`. Of those that sound the same it gives two at most, which
// is enough to show that they're ambiguous.
pub fn Names.search(self, keys: [Text], start: Size) -> Search {
  from self
  claim every name in result.found { @has_at(keys, start, name) }
  claim every name: Name {
    if @has_at(keys, start, name) { accounts_for(result.found, name) }
  }

  var search = Search { found: [], words_read: 0 }, remaining = @entries[..]
  for depth, key in keys[start..] {
    invariant every entry: Entry {
      remaining.has(entry)
        == (@entries.has(entry) and keys[start..start + depth].is_prefix_of(entry.keys))
    }

    remaining = continuing_with(remaining, depth, key)
    search.words_read += 1
    if remaining.is_empty() { break }

    end = start + depth + 1
    proof whole_names_come_first(remaining, keys[start..end])
    for entry in remaining.first_items(2) {
      if entry.keys.size == depth + 1 { search.found.push(Name { value: entry.value, end }) }
    }

    prove every name: Name {
      if name.end == end and @has_at(keys, start, name) { accounts_for(search.found, name) }
    }
  }

  search
}

// Narrows entries that share their first `depth` words to those that have this word next.
fn continuing_with(entries: [Entry], depth: Size, key: Text) -> [Entry] {
  from entries
  proved require is_ascending(entries)
  proved require every a in entries { depth <= a.keys.size }
  proved require every a in entries {
    every b in entries { a.keys[..depth] == b.keys[..depth] }
  }

  claim is_ascending(result)
  claim every entry: Entry {
    result.has(entry) == (entries.has(entry) and entry.keys.get(depth) == key)
  }

  prove every j in 0..entries.size {
    every i in 0..j { is_in_order_at(entries[i], entries[j], depth) }
  }

  // An entry that has already ended sorts ahead of those that go on.
  first = entries.partition_point(entry => entry.keys.size == depth or entry.keys[depth] < key)
  rest = entries[first..]
  rest[..rest.partition_point(entry => entry.keys[depth] == key)]
}

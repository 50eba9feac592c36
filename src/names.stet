// A list of names that can be spoken, such as an editor's open files.
import ./protocol { Error, NameSource }
import ./speech

data Entry { spoken: List<Text>, value: Text }
Entry is Ordered

// The entries are sorted and distinct, so those that begin with the same words are together.
pub type Names { entries: List<Entry> }

pub fn Names.new(sources: [NameSource]) -> Names fails Error {
  var entries = List<Entry>()
  for index, source in sources {
    spoken = speech.words(source.say)
    if spoken.is_empty() {
      fail Error { code: :bad_grammar, message: "names[{index}] has no words to say" }
    }

    entries.push(Entry { spoken, value: source.value else source.say })
  }

  entries.sort()
  entries.dedup()
  Names { entries }
}

pub fn Names.size(self) -> Size { @entries.size }

// A name's value, and the position after its last word.
pub data Name { value: Str, end: Size }

// `words_read` is how far the search went, as a measure of its work.
pub data Search { found: List<Name>, words_read: Size }

// Finds the names that begin at `start`. Of those that sound the same it gives two at most, which
// is enough to show that they're ambiguous.
pub fn Names.search(self, spoken: [Text], start: Size) -> Search {
  from self

  var search = Search { found: [], words_read: 0 }, remaining = @entries[..]
  for depth, word in spoken[start..] {
    // An entry that has already ended sorts ahead of those that go on.
    first =
      remaining.partition_point(entry => entry.spoken.size == depth or entry.spoken[depth] < word)
    remaining = remaining[first..]
    remaining = remaining[..remaining.partition_point(entry => entry.spoken[depth] == word)]
    search.words_read += 1
    if remaining.is_empty() { break }

    for entry in remaining.first_items(2) {
      if entry.spoken.size == depth + 1 {
        search.found.push(Name { value: entry.value, end: start + depth + 1 })
      }
    }
  }

  search
}

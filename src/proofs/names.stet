// What the order of a list's entries says about those that begin with the same words.
part of names

spec fn is_in_order_at(a: Entry, b: Entry, depth: Size) -> Bool {
  a.spoken.size <= depth or (b.spoken.size > depth and a.spoken[depth] <= b.spoken[depth])
}

// If an entry ends with these words, so do all those ahead of it, with other values.
proof fn whole_names_come_first(entries: [Entry], words: [Text]) {
  require is_ascending(entries), every entry in entries { words.is_prefix_of(entry.spoken) }
  claim every j in 0..entries.size {
    every i in 0..j {
      if entries[j].spoken == words {
        entries[i].spoken == words and entries[i].value != entries[j].value
      }
    }
  }
}

// What the order of a list's entries says about those that begin with the same words.
part of names

spec fn is_in_order_at(a: Entry, b: Entry, depth: Size) -> Bool {
  a.keys.size <= depth or (b.keys.size > depth and a.keys[depth] <= b.keys[depth])
}

// If an entry ends with these words, so do all those ahead of it, with other values.
proof fn whole_names_come_first(entries: [Entry], keys: [Text]) {
  require is_ascending(entries), every entry in entries { keys.is_prefix_of(entry.keys) }
  claim every j in 0..entries.size {
    every i in 0..j {
      if entries[j].keys == keys {
        entries[i].keys == keys and entries[i].value != entries[j].value
      }
    }
  }
}

fn found(sources: [NameSource], text: Str) -> List<Text> {
  Names(sources)
    .search(speech.keys_in("open {text}"), 1).found
    .map(name => "{name.value} to {name.end}")
}

const files: List<NameSource> = [
  NameSource { say: "main test", value: "main.tests" },
  NameSource { say: "README" },
  NameSource { say: "main", value: "main.stet" },
  NameSource { say: "README" },
  NameSource { say: "notes", value: "b/notes" },
  NameSource { say: "Notes", value: "a/notes" },
  NameSource { say: "notes", value: "c/notes" },
]

expect found(files, "readme") == ["README to 2"]
expect found(files, "main test save") == ["main.stet to 2", "main.tests to 3"]
expect found(files, "main save") == ["main.stet to 2"]
expect found(files, "notes") == ["a/notes to 2", "b/notes to 2"]
expect found(files, "test").is_empty()
expect found(files, "").is_empty()
expect found([], "main").is_empty()
expect found([NameSource { say: ".." }, NameSource { say: "; a ;" }], ".. a") == ["; a ; to 2"]
expect Names([NameSource { say: " " }]) fails Error { code: :bad_grammar, .. }

test "observers' grammars get an eighth, or a quarter less 64 MiB if that's more" {
  (limit, ceiling) = each((256, 32), (512, 64), (1024, 192))
  expect grammar_ceiling(:observer(1), limit << 20) == ceiling << 20
}

expect grammar_ceiling(:tool("editor"), 1_000_000_000) == 700_000_000
expect Threshold.short.bytes(1_000_000_000) == 750_000_000
expect Threshold.utterances.bytes(1_000_000_000) == 800_000_000

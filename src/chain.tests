fn background(start: Size, end: Size) -> Phrase { Phrase { start, end, is_focused: false } }

fn focused(start: Size, end: Size) -> Phrase { Phrase { start, end, is_focused: true } }

test "a long first phrase is passed over if it strands the words after it" {
  expect choose([background(1, 3), background(0, 2), background(0, 1)], 3) == :chosen([2, 0])
}

test "a gap or an overlap leaves the utterance unmatched" {
  expect choose([focused(0, 1), focused(2, 3)], 3) == :unmatched(1)
  expect choose([focused(0, 2), focused(1, 3)], 3) == :unmatched(2)
  expect choose([], 1) == :unmatched(0)
}

test "the focused tool wins by words, and not by phrases" {
  phrases = [focused(0, 1), focused(1, 2), background(2, 4), focused(0, 3), background(3, 4)]
  expect choose(phrases, 4) == :chosen([3, 4])
}

test "an early tie still counts at the end" {
  expect choose([background(0, 1), background(0, 1), focused(1, 2)], 2) == :tied([0, 2], [1, 2])
}

test "a tie between losers or at a dead end doesn't count" {
  expect choose([background(0, 1), background(0, 1), focused(0, 1)], 1) == :chosen([2])
  expect choose([focused(0, 1), focused(0, 1), background(0, 2)], 2) == :chosen([2])
}

test "two ways to split the focused tool's words are a tie" {
  expect choose([focused(0, 2), focused(0, 1), focused(1, 2)], 2) == :tied([0], [1, 2])
}

// Compares the running broker with the plain model in desk_model.tests.
import random { Rng }
import server/scenarios { close, wait }
import ../protocol { Focus, RuleSource, SetRules }
import ./clients { ask, file_list, join, receive, received, say, summary, with_broker }
import ./desk_model { Desk, Seat, Verb }

with scenarios

// Has one client do something at random, to both the broker and the model.
fn take_turn(edit model: Desk, edit rng: Rng) {
  seat = Seat.all[rng.below(Seat.all.size)]
  if not model.is_connected(seat) {
    join(if seat.is_tool { "tool" } else { "observer" }, seat.name)
    model.join(seat)
    return
  }

  target = Seat.all[rng.below(Seat.all.size)]
  arrived = match rng.below(12) {
    0 => {
      close(seat.name)
      wait(1s)
      model.leave(seat)
      return
    }
    1..=4 => {
      verbs = Verb.all.filter(_ => rng.below(3) > 0)
      rules = Map.of_pairs(verbs.map(verb => (verb, rng.below(4) == 0)))
      model.subscribe(seat, rules)
      sources = rules.map((verb, needs_focus) => RuleSource {
        name: verb.name,
        pattern: verb.pattern,
        needs_focus,
      })

      ask(seat.name, :subscribe(SetRules { rules: sources }))
    }
    5 | 6 => {
      lists_main = rng.below(3) > 0
      model.set_list(seat, lists_main)
      ask(seat.name, if lists_main { file_list(["main"]) } else { file_list([]) })
    }
    7 | 8 => {
      model.focus_on(seat, target)
      ask(seat.name, :focus(Focus { tool: target.name }))
    }
    9 => {
      model.blur(seat, target)
      ask(seat.name, :blur(Focus { tool: target.name }))
    }
    else => receive(seat.name)
  }

  expect summary(arrived) == model.take_unread(seat)
}

test "each client gets just what a plain model says, as all of them come, change and go" {
  (seed, mark) = each((1, ""), (2, ""), (3, ""), (4, "?!"), (5, " ,"))
  var rng = random.new(seed), model = Desk(), verdicts = Map<Text, Int>()
  with_broker(() => {
    join("recognizer", "mic")
    for _ in 0..500 {
      take_turn(edit model, edit rng)
      verbs = List.filled_by(1 + rng.below(3), _ => Verb.all[rng.below(Verb.all.size)])
      verdict = model.say(verbs)
      expect say(verbs.map(verb => verb.words.replace(" ", "{mark} ") + mark).join(" "))
        == [verdict]
      verdicts.increment(if verdict.starts_with("accepted") { "accepted" } else { verdict })
    }

    for seat in Seat.all {
      if model.is_connected(seat) { expect received(seat.name) == model.take_unread(seat) }
    }
  })

  for kind in ["accepted", "rejected ambiguous", "rejected unmatched"] {
    expect verdicts[kind] > 20
  }
}

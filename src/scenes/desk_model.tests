// A plain model of who is sent what, which random_clients.tests compares with the running broker.
// Its phrases have no word in common, so each can be decided by itself.
pub table Seat | is_tool: Bool {
  editor       | true
  shell        | true
  browser      | true
  log          | false
  display      | false
}

pub table Verb | pattern: Str         | words: Str {
  save         | "save"               | "save"
  run          | "run [the] tests"    | "run tests"
  open         | "open <file:@files>" | "open main"
}

// `rules` says whether each needs the focus.
data Member { rules: Map<Verb, Bool> = Map(), lists_main: Bool = false, unread: List<Text> = [] }

fn Member.knows(self, verb: Verb) -> Bool { @rules.has(verb) and (verb != :open or @lists_main) }

pub type Desk { members: Map<Seat, Member>, focus: Seat? }

pub fn Desk.new() -> Desk { Desk { members: Map(), focus: none } }

pub fn Desk.is_connected(self, seat: Seat) -> Bool { @members.has(seat) }

pub fn Desk.join(edit self, seat: Seat) { @members[seat] = Member {} }

pub fn Desk.leave(edit self, seat: Seat) { @members.swap_remove(seat) }

pub fn Desk.take_unread(edit self, seat: Seat) -> List<Text> {
  replace(edit @members[seat].unread, [])
}

pub fn Desk.subscribe(edit self, seat: Seat, take rules: Map<Verb, Bool>) {
  @members[seat].rules = rules
  @members[seat].unread.push("ok")
}

pub fn Desk.set_list(edit self, seat: Seat, lists_main: Bool) {
  @members[seat].lists_main = lists_main
  @members[seat].unread.push("ok")
}

pub fn Desk.focus_on(edit self, asker: Seat, target: Seat?) {
  if asker.is_tool { @focus = target }
  @members[asker].unread.push(if asker.is_tool { "ok" } else { "error not_allowed" })
}

pub fn Desk.blur(edit self, asker: Seat, target: Seat) {
  @focus_on(asker, if @focus == target { none } else { @focus })
}

// The tools that have the best claim to a phrase.
fn Desk.takers(self, verb: Verb) -> List<Seat> {
  if @focus is some(seat)
      and seat.is_tool
      and @members.get(seat) is some(tool)
      and tool.knows(verb) {
    return [seat]
  }

  @members.keys()
    .filter(seat => seat.is_tool and @members[seat].knows(verb) and not @members[seat].rules[verb])
}

data Order { place: Int, tool: Seat, verb: Verb }

fn summary(kind: Str, orders: [Order]) -> Text {
  kind + orders.map(order => " {order.place}:{order.tool.name}.{order.verb.name}").join("")
}

// Returns the recognizer's reply.
pub fn Desk.say(edit self, verbs: [Verb]) -> Text {
  if verbs.any(verb => @takers(verb).is_empty()) { return @reject("unmatched") }
  if verbs.any(verb => @takers(verb).size > 1) { return @reject("ambiguous") }

  orders = List.filled_by(verbs.size, place => Order {
    place,
    tool: @takers(verbs[place])[0],
    verb: verbs[place],
  })

  for seat, edit member in @members {
    own = orders.filter(order => order.tool == seat)
    copies = orders.filter(order => order.tool != seat and member.knows(order.verb))
    if not own.is_empty() { member.unread.push(summary("act", own)) }
    if not copies.is_empty() { member.unread.push(summary("heard", copies)) }
  }

  @tell_displays(summary("heard", orders))
  summary("accepted", orders)
}

fn Desk.reject(edit self, reason: Str) -> Text {
  @tell_displays("rejected {reason}")
  "rejected {reason}"
}

fn Desk.tell_displays(edit self, message: Str) {
  for seat, edit member in @members {
    if not seat.is_tool and member.rules.is_empty() { member.unread.push(message) }
  }
}

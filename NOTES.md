# Notes

## Rules that must always hold
1. The commands from an utterance use all of my words, once each and in order, and `words` never respells
   them. Outside a text slot, they leave out the *marks* (`.` `,` `;` `:` `?` `!`) that end a word or stand alone.
2. Each command is given to exactly one tool to act on, once. If any part of what I said is unmatched or
   ambiguous, no tool acts on any of it.
3. The focused tool is preferred, but never wins just part of a command that another reading gives to another
   tool. Beyond that and rule 7, the broker never guesses. It acts on the one best reading whenever there is
   one, and tells me when there are two, or when the best would take such a part.
4. A tool that only observes never affects which parse wins, whatever text slots it has, and is never told
   to act.
5. A text slot gets every word from its start up to "unquote" or the utterance's end, in order and as
   written, with all of their marks. None of those words is also carried out as another command.
6. An utterance is decided under the focus, rules and lists that held when it reached the broker, whatever
   observers or its own commands do. Requests, hellos and leavings take effect in the order that they arrived,
   with the two exceptions that README.md gives.
7. Of the ways that one tool can match the very same words, by rules that could act, only those with the
   fewest words in text slots count. That never compares two tools, or phrases that begin or end apart.
8. A line that's refused gets one error, and changes nothing. One that isn't a request gets `bad_request`,
   except that a line over 1 MiB, or one that there's no memory to keep, gets `over_limit`, whatever it said.
   After the hello, no line within 1 MiB costs a client its connection by being refused. In 512 MB or more,
   none costs a connection or an accepted command in any other way.
9. Marks at the ends of my words matter no more than capitals do to which tools act, by which rules, and
   who gets a copy.

## Other rules that a user would notice

### Clients
- A client has one role, and a second hello gets `not_allowed`. Two connected tools can't share a name, and
  other clients' names aren't used.
- The focus is a name. It can name a tool that isn't connected, and it outlasts a tool's restart. Nothing
  else is kept or sent again for a tool that has left.
- A tool that's behind still competes for phrases. Its copies count toward its 256 KiB.
- No command from an old grammar or list arrives after the `ok` for the new one.
- A flooding client's requests each go to the back of the line, until the broker has caught up with it. A client
  whose socket is full isn't read from, and its requests are put off once 64 KiB of replies are waiting.
- A client that's cut off, or that closes its sending side, is first answered, and sent all that was queued
  for it. The requests that were read from it are carried out even if its connection then breaks.
- A client may be silent forever after its hello, but only for 60 s before it or in the middle of a line.
- At shutdown the broker starts no more requests, even those that are waiting. It waits a little over 3 s for
  each client to read what was accepted.
- The broker won't start if `TOKENS` is set but empty.

### Words
- Words are split at whitespace. Outside a text slot, "unquote" is an ordinary word.
- A text slot starts just after the word before it. Its "unquote" may be in any case, and may end in marks,
  which are dropped.
- No mark shows where a command or a number ends. A lone mark isn't counted in `understood`, or when readings
  are ranked.
- Rule 7 doesn't count a slot's lone marks or its "unquote", but a slot with only marks counts as half a word.
- An utterance of nothing but marks takes a number, and a blank one is a `bad_request`. A name of nothing but
  marks can't be spoken, but counts toward the 50,000, and a blank one is refused.
- A number can be counted in hundreds up to 9,999, by itself or after "million", as in "one million twelve
  hundred". "And" may follow "hundred", "thousand" or "million". "42 hundred" isn't a number.

### Grammars and copies
- A list that was never set is empty, and `subscribe` keeps the lists.
- Two rules that match the same words, or two values that are spoken alike, are ambiguous. Two ways to
  match one rule aren't, if they fill its slots alike. A dictated string is like a name's equal value.
- A pattern gets `bad_grammar` if it can match no words at all, can begin with a text slot, can fill a slot
  twice, has a word of nothing but marks, nests brackets over 31 deep, or has a slot's name over 64 bytes. A
  bracket ends a word, so `save [file].` is refused. A client's rules need different names.
- A copy has the winner's tool, rule and slots, and `needs_focus` doesn't stop one. Its words are matched by
  themselves, so the receiver's text slot may run to their end.
- The lone marks that end an utterance count for a copy only if they equal one of the last command's slot
  values, however that slot was filled. So `save <t:text>` gets no copy of a plain "Save .".

### Errors
- A line with an unknown type or field isn't a request, whatever its fields' sizes. A first hello with a name
  of the wrong size gets `bad_request` too, and its line can have at most 4,096 bytes.
- A field of the wrong size is reported by name, ahead of the sender's role or a shortage of memory. Of
  several, only one is reported. A pattern's size is checked later, with its grammar.
- A `subscribe` or `list` is refused for memory by an estimate of its size, beside the one that it replaces, so
  it may be one that would just have fitted. An empty one never is.

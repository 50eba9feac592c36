# Notes

## Rules that must always hold
1. The commands from an utterance use all of my words, once each and in order. Outside a text slot, they
   leave out the *marks* (`.` `,` `;` `:` `?` `!`) that end a word or stand alone.
2. If any part of what I said is unmatched or ambiguous, no tool acts on any of it.
3. The focused tool is preferred, and beyond that and rule 10 the broker never guesses. It acts on the one
   best reading whenever there is one, and tells me when there are two, or when the best would break rule 7.
4. A tool that only observes never affects which parse wins, whatever text slots it has, and is never told
   to act.
5. Each command is given to exactly one tool to act on, once.
6. An utterance is decided under the focus, rules and lists that held when it reached the broker, whatever
   observers do. Requests, hellos and leavings take effect in the order that they arrived, within the two
   limits that README.md gives.
7. The focused tool never wins just part of a command that another reading gives to another tool.
8. A line that's refused gets one error, and changes nothing. One that isn't a request gets `bad_request`,
   except that a line that there's no memory to keep gets `over_limit`, whatever it said. After the hello,
   it costs no client its connection, unless it's over 1 MiB.
9. A text slot gets every word from its start up to "unquote" or the utterance's end, in order and as
   written, with all of their marks. None of those words is also carried out as another command.
10. Of the ways that one tool can match the very same words, by rules that could act, only those with the
    fewest words in text slots count. That never compares two tools, or phrases that begin or end apart.
11. Marks at the ends of my words matter no more than capitals do to which tools act, by which rules, and
    who gets a copy.
12. `words` never respells what I said.
13. In 512 MB or more, no line within 1 MiB after its hello costs a client its connection, or an accepted
    command.

## Other rules that a user would notice
- A tool without the focus may act, unless its rule says `needs_focus`.
- A client is interested in a command if its own grammar matches those words. One tool acts, and the other
  interested clients get a copy that's marked as one. The words are matched by themselves, so a client's
  text slot may run to their end.
- Each tool gets its own commands in order, with their places in the utterance. The broker doesn't wait for
  one tool before it tells the next, and notices a hung tool only once it's behind, as README.md defines.
- Costly observers may delay a command, within the limit that README.md gives.
- A command that moves the focus doesn't affect the words after it in the same utterance.
- Only the focused tool's words rank readings: not the longest phrase, and not who subscribed first.
- The focus is a name. It can name a tool that isn't connected, and it outlasts a tool's restart.
- A tool's rules and lists go when it disconnects. Nothing is kept or sent again for it.
- Two connected tools can't share a name. The names of observers and recognizers aren't used.
- A client has one role. A program that both speaks and acts opens two connections.
- Words are split at whitespace. Only the six ASCII characters are marks, so "save…" and "twenty-one" match
  only themselves.
- A lone mark doesn't stop a match, or end a command or a number. It isn't in `words`, and isn't counted in
  `understood` or when readings are ranked. It does count toward an utterance's 100 words.
- An utterance of nothing but marks is `unmatched`, so it takes a number. A blank one is a `bad_request`.
- A text slot starts just after the word before it, and lone marks are enough to fill it. The marks on the
  end of its "unquote" are dropped.
- When rule 10 counts a slot's words, it leaves out lone marks and the closing "unquote". A slot with only
  marks counts as half a word, so with `commit [<message:text>]`, "Commit ." has no message.
- For a copy, the lone marks after a command's last word are its own only if they fill one of its slots by
  themselves. So `save <t:text>` gets no copy of a plain "Save .".
- A name of nothing but marks can't be spoken, but counts toward the 50,000. A blank one is refused.
- A number can be counted in hundreds up to 9,999, as in "twelve hundred", and "and" may follow "hundred",
  "thousand" or "million". Digits don't mix with words, so "42 hundred" isn't a number.
- A list that was never set is empty, and `subscribe` keeps the lists.
- Two rules that match the same words, or two values that are spoken alike, are ambiguous. Two ways to
  match one rule aren't, if they fill its slots alike. A dictated string is like a name's equal value.
- A pattern is refused if it can match no words at all, can begin with a text slot, can fill a slot twice,
  has a word of nothing but marks, or nests brackets over 31 deep. A bracket ends a word, so `save [file].`
  is refused. A client's rules need different names.
- A copy has the winner's tool, rule and slots, not the receiver's. `needs_focus` doesn't stop a copy.
- No command from an old grammar or list arrives after the `ok` for the new one.
- A tool that's behind still competes for phrases, so its commands never go to another tool instead.
- A line that isn't a request, such as one with an unknown type or field, gets `bad_request` whatever its
  fields' sizes. So does a first hello with a name of the wrong size. A second hello gets `not_allowed`.
- A field of the wrong size is reported ahead of the sender's role or a shortage of memory, unless there's no
  room to keep the line. Of several, only one is reported. A pattern's size is checked later, with its grammar.
- A `subscribe` or `list` is refused for memory by an estimate of its size, so it may be one that would just
  have fitted. An empty one never is.
- A client that's cut off, or that closes its sending side, is first answered, and sent all that was queued
  for it. The requests that were read from it are carried out even if its connection then breaks.
- A client may be silent forever after its hello. It's dropped after 60 s of silence before its hello
  or in the middle of a line, or after 60 s of not reading what's being written to it.
- The name of a slot is at most 64 bytes, and the line of the first hello at most 4,096.
- At shutdown the broker starts no more requests, even those that are waiting, and sends what it had
  accepted to each client that reads it within 4 s.

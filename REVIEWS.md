# Reviews

## 2027-01-08, at 6fadc6a

Everything here was seen on the built broker, over sockets.

### What was tried
- 75,000 random utterances with marks, text slots, names, digits and `needs_focus`, against a separate
  model of README.md and NOTES.md. The verdicts, accepted commands and `understood` all agreed.
- By hand: odd Unicode, numbers, patterns and JSON, lone marks beside text slots, and README.md's figures
  for steps and for costly observers.
- Wrong tokens, 400 silent strangers, 1,000 restarts of a tool, bursts of 5,000 utterances, and 600
  replacements of a list of 40,000 names. No healthy tool was refused or called behind, and memory stayed flat.
- A stalled tool that sends a bad or long line, closes its side, or meets a shutdown.
- Requests from several clients that arrive while the broker is busy.

### Bugs, worst first

**1. A busy broker takes requests out of order, so an observer can change which tool acts.**

The editor has `up` and `close tab`, and the focus. The terminal has `close tab`. 64 observers each have 900
rules, and each rule's pattern is `z|z|…|z`, with 500 choices. No client waits for a reply.

| At | Who | Sends |
|-|-|-|
| 0 s | recognizer | `say` of "up" ten times, which keeps the broker busy for about 3 s |
| 0.2 s | recognizer | `say` of "up" |
| 0.5 s | recognizer | `say` of "close tab" |
| 1.2 s | terminal | `focus` on the terminal |

- Right: the editor closes its tab, as it does with no observers. It had the focus when I spoke, and for
  0.7 s more. SPEC.md says that observers never affect which parse wins. NOTES.md says that an utterance is
  parsed under the focus and lists that held when it arrived. The owner allowed observers only a delay.
- Seen: "close tab" is `accepted` as the terminal's, in 5 runs of 5.

It happens in these ways too, each in every run:
- With a list, against rule 6. The editor has `open <f:@files>`, where "main" has the value "old.py". I say
  "open main" at 0.5 s, and the editor changes the value to "new.py" at 1.2 s. The command has "new.py".
- The other way round. The terminal sends a `list` and a `focus` on itself at 0.2 s, and I say "close tab"
  at 1.2 s. It goes to the editor, and with no observers to the terminal.
- With no costly grammar, in a shorter window. One observer sends a list of 50,000 names at 0 ms. "up"
  follows at 5 ms, "close tab" at 7 ms and the `focus` at 17 ms. It goes to the terminal, and without that
  list to the editor.

The order was right whenever each client had just one request waiting.

**2. A client gets a copy of a command that its grammar doesn't match.**

The terminal has `cd <d:@dirs>`, where "here" has the value ".". An observer has `cd here <t:text>`. The
recognizer says "cd here .".
- Right: no copy, as for "cd here" and "cd here !". By NOTES.md, final lone marks count for a copy only if
  they fill one of the command's slots. This slot was filled by the name "here".
- Seen: the observer gets a `heard` of the terminal's command. The right tool still acts.

Likewise, when a tool's `type <t:text>` wins "type . unquote .", an observer with `type <a:text> <b:text>`
gets a copy. It rightly gets none for "type ? unquote .".

**3. A grammar that README.md says the steps are enough for is `too_complex`.** This takes an unlikely utterance.

A tool has 499 rules, from `[<n:1..99>] w0` to `[<n:1..99>] w498`, and `type <t:text>`. The recognizer says
"type" and then "twenty one" 49 times, which is 99 words.
- Right: `accepted`, as one dictation. README.md says that the steps are enough for 100 words against 500
  rules that begin with an optional number, if the numbers are below a hundred.
- Seen: `too_complex`. With 48 times, it isn't.

### For the owner to decide
README.md or NOTES.md allows each of these, but they could hurt.
1. **A recognizer's lone mark can make a tool act on a command that I didn't finish.** With
   `replace <old:text> with <new:text>`, "Replace foo unquote with ." replaces "foo" with ".", where
   "Replace foo unquote with." is `unmatched`. "Search ." goes to a focused editor's `search <t:text>`,
   where "Search." goes to the terminal's `search`. This is the open question in NOTES.md.
2. **Dictation keeps the recognizer's full stop.** "Search cats." looks for "cats.", so such a recognizer
   needs an "unquote" after every search.
3. **When the focused tool is gone, another acts in its place.** An editor that lists 15,000 files with
   their paths is within the 50,000 names but over 1 MiB, so it's disconnected. My next "close tab" closes
   the terminal's tab.
4. **A tool that hangs or dies loses its share, and I'm not told.** If the editor never reads "save run
   test", the terminal still runs the tests. A hung tool's commands were `accepted` 4,954 times in a row.
5. **A list that's refused for memory leaves the old one in force.** In 512 MB, once other tools' lists had
   filled the memory, an editor couldn't replace a list of one name. "open main" gave the old file.
6. **A background tool's grammar can stop another's dictation.** With 800 rules that begin with a name, it
   makes 100 words of the focused tool's dictation `too_complex`.
7. **Observers can keep a tool out, in less memory than README.md advises.** With `STET_MEMORY=128M` and 64
   observers, a tool's hello gets "the broker is full". In 512 MB all 128 clients fit.
8. **Shutdown waits about 3.4 s, where NOTES.md says 4 s.** A stalled tool that began to read at 3.2 s got
   all of its commands, and one that began at 3.5 s got 336 of 1,992. That's the server library's way of
   stopping, so it isn't listed as a bug.
9. **Without `TOKENS`, any program on the machine can speak, or hear all that I dictate.**

## 2027-01-08, a second review, at 3bff0b4

The code is the same as in the review above. Everything here was seen on the built broker, over sockets.

### What was tried
- Filling 512 MB and 1 GB with six kinds of large grammar and list. Observers that hoard memory or stop in
  the middle of a 1 MB line, and the largest `act` copied to 64 observers.
- Clients that connect, quit or restart while the broker is busy, and scripts that connect just to move the focus.
- Signals during a long match, and freezing the broker for 130 s in the middle of one.
- The timeouts on a real clock: 140 s of silence, half a line, a tool that wakes after 55 s or 65 s, and
  one that reads five lines a second. All were as NOTES.md says.
- 20,000 numbers spelled out from their values, which all came back right.
- Words in other languages, badly written `TOKENS`, an HTTP request, and huge or deeply nested JSON.

### Bugs, worst first
They're numbered on from the first review's.

**4. In the 512 MB that README.md advises, observers can get the focused tool disconnected, and its accepted
command is lost.** This takes grammars that are within the limits, but far larger than usual.

Start with `STET_MEMORY=512M`. The *large grammar* has `close tab`, and 990 rules whose pattern is `go` and
then `[a]` 340 times. Two observers, the terminal and the focused editor each subscribe with it, in that
order, and all get `ok`. Then the editor sends the same `subscribe` again.
- Right: `ok`, as it is without the observers, or at worst `over_limit` with the connection left open.
  README.md says that rules are refused when memory is short, and warns of a disconnection only below
  512 MB. It also says that observers can't get a tool's rules refused by taking the memory.
- Seen: the editor's connection is reset, with no error. My next "close tab" goes to the terminal, and
  without the observers to the editor. That was so in 5 runs of 5.

Now give the terminal `run test` too. Say "close tab run test", and straight afterwards send the newline
that ends the editor's second `subscribe`.
- Right: both tools get an `act`. By NOTES.md, a client that's cut off is first sent all that was queued for it.
- Seen: the utterance is `accepted` and the terminal gets its `act`, but the editor gets only the reset.
  That was so in 5 runs of 5.

Tools alone can cause the reset too. If each sends a list of 250 names of about 2,000 words, the 18th is
reset. Lists of ordinary names rightly got `over_limit`, and no client was reset in 1 GB.

**5. A busy broker takes a new connection out of order.** This is like bug 1, so try it with that one's fix.

Use bug 1's tools and 64 observers. At 0 s the recognizer says "up" ten times. At 0.1 s a window manager's
script connects as a recognizer, and sends its hello and a `focus` on the terminal together. At 0.6 s I say
"close tab".
- Right: it goes to the terminal, as it does with no observers.
- Seen: it goes to the editor, in 5 runs of 5.

Or else, with `up` as the terminal's rule, the editor sends two short `list` requests at 0.1 s and closes
its connection. At 0.6 s it has restarted, and says hello.
- Right: `ok`, since no editor has been connected for half a second.
- Seen: `name_taken`, in 5 runs of 5. After just one `list`, it gets `ok`.

**6. `words` can have a spelling that's in neither the pattern nor the utterance.**

A tool has `schrift (größer | kleiner)`, and I say "schrift größer".
- Right: `words` is "schrift" and "größer". README.md says only that words are put in lower case and lose
  their marks, and the owner's tools read `words` to see which choice was said.
- Seen: the `act` has "grösser", which is neither choice. Likewise, "τέλος" arrives as "τέλοσ".

### For the owner to decide
These could hurt too, though each is allowed or could fairly be wanted.

10. **One file's name can disconnect the editor.** Python writes a name that isn't UTF-8 as "caf\udce9". A
    `list` with that name gets `bad_request`, and the connection closes, which leads to gap 3. So does a
    `value` that's a number.
11. **Other punctuation hides an "unquote", and the next command is typed.** `type "hello unquote" save`
    and `type hello unquote… save` are each one dictation that ends in "save". Nothing is saved.
12. **A pattern that spells out its "unquote" is accepted, but needs it said twice.** With
    `quote <t:text> unquote`, "quote hello unquote" is `unmatched`.
13. **Some of a recognizer's spellings never match.** "Don’t save", with a curly apostrophe, doesn't match
    `don't save`. The Turkish capitals in "İptal." and "Işık" don't match `iptal` and `ışık`.
14. **Dictation passes on control characters,** such as escape and Ctrl-C, which a terminal might then type.

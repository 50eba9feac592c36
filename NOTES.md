# Notes

## Open questions about the spec
- **May a tool act without the focus?** The spec says both that focus decides who may act, and that
  the focused tool is preferred. Here it may, when the focused tool has no use for those words. A rule
  that mustn't fire in the background says `needs_focus`.
- **What does it mean to prefer the focused tool in a chain?** Here the reading that gives it the most
  words wins. Nothing else breaks a tie: not the longest phrase, and not who subscribed first.
- **Who is interested in a parse?** Here it's every tool or observer whose own grammar matches that
  command's words. One of them acts, and the others get a copy that's marked as one.
- **Does "in order" hold between tools?** Each tool gets its own commands in order, with their places
  in the utterance. The broker doesn't wait for one tool to finish before it tells the next, since a
  tool that never answered would leave the utterance half done.

## Rules that must always hold
1. The commands from an utterance use all of my words, once each and in order.
2. If any part of what I said is unmatched or ambiguous, no tool acts on any of it.
3. The focused tool is preferred, and beyond that the broker never guesses. It acts on the one best
   reading whenever there is one, and tells me when there are two.
4. A tool that only observes never affects which parse wins, and is never told to act.
5. Each command is given to exactly one tool to act on, once.
6. A command means what its tool's grammar and lists said at the moment that I spoke.

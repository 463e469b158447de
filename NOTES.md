# Notes

## Open questions about the spec
- **Is a character edited if it's replaced by the same character?** We say yes: all of an edit's
  range counts as edited. That can never reuse too much, but a caller who replaces the whole text
  gets no reuse.
- **Does a rule that matches no text make a node?** We say no, apart from the root of an empty
  text. One empty result can be used twice at the same place, and two nodes would then share an id.
- **What's the tree of a text that doesn't match?** We say that there's none, only a position. The
  edit still applies, and the remembered results are kept. Error recovery is up to the grammar.
- **Is left recursion allowed?** We say no, as is usual for grammars of ordered choices.
- **May a stretch that's no longer used be dropped, to save memory?** We say no, since the spec only
  discards what an edit could affect. So 100,000 lines that are each added at the top of a file take
  1.2 GB for 1.2 MB of text. Dropping them would change rule 3 and the counts of work.
- **Does every accepted grammar have to be quick?** We say no: rule 7 only means that a parse ends.
  Nested repetitions in one rule can take minutes on 4 KB (README.md, Costs). Remembering each one
  would bound that, but would cost other grammars memory and change the counts of work.
- **Should a very deep expression be refused?** We set no limit, so `Grammar.new` panics when the
  stack runs out. Refusing it would need a limit, and a new case of `GrammarError`.

## Rules that must always hold
1. After any series of edits, my tree is the one that a fresh parse of my text would give.
2. A result is never reused if it examined a character that I edited, even by lookahead, in a
   failed attempt, or by finding the end of the text.
3. No other result is thrown away, so a rule never runs again on text that I left alone.
4. A reused node keeps its id and reports its shifted position. No other node ever gets that id.
5. I'm told of exactly the nodes that left and joined the tree, and nothing is parsed differently
   outside the changed ranges.
6. Edits that are refused change nothing.
7. A grammar that's accepted never hangs or crashes the parser, however long or deep my text is.

## Other rules
- A rule that examines no text at all, such as an empty literal, isn't in any count of work.
- Text that's inserted just before or just after what a result examined doesn't discard it.
- A node that left the tree comes back with its old id if its result was kept. It's listed as added.
- A copy of a parser carries on numbering by itself, so ids from two copies can't be compared.
- A syntax error is at the furthest character examined, or the first that the start rule left over.
- When a syntax error comes or goes, the whole text is changed. While one stays, only the edits are.
- Any lookahead is taken to be able to match when a grammar is checked, even one that never can.
- A repetition is also remembered in stretches of about 2 KB, and each counts as one result that's
  kept, discarded or reused.

# Notes

## Rules that must always hold
1. After any series of edits, my tree and my errors are those that a fresh parse of my text would
   give. The errors have the same ranges, positions and expectations.
2. A result is never reused if it examined a character that I edited, even by lookahead, in a
   failed attempt, or by finding the end of the text.
3. No other result of my rules is thrown away, so a rule never runs again on text that I left alone.
   Saving time or memory never breaks that, changes my tree or errors, or costs me a node's id.
4. A reused node keeps its id and reports its shifted position. No other node ever gets that id.
5. I'm told of exactly the nodes that left and joined the tree, and nothing is parsed differently
   outside the changed ranges.
6. Edits that are refused change nothing.
7. Skipped text is never hidden from me: the list of errors is empty exactly when I have a tree
   with no error node.
8. Asking for the errors changes no later id or count.
9. An error's line and column name the same place as the byte offset beside them, in the text that
   the error was listed for.
10. A grammar that's accepted never crashes the parser, hangs it or freezes my editor, however long
    or deep my text is. That holds however I divide my grammar into rules, and with hundreds of
    rules, a large set of characters or one typo.
    - (a) Repetitions that are nested in one rule take at most about three times what they do with
      a hidden rule for each level, in a fresh parse or after an edit.
    - (b) A rule for each keyword takes at most ten times the time and memory of the same keywords
      in one rule, in a fresh parse or for a keystroke.
    - (c) A set of any size, in any order, takes at most five times as long as two ranges.
    - (d) A stray comma in a row of 900 KB takes at most about a second and 300 MB, typed or in a
      fresh parse, and I don't have to write a skip.
11. Many edits stay cheap wherever I make them. Their time doesn't grow as the square of their
    number, in one call or with the errors listed after each.
    - (a) Adding at the front of a list takes at most three times the memory of adding the same
      items at its end, unless the results that rule 3 keeps, or a level's, need more. That
      exception covers bad text that I type at the front.
    - (b) With the errors listed after each call, adding at the front of a list takes at most three
      times as long as adding at its end.
    - (c) A call whose edits go forward or backward takes at most five fresh parses of the longer
      text.
12. With a few errors in 5 MB, a keystroke and the list of errors together average under a twentieth
    of a fresh parse, even if a failed attempt or a single line covers the whole text. An error
    inside hundreds of thousands of rules is let off: its first list can take ten fresh parses, and
    later ones take a step for each node around an error node.

Where a figure in 10(b), 10(c), 10(d), 11(b) or 11(c) can't be met while the other rules are kept,
the rules come first. README.md gives those cases, and the known shortfalls against rules 10 to 12.

## Other rules
- A character that's replaced by itself is edited, so replacing the whole text gets no reuse.
- `Grammar.new` refuses no expression for its depth, but a very deep one can make it run out of
  stack and panic. README.md gives the figures.
- A rule that examines no text at all, such as an empty literal, isn't in any count of work.
- Text that's inserted just before or just after what a result examined doesn't discard it.
- A node that left the tree comes back with its old id if its result was kept. It's listed as added.
- A copy of a parser carries on numbering by itself, so ids from two copies can't be compared.
- When a syntax error comes or goes, the whole text is changed. While one stays, only the edits are.
- Any lookahead is taken to be able to match when a grammar is checked, even one that never can.
- A repetition is also remembered in stretches of items, and each counts as one result that's kept,
  discarded or reused. One that's no longer used may be dropped, but today only an edit discards it.
  - A stretch ends with the item that runs past the end of a block of about 2 KB, or that reaches a
    kept stretch in that block which is longer than the way to it.
  - A reparse doesn't remember a repetition's first stretch if it ends in that way with under 128
    bytes and under 8 nodes.
  - The items that are left at a repetition's end are a stretch too, if they come after another,
    have over 256 bytes, and none of my rules ran for them. In a reparse, it's enough that 12 of
    them have had nodes since one of my rules last ran.
  - A parse notes each stretch that it remembers, and the items left at a repetition's end if they
    have over 256 bytes. The same repetition is retracing if it starts in the block where those
    began, and before they end. Until it's past them, each 32 bytes of a block ends a stretch as the
    block's end does. If its first stretch ends in any of those ways, it's remembered just if it has
    no nodes. The items left at its end only need over 32 bytes.
- Some parts of a rule, called levels, are remembered as if they were hidden rules. They're never in
  `kept`, `discarded` or `evaluated`. Using a kept one adds 1 to `reused` if it has nodes, and
  what's inside it isn't counted. These are the levels:
  - A repetition's item that has a repetition in it.
  - An item of more than 12 expressions, or more than 4 if its repetition is inside another. A
    `:literal` or a `:one_of` counts once more for each 16 bytes.
  - A repetition that comes after a part of an item whose size can vary, which is anything but a
    terminal or a lookahead. One that only repeats a terminal isn't a level.
  - A recovering list's item, end or skip, if it has more than 4 expressions or a repetition. A
    recovering list is a repetition in all of these.
- Skipping counts as work just as the rule `error = (!item !end (skip / .))+` would. Each recovering
  list has such a rule of its own, which is tried wherever an item fails, even at the list's end.
  - Each try is one result, however much it skips, and a long one has stretches too.
  - The rules in the item, the end and the skip count as usual at each place that it tries them.
- For the changed ranges, the error nodes of all lists have the same rule. But text that another
  list now skips gets a new node.
- What's tried inside a "followed by" is expected, unless that's inside something that doesn't count.
- Something that fails without examining any text is never expected, such as an empty set of
  characters, or a token that's a choice with no alternatives.
- Two ways of writing the same thing, such as `:literal("a")` and `:one_of("a")`, are both expected.
- An error that expects nothing prints as `syntax error at line 1, column 2`.
- The place between a carriage return and its line feed is on the line that they end, one column
  after the carriage return.

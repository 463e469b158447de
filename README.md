# reparser
This Stet package keeps a parse tree up to date while its text is edited, as an editor has to on
each keystroke. You give it a grammar and a text, and then your edits. It remembers how far each
rule looked, and only runs a rule again if an edit touched what that rule examined. After each edit,
it gives you the new tree, says which parts of it changed, and can list the syntax errors.

## A first program
Add the package to your project with `stet add DIR local/reparser`, where DIR is this folder. This
program parses a text, edits it, and lists its errors. Like the other examples here, it runs as it
stands, and its comments show what it prints.

```stet
import local/reparser { Edit, Grammar, Parser, Rule }

fn main() {
  grammar = Grammar.new([
    Rule { name: "file", body: :zero_or_more(:choice([:rule("word"), :literal(" ")])) },
    Rule { name: "word", body: :one_or_more(:range('a', 'z')) },
  ])

  var parser = Parser.new(grammar, "one two")
  first = parser.tree().root()
  Console.print("{first}")  // (file 0..7 (word 0..3) (word 4..7))

  update = parser.apply([Edit.insert(3, "s")])
  root = update.tree.root()
  is_reused = root.children()[1].id() == first.children()[1].id()
  Console.print("{root}")                             // (file 0..8 (word 0..4) (word 5..8))
  Console.print("{is_reused}")                        // true
  Console.print("{update.replaced().removed[1]}")     // (word 0..3)
  Console.print("{update.changed_ranges}")            // [Range { start: 3, end: 4 }]
  Console.print("{update.work.evaluated} rules ran")  // 2 rules ran

  _ = parser.apply([Edit.insert(4, "?")])
  for error in parser.errors() {
    Console.print("{error}")  // expected [a-z], " " or end of text at line 1, column 5
  }
}
```

There's a longer program in demo/. Build it with `stet build demo/main.stet -o tmp/demo`, and then
run tmp/demo.

## Writing a grammar
A grammar is a list of named rules, whose choices are tried in order. This kind is known as a PEG.
The first rule has to match the whole text. Each match of a rule makes a node, unless the match is
empty or the rule has `is_hidden: true`. An empty text that matches still has a root.

| Expression | What it matches |
|-|-|
| `:literal("if")` | That text |
| `:range('a', 'z')`, `:one_of("+-")`, `:any_char` | One Unicode character |
| `:rule("name")` | What that rule does |
| `:sequence([a, b])` | Each part in turn |
| `:choice([a, b])` | The first alternative that matches |
| `:optional(a)`, `:zero_or_more(a)`, `:one_or_more(a)` | As many as it can, and it gives none back |
| `:followed_by(a)`, `:not_followed_by(a)` | No text, where `a` does or doesn't match |
| `:recovering_list(item, end, skip)` | As many items as it can, and the bad text between them |

`Grammar.new` fails with a `GrammarError` if a rule can reach itself without consuming any text, or
repeats something that can be empty. It also refuses an unknown or repeated name, a backward range,
and a first rule that's missing or hidden.

## Reading a tree
`parser.tree()` gives the current tree. If the text doesn't match the grammar, the tree's `root()`
fails with `SyntaxError { at }`. Positions count bytes of UTF-8, and a range doesn't include its end.

A node has an `id()`, a `rule()`, a `range()` and `children()`. Its `node_count()` counts it and all
the nodes inside it, and `nodes_in(range)` lists those of them that have a byte in a range. A node
that's reused after an edit keeps its id, and reports its new position. You can keep an old tree,
which goes on reporting its old positions.

## Editing the text
An `Edit { start, end, text }` replaces a range with some text, and `Edit.insert` and `Edit.delete`
make the usual ones. `parser.apply(edits)` makes each edit in the text that the ones before it leave,
and then reparses once. If an edit is out of range or splits a character, the call fails with an
`EditError` and makes none of them. `parser.text` is the current text.

| In the `Update` that it returns | What it is |
|-|-|
| `tree` | The new tree |
| `replaced()` | The nodes that were `removed` from the tree, and those that were `added` |
| `changed_ranges` | The parts of the new text that were edited, or are now parsed differently |
| `reused_nodes` | How many nodes were in the previous tree too |
| `work` | How many results were `kept`, `discarded`, `reused` and `evaluated` |

A result is one rule's match or mismatch at one place. The edits keep or discard each remembered
result, and the reparse then reuses kept ones and evaluates new ones. NOTES.md has the exact rules
for those counts.

The changed ranges cover all inserted text and the place of each deletion. They also cover each old
or new node, unless both trees have nodes of the same rules over just the same unedited text. So a
character outside them is inside the same rules as before. `replaced()` can list more, since any node
that examined an edited character gets a new id, even if it's parsed the same way again.

## Keeping a tree while the text has errors
With a plain repetition, one typo leaves you with no tree. A `:recovering_list(item, end, skip)`
puts the bad text in an error node instead, and carries on. It passes over bad text until an item
matches, `end` matches or the text ends, and it doesn't consume `end`. It passes over whatever `skip`
matches in one step, so that it doesn't stop inside a block or a string. If you have no `end` or no
`skip`, use `:choice([])`, which never matches. In the usual notation for a PEG, the list matches as
`(item / error)*` would, where `error = (!item !end (skip / .))+`.

This grammar is for statements, as in `a=1;b={c=2;}`:

```stet
import local/reparser { Expr, Grammar, Parser, Rule }

fn main() {
  value = Expr.choice([:sequence([:rule("number"), :literal(";")]), :rule("block")])
  inside = Expr.recovering_list(:rule("statement"), :literal("}"), :rule("block"))
  grammar = Grammar.new([
    Rule { name: "file", body: :recovering_list(:rule("statement"), :choice([]), :rule("block")) },
    Rule { name: "statement", body: :sequence([:rule("name"), :literal("="), value]) },
    Rule { name: "block", body: :sequence([:literal("\{"), inside, :literal("}")]) },
    Rule { name: "name", body: :one_or_more(:range('a', 'z')), is_token: true },
    Rule { name: "number", body: :one_or_more(:range('0', '9')), is_token: true },
  ])

  var parser = Parser.new(grammar, "a=;b=1;")
  Console.print("{parser.tree().root().children()[0]}")  // (error 0..3)
  Console.print("{parser.errors()[0]}")  // expected number or "{" at line 1, column 3
}
```

In a comma-separated list, each item takes its own comma, or else looks ahead for the closer. This
grammar is for arrays, and allows a comma after the last item:

```stet
import local/reparser { Expr, Grammar, Parser, Rule }

fn main() {
  value = Expr.choice([:rule("number"), :rule("array")])
  item = Expr.sequence([value, :choice([:literal(","), :followed_by(:literal("]"))])])
  items = Expr.recovering_list(item, :literal("]"), :rule("array"))
  grammar = Grammar.new([
    Rule { name: "array", body: :sequence([:literal("["), items, :literal("]")]) },
    Rule { name: "number", body: :one_or_more(:range('0', '9')), is_token: true },
  ])

  var parser = Parser.new(grammar, "[1,2?,3]")
  Console.print("{parser.tree().root().children()[1]}")  // (error 3..6)
  Console.print("{parser.errors()[0]}")  // expected "," or "]" at line 1, column 5
}
```

An error node's rule is `error`, and its children are the nodes that `skip` made. It's like any
other node for ids, replaced nodes and changed ranges. A grammar with a recovering list can't have a
rule of its own named `error`, and `:rule("error")` never means the built-in one. An `item` or a
`skip` that can be empty is refused, and so is left recursion through any of the three parts. There's
still no tree if the first rule doesn't match the whole text.

Recovery has two limits:
- **An alternative that recovers wins over a later one that would match cleanly.** If a recovering
  list of `a` in square brackets comes before the alternative `"[b]"`, then the text `[b]` has an
  error. Put the strict alternative first.
- **An unclosed bracket may take a later one's closer.** If you leave out the inner `}` of
  `a={b={c=1;}d=2;}`, then `b` takes the outer one and holds `d`, and the error is at `a={`.

## Listing the errors
`parser.errors()` has a `ParseError` for each error node, in the text's order with parents first.
The list is empty exactly when there's a tree with no error node. The parser has to be a `var`, since
it remembers what it found for the next list, but asking changes no later id or count.

| In a `ParseError` | What it is |
|-|-|
| `range` | The node's range |
| `position` | The furthest character examined by the failed attempt of `item` at the node's start, or that start if it examined none |
| `expected` | What failed on that character in that attempt, each once, in the order first tried |
| `location` | The line and column of `position`, which is what the error prints |
| `start_location`, `end_location` | The lines and columns of the range's start and end |

In any grammar, a text with no tree has exactly one error. It has the `SyntaxError`'s position and an
empty range there, and the attempt is the first rule's. If that rule matched and stopped just there,
`:end_of_text` comes last among what's expected.

Each `Expected` is a `:literal`, `:range`, `:one_of` or `:any_char` as you wrote it, a
`:token(name)` or `:end_of_text`. Nothing counts inside a `:not_followed_by` or an `error`, so there
may be none. To have an error say "expected number" and not list the digits, give that rule
`is_token: true`. Nothing counts inside a token, and it's expected by name if it fails having
examined the error's character. That's all that being a token changes.

A `Location { line, column }` counts both from 1, in the text that the error was listed for. A line
ends after a line feed, or after a carriage return that no line feed follows. A column counts
Unicode characters, so a tab, a combining accent, an emoji and a byte order mark are one each. After
a final line ending, the end of the text is column 1 of a new line. Edits, nodes, changed ranges and
a `SyntaxError` only have positions in bytes.

## What's proved, and what's tested
These are proved of the parser that you call, for any accepted grammar, text and series of edits.
The proofs are about calls that return, so they don't rule out a panic or a hang.
- **Your tree is the one that a fresh parse gives.** It has the same rules, positions and nesting,
  and there's a syntax error exactly when that parse doesn't match the whole text. The error is at
  the furthest character examined, or the first left over. A fresh parse is the recursive definition
  in src/meaning.stet, which remembers nothing.
- **Your rules do what they say.** Each matches and makes nodes as src/expressions.stet defines for
  its body. That includes recovering lists and their error nodes.
- **Your errors are those of a fresh parse.** There's one for each of its error nodes, in order, or
  just one if there's no tree, so the list is empty exactly when there's a tree with no error node.
  Each has the right range, and its position and expectations depend only on the grammar and the
  current text. It's only tested that those two come from the right list's item, and that the
  expectations follow the literals, character sets, tokens and lookaheads that you wrote.
- **An error's lines and columns are those of its byte offsets,** as src/location.stet defines them
  by counting from the start of the current text. No two places in a text share a line and column,
  and they come in the same order as their offsets.
- **Asking for the errors leaves your tree alone,** and uses up no id. That later ids and counts are
  the same as if you hadn't asked is only tested.
- **No result is reused after an edit to what it examined,** even by lookahead or in a failed
  attempt.
- **A call makes all of its edits, in order.** Or else it names the first that doesn't fit, and
  changes nothing.
- **An id only ever stands for one node.** If a node has the id of one that the parser gave earlier,
  no edit has touched that node's text, and it has the same rule and size, at the position that the
  edits moved it to. The root of an empty text is left out of that, and always has the id 0.
- **Reading a tree gives what's in it,** through `root()`, `id()`, `rule()`, `range()`,
  `node_count()`, `children()` and `nodes_in(range)`.
- **A rule always consumes some text before it recurses or repeats.**

These are only tested, against models that share no code with the package:
- A result is only discarded if an edit touched what it examined, and a node keeps its id whenever
  its result is kept. A parser that reused nothing would meet the proofs.
- No id comes twice in one tree.
- The replaced nodes, `reused_nodes` and the four counts of work are exactly right. The cases are
  random grammars, texts and edits, nested repetitions, lists that grow at the front, an editor's
  work, and ones that overflow the compact forms in which results and nodes are stored.
- The changed ranges are right, on random cases.
- A grammar is refused just if it has a fault, and the error names a real one.

Tests also check that a slower, plain parser in tests/plain gives the same answers, down to the ids.
That's the only check on the children of a node that `nodes_in` returned, whose own id, rule, range
and count are proved. How a node or an error is printed is only tested. So is that a parse ends
without a panic, to a depth of 100,000.

Nothing is proved about time or memory, and the known shortfalls below take minutes or gigabytes.
The scripts in test/ only check these:
- A call with 100,000 edits to about 200 KB is quick, in several orders.
- A call that goes forward or backward through 20 or 50 MB, in lines of 60 bytes or more, takes at
  most five fresh parses.
- With up to 900 keywords, a rule for each takes at most ten times the time and memory of one rule.
- A set of up to 131,756 characters, in any order, takes at most five times as long as two ranges.
- A stray comma in a row of 900 KB, written in six ways, takes at most 5 s, which allows for a slow
  machine. It takes at most 300 MB, or 600 MB if the cells have a rule of their own.
- Random nests of repetitions take at most three times as long in one rule as in many.
- The front of a list takes at most three times the memory of its end. With the errors listed after
  each of 100,000 lines, it takes at most three times as long.
- In eight texts of 5 MB, with one line or millions, a keystroke and the list of errors average under
  a twentieth of a fresh parse. That isn't true of every text.

The proofs also rely on some checks at run time, which would panic if they failed:
- Each index, sum and conversion that the compiler couldn't prove safe is in range.
- Results and nodes fit the compact forms in which they're stored, a parse never goes back into the
  middle of a node, and a tree begins with its root.
- Every rule that a failed attempt ran still has its result when the errors are listed.
- The blocks whose lines are added up follow each other with no gap or overlap.
- A few other `require` and `panic` lines in src/ hold, such as that a parse has sealed its last page.

The main claims are in src/parser.stet, src/grammar.stet and src/tree.stet, and
`stet prove --list-claims` lists them. If you're going to work on the package, src/README.md is a
map of the source. The tests are in tests/, with their helpers in tests/support and their models in
tests/models.

## Costs and limits
These times are from bench/editor, for JSON and then for a language of 25 rules. That language takes
about 20 bytes of memory for each byte of text, and 30 during the call in the last column.

| Text | A fresh parse | One keystroke | A call that replaces a word every 150 bytes |
|-|-|-|-|
| 100 KB | 3 and 4 ms | 0.012 and 0.014 ms | 3 and 2 ms |
| 5 MB | 80 and 165 ms | 0.09 ms | 110 and 210 ms |

With a few errors in 5 MB, a keystroke and the list of errors usually take 0.3 to 0.8 ms. There's no
limit on a text's size or depth, or on the number of rules. `Grammar.new` takes about 0.1 ms for 25
rules, so make a grammar once and share it. These things cost more:
- **A very deep expression can panic.** 100,000 levels work, but on 150,000 `Grammar.new` can run out
  of stack, and it does so sooner on a small stack. Put a long list in one `:choice` or `:sequence`.
- **Up to 31 rules are quickest.** Over 40 take 4 more bytes for each byte of text, and any beyond
  2,048 take several times the time and memory. Each recovering list counts as a rule, and so does
  each level of a nested repetition, as NOTES.md defines those. With 500 keywords that begin alike,
  1 MB takes 320 ms and 40 MB if each has a rule, and 180 ms and 22 MB if they share one.
- **Each old tree that you keep takes about 15 KB** for a keystroke.
- **A parser grows as it's edited.** After a million scattered edits to 1 MB, it takes 100 bytes for
  each byte of text. A new `Parser` is small again, but numbers its nodes afresh.
- **Shuffled edits in one call take a few times as long** as ones that go forward or backward. Those
  are meant to take at most five fresh parses, but editing every line takes five or six if the lines
  have 12 bytes or fewer.
- **Adding at the front of a list takes up to two and a half times the memory** of adding at its end,
  as with 105 MB against 52 MB for 100,000 lines of 12 bytes. Tiny items that make no nodes can take
  more, at about 200 bytes for each call where a rule or a level starts, so 100,000 lines of 2 bytes
  take 23 MB against 4 MB. Bad text at the front of a recovering list takes about 500 bytes a call.
- **A recovering list tries its item and its skip at each character that it passes over.** A stray
  comma at the end of a row of 900 KB takes 1.1 to 1.8 s and 200 to 310 MB, or 2 s and 450 MB if the
  cells have a rule of their own without the `;`. A skip of `(!";" .)+` brings the first case down
  to 31 ms. Many attempts that each get far are slow too, so 20,000 unclosed blocks take 0.5 s.
- **A list of errors takes a step for each error, and for each node around one.** The first list for
  100,000 unclosed `(` takes 30 ms. For 700,000 errors, it takes 1.2 s and 700 MB, and each later
  one takes 0.5 s.
- **Each error has its own copy of what's expected.** With a choice of 5,000 words, 5,000 errors take
  1.2 GB, unless you make that choice a token.

### Known shortfalls
These get the right answers, but more slowly than NOTES.md's rules allow. "Statements" and "arrays"
are the two recovering grammars above.

**A keystroke and its list of errors can take over a twentieth of a fresh parse,** though the 5 MB
have just one error:

| Text | A fresh parse | A key and its list | A way around it |
|-|-|-|-|
| Statements: 5,000,000 of `a` | 6 s and 2.5 GB | 5.6 s, with a peak of 3.9 GB | Skip `block / name`, for 35 ms and then 2 ms a key |
| 50,000 lines and a stray `x`, with a hidden `lines = line lines?` | 52 ms | 42 ms | Write `line*`, for 0.4 ms a key |
| Statements: a `?` inside 30,000 blocks | 430 ms | 49 ms | None is known |
| Statements: a key that opens or closes a block around them all | 460 ms | 42 ms | None is known |

**A run of unclosed brackets is slow.** With the arrays, 20,000 of `[` take 0.15 s to parse, and
then 0.5 s for each key and its list. 500 KB of them take 3.5 s and 580 MB, and their list takes
11 s more. With the statements, 20,000 of `{` take 0.1 s for each key. No way around it is known.

**A rule for a letter is slow, in a word that's tried at each position.** Take `file = (email / .)*`,
`email = user "@"` and `user = letter+`, and a text with no `@`:

| Text | With `letter = [a-z]` | With `user = [a-z]+` |
|-|-|-|
| 100 lines of 999 `a` | 0.35 s and 120 MB | 0.1 s and 35 MB |
| 1,000 of those lines, with `letter` hidden | 1.6 s and 345 MB | 0.75 s and 345 MB |
| 500 lines of 199 `a` | 0.9 s and 245 MB | 40 ms and 5 MB |

With `email = (![ \n@] .)+ "@"`, 1,000 lines of 500 `漢` take 0.5 s and 135 MB. The way around it is
to pass over a word that fails. With `(email / [a-z]+ / .)*`, the 500 lines take 14 ms and 5 MB.

**Adding lines at the end of a text gets slower with every call.** A million calls that each add a
line of 100 bytes take 230 s and 2 GB. The first 100,000 take 2 s, and the last 100,000 take 51 s.
With 100 lines in each call, the million take 2 s.

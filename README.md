# reparser
An incremental parser for editors, as a Stet package. You give it a grammar of ordered choices (a
PEG) as data, a text, and then edits. It remembers how far each rule looked, including lookahead and
failed attempts, and only redoes the results that an edit could affect.

Add it with `stet add DIR local/reparser`, where DIR is this folder.

```stet
import local/reparser { Edit, Grammar, Parser, Rule }

fn main() {
  grammar = Grammar.new([
    Rule { name: "file", body: :zero_or_more(:choice([:rule("word"), :literal(" ")])) },
    Rule { name: "word", body: :one_or_more(:range('a', 'z')) },
  ])

  var parser = Parser.new(grammar, "one two")
  two = parser.tree().root().children()[1]

  update = parser.apply([Edit.insert(3, "s")])
  root = update.tree.root()
  Console.print("{root}")                                 // (file 0..8 (word 0..4) (word 5..8))
  Console.print("{root.children()[1].id() == two.id()}")  // true
  Console.print("{update.replaced().removed[1]}")         // (word 0..3)
  Console.print("{update.changed_ranges}")                // [Range { start: 3, end: 4 }]
  Console.print("{update.work.evaluated} rules ran")      // 2 rules ran
}
```

demo/ has a longer program, whose grammar keeps a tree while a line is half typed. Build it with
`stet build demo/main.stet -o tmp/demo`, and run tmp/demo.

## Grammars
The first rule has to match the whole text. Each match of a rule makes a node, unless it's empty or
the rule has `is_hidden: true`. An empty text that matches still has a root.

| Expression | What it matches |
|-|-|
| `:literal("if")` | That text |
| `:range('a', 'z')`, `:one_of("+-")`, `:any_char` | One Unicode character |
| `:rule("name")` | What that rule does |
| `:sequence([a, b])` | Each part in turn |
| `:choice([a, b])` | The first alternative that matches |
| `:optional(a)`, `:zero_or_more(a)`, `:one_or_more(a)` | As many as it can, and it gives none back |
| `:followed_by(a)`, `:not_followed_by(a)` | No text, where `a` does or doesn't match |
| `:recovering_list(item, end, skip)` | As many items as it can, and the bad text between them |

`Grammar.new` fails with a `GrammarError` for left recursion, a repetition of something that can be
empty, an unknown or repeated name, a backward range, or a first rule that's missing or hidden.

## Keeping a tree while the text has errors
`:recovering_list(item, end, skip)` matches as `(item / error)*` would, where
`error = (!item !end (skip / .))+` is a rule that makes a node. So it passes over bad text until an
item matches, `end` matches or the text ends, and it doesn't consume `end`. It passes over whatever
`skip` matches in one step, so that it doesn't stop inside a block or a string. Use `:choice([])`,
which never matches, if you have no `end` or no `skip`.

Here's a list of statements, as in `a=1;b={c=2;}`:

```stet
value = Expr.choice([:sequence([:rule("number"), :literal(";")]), :rule("block")])
inside = Expr.recovering_list(:rule("set"), :literal("}"), :rule("block"))
grammar = Grammar.new([
  Rule { name: "file", body: :recovering_list(:rule("set"), :choice([]), :rule("block")) },
  Rule { name: "set", body: :sequence([:rule("name"), :literal("="), value]) },
  Rule { name: "block", body: :sequence([:literal("\{"), inside, :literal("}")]) },
  Rule { name: "name", body: :one_or_more(:range('a', 'z')), is_token: true },
  Rule { name: "number", body: :one_or_more(:range('0', '9')), is_token: true },
])

var parser = Parser.new(grammar, "a=;b=1;")
Console.print("{parser.tree().root().children()[0]}")  // (error 0..3)
Console.print("{parser.errors()[0]}")  // expected number or "{" at line 1, column 3
```

In a comma-separated list, each item takes its own comma, or else looks ahead for the closer. This
one allows a comma after the last item:

```stet
value = Expr.choice([:rule("number"), :rule("array")])
item = Expr.sequence([value, :choice([:literal(","), :followed_by(:literal("]"))])])
items = Expr.recovering_list(item, :literal("]"), :rule("array"))
grammar = Grammar.new([
  Rule { name: "array", body: :sequence([:literal("["), items, :literal("]")]) },
  Rule { name: "number", body: :one_or_more(:range('0', '9')), is_token: true },
])

var parser = Parser.new(grammar, "[1,2?,3]")
Console.print("{parser.tree().root().children()[1]}")  // (error 3..6)
Console.print("{parser.errors()[0]}")  // expected "," or "]" at line 1, column 5
```

An error node's rule is `error`, and its children are the nodes that `skip` made. It's like any
other node for ids, replaced nodes and changed ranges. A grammar with a list can't have a rule of its
own named `error`, and `:rule("error")` never means the built-in one. An `item` or a `skip` that can
be empty is refused, and so is left recursion through any of the three parts. There's still no tree
if the first rule doesn't match the whole text.

Recovery has two limits:
- **An alternative that recovers wins over a later one that would match cleanly.** With
  `"[" list("a", "]", never) "]" / "[b]"`, the text `[b]` has an error. Put the strict one first.
- **An unclosed bracket may take a later one's closer.** If you leave out the inner `}` of
  `a={b={c=1;}d=2;}`, then `b` takes the outer one and holds `d`, and the error is at `a={`.

## The list of errors
`parser.errors()` has a `ParseError` for each error node, in the text's order with parents first.
It's empty exactly when there's a tree with no error node. The parser has to be a `var`, since it
remembers what it found for the next list, but asking changes no later id or count.

| In a `ParseError` | What it is |
|-|-|
| `range` | The node's range |
| `position` | The furthest character examined by the failed attempt of `item` at the node's start, or that start if it examined none |
| `expected` | What failed on that character in that attempt, each once, in the order first tried |
| `location` | The line and column of `position`, which is what the error prints |
| `start_location`, `end_location` | The lines and columns of the range's start and end |

A `Location { line, column }` counts both from 1, in the text that the error was listed for. A line
ends after a line feed, or after a carriage return that no line feed follows. A column counts
Unicode characters, so a tab, a combining accent and an emoji are one each. After a final line
ending, the end of the text is column 1 of a new line. Edits, nodes, changed ranges and a
`SyntaxError` only have bytes.

Each `Expected` is a `:literal`, `:range`, `:one_of` or `:any_char` as you wrote it, a
`:token(name)` or `:end_of_text`. Nothing counts inside a `:not_followed_by` or an `error`, so there
may be none. Nothing counts inside a rule that has `is_token: true` either, and it's expected by name
if it fails having examined that character. That's all that being a token changes.

In any grammar, a text with no tree has exactly one error. It has the `SyntaxError`'s position and an
empty range there, and the attempt is the first rule's. If that rule matched and stopped just there,
`:end_of_text` comes last.

Each error has its own copy of what's expected, so make a long choice of words a token. With a
choice of 5,000 words that isn't one, 5,000 errors take 1.2 GB.

## Edits and updates
Positions count bytes of UTF-8, and a range doesn't include its end. `parser.apply(edits)` makes each
`Edit { start, end, text }` in the text that the ones before it leave, and then reparses once. If an
edit is out of range or splits a character, it fails with an `EditError` and makes none of them.
`parser.text` is the current text.

| In an `Update` | What it is |
|-|-|
| `tree` | The new tree. Its `root()` fails with `SyntaxError { at }` if the text doesn't match. |
| `replaced()` | The nodes that were `removed` from the tree, and those that were `added` |
| `changed_ranges` | The parts of the new text that were edited, or are now parsed differently |
| `reused_nodes` | How many nodes were in the previous tree too |
| `work` | How many results were `kept`, `discarded`, `reused` and `evaluated`, as NOTES.md says |

A node has `id()`, `rule()`, `range()`, `children()`, `node_count()` and `nodes_in(range)`. Trees are
cheap to keep, at about 15 KB for each keystroke's, and an old one goes on reporting its old
positions.

The changed ranges cover all inserted text and the place of each deletion. They also cover each old
or new node, unless both trees have nodes of the same rules over just the same unedited text. So a
character outside them is inside the same rules as before. `replaced()` can list more, since any node
that examined an edited character gets a new id, even if it's parsed the same way again.

## Costs
bench/editor does an editor's work on generated files, in JSON and in a language of 25 rules. Each
time is for JSON and then for that language. An edit's time includes reading the changed ranges, the
replaced nodes and the nodes in the 4 KB around it.

| Text | A fresh parse | One keystroke | A call that replaces a word every 150 bytes |
|-|-|-|-|
| 100 KB | 3 and 4 ms | 0.012 and 0.014 ms | 3 and 2 ms |
| 1 MB | 16 and 34 ms | 0.02 and 0.025 ms | 21 and 35 ms |
| 5 MB | 80 and 165 ms | 0.09 ms | 110 and 210 ms |

In a large text, most of a keystroke goes to moving the bytes after it, since `parser.text` is one
string. A call moves them once however many edits it has. It's quickest if they go forward or
backward through the text, and takes a few times as long if they're shuffled. Deleting three lines
of every four from a log of 50 MB takes 0.5 s going forward and 0.7 s going backward, against 0.4 s
for a fresh parse. Such a call is meant to take at most five fresh parses, but one that edits every
line takes five or six if the lines have 12 bytes or fewer.

That language takes about 20 bytes of memory for each byte of text, and 30 while the word is
replaced. There's no limit on a text's size or depth, or on the number of rules. `Grammar.new` takes
about 0.1 ms for 25 rules, so make a grammar once and share it. bench/unusual.stet times some odd
cases, and bench/main.stet the demo's grammar.

Up to 31 rules get the quickest treatment. A grammar with over 40 takes 4 more bytes for each byte
of text, and any rules beyond 2,048 cost several times as much time and memory. These are fresh
parses of about 1 MB, with 500 keywords:

| Keywords | With a rule for each | In one rule |
|-|-|-|
| Each fails at a word's first letter | 53 ms and 26 MB | 51 ms and 21 MB |
| 20 begin with each letter, and half the words are keywords | 320 ms and 40 MB | 180 ms and 22 MB |

The size and order of a `:one_of` hardly matter. With all of Unicode's letters, 900 KB of Chinese
takes 45 ms, against 31 ms with two ranges.

A recovering list tries its item at each character that it passes over. So one stray comma at the
end of a row of 900 KB takes 1.1 to 1.8 s and 200 MB, typed or in a fresh parse, and up to about
310 MB for other numbers and ways of writing the row. If a rule of its own matches the row's cells
without the `;`, it takes 2 s and 450 MB, since that rule's match at each digit is kept. A skip of
`(!";" .)+` brings the first case down to 31 ms.

Repetitions that are nested in one rule cost about what they do with a hidden rule for each level,
at any depth, since the parser remembers each level as if it were one. With three kinds of bracket,
28 KB that has 3,000 unclosed ones takes 5 ms, or 13 ms with those rules written out. Levels cost a
little even where nothing fails, and count toward the 31, the 40 and the 2,048, after your own
rules. Each recovering list counts as one more rule.

With a few errors in 5 MB of those statements, a keystroke and the list of errors together take 0.3
to 0.8 ms, against 200 ms for a fresh parse, even if a failed attempt covers the whole text. A list
takes a step for each error, and for each node around one. It also goes over each rule that examined
an error's position, and remembers what that expected until an edit touches it. So the first list
for 100,000 unclosed `(` takes 30 ms, and the first for 700,000 errors takes 1.2 s, with a peak of
700 MB for the whole parser. Each later list of those takes 0.5 s.

Lines and columns take under 0.1 ms of a keystroke in 5 MB, however long the lines are. The first
list that has an error counts the whole text, which takes 2 ms. Later ones only count a few KB
around each edit and each error, and take a short step for every other 2 KB. With the errors listed
after each call, adding 100,000 short lines takes 5 s at the front of a text, and 4 s at its end.

Adding items at the front of a list takes up to about two and a half times the memory of adding them
at its end. These are for one call each:

| Items | At the front | At the end |
|-|-|-|
| 100,000 lines of 12 bytes | 105 MB | 52 MB |
| 50,000 objects in a JSON array | 57 MB | 44 MB |
| 100,000 lines of 12 bytes that make no nodes | 42 MB | 19 MB |

Four things can cost far more:
- **Tiny items that make no nodes, added where a rule or a level starts.** It keeps a result for
  each earlier front, in case you delete back to it. That's about 200 bytes for each call, so 100,000
  lines of 2 bytes take 23 MB at the front of a file, and 4 MB at its end. Bad text that's typed at
  the front of a recovering list takes about 500 bytes for each call.
- **Many attempts that each get far into a list,** as when most of a text is unclosed brackets. Each
  can go over a few hundred bytes of items, takes a step for each further 2 KB, and may keep a copy
  of those nodes. If a rule has a long word before such a list, each letter that the rule is tried
  at counts as an attempt. A recovering list tries its item and its skip at each character that it
  passes over, so 20,000 unclosed blocks take 0.5 s.
- **A parser that has been edited for a long time.** After a million scattered edits to 1 MB, it
  takes 100 bytes of memory for each byte of text. A new `Parser` is small again, but numbers its
  nodes afresh.
- **A very deep expression.** 100,000 levels work, but on 150,000 `Grammar.new` can run out of stack
  and panic, and it does so sooner on a small stack. Put a long list in one `:choice` or
  `:sequence`.

### Known shortfalls
These get the right answers, but more slowly than NOTES.md's rules allow. "Statements" and "arrays"
are the two recovering grammars above.

**A keystroke and its list of errors can take over a twentieth of a fresh parse,** though the 5 MB
have just one error:

| Text | A fresh parse | A key and its list | A way around it |
|-|-|-|-|
| Statements: 5,000,000 of `a` | 6 s and 2.5 GB | 5.6 s, with a peak of 3.9 GB | Skip `block / name`, for 35 ms and then 2 ms a key |
| 50,000 lines and a stray `x`, with a hidden `lines = line lines?` | 52 ms | 42 ms | Write `line*`, for 0.4 ms a key |
| Statements: a `?` inside 30,000 blocks | 430 ms | 49 ms | None is known |
| Statements: a key that opens or closes a block around them all | 460 ms | 42 ms | None is known |

**A run of unclosed brackets is slow.** With the arrays, 20,000 of `[` take 0.15 s to parse, and
then 0.5 s for each key and its list. 500 KB of them take 3.5 s and 580 MB, and their list takes
11 s more. With the statements, 20,000 of `{` take 0.1 s for each key. No way around it is known.

**So is a rule for a letter, in a word that's tried at each position.** Take `file = (email / .)*`,
`email = user "@"` and `user = letter+`, and a text with no `@`:

| Text | With `letter = [a-z]` | With `user = [a-z]+` |
|-|-|-|
| 100 lines of 999 `a` | 0.35 s and 120 MB | 0.1 s and 35 MB |
| 1,000 of those lines, with `letter` hidden | 1.6 s and 345 MB | 0.75 s and 345 MB |
| 500 lines of 199 `a` | 0.9 s and 245 MB | 40 ms and 5 MB |

With `email = (![ \n@] .)+ "@"`, 1,000 lines of 500 `漢` take 0.5 s and 135 MB. The way around it is
to pass over a word that fails. With `(email / [a-z]+ / .)*`, the 500 lines take 14 ms and 5 MB.

**Adding lines at the end of a text gets slower with every call.** A million calls that each add a
line of 100 bytes take 230 s and 2 GB. The first 100,000 take 2 s, and the last 100,000 take 51 s.
With 100 lines in each call, the million take 2 s.

## What's proved, and what's tested
These are proved of the parser that you call, for any accepted grammar, text and series of edits.
The proofs are about calls that return, so they don't rule out a panic or a hang.
- **Your tree is the one that a fresh parse gives.** It has the same rules, positions and nesting,
  and there's a syntax error exactly when that parse doesn't match the whole text. The error is at
  the furthest character examined, or the first left over. A fresh parse is the recursive definition
  in src/meaning.stet, which remembers nothing.
- **Your rules do what they say.** Each matches and makes nodes as src/expressions.stet defines for
  its body. That includes recovering lists and their error nodes.
- **Your errors are those of a fresh parse.** There's one for each of its error nodes, in order, or
  just one if there's no tree, so the list is empty exactly when there's a tree with no error node.
  Each has the right range, and its position and expectations depend only on the grammar and the
  current text. It's only tested that those two come from the right list's item, and that the
  expectations follow the literals, character sets, tokens and lookaheads that you wrote.
- **An error's lines and columns are those of its byte offsets,** as src/location.stet defines them
  by counting from the start of the current text. No two places in a text share a line and column,
  and they come in the same order as their offsets.
- **Asking for the errors leaves your tree alone,** and uses up no id. That later ids and counts are
  the same as if you hadn't asked is only tested.
- **No result is reused after an edit to what it examined,** even by lookahead or in a failed
  attempt.
- **A call makes all of its edits, in order.** Or else it names the first that doesn't fit, and
  changes nothing.
- **An id only ever stands for one node.** If a node has the id of one that the parser gave earlier,
  no edit has touched that node's text, and it has the same rule and size, at the position that the
  edits moved it to. The root of an empty text is left out of that, and always has the id 0.
- **Reading a tree gives what's in it,** through `root()`, `id()`, `rule()`, `range()`,
  `node_count()`, `children()` and `nodes_in(range)`.
- **A rule always consumes some text before it recurses or repeats.**

These are only tested, against a model that shares no code with the package:
- That no other result is discarded, and so that a node does keep its id whenever its result is
  kept. A parser that reused nothing would meet the proofs.
- That no id comes twice in one tree.
- The replaced nodes, `reused_nodes` and the four counts of work, which have to match exactly. The
  cases are random grammars, texts and edits, nested repetitions, lists that grow at the front, an
  editor's work, and ones that overflow the compact forms in which results and nodes are stored.
- The changed ranges, on random cases.
- Which grammars are refused, and that the error names a real fault.

Tests also check that a slower, plain parser in tests/plain gives the same answers, down to the ids.
That's the only check on the children of a node that `nodes_in` returned, whose own id, rule, range
and count are proved. How a node or an error is printed is only tested. So is that a parse ends
without a panic, to a depth of 100,000.

Nothing is proved about time or memory, and the known shortfalls take minutes or gigabytes. The
scripts in test/ only check these:
- A call with 100,000 edits to about 200 KB is quick, in several orders.
- A call that goes forward or backward through 20 or 50 MB, in lines of 60 bytes or more, takes at
  most five fresh parses.
- With up to 900 keywords, a rule for each takes at most ten times the time and memory of one rule.
- A set of up to 131,756 characters, in any order, takes at most five times as long as two ranges.
- A stray comma in a row of 900 KB, written in six ways, takes at most 5 s, which allows for a slow
  machine. It takes at most 300 MB, or 600 MB if the cells have a rule of their own.
- Random nests of repetitions take at most three times as long in one rule as in many.
- The front of a list takes at most three times the memory of its end. With the errors listed after
  each of 100,000 lines, it takes at most three times as long.
- In eight texts of 5 MB, with one line or millions, a keystroke and the list of errors average under
  a twentieth of a fresh parse. That isn't true of every text.

Some things that the proofs rely on are checked at run time, and would panic:
- Indexes, sums and conversions that the compiler couldn't prove safe.
- That results and nodes fit the compact forms in which they're stored, that a parse never goes back
  into the middle of a node, and that a tree begins with its root.
- That every rule which a failed attempt ran still has its result when the errors are listed.
- That the blocks whose lines are added up follow each other with no gap or overlap.
- A few other `require` and `panic` lines in src/, such as that a parse has sealed its last page.

The main claims are in src/parser.stet, src/grammar.stet and src/tree.stet, and
`stet prove --list-claims` lists them.

# Reviews
Bugs 1, 2, 3, 6 and 9 have been mended since these reviews, and the owner has answered their
questions. README.md gives today's figures for bugs 4, 5, 7, 8 and 10, as known shortfalls.

## 2027-01-08, at a9f65f4
I found no wrong answer, and no panic in a grammar that was accepted. I found five bugs in time or
memory. Each figure is from a program that imports the package, built by `stet build`.

### What I tried
- About 1,000 runs and 50,000 calls against a model of my own, written from README.md and NOTES.md.
  Trees, ids, replaced nodes and each error's range, position, expectations, lines and columns all
  agreed. Nothing was parsed differently outside the changed ranges, and asking for the errors
  changed no id or count. The runs had random grammars, some padded to 300 rules, and texts of up to
  about 10 KB with CR, LF, NUL, accents and emoji. They had refused edits and copied parsers too.
- 5 MB of JSON that was broken in seven ways, texts nested 3,000,000 deep, expressions nested
  100,000 deep, a choice of 200,000 words, and sessions of over 100,000 calls. I only timed these.

### Bugs, worst first
`list(item, end, skip)` is a recovering list, and `never` is a choice with no alternatives.

**1. One stray comma in a long row freezes the editor, and takes gigabytes.**

    file   = list(row, never, never)
    row    = number ("," number)* ";"
    number = [0-9]+                      (a token)

- Input: 300,000 of `12,` and then `1;`, which is 900 KB. Insert `,` before the `;`.
- Right: one error, without a frozen editor (rule 7 of NOTES.md). Before the comma, a fresh parse
  takes 55 ms and about 20 MB.
- Seen: one error, after **13 s and 2.7 GB** for that keystroke. A row of 90 KB takes 1.4 s and
  280 MB, and then 0.2 s for each key at its end. README.md warns of "many attempts that each get
  far into a list", but with thousands of unclosed brackets and half a second. This is one typo.

**2. Listing the errors makes adding at the front of a text slower with every call.**

    file = line*
    line = (!"\n" .)* "\n"

- Input: begin with `x`, which has one error. Make 100,000 calls that each insert `hello world\n` at
  0, and ask for the errors after each.
- Right: seconds. It takes 3 s without asking, or 7 s with asking if each line goes just before the
  `x`. README.md says that lines and columns take under 0.1 ms of a keystroke, even in 5 MB.
- Seen: **117 s**. A call and its list go from 0.04 ms to 2.5 ms, and `apply` itself is about half
  of that. If the text begins as 38,000 lines of 100 bytes and the `x`, it ends at 5 MB, where they
  take 2.8 ms against 31 ms for a fresh parse. That's an eleventh, and rule 14 allows a twentieth.

**3. One call that deletes or adds lines all through a large text takes minutes.**

    file = line*
    line = [ -~]* "\n"

- Input: n lines of 99 `x` and a line feed. In one call, delete three lines of every four, as a
  filter on a log would. Edit i deletes `100 * i..100 * i + 300`.
- Right: a few fresh parses at most. README.md says that there's no limit on a text's size, and that
  a call is quickest if its edits go forward, as these do.
- Seen: the time grows at least as the square of the size. At 50 MB it's also 16 s with the edits
  going backward, and 29 s to add 100 bytes to each line.

| Text | A fresh parse | The call |
|-|-|-|
| 5 MB | 0.03 s | 0.2 s |
| 20 MB | 0.09 s | 4.5 s |
| 50 MB | 0.25 s | 32 s |
| 100 MB | 0.5 s | **171 s** |

**4. Rule 14 fails for three more texts of 5 MB that have just one error.** A keystroke and its list
should average under a twentieth of a fresh parse. None of these is let off, since no error is
inside hundreds of thousands of rules.

| Grammar | Text | Keys | A fresh parse | A key and its list |
|-|-|-|-|-|
| README.md's statements | 5,000,000 of `a` | 5 of `a`, in the middle | 12 s, with a peak of 3.4 GB for the run | **4.7 s** |
| `file = lines`, a hidden `lines = line lines?`, and bug 3's `line` | 50,000 of its lines, and `x` | 100 of `x`, in the middle | 49 ms | 37 ms |
| README.md's statements | 1,220,000 of `b=1;`, 30,000 of `a={`, `?` and 30,000 of `}` | 100 of `?`, at the `?` | 410 ms | 44 ms |

**5. A run of unclosed brackets freezes both of README.md's recovering grammars.**
- Input: 20,000 of `[` with its arrays, or 20,000 of `{` with its statements. Type `1` at the end.
- Right: no frozen editor (rule 7). README.md gives 0.5 s for 20,000 unclosed blocks.
- Seen: **3 s for every keystroke**, in a text of 20 KB. A fresh parse of 500 KB of `[` takes 72 s.

### For the owner to decide
- **Do rules 7 and 14 cover the costs that README.md warns of?** NOTES.md has no such exception, so
  I counted bugs 1 and 5, and the first row of 4. If those are allowed, README.md needs their real
  figures, and the way around bug 1: with `(!";" .)+` as the skip, that keystroke takes 24 ms.
- **Should an error escape invisible characters?** With `file = "\u{feff}"? "a"`, the error for `?`
  has the byte order mark itself, so it reads as `expected "" or "a"`. A zero-width space and a
  no-break space aren't escaped either.
- **Is it all right that each error has its own copy of what's expected?** With a choice of 5,000
  words that isn't a token, 5,000 errors in 20 KB take 1.2 GB, and at least 2.6 s for each list.
- **Is README.md's figure for the deepest expression near enough?** It says some 200,000 levels, and
  `Grammar.new` panics on 150,000 of `:optional`.

## 2027-01-08, a second review, at 3a2df7d
I looked where the first review didn't. I found no wrong answer, and no panic in a grammar that was
accepted. I found five more bugs in time or memory, and number them on from the first five. Each
figure is from a separate project that adds the package by `stet add`, built by `stet build`.

### What I tried
- About 1,300 runs and 250,000 calls on random grammars, some with chains of 260 rules, and texts of
  up to 70,000 characters. The changed ranges had just the bytes that README.md gives, and no more.
  The replaced nodes, `reused_nodes` and the children of what `nodes_in` returns were right, and no
  id came twice. A model of my own kept up for 215,000 calls, and agreed on `evaluated` and on which
  nodes keep their ids. I didn't check `kept`, `discarded` or `reused`.
- The factor of three in rule 8, on 2,400 random grammars with 40 KB of repetitive text. It held,
  apart from differences of a few milliseconds. I tried rule 9 on 13 kinds of list, as told below.
- README.md's three examples, 16 tasks that each edit a copy of one parser, a million edits in one
  call, and the errors of ten kinds of expression, nested about as deep as `Grammar.new` can take.
  Memory stayed level through 400,000 calls that left a text the same size.

### Bugs, worst first
**6. Giving each keyword a rule makes a parse hundreds of times slower, and takes gigabytes.**

    file    = ((keyword / name) " ")*
    name    = [a-z]+
    keyword = K000 / K001 / ...
    K000    = "K000"                     (and so on)

- Input: 200,000 of `word` and a space, which is 1 MB. A grammar for SQL has hundreds of such rules.
- Right: no frozen editor, however the grammar is divided into rules (rules 7 and 8). With the same
  literals written in `keyword` itself, 500 of them take 38 ms and 17 MB. README.md only warns of
  "several times as much time and memory", and only beyond 256 rules.
- Seen: the table. With 500, even 100 KB takes 2.8 s and 800 MB, and then 30 ms for each keystroke.

| Keywords | A fresh parse | Peak memory |
|-|-|-|
| 25 | 0.04 s | 17 MB |
| 50 | 0.4 s | 48 MB |
| 100 | 2.8 s | 126 MB |
| 200 | **15 s** | 620 MB |
| 500 | **30 s** | **7.6 GB** |

**7. Giving a letter a rule can take a gigabyte for 100 KB, in a tree of one node.**

    file   = (email / .)*
    email  = user "@"
    user   = letter+
    letter = [a-z]

- Input: 100 lines that each have 999 of `a`, like encoded data in a page of markup. It has no error
  and no bracket.
- Right: no frozen editor (rules 7 and 8). With `user = [a-z]+`, it takes 70 ms and 24 MB.
- Seen: **3.6 s and 1 GB**. If `letter` is hidden, 1,000 such lines take 11 s, against 0.7 s with no
  such rule. Text that has no spaces by nature is slow too: with just `file`, and
  `email = (![ \n@] .)+ "@"`, 1,000 lines that each have 500 of `漢` take 3.4 s. README.md warns of
  this kind of cost, with half a second, so the first review's first question covers it.

**8. Adding lines at the end of a text gets slower with every call.**
- Input: bug 2's grammar and an empty text. Make a million calls that each add 99 `x` and a line
  feed at the end, as a viewer that follows a log would. Never ask for the errors.
- Right: about 20 s, at the rate of the first 100,000 calls. README.md says that there's no limit on
  a text's size, and that most of a keystroke goes to moving the bytes after it. Here there are none.
- Seen: **204 s**. The first 100,000 calls take 2 s, the fifth 13 s and the last 44 s, though only two
  rules run in a call. A fresh parse of all 100 MB takes 0.5 s.

**9. A large `:one_of` freezes the editor on text that isn't ASCII.**
- Input: `file = (word / .)*`, where `word` is one or more of a `:one_of` that has Unicode's 131,756
  letters, in order. The text is 100,000 of `漢字，`, which is 900 KB.
- Right: no frozen editor (rule 7). The same grammar takes 19 ms for 100,000 of `word` and a space,
  and README.md gives no cost for a set's size.
- Seen: a fresh parse takes **16 s**. Repeating a set of just U+4E00 to U+9FFF takes 4 s for 1 MB of
  those characters, against 17 ms for the same set as a `:range`.

**10. Rule 14 fails when the key closes or opens a block around the whole text.**
- Input: README.md's statements, and `?a={` followed by 1,250,000 of `b=1;`. Type `}` at the end and
  delete it, 50 times, and ask for the errors after each key. There's one error throughout.
- Right: under 18 ms for a key and its list, which is a twentieth of a fresh parse's 360 ms.
- Seen: 38 ms. With the `}` left in, deleting and retyping the `{` takes 45 ms for each key.

### For the owner to decide
- **Is 15 KB for each tree what you mean by "cheap to keep"?** I made 100,000 calls that each replace
  one name's letter, in 100 KB of README.md's statements. Keeping every tree, as an undo history
  might, takes 1.5 GB. Keeping only the first takes 18 MB.
- **Does rule 9's exception cover bad text that's typed at the front?** With README.md's statements,
  100,000 calls that each insert `?` take 54 MB at the front, and 4 MB at the end. That's 500 bytes
  for each call, where README.md gives 200. Two other lists took 3.3 times as much at the front. All
  three keep more results there, so I didn't count them as bugs. The other ten met the rule.

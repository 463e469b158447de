# Reviews

## 2027-01-08, at a9f65f4
I found no wrong answer, and no panic in a grammar that was accepted. I found five bugs in time or
memory. Each figure is from a program that imports the package, built by `stet build`.

### What I tried
- About 1,000 runs and 50,000 calls against a model of my own, written from README.md and NOTES.md.
  Trees, ids, replaced nodes and each error's range, position, expectations, lines and columns all
  agreed. Nothing was parsed differently outside the changed ranges, and asking for the errors
  changed no id or count. The runs had random grammars, some padded to 300 rules, and texts of up to
  about 10 KB with CR, LF, NUL, accents and emoji. They had refused edits and copied parsers too.
- 5 MB of JSON that was broken in seven ways, texts nested 3,000,000 deep, expressions nested
  100,000 deep, a choice of 200,000 words, and sessions of over 100,000 calls. I only timed these.

### Bugs, worst first
`list(item, end, skip)` is a recovering list, and `never` is a choice with no alternatives.

**1. One stray comma in a long row freezes the editor, and takes gigabytes.**

    file   = list(row, never, never)
    row    = number ("," number)* ";"
    number = [0-9]+                      (a token)

- Input: 300,000 of `12,` and then `1;`, which is 900 KB. Insert `,` before the `;`.
- Right: one error, without a frozen editor (rule 7 of NOTES.md). Before the comma, a fresh parse
  takes 55 ms and about 20 MB.
- Seen: one error, after **13 s and 2.7 GB** for that keystroke. A row of 90 KB takes 1.4 s and
  280 MB, and then 0.2 s for each key at its end. README.md warns of "many attempts that each get
  far into a list", but with thousands of unclosed brackets and half a second. This is one typo.

**2. Listing the errors makes adding at the front of a text slower with every call.**

    file = line*
    line = (!"\n" .)* "\n"

- Input: begin with `x`, which has one error. Make 100,000 calls that each insert `hello world\n` at
  0, and ask for the errors after each.
- Right: seconds. It takes 3 s without asking, or 7 s with asking if each line goes just before the
  `x`. README.md says that lines and columns take under 0.1 ms of a keystroke, even in 5 MB.
- Seen: **117 s**. A call and its list go from 0.04 ms to 2.5 ms, and `apply` itself is about half
  of that. If the text begins as 38,000 lines of 100 bytes and the `x`, it ends at 5 MB, where they
  take 2.8 ms against 31 ms for a fresh parse. That's an eleventh, and rule 14 allows a twentieth.

**3. One call that deletes or adds lines all through a large text takes minutes.**

    file = line*
    line = [ -~]* "\n"

- Input: n lines of 99 `x` and a line feed. In one call, delete three lines of every four, as a
  filter on a log would. Edit i deletes `100 * i..100 * i + 300`.
- Right: a few fresh parses at most. README.md says that there's no limit on a text's size, and that
  a call is quickest if its edits go forward, as these do.
- Seen: the time grows at least as the square of the size. At 50 MB it's also 16 s with the edits
  going backward, and 29 s to add 100 bytes to each line.

| Text | A fresh parse | The call |
|-|-|-|
| 5 MB | 0.03 s | 0.2 s |
| 20 MB | 0.09 s | 4.5 s |
| 50 MB | 0.25 s | 32 s |
| 100 MB | 0.5 s | **171 s** |

**4. Rule 14 fails for three more texts of 5 MB that have just one error.** A keystroke and its list
should average under a twentieth of a fresh parse. None of these is let off, since no error is
inside hundreds of thousands of rules.

| Grammar | Text | Keys | A fresh parse | A key and its list |
|-|-|-|-|-|
| README.md's statements | 5,000,000 of `a` | 5 of `a`, in the middle | 12 s, with a peak of 3.4 GB for the run | **4.7 s** |
| `file = lines`, a hidden `lines = line lines?`, and bug 3's `line` | 50,000 of its lines, and `x` | 100 of `x`, in the middle | 49 ms | 37 ms |
| README.md's statements | 1,220,000 of `b=1;`, 30,000 of `a={`, `?` and 30,000 of `}` | 100 of `?`, at the `?` | 410 ms | 44 ms |

**5. A run of unclosed brackets freezes both of README.md's recovering grammars.**
- Input: 20,000 of `[` with its arrays, or 20,000 of `{` with its statements. Type `1` at the end.
- Right: no frozen editor (rule 7). README.md gives 0.5 s for 20,000 unclosed blocks.
- Seen: **3 s for every keystroke**, in a text of 20 KB. A fresh parse of 500 KB of `[` takes 72 s.

### For the owner to decide
- **Do rules 7 and 14 cover the costs that README.md warns of?** NOTES.md has no such exception, so
  I counted bugs 1 and 5, and the first row of 4. If those are allowed, README.md needs their real
  figures, and the way around bug 1: with `(!";" .)+` as the skip, that keystroke takes 24 ms.
- **Should an error escape invisible characters?** With `file = "\u{feff}"? "a"`, the error for `?`
  has the byte order mark itself, so it reads as `expected "" or "a"`. A zero-width space and a
  no-break space aren't escaped either.
- **Is it all right that each error has its own copy of what's expected?** With a choice of 5,000
  words that isn't a token, 5,000 errors in 20 KB take 1.2 GB, and at least 2.6 s for each list.
- **Is README.md's figure for the deepest expression near enough?** It says some 200,000 levels, and
  `Grammar.new` panics on 150,000 of `:optional`.

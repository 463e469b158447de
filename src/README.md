# A map of src/
Start with parser.stet, which has the public calls and the main claims. Each file begins by saying
what it's for, and each name below is a .stet file.

| Job | Start with | The rest |
|-|-|-|
| Check a grammar, and compile it | grammar | name, levels, program, char_set, traits, automaton, glance |
| Parse | machine | its parts repeating, reusing and remembering, and terminals |
| Decide which stretches of a list to remember | stretches | shortcuts |
| Keep a result in one of five forms | forms | marks, settled, misses, shorts, entries, pages, outcome |
| Keep results in step with the text | memo | block, blocks, layout, extents, splice |
| Make, store and read nodes | tree | forest, builder, draft, walk |
| Edit the text | edits | rope, unedited |
| Report what changed | update | changes, difference |
| List the errors | errors | replay, notes, gist, expected, location, lines |
| Help with lists and bits | | growth, words |

## What never runs
These files only define the terms that the claims use. They may look like copies of the code, but
they're what it's checked against, so keep them apart from it.

| What they define | Files |
|-|-|
| A fresh parse, and what it expects | meaning, expressions, failures |
| What an automaton's states mean | plan |
| Which results the memo may have, and when one is right | ledger, truth |
| Nodes, however they're packed, and their ids | stored, sheet, numbering |

Nothing in proofs/ does any work at run time either. Each file there is a part of the module with
the same name, except that course.stet is the machine's.

// Times an editor's work on generated files, in two languages. The arguments are the files' sizes.
// It prints a digest of all that the editor read, and logs the times.

import random
import reparser { Edit, Grammar, Node, Parser, Range }
import ./typist { Language }

const keystroke_count = 5000
const screen_size = 4096

fn main() {
  var sizes = Env.args().map(arg => arg.to_int() else panic("each argument is a size in bytes"))
  if sizes.is_empty() { sizes = [100_000, 1_000_000, 5_000_000] }

  var total = 0s
  for size in sizes {
    for language in Language.all { total += work_on_file(language, size) }
  }

  Log.line("total {total.ms()} ms")
}

fn work_on_file(language: Language, size: Size) -> Duration {
  var rng = random.new(u64(size))
  text = language.file(edit rng, size)

  started = Clock.monotonic()
  var editor = Editor { parser: Parser.new(Grammar.new(language.rules()), text) }
  opened = Clock.monotonic()

  var keys = 0
  while keys < keystroke_count {
    for key in typist.burst(language, edit rng, editor.parser.text) {
      editor.apply([key])
      keys += 1
    }
  }

  typed = Clock.monotonic()
  for _ in 0..50 {
    editor.apply([typist.cut_or_paste(language, edit rng, editor.parser.text)])
  }

  for _ in 0..10 {
    for key in typist.open_and_undo(language, edit rng, editor.parser.text) { editor.apply([key]) }
  }

  pasted = Clock.monotonic()
  replacements = typist.replace_all(editor.parser.text)
  editor.apply(replacements)
  ended = Clock.monotonic()

  if not editor.has_tree { panic("the edits should leave a text that matches") }
  Console.print("{language.name} {size}: {replacements.size} replaced, digest {editor.digest}")
  Log.line("  open {opened - started}, a key {(typed - opened) / keys}, pastes {pasted - typed}")
  Log.line("  replace all {ended - pasted}")
  ended - started
}

type Editor { parser: Parser, has_tree: Bool = true, digest: u64 = 0 }

fn Editor.apply(edit self, edits: [Edit]) {
  update = @parser.apply(edits)
  work = update.work
  for count in [work.kept, work.discarded, work.reused, work.evaluated] { @note(count) }
  for range in update.changed_ranges { @note(range.start + 3 * range.end) }

  had_tree = replace(edit @has_tree, false)
  root = update.tree.root() catch error { return @note(error.at) }
  @has_tree = true

  at = edits[0].start
  @read(root.nodes_in(Range { start: at - screen_size / 2, end: at + screen_size / 2 }))
  if had_tree {
    replaced = update.replaced()
    @read(replaced.removed)
    @read(replaced.added)
  }
}

fn Editor.read(edit self, nodes: [Node]) {
  for node in nodes {
    range = node.range()
    @note(node.id() + node.rule().size + range.start + 3 * range.end)
  }
}

fn Editor.note(edit self, number: Int) { @digest = @digest *% 31 +% u64(number) }

// Times tiny texts, and grammars and edits that are unlike an editor's usual work.

import random
import reparser { Edit, Expr, Grammar, Parser, Rule }
import ./editor/code

fn main() {
  time("1,000 grammars of 25 rules", () => {
    rules = code.rules()
    List.filled_by(1000, _ => Parser.new(Grammar.new(rules), "").text.size).sum()
  })

  language = Grammar.new(code.rules())
  time("100,000 tiny texts, each with an edit", () => {
    List.filled_by(100_000, _ => edited(language, "fn f() \{}", [Edit.insert(3, "g")])).sum()
  })

  var rng = random.new(1)
  run = Expr.zero_or_more(:literal("a"))
  rescanning = repeating([:choice([:sequence([run, :literal("b")]), :any_char])])
  time("a run of 50 KB that's rescanned", () => edited(rescanning, "a".repeat(50_000), []))

  nested = repeating([:sequence([:literal("("), :optional(:rule("r0")), :literal(")")])])
  time("a nest of 200,000", () => {
    edited(nested, "(".repeat(200_000) + ")".repeat(200_000), [Edit.insert(200_000, "()")])
  })

  chars = repeating([:any_char])
  time("a node for each byte of 1 MB, and 5,000 edits in no order", () => {
    edits = List.filled_by(5000, _ => Edit.insert(rng.below(1_000_000), "b"))
    edited(chars, "a".repeat(1_000_000), edits)
  })

  time("2,000 rules that are tried in turn", () => {
    many = repeating(List.filled_by(2000, index => Expr.literal("{index};")))
    text = List.filled_by(2000, _ => "{rng.below(2000)};").join("")
    edited(many, text, [Edit.insert(0, "1;")])
  })
}

// A grammar for any number of matches of these rules.
fn repeating(bodies: [Expr]) -> Grammar {
  items = List.filled_by(bodies.size, index => Rule { name: "r{index}", body: bodies[index] })
  any_item = Expr.choice(items.map(item => Expr.rule(item.name)))
  Grammar.new([Rule { name: "top", body: :zero_or_more(any_item) }] + items)
}

fn edited(grammar: Grammar, text: Str, edits: [Edit]) -> Int {
  var parser = Parser.new(grammar, text)
  update = parser.apply(edits)
  update.work.kept + update.work.reused + update.replaced().added.sum(node => node.id())
}

fn time<E>(title: Str, work: fn() -> Int fails E) fails E {
  started = Clock.monotonic()
  digest = work()
  Console.print("{title}: {(Clock.monotonic() - started).ms()} ms (digest {digest})")
}

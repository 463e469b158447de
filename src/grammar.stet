// Grammars as callers write them, and their translation into a Program.

import ./automaton { Automaton, are_rules_first }
import ./char_set { CharSet }
import ./expected { Role }
import ./expressions {
  Chain, built_op_is_right, chain_goes_on, error_body, error_body_is_right, is_built_for,
  is_error_rule, means, means_chain,
}
import ./levels { Setting }
import ./name { Name, error_name }
import ./program { Op, Program }

// A parsing expression.
pub type Expr =
  | literal(Text)
  | range(Char, Char)  // One character from the first to the second, inclusive.
  | one_of(Text)       // One of this text's characters.
  | any_char
  | rule(Text)  // The rule with this name.
  | sequence(List<Expr>)
  | choice(List<Expr>)  // The first alternative that matches.
  | optional(Expr)
  | zero_or_more(Expr)  // A repetition takes all that it can, and never gives any back.
  | one_or_more(Expr)
  | followed_by(Expr)  // A lookahead consumes nothing, and makes no nodes.
  | not_followed_by(Expr)
  // An item, an end and a skip. It matches as `(item / error)*` would, where
  // `error = (!item !end (skip / .))+` is a rule that makes a node.
  | recovering_list(Expr, Expr, Expr)

// A hidden rule makes no node of its own, so the nodes inside it go to the rule that used it. An
// error expects a token by its name, and never anything inside it.
pub data Rule { name: Text, body: Expr, is_hidden: Bool = false, is_token: Bool = false }

// Why a grammar was refused. Each Text is the name of a rule.
pub type GrammarError =
  | no_rules
  | hidden_start(Text)
  | duplicate_rule(Text)
  | unknown_rule(Text)
  | backward_range(Char, Char)
  | left_recursion(Text)
  | empty_repetition(Text)

GrammarError is Shown {
  fn text(self) -> Text {
    match self {
      :no_rules => "the grammar has no rules"
      :hidden_start(name) => "the first rule, {name}, makes the root, so it can't be hidden"
      :duplicate_rule(name) => "there are two rules named {name}"
      :unknown_rule(name) => "there's no rule named {name}"
      :backward_range(low, high) => "the range from {low} to {high} is backward"
      :left_recursion(name) => "the rule {name} can reach itself without consuming any text"
      :empty_repetition(name) => "the rule {name} repeats something that can match no text"
    }
  }
}

// A grammar that has been checked. Its copies share their memory.
pub type Grammar {
  internal readonly names: Frozen<List<Name>>,
  internal readonly program: Frozen<Program>,
  internal readonly automaton: Frozen<Automaton>,
  internal readonly roles: Frozen<List<Role>>,  // By operation.
  // The operation of each recovering list's item.
  internal readonly list_items: Frozen<List<Size>>,
}
  // Its tables do what its operations do, and a name tells which rule made a node.
  claim @automaton.runs(@program.value, @names.value) and are_distinct(@names.value)
  claim @program.ops.first() is some(:rule(_, true)) and @names.value.first()?.list is none

pub spec fn are_distinct(names: [Name]) -> Bool {
  every index, name in names { names.find(name) == index }
}

// Whether a rule's operation does what its body says, and makes a node unless it's hidden.
pub spec fn is_translation(program: Program, names: [Text], rule: Rule, op: Int) -> Bool {
  program.ops.get(op) is some(:rule(body, makes_node))
    and makes_node != rule.is_hidden
    and means(program, names, rule.body, body)
}

// Checks a list of rules. The first is the start rule, which has to match the whole of a text.
pub fn Grammar.new(rules: [Rule]) -> Grammar fails GrammarError {
  // Each rule does what it was written to do.
  claim if succeeds {
    result.names.value.size >= rules.size
      and are_names_of(result.names.value, rules.map(rule => rule.name))
      and every op, rule in rules {
        is_translation(result.program.value, rules.map(each => each.name), rule, op)
      }
  }

  start = rules.first() else fail :no_rules
  if start.is_hidden { fail :hidden_start(start.name) }

  // The rule that each operation is in. The lists' error rules come just after the caller's.
  var owners = List.filled_by(rules.size, index => index)
  for index, rule in rules { owners.grow_by(list_count(rule.body), index) }

  // Each rule's place is held for it, so that a body can refer to a later rule.
  own_names = rules.map(rule => rule.name)
  names = with_error_names(own_names, owners.size - rules.size)
  var translator = Translator {
    ops: names.map(_ => Op.rule(0, false)),
    roles: rules.map(role_of_rule) + List.filled_by(names.size - rules.size, _ => Role.silent),
    rule_ops: positions_of(own_names),
    names: proof_only(own_names),
    rule_count: names.size,
  }

  if names.size > rules.size and own_names.has(error_name) { fail :duplicate_rule(error_name) }

  for index, rule in rules {
    invariant every done in 0..index {
      translator.ops[done] is :rule(body, makes_node)
        and makes_node != rules[done].is_hidden
        and translator.has_op_for(rules[done].body, body)
    }

    body = translator.add_expr(rule.body, :outside)
    translator.ops[index] = :rule(body, not rule.is_hidden)
    owners.grow_to(translator.ops.size, index)
  }

  program = Program.new(translator.finished_ops()) catch endless {
    match endless {
      :left_recursion(op) => fail :left_recursion(rules[owners[op]].name)
      :empty_repeat(op) => fail :empty_repetition(rules[owners[op]].name)
    }
  }

  automaton = Frozen.of(Automaton.new(program, names))
  Grammar {
    names: Frozen.of(names),
    program: Frozen.of(program),
    automaton,
    roles: Frozen.of(translator.roles),
    list_items: Frozen.of(translator.list_items),
  }
}

fn role_of_rule(rule: Rule) -> Role {
  if rule.is_token { :expects(:token(rule.name)) } else { :plain }
}

// For the operation that stands for all of an expression.
fn role_of(expr: Expr) -> Role {
  match expr {
    :literal(text) => :expects(:literal(text))
    :range(low, high) => :expects(:range(low, high))
    :one_of(chars) => :expects(:one_of(chars))
    :any_char => :expects(:any_char)
    :not_followed_by(_) => :silent
    :rule(_) | :sequence(_) | :choice(_) | :optional(_) | :followed_by(_) => :plain
    :zero_or_more(_) | :one_or_more(_) | :recovering_list(_, _, _) => :plain
  }
}

fn list_count(expr: Expr) -> Size {
  match expr {
    :literal(_) | :range(_, _) | :one_of(_) | :any_char | :rule(_) => 0
    :sequence(parts) | :choice(parts) => parts.sum(part => list_count(part))
    :optional(inner) | :zero_or_more(inner) | :one_or_more(inner) => list_count(inner)
    :followed_by(inner) | :not_followed_by(inner) => list_count(inner)
    :recovering_list(item, end, skip) => 1 + list_count(item) + list_count(end) + list_count(skip)
  }
}

// Whether these are the caller's names, and then one for each list's error rule.
pub spec fn are_names_of(names: [Name], own_names: [Text]) -> Bool {
  every index, name in names {
    if own_names.get(index) is some(text) {
      name.text == text and name.list is none
    } else {
      name.text == "error" and name.list == index - own_names.size
    }
  }
}

fn with_error_names(own_names: [Text], count: Size) -> List<Name> {
  claim result.size == own_names.size + count and are_names_of(result, own_names)

  own_names.map(text => Name { text })
    + List.filled_by(count, list => Name { text: error_name, list })
}

fn positions_of(names: [Text]) -> Map<Text, Size> fails GrammarError {
  claim if succeeds {
    (every index, name in names { names.find(name) == index })
      and every name, index in result { names.find(name) == index }
  }

  var positions = Map<Text, Size>()
  for index, name in names {
    if positions.has(name) { fail :duplicate_rule(name) }
    positions[name] = index
  }

  positions
}

// These two are for the plain parser in tests/plain, and callers can't reach them.
pub fn program_of(grammar: Grammar) -> read Program { grammar.program.value }
pub fn names_of(grammar: Grammar) -> Frozen<List<Name>> { grammar.names }

// `rule_ops` and `names` only have the caller's rules, and `rule_count` has the error rules too.
type Translator {
  ops: List<Op>,
  roles: List<Role>,
  rule_ops: Map<Text, Size>,
  error_bodies: List<Size> = [],  // This and the next are by list.
  list_items: List<Size> = [],
  names: ProofOnly<List<Text>>,
  rule_count: Size,
}
  claim every name, op in @rule_ops { @names.find(name) == op }
  claim @rule_ops.size == @names.size <= @rule_count and are_rules_first(@ops, @rule_count)

// Whether a program has all these operations, apart from those of the caller's rules.
spec fn Translator.is_part_of(self, program: Program) -> Bool {
  @ops.size <= program.ops.size
    and (every op in @rule_count..@ops.size { program.ops[op] == @ops[op] })
    and every list, body in @error_bodies {
      program.ops.get(@names.size + list) == :rule(body, true)
    }
}

// Puts each error rule in the place that was held for it.
fn Translator.finished_ops(self) -> List<Op> {
  require @rule_ops.size + @error_bodies.size == @rule_count
  claim result[..@names.size] == @ops[..@names.size] and are_rules_first(result, @rule_count)
  claim every program: Program {
    if program.ops == result { @is_part_of(program) }
  }

  var ops = copy @ops
  for list, body in @error_bodies { ops[@rule_ops.size + list] = :rule(body, true) }

  ops
}

spec fn Translator.has_op_for(self, expr: Expr, op: Int) -> Bool {
  every program: Program {
    if @is_part_of(program) { means(program, @names, expr, op) }
  }
}

spec fn Translator.has_chain(self, chain: Chain, op: Int) -> Bool {
  every program: Program {
    if @is_part_of(program) { means_chain(program, @names, chain, op) }
  }
}

spec fn Translator.extends(self, earlier: Translator) -> Bool {
  @names == earlier.names
    and @rule_count == earlier.rule_count
    and earlier.ops.is_prefix_of(@ops)
    and earlier.error_bodies.is_prefix_of(@error_bodies)
}

// Adds the operations for an expression, and returns the one that stands for all of it.
fn Translator.add_expr(edit self, expr: Expr, setting: Setting) -> Size fails GrammarError {
  claim if succeeds { @extends(old self) and @has_op_for(expr, result) }

  op = @add_ops(expr, setting)
  prove every program: Program {
    if @is_part_of(program) { means(program, @names, expr, op) }
  } by {
    if @is_part_of(program) { built_op_is_right(program, @names, expr, op) }
  }

  if levels.is_level(expr, setting) { @add_level(op, proof_only(expr)) } else { op }
}

// A level is a hidden rule that has no name.
fn Translator.add_level(edit self, body: Size, expr: ProofOnly<Expr>) -> Size {
  proved require @has_op_for(expr, body)
  claim @extends(old self) and @has_op_for(expr, result)

  @add(:rule(body, false))
}

fn Translator.add_ops(edit self, expr: Expr, setting: Setting) -> Size fails GrammarError {
  claim if succeeds {
    @extends(old self) and every program: Program {
      if @is_part_of(program) { is_built_for(program, @names, expr, result) }
    }
  }

  op: Op = match expr {
    :literal(text) => :literal(text)
    :range(low, high) => {
      if low > high { fail :backward_range(low, high) }
      :char_in(CharSet.of_range(low, high))
    }
    :one_of(text) => :char_in(CharSet.of_chars(text))
    :any_char => any_char()
    :rule(name) => return @rule_ops.get(name) else fail :unknown_rule(name)
    :sequence([]) => :literal("")
    :sequence(parts) => return @add_chain(parts, false, setting)
    :choice([]) => :char_in(CharSet.of_chars(""))
    :choice(options) => return @add_chain(options, true, setting)
    :optional(inner) => :choice(@add_expr(inner, setting.of_part()), @add(:literal("")))
    :zero_or_more(inner) => :repeat(@add_expr(inner, setting.of_item()))
    :one_or_more(inner) => {
      item = @add_expr(inner, setting.of_item())
      :sequence(item, @add(:repeat(item)))
    }
    :followed_by(inner) => {
      wanted = @add_expr(inner, setting.of_part())
      :unless(@add(:unless(wanted)))
    }
    :not_followed_by(inner) => :unless(@add_expr(inner, setting.of_part()))
    :recovering_list(item, end, skip) => {
      // The error rule repeats all three, so each is like the item of a nested repetition.
      (item_op, end_op) = (@add_expr(item, :inner_item), @add_expr(end, :inner_item))
      error = @add_error_rule(
        item_op,
        end_op,
        @add_expr(skip, :inner_item),
        proof_only(ListParts { item, end, skip }),
      )
      :repeat(@add(:choice(item_op, error)))
    }
  }

  @add(op, role_of(expr))
}

spec data ListParts { item: Expr, end: Expr, skip: Expr }

fn any_char() -> Op { :char_in(CharSet.of_range('\u{0}', '\u{10FFFF}')) }

// Adds `error = (!item !end (skip / .))+`. It shares the list's item, since a copy would double the
// grammar's size for each list that's nested.
fn Translator.add_error_rule(
  edit self,
  item: Size,
  end: Size,
  skip: Size,
  parts: ProofOnly<ListParts>,
) -> Size {
  spec error = error_body(parts.item, parts.end, parts.skip)

  proved require @has_op_for(parts.item, item)
    and @has_op_for(parts.end, end)
    and @has_op_for(parts.skip, skip)
  claim @extends(old self) and every program: Program {
    if @is_part_of(program) { is_error_rule(program, @names, error, result) }
  }

  bad_text = @add(:choice(skip, @add(any_char())))
  unless_end = @add(:sequence(@add(:unless(end)), bad_text))
  step = @add(:sequence(@add(:unless(item)), unless_end))
  body = @add(:sequence(step, @add(:repeat(step))))
  @error_bodies.push(body)
  @list_items.push(item)
  prove every program: Program {
    if @is_part_of(program) { means(program, @names, error, body) }
  } by {
    if @is_part_of(program) {
      error_body_is_right(program, @names, parts.item, parts.end, parts.skip, body)
    }
  }

  @rule_ops.size + @error_bodies.size - 1
}

// Links one or more expressions in pairs, each with all that come after it.
fn Translator.add_chain(edit self, exprs: [Expr], is_choice: Bool, setting: Setting) -> Size
    fails GrammarError {
  claim if succeeds {
    @extends(old self) and @has_chain(Chain { exprs, first: 0, is_choice }, result)
  }

  settings = setting.of_parts(exprs, is_choice)
  var chain = @add_expr(exprs[exprs.size - 1], settings[exprs.size - 1])

  for index in reverse 0..exprs.size - 1 {
    invariant @extends(old self) and @has_chain(Chain { exprs, first: index, is_choice }, chain)

    rest = chain
    first = @add_expr(exprs[index], settings[index])
    chain = @add(if is_choice { :choice(first, rest) } else { :sequence(first, rest) })
    spec longer = Chain { exprs, first: index, is_choice }
    prove every program: Program {
      if @is_part_of(program) { means_chain(program, @names, longer, chain) }
    } by {
      if @is_part_of(program) { chain_goes_on(program, @names, longer, first, rest, chain) }
    }
  }

  chain
}

fn Translator.add(edit self, take op: Op, take role: Role = :plain) -> Size {
  proved require op is not :rule(_, true)
  claim @extends(old self) and @error_bodies == old @error_bodies
  claim @ops == old @ops + [op] and result == old @ops.size

  @ops.push(op)
  @roles.push(role)
  @ops.size - 1
}

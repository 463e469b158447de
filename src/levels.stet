// Decides which parts of a rule are its levels, whose results are remembered as a hidden rule's
// are. Repetitions go over the same text again and again when what's around them fails late. If
// their items were worked out each time, the costs of nested ones would multiply.

import ./grammar { Expr }

// The heaviest items that aren't levels. The second allows for "any character but this one".
const max_outer_weight = 12
const max_inner_weight = 4

// A literal or a set of characters weighs one more for each of these.
const bytes_per_weight = 16

// Where an expression is in its rule.
pub type Setting =
  | outside     // It isn't in a repetition.
  | outer_item  // It's the item of a repetition that's outside.
  | inner_item  // It's the item of any other, or a part of a recovering list.
  | in_item
  | adrift  // It's in an item, after a part whose size can vary, so many items may lead to it.

pub fn Setting.of_part(self) -> Setting {
  if self is :outer_item | :inner_item { :in_item } else { self }
}

pub fn Setting.of_item(self) -> Setting {
  if self is :outside { :outer_item } else { :inner_item }
}

// For each option of a choice, or each part of a sequence.
pub fn Setting.of_parts(self, parts: [Expr], is_choice: Bool) -> List<Setting> {
  var settings = List<Setting>(), next = @of_part()
  for part in parts {
    settings.push(next)
    if next is :in_item and not is_choice and can_vary(part) { next = :adrift }
  }

  settings
}

fn can_vary(part: Expr) -> Bool {
  not is_terminal(part) and part is not :followed_by(_) | :not_followed_by(_)
}

fn is_terminal(expr: Expr) -> Bool { expr is :literal(_) | :range(_, _) | :one_of(_) | :any_char }

pub fn is_level(expr: Expr, setting: Setting) -> Bool {
  match setting {
    :outside | :in_item => false
    :outer_item => weight(expr) > max_outer_weight
    :inner_item => weight(expr) > max_inner_weight
    // A run of one terminal is quick enough to read again.
    :adrift => expr is :recovering_list(_, _, _)
      or expr is :zero_or_more(item) | :one_or_more(item) and not is_terminal(item)
  }
}

// Roughly how many steps an attempt can take. A repetition makes any item too heavy.
fn weight(expr: Expr) -> Int {
  match expr {
    :literal(text) | :one_of(text) => 1 + text.size / bytes_per_weight
    :range(_, _) | :any_char | :rule(_) => 1
    :sequence(parts) | :choice(parts) => 1 + parts.sum(part => weight(part))
    :optional(inner) | :followed_by(inner) | :not_followed_by(inner) => 1 + weight(inner)
    :zero_or_more(_) | :one_or_more(_) | :recovering_list(_, _, _) => max_outer_weight + 1
  }
}

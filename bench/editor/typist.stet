// Plans the edits that someone makes to a file.

import random { Rng }
import reparser { Edit, Rule }
import ./code
import ./records
import ./words { common_word, word }

// A line can be typed after a `line_end`, a word comes after a `word_lead`, and each of the file's
// top items comes after the newline of an `item_lead`.
pub table Language | line_end: Str | word_lead: Str | item_lead: Str | opener: Str {
  json             | "\",\n"       | "  \""         | "\n  \{"       | "\""
  code             | ";\n"         | "let "         | "\nfn "        | "/*"
}

pub fn Language.rules(self) -> List<Rule> {
  match self {
    :json => records.rules()
    :code => code.rules()
  }
}

pub fn Language.file(self, edit rng: Rng, size: Size) -> Text {
  match self {
    :json => records.file(edit rng, size)
    :code => code.file(edit rng, size)
  }
}

fn Language.line(self, edit rng: Rng) -> Text {
  match self {
    :json => "    {records.member(edit rng, 4)},\n"
    :code => "  {code.statement(edit rng, 3)}\n"
  }
}

// Returns about 30 keystrokes at one place, which leave a text that matches again.
pub fn burst(language: Language, edit rng: Rng, text: Str) -> List<Edit> {
  require text.contains(language.line_end), text.contains(language.word_lead)

  var keys = List<Edit>()
  if rng.below(2) == 0 {
    at = somewhere_after(language.line_end, edit rng, text)
    type_in(language.line(edit rng), at, edit rng, edit keys)
    return keys
  }

  at = somewhere_after(language.word_lead, edit rng, text)
  var size = text.bytes[at..].find_in_or_end(ascii_set(" \""))
  for _ in 0..3 {
    for end in reverse at..at + size { keys.push(Edit.delete(end, end + 1)) }
    next = word(edit rng)
    type_in(next, at, edit rng, edit keys)
    size = next.size
  }

  keys
}

// Now and then it hits a wrong key, and backspaces.
fn type_in(text: Str, start: Int, edit rng: Rng, edit keys: List<Edit>) {
  var at = start
  for char in text.chars {
    if rng.below(20) == 0 { keys.extend([Edit.insert(at, "q"), Edit.delete(at, at + 1)]) }
    keys.push(Edit.insert(at, "{char}"))
    at += char.utf8_size()
  }
}

// Cuts a few KB of whole items, or pastes a copy of them somewhere else.
pub fn cut_or_paste(language: Language, edit rng: Rng, text: Str) -> Edit {
  require text.contains(language.item_lead)

  lead = language.item_lead
  start = somewhere_after(lead, edit rng, text) - lead.size
  least = min(start + 1000 + rng.below(3000), text.size)
  end = text.bytes[least..].find_bytes(lead).map(offset => least + offset) else start
  if rng.below(2) == 0 { return Edit.delete(start, end) }
  Edit.insert(somewhere_after(lead, edit rng, text) - lead.size, text[start..end])
}

// Opens a string or a comment, and then undoes that.
pub fn open_and_undo(language: Language, edit rng: Rng, text: Str) -> List<Edit> {
  require text.contains(language.line_end)

  at = somewhere_after(language.line_end, edit rng, text)
  opener = if rng.below(2) == 0 { "\"" } else { language.opener }
  [Edit.insert(at, opener), Edit.delete(at, at + opener.size)]
}

pub fn replace_all(text: Str) -> List<Edit> {
  replacement = "grand_sum"
  var edits = List<Edit>()
  for index, found in text.bytes.find_all_bytes(common_word) {
    start = found + index * (replacement.size - common_word.size)
    edits.push(Edit { start, end: start + common_word.size, text: replacement })
  }

  edits
}

fn somewhere_after(lead: Str, edit rng: Rng, text: Str) -> Int {
  require text.contains(lead)

  loop {
    start = rng.below(text.size)
    if text.bytes[start..].find_bytes(lead) is some(offset) { return start + offset + lead.size }
  }
}

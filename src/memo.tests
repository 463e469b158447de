import ./outcome { Outcome }

const one_rule = LevelKeys.new(1, 0)

// A step's numbers are reduced to fit the text.
type Step = put(u8, u8, Bool) | replace(u8, u8, u8)

fn entry_examining(examined: Size, revision: Size) -> Entry {
  Entry { key: 0, outcome: Outcome.mismatched(examined), revision }
}

// Tells results apart, by a long one's revision or a short one's size.
fn Memo.label_at(edit self, at: Size) -> Int? {
  offset = @seek(at)
  if @block.shorts.find(0, offset) is some(slot) { return @block.shorts.slots[slot].size }
  @get(0, at).map(entry => entry.revision % 256)
}

test "a memo behaves like a list with a result for each position" (steps: List<Step>) {
  var memo = Memo.new(20, each(1, 3, 8, 100), one_rule)
  var plain: List<Entry?> = List.filled_by(21, _ => none)
  for revision, step in steps {
    match step {
      :put(place, length, is_short) => {
        at = Int(place) % plain.size
        if plain[at] is not none { continue }  // A parse only works out what it can't recall.
        entry = entry_examining(1 + Int(length) % (plain.size - at), revision)
        if is_short and entry.outcome.examined <= max_examined {
          offset = memo.seek(at)
          memo.put_short(
            offset,
            Short.new(0, u8(revision % 256), u8(entry.outcome.examined)),
            proof_only([]),
          )
        } else {
          memo.put(at, entry)
        }

        plain[at] = entry
      }
      :replace(place, removed, added) => {
        start = Int(place) % plain.size
        end = start + Int(removed) % (plain.size - start)
        memo.apply(Splice { start, end, new_end: start + added % 20 })

        plain.remove_range(start, end)
        for _ in 0..added % 20 { plain.insert(start, none) }
        for at in 0..start {
          is_reached = plain[at] is some(entry) and at + entry.outcome.examined > start
          if is_reached and (end > start or added % 20 > 0) { plain[at] = none }
        }
      }
    }

    for at, entry in plain {
      expect memo.label_at(at) == entry.map(each => each.revision % 256)
    }

    expect memo.result_count == plain.count(entry => entry is not none)
  }
}

test "blocks are split as the text grows, and merged as it shrinks" {
  var memo = Memo.new(0, 10, one_rule)
  for size in 0..1000 {
    memo.apply(Splice { start: size, end: size, new_end: size + 1 })
  }

  expect memo.blocks.count() == 100

  // This deletes nine bytes in every ten.
  for kept in 1..=100 {
    memo.apply(Splice { start: kept, end: kept + 9, new_end: kept })
  }

  expect memo.text_size == 100 and memo.blocks.count() <= 20
}

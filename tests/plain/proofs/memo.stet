part of memo

spec fn Block.has_only_survivors(self, earlier: Memo, splice: Splice) -> Bool {
  every slot, entry in @entries {
    earlier.has_survivor(splice, slot.op, @start + slot.offset, entry)
  }
}

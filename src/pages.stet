// The pages that hold the nodes of one block's short results. A result names its page by a number
// from 1, and the page is let go once no result does.

import ./forest { Piece }
import ./ledger { Ledger }
import ./shorts { Short }

pub const no_page = 0

// A page that has users is only missing while it's still a draft.
data Use {
  page: Frozen<Piece>? = none,
  user_count: Int = 0,
  slots: ProofOnly<SpecSet<Int>> = proof_only(SpecSet<Int>()),
}

pub type Pages { uses: List<Use> = [], pub readonly draft_number: u8 = no_page }
  claim every use in @uses { use.slots.size() <= use.user_count }
  claim @draft_number == no_page
    or @draft_number <= @uses.size and @uses[@draft_number - 1].page is none

pub spec fn Pages.page_of(self, number: Int) -> Frozen<Piece>? {
  if 0 < number <= @uses.size { @uses[number - 1].page } else { none }
}

// Whether the page and the cell that a result names have its nodes.
pub spec fn Pages.have_nodes_of(self, short: Short, ledger: Ledger) -> Bool {
  if short.page == no_page { return short.nodes.size == 0 }
  if @page_of(short.page) is some(page) { return is_page_of(short, page.value, ledger) }
  short.page == @draft_number and short.cell() > 0 and ledger.draft.get(short.cell()) == short.nodes
}

pub spec fn is_page_of(short: Short, page: Piece, ledger: Ledger) -> Bool {
  page.is_among_with_sources(ledger.pages)
    and page.has_cell(short.cell())
    and page.sheet.contents[short.cell()] == short.nodes
}

// Whether the result in a slot is counted among the users of a page, which is kept while it is.
pub spec fn Pages.are_used_by(self, number: Int, slot: Int) -> Bool {
  number == no_page or 0 < number <= @uses.size and @uses[number - 1].slots.has(slot)
}

// Whether each page that had users, other than this slot, is still there for them.
pub spec fn Pages.keep_users_of(self, earlier: Pages, except_slot: Int) -> Bool {
  every number: Int, slot: Int {
    if number != no_page and slot != except_slot and earlier.are_used_by(number, slot) {
      @are_used_by(number, slot) and identical(@page_of(number), earlier.page_of(number))
    }
  }
}

pub spec fn Pages.are_among(self, ledger: Ledger) -> Bool {
  every use in @uses {
    if use.page is some(page) { page.is_among_with_sources(ledger.pages) }
  }
}

pub fn Pages.new() -> Pages {
  claim result.draft_number == no_page and every ledger: Ledger { result.are_among(ledger) }

  Pages {}
}

// Returns none for the draft.
pub fn Pages.get(self, number: u8) -> read Frozen<Piece>? {
  claim identical(result, @page_of(number))

  @uses[number - 1].page
}

// Both of these return none if every number is taken. Otherwise the caller has to add a user.
pub fn Pages.number_draft(edit self) -> u8? {
  claim @keep_users_of(old self, 0)
    and @draft_number == (result else old @draft_number)
    and result != no_page
  claim every ledger: Ledger {
    if (old self).are_among(ledger) { @are_among(ledger) }
  }

  @draft_number = try @free_number()
  @draft_number
}

pub fn Pages.number(edit self, page: Frozen<Piece>, ledger: ProofOnly<Ledger>) -> u8? {
  proved require @draft_number == no_page
    and @are_among(ledger)
    and page.is_among_with_sources(ledger.pages)
  claim @keep_users_of(old self, 0) and @draft_number == no_page and @are_among(ledger)
  claim if result is some(number) {
    @page_of(number) is some(same)
      and same.sheet == page.sheet
      and same.is_among_with_sources(ledger.pages)
  }

  if @uses.find_last_where(use => use.page?.serial == page.serial) is some(index) {
    return u8(index + 1)
  }

  number = try @free_number()
  @uses[number - 1].page = page
  number
}

fn Pages.free_number(edit self) -> u8? {
  claim @keep_users_of(old self, 0) and @draft_number == old @draft_number
  claim if result is some(number) {
    0 < number <= @uses.size
      and @uses[number - 1].page is none
      and @uses[number - 1].slots.size() == 0
  }

  claim every ledger: Ledger {
    if (old self).are_among(ledger) { @are_among(ledger) }
  }

  number = try u8.of(1 + (@uses.find_where(use => use.user_count == 0) else @uses.size))
  @uses.grow_to(number, Use {})
  @uses[number - 1].page = none
  number
}

pub fn Pages.seal_draft(edit self, page: Frozen<Piece>) {
  claim @draft_number == no_page and identical(@page_of(old @draft_number), some(page))
  claim every number: Int {
    number == old @draft_number or identical(@page_of(number), (old self).page_of(number))
  }

  claim every number: Int, slot: Int {
    @are_used_by(number, slot) == (old self).are_used_by(number, slot)
  }

  claim every ledger: Ledger {
    if (old self).are_among(ledger) and page.is_among_with_sources(ledger.pages) {
      @are_among(ledger)
    }
  }

  @uses[@draft_number - 1].page = page
  @draft_number = no_page
}

pub inline fn Pages.add_user(edit self, number: u8, slot: u16) {
  claim @keep_users_of(old self, 0)
    and @draft_number == old @draft_number
    and @are_used_by(number, slot)
  claim identical(@page_of(number), (old self).page_of(number))
  claim every ledger: Ledger {
    if (old self).are_among(ledger) { @are_among(ledger) }
  }

  if number == no_page { return }

  edit use = @uses[number - 1]
  use.user_count += 1
  use.slots = proof_only(use.slots.with_key(slot))
}

pub fn Pages.remove_user(edit self, number: u8, slot: u16) {
  proved require @are_used_by(number, slot)
  claim @keep_users_of(old self, slot) and @draft_number == old @draft_number
  claim every ledger: Ledger {
    if (old self).are_among(ledger) { @are_among(ledger) }
  }

  if number == no_page { return }

  edit use = @uses[number - 1]
  use.user_count -= 1
  use.slots = proof_only(use.slots.without(slot))
  if use.user_count == 0 { use.page = none }
}

// The pages that hold the nodes of one block's short results. A result names its page by a number
// from 1, and the page is let go once no result does.

import ./forest { Piece }

pub const no_page = 0

// A page that has users is only missing while it's still a draft.
data Use { page: Frozen<Piece>? = none, user_count: Int = 0 }

pub type Pages { uses: List<Use> = [], pub readonly draft_number: u8 = no_page }

pub fn Pages.new() -> Pages { Pages {} }

// Returns none for the draft.
pub fn Pages.get(self, number: u8) -> read Frozen<Piece>? { @uses[number - 1].page }

// Both of these return none if every number is taken. Otherwise the caller has to add a user.
pub fn Pages.number_draft(edit self) -> u8? {
  @draft_number = try @free_number()
  @draft_number
}

pub fn Pages.number(edit self, page: Frozen<Piece>) -> u8? {
  if @uses.find_last_where(use => use.page?.serial == page.serial) is some(index) {
    return u8(index + 1)
  }

  number = try @free_number()
  @uses[number - 1].page = page
  number
}

fn Pages.free_number(edit self) -> u8? {
  number = try u8.of(1 + (@uses.find_where(use => use.user_count == 0) else @uses.size))
  @uses.grow_to(number, Use {})
  number
}

pub fn Pages.seal_draft(edit self, page: Frozen<Piece>) {
  @uses[@draft_number - 1].page = page
  @draft_number = no_page
}

pub inline fn Pages.add_user(edit self, number: u8) {
  if number != no_page { @uses[number - 1].user_count += 1 }
}

pub fn Pages.remove_user(edit self, number: u8) {
  if number == no_page { return }

  edit use = @uses[number - 1]
  use.user_count -= 1
  if use.user_count == 0 { use.page = none }
}

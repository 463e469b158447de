// Says which rule made a node.

pub const error_name = "error"

// Each recovering list has a rule of its own for its error nodes. They're all called "error", so
// `list` tells them apart. It's none for the caller's rules.
pub data Name { text: Text, list: Size? = none }

pub fn Name.is_error(self) -> Bool { @list is not none }

pub fn has_lists(names: [Name]) -> Bool { names.any(name => name.is_error()) }

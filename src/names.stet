// The kinds of text that are saved.

// Names a client, a project or a person. It has one spelling, so that "Lan" and "lan" can't be
// counted as two people.
pub type Name = Text where is_name(it)

fn is_name(text: Str) -> Bool {
  1 <= text.size <= 64 and text.bytes.all(c => c is 'a'..='z' | '0'..='9' | '-' | '_' | '.')
}

// A remark on an entry, or the reason for an adjustment. It's safe to put on a line of a reply.
pub type Note = Text where not it.chars.any(c => c.is_unsafe_to_print())

pub type Currency = Text where it.size == 3 and it.bytes.all(c => c is 'A'..='Z')

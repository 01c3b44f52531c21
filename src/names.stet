// The kinds of text that are saved.

// Names a client, a project or a person. It has one spelling, so that "Lan" and "lan" can't be
// billed as two people.
pub type Name = Text where is_name(it)

fn is_name(text: Str) -> Bool {
  1 <= text.size <= 64 and text.bytes.all(c => c is 'a'..='z' | '0'..='9' | '-' | '_' | '.')
}

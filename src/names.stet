// The two kinds of text that people enter.

// Names a port, a post, a call or a kind of certificate. Codes are compared as they're spelled, so
// they have one spelling: "Rotterdam" is refused, where it would otherwise not match "rotterdam".
pub type Code = Text where is_code(it), "must be 1 to 40 lower-case letters, digits, - or _"

fn is_code(text: Str) -> Bool {
  1 <= text.size <= 40 and text.bytes.all(byte => byte is 'a'..='z' | '0'..='9' | '-' | '_')
}

// The name of a person or a ship, which is only ever shown.
pub type Name = Text where 1 <= it.size <= 200

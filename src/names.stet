// The names and ids that all the other modules share.

// A name is one word of the protocol, so it can't hold a space or a separator.
pub type Name = Text where is_name(it), "must be lower-case letters, digits and hyphens"
pub type Desk = Name

// A kind of question: the names of the menu choices that lead to it, as in "rent/late".
pub type Topic = Text

// One client's line into the switchboard. A line that's opened later has a larger id.
pub type LineId = distinct Int

// A caller, for the whole of one call, whichever line they're on. A later caller has a larger id.
pub type CallerId = distinct Int

// Where a member of staff takes calls. Each post has a queue.
pub type Post = desk(Desk) | senior

// No desk may have this name, which stands for the seniors in the protocol.
pub const senior_title = "senior"

pub fn Post.title(self) -> Str {
  match self {
    :desk(desk) => desk
    :senior => senior_title
  }
}

fn is_name(text: Str) -> Bool {
  not text.is_empty() and text.bytes.all(byte => byte is 'a'..='z' | '0'..='9' | '-')
}

// Words for a person to read. With a control character, they could pass for a line of the relay's.
pub type Phrase = Text where is_phrase(it), "must be one line of printable text"

fn is_phrase(text: Str) -> Bool {
  chars = text.char_list().filter(char => not is_direction_hint(char))
  chars.any(char => not "{char}".is_blank()) and not chars.any(char => char.is_unsafe_to_print())
}

// Keyboards add these marks to right-to-left text. Each acts as an invisible letter, and unlike an
// override, it can't turn the text after it around.
fn is_direction_hint(char: Char) -> Bool { char is '\u{200e}' | '\u{200f}' | '\u{61c}' }

// Everything that has been said on one call. It's kept in memory only, until the call ends.
import shared_state { Queue, Visitor }
import ./names { Name, Phrase, Post }

// The caller and the staff each have this many bytes, so that a caller can't use up the room for
// their answer. A remark that doesn't fit is refused, since dropping an old one would lose it.
pub const max_size_per_side = 128 << 10
const remark_overhead = 96

pub type Speaker = caller | staff(name: Name, post: Post)
pub data Remark { speaker: Speaker, words: Phrase }

pub type Conversation {
  remarks: Queue<Remark> = Queue(),
  caller_size: Int = 0,
  staff_size: Int = 0,
}

pub fn Conversation.new() -> Conversation { Conversation {} }

pub fn Conversation.visit_tables(edit self, edit visitor: Visitor) { @remarks.visit(edit visitor) }

// Returns false if the speaker's side has no room for the remark.
pub fn Conversation.add(edit self, remark: Remark) -> Bool {
  edit size = if remark.speaker is :caller { @caller_size } else { @staff_size }
  new_size = size + remark.words.size + remark_overhead
  if new_size > max_size_per_side { return false }
  size = new_size
  @remarks.push_back(remark)
  true
}

pub fn Conversation.each_remark(self, visit: fn(Remark)) { @remarks.each(visit) }

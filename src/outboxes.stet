// What each client has yet to be sent. Only a client's own task writes to its socket, so its lines
// stay in order, and a slow client holds up nobody else. An outbox has no limit of its own. A
// conversation has one, and only managers and the staff on a call can keep adding other notices,
// which pile up until the listener cuts off a client who isn't reading.
import shared_state { Table, Tx, Visitor }
import tasks
import ./names { LineId }
import ./protocol { Notice }

const notice_added = tasks.Notify.new()
const line_replaced = tasks.Notify.new()

// If `is_last` is set, the connection ends once the text has been sent.
pub data Outbox { text: Text = "", is_last: Bool = false, is_replaced: Bool = false }

pub type Outboxes { by_line: Table<LineId, Outbox> = Table(), pub readonly lines_opened: Int = 0 }
  claim every method except [open] { @lines_opened == old @lines_opened }

pub fn Outboxes.new() -> Outboxes { Outboxes {} }

pub fn Outboxes.visit_tables(edit self, edit visitor: Visitor) { @by_line.visit(edit visitor) }

// This is woken whenever the line gets a notice.
pub fn news_for(line: LineId) -> tasks.Notify { notice_added.derive(Int(line)) }

// This is woken when another line takes this one's place.
pub fn replacement_of(line: LineId) -> tasks.Notify { line_replaced.derive(Int(line)) }

pub fn Outboxes.open(edit self) -> LineId {
  @lines_opened += 1
  line = LineId(@lines_opened)
  @by_line.put(line, Outbox {})
  line
}

pub fn Outboxes.close(edit self, line: LineId) { @by_line.remove(line) }

pub spec fn Outboxes.unsent(self, line: LineId) -> Outbox? { @by_line.get(line) }

pub spec fn Outboxes.differs_only_at(self, before: Outboxes, line: LineId) -> Bool {
  every other: LineId { other == line or @unsent(other) == before.unsent(other) }
}

pub fn Outboxes.tell(edit self, edit tx: Tx, line: LineId, notice: Notice) {
  proved require not notice.quotes_a_call()
  claim @differs_only_at(old self, line)

  @confide(edit tx, line, notice)
}

// Like `tell`, but the notice may quote a call's words or its code. A claim in main.stet limits who
// calls this.
pub fn Outboxes.confide(edit self, edit tx: Tx, line: LineId, notice: Notice) {
  claim @differs_only_at(old self, line)

  edit outbox = @by_line.at_to_edit(line)
  if outbox.is_last { return }
  outbox.text.add(notice.encode())
  outbox.is_last = notice is :bye(_)
  tx.wake_all(news_for(line))
  if notice is :bye(:replaced) {
    outbox.is_replaced = true
    tx.wake_all(replacement_of(line))
  }
}

pub fn Outboxes.has_news(self, line: LineId) -> Bool { not @by_line.at(line).text.is_empty() }

pub fn Outboxes.is_replaced(self, line: LineId) -> Bool { @by_line.at(line).is_replaced }

pub fn Outboxes.collect(edit self, line: LineId) -> Outbox {
  edit outbox = @by_line.at_to_edit(line)
  emptied = Outbox { is_replaced: outbox.is_replaced }
  replace(edit outbox, emptied)
}

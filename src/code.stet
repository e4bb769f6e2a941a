// The secret with which a caller comes back to their call. Its digits are private, so that no other
// module can log or save them by accident.
import clock

pub type Code { digits: Text }

pub Code is Equal

// Returns 20 random digits. They're drawn in two halves, since an Int only holds 18.
pub fn Code.draw() -> Code { Code { digits: ten_digits() + ten_digits() } }

fn ten_digits() -> Text { clock.random_id(10_000_000_000).zero_pad(10) }

// What a caller gave as their code, which may be any text at all.
pub fn Code.given(text: Str) -> Code { Code { digits: text } }

// A claim in main.stet limits who calls this.
pub fn Code.expose(self) -> Str { @digits }

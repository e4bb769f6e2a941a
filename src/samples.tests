// What the tests share.
import json
import ./call { Call, EndedCall, Outcome }
import ./code { Code }
import ./helpline { Helpline }
import ./names { Desk, LineId, Topic }

pub const helpline_file: [u8] = embed "../helpline.json"
pub const code_advice = "If you are cut off, connect again and send RESUME and this code"

pub fn sample_helpline() -> Helpline { json.decode_strict<Helpline>(helpline_file) }

// A call that was sent to each of these desks in turn.
pub fn ended_call(topic: Topic, desks: [Desk], outcome: Outcome) -> EndedCall {
  var call = Call(LineId(1), Code.draw(), topic, desks[0], Clock.monotonic())
  for desk in desks[1..] { _ = call.transfer(desk) }
  EndedCall(call, outcome)
}

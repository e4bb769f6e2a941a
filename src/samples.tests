// What the tests share.
import json
import ./helpline { Helpline }

pub const helpline_file: [u8] = embed "../helpline.json"

pub fn sample_helpline() -> Helpline { json.decode_strict<Helpline>(helpline_file) }

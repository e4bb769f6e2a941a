import ./samples { helpline_file, sample_helpline }

// Reads the sample file, with one piece of its text replaced.
fn edited(from: Str, to: Str) -> Helpline {
  json.decode_strict<Helpline>(helpline_file.replace(from, to))
}

expect sample_helpline().mistake() is none

test "a menu that could strand a caller, or mix up two topics, is a mistake" {
  expect edited(`"desk": "appeals"`, `"desk": "law"`).mistake()
    == "the menu names an unknown desk, law"
  expect edited(`"name": "apply"`, `"name": "late"`).mistake()
    == "a question has two choices named late"

  empty = Helpline { ..sample_helpline(), menu: Menu { question: "Well?", choices: [] } }
  expect empty.mistake() == "a question has no choices: Well?"
}

test "a name or a label that would break the protocol can't be read" {
  expect edited(`"late"`, each(`"too late"`, `"a/b"`, `""`)) fails json.Error { .. }
  expect edited("Help with rent", `Help\nBYE`) fails json.Error { .. }
}

test "every post needs staff, and nobody has two" {
  expect edited(`["sam", "sue"]`, "[]").mistake() == "there's no senior to take joint calls"
  expect edited(`["bob"]`, "[]").mistake() == "the desk payments has no agents"
  expect edited(`"sue"`, `"bob"`).mistake() == "bob is listed twice"
  expect edited(`"appeals"`, `"senior"`).mistake() == "a desk can't be named senior"
}

fn with_threshold(calls: Int) -> Helpline {
  edited(`"menu"`, "\"calls_to_reroute\": {calls}, \"menu\"")
}

test "rerouting takes 20 calls, unless the file gives a number from 2 to 100" {
  expect sample_helpline().calls_to_reroute == 20
  for calls in [2, 100] { expect with_threshold(calls).calls_to_reroute == calls }
  for calls in [-1, 0, 1, 101] { expect with_threshold(calls) fails json.Error { .. } }
}

import ./call { Outcome }
import ./names { Topic }
import ./samples { ended_call, sample_helpline }

fn ranking(runs: [(Topic, Outcome, Int)]) -> List<Topic> {
  var records = Records()
  for (topic, outcome, count) in runs {
    for _ in 0..count { records.add(ended_call(topic, ["housing"], outcome), 20) }
  }

  rows(records, sample_helpline()).map(row => row.route.topic)
}

fn resolved_at(desk: Desk) -> Outcome { :resolved(:desk(desk)) }

test "with no resolved calls, the report is in the menu's order" {
  expect ranking([("bank", :hung_up, 50), ("no/longer-offered", resolved_at("appeals"), 5)])
    == ["rent/apply", "rent/late", "disability/assessment", "disability/refused", "bank"]
}

test "a choice that usually misleads outranks a busy one, and both outrank one stray call" {
  topics = ranking([
    ("rent/apply", resolved_at("appeals"), 1),
    ("rent/late", resolved_at("housing"), 400),
    ("rent/late", resolved_at("payments"), 100),
    ("bank", resolved_at("payments"), 10),
    ("bank", resolved_at("housing"), 30),
  ])
  expect topics[..3] == ["bank", "rent/late", "rent/apply"]
}

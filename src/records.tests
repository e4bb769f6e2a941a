import ./call { Outcome }
import ./samples { ended_call, sample_helpline }

const route = Route { topic: "rent/late", menu_desk: "housing" }

fn tally_of(count: Int, desks: [Desk], outcome: Outcome) -> Tally {
  var records = Records()
  for _ in 0..count { records.add(ended_call(route.topic, desks, outcome), 20) }
  records.tally(route.topic)
}

test "calls that no desk resolved never change a route, however many there are" {
  outcome = each(Outcome.hung_up, Outcome.dropped, Outcome.resolved(:senior))
  tally = tally_of(500, ["housing", "payments"], outcome)
  expect tally.first_desk(route, sample_helpline()) == "housing"
}

test "nobody is sent to a learned desk that has closed" {
  tally = tally_of(20, ["housing", "pensions"], :resolved(:desk("pensions")))
  expect tally.evidence.learned == "pensions"
  expect tally.first_desk(route, sample_helpline()) == "housing"
}

test "a call counts as one circle if it ever went back, wherever it ended" {
  straight = tally_of(1, ["housing", "payments", "appeals"], :hung_up)
  expect (straight.transfers, straight.circles) == (2, 0)

  round = tally_of(1, ["housing", "payments", "housing", "payments", "appeals"], :hung_up)
  expect (round.transfers, round.circles) == (4, 1)
}

test "calls about different topics are counted apart, however they're interleaved" {
  var records = Records()
  for _ in 0..3 {
    records.add(ended_call("rent", ["housing"], :hung_up), 2)
    records.add(ended_call("rent/late", ["payments"], :resolved(:desk("payments"))), 2)
  }

  (rent, late) = (records.tally("rent"), records.tally("rent/late"))
  expect rent == Tally { hang_ups: 3 }
  expect late.resolved_by == Map.of_pairs([(Post.desk("payments"), 3)])
  expect late.hang_ups == 0 and late.evidence.learned == "payments"
}

import ./call { Call, Outcome }
import ./code { Code }
import ./evidence { evidence_of }
import ./names { LineId }
import ./samples { ended_call, sample_helpline }

const route = Route { topic: "rent/late", menu_desk: "housing" }

fn tally_of(count: Int, desks: [Desk], outcome: Outcome) -> Tally {
  var records = Records()
  for _ in 0..count { records.add(ended_call(route.topic, desks, outcome), 20) }
  records.tally(route.topic)
}

test "calls that no desk resolved never change a route, however many there are" {
  outcome = each(Outcome.hung_up, Outcome.dropped, Outcome.resolved(:senior))
  tally = tally_of(500, ["housing", "payments"], outcome)
  expect tally.first_desk(route, sample_helpline()) == "housing"
}

type Step = move | transfer

test "a desk learns from its calls, unless it was only covering for another" (steps: List<Step>) {
  var call = Call(LineId(1), Code.draw(), route.topic, "housing", Clock.monotonic())
  for at, step in steps {
    desk: Desk = if at % 2 == 0 { "payments" } else { "appeals" }
    if step is :move { call.move(desk) } else { _ = call.transfer(desk) }
  }

  var records = Records()
  for _ in 0..2 { records.add(EndedCall(call, :resolved(:desk(call.desk))), 2) }
  tally = records.tally(route.topic)
  expect tally.resolved_at(:desk(call.desk)) == 2
  if steps.last() == :move {
    expect tally.evidence == Evidence()
  } else {
    expect tally.evidence.learned == call.desk
  }
}

test "nobody is sent to a learned desk that has closed" {
  tally = tally_of(20, ["housing", "pensions"], :resolved(:desk("pensions")))
  expect tally.evidence.learned == "pensions"
  expect tally.first_desk(route, sample_helpline()) == "housing"
}

test "a call counts as one circle if it ever went back, wherever it ended" {
  straight = tally_of(1, ["housing", "payments", "appeals"], :hung_up)
  expect (straight.transfers, straight.circles) == (2, 0)

  round = tally_of(1, ["housing", "payments", "housing", "payments", "appeals"], :hung_up)
  expect (round.transfers, round.circles) == (4, 1)
}

test "calls about different topics are counted apart, however they're interleaved" {
  var records = Records()
  for _ in 0..3 {
    records.add(ended_call("rent", ["housing"], :hung_up), 2)
    records.add(ended_call("rent/late", ["payments"], :resolved(:desk("payments"))), 2)
  }

  (rent, late) = (records.tally("rent"), records.tally("rent/late"))
  expect rent == Tally { hang_ups: 3 }
  expect late.resolved_by == Map.of_pairs([(Post.desk("payments"), 3)])
  expect late.hang_ups == 0 and late.evidence.learned == "payments"
}

// ## The store's rules, which only these tests ever break

// Returns the rule that a change breaks, if any. It starts from one call that payments resolved,
// one hang-up after a circle, and one dropped call.
fn broken_rule(change: fn(edit Records)) -> Text? {
  var before = Records()
  before.add(ended_call("rent", ["payments"], :resolved(:desk("payments"))), 2)
  before.add(ended_call("rent", ["housing", "payments", "housing"], :hung_up), 2)
  before.add(ended_call("rent", ["housing"], :dropped), 2)

  var after = copy before, tx = saved_state.fake_tx("", Moment.epoch())
  change(edit after)
  saved_state.run_rules(before, after, edit tx)
  "{(try tx.broken_rule).text()}"
}

fn rule_broken_by_edit(change: fn(edit Tally)) -> Text? {
  broken_rule(records => _ = records.tallies.update("rent", change))
}

test "the store accepts a call, however it ended" {
  outcome = each(
    Outcome.hung_up,
    Outcome.dropped,
    Outcome.resolved(:senior),
    Outcome.resolved(:desk("payments")),
  )
  ended = ended_call(each("rent", "bank"), ["housing", "payments"], outcome)
  expect broken_rule(records => records.add(ended, 2)) is none
}

test "the store refuses to lose a count" {
  rule = "no count is lost"
  expect broken_rule(records => records.tallies.remove("rent")) == rule
  expect rule_broken_by_edit(tally => tally = Tally {}) == rule
  expect rule_broken_by_edit(tally => tally.resolved_by = Map()) == rule
  expect rule_broken_by_edit(tally => tally.hang_ups -= 1) == rule
  expect rule_broken_by_edit(tally => tally.dropped -= 1) == rule
  expect rule_broken_by_edit(tally => tally.transfers -= 1) == rule
  expect rule_broken_by_edit(tally => tally.circles -= 1) == rule
}

test "the store refuses to count a call twice, or transfers with no call" {
  rule = "a topic changes by one call at a time"
  ended = ended_call(each("rent", "bank"), ["housing"], :hung_up)
  expect broken_rule(records => for _ in 0..2 { records.add(ended, 2) }) == rule
  expect rule_broken_by_edit(tally => tally.transfers += 1) == rule
}

test "the store refuses evidence from a hang-up, and evidence that starts afresh" {
  rule = "only a call that a desk resolved is evidence"
  from_hang_up = rule_broken_by_edit(tally => {
    tally.hang_ups += 1
    tally.evidence.add("payments", 2)
  })

  expect from_hang_up == rule

  afresh = rule_broken_by_edit(tally => {
    tally.evidence = Evidence()
    tally.add(ended_call("rent", ["housing"], :resolved(:desk("housing"))), 2)
  })

  expect afresh == rule
}

test "the store refuses a route that the evidence doesn't support" {
  broken = rule_broken_by_edit(tally => {
    tally.resolved_by[Post.desk("appeals")] = 1
    tally.evidence = evidence_of(["payments", "appeals"], "appeals")
  })

  expect broken == "a route only changes on strong evidence"

  was = Tally { evidence: evidence_of([], "a") }
  expect is_route_supported(was, Tally { evidence: evidence_of(["a", "b", "b"], "b") })
  expect not is_route_supported(was, Tally { evidence: evidence_of(["b"], "b") })
  expect not is_route_supported(was, Tally {
    evidence: evidence_of(["a", "a", "b", "b", "b"], "b"),
  })

  expect not is_route_supported(was, Tally { evidence: evidence_of(["b", "b"], none) })
}

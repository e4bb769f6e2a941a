// Returns where a topic that the menu sends to housing goes, after these runs of resolved calls.
fn first_desk_after(runs: [(Desk, Int)]) -> Desk {
  var evidence = Evidence()
  for (desk, count) in runs {
    for _ in 0..count { evidence.add(desk, 20) }
  }

  evidence.learned else "housing"
}

test "a desk needs enough calls" {
  expect first_desk_after([]) == "housing"
  expect first_desk_after([("payments", 19)]) == "housing"
  expect first_desk_after([("payments", 20)]) == "payments"
}

test "a desk needs two thirds of the calls" {
  expect first_desk_after([("housing", 15), ("payments", 29)]) == "housing"
  expect first_desk_after([("housing", 15), ("payments", 30)]) == "payments"
  expect first_desk_after([("appeals", 19), ("payments", 37)]) == "housing"
}

test "a learned desk survives a tie, but not a lasting change, however long its history" {
  expect first_desk_after([("payments", 5_000), ("appeals", 50)]) == "payments"
  expect first_desk_after([("payments", 5_000), ("appeals", 66)]) == "payments"
  expect first_desk_after([("payments", 5_000), ("appeals", 67)]) == "appeals"
  expect first_desk_after([("payments", 5_000), ("housing", 67)]) == "housing"
}

// Scenes of staff who leave their caller unanswered.
import tasks
import server/scenarios { checkpoint, wait, write_bytes, write_bytes_until }
import ../main { with_relay, with_setting }
import ./setups { bring_kim_back_to_sam, bring_kim_to_ann, bring_kim_to_bob }
import ./clients {
  NotedCodes, Notepad, as_manager, dial, late_rent_counts, log_in, log_in_ready, nothing_counted,
  receive, resume, send,
}

with scenarios, Notepad = NotedCodes {}

// Checks that Ann is taken off her call from four to six seconds after this point.
fn expect_no_answer(since: scenarios.Checkpoint) {
  heard = write_bytes_until("ann", "", 10s, reply => reply.bytes().contains("END "))
  expect heard.bytes().ends_with("END no_answer\n")
  expect 4_000 <= checkpoint().at - since.at <= 6_000
}

// What can be sent on a joint call, without ending anyone's part in it.
table JointCallStep | client: Str | line: Str {
  caller_says       | "kim"       | "SAY Hello?"
  caller_says_no    | "kim"       | "NO"
  caller_slips      | "kim"       | "PRESS 1"
  agent_says        | "ann"       | "SAY One moment."
  agent_resolves    | "ann"       | "RESOLVE"
  agent_is_ready    | "ann"       | "READY"
  agent_slips       | "ann"       | "TRANSFER housing"
  senior_says       | "sam"       | "SAY One moment."
  senior_resolves   | "sam"       | "RESOLVE"
}

// ## Agents who don't answer

test "a caller whose agent has walked away gets the next one" {
  with_relay(() => {
    bring_kim_to_ann()
    log_in_ready(["hal"])
    _ = send("kim", "SAY Hello?")
    wait(7m)
    expect receive("kim") == "LEFT ann@housing\nJOINED hal@housing\n"
    expect receive("ann") == "SAID caller Hello?\nEND no_answer\n"
    expect receive("hal") == "CALL rent/late desk=housing waited=300\nHISTORY caller Hello?\n"
  })
}

test "a caller who gets no answer keeps their place and their words, and nothing is counted" {
  with_setting(:seconds_to_answer, 4, () => {
    for caller in ["kim", "lee"] { _ = dial(caller, :late_rent) }
    for agent in ["ann", "hal"] { _ = log_in(agent) }
    joined = checkpoint()
    _ = send("ann", "READY")
    wait(3s)
    _ = send("kim", "SAY Hello?")
    expect_no_answer(joined)
    expect receive("kim") == "LEFT ann@housing\nWAIT housing\n"
    expect send("ann", "SAY Sorry.") == "ERR no_call\n"

    expect send("hal", "READY")
      == "OK\nCALL rent/late desk=housing waited=4\nHISTORY caller Hello?\n"
    _ = send("ann", "READY")
    expect receive("lee") == "JOINED ann@housing\n"
    expect late_rent_counts() == nothing_counted
  })
}

test "an agent who has answered may wait for their caller" {
  with_setting(:seconds_to_answer, 4, () => {
    bring_kim_to_ann()
    _ = send("ann", "SAY Please find your letter.")
    _ = receive("kim")
    wait(7s)
    for client in ["kim", "ann"] { expect receive(client) == "" }

    spoke = checkpoint()
    _ = send("kim", "SAY I have it.")
    expect_no_answer(spoke)
  })
}

test "a senior can answer for the agent, and stays when the agent is taken off" {
  with_setting(:seconds_to_answer, 4, () => {
    bring_kim_back_to_sam()
    _ = send("ann", "READY")
    _ = send("sam", "SAY Hello.")
    wait(7s)
    expect receive("ann") == "SAID sam@senior Hello.\n"

    spoke = checkpoint()
    _ = send("kim", "SAY Any news?")
    expect_no_answer(spoke)
    expect receive("kim") == "LEFT ann@housing\nWAIT housing\n"
    wait(1m)
    expect receive("sam") == "SAID caller Any news?\nLEFT ann@housing\nWAIT housing\n"
  })
}

test "an agent who isn't reading, or is partway through a line, is taken off on time" {
  (unread_lines, unfinished) = each((32, ""), (0, "SAY One mo"))
  with_setting(:seconds_to_answer, 4, () => {
    _ = dial("kim", :late_rent)
    for _ in 0..unread_lines { _ = send("kim", "SAY {"x".repeat(4_000)}") }
    log_in_ready(["bob"])
    _ = write_bytes("bob", unfinished, 1s)
    _ = log_in("ann")
    _ = send("ann", "READY")
    _ = send("ann", "TRANSFER payments")
    expect receive("kim").ends_with("JOINED bob@payments\n")
    wait(4s)
    expect receive("kim") == "LEFT bob@payments\nWAIT payments\n"
    expect send("bob", "SAY Sorry.").ends_with("END no_answer\nERR no_call\n")
  })
}

test "replacing a connection gives the agent no more time to answer" {
  with_setting(:seconds_to_answer, 4, () => {
    _ = dial("kim", :late_rent)
    _ = log_in("ann")
    joined = checkpoint()
    _ = send("ann", "READY")
    wait(3s)
    _ = resume("kim", "phone")
    expect_no_answer(joined)
  })
}

test "when an answer crosses the limit, both sides agree on which came first" {
  with_setting(:seconds_to_answer, 4, () => {
    _ = dial("kim", :late_rent)
    _ = log_in("ann")
    joined = checkpoint()
    _ = send("ann", "READY")
    _ = receive("kim")
    wait(Duration.from_ms(joined.at + each(3_999..=4_001) - checkpoint().at))
    (agent, caller) =
      simulate(only: [], () => tasks.all(() => send("ann", "SAY Hello."), () => receive("kim")))
    expect [
      ("OK\n", "SAID ann@housing Hello.\n"),
      ("END no_answer\nERR no_call\n", "LEFT ann@housing\nWAIT housing\n"),
    ].has((agent, caller))
  })
}

test "an agent is taken off just when they've owed an answer for five minutes" (
  steps: [JointCallStep; 12],
) {
  with_relay(() => {
    bring_kim_back_to_sam()
    _ = send("sam", "SAY I'll stay with you.")
    var is_on_call = false
    var due_at: Int? = none
    for step in [JointCallStep.agent_is_ready] + steps[..] {
      sent_at = checkpoint().at
      is_accepted = not send(step.client, step.line).contains("ERR ")
      if is_accepted {
        if step is :agent_is_ready { is_on_call = true }
        if step.client != "kim" and step is not :agent_is_ready {
          due_at = none
        } else if is_on_call and due_at is none {
          due_at = sent_at + 300_000
        }
      }

      heard = write_bytes_until("ann", "", 130s, reply => reply.bytes().contains("END "))
      now = checkpoint().at
      if due_at is some(due) and due <= now {
        expect heard.bytes().ends_with("END no_answer\n") and now <= due + 2_000
        is_on_call = false
        due_at = none
      } else {
        expect not heard.bytes().contains("END ")
      }
    }
  })
}

// ## Seniors who don't answer

test "a senior who has walked away is replaced, and one who has spoken stays" {
  with_setting(:seconds_to_answer, 2, () => {
    bring_kim_to_bob()
    _ = send("ann", "AWAY")
    _ = send("bob", "TRANSFER housing")
    for senior in ["sam", "sue"] { _ = log_in(senior) }
    joined = checkpoint()
    for name in ["sam", "sue", "ann"] { _ = send(name, "READY") }
    _ = send("ann", "SAY Hello.")
    _ = receive("kim")

    heard = write_bytes_until("sam", "", 10s, reply => reply.bytes().contains("END "))
    expect heard.bytes().ends_with("SAID ann@housing Hello.\nEND no_answer\n")
    expect 2_000 <= checkpoint().at - joined.at <= 4_000
    expect receive("ann") == "END senior_lost\n"
    expect receive("kim") == "LEFT sam@senior\nLEFT ann@housing\nJOINED sue@senior\nWAIT housing\n"

    _ = send("sue", "SAY I'm here.")
    _ = send("kim", "SAY Thanks.")
    wait(5s)
    expect receive("sue") == "SAID caller Thanks.\n"
    expect receive("kim") == ""
    expect send("sam", "SAY Sorry.") == "ERR no_call\n"
    expect late_rent_counts() == nothing_counted
  })
}

test "a silent senior is taken off on time, however the others pass the call on" {
  with_setting(:seconds_to_answer, 4, () => {
    bring_kim_back_to_sam()
    _ = send("ann", "READY\nRESOLVE\nTRANSFER disability")
    expect as_manager("MOVE disability appeals") == "OK moved=1\n"
    _ = log_in("abe")
    _ = send("abe", "READY\nSAY Hello.")
    expect send("sam", "TRANSFER appeals").ends_with("ERR same_desk\n")
    _ = receive("kim")

    // She has never left appeals, so its agent can stay without him.
    wait(3s)
    expect receive("sam") == "END no_answer\n"
    for other in ["kim", "abe"] { expect receive(other) == "LEFT sam@senior\n" }
  })
}

test "when a senior's answer crosses the limit, everyone agrees on which came first" {
  with_setting(:seconds_to_answer, 4, () => {
    bring_kim_to_bob()
    _ = send("bob", "TRANSFER housing")
    _ = log_in("sam")
    joined = checkpoint()
    _ = send("sam", "READY")
    _ = send("ann", "SAY Hello.")
    for client in ["kim", "sam"] { _ = receive(client) }
    wait(Duration.from_ms(joined.at + each(3_999..=4_001) - checkpoint().at))
    (senior, agent) =
      simulate(only: [], () => tasks.all(() => send("sam", "SAY Hello."), () => receive("ann")))
    expect [
      ("OK\n", "SAID sam@senior Hello.\n"),
      ("END no_answer\nERR no_call\n", "END senior_lost\n"),
    ].has((senior, agent))
  })
}

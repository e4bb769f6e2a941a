// Scenes of how the staff end a call, and of which YES resolves it.
import tasks
import server/scenarios { close }
import ../main { with_relay }
import ./setups { bring_kim_back_to_sam, bring_kim_to_ann, bring_kim_to_bob }
import ./clients { NotedCodes, Notepad, confirm, late_rent_counts, log_in, receive, send }

with scenarios, Notepad = NotedCodes {}

test "a call is resolved when the agent asks and the caller agrees" {
  with_relay(() => {
    bring_kim_to_bob()
    expect send("kim", "YES\nNO") == "ERR not_asked\nERR not_asked\n"
    expect send("bob", "RESOLVE") == confirm
    expect send("kim", "NO\nYES") == "{confirm}UNRESOLVED\nERR not_asked\n"
    expect send("bob", "RESOLVE") == "UNRESOLVED\n{confirm}"
    expect send("kim", "YES") == "{confirm}BYE resolved\n"
    expect receive("bob") == "END resolved\n"
  })
}

test "a transfer takes back the question" {
  with_relay(() => {
    bring_kim_to_bob()
    _ = send("bob", "RESOLVE\nTRANSFER appeals")
    expect send("kim", "YES") == "{confirm}MOVED appeals\nWAIT appeals\nERR not_asked\n"
  })
}

test "a yes to the agent's next question doesn't resolve the call" {
  with_relay(() => {
    bring_kim_to_ann()
    expect send("ann", "RESOLVE") == confirm
    reply = send("ann", "SAY Is your postcode AB1?")
    expect send("kim", "YES")
      == "{confirm}WITHDRAWN\nSAID ann@housing Is your postcode AB1?\nERR not_asked\n"
    expect reply == "WITHDRAWN\nOK\n"
    expect late_rent_counts().contains(" resolved=0 ")

    expect send("ann", "SAY Thanks.\nRESOLVE") == "OK\n{confirm}"
    expect send("kim", "YES") == "SAID ann@housing Thanks.\n{confirm}BYE resolved\n"
    expect late_rent_counts().contains(" resolved=1 misled=0 ")
  })
}

test "an agent who joins is told of the senior's question, and takes it back by speaking" {
  with_relay(() => {
    bring_kim_back_to_sam()
    expect send("sam", "RESOLVE") == confirm
    expect receive("kim") == confirm
    expect send("ann", "READY")
      == "OK\nCALL rent/late desk=housing waited=1 left=housing,payments\n"
        + "HISTORY caller It's late.\nJOINED sam@senior\n{confirm}"
    for other in ["kim", "sam"] { expect receive(other) == "JOINED ann@housing\n" }

    expect send("ann", "SAY Do you rent from the council?") == "WITHDRAWN\nOK\n"
    for other in ["kim", "sam"] {
      expect receive(other) == "WITHDRAWN\nSAID ann@housing Do you rent from the council?\n"
    }

    expect send("kim", "YES") == "ERR not_asked\n"
    _ = send("ann", "RESOLVE")
    expect send("kim", "YES") == "{confirm}BYE resolved\n"
    expect late_rent_counts().contains(" best=housing resolved=1 misled=0 transfers=2 circles=1 ")
  })
}

test "a senior who joins is told of the question after who is there, and before any wait" {
  (desk_status, ending) =
    each(("READY", "JOINED ann@housing\n{confirm}"), ("AWAY", "{confirm}WAIT housing\n"))
  with_relay(() => {
    bring_kim_back_to_sam()
    _ = send("sam", "RESOLVE")
    close("sam")
    _ = send("ann", desk_status)
    _ = log_in("sue")
    expect send("sue", "READY").ends_with("HISTORY caller It's late.\n{ending}")
    expect receive("kim").count(confirm) == 1
  })
}

test "when a yes crosses the agent's next words, it only counts if it came first" {
  with_relay(() => {
    bring_kim_to_ann()
    _ = send("ann", "RESOLVE")
    _ = receive("kim")
    (caller, agent) =
      simulate(only: [], () => tasks.all(() => send("kim", "YES"), () => send("ann", "SAY AB1?")))
    expect [
      ("BYE resolved\n", "END resolved\nERR no_call\n"),
      ("WITHDRAWN\nSAID ann@housing AB1?\nERR not_asked\n", "WITHDRAWN\nOK\n"),
    ].has((caller, agent))
  })
}

test "the question stands after a refused command, and after the caller's own words" {
  with_relay(() => {
    bring_kim_to_ann()
    expect send("ann", "RESOLVE\nTRANSFER housing") == "{confirm}ERR same_desk\n"
    expect send("kim", "SAY Thank you.") == "{confirm}OK\n"
    expect send("kim", "YES") == "BYE resolved\n"
  })
}

test "a caller needn't queue again to say yes" {
  with_relay(() => {
    bring_kim_to_ann()
    _ = send("ann", "RESOLVE")
    close("ann")
    expect receive("kim") == "{confirm}LEFT ann@housing\nWAIT housing\n"
    expect send("kim", "YES") == "BYE resolved\n"
    expect late_rent_counts().contains(" best=housing resolved=1 ")
  })
}

test "an agent can end a call without resolving it" {
  with_relay(() => {
    bring_kim_to_bob()
    expect send("bob", "DROP") == "END dropped\n"
    expect receive("kim") == "BYE dropped\n"
  })
}

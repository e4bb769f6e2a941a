// Scenes of transfers, and of the joint call that a circle becomes.
import server/scenarios { close, wait }
import ../main { with_relay }
import ./setups { bring_kim_back_to_sam, bring_kim_to_bob }
import ./clients { NotedCodes, Notepad, dial, log_in, log_in_ready, receive, send, token_of }

with scenarios, Notepad = NotedCodes {}

test "a transferred caller keeps their waiting time, between earlier and later callers" {
  with_relay(() => {
    log_in_ready(["ann"])
    _ = log_in("bob")
    _ = send("early", "CALL\nPRESS 3")
    _ = dial("kim", :late_rent)
    _ = send("late", "CALL\nPRESS 3")
    wait(90s)
    _ = send("ann", "TRANSFER payments")
    expect receive("kim") == "MOVED payments\nWAIT payments\n"

    _ = send("bob", "READY")
    expect send("early", "HANGUP") == "JOINED bob@payments\nBYE hung_up\n"
    expect send("bob", "READY")
      == "END hung_up\nOK\nCALL rent/late desk=payments waited=90 left=housing\n"
  })
}

test "a transfer has to name another desk" {
  with_relay(() => {
    bring_kim_to_bob()
    expect send("bob", "TRANSFER payments") == "ERR same_desk\n"
    expect send("bob", "TRANSFER senior") == "ERR no_such_desk\n"
    expect send("ann", "TRANSFER appeals") == "ERR no_call\n"
    expect receive("kim") == ""
  })
}

test "a transfer that completes a circle becomes a joint call, and the senior stays to the end" {
  with_relay(() => {
    log_in_ready(["sam", "dee"])
    bring_kim_to_bob()
    expect send("bob", "TRANSFER housing") == "END transferred\n"
    expect receive("kim") == "MOVED housing\nJOINED sam@senior\nJOINED ann@housing\n"
    call = "CALL rent/late desk=housing waited=0 left=housing,payments\nHISTORY caller It's late.\n"
    expect receive("sam") == call + "JOINED ann@housing\n"
    expect receive("ann") == call + "JOINED sam@senior\n"

    _ = send("sam", "SAY I'll stay with you.")
    for other in ["kim", "ann"] {
      expect receive(other) == "SAID sam@senior I'll stay with you.\n"
    }

    expect receive("bob") == ""

    _ = send("ann", "TRANSFER disability")
    expect receive("sam") == "MOVED disability\nJOINED dee@disability\n"
  })
}

test "a caller who is sent back waits for a senior, though the desk is free" {
  with_relay(() => {
    bring_kim_to_bob()
    _ = send("bob", "TRANSFER housing")
    expect receive("kim") == "MOVED housing\nWAIT senior\n"
    expect receive("ann") == ""

    _ = log_in("sam")
    _ = send("sam", "READY")
    expect receive("kim") == "JOINED sam@senior\nJOINED ann@housing\n"
  })
}

test "a joint call that loses its senior doesn't go on without one" {
  with_relay(() => {
    log_in_ready(["sam"])
    bring_kim_to_bob()
    _ = send("bob", "TRANSFER housing")
    for client in ["kim", "ann"] { _ = receive(client) }

    close("sam")
    expect receive("kim") == "LEFT sam@senior\nLEFT ann@housing\nWAIT senior\n"
    expect send("ann", "READY") == "END senior_lost\nOK\n"
  })
}

test "a senior can leave a waiting call by signing in again, and it then needs no other" {
  with_relay(() => {
    bring_kim_back_to_sam()
    expect send("sam", "TRANSFER appeals") == "MOVED appeals\nWAIT appeals\n"
    expect send("sam", "AWAY") == "ERR on_a_call\n"
    _ = receive("kim")

    expect send("laptop", "LOGIN {token_of("sam")}") == "WELCOME sam senior\n"
    expect receive("sam") == "BYE replaced\n"
    expect receive("kim") == "LEFT sam@senior\nWAIT appeals\n"
    expect send("laptop", "READY") == "OK\n"

    _ = log_in("abe")
    expect send("abe", "READY").lines()[1].ends_with(" left=housing,payments,housing")
    expect receive("kim") == "JOINED abe@appeals\n"
    expect receive("laptop") == ""
  })
}

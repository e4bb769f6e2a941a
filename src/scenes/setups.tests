// Brings a call to the point where a scene begins.
import ./clients { confirm, dial, log_in, log_in_ready, receive, send }

// Kim calls, and Ann takes the call.
pub fn bring_kim_to_ann() {
  _ = dial("kim", :late_rent)
  _ = log_in("ann")
  expect send("ann", "READY") == "OK\nCALL rent/late desk=housing waited=0\n"
  expect receive("kim") == "JOINED ann@housing\n"
}

// Takes Kim from Ann at housing to Bob at payments, and leaves Ann ready for another call.
pub fn bring_kim_to_bob() {
  log_in_ready(["ann", "bob"])
  _ = dial("kim", :late_rent)
  _ = send("kim", "SAY It's late.")
  _ = send("ann", "TRANSFER payments\nREADY")
  expect receive("kim") == "MOVED payments\nJOINED bob@payments\n"
  expect receive("bob")
    == "CALL rent/late desk=payments waited=0 left=housing\nHISTORY caller It's late.\n"
}

// Takes Kim to payments and back, where Sam joins. Ann is left away.
pub fn bring_kim_back_to_sam() {
  log_in_ready(["sam"])
  bring_kim_to_bob()
  _ = send("ann", "AWAY")
  _ = send("bob", "TRANSFER housing")
  for client in ["kim", "sam"] { expect receive(client).ends_with("WAIT housing\n") }
}

// Takes a caller through housing to payments, where Bob asks if their question is resolved.
pub fn bring_to_confirmation(caller: Str) {
  _ = dial(caller, :late_rent)
  _ = send("ann", "READY\nTRANSFER payments")
  _ = send("bob", "READY\nRESOLVE")
  expect receive(caller).ends_with(confirm)
}

// Takes a caller through housing to payments, where they say yes. Ann and Bob are signed in.
pub fn resolve_at_payments(caller: Str) {
  bring_to_confirmation(caller)
  expect send(caller, "YES") == "BYE resolved\n"
}

// The agent takes the next call, which is this caller's, and they agree that it's resolved.
pub fn resolve_next_call(agent: Str, caller: Str) {
  _ = send(agent, "READY\nRESOLVE")
  expect send(caller, "YES").ends_with("{confirm}BYE resolved\n")
}

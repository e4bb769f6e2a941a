// Scenes of clients that stop partway through a line, or stop reading.
import server/scenarios { close, wait, write_bytes }
import ../main { with_relay }
import ./setups { bring_to_confirmation }
import ./clients {
  NotedCodes, Notepad, dial, late_rent_counts, log_in, log_in_ready, receive, send,
}

with scenarios, Notepad = NotedCodes {}

// Sends a SAY in pieces of these sizes, and checks that Kim is sent what Ann says after each.
fn say_in_pieces(sizes: [Int], ending: Str) {
  with_relay(() => {
    log_in_ready(["ann"])
    _ = dial("kim", :late_rent)
    for piece in ["SAY "] + sizes.map(size => "x".repeat(size)) {
      expect write_bytes("kim", piece, 1s).bytes().is_empty()
      _ = send("ann", "SAY Hello?")
      expect receive("kim") == "SAID ann@housing Hello?\n"
    }

    fits = "SAY ".size + sizes.sum() + ending.trim().size <= 4_096
    expect send("kim", ending) == if fits { "OK\n" } else { "ERR too_long\n" }
    expect send("kim", "NO") == "ERR not_asked\n"
  })
}

type PieceSize = Int where 0 <= it <= 10_000

test "a caller who stops partway through a yes is cut off, and counts as a hang-up" {
  unfinished = "YES".pad_end(each(3, 4_097, 8_192))
  with_relay(() => {
    for agent in ["ann", "bob"] { _ = log_in(agent) }
    bring_to_confirmation("kim")
    _ = write_bytes("kim", unfinished, 1s)
    wait(4m)
    expect receive("bob") == ""
    wait(1m)
    expect receive("bob") == "END caller_lost\n"
    wait(30m)
    expect late_rent_counts()
      == "first=housing resolved=0 misled=0 transfers=1 circles=0 hang_ups=1 dropped=0"
  })
}

test "a caller who leaves partway through a yes counts as a hang-up" {
  with_relay(() => {
    for agent in ["ann", "bob"] { _ = log_in(agent) }
    bring_to_confirmation("kim")
    _ = write_bytes("kim", "YES", 1s)
    close("kim")
    expect receive("bob") == "END caller_lost\n"
    wait(30m)
    expect late_rent_counts()
      == "first=housing resolved=0 misled=0 transfers=1 circles=0 hang_ups=1 dropped=0"
  })
}

test "an agent partway through a line that's too long is still told of their caller" {
  with_relay(() => {
    log_in_ready(["ann"])
    _ = write_bytes("ann", "x".repeat(5_000), 1s)
    expect dial("kim", :late_rent) == "JOINED ann@housing\n"
    expect receive("ann") == "CALL rent/late desk=housing waited=0\n"
  })
}

test "an unfinished line of any size holds up no notice" (sizes: [PieceSize; 3]) {
  say_in_pieces(sizes.map(size => Int(size)), ".")
}

test "a line has one answer, and its end never runs as a command, wherever the limit falls" {
  say_in_pieces([each(4_086, 4_087, 4_092, 4_093, 8_188)], each("HANGUP", "\r"))
}

test "an agent who stops reading is cut off, and the next one gets all that was said" {
  with_relay(() => {
    log_in_ready(["ann", "hal"])
    _ = dial("kim", :late_rent)
    words = "x".repeat(4_000)
    for _ in 0..32 { expect send("kim", "SAY {words}") == "OK\n" }
    wait(90s)
    expect receive("kim") == "LEFT ann@housing\nJOINED hal@housing\n"
    expect receive("hal").count("HISTORY caller {words}\n") == 32
  })
}

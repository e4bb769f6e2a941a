// TOKENS=NAME:TOKEN,… relay --listen HOST:PORT --helpline FILE [--data DIR]
//
// A helpline relay with a line-based protocol of its own. README.md lists the commands.
import cli
import net { LocalPort }
import serving
import settings
import system
import tasks
import server/config
import server/listener
import server/mailbox
import server/saved_state
import ./call { EndedCall }
import ./code { Code }
import ./conversation { Conversation }
import ./expiry
import ./helpline { Helpline }
import ./office { Office }
import ./outboxes { Outboxes }
import ./protocol { Notice }
import ./records { database }
import ./report
import ./room { Crowd, Lobby, Seating, Seats }
import ./switchboard { Live, Switchboard }
import ./talk

// A conversation is only added to by SAY, and only read to someone who joins its call or comes back
// to it.
claim never uses Conversation.add except [Switchboard.say]
claim never uses Conversation.each_remark except [Switchboard.connect, Switchboard.resume]

// Only these send a call's words or its code, and each claims who it sends them to.
claim never uses Outboxes.confide except [
  Outboxes.tell,
  Switchboard.say,
  Switchboard.connect,
  Switchboard.resume,
  Switchboard.issue_code,
]

// A code is only sent for a new call, and its digits are only read to make that CODE line.
claim never uses Switchboard.issue_code except [Switchboard.place_call]
claim never uses Code.expose except [Notice.encode]

// Only the switchboard says how a call ended, so a hang-up can't become a resolution on its way to
// being counted.
claim never uses EndedCall.new except [Switchboard.end_call]

// Nothing gets around handle_connection's claims about who may do what.
claim never uses Live except [talk.handle_connection, expiry.next_expired_call, office.serve]
claim never uses report.rows except [office.serve]
claim never uses Office except [office.ask, office.serve]
claim never uses office.ask except [talk.handle_connection]

const listener_options: listener.Options = listener.Options {
  ..room.listener_options,
  idle_timeout: 5m,
  read_timeout: 5m,
  shutdown_timeout: 4s,
  limits: tasks.Limits { cpu: :per_slice(10s), memory: 16 << 20 },
}

data Options is cli.Cli {
  listen: net.Address,  // where callers and staff connect
  helpline: cli.File,   // the JSON file that describes the helpline
  data: cli.File?,      // the folder that holds what has been learned (data by default)
}

fn load_helpline() -> Helpline {
  helpline = settings.load(() => settings.read_json<Helpline>(cli.given<Options>().helpline.path()))
  if helpline.mistake() is some(mistake) {
    fail config.exit_error(2, "the helpline's file has a mistake: {mistake}")
  }

  helpline
}

fn count_seats(slots: Int, helpline: Helpline, tokens: config.Tokens) -> Int {
  staff = helpline.staff().count(name => tokens.has(name))
  room.seats_that_fit(slots, staff) else fail config.exit_error(
    2,
    "the relay has no room for its staff and a caller: only {slots} connections fit, and {staff} staff need {staff + room.spare_slots}. Give it more memory or open files",
  )
}

fn run_background(helpline: Helpline) {
  _ = tasks.all(() => expiry.end_held_calls(helpline), () => office.serve(helpline))
}

fn run_listener(
  address: net.Address,
  limits: listener.Options,
  helpline: Helpline,
  tokens: config.Tokens,
) {
  _serving = serving.begin()
  socket = net.listen(address.host, address.port)
  port = LocalPort.of_conn(socket) else panic("a TCP listener has a port")
  Console.line("listening on {address.line_with_port(port)}")
  listener.serve_on(
    socket,
    limits,
    () => room.accept(socket),
    connection => talk.handle_connection(edit connection, helpline, tokens),
    talk.send_goodbye,
    background: () => run_background(helpline),
  )
}

fn run_relay(limits: listener.Options) {
  system.private_file_modes()  // so that this machine's other users can't read what it saves
  options = cli.read<Options>("relay")
  helpline = load_helpline()
  tokens = config.tokens_from_env("TOKENS")
  slots = limits.effective_max_connections()
  seats = count_seats(slots, helpline, tokens)
  data: Path = options.data?.path() else "data"
  with saved_state.Store = database.open_in(data) {
    with Live = switchboard.new(helpline.desks.keys()),
        Seats = Seating(seats),
        Lobby = Crowd(slots),
        Office = mailbox.new() {
      database.upkeep().run(() => run_listener(options.listen, limits, helpline, tokens))
    }
  }
}

// The exit code is 2 for a bad setting, 3 if the data is in use, 4 if it's damaged, and 1 for any
// other failure.
fn main() { run_relay(listener_options) }

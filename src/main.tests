// Starts the real main on a simulated network, disk and clock, for the tests in scenes/. Those of
// starting and stopping are here.
import server/scenarios { checkpoint, send_sigterm, start, wait }
import ./samples { helpline_file }
import ./scenes/clients {
  NotedCodes, Notepad, dial, late_rent_counts, log_in_ready, nothing_counted, receive, token_of,
}

with scenarios, Notepad = NotedCodes {}

pub const sample_staff: List<Text> = ["ann", "hal", "bob", "dee", "abe", "sam", "sue", "meg"]

// Zoe has a token, but isn't in the helpline's file.
fn relay_settings(temps: [Text] = []) -> List<Text> {
  tokens = (sample_staff + ["zoe"] + temps).map(name => "{name}:{token_of(name)}").join(",")
  ["--listen", "127.0.0.1:8090", "--helpline", "helpline.json", "TOKENS={tokens}"]
}

pub fn with_helpline(file: [u8], scenario: fn()) {
  scenarios.run(main, settings: relay_settings(), files: [("helpline.json", file)], scenario)
}

pub type Setting = calls_to_reroute | seconds_to_answer | seconds_to_return

// Returns the sample helpline's file, with this JSON for one of the settings that it leaves out.
pub fn file_with(setting: Setting, value: Str) -> List<u8> {
  helpline_file.replace(`"menu"`, "\"{setting.name}\": {value}, \"menu\"")
}

pub fn with_setting(setting: Setting, value: Int, scenario: fn()) {
  with_helpline(file_with(setting, "{value}"), scenario)
}

// Most scenes use this relay, where two resolved calls are enough to change a route.
pub fn with_relay(scenario: fn()) { with_setting(:calls_to_reroute, 2, scenario) }

// Only this many connections fit, and payments has the temps as well as Bob.
pub fn with_connections(count: Int, temps: [Text], scenario: fn()) {
  file = file_with(:seconds_to_return, "4").replace("bob", (["bob"] + temps).join(`", "`))
  scenarios.run(
    () => {
      run_relay(listener.Options { ..listener_options, max_connections: count }) catch e {
        panic("the relay failed: {e}")
      }

      0
    },
    settings: relay_settings(temps),
    files: [("helpline.json", file)],
    scenario,
  )
}

// ## Starting and stopping

test "the relay doesn't start with a mistake in its file" {
  broken = each(
    helpline_file.replace(`"desk": "appeals"`, `"desk": "law"`),
    file_with(:seconds_to_answer, "0"),
    file_with(:seconds_to_answer, "3601"),
    file_with(:seconds_to_answer, "4.5"),
    file_with(:seconds_to_answer, "null"),
    file_with(:seconds_to_answer, `"4"`),
    file_with(:seconds_to_answer, `"soon"`),
    file_with(:seconds_to_return, "0"),
    file_with(:seconds_to_return, "86401"),
    file_with(:seconds_to_return, "4.5"),
    file_with(:seconds_to_return, "null"),
    file_with(:seconds_to_return, `"4"`),
    file_with(:seconds_to_return, `"soon"`),
  )
  scenarios.run(
    main,
    autostart: false,
    settings: relay_settings(),
    files: [("helpline.json", broken)],
    () => {
      since = checkpoint()
      start([])
      expect since.exit_codes() == [2]
    },
  )
}

test "the time to answer can be from a second to an hour" {
  seconds = each(1, 3_600)
  with_setting(:seconds_to_answer, seconds, () => {
    log_in_ready(["ann", "hal"])
    _ = dial("kim", :late_rent)
    wait(Duration.from_seconds(seconds))
    expect receive("hal") == "CALL rent/late desk=housing waited={seconds}\n"
  })
}

test "a shutdown tells an agent, and doesn't wait for their clock" {
  with_relay(() => {
    log_in_ready(["ann"])
    since = checkpoint()
    send_sigterm()
    expect since.exit_codes() == [0]
    expect checkpoint().at - since.at < 1000
    expect receive("ann") == "BYE closing\n"
  })
}

test "a shutdown tells a waiting caller, and neither waits for them nor counts their call" {
  with_relay(() => {
    _ = dial("kim", :late_rent)
    since = checkpoint()
    send_sigterm()
    expect since.exit_codes() == [0]
    expect checkpoint().at - since.at < 1000
    expect receive("kim") == "BYE closing\n"

    start([])
    expect late_rent_counts() == nothing_counted
  })
}

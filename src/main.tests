// A scene runs the real main on a simulated network, disk and clock. This file has the ways to
// start one, and those on the first run, settings and stopping. The rest are in scenes/, by
// subject.
import server/scenarios { checkpoint, run_command, send_sigterm, wait }
import ./scenes/bench { dial_in, hold_answer }
import ./scenes/helpers { example_reference, receive, send }

with scenarios

pub const analyzer_tokens: Text = "ANALYZER_TOKENS={tokens_of("xrf-1 xrf-2 xrf-3")}"
pub const operator_tokens: Text = "OPERATOR_TOKENS={tokens_of("kiln-1 kiln-2")}"

fn tokens_of(names: Str) -> Text {
  names.words().map(name => "{name}:secret-token-of-{name}").join(",")
}

// Starts the relay with the example's reference, and runs the scene.
pub fn with_relay(
  options: Str = "",
  tokens: [Str] = [analyzer_tokens, operator_tokens],
  scene: fn(),
) {
  arguments = "--listen 127.0.0.1:8090 --reference reference.json {options}"
  settings = tokens + arguments.words().list()
  scenarios.run(main, settings: settings, files: [("reference.json", example_reference)], scene)
}

pub fn with_saving_relay(options: Str = "", scene: fn()) {
  with_relay("--data lab/data {options}", scene)
}

// Runs the scene both without a data folder and with one.
pub fn with_either_relay(scene: fn()) {
  if each(false, true) { with_saving_relay(scene) } else { with_relay(scene) }
}

test "the README's first run goes as it's shown" {
  with_relay(() => {
    expect send("ann", "measure meal\n") == "queued 1 meal\n"
    var first = dial_in("xrf-1", checks: 0)
    first.reply("check", "CaO=64.25 SiO2=20.58 Al2O3=5.1 Fe2O3=3.06")
    first.reply("check", "CaO=64.14 SiO2=20.63 Al2O3=5.12 Fe2O3=3.04")
    first.reply("check", "CaO=64.21 SiO2=20.6 Al2O3=5.08 Fe2O3=3.05")
    expect first.heard == "measure 4 meal 1\n"
    first.work("meal")

    (lime, notice) = each(
      ("64.18", "final 1 meal xrf-1 CaO=43.1 SiO2=13.9 Al2O3=3.4 Fe2O3=2.1"),
      ("64.6", "recalled 1 meal xrf-1 large-error CaO"),
    )
    first.reply("check", "CaO={lime} SiO2=20.55 Al2O3=5.11 Fe2O3=3.07")
    expect receive("ann") == "{notice}\n"
  })
}

// ## Settings

test "the batch size and both timers follow their options, and have the README's defaults" {
  (options, batch, recheck, timeout) =
    each(("", 5, 5m, 10m), ("--batch 1 --recheck 2m --analysis-timeout 3m", 1, 2m, 3m))
  with_relay(options, () => {
    var first = dial_in("xrf-1", checks: 3)
    wait(recheck - 10s)
    expect first.given() is none
    wait(10s)
    expect first.given() == "check"

    _ = send("ann", "measure meal\n".repeat(6))
    first.pass(1)
    for ticket in 1..=batch {
      expect first.heard == "measure {ticket + 4} meal {ticket}\n"
      first.work("meal")
    }

    expect first.given() == "check"
    wait(timeout - 10s)
    expect first.listen() == ""
    wait(10s)
    expect first.listen() == "bye timeout\n"
  })
}

test "a bad setting is refused at startup" {
  with_relay(() => {
    usual = "--listen 127.0.0.1:8091 --reference reference.json"
    (arguments, complaint) = each(
      ("{usual} --batch 0", "--batch"),
      ("{usual} --recheck 0s", "--recheck"),
      ("ANALYZER_TOKENS='xrf 1:secret-token-of-xrf-1' {usual}", "ANALYZER_TOKENS"),
      ("OPERATOR_TOKENS='kiln 1:secret-token-of-kiln-1' {usual}", "OPERATOR_TOKENS"),
      ("OPERATOR_TOKENS=kiln-1:secret-token-of-xrf-1 {usual}", "both"),
      ("--listen 127.0.0.1:8091 --reference missing.json", "missing.json"),
    )
    ended = run_command(arguments)
    expect ended.exit_code == 2 and ended.stderr.contains(complaint)
  })
}

// ## Stopping

test "a shutdown tells a waiting operator, and doesn't wait for them" {
  with_relay(() => {
    expect send("ann", "measure meal\n") == "queued 1 meal\n"
    since = checkpoint()
    send_sigterm()
    expect since.exit_codes() == [0]
    expect checkpoint().at - since.at < 1000
    expect receive("ann") == "bye stopping\n"
  })
}

test "a shutdown doesn't wait for an analyzer, or release what's held" {
  with_relay(() => {
    _ = hold_answer(for_guest: true)
    _ = dial_in("xrf-2", checks: 3)

    since = checkpoint()
    send_sigterm()
    expect since.exit_codes() == [0]
    for name in ["ann", "xrf-1", "xrf-2"] { expect receive(name) == "bye stopping\n" }
  })
}

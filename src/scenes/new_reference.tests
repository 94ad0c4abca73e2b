// Restarts with a reference that has been reordered or changed.
import server/scenarios { close, server_log, start, write_file }
import ../main { with_saving_relay }
import ./bench { Bench, dial_in, hold_answer }
import ./helpers {
  Stop, ask_for_routine, call_again, call_in, certified, example_reference, logged, raw_mix,
  receive, refusal_to_start, restart, send, with_lime, write_reversed,
}

with scenarios

const other_reference = """
  \{"name": "ref-cement", "components": [
    \{"name": "CaO", "certified": 64.2, "sd": 0.1},
    \{"name": "MgO", "certified": 2, "sd": 0.1}
  ]}
  """

const biased: Text = with_lime("64.29")

// xrf-1 reads CaO 0.9 sd high, and has passed nine checks. Returns the finals of `r1` to `r30`.
fn release_thirty_with_bias() -> (Bench, List<Text>) {
  ask_for_routine(40)
  var first = dial_in("xrf-1", checks: 0)
  for _ in 0..3 { first.reply("check", biased) }
  for n in 1..=30 {
    first.work("r{n}")
    if n % 5 == 0 { first.reply("check", biased) }
  }

  finals = List.filled_by(30, i => "final {i + 1} r{i + 1} xrf-1 {raw_mix}")
  expect receive("kiln-1") == "{finals.join("\n")}\n"
  (first, finals)
}

fn fail_tenth_check(edit first: Bench) {
  first.work("r31 r32 r33 r34 r35")
  first.reply("check", biased)
  expect receive("kiln-1").ends_with("recalled 35 r35 xrf-1 run CaO\n")
}

test "a failed analyzer is still failed when the reference's components are reordered" {
  with_saving_relay(() => {
    var (first, finals) = release_thirty_with_bias()
    fail_tenth_check(edit first)
    write_reversed(example_reference)
    restart(:sigterm)
    expect call_again("kiln-1")[..30] == finals

    close("xrf-1")
    expect send("xrf-1", "analyzer secret-token-of-xrf-1\n")
      == "welcome xrf-1 Fe2O3 Al2O3 SiO2 CaO\nmeasure 1 ref-cement\n"
    expect send("xrf-1", "result 1 {biased}\n") == ""
    expect server_log(0).last() == `"xrf-1" failed a check: "run CaO", 0 recalled`
    expect logged("reference changed") == []
  })
}

test "an analyzer keeps its passes when the components are reordered, and new lines follow suit" {
  with_saving_relay(() => {
    var (first, _) = release_thirty_with_bias()
    write_reversed(example_reference)
    restart(:kill)
    _ = call_again("kiln-1")
    first.redial(checks: 1)
    expect first.heard == "measure 2 r31 31\n"
    first.work("r31 r32 r33 r34 r35 check")
    expect receive("kiln-1").lines().first()
      == "final 31 r31 xrf-1 Fe2O3=2.1 Al2O3=3.4 SiO2=13.9 CaO=43.1"
  })
}

test "which fault is reported follows the order of the components at this start" {
  with_saving_relay(() => {
    var first = dial_in("xrf-1", checks: 3)
    (is_reversed, fault) = each((false, "run CaO"), (true, "large-error Fe2O3"))
    if is_reversed { write_reversed(example_reference) }
    restart(:sigterm)
    _ = call_in("kiln-1")
    _ = send("kiln-1", "measure meal\n")

    first.redial(checks: 0)
    first.reply("check", with_lime("64.45"))
    first.work("meal")
    first.reply("check", with_lime("64.45").replace("Fe2O3=3.05", "Fe2O3=3.2"))
    expect receive("kiln-1") == "recalled 1 meal xrf-1 {fault}\n"
  })
}

test "writing the reference's numbers another way doesn't change it" {
  with_saving_relay(() => {
    var first = dial_in("xrf-1", checks: 3)
    respelled = example_reference.replace(`64.2, "sd": 0.1`, `64.20, "sd": 0.100`)
    expect respelled != example_reference
    write_file("reference.json", respelled)
    restart(:sigterm)
    expect logged("reference changed") == []

    _ = call_in("kiln-1")
    _ = send("kiln-1", "measure meal\n")
    first.redial(checks: 1)
    expect first.heard == "measure 2 meal 1\n"
  })
}

test "any other change to the reference makes an analyzer new, and that start alone logs it" {
  with_saving_relay(() => {
    var (first, _) = release_thirty_with_bias()
    fail_tenth_check(edit first)
    write_reversed(example_reference.replace("0.02", "0.03"))
    expect logged("reference changed") == []
    restart(:sigterm)
    expect logged("reference changed").size == 1

    first.redial(checks: 0)
    for _ in 0..3 { first.reply("check", biased) }
    expect first.heard == "measure 4 r31 31\n"
    restart(each(Stop.all))
    expect logged("reference changed").size == 1
  })
}

test "a new reference keeps requests and endings, and a second relay can't use the folder" {
  with_saving_relay(() => {
    var first = hold_answer()
    first.pass(1)
    _ = send("kiln-1", "measure dust\n")
    write_file("reference.json", other_reference)
    restart(each(Stop.all))
    list = ["final 1 meal xrf-1 {raw_mix}", "queued 2 dust"]
    expect call_again("kiln-1") == list
    expect refusal_to_start().contains("can't use the data folder")

    first.redial(checks: 0)
    for label in ["check", "check", "check", "dust", "check"] {
      first.reply(label, "CaO=64.2 MgO=2")
    }

    final = "final 2 dust xrf-1 CaO=64.2 MgO=2"
    expect receive("kiln-1") == "{final}\n"
    restart(:kill)
    expect call_again("kiln-1") == [list[0], final]
  })
}

test "a start that can't listen doesn't clear the charts, whatever its reference" {
  with_saving_relay(() => {
    var first = hold_answer()
    write_file("other.json", other_reference)
    start(["--listen", "127.0.0.1:8090", "--reference", "reference.json"])
    complaint = refusal_to_start(port: 8090, reference: "other.json")
    expect complaint.contains("8090") and not complaint.contains("reference changed")

    start(["--listen", "127.0.0.1:8090", "--reference", "reference.json", "--data", "lab/data"])
    first.redial(checks: 1)
    expect first.given() == "meal"
  })
}

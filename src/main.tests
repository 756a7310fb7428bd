// These tests run the real main on a simulated machine.
import system { FakeEnv, FakeLog, FakeStdin, FakeStdout }
import server/scenarios { CommandResult, run_command }

const storm: Str = embed "../examples/storm.json"
const relief: Str = embed "../examples/relief.json"
const two_storms: Str = embed "../examples/two-storms.json"

// These were worked out by hand. An indented line continues the one above it.
const two_storms_answers: Str = embed "../examples/two-storms.answers"

fn with_tool(scene: fn()) {
  scenarios.run(main, autostart: false, files: [("storm.json", storm)], scene)
}

fn expect_answers(input: Str, answers: Str) {
  with_tool(() => {
    expect run_command("", input: input) == CommandResult { stdout: answers }
  })
}

fn expect_refusal(input: Str, mentions: [Str]) {
  with_tool(() => {
    ran = run_command("", input: input)
    expect ran.exit_code == 1 and ran.stdout == ""
    for mention in mentions { expect ran.stderr.contains(mention) }
  })
}

test "each policy gets a line of JSON" with scenarios {
  with_tool(() => {
    lines = run_command("storm.json").stdout.lines().map(line => Text(line))
    expect lines.size == 3
    expect lines[0].contains(
      `{"type":"stop_cancellation","amount":1200.00,"pay_by":"2026-11-23T00:00"}`
    )
    expect lines[1].contains(`"in_force":true,"reason":"void_notice"`)
    expect lines[2].contains(`"in_force":false,"reason":"reinstated_after_loss"`)
  })
}

test "the whole answer, for several orders and an insurer with long windows" with scenarios {
  expect_answers(two_storms, two_storms_answers.replace("\n  ", "").replace("\n ", ""))
}

// The owner's cases. Beside each NAME.json is either NAME.answers, with all that the command must
// print, or NAME.refusal, with a line for each thing that its message must mention.
const cases = embed "../test/cases/"

fn find_case(file: Str) -> Text? {
  (_, bytes) = try cases.first_where(((name, _)) => name == file)
  bytes.utf8_lossy()
}

fn case_text(file: Str) -> Text { find_case(file) else panic("test/cases has no {file}") }

fn case_names() -> List<Text> {
  Set.of(cases.map(((file, _)) => Text(file.cut_last('.').0))).keys()
}

test "each of the owner's cases gets its answers, or is refused" with scenarios {
  name = each(case_names())
  input = case_text("{name}.json")
  if find_case("{name}.refusal") is some(mentions) {
    expect_refusal(input, mentions.lines())
  } else {
    expect_answers(input, case_text("{name}.answers"))
  }
}

test "a notice's amount is checked like a payment's" with scenarios {
  (amount, why) = each(
    ("0", "must be more than zero"),
    ("-100", "must be more than zero"),
    ("99.999", "at most 2 digits after the point"),
    ("true", "must be a number"),
  )
  input = case_text("amount-zero.json").replace(`"amount": 0`, `"amount": ` + amount)
  expect_refusal(input, ["policies[0].notices[0].amount", why])
}

test "leaving out waits_for_monday is the same as false" with scenarios {
  input = case_text("monday-false.json").replace(`, "waits_for_monday": false`, "")
  expect not input.contains("waits_for_monday")
  expect_answers(input, case_text("monday-false.answers"))
}

test "any other value for waits_for_monday is refused and located" with scenarios {
  value = each(`"yes"`, `"true"`, "1", "0", "null", "[]")
  input = case_text("monday-not-a-bool.json").replace(`"yes"`, value)
  expect_refusal(input, ["rules.waits_for_monday"])
}

test "the example with all three terms has a home for each" with scenarios {
  with_tool(() => {
    lines = run_command("", input: relief).stdout.lines().map(line => Text(line))
    expect lines[0].contains(`{"type":"withdrawn","on":"2026-09-23","order":"EO 1"}`)
    expect lines[0].contains(`"in_force":true,"reason":"notice_withdrawn"`)
    expect lines[1].ends_with(
      `"deferred":[{"due":"2026-10-01","amount":100.00,"to":"2026-11-30"}]}`
    )
    expect lines[2].contains(
      `"pay_by":"2026-11-26T00:01","leaves_gap":false,"last_chance":"2026-12-21T00:01"`
    )
  })
}

test "a term that's false is the same as one that's left out" with scenarios {
  term = each(`"withdraws_notices": `, `"extends_reinstatement": `)
  with_tool(() => {
    left_out = run_command("", input: relief.replace(",\n      {term}true", ""))
    expect left_out.exit_code == 0 and left_out != run_command("", input: relief)
    expect run_command("", input: relief.replace("{term}true", "{term}false")) == left_out
  })
}

test "a replaced notice is shown with its pause, and the date that it was replaced" with scenarios {
  first = `{"mailed": "2026-09-12", "cancels": "2026-09-25T00:01"}`
  second = `{"mailed": "2026-10-01", "cancels": "2026-12-01T00:01"}`
  with_tool(() => {
    printed = run_command("", input: storm.replace(first, "{first}, {second}")).stdout
    expect printed.contains(
      `"through":"2026-11-22T23:59"},"outcome":{"type":"replaced","on":"2026-10-01"}}`
    )
  })
}

test "a mistake in the file is located, and nothing is answered" with scenarios {
  (right, wrong, place) = each(
    (`"payments"`, `"paymnets"`, "paymnets"),
    (`"12071"`, `"Lee"`, "orders[0].areas[0]"),
    (`"FL"`, `"fl"`, "orders[0].state"),
    (`"33950"`, `"3395"`, "orders[0].areas[1].zip"),
    (`"33901"`, `"339O1"`, "policies[0].address.zip"),
    (`[{"county": "12071"}, {"zip": "33950"}]`, "[]", "must list at least one area"),
    ("15:10", "15:10Z", "policies[0].losses[0].at"),
    ("980.50", "980.505", "policies[1].installments[0].amount"),
    ("980.50", "0", "policies[1].installments[0].amount"),
    ("2026-09-18", "2026-09-13", "policies[2].payments[0]"),
    ("2026-11-22", "2026-09-22", "orders[0]"),
    ("2027-03-01T", "2026-03-01T", "policies[0].term"),
    (`"no_gap_days": 5`, `"no_gap_days": 31`, "no_gap_days"),
    ("750}", "92233720368547758.07}", "policy HO-1003: the amounts are too large to add up"),
    ("2026-10-02", "2062-10-02", "policy HO-1003: a loss is dated 2062-10-02T06:00"),
  )
  expect_refusal(storm.replace(right, wrong), [place])
}

test "an unknown state, or another state's county, is refused and located" with scenarios {
  (right, wrong, place) = each(
    (`"FL"`, `"LF"`, "orders[0].state"),
    (`{"zip": "33950"}`, `{"county": "13071"}`, "orders[0]"),
    (`"FL", "county": "12071"`, `"LF", "county": "12071"`, "policies[0].address.state"),
    (`"county": "12071", "zip"`, `"county": "21071", "zip"`, "policies[0].address"),
  )
  expect_refusal(storm.replace(right, wrong), [place])
}

test "a case file may be in another folder" with scenarios {
  with_tool(() => {
    scenarios.write_file("claims/october.json", case_text("lapses-twice.json"))
    expect run_command("claims/october.json")
      == CommandResult { stdout: case_text("lapses-twice.answers") }
  })
}

test "a file that's missing" with scenarios {
  file = each("x", "missing.json")
  with_tool(() => {
    expect run_command(file)
      == CommandResult { exit_code: 2, stderr: "inforce: \"{file}\": no such file or folder\n" }
  })
}

test "a wrong option" with scenarios {
  with_tool(() => {
    ran = run_command("--all storm.json")
    expect ran.exit_code == 2 and ran.stdout == "" and ran.stderr.contains("--all")
  })
}

test "lost output is reported, and has its own exit code" {
  var stdout = FakeStdout.new(), log = FakeLog.new()
  stdout.lost = true
  exit_code = with Env = FakeEnv.new(),
      Stdin = FakeStdin.new(storm),
      Stdout, Console = edit stdout,
      Log = edit log {
    main()
  }

  expect exit_code == 3
  expect log.lines.any(line => line.starts_with("inforce: the output is incomplete"))
}

// The command itself: its outputs, options and exit codes. Other files' tests also use the helpers
// here, to run the real main on a simulated machine.
import server/scenarios { CommandResult, run_command, start_command, write_file }
import ./example_files {
  example_corrections, example_deal, example_reopening, example_signed, example_statement,
  signed_with,
}
import ./reopening { Signed }

// Runs the scene with the example's files, as "deal", "signed" and "corrections".
pub fn with_example(scene: fn()) {
  scenarios.run(main, autostart: false, () => {
    write_file("deal", example_deal)
    write_file("signed", example_signed)
    write_file("corrections", example_corrections)
    scene()
  })
}

pub fn printed_json(files: Str) -> Reopening {
  json.decode_strict<Reopening>(run_command("{files} --print json").stdout)
}

// Overwrites one of the example's files, and expects the command to refuse it.
pub fn expect_refusal(file: Str, contents: Str, message: Str) {
  with_example(() => {
    write_file(file, contents)
    expect run_command("deal signed corrections")
      == CommandResult { exit_code: 1, stderr: "reopen: {message}\n" }
  })
}

test "the example's statement is printed by default" with scenarios {
  with_example(() => {
    expect run_command("deal signed corrections") == CommandResult { stdout: example_statement }
  })
}

test "the example's figures are printed as JSON" with scenarios {
  with_example(() => {
    reopened = printed_json("deal signed corrections")
    expect reopened.payment == :venue_pays(4_400)
    expect (reopened.venue.signed, reopened.venue.revised) == (11_400, 2_589.50)

    // Decoding alone wouldn't notice a field that was renamed.
    expect run_command("deal signed corrections --print json")
      == CommandResult { stdout: example_reopening }
  })
}

test "any signed settlement reads back as it was printed" (signed: Signed) {
  expect read_signed(as_json(signed)) == signed
}

test "a later reopening starts from what the first one printed" with scenarios {
  with_example(() => {
    write_file("next", run_command("deal signed corrections --print signed").stdout)
    write_file("more", `[{"type": "played", "performance": "sun", "attendance": 598}]`)
    expect printed_json("deal next more").payment == :venue_pays(500)

    // The same corrections can't be charged again.
    expect run_command("deal next corrections") == CommandResult {
      exit_code: 1,
      stderr: "reopen: correction 4: bill \"overtime\" is already in the books\n",
    }
  })
}

test "what's printed to be signed holds the deal that was given" with scenarios {
  with_example(() => {
    write_file("signed", each(Text(example_signed), signed_with(example_deal)))
    next = read_signed(run_command("deal signed corrections --print signed").stdout)
    expect next.deal == read_deal(example_deal)
    expect printed_json("deal signed corrections").to_sign == next
  })
}

test "a missing file exits with 2" with scenarios {
  with_example(() => {
    expect run_command("deal signed x")
      == CommandResult { exit_code: 2, stderr: "reopen: \"x\": no such file or folder\n" }
  })
}

test "a wrong option exits with 2" with scenarios {
  with_example(() => {
    expect run_command("deal signed corrections --print csv") == CommandResult {
      exit_code: 2,
      stderr: "reopen: --print has to be one of statement, json, signed (see --help)\n",
    }
  })
}

test "a reader that goes away ends the tool with 141" with scenarios {
  with_example(() => {
    process = start_command("deal signed corrections")
    process.close_output()
    expect process.wait_for_exit(1m) == 141
  })
}

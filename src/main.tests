// These tests run the real main, with the real Python, on a simulated machine.
import server/scenarios { CommandResult, run_command, start_command, write_file }

const mugs = """
  id,description
  A1,Red tea mug
  A2,Steel kettle
  B1,"Mug, tea (RED), large"
  B2,Large blue tea mug
  """

fn with_tool(scene: fn()) {
  scenarios.run(main, autostart: false, files: [("mugs.csv", mugs)], scene)
}

fn refusal(exit_code: u8, message: Str) -> CommandResult {
  CommandResult { exit_code, stderr: "duplicates: {message}\n" }
}

test "the matching pairs and the comparisons saved are reported" with scenarios {
  with_tool(() => {
    expect run_command("mugs.csv") == CommandResult {
      stdout: "first,second,score\nA1,B1,0.7500\n",
      stderr: "Listings: 4\nComparisons: 1 of 6\nComparisons saved: 5 (83.33%)\nMatching pairs: 1\n",
    }

    expect run_command("mugs.csv --threshold 0.5").stdout
      == "first,second,score\nA1,B1,0.7500\nB1,B2,0.6000\n"
  })
}

test "a threshold has to be one that a score could pass" with scenarios {
  with_tool(() => {
    expect run_command("mugs.csv -t 1")
      == refusal(2, "--threshold: must be at least 0 and less than 1 (see --help)")
    expect run_command("mugs.csv -t {each("-0.1", "60", "nan", "0.12345")}").exit_code == 2
  })
}

test "a catalog that can't be used is refused" with scenarios {
  with_tool(() => {
    expect run_command("missing.csv") == refusal(2, "\"missing.csv\": no such file or folder")
    write_file("bad.csv", "id,description\nA1,mug\nA1,pot\n")
    expect run_command("bad.csv") == refusal(1, "bad.csv: more than one listing has the id A1")
  })
}

test "lost output is reported" with scenarios {
  with_tool(() => {
    process = start_command("mugs.csv")
    process.close_output()
    expect process.wait_for_exit(1m) == 3
  })
}

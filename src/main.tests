// Runs the real main, with the real Python, on a simulated machine. The tests that use these
// helpers are in src/command, by topic.
import server/scenarios { CommandResult, run_command, write_file }
import ./job_board { Board, JobBoard }
import ./python { Forging, Python, Workers }

pub const mugs = """
  id,description
  A1,Red tea mug
  A2,Steel kettle
  B1,"Mug, tea (RED), large"
  B2,Large blue tea mug
  """

pub const kettles = """
  id,description
  A1,Acme steel kettle 1.5 L
  A2,Oak cutting board
  B1,Wasserkocher Edelstahl
  B2,Acme cordless steel kettle 1.5L
  C1,Acme Wasserkocher Edelstahl
  C2,Linen tea towel
  """

pub const colors = "attribute,word\ncolor,red\ncolor,blue\ncolor,black\ncolor,white\n"

pub const header = "group,size,survivor,id,description\n"

pub const variants_header = "group,size,survivor,id,description,variant\n"

pub fn with_tool(scene: fn()) {
  scenarios.run(main, autostart: false, files: [("mugs.csv", mugs)], scene)
}

// Does the same, but Python gives these scores for every batch of pairs. The board is made here
// so that main's processes see the jobs that `Forging` passes on.
pub fn with_forged_scores(scores: List<F64>, scene: fn()) {
  scenarios.run(
    () => with Board = JobBoard.new(), Python = Workers {} {
      with Python = Forging { reply: :scores(scores) } { main() }
    },
    autostart: false,
    files: [("mugs.csv", mugs)],
    scene,
  )
}

pub fn run_with_variants(catalog: Str, variants: Str, options: Str = "") -> CommandResult {
  write_file("catalog.csv", catalog)
  write_file("variants.csv", variants)
  run_command("catalog.csv --variants variants.csv{options}")
}

pub fn run_with_same(catalog: Str, same: Str, options: Str = "") -> CommandResult {
  write_file("catalog.csv", catalog)
  write_file("same.csv", same)
  run_command("catalog.csv --same same.csv{options}")
}

pub fn refusal(exit_code: u8, message: Str) -> CommandResult {
  CommandResult { exit_code, stderr: "duplicates: {message}\n" }
}

pub fn kept_apart(by_marks: Int, by_variants: Int) -> Text {
  "\nMatching pairs kept apart by marks: {by_marks}\n"
    + "Matching pairs kept apart by variants: {by_variants}\nGroups: "
}

// duplicates CATALOG [--different FILE] [--threshold SCORE] [--pairs]
//
// Prints a catalog's groups of near-duplicate listings as CSV, and a summary on standard error.
import cli
import cores
import io
import system
import ./catalog { Catalog, Ids }
import ./grouping { group_listings }
import ./partition { Mark }
import ./python
import ./report
import ./search { Search }
import ./similarity { Threshold }

// Groups the near-duplicate listings in a CSV file that has the columns id and description.
data Options {
  catalog: cli.File,
  different: cli.File?,  // pairs of ids to keep apart, in CSV with the columns first and second
  // two listings match if they share more than this part of their words
  threshold: Threshold = 0.6,
  pairs: Bool,  // print the matching pairs in place of the groups
}

Options is cli.Cli {
  catalog as "CATALOG", different as "-d --different FILE", threshold as "-t --threshold SCORE"
}

table Cause      | exit_code: u8 {
  bad_input      | 1
  unreadable     | 2
  output_lost    | 3
  scorer_changed | 4
}

type Failure { cause: Cause, message: Text }

fn read_text(file: cli.File) -> Text {
  io.read_text(file.path()) catch e { fail Failure { cause: :unreadable, message: "{e}" } }
}

fn read_catalog(file: cli.File) -> (Catalog, Ids) {
  text = read_text(file)
  catalog.parse(text) catch e { fail Failure { cause: :bad_input, message: "{file}: {e}" } }
}

fn read_marks(file: cli.File, known: Catalog, ids: Ids) -> List<Mark> {
  text = read_text(file)
  known.parse_marks(ids, text) catch e {
    fail Failure { cause: :bad_input, message: "{file}: {e}" }
  }
}

// Returns the catalog and its marks.
fn read_input(options: Options) -> (Catalog, List<Mark>) {
  (known, ids) = read_catalog(options.catalog)
  marks = if options.different is some(file) { read_marks(file, known, ids) } else { List<Mark>() }
  (known, marks)
}

fn find_matches(known: Catalog, threshold: Threshold) -> Search {
  search.find_matches(known, threshold) catch e {
    pair = "{known.listing(e.first).id} and {known.listing(e.second).id}"
    fail Failure {
      cause: :scorer_changed,
      message: "the Python score of {pair} isn't their share of words, so matches could be lost",
    }
  }
}

// Starting a Python process takes about as long as it takes over this much of a catalog.
const bytes_for_worker = 1 << 19

// These start while the catalog is read. If it can't be read, that step says why.
fn workers_to_start(file: cli.File) -> Size {
  stat = io.stat(file.path()) catch _ { none }
  (stat?.size else 0) / bytes_for_worker
}

fn run(options: Options) {
  (known, marks, found) = python.with_workers(workers_to_start(options.catalog), () => {
    (known, marks) = read_input(options)
    found = find_matches(known, options.threshold)
    (known, marks, found)
  })

  groups = group_listings(known.count(), found.matches, marks)
  summary = report.summary(found, groups)
  {
    if options.pairs {
      report.print_pairs(known, found.matches)
    } else {
      report.print_groups(known, found.words.listings, groups)
    }
  } catch e {
    fail Failure { cause: :output_lost, message: "the output is incomplete: {e}" }
  }

  io.print_error(summary)
}

fn main() -> u8 {
  cores.use_huge_pages()
  options = cli.read<Options>("duplicates") catch e { return cli.report(e) }
  run(options) catch e {
    return io.report(e.cause.exit_code, "duplicates: {system.unquoted_line(e.message)}")
  }

  0
}

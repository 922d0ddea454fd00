// duplicates CATALOG [--same FILE] [--different FILE] [--variants FILE] [-t SCORE] [--pairs]
//
// Prints a catalog's groups of near-duplicate listings as CSV, and a summary on standard error.
import cli
import cores
import io
import system
import ./catalog { Catalog, Ids }
import ./columns
import ./glossary { Glossary }
import ./group_rules
import ./grouping { group_listings }
import ./input { Input }
import ./plain/catalog as plain { PairRow }
import ./python
import ./report
import ./rows { Rows }
import ./scoring { ScorerChanged }
import ./search { Search }
import ./similarity { Threshold }
import ./staff_pairs { Confirmation, Mark, StaffPair }
import ./variants { are_variants }

// Groups the near-duplicate listings in a CSV file that has the columns id and description.
data Options {
  catalog: cli.File,
  same: cli.File?,       // pairs of ids to put together, in CSV with the columns first and second
  different: cli.File?,  // pairs of ids to keep apart, in CSV with the columns first and second
  // words that tell variants apart, in CSV with the columns attribute, word and optionally means
  variants: cli.File?,
  // two listings match if they share more than this part of their words
  threshold: Threshold = 0.6,
  pairs: Bool,  // print the matching pairs in place of the groups
}

Options is cli.Cli {
  catalog as "CATALOG",
  same as "--same FILE",
  different as "-d --different FILE",
  variants as "--variants FILE",
  threshold as "-t --threshold SCORE"
}

table Cause     | exit_code: u8 {
  bad_input     | 1
  unreadable    | 2
  output_lost   | 3
  module_edited | 4
}

type Failure { cause: Cause, message: Text }

fn read_text(file: cli.File) -> Text {
  io.read_text(file.path()) catch e { fail Failure { cause: :unreadable, message: "{e}" } }
}

fn read_catalog(file: cli.File) -> (Catalog, Ids) {
  text = read_text(file)
  Catalog.parse(text) catch e { fail Failure { cause: :bad_input, message: "{file}: {e}" } }
}

// There are none if no file was named.
fn read_pairs<T: StaffPair>(named: cli.File?, catalog: Catalog, ids: Ids) -> List<T> {
  file = named else return []
  text = read_text(file)
  catalog.parse_pairs<T>(ids, text) catch e {
    fail Failure { cause: :bad_input, message: "{file}: {e}" }
  }
}

fn read_glossary(named: cli.File?) -> Glossary? {
  file = try named
  text = read_text(file)
  Glossary.parse(text) catch e {
    if e is python.Refusal(refusal) { fail refusal }
    fail Failure { cause: :bad_input, message: "{file}: {e}" }
  }
}

// Whether this has the catalog that was named, with a confirmation or a mark for each row of their
// files, and the glossary in the variants' file.
spec fn is_input(options: Options, input: Input) -> Bool {
  is_catalog_in(options.catalog, input.catalog)
    and are_pairs_in(options.same, input.catalog, input.confirmed)
    and are_pairs_in(options.different, input.catalog, input.marks)
    and if options.variants is some(file) {
      input.glossary is some(glossary) and is_glossary_in(file, glossary)
    } else {
      input.glossary is none
    }
}

spec fn is_catalog_in(file: cli.File, catalog: Catalog) -> Bool {
  any io.read_text(path, _) returned text {
    path == file.path()
      and any Catalog.parse(given, _) returned parsed {
        given == text and identical(parsed.0, catalog)
      }
  }
}

spec fn are_pairs_in<T: StaffPair>(named: cli.File?, catalog: Catalog, pairs: [T]) -> Bool {
  if named is some(file) {
    any io.read_text(path, _) returned text {
      path == file.path() and any columns.decode<PairRow>(given) returned rows {
        given == text and catalog.are_pairs_of(pairs, rows)
      }
    }
  } else {
    pairs.is_empty()
  }
}

spec fn is_glossary_in(file: cli.File, glossary: Glossary) -> Bool {
  any io.read_text(path, _) returned text {
    path == file.path()
      and any Glossary.parse(given) returned parsed {
        given == text and identical(parsed, glossary)
      }
  }
}

// Call this inside `python.with_workers`.
fn read_input(options: Options) -> Input {
  claim if succeeds { is_input(options, result) }

  (catalog, ids) = read_catalog(options.catalog)
  confirmed = read_pairs<Confirmation>(options.same, catalog, ids)
  marks = read_pairs<Mark>(options.different, catalog, ids)
  Input { catalog, confirmed, marks, glossary: read_glossary(options.variants) }
}

fn find_matches(input: Input, options: Options) -> Search {
  search.find_matches(input, options.threshold, lists_all: options.pairs) catch ScorerChanged(e) {
    pair = "{input.catalog.listing(e.first).id} and {input.catalog.listing(e.second).id}"
    fail Failure {
      cause: :module_edited,
      message: "the Python score of {pair} isn't their share of words, so matches could be lost",
    }
  }
}

// Starting a Python process takes about as long as it takes over this much of a catalog.
const bytes_for_worker = 1 << 19

// These start while the catalog is read. If it can't be read, that step says why.
fn workers_to_start(file: cli.File) -> Size {
  stat = io.stat(file.path()) catch _ { none }
  (stat?.size else 0) / bytes_for_worker
}

// The input, and what the search found in it.
data Findings { input: Input, found: Search }

// Whether the files that were named have been read, and their catalog searched exactly.
spec fn Findings.are_for(self, options: Options) -> Bool {
  is_input(options, @input)
    and (any search.find_matches(searched, _, _, _) returned found {
      identical(searched, @input) and identical(found, @found)
    })
    and @found.is_exact(@input.catalog.count(), options.threshold)
    and are_variants(@found.variants, @input.glossary, @input.catalog, @found.words)
}

// Whether the output is just the groups, or the pairs, that the rules allow for them.
spec fn Findings.are_shown_by(self, output: [u8], options: Options) -> Bool {
  opaque

  Input { catalog, confirmed, marks, .. } = @input
  Search { words, variants, matches, .. } = @found
  if options.pairs {
    matches.stand_ins.are_all_own() and report.shows_pairs(output, catalog, matches.listed)
  } else {
    any groups: Rows<u32> {
      group_rules.all_hold(groups, catalog.count(), matches, confirmed, marks, variants)
        and report.shows_groups(output, catalog, words.listings, variants, groups)
    }
  }
}

fn read_and_search(options: Options) -> Findings {
  claim if succeeds { result.are_for(options) }
  claim if succeeds {
    stand_ins = result.found.matches.stand_ins
    staff_pairs.are_within(result.input.confirmed, result.input.catalog.count())
      and stand_ins.keep_apart(result.input.marks)
      and result.found.variants.state_same_as(stand_ins.of)
      and (stand_ins.are_all_own() or not options.pairs)
  }

  python.with_workers(workers_to_start(options.catalog), () => {
    input = read_input(options)
    found = find_matches(input, options)
    Findings { input, found }
  }) catch python.Refusal(e) {
    fail Failure { cause: :module_edited, message: e.reason }
  }
}

fn run(options: Options) {
  claim if succeeds {
    io.printed() is some(output) and any read_and_search(given) returned findings {
      identical(given, options) and findings.are_shown_by(output, options)
    }
  }

  findings = read_and_search(options)
  Input { catalog, confirmed, marks, .. } = findings.input
  found = findings.found
  variants = found.variants
  groups = group_listings(found.matches, confirmed, marks, variants)
  prove group_rules.all_hold(groups, catalog.count(), found.matches, confirmed, marks, variants)
  summary = report.summary(found, marks, groups)
  {
    if options.pairs {
      report.print_pairs(catalog, found.matches.listed)
    } else {
      report.print_groups(catalog, found.words.listings, variants, groups)
    }
  } catch e {
    fail Failure { cause: :output_lost, message: "the output is incomplete: {e}" }
  }

  prove io.printed() is some(output) and findings.are_shown_by(output, options)
  for warning in report.warnings(catalog, confirmed, groups) { Log.line(warning) }
  io.print_error(summary)
}

fn main() -> u8 {
  // It runs once, prints nothing else but its help, and doesn't hide a failure.
  claim run.calls.size <= 1
  claim never uses Stdout except [run, cli.read, cli.report]
  claim if result == 0 { run returned _ or cli.report called }

  cores.use_huge_pages()

  // Otherwise a second --different would silently drop the first one's marks.
  options = cli.read<Options>("duplicates", reject_repeats: true) catch e { return cli.report(e) }
  run(options) catch e {
    return io.report(e.cause.exit_code, "duplicates: {system.unquoted_line(e.message)}")
  }

  0
}

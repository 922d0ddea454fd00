// How the rows and columns of the four files are read.
import server/scenarios { CommandResult, run_command, write_file }
import ../main { header, refusal, run_with_same, run_with_variants, variants_header, with_tool }

// Each file's header and rows. Leaving any of them out would change the groups.
const all_files: List<(Text, List<Text>)> = [
  ("catalog.csv", ["id,description", "A,red mug", "B,mug", "C,blue mug", "D,pot", "E,mug"]),
  ("same.csv", ["first,second", "C,D"]),
  ("different.csv", ["first,second", "B,E"]),
  ("variants.csv", ["attribute,word,means", "color,red,", "color,blue,navy"]),
]

// Runs the tool with more columns in one of the files. Each has a position and a name.
fn run_with_columns(file: Str, columns: [(u8, Text)]) -> CommandResult {
  for (name, lines) in all_files {
    var rows = lines.map(line => line.split(',').map(cell => copy cell))
    for (position, column) in columns {
      if name != file { continue }
      at = position % (rows[0].size + 1)
      for number, edit row in rows {
        row.insert(at, if number == 0 { column } else { "A" })
      }
    }

    write_file(name, rows.map(row => row.join(",")).join("\n"))
  }

  run_command("catalog.csv -t 0.4 --same same.csv -d different.csv --variants variants.csv")
}

test "a catalog is read as a spreadsheet saves it, and its descriptions are printed as they are"
    with scenarios {
  catalog = "\u{feff}description,price,id\r\nRed ceramic tea mug,4,A1\r\n"
    + "Blue ceramic tea mug,4,A2\r\n,,\r\nMen's café apron with pocket,9,B1\r\n"
    + "\"APRON for the Cafe, mens, pocket pocket\",9,B2\r\n"
  rows = """
    1,1,A1,A1,Red ceramic tea mug
    2,1,A2,A2,Blue ceramic tea mug
    3,2,B1,B1,Men's café apron with pocket
    3,2,B1,B2,"APRON for the Cafe, mens, pocket pocket"
    """
  with_tool(() => {
    write_file("catalog.csv", catalog)
    done = run_command("catalog.csv")
    expect done.exit_code == 0 and done.stdout == "{header}{rows}\n"
    expect done.stderr.contains("Matching pairs: 1\n")
  })
}

test "a row with just one of the header's names is a listing" with scenarios {
  catalog = """
    id,description
    id,Lanyard card holder
    A2,description
    A3,"Card holder, lanyard"
    description,Name badge
    """
  rows = """
    1,2,id,id,Lanyard card holder
    1,2,id,A3,"Card holder, lanyard"
    2,1,A2,A2,description
    3,1,description,description,Name badge
    """
  with_tool(() => {
    write_file("badges.csv", catalog)
    done = run_command("badges.csv")
    expect done.exit_code == 0 and done.stdout == "{header}{rows}\n"
  })
}

test "columns that aren't read may share a name, in the files of pairs" with scenarios {
  catalog = """
    id,description
    A1,Acme steel kettle
    B1,Wasserkocher Edelstahl
    A2,Red ceramic tea mug big
    B2,Blue ceramic tea mug big
    """
  rows = """
    1,2,A1,A1,Acme steel kettle
    1,2,A1,B1,Wasserkocher Edelstahl
    2,1,A2,A2,Red ceramic tea mug big
    3,1,B2,B2,Blue ceramic tea mug big
    """
  with_tool(() => {
    write_file("different.csv", "why,first,why,second\ncolor,A2,glaze,B2\n")
    same = "first,description,second,description\nA1,Kettle,B1,Wasserkocher\n"
    done = run_with_same(catalog, same, " --different different.csv")
    expect done.exit_code == 0 and done.stdout == "{header}{rows}\n"
  })
}

test "columns that aren't read may share a name, in the catalog and the variants" with scenarios {
  catalog = """
    tag,id,tag,description,tag
    new,A1,sale,Red ceramic tea mug big,gift
    new,A2,,Blue ceramic tea mug big,
    ,B1,sale,Big red ceramic tea mug,gift
    """
  rows = """
    1,2,A1,A1,Red ceramic tea mug big,color:red
    1,2,A1,B1,Big red ceramic tea mug,color:red
    2,1,A2,A2,Blue ceramic tea mug big,color:blue
    """
  variants = "attribute,note,word,note\ncolor,warm,red,common\ncolor,,blue,\n"
  with_tool(() => {
    done = run_with_variants(catalog, variants)
    expect done.exit_code == 0 and done.stdout == "{variants_header}{rows}\n"
  })
}

test "more columns change nothing, unless one has the name of a column that's read" (
  drawn: [(u8, u8); 4],
) with scenarios {
  names: List<Text> = [
    "", "note", "note", "note", "Word", "\"a\nb\"", "description", "second", "means",
  ]
  columns = drawn.map(((position, name)) => (position, names[name % names.size]))
  with_tool(() => {
    as_given = run_with_columns("", [])
    expect as_given.exit_code == 0
    for (file, lines) in all_files {
      is_repeated = columns.any(((_, name)) => lines[0].split(',').has(name))
      expect run_with_columns(file, columns)
        == if is_repeated {
          refusal(1, "{file}: two columns have the same name, on line 1")
        } else {
          as_given
        }
    }
  })
}

// These tests run the real main, with the real Python, on a simulated machine.
import server/scenarios { CommandResult, run_command, start_command, write_file }
import ./python { Python }

const mugs = """
  id,description
  A1,Red tea mug
  A2,Steel kettle
  B1,"Mug, tea (RED), large"
  B2,Large blue tea mug
  """

fn with_tool(scene: fn()) {
  scenarios.run(main, autostart: false, files: [("mugs.csv", mugs)], scene)
}

fn refusal(exit_code: u8, message: Str) -> CommandResult {
  CommandResult { exit_code, stderr: "duplicates: {message}\n" }
}

const header = "group,size,survivor,id,description\n"

test "the groups, their survivors and the comparisons saved are reported" with scenarios {
  rows = """
    1,2,B1,A1,Red tea mug
    1,2,B1,B1,"Mug, tea (RED), large"
    2,1,A2,A2,Steel kettle
    3,1,B2,B2,Large blue tea mug
    """
  summary = """
    Listings: 4
    Comparisons: 1 of 6
    Comparisons saved: 5 (83.33%)
    Matching pairs: 1
    Matching pairs kept apart by marks: 0
    Groups: 3 (1 with duplicates)
    """
  with_tool(() => {
    expect run_command("mugs.csv")
      == CommandResult { stdout: "{header}{rows}\n", stderr: "{summary}\n" }
  })
}

test "listings marked as different don't share a group, even through a third" with scenarios {
  with_tool(() => {
    unmarked = run_command("mugs.csv -t 0.5")
    expect unmarked.stdout.lines().count(row => row.starts_with("1,3,B1,")) == 3

    write_file("marks.csv", "first,second\nB2,A1\n")
    marked = run_command("mugs.csv -t 0.5 --different marks.csv")
    expect marked.stdout == run_command("mugs.csv").stdout
    expect marked.stderr.contains("Matching pairs: 2\nMatching pairs kept apart by marks: 1\n")
  })
}

test "marks that can't be used stop the run" with scenarios {
  with_tool(() => {
    expect run_command("mugs.csv -d marks.csv")
      == refusal(2, "\"marks.csv\": no such file or folder")
    write_file("marks.csv", "first,second\nA1,B7\n")
    expect run_command("mugs.csv -d marks.csv")
      == refusal(1, "marks.csv: no listing in the catalog has the id B7")
  })
}

test "a second file of marks is refused, and can't replace the first" with scenarios {
  with_tool(() => {
    write_file("colors.csv", "first,second\nA1,B1\n")
    write_file("sizes.csv", "first,second\nB1,B2\n")
    again = each("-d ", "--different ", "--different=")
    expect run_command("mugs.csv -d colors.csv {again}sizes.csv")
      == refusal(2, "--different was given twice (see --help)")
  })
}

test "the matching pairs can be printed" with scenarios {
  with_tool(() => {
    expect run_command("mugs.csv --pairs").stdout == "first,second,score\nA1,B1,0.7500\n"
    expect run_command("mugs.csv --pairs --threshold 0.5").stdout
      == "first,second,score\nA1,B1,0.7500\nB1,B2,0.6000\n"
  })
}

test "marks divide listings that have the same words, in catalog order" with scenarios {
  catalog = """
    id,description
    P1,No description available
    P2,NO DESCRIPTION AVAILABLE
    K1,Steel kettle 1.5 L
    P3,Description: no available
    P4,No description available
    Q1,No description available yet
    P5,No description available
    P6,no description available.
    """
  rows = """
    1,3,P1,P1,No description available
    1,3,P1,P3,Description: no available
    1,3,P1,P5,No description available
    2,3,Q1,P2,NO DESCRIPTION AVAILABLE
    2,3,Q1,P4,No description available
    2,3,Q1,Q1,No description available yet
    3,1,K1,K1,Steel kettle 1.5 L
    4,1,P6,P6,no description available.
    """
  with_tool(() => {
    write_file("catalog.csv", catalog)
    write_file("marks.csv", "first,second\nP1,P2\nP4,P3\nP1,Q1\nP6,P1\nP6,P2\n")
    done = run_command("catalog.csv -d marks.csv")
    expect done.exit_code == 0 and done.stdout == "{header}{rows}\n"
    expect done.stderr.contains("Matching pairs kept apart by marks: 15\n")
  })
}

test "every pair of listings that have the same words is printed" with scenarios {
  catalog = """
    id,description
    A1,Red tea mug
    B1,Red tea mug large
    A2,"mug, tea, red"
    K1,Steel kettle
    B2,Large red tea mug
    A3,RED TEA MUG
    """
  rows = """
    A1,B1,0.7500
    A1,A2,1.0000
    A1,B2,0.7500
    A1,A3,1.0000
    B1,A2,0.7500
    B1,B2,1.0000
    B1,A3,0.7500
    A2,B2,0.7500
    A2,A3,1.0000
    B2,A3,0.7500
    """
  with_tool(() => {
    write_file("catalog.csv", catalog)
    write_file("marks.csv", "first,second\nA1,A3\n")
    done = run_command("catalog.csv -d marks.csv --pairs")
    expect done.exit_code == 0 and done.stdout == "first,second,score\n{rows}\n"
    expect done.stderr.contains("Matching pairs: 10\n")
  })
}

test "repeated listings follow the better match, and those with no words match nothing"
    with scenarios {
  catalog = """
    id,description
    E1,the
    R1,Red ceramic tea mug 350 ml
    U1,Ceramic tea mug 350ml
    B1,Blue ceramic tea mug 350 ml
    E2,the
    R2,Red ceramic tea mug 350ml
    U2,"ceramic tea mug, 350 ml"
    B2,Blue ceramic tea mug 350ml
    """
  rows = """
    1,1,E1,E1,the
    2,4,R1,R1,Red ceramic tea mug 350 ml
    2,4,R1,U1,Ceramic tea mug 350ml
    2,4,R1,R2,Red ceramic tea mug 350ml
    2,4,R1,U2,"ceramic tea mug, 350 ml"
    3,2,B1,B1,Blue ceramic tea mug 350 ml
    3,2,B1,B2,Blue ceramic tea mug 350ml
    4,1,E2,E2,the
    """
  with_tool(() => {
    write_file("catalog.csv", catalog)
    write_file("marks.csv", "first,second\nR2,B2\n")
    done = run_command("catalog.csv -d marks.csv")
    expect done.exit_code == 0 and done.stdout == "{header}{rows}\n"
    expect done.stderr.contains("Matching pairs kept apart by marks: 8\n")
  })
}

test "a catalog may be empty, and so may its descriptions" with scenarios {
  with_tool(() => {
    write_file("empty.csv", "id,description\n")
    empty = run_command("empty.csv")
    expect empty.exit_code == 0 and empty.stdout == header
    write_file("blank.csv", "id,description\nA1,\nA2,\n")
    expect run_command("blank.csv -t 0").stdout == "{header}1,1,A1,A1,\n2,1,A2,A2,\n"
  })
}

test "a supplier's description can't run as a formula" with scenarios {
  with_tool(() => {
    write_file("formula.csv", "id,description\nA1,=A2*2\n")
    expect run_command("formula.csv").stdout == header + `"1","1","A1","A1","'=A2*2"` + "\n"
  })
}

test "a threshold has to be one that a score could pass" with scenarios {
  with_tool(() => {
    expect run_command("mugs.csv -t 1")
      == refusal(2, "--threshold: must be at least 0 and less than 1 (see --help)")
    expect run_command("mugs.csv -t {each("-0.1", "60", "nan", "0.12345")}").exit_code == 2
  })
}

test "a catalog that can't be used is refused" with scenarios {
  with_tool(() => {
    expect run_command("missing.csv") == refusal(2, "\"missing.csv\": no such file or folder")
    write_file("bad.csv", "id,description\nA1,mug\nA1,pot\n")
    expect run_command("bad.csv") == refusal(1, "bad.csv: more than one listing has the id A1")
    write_file("bad.csv", "id,description\nA1,mug\n,pot\n")
    expect run_command("bad.csv") == refusal(1, "bad.csv: id: can't be blank, on line 3")
  })
}

test "catalogs that were joined end to end are refused" with scenarios {
  (text, line) = each(
    (
      "id,description,price\nA1,Steel kettle 1.5 L,20\nA2,Oak cutting board,9\n"
        + "id,price,description\nB1,19.99,Steel kettle 1.5L\nB2,19.99,Red tea mug\n",
      4,
    ),
    (
      "id,description\r\nA1,Steel kettle 1.5 L\r\n\u{feff}id,description\r\nB1,Steel kettle 1.5L\r\n",
      3,
    ),
    ("id,description\nA1,Oak cutting board\n\"description\",\"id\"\nOak cutting board,B1\n", 3),
  )

  with_tool(() => {
    write_file("joined.csv", text)
    expect run_command("joined.csv{each("", " --pairs")}")
      == refusal(1, "joined.csv: there's a second header on line {line}")
  })
}

test "a row with just one of the header's names is a listing" with scenarios {
  catalog = """
    id,description
    id,Lanyard card holder
    A2,description
    A3,"Card holder, lanyard"
    description,Name badge
    """
  rows = """
    1,2,id,id,Lanyard card holder
    1,2,id,A3,"Card holder, lanyard"
    2,1,A2,A2,description
    3,1,description,description,Name badge
    """
  with_tool(() => {
    write_file("badges.csv", catalog)
    done = run_command("badges.csv")
    expect done.exit_code == 0 and done.stdout == "{header}{rows}\n"
  })
}

test "nothing is printed if the Python scores in another way" with scenarios {
  with_tool(() => {
    Python.score.answer_next(:ok([0.9]))
    expect run_command("mugs.csv") == refusal(
      4,
      "the Python score of A1 and B1 isn't their share of words, so matches could be lost",
    )
  })
}

test "Python's score counts even for listings that have the same words" with scenarios {
  with_tool(() => {
    write_file("same.csv", "id,description\nA1,Red mug\nB1,mug (red)\n")
    Python.score.answer_next(:ok([0.9]))
    expect run_command("same.csv") == refusal(
      4,
      "the Python score of A1 and B1 isn't their share of words, so matches could be lost",
    )
  })
}

test "lost output is reported" with scenarios {
  with_tool(() => {
    process = start_command("mugs.csv")
    process.close_output()
    expect process.wait_for_exit(1m) == 3
  })
}

const variants_header = "group,size,survivor,id,description,variant\n"

test "each row has its listing's values, even if the variants' file has no rows" with scenarios {
  with_tool(() => {
    write_file("catalog.csv", "id,description\nA1,Red mug 350 ml\nA2,Steel kettle\n")
    write_file("variants.csv", "attribute,word\nsize,#ml\ncolor,red\n")
    expect run_command("catalog.csv --variants variants.csv").stdout
      == "{variants_header}1,1,A1,A1,Red mug 350 ml,size:350ml color:red\n2,1,A2,A2,Steel kettle,\n"

    write_file("variants.csv", "attribute,word\n")
    expect run_command("catalog.csv --variants variants.csv").stdout
      == "{variants_header}1,1,A1,A1,Red mug 350 ml,\n2,1,A2,A2,Steel kettle,\n"
  })
}

test "an attribute can't run as a formula" with scenarios {
  with_tool(() => {
    write_file("catalog.csv", "id,description\nA1,Red mug\n")
    write_file("variants.csv", "attribute,word\n=A2,red\n")
    expect run_command("catalog.csv --variants variants.csv").stdout
      == variants_header + `"1","1","A1","A1","Red mug","'=A2:red"` + "\n"
  })
}

test "a variants' file with a mistake is refused, with its name and the line" with scenarios {
  (text, message) = each(
    (
      "attribute,word\ncolor,red\ncolor,navy blue\n",
      "the word cell must give one word, but gives 2, on line 3",
    ),
    (
      "attribute,word,means\ncolor,orange,\nsize,#ml,\nflavor,ORANGE,\n",
      "an earlier row gives orange another attribute or value, on line 4",
    ),
    ("attribute,means\n", "there's no column named word, on line 1"),
    (
      "attribute,word\ncolor,red,\n",
      "a row has a different number of cells than the header, on line 2",
    ),
  )

  with_tool(() => {
    write_file("variants.csv", text)
    expect run_command("mugs.csv --variants variants.csv{each("", " --pairs")}")
      == refusal(1, "variants.csv: {message}")
  })
}

test "a variants' file has to be readable, and there can only be one" with scenarios {
  with_tool(() => {
    expect run_command("mugs.csv --variants variants.csv")
      == refusal(2, "\"variants.csv\": no such file or folder")
    write_file("variants.csv", "attribute,word\n")
    expect run_command("mugs.csv --variants variants.csv --variants variants.csv")
      == refusal(2, "--variants was given twice (see --help)")
  })
}

const colors = "attribute,word\ncolor,red\ncolor,blue\ncolor,black\ncolor,white\n"

fn run_with_variants(catalog: Str, variants: Str, options: Str = "") -> CommandResult {
  write_file("catalog.csv", catalog)
  write_file("variants.csv", variants)
  run_command("catalog.csv --variants variants.csv{options}")
}

fn kept_apart(by_marks: Int, by_variants: Int) -> Text {
  "\nMatching pairs kept apart by marks: {by_marks}\n"
    + "Matching pairs kept apart by variants: {by_variants}\nGroups: "
}

test "colors and sizes of one product are kept apart, though they still match" with scenarios {
  catalog = """
    id,description
    A1,Red ceramic tea mug 350 ml
    A2,Blue ceramic tea mug 350 ml
    B1,Ceramic tea mug 350ml
    B2,MUG ceramic tea blue 350ML
    C1,Red ceramic tea mug 500 ml
    C2,Oak cutting board
    """
  rows = """
    1,2,A1,A1,Red ceramic tea mug 350 ml,color:red size:350ml
    1,2,A1,B1,Ceramic tea mug 350ml,size:350ml
    2,2,A2,A2,Blue ceramic tea mug 350 ml,color:blue size:350ml
    2,2,A2,B2,MUG ceramic tea blue 350ML,color:blue size:350ml
    3,1,C1,C1,Red ceramic tea mug 500 ml,color:red size:500ml
    4,1,C2,C2,Oak cutting board,
    """
  pairs = """
    first,second,score
    A1,A2,0.6667
    A1,B1,0.8000
    A1,B2,0.6667
    A1,C1,0.6667
    A2,B1,0.8000
    A2,B2,1.0000
    B1,B2,0.8000
    """
  with_tool(() => {
    (options, expected) = each(("", variants_header + rows), (" --pairs", pairs))
    done = run_with_variants(catalog, "{colors}size,#ml\n", options)
    expect done.exit_code == 0 and done.stdout == "{expected}\n"
    expect done.stderr.contains(kept_apart(0, 5))
  })
}

test "words may mean the same value, but units aren't converted" with scenarios {
  catalog = """
    id,description
    K1,Acme steel cordless kettle grey 1 L
    K2,Acme steel cordless kettle gray 1000 ml
    K3,Acme steel cordless kettle grey 1.0 L
    K4,Acme steel cordless kettle grey gray 1L 1000ml
    K5,Acme steel cordless kettle grey 1/2 L 2 lb
    """
  variants = """
    attribute,word,means
    size,#L,
    color,Grey,
    color,gray,grey
    size,#ml,
    size,1000 ml,1 L
    color,GREY,grey
    """
  rows = """
    1,3,K4,K1,Acme steel cordless kettle grey 1 L,size:1l color:grey
    1,3,K4,K2,Acme steel cordless kettle gray 1000 ml,size:1l color:grey
    1,3,K4,K4,Acme steel cordless kettle grey gray 1L 1000ml,size:1l color:grey
    2,1,K3,K3,Acme steel cordless kettle grey 1.0 L,size:1.0l color:grey
    3,1,K5,K5,Acme steel cordless kettle grey 1/2 L 2 lb,size:1/2l color:grey
    """
  with_tool(() => {
    done = run_with_variants(catalog, variants, " --threshold 0.4")
    expect done.exit_code == 0 and done.stdout == "{variants_header}{rows}\n"
    expect done.stderr.contains(kept_apart(0, 7))
  })
}

test "a listing in two colors only goes with others in just those two" with scenarios {
  catalog = """
    id,description
    T1,Nordic cotton bath towel black/white
    T2,Nordic cotton bath towel black
    T3,White and black Nordic cotton bath towel
    T4,Nordic cotton bath towel white
    """
  rows = """
    1,2,T1,T1,Nordic cotton bath towel black/white,color:black+white
    1,2,T1,T3,White and black Nordic cotton bath towel,color:black+white
    2,1,T2,T2,Nordic cotton bath towel black,color:black
    3,1,T4,T4,Nordic cotton bath towel white,color:white
    """
  with_tool(() => {
    done = run_with_variants(catalog, colors)
    expect done.exit_code == 0 and done.stdout == "{variants_header}{rows}\n"
    expect done.stderr.contains(kept_apart(0, 5))
  })
}

test "a group gathers its members' attributes, and the one with the most survives" with scenarios {
  catalog = """
    id,description
    L1,Lumo brass desk lamp dimmable adjustable arm modern
    L2,Lumo brass desk lamp dimmable adjustable red
    L3,Lumo brass desk lamp dimmable adjustable arm 40 W
    L4,Lumo brass desk lamp dimmable adjustable blue 60 W
    L5,Lumo brass desk lamp dimmable red 40W
    """
  rows = """
    1,4,L5,L1,Lumo brass desk lamp dimmable adjustable arm modern,
    1,4,L5,L2,Lumo brass desk lamp dimmable adjustable red,color:red
    1,4,L5,L3,Lumo brass desk lamp dimmable adjustable arm 40 W,power:40w
    1,4,L5,L5,Lumo brass desk lamp dimmable red 40W,color:red power:40w
    2,1,L4,L4,Lumo brass desk lamp dimmable adjustable blue 60 W,color:blue power:60w
    """
  with_tool(() => {
    done = run_with_variants(catalog, "{colors}power,#w\n")
    expect done.exit_code == 0 and done.stdout == "{variants_header}{rows}\n"
    expect done.stderr.contains(kept_apart(0, 1))
  })
}

test "a pair counts for the marks if both a mark and a conflict divide it" with scenarios {
  catalog = """
    id,description
    S1,Trail running shoe mesh upper red
    S2,Trail running shoe mesh upper blue
    S3,Trail running shoe mesh upper red
    S4,Trail running shoe mesh upper
    S5,Trail running shoe mesh upper blue
    """
  rows = """
    1,2,S1,S1,Trail running shoe mesh upper red,color:red
    1,2,S1,S3,Trail running shoe mesh upper red,color:red
    2,3,S2,S2,Trail running shoe mesh upper blue,color:blue
    2,3,S2,S4,Trail running shoe mesh upper,
    2,3,S2,S5,Trail running shoe mesh upper blue,color:blue
    """
  with_tool(() => {
    write_file("marks.csv", "first,second\nS4,S1\n")
    done = run_with_variants(catalog, colors, " --different marks.csv")
    expect done.exit_code == 0 and done.stdout == "{variants_header}{rows}\n"
    expect done.stderr.contains(kept_apart(6, 0))
  })
}

test "a comma between digits is a point to the variants, but changes no score" with scenarios {
  catalog = """
    id,description
    K1,"Acme steel cordless rapid boil kettle 1,5 L"
    K2,"Acme steel cordless rapid boil kettle 2,5 L"
    K3,Acme steel cordless rapid boil kettle 1.5 L
    K4,Acme steel cordless rapid boil kettle 5 L
    """
  rows = """
    1,2,K1,K1,"Acme steel cordless rapid boil kettle 1,5 L",size:1.5l
    1,2,K1,K3,Acme steel cordless rapid boil kettle 1.5 L,size:1.5l
    2,1,K2,K2,"Acme steel cordless rapid boil kettle 2,5 L",size:2.5l
    3,1,K4,K4,Acme steel cordless rapid boil kettle 5 L,size:5l
    """
  pairs = """
    first,second,score
    K1,K2,0.7778
    K1,K3,0.6667
    K1,K4,0.8750
    K2,K3,0.6667
    K2,K4,0.8750
    K3,K4,0.7500
    """
  with_tool(() => {
    (options, expected) = each(("", variants_header + rows), (" --pairs", pairs))
    done = run_with_variants(catalog, "attribute,word\nsize,#l\n", options)
    expect done.exit_code == 0 and done.stdout == "{expected}\n"
    expect done.stderr.contains(kept_apart(0, 5))
  })
}

test "it's a point in `word` and `means` too" with scenarios {
  catalog = """
    id,description
    O1,Sol extra virgin olive oil tin 1 L
    O2,"Sol extra virgin olive oil tin 1,000 ml"
    O3,"Sol extra virgin olive oil tin 2,000 ml"
    O4,Sol extra virgin olive oil tin 1500 ml
    O5,"Sol extra virgin olive oil tin 1,5 L"
    """
  variants = """
    attribute,word,means
    size,#ml,
    size,#l,
    size,"1,000 ml",1 L
    size,1500 ml,"1,5 L"
    """
  rows = """
    1,2,O2,O1,Sol extra virgin olive oil tin 1 L,size:1l
    1,2,O2,O2,"Sol extra virgin olive oil tin 1,000 ml",size:1l
    2,1,O3,O3,"Sol extra virgin olive oil tin 2,000 ml",size:2.000ml
    3,2,O5,O4,Sol extra virgin olive oil tin 1500 ml,size:1.5l
    3,2,O5,O5,"Sol extra virgin olive oil tin 1,5 L",size:1.5l
    """
  with_tool(() => {
    done = run_with_variants(catalog, variants)
    expect done.exit_code == 0 and done.stdout == "{variants_header}{rows}\n"
  })
}

test "listings that conflict are kept apart, even if they score 1" with scenarios {
  catalog = """
    id,description
    W1,"Spring water 1,5 L pack of 2"
    W2,"Spring water 2,5 L pack of 1"
    W3,"Pack of 2 spring water 1,5L"
    W4,"Spring water 1 pack of 2, 5 L"
    W5,"SPRING WATER 2,5 L PACK OF 1"
    """
  rows = """
    1,2,W1,W1,"Spring water 1,5 L pack of 2",size:1.5l
    1,2,W1,W3,"Pack of 2 spring water 1,5L",size:1.5l
    2,2,W2,W2,"Spring water 2,5 L pack of 1",size:2.5l
    2,2,W2,W5,"SPRING WATER 2,5 L PACK OF 1",size:2.5l
    3,1,W4,W4,"Spring water 1 pack of 2, 5 L",size:5l
    """
  with_tool(() => {
    done = run_with_variants(catalog, "attribute,word\nsize,#l\n")
    expect done.exit_code == 0 and done.stdout == "{variants_header}{rows}\n"
    expect done.stderr.contains(kept_apart(0, 8))
  })
}

const kettles = """
  id,description
  A1,Acme steel kettle 1.5 L
  A2,Oak cutting board
  B1,Wasserkocher Edelstahl
  B2,Acme cordless steel kettle 1.5L
  C1,Acme Wasserkocher Edelstahl
  C2,Linen tea towel
  """

fn run_with_same(catalog: Str, same: Str, options: Str = "") -> CommandResult {
  write_file("catalog.csv", catalog)
  write_file("same.csv", same)
  run_command("catalog.csv --same same.csv{options}")
}

test "a confirmed pair brings its matches along, but isn't a match itself" with scenarios {
  rows = """
    1,4,B2,A1,Acme steel kettle 1.5 L
    1,4,B2,B1,Wasserkocher Edelstahl
    1,4,B2,B2,Acme cordless steel kettle 1.5L
    1,4,B2,C1,Acme Wasserkocher Edelstahl
    2,1,A2,A2,Oak cutting board
    3,1,C2,C2,Linen tea towel
    """
  pairs = "first,second,score\nA1,B2,0.8000\nB1,C1,0.6667"
  with_tool(() => {
    (options, expected) = each(("", header + rows), (" --pairs", pairs))
    done = run_with_same(kettles, "first,second\nA1,B1\n", options)
    expect done.exit_code == 0 and done.stdout == "{expected}\n"
    expect done.stderr.contains("Matching pairs: 2\n")
    expect done.stderr.contains("Groups: 3 (1 with duplicates)")
  })
}

test "confirmed pairs make a chain, even through a listing with no words" with scenarios {
  catalog = """
    id,description
    T1,Desk lamp
    T2,Oak cutting board
    T3,
    T4,Walnut chopping block
    T5,Brass reading light
    T6,Adjustable study luminaire
    T7,
    """
  rows = """
    1,4,T5,T1,Desk lamp
    1,4,T5,T3,
    1,4,T5,T5,Brass reading light
    1,4,T5,T6,Adjustable study luminaire
    2,1,T2,T2,Oak cutting board
    3,1,T4,T4,Walnut chopping block
    4,1,T7,T7,
    """
  same = "checked,second,first\nMay,T5,T6\nMay,T3,T5\nJune,T6,T5\nJune,T1,T3\n"
  with_tool(() => {
    done = run_with_same(catalog, same)
    expect done.exit_code == 0 and done.stdout == "{header}{rows}\n"
    expect done.stderr.contains("Matching pairs: 0\n")
  })
}

test "a confirmed pair may name listings that repeat earlier ones" with scenarios {
  catalog = """
    id,description
    R1,Linen tea towel
    R2,Tea towel linen
    R3,Cotton dish cloth
    R4,LINEN TEA TOWEL
    R5,Oak cutting board
    R6,Dish cloth cotton
    R7,Cutting board oak
    """
  rows = """
    1,5,R1,R1,Linen tea towel
    1,5,R1,R2,Tea towel linen
    1,5,R1,R3,Cotton dish cloth
    1,5,R1,R4,LINEN TEA TOWEL
    1,5,R1,R6,Dish cloth cotton
    2,2,R5,R5,Oak cutting board
    2,2,R5,R7,Cutting board oak
    """
  with_tool(() => {
    done = run_with_same(catalog, "first,second\nR6,R4\nR5,R7\n")
    expect done.exit_code == 0 and done.stdout == "{header}{rows}\n"
    expect done.stderr.contains("Matching pairs: 5\n")
  })
}

test "there may be no confirmed pairs" with scenarios {
  rows = """
    1,2,B2,A1,Acme steel kettle 1.5 L
    1,2,B2,B2,Acme cordless steel kettle 1.5L
    2,1,A2,A2,Oak cutting board
    3,2,C1,B1,Wasserkocher Edelstahl
    3,2,C1,C1,Acme Wasserkocher Edelstahl
    4,1,C2,C2,Linen tea towel
    """
  with_tool(() => {
    done = run_with_same(kettles, "first,second\n")
    expect done.exit_code == 0 and done.stdout == "{header}{rows}\n"
    expect done.stderr.contains("Groups: 4 (2 with duplicates)")
    expect done == run_command("catalog.csv")
  })
}

test "a file of confirmed pairs with a mistake is refused, with its name" with scenarios {
  (same, message) = each(
    ("first,second\nA1,B1\nA2,c2\n", "no listing in the catalog has the id c2"),
    ("first,second\nA1,B1\nB2,B2\n", "listing B2 is paired with itself"),
    (
      "first,other\nA1,B1\n",
      "second: there's no column with this name (no field matches 'other'), on line 1",
    ),
  )

  with_tool(() => {
    expect run_with_same(kettles, same, each("", " --pairs")) == refusal(1, "same.csv: {message}")
  })
}

test "a file of confirmed pairs has to be readable, and there can only be one" with scenarios {
  with_tool(() => {
    expect run_command("mugs.csv --same same.csv")
      == refusal(2, "\"same.csv\": no such file or folder")
    expect run_with_same(kettles, "first,second\n", " --same same.csv")
      == refusal(2, "--same was given twice (see --help)")
  })
}

fn warning_of(pair: Str) -> Text {
  "duplicates: a mark or a variant keeps the confirmed pair {pair} apart\n"
}

test "a mark outranks the confirmed pair that would break it, with one warning" with scenarios {
  (same, pair, groups) = each(
    ("A2,C2\nC2,A2\n", "A2 and C2", "1:A1 1:B2 2:A2 3:B1 3:C1 4:C2"),
    ("A2,A1\nA1,C2\nA1,C2\n", "A1 and C2", "1:A1 1:A2 1:B2 2:B1 2:C1 3:C2"),
    ("A1,C2\nA2,A1\nA2,B1\n", "A2 and A1", "1:A1 1:B2 1:C2 2:A2 2:B1 2:C1"),
  )

  with_tool(() => {
    write_file("marks.csv", "first,second\nC2,A2\n")
    done = run_with_same(kettles, "first,second\n{same}", " -d marks.csv")
    rows = done.stdout.lines()[1..].map(row => row.split(',').list())
    expect done.exit_code == 0 and rows.map(cells => "{cells[0]}:{cells[3]}").join(" ") == groups
    expect done.stderr.starts_with("{warning_of(pair)}Listings: 6\n")
  })
}

test "a conflict outranks a confirmed pair, which outranks a perfect match" with scenarios {
  catalog = """
    id,description
    P1,No description
    P2,No description
    R1,Red mug
    B1,Blue cup
    P3,No description
    """
  rows = """
    1,3,B1,P1,No description,
    1,3,B1,B1,Blue cup,color:blue
    1,3,B1,P3,No description,
    2,2,R1,P2,No description,
    2,2,R1,R1,Red mug,color:red
    """
  with_tool(() => {
    write_file("variants.csv", colors)
    same = "first,second\nR1,B1\nP2,R1\nP1,B1\n"
    done = run_with_same(catalog, same, " --variants variants.csv")
    expect done.exit_code == 0 and done.stdout == "{variants_header}{rows}\n"
    with_pairs = run_with_same(catalog, same, " --variants variants.csv --pairs")
    for messages in [done.stderr, with_pairs.stderr] {
      expect messages.starts_with("{warning_of("R1 and B1")}Listings: 5\n")
      expect messages.contains(kept_apart(0, 2))
    }
  })
}

test "an id can't add a line of its own to a warning" with scenarios {
  with_tool(() => {
    pair = "first,second\nA1,\"B\nGroups: 9\"\n"
    write_file("marks.csv", pair)
    done = run_with_same("id,description\nA1,mug\n\"B\nGroups: 9\",pot\n", pair, " -d marks.csv")
    expect done.stderr.starts_with(warning_of(`A1 and "B\x0aGroups: 9"`))
  })
}

test "columns that aren't read may share a name, in the files of pairs" with scenarios {
  catalog = """
    id,description
    A1,Acme steel kettle
    B1,Wasserkocher Edelstahl
    A2,Red ceramic tea mug big
    B2,Blue ceramic tea mug big
    """
  rows = """
    1,2,A1,A1,Acme steel kettle
    1,2,A1,B1,Wasserkocher Edelstahl
    2,1,A2,A2,Red ceramic tea mug big
    3,1,B2,B2,Blue ceramic tea mug big
    """
  with_tool(() => {
    write_file("different.csv", "why,first,why,second\ncolor,A2,glaze,B2\n")
    same = "first,description,second,description\nA1,Kettle,B1,Wasserkocher\n"
    done = run_with_same(catalog, same, " --different different.csv")
    expect done.exit_code == 0 and done.stdout == "{header}{rows}\n"
  })
}

test "so may those of the catalog and the variants" with scenarios {
  catalog = """
    tag,id,tag,description,tag
    new,A1,sale,Red ceramic tea mug big,gift
    new,A2,,Blue ceramic tea mug big,
    ,B1,sale,Big red ceramic tea mug,gift
    """
  rows = """
    1,2,A1,A1,Red ceramic tea mug big,color:red
    1,2,A1,B1,Big red ceramic tea mug,color:red
    2,1,A2,A2,Blue ceramic tea mug big,color:blue
    """
  variants = "attribute,note,word,note\ncolor,warm,red,common\ncolor,,blue,\n"
  with_tool(() => {
    done = run_with_variants(catalog, variants)
    expect done.exit_code == 0 and done.stdout == "{variants_header}{rows}\n"
  })
}

test "a column that's read can't be repeated" with scenarios {
  with_tool(() => {
    write_file(
      "catalog.csv",
      "id,description,description\nA1,Red tea mug,Oak board\nA2,Red tea mug,Desk lamp\n",
    )
    expect run_command("catalog.csv")
      == refusal(1, "catalog.csv: two columns have the same name, on line 1")

    catalog = "id,description\nA1,Grey ceramic tea mug big\nA2,Gray ceramic tea mug big\n"
    expect run_with_variants(
      catalog,
      "attribute,word,means,means\ncolor,grey,,\ncolor,gray,,grey\n",
    ) == refusal(1, "variants.csv: two columns have the same name, on line 1")
  })
}

// Each file's header and rows. Leaving any of them out would change the groups.
const all_files: List<(Text, List<Text>)> = [
  ("catalog.csv", ["id,description", "A,red mug", "B,mug", "C,blue mug", "D,pot", "E,mug"]),
  ("same.csv", ["first,second", "C,D"]),
  ("different.csv", ["first,second", "B,E"]),
  ("variants.csv", ["attribute,word,means", "color,red,", "color,blue,navy"]),
]

// Runs the tool with more columns in one of the files. Each has a position and a name.
fn run_with_columns(file: Str, columns: [(u8, Text)]) -> CommandResult {
  for (name, lines) in all_files {
    var rows = lines.map(line => line.split(',').map(cell => copy cell))
    for (position, column) in columns {
      if name != file { continue }
      at = position % (rows[0].size + 1)
      for number, edit row in rows {
        row.insert(at, if number == 0 { column } else { "A" })
      }
    }

    write_file(name, rows.map(row => row.join(",")).join("\n"))
  }

  run_command("catalog.csv -t 0.4 --same same.csv -d different.csv --variants variants.csv")
}

test "more columns change nothing, unless one has the name of a column that's read" (
  drawn: [(u8, u8); 4],
) with scenarios {
  names: List<Text> = [
    "", "note", "note", "note", "Word", "\"a\nb\"", "description", "second", "means",
  ]
  columns = drawn.map(((position, name)) => (position, names[name % names.size]))
  with_tool(() => {
    as_given = run_with_columns("", [])
    expect as_given.exit_code == 0
    for (file, lines) in all_files {
      is_repeated = columns.any(((_, name)) => lines[0].split(',').has(name))
      expect run_with_columns(file, columns)
        == if is_repeated {
          refusal(1, "{file}: two columns have the same name, on line 1")
        } else {
          as_given
        }
    }
  })
}

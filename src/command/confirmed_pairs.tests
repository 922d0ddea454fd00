// What --same changes in the groups, and its warnings.
import server/scenarios { run_command, write_file }
import ../main { colors, header, kept_apart, kettles, run_with_same, variants_header, with_tool }

fn warning_of(pair: Str) -> Text {
  "duplicates: a mark or a variant keeps the confirmed pair {pair} apart\n"
}

test "a confirmed pair brings its matches along, but isn't a match itself" with scenarios {
  rows = """
    1,4,B2,A1,Acme steel kettle 1.5 L
    1,4,B2,B1,Wasserkocher Edelstahl
    1,4,B2,B2,Acme cordless steel kettle 1.5L
    1,4,B2,C1,Acme Wasserkocher Edelstahl
    2,1,A2,A2,Oak cutting board
    3,1,C2,C2,Linen tea towel
    """
  pairs = "first,second,score\nA1,B2,0.8000\nB1,C1,0.6667"
  with_tool(() => {
    (options, expected) = each(("", header + rows), (" --pairs", pairs))
    done = run_with_same(kettles, "first,second\nA1,B1\n", options)
    expect done.exit_code == 0 and done.stdout == "{expected}\n"
    expect done.stderr.contains("Matching pairs: 2\n")
    expect done.stderr.contains("Groups: 3 (1 with duplicates)")
  })
}

test "confirmed pairs make a chain, even through a listing with no words" with scenarios {
  catalog = """
    id,description
    T1,Desk lamp
    T2,Oak cutting board
    T3,
    T4,Walnut chopping block
    T5,Brass reading light
    T6,Adjustable study luminaire
    T7,
    """
  rows = """
    1,4,T5,T1,Desk lamp
    1,4,T5,T3,
    1,4,T5,T5,Brass reading light
    1,4,T5,T6,Adjustable study luminaire
    2,1,T2,T2,Oak cutting board
    3,1,T4,T4,Walnut chopping block
    4,1,T7,T7,
    """
  same = "checked,second,first\nMay,T5,T6\nMay,T3,T5\nJune,T6,T5\nJune,T1,T3\n"
  with_tool(() => {
    done = run_with_same(catalog, same)
    expect done.exit_code == 0 and done.stdout == "{header}{rows}\n"
    expect done.stderr.contains("Matching pairs: 0\n")
  })
}

test "a confirmed pair may name listings that repeat earlier ones" with scenarios {
  catalog = """
    id,description
    R1,Linen tea towel
    R2,Tea towel linen
    R3,Cotton dish cloth
    R4,LINEN TEA TOWEL
    R5,Oak cutting board
    R6,Dish cloth cotton
    R7,Cutting board oak
    """
  rows = """
    1,5,R1,R1,Linen tea towel
    1,5,R1,R2,Tea towel linen
    1,5,R1,R3,Cotton dish cloth
    1,5,R1,R4,LINEN TEA TOWEL
    1,5,R1,R6,Dish cloth cotton
    2,2,R5,R5,Oak cutting board
    2,2,R5,R7,Cutting board oak
    """
  with_tool(() => {
    done = run_with_same(catalog, "first,second\nR6,R4\nR5,R7\n")
    expect done.exit_code == 0 and done.stdout == "{header}{rows}\n"
    expect done.stderr.contains("Matching pairs: 5\n")
  })
}

test "a file with no confirmed pairs changes nothing" with scenarios {
  rows = """
    1,2,B2,A1,Acme steel kettle 1.5 L
    1,2,B2,B2,Acme cordless steel kettle 1.5L
    2,1,A2,A2,Oak cutting board
    3,2,C1,B1,Wasserkocher Edelstahl
    3,2,C1,C1,Acme Wasserkocher Edelstahl
    4,1,C2,C2,Linen tea towel
    """
  with_tool(() => {
    done = run_with_same(kettles, "first,second\n")
    expect done.exit_code == 0 and done.stdout == "{header}{rows}\n"
    expect done.stderr.contains("Groups: 4 (2 with duplicates)")
    expect done == run_command("catalog.csv")
  })
}

test "a mark outranks the confirmed pair that would break it, with one warning" with scenarios {
  (same, pair, groups) = each(
    ("A2,C2\nC2,A2\n", "A2 and C2", "1:A1 1:B2 2:A2 3:B1 3:C1 4:C2"),
    ("A2,A1\nA1,C2\nA1,C2\n", "A1 and C2", "1:A1 1:A2 1:B2 2:B1 2:C1 3:C2"),
    ("A1,C2\nA2,A1\nA2,B1\n", "A2 and A1", "1:A1 1:B2 1:C2 2:A2 2:B1 2:C1"),
  )

  with_tool(() => {
    write_file("marks.csv", "first,second\nC2,A2\n")
    done = run_with_same(kettles, "first,second\n{same}", " -d marks.csv")
    rows = done.stdout.lines()[1..].map(row => row.split(',').list())
    expect done.exit_code == 0 and rows.map(cells => "{cells[0]}:{cells[3]}").join(" ") == groups
    expect done.stderr.starts_with("{warning_of(pair)}Listings: 6\n")
  })
}

test "a mark holds through an earlier confirmed pair" with scenarios {
  catalog = "id,description\nA1,Desk lamp\nB1,Brass reading light\nC1,Walnut floor lantern\n"
  rows = """
    1,1,A1,A1,Desk lamp
    2,2,B1,B1,Brass reading light
    2,2,B1,C1,Walnut floor lantern
    """
  with_tool(() => {
    write_file("different.csv", "first,second\nA1,C1\n")
    done = run_with_same(catalog, "first,second\nC1,B1\nA1,B1\nB1,A1\n", " -d different.csv")
    expect done.exit_code == 0 and done.stdout == "{header}{rows}\n"
    expect done.stderr.starts_with("{warning_of("A1 and B1")}Listings: 3\n")
  })
}

test "a conflict outranks a confirmed pair, which outranks a perfect match" with scenarios {
  catalog = """
    id,description
    P1,No description
    P2,No description
    R1,Red mug
    B1,Blue cup
    P3,No description
    """
  rows = """
    1,3,B1,P1,No description,
    1,3,B1,B1,Blue cup,color:blue
    1,3,B1,P3,No description,
    2,2,R1,P2,No description,
    2,2,R1,R1,Red mug,color:red
    """
  with_tool(() => {
    write_file("variants.csv", colors)
    same = "first,second\nR1,B1\nP2,R1\nP1,B1\n"
    done = run_with_same(catalog, same, " --variants variants.csv")
    expect done.exit_code == 0 and done.stdout == "{variants_header}{rows}\n"
    with_pairs = run_with_same(catalog, same, " --variants variants.csv --pairs")
    for messages in [done.stderr, with_pairs.stderr] {
      expect messages.starts_with("{warning_of("R1 and B1")}Listings: 5\n")
      expect messages.contains(kept_apart(0, 2))
    }
  })
}

test "listings with the same words are divided if they're confirmed as two variants"
    with scenarios {
  catalog = "id,description\nM1,Ceramic tea mug\nM2,Ceramic tea mug\nR1,Tasse red\nB1,Becher blue\n"
  rows = """
    1,2,R1,M1,Ceramic tea mug,
    1,2,R1,R1,Tasse red,color:red
    2,2,B1,M2,Ceramic tea mug,
    2,2,B1,B1,Becher blue,color:blue
    """
  with_tool(() => {
    write_file("variants.csv", "attribute,word\ncolor,red\ncolor,blue\n")
    done = run_with_same(catalog, "first,second\nM1,R1\nM2,B1\nR1,B1\n", " --variants variants.csv")
    expect done.exit_code == 0 and done.stdout == "{variants_header}{rows}\n"
    expect done.stderr.starts_with("{warning_of("R1 and B1")}Listings: 4\n")
  })
}

test "an id can't add a line of its own to a warning" with scenarios {
  with_tool(() => {
    pair = "first,second\nA1,\"B\nGroups: 9\"\n"
    write_file("marks.csv", pair)
    done = run_with_same("id,description\nA1,mug\n\"B\nGroups: 9\",pot\n", pair, " -d marks.csv")
    expect done.stderr.starts_with(warning_of(`A1 and "B\x0aGroups: 9"`))
  })
}

// The groups, pairs and summary that are printed, with and without marks.
import server/scenarios { CommandResult, run_command, write_file }
import ../main { header, with_tool }

test "the groups, their survivors and the comparisons saved are reported" with scenarios {
  rows = """
    1,2,B1,A1,Red tea mug
    1,2,B1,B1,"Mug, tea (RED), large"
    2,1,A2,A2,Steel kettle
    3,1,B2,B2,Large blue tea mug
    """
  summary = """
    Listings: 4
    Comparisons: 1 of 6
    Comparisons saved: 5 (83.33%)
    Matching pairs: 1
    Matching pairs kept apart by marks: 0
    Groups: 3 (1 with duplicates)
    """
  with_tool(() => {
    expect run_command("mugs.csv")
      == CommandResult { stdout: "{header}{rows}\n", stderr: "{summary}\n" }
  })
}

test "a catalog may be empty, and so may its descriptions" with scenarios {
  with_tool(() => {
    write_file("empty.csv", "id,description\n")
    empty = run_command("empty.csv")
    expect empty.exit_code == 0 and empty.stdout == header
    write_file("blank.csv", "id,description\nA1,\nA2,\n")
    expect run_command("blank.csv -t 0").stdout == "{header}1,1,A1,A1,\n2,1,A2,A2,\n"
  })
}

test "a supplier's description can't run as a formula" with scenarios {
  with_tool(() => {
    write_file("formula.csv", "id,description\nA1,=A2*2\n")
    expect run_command("formula.csv").stdout == header + `"1","1","A1","A1","'=A2*2"` + "\n"

    write_file("formula.csv", "id,description\nA1,=SUM(A2:A9)\nA2,Oak cutting board\n")
    done = run_command("formula.csv")
    rows = `"1","1","A1","A1","'=SUM(A2:A9)"` + "\n2,1,A2,A2,Oak cutting board\n"
    expect done.exit_code == 0 and done.stdout == header + rows
  })
}

test "listings marked as different don't share a group, even through a third" with scenarios {
  with_tool(() => {
    unmarked = run_command("mugs.csv -t 0.5")
    expect unmarked.stdout.lines().count(row => row.starts_with("1,3,B1,")) == 3

    write_file("marks.csv", "first,second\nB2,A1\n")
    marked = run_command("mugs.csv -t 0.5 --different marks.csv")
    expect marked.stdout == run_command("mugs.csv").stdout
    expect marked.stderr.contains("Matching pairs: 2\nMatching pairs kept apart by marks: 1\n")
  })
}

test "marks divide listings that have the same words, in catalog order" with scenarios {
  catalog = """
    id,description
    P1,No description available
    P2,NO DESCRIPTION AVAILABLE
    K1,Steel kettle 1.5 L
    P3,Description: no available
    P4,No description available
    Q1,No description available yet
    P5,No description available
    P6,no description available.
    """
  rows = """
    1,3,P1,P1,No description available
    1,3,P1,P3,Description: no available
    1,3,P1,P5,No description available
    2,3,Q1,P2,NO DESCRIPTION AVAILABLE
    2,3,Q1,P4,No description available
    2,3,Q1,Q1,No description available yet
    3,1,K1,K1,Steel kettle 1.5 L
    4,1,P6,P6,no description available.
    """
  with_tool(() => {
    write_file("catalog.csv", catalog)
    write_file("marks.csv", "first,second\nP1,P2\nP4,P3\nP1,Q1\nP6,P1\nP6,P2\n")
    done = run_command("catalog.csv -d marks.csv")
    expect done.exit_code == 0 and done.stdout == "{header}{rows}\n"
    expect done.stderr.contains("Matching pairs kept apart by marks: 15\n")
  })
}

test "repeated listings follow the better match, and those with no words match nothing"
    with scenarios {
  catalog = """
    id,description
    E1,the
    R1,Red ceramic tea mug 350 ml
    U1,Ceramic tea mug 350ml
    B1,Blue ceramic tea mug 350 ml
    E2,the
    R2,Red ceramic tea mug 350ml
    U2,"ceramic tea mug, 350 ml"
    B2,Blue ceramic tea mug 350ml
    """
  rows = """
    1,1,E1,E1,the
    2,4,R1,R1,Red ceramic tea mug 350 ml
    2,4,R1,U1,Ceramic tea mug 350ml
    2,4,R1,R2,Red ceramic tea mug 350ml
    2,4,R1,U2,"ceramic tea mug, 350 ml"
    3,2,B1,B1,Blue ceramic tea mug 350 ml
    3,2,B1,B2,Blue ceramic tea mug 350ml
    4,1,E2,E2,the
    """
  with_tool(() => {
    write_file("catalog.csv", catalog)
    write_file("marks.csv", "first,second\nR2,B2\n")
    done = run_command("catalog.csv -d marks.csv")
    expect done.exit_code == 0 and done.stdout == "{header}{rows}\n"
    expect done.stderr.contains("Matching pairs kept apart by marks: 8\n")
  })
}

test "--pairs prints the matching pairs and their scores" with scenarios {
  with_tool(() => {
    expect run_command("mugs.csv --pairs").stdout == "first,second,score\nA1,B1,0.7500\n"
    expect run_command("mugs.csv --pairs --threshold 0.5").stdout
      == "first,second,score\nA1,B1,0.7500\nB1,B2,0.6000\n"
  })
}

test "at a threshold of 0 one shared word is a match, and a score's half is rounded up"
    with scenarios {
  catalog = """
    id,description
    A1,kit a0 a1 a2 a3 a4 a5 a6 a7 a8 a9 a10 a11 a12 a13 a14
    A2,kit b0 b1 b2 b3 b4 b5 b6 b7 b8 b9 b10 b11 b12 b13 b14 b15
    B1,Oak board
    B2,Oak cutting board
    E1,
    E2,
    """
  with_tool(() => {
    write_file("catalog.csv", catalog)
    done = run_command("catalog.csv --pairs -t 0")
    expect done.exit_code == 0 and done.stdout == "first,second,score\nA1,A2,0.0313\nB1,B2,0.6667\n"
    expect done.stderr.contains("Groups: 4 (2 with duplicates)")
  })
}

test "--pairs prints every pair of listings that have the same words" with scenarios {
  catalog = """
    id,description
    A1,Red tea mug
    B1,Red tea mug large
    A2,"mug, tea, red"
    K1,Steel kettle
    B2,Large red tea mug
    A3,RED TEA MUG
    """
  rows = """
    A1,B1,0.7500
    A1,A2,1.0000
    A1,B2,0.7500
    A1,A3,1.0000
    B1,A2,0.7500
    B1,B2,1.0000
    B1,A3,0.7500
    A2,B2,0.7500
    A2,A3,1.0000
    B2,A3,0.7500
    """
  with_tool(() => {
    write_file("catalog.csv", catalog)
    write_file("marks.csv", "first,second\nA1,A3\n")
    done = run_command("catalog.csv -d marks.csv --pairs")
    expect done.exit_code == 0 and done.stdout == "first,second,score\n{rows}\n"
    expect done.stderr.contains("Matching pairs: 10\n")
  })
}

// What --variants changes in the groups, the rows and the summary.
import server/scenarios { run_command, write_file }
import ../main { colors, kept_apart, run_with_variants, variants_header, with_tool }

test "each row has its listing's values, even if the variants' file has no rows" with scenarios {
  with_tool(() => {
    write_file("catalog.csv", "id,description\nA1,Red mug 350 ml\nA2,Steel kettle\n")
    write_file("variants.csv", "attribute,word\nsize,#ml\ncolor,red\n")
    expect run_command("catalog.csv --variants variants.csv").stdout
      == "{variants_header}1,1,A1,A1,Red mug 350 ml,size:350ml color:red\n2,1,A2,A2,Steel kettle,\n"

    write_file("variants.csv", "attribute,word\n")
    expect run_command("catalog.csv --variants variants.csv").stdout
      == "{variants_header}1,1,A1,A1,Red mug 350 ml,\n2,1,A2,A2,Steel kettle,\n"
  })
}

test "an attribute can't run as a formula" with scenarios {
  with_tool(() => {
    write_file("catalog.csv", "id,description\nA1,Red mug\n")
    write_file("variants.csv", "attribute,word\n=A2,red\n")
    expect run_command("catalog.csv --variants variants.csv").stdout
      == variants_header + `"1","1","A1","A1","Red mug","'=A2:red"` + "\n"
  })
}

test "colors and sizes of one product are kept apart, though they still match" with scenarios {
  catalog = """
    id,description
    A1,Red ceramic tea mug 350 ml
    A2,Blue ceramic tea mug 350 ml
    B1,Ceramic tea mug 350ml
    B2,MUG ceramic tea blue 350ML
    C1,Red ceramic tea mug 500 ml
    C2,Oak cutting board
    """
  rows = """
    1,2,A1,A1,Red ceramic tea mug 350 ml,color:red size:350ml
    1,2,A1,B1,Ceramic tea mug 350ml,size:350ml
    2,2,A2,A2,Blue ceramic tea mug 350 ml,color:blue size:350ml
    2,2,A2,B2,MUG ceramic tea blue 350ML,color:blue size:350ml
    3,1,C1,C1,Red ceramic tea mug 500 ml,color:red size:500ml
    4,1,C2,C2,Oak cutting board,
    """
  pairs = """
    first,second,score
    A1,A2,0.6667
    A1,B1,0.8000
    A1,B2,0.6667
    A1,C1,0.6667
    A2,B1,0.8000
    A2,B2,1.0000
    B1,B2,0.8000
    """
  with_tool(() => {
    (options, expected) = each(("", variants_header + rows), (" --pairs", pairs))
    done = run_with_variants(catalog, "{colors}size,#ml\n", options)
    expect done.exit_code == 0 and done.stdout == "{expected}\n"
    expect done.stderr.contains(kept_apart(0, 5))
  })
}

test "words may mean the same value, but units aren't converted" with scenarios {
  catalog = """
    id,description
    K1,Acme steel cordless kettle grey 1 L
    K2,Acme steel cordless kettle gray 1000 ml
    K3,Acme steel cordless kettle grey 1.0 L
    K4,Acme steel cordless kettle grey gray 1L 1000ml
    K5,Acme steel cordless kettle grey 1/2 L 2 lb
    """
  variants = """
    attribute,word,means
    size,#L,
    color,Grey,
    color,gray,grey
    size,#ml,
    size,1000 ml,1 L
    color,GREY,grey
    """
  rows = """
    1,3,K4,K1,Acme steel cordless kettle grey 1 L,size:1l color:grey
    1,3,K4,K2,Acme steel cordless kettle gray 1000 ml,size:1l color:grey
    1,3,K4,K4,Acme steel cordless kettle grey gray 1L 1000ml,size:1l color:grey
    2,1,K3,K3,Acme steel cordless kettle grey 1.0 L,size:1.0l color:grey
    3,1,K5,K5,Acme steel cordless kettle grey 1/2 L 2 lb,size:1/2l color:grey
    """
  with_tool(() => {
    done = run_with_variants(catalog, variants, " --threshold 0.4")
    expect done.exit_code == 0 and done.stdout == "{variants_header}{rows}\n"
    expect done.stderr.contains(kept_apart(0, 7))
  })
}

test "a listing in two colors only goes with others in just those two" with scenarios {
  catalog = """
    id,description
    T1,Nordic cotton bath towel black/white
    T2,Nordic cotton bath towel black
    T3,White and black Nordic cotton bath towel
    T4,Nordic cotton bath towel white
    """
  rows = """
    1,2,T1,T1,Nordic cotton bath towel black/white,color:black+white
    1,2,T1,T3,White and black Nordic cotton bath towel,color:black+white
    2,1,T2,T2,Nordic cotton bath towel black,color:black
    3,1,T4,T4,Nordic cotton bath towel white,color:white
    """
  with_tool(() => {
    done = run_with_variants(catalog, colors)
    expect done.exit_code == 0 and done.stdout == "{variants_header}{rows}\n"
    expect done.stderr.contains(kept_apart(0, 5))
  })
}

test "a group gathers its members' attributes, and the one with the most survives" with scenarios {
  catalog = """
    id,description
    L1,Lumo brass desk lamp dimmable adjustable arm modern
    L2,Lumo brass desk lamp dimmable adjustable red
    L3,Lumo brass desk lamp dimmable adjustable arm 40 W
    L4,Lumo brass desk lamp dimmable adjustable blue 60 W
    L5,Lumo brass desk lamp dimmable red 40W
    """
  rows = """
    1,4,L5,L1,Lumo brass desk lamp dimmable adjustable arm modern,
    1,4,L5,L2,Lumo brass desk lamp dimmable adjustable red,color:red
    1,4,L5,L3,Lumo brass desk lamp dimmable adjustable arm 40 W,power:40w
    1,4,L5,L5,Lumo brass desk lamp dimmable red 40W,color:red power:40w
    2,1,L4,L4,Lumo brass desk lamp dimmable adjustable blue 60 W,color:blue power:60w
    """
  with_tool(() => {
    done = run_with_variants(catalog, "{colors}power,#w\n")
    expect done.exit_code == 0 and done.stdout == "{variants_header}{rows}\n"
    expect done.stderr.contains(kept_apart(0, 1))
  })
}

test "a pair counts for the marks if both a mark and a conflict divide it" with scenarios {
  catalog = """
    id,description
    S1,Trail running shoe mesh upper red
    S2,Trail running shoe mesh upper blue
    S3,Trail running shoe mesh upper red
    S4,Trail running shoe mesh upper
    S5,Trail running shoe mesh upper blue
    """
  rows = """
    1,2,S1,S1,Trail running shoe mesh upper red,color:red
    1,2,S1,S3,Trail running shoe mesh upper red,color:red
    2,3,S2,S2,Trail running shoe mesh upper blue,color:blue
    2,3,S2,S4,Trail running shoe mesh upper,
    2,3,S2,S5,Trail running shoe mesh upper blue,color:blue
    """
  with_tool(() => {
    write_file("marks.csv", "first,second\nS4,S1\n")
    done = run_with_variants(catalog, colors, " --different marks.csv")
    expect done.exit_code == 0 and done.stdout == "{variants_header}{rows}\n"
    expect done.stderr.contains(kept_apart(6, 0))
  })
}

test "a comma between digits is a point to the variants, but changes no score" with scenarios {
  catalog = """
    id,description
    K1,"Acme steel cordless rapid boil kettle 1,5 L"
    K2,"Acme steel cordless rapid boil kettle 2,5 L"
    K3,Acme steel cordless rapid boil kettle 1.5 L
    K4,Acme steel cordless rapid boil kettle 5 L
    """
  rows = """
    1,2,K1,K1,"Acme steel cordless rapid boil kettle 1,5 L",size:1.5l
    1,2,K1,K3,Acme steel cordless rapid boil kettle 1.5 L,size:1.5l
    2,1,K2,K2,"Acme steel cordless rapid boil kettle 2,5 L",size:2.5l
    3,1,K4,K4,Acme steel cordless rapid boil kettle 5 L,size:5l
    """
  pairs = """
    first,second,score
    K1,K2,0.7778
    K1,K3,0.6667
    K1,K4,0.8750
    K2,K3,0.6667
    K2,K4,0.8750
    K3,K4,0.7500
    """
  with_tool(() => {
    (options, expected) = each(("", variants_header + rows), (" --pairs", pairs))
    done = run_with_variants(catalog, "attribute,word\nsize,#l\n", options)
    expect done.exit_code == 0 and done.stdout == "{expected}\n"
    expect done.stderr.contains(kept_apart(0, 5))
  })
}

test "a comma between digits is a point in the variants' `word` and `means`" with scenarios {
  catalog = """
    id,description
    O1,Sol extra virgin olive oil tin 1 L
    O2,"Sol extra virgin olive oil tin 1,000 ml"
    O3,"Sol extra virgin olive oil tin 2,000 ml"
    O4,Sol extra virgin olive oil tin 1500 ml
    O5,"Sol extra virgin olive oil tin 1,5 L"
    """
  variants = """
    attribute,word,means
    size,#ml,
    size,#l,
    size,"1,000 ml",1 L
    size,1500 ml,"1,5 L"
    """
  rows = """
    1,2,O2,O1,Sol extra virgin olive oil tin 1 L,size:1l
    1,2,O2,O2,"Sol extra virgin olive oil tin 1,000 ml",size:1l
    2,1,O3,O3,"Sol extra virgin olive oil tin 2,000 ml",size:2.000ml
    3,2,O5,O4,Sol extra virgin olive oil tin 1500 ml,size:1.5l
    3,2,O5,O5,"Sol extra virgin olive oil tin 1,5 L",size:1.5l
    """
  with_tool(() => {
    done = run_with_variants(catalog, variants)
    expect done.exit_code == 0 and done.stdout == "{variants_header}{rows}\n"
  })
}

test "listings that conflict are kept apart, even if they score 1" with scenarios {
  catalog = """
    id,description
    W1,"Spring water 1,5 L pack of 2"
    W2,"Spring water 2,5 L pack of 1"
    W3,"Pack of 2 spring water 1,5L"
    W4,"Spring water 1 pack of 2, 5 L"
    W5,"SPRING WATER 2,5 L PACK OF 1"
    """
  rows = """
    1,2,W1,W1,"Spring water 1,5 L pack of 2",size:1.5l
    1,2,W1,W3,"Pack of 2 spring water 1,5L",size:1.5l
    2,2,W2,W2,"Spring water 2,5 L pack of 1",size:2.5l
    2,2,W2,W5,"SPRING WATER 2,5 L PACK OF 1",size:2.5l
    3,1,W4,W4,"Spring water 1 pack of 2, 5 L",size:5l
    """
  with_tool(() => {
    done = run_with_variants(catalog, "attribute,word\nsize,#l\n")
    expect done.exit_code == 0 and done.stdout == "{variants_header}{rows}\n"
    expect done.stderr.contains(kept_apart(0, 8))
  })
}

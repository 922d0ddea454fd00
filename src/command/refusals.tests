// The runs that end with an error, in the order of their exit codes.
import server/scenarios { run_command, start_command, write_file }
import ../main { kettles, refusal, run_with_same, run_with_variants, with_forged_scores, with_tool }

test "a catalog that can't be used is refused" with scenarios {
  with_tool(() => {
    expect run_command("missing.csv") == refusal(2, "\"missing.csv\": no such file or folder")
    write_file("bad.csv", "id,description\nA1,mug\nA1,pot\n")
    expect run_command("bad.csv") == refusal(1, "bad.csv: more than one listing has the id A1")
    write_file("bad.csv", "id,description\nA1,mug\n,pot\n")
    expect run_command("bad.csv") == refusal(1, "bad.csv: id: can't be blank, on line 3")
  })
}

test "a repeated id is refused however it's quoted" with scenarios {
  with_tool(() => {
    write_file(
      "bad.csv",
      "id,description\nA1,Red tea mug\na1,Steel kettle\n\"A1\",Oak cutting board\n",
    )
    expect run_command("bad.csv") == refusal(1, "bad.csv: more than one listing has the id A1")
  })
}

test "catalogs that were joined end to end are refused" with scenarios {
  (text, line) = each(
    (
      "id,description,price\nA1,Steel kettle 1.5 L,20\nA2,Oak cutting board,9\n"
        + "id,price,description\nB1,19.99,Steel kettle 1.5L\nB2,19.99,Red tea mug\n",
      4,
    ),
    (
      "id,description\r\nA1,Steel kettle 1.5 L\r\n\u{feff}id,description\r\nB1,Steel kettle 1.5L\r\n",
      3,
    ),
    ("id,description\nA1,Oak cutting board\n\"description\",\"id\"\nOak cutting board,B1\n", 3),
  )

  with_tool(() => {
    write_file("joined.csv", text)
    expect run_command("joined.csv{each("", " --pairs")}")
      == refusal(1, "joined.csv: there's a second header on line {line}")
  })
}

test "a column that's read can't be repeated" with scenarios {
  with_tool(() => {
    write_file(
      "catalog.csv",
      "id,description,description\nA1,Red tea mug,Oak board\nA2,Red tea mug,Desk lamp\n",
    )
    expect run_command("catalog.csv")
      == refusal(1, "catalog.csv: two columns have the same name, on line 1")

    catalog = "id,description\nA1,Grey ceramic tea mug big\nA2,Gray ceramic tea mug big\n"
    expect run_with_variants(
      catalog,
      "attribute,word,means,means\ncolor,grey,,\ncolor,gray,,grey\n",
    ) == refusal(1, "variants.csv: two columns have the same name, on line 1")
  })
}

test "marks that can't be used stop the run" with scenarios {
  with_tool(() => {
    expect run_command("mugs.csv -d marks.csv")
      == refusal(2, "\"marks.csv\": no such file or folder")
    write_file("marks.csv", "first,second\nA1,B7\n")
    expect run_command("mugs.csv -d marks.csv")
      == refusal(1, "marks.csv: no listing in the catalog has the id B7")
  })
}

test "a file of confirmed pairs with a mistake is refused, with its name" with scenarios {
  (same, message) = each(
    ("first,second\nA1,B1\nA2,c2\n", "no listing in the catalog has the id c2"),
    ("first,second\nA1,B1\nB2,B2\n", "listing B2 is paired with itself"),
    (
      "first,other\nA1,B1\n",
      "second: there's no column with this name (no field matches 'other'), on line 1",
    ),
  )

  with_tool(() => {
    expect run_with_same(kettles, same, each("", " --pairs")) == refusal(1, "same.csv: {message}")
  })
}

test "a variants' file with a mistake is refused, with its name and the line" with scenarios {
  (text, message) = each(
    (
      "attribute,word\ncolor,red\ncolor,navy blue\n",
      "the word cell must give one word, but gives 2, on line 3",
    ),
    (
      "attribute,word,means\ncolor,orange,\nsize,#ml,\nflavor,ORANGE,\n",
      "an earlier row gives orange another attribute or value, on line 4",
    ),
    ("attribute,means\n", "there's no column named word, on line 1"),
    (
      "attribute,word\ncolor,red,\n",
      "a row has a different number of cells than the header, on line 2",
    ),
  )

  with_tool(() => {
    write_file("variants.csv", text)
    expect run_command("mugs.csv --variants variants.csv{each("", " --pairs")}")
      == refusal(1, "variants.csv: {message}")
  })
}

test "a threshold has to be one that a score could pass" with scenarios {
  with_tool(() => {
    expect run_command("mugs.csv {each("-t", "--threshold")} 1")
      == refusal(2, "--threshold: must be at least 0 and less than 1 (see --help)")
    expect run_command("mugs.csv -t {each("-0.1", "60", "nan", "0.12345")}").exit_code == 2
  })
}

test "a second file of marks is refused, and can't replace the first" with scenarios {
  with_tool(() => {
    write_file("colors.csv", "first,second\nA1,B1\n")
    write_file("sizes.csv", "first,second\nB1,B2\n")
    again = each("-d ", "--different ", "--different=")
    expect run_command("mugs.csv -d colors.csv {again}sizes.csv")
      == refusal(2, "--different was given twice (see --help)")
  })
}

test "a file of confirmed pairs has to be readable, and there can only be one" with scenarios {
  with_tool(() => {
    expect run_command("mugs.csv --same same.csv")
      == refusal(2, "\"same.csv\": no such file or folder")
    expect run_with_same(kettles, "first,second\n", " --same same.csv")
      == refusal(2, "--same was given twice (see --help)")
  })
}

test "a variants' file has to be readable, and there can only be one" with scenarios {
  with_tool(() => {
    expect run_command("mugs.csv --variants variants.csv")
      == refusal(2, "\"variants.csv\": no such file or folder")
    write_file("variants.csv", "attribute,word\n")
    expect run_command("mugs.csv --variants variants.csv --variants variants.csv")
      == refusal(2, "--variants was given twice (see --help)")
  })
}

test "lost output is reported" with scenarios {
  with_tool(() => {
    process = start_command("mugs.csv")
    process.close_output()
    expect process.wait_for_exit(1m) == 3
  })
}

test "nothing is printed if the Python scores in another way" with scenarios {
  with_forged_scores([0.9], () => {
    expect run_command("mugs.csv") == refusal(
      4,
      "the Python score of A1 and B1 isn't their share of words, so matches could be lost",
    )
  })
}

test "a wrong Python score stops the run, even for listings with the same words" with scenarios {
  with_forged_scores([0.9], () => {
    write_file("same.csv", "id,description\nA1,Red mug\nB1,mug (red)\n")
    expect run_command("same.csv") == refusal(
      4,
      "the Python score of A1 and B1 isn't their share of words, so matches could be lost",
    )
  })
}

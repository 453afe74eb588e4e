fn listed(text: Str) -> List<(Text, F64?)> {
  parse(text, "map").map((id, cell) => (id, cell.map(score => F64(score))))
}

test "reads the lines whose measure is exactly the one that's asked for" {
  text = """
    num_ret               \t301\t1000
    map                   \t301\t0.4100
    map_cut_5             \t301\t0.5900
    MAP                   \t302\t0.7000
    gm_map                \t302\t-1.204
    relstring             \t303\t'1-0'
    relstring             \t303\t'1-0'
    map                   \t303\t1e-3
    runid                 \tall\tbm25
    """
  expect listed(text) == [("301", 0.41), ("303", 0.001)]
}

test "fields are separated by any spaces or tabs, and blank lines are skipped" {
  expect listed(
    each(
      "map q 0.5",
      " \tmap\t \tq  0.5\t \n",
      "\u{feff}map q 0.5\r\n",
      "\r\n \t\n\u{a0}\nmap q 0.5 \r\n\n",
      "map \u{a0}q\u{a0} 0.5\n",
    )
  ) == [("q", 0.5)]
  expect listed("map new\u{a0}york,\"ny\" 1\n") == [("new\u{a0}york,\"ny\"", 1.0)]
}

test "a value that a table would take as missing is missing" {
  expect listed("map 1 0.5\nmap 2 {each("NA", "n/a", "nan", "\u{a0}")}\n")
    == [("1", 0.5), ("2", none)]
}

test "a line with the wrong number of fields is refused, whatever its measure" {
  measure = each("map", "P_5")
  expect listed("map 1 0.5\n\n{measure} 2\n") fails Problem.wrong_field_count(3, 2)
  expect listed("{measure} 1 0.5 0.6\nmap 2 0.5\n") fails Problem.wrong_field_count(1, 4)
}

test "a bad value or a repeated id is refused, even in averages" {
  id = each("2", "all", "\u{200b}")
  for value in ["high", "inf", "1e999", "0,5"] {
    expect listed("map 1 0.5\nmap {id} {value}\n") fails Problem.not_a_number(2, value)
  }

  expect listed(
    "map {id} {each("0.5", "NA")}\nmap 1 0.5\nmap {id}\u{a0} 0.5\n"
  ) fails Problem.repeated_query(3, id)
}

test "a file with no query's score is refused, with the measures that it has per query" {
  expect listed(
    "recip_rank 1 0.5\nP_5 1 0.2\nrecip_rank 2 1.0\nmap all 0.3\nrunid all x\n"
  ) fails Problem.no_scores("map", ["P_5", "recip_rank"])
  expect listed("map 1 NaN\nmap all 0.3\n") fails Problem.no_scores("map", ["map"])
  expect listed(each("", "\n", "map all 0.3\nP_5 Mean 0.2\n")) fails Problem.no_scores("map", [])
}

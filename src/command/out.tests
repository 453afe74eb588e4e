// What --out replaces, and what it leaves alone.
import file_details
import server/scenarios {
  CommandResult, check_all_or_nothing, main_host, read_file, read_file_bytes, run_command,
  write_file,
}
import /src/main { old_picture, refused, with_tool }
import /src/samples { five_wins }

fn not_a_picture(path: Str) -> CommandResult {
  refused(2, "--out won't replace \"{path}\", which isn't an SVG picture")
}

test "a slip in --out doesn't destroy scores" with scenarios {
  with_tool(() => {
    // As after `grep -v all in.csv | tiebars --out in.csv`.
    write_file("in.csv", five_wins() + "all,0.5,0.4\n")
    expect run_command("--out in.csv", input: five_wins()) == not_a_picture("in.csv")
    expect read_file("in.csv") == five_wins() + "all,0.5,0.4\n"

    write_file("old.csv", "query,a,b\nq1,0.1,0.2\n")
    expect run_command("in.csv --out old.csv") == not_a_picture("old.csv")
    expect read_file("old.csv") == "query,a,b\nq1,0.1,0.2\n"
  })
}

table Opening | text: Str                                 | is_picture: Bool {
  svg         | "<svg"                                    | true
  edited      | "<?xml version='1.0'?>\n<svg/>\n"         | true
  xml         | "<?xml"                                   | true
  almost_svg  | "<sv"                                     | false
  almost_xml  | "<?xm"                                    | false
  capitals    | "<SVG>"                                   | false
  blank_line  | "\n<svg/>"                                | false
  marked      | "\u{feff}<svg/>"                          | false
  page        | "<html><svg/>"                            | false
  zero        | "\u{0}"                                   | false
  scores      | "query,all,mean\nall inclusive,0.5,0.4\n" | false
}

test "--out replaces a file just if it's empty or begins as a picture does" (
  rest: List<u8>,
  is_linked: Bool,
) with scenarios {
  opening = each(Opening.all)
  contents = if rest.is_empty() {
    copy opening.text.bytes
  } else {
    concat([opening.text, " ", rest])
  }

  table = five_wins()
  with_tool(() => {
    write_file("file", contents)
    main_host().run_function(() => file_details.make_symlink("file", "link"))
    output = if is_linked { "link" } else { "file" }
    result = run_command("--out {output}", input: table)
    if opening.is_picture {
      expect result == CommandResult {}
      expect read_file("file") == run_command("", input: table).stdout
    } else {
      expect result == not_a_picture(output)
      expect read_file_bytes("file") == contents
    }
  })
}

test "--out replaces an empty file" with scenarios {
  with_tool(() => {
    write_file("empty", "")
    expect run_command("in.csv --out empty") == CommandResult {}
    expect read_file("empty") == run_command("in.csv").stdout
  })
}

test "--out leaves a file that can't be read, even if it could be written" with scenarios {
  with_tool(() => {
    main_host().run_function(() => file_details.chmod("old.svg", 0o200))
    expect run_command("in.csv --out old.svg") == refused(
      2,
      `--out won't replace "old.svg", which isn't an SVG picture that can be read: access is denied`,
    )
    expect read_file("old.svg") == old_picture
  })
}

test "whichever look at the disk fails, scores that --out names are left as they were"
    with scenarios {
  output = each("old.csv", "link")
  failing_call = each(0..12)
  with_tool(() => {
    write_file("old.csv", five_wins())
    main_host().run_function(() => file_details.make_symlink("old.csv", "link"))
    main_host().edit_disk(disk => { disk.failing_calls = [failing_call] })
    expect run_command("--out {output}", input: samples.lucky_mean()).exit_code is 2 | 3
    main_host().edit_disk(disk => { disk.failing_calls = [] })
    expect read_file("old.csv") == five_wins()
  })
}

test "a picture that can't be saved exits with 3" with scenarios {
  with_tool(() => {
    expect run_command("in.csv -o missing/out.svg").exit_code == 3
  })
}

test "whatever fails, the saved picture is the old one or the new one" with scenarios {
  with_tool(() => check_all_or_nothing("in.csv -o old.svg"))
}

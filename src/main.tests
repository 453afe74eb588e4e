// These tests run the real main on a simulated machine. Those here are of the command line and its
// settings, and command/ has a file for each other topic.
import server/scenarios { CommandResult, read_file, run_command, start_command }
import ./samples
import ./shown

pub const old_picture = "<svg>an earlier picture</svg>"

pub fn with_tool(scene: fn()) {
  table = samples.lucky_mean()
  files: [(Str, [u8])] = [("in.csv", table.bytes), ("old.svg", old_picture.bytes)]
  scenarios.run(main, autostart: false, files: files, scene)
}

pub fn refused(exit_code: Int, message: Str) -> CommandResult {
  CommandResult { exit_code, stderr: "tiebars: {message}\n" }
}

// What `--out p.svg` saved.
pub fn saved_picture() -> Text { read_file("p.svg") else panic("no picture was saved") }

test "prints or saves the same picture, from a file or standard input" with scenarios {
  with_tool(() => {
    printed = run_command("in.csv")
    expect printed.exit_code == 0 and printed.stderr == ""
    expect printed.stdout.starts_with("<svg ") and printed.stdout.ends_with("</svg>\n")
    expect run_command("", input: samples.lucky_mean()) == printed
    expect run_command("- -o -", input: samples.lucky_mean()) == printed
    expect run_command("in.csv -o old.svg") == CommandResult {}
    expect read_file("old.svg") == printed.stdout
  })
}

// Six wins in six have a p-value of 2/64.
test "--alpha decides whether a pair differs" with scenarios {
  table = samples.table_text("a,b", [(6, "3,2")])
  with_tool(() => {
    at_p = run_command("--alpha 0.03125", input: table).stdout
    expect not at_p.contains("class='bar'") and at_p.contains(">▲ p = 0.03125<")

    below_p = run_command("--alpha 0.03124", input: table).stdout
    expect below_p.contains("class='bar'") and below_p.contains(">p = 0.03125<")
  })
}

// The captions name the settings too, so these look at the p-values that the tests gave.
fn p_values_with(options: Str, table: Str) -> List<Text> {
  shown.p_values(run_command(options, input: table).stdout)
}

test "--seed chooses the shuffles, and is 1 if it's left out" with scenarios {
  table = samples.table_text("a,b", [(24, "1,0"), (16, "0,1")])
  with_tool(() => {
    by_seed = [1, 2, 3].map(seed => p_values_with("--shuffles 999 --seed {seed}", table))
    expect Set.of(by_seed).size == 3
    expect p_values_with("--shuffles 999", table) == by_seed[0]
  })
}

// No shuffle is likely to match 40 wins in 40, so only the real scores count.
test "--shuffles says how many are drawn" with scenarios {
  table = samples.table_text("a,b", [(40, "1,0")])
  with_tool(() => {
    expect p_values_with("--shuffles 99", table) == ["▲ p = 0.010", "▼ p = 0.010"]
    expect p_values_with("--shuffles 499", table) == ["▲ p = 0.002", "▼ p = 0.002"]
  })
}

test "--title is the picture's heading, and can't add markup" with scenarios {
  with_tool(() => {
    picture = run_command("in.csv --title P@10<b>").stdout
    expect picture.contains(">P@10&lt;b&gt;</title>") and picture.contains(">P@10&lt;b&gt;</text>")
  })
}

test "101 methods need more than the default shuffles" with scenarios {
  with_tool(() => {
    names = List.filled_by(101, method => "m{method}").join(",")
    table = samples.table_text(names, [(1, List.filled(101, "0").join(","))])
    expect run_command("", input: table) == refused(
      2,
      "too few shuffles to show any difference among 5,050 pairs of methods: --shuffles must be at least 101000",
    )
  })
}

test "a bad command exits with 2" with scenarios {
  with_tool(() => {
    expect run_command("x") == refused(2, `"x": no such file or folder`)
    expect run_command("in.csv -o ./in.csv") == refused(2, "--out is the input file")

    // 59 would give 1/60 at best, which rounds up to just over a third of 0.05.
    expect run_command("in.csv --shuffles 59") == refused(
      2,
      "too few shuffles to show any difference among 3 pairs of methods: --shuffles must be at least 60",
    )
    expect run_command("in.csv --alpha 0.000000000002")
      == refused(2, "--alpha is too small to share among 3 pairs of methods")
    for option in [
      "--alpha 0", "--alpha 1", "--shuffles 0", "--seed x", "--missing one", "--missing Zero",
    ] {
      expect run_command("in.csv {option}").exit_code == 2
    }
  })
}

test "a reader that goes away ends the tool with 141" with scenarios {
  with_tool(() => {
    process = start_command("in.csv")
    process.close_output()
    expect process.wait_for_exit(1m) == 141
  })
}

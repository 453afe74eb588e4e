import ./comparison { Settings, Top, compare }
import ./samples
import ./shown

fn drawn(text: Str, top: Top? = none) -> Text {
  svg(
    compare(samples.read_table(text), Settings { alpha: 0.05, shuffles: 4096, seed: 1, top }),
    "Title",
  )
}

test "draws each method at its average rank, and each bar" {
  picture = drawn(samples.lucky_mean())
  expect picture.count("class='method'") == 3 and picture.count("class='bar'") == 1

  // Ranks 1 to 3 take 720 pixels, and the first two methods are at 13/12 and 23/12.
  expect picture.contains("<circle cx='30' cy='46'")
    and picture.contains("<circle cx='330' cy='46'")
  expect picture.contains("<rect class='bar' x='24' y='87' width='312'")
}

test "names can't add markup, or break the file" {
  picture = drawn("query,<script>,R&D\u{1}\nq,1,2\n")
  expect picture.contains("&lt;script&gt;") and not picture.contains("<script>")
  expect picture.contains("R&amp;D\u{fffd}")
}

test "lists a tie that the bars can't show" {
  picture = drawn(samples.hidden_tie())
  expect picture.count("class='hidden-tie'") == 1 and picture.contains(">a ≈ wild<")
  expect not drawn(samples.lucky_mean()).contains("Ties that the bars")
}

test "lists a test that goes against the order on the line" {
  expect drawn(samples.reversal()).contains(">big &gt; often<")
  expect not drawn(samples.lucky_mean()).contains("Tested as better")
}

test "says which queries and tests it rests on" {
  picture = drawn(samples.lucky_mean())
  expect picture.contains("3 methods, ranked on the same 12 queries.")
  expect picture.contains("4,096 shuffles and seed 1.") and picture.contains("0.05.<")
  expect not picture.contains("left out") and not picture.contains("too few")

  thin = drawn("query,a,b\nq1,1,2\nq2,,2\n")
  expect thin.contains("the same 1 query.") and thin.contains("1 other query was left out")
  expect thin.contains("too few queries")
}

test "the grid has each pair's record and verdict, from both sides" {
  picture = drawn(samples.lucky_mean())
  expect picture.count(">11–0–1<") == 1 and picture.count(">1–0–11<") == 1
  expect picture.count(">12–0–0<") == 2 and picture.count(">0–0–12<") == 2
  expect picture.count(">▲ p = 0.002<") == 2 and picture.count(">▼ p = 0.002<") == 2
  expect picture.count("class='not_shown_to_differ'") == 2
}

test "methods that all tie hang from the middle of the line" {
  expect drawn("query,a,b,c\nq,1,1,1\n").count("<circle cx='360' cy='46'") == 3
}

test "the better of two methods with the same average rank is listed, whatever its name" {
  expect drawn(samples.same_rank()).contains(">b &gt; a<")
  expect drawn(samples.same_rank().replace("query,a,b", "query,z,b")).contains(">b &gt; z<")
}

test "a mean of zero isn't shown as noise, and a tiny one keeps its digits" {
  cancelling = drawn("query,a,b\nq1,0.1,0.4\nq2,0.2,0.4\nq3,-0.3,0.4\n")
  expect shown.means(cancelling) == ["b 0.4000", "a 0.0000"]

  tiny = drawn("query,a,b\nq1,1e-20,0.4\nq2,3e-20,0.4\n")
  expect shown.means(tiny) == ["b 0.4000", "a 2.000e-20"]
}

test "the top methods are drawn alone, with the p-values that they have among all" {
  picture = drawn(samples.table_text("weak,good,best", [(12, "1,2,3")]), Top { count: 2 })
  expect picture.count("class='method'") == 2 and picture.count("class='row'") == 2
  expect picture.count(">12–0–0<") == 1 and not picture.contains("weak")
  expect picture.contains(">The top 2 of 3 methods, ranked on the same 12 queries. A bar joins")
  expect picture.contains(">▲ p = 0.002<") and picture.contains("correction for 3")
}

test "a method that isn't drawn takes no room" {
  short = drawn(samples.table_text("a,b,c", [(12, "3,2,1")]), Top { count: 2 })
  long = drawn(samples.table_text("a,b,{"c".repeat(200)}", [(12, "3,2,-1e300")]), Top { count: 2 })
  expect long == short
}

test "a leader's tie or reversal with a method that isn't drawn is still listed" {
  expect drawn(samples.hidden_tie(), Top { count: 2 }).contains(">a ≈ wild<")

  table = samples.table_text("best,often,big", [(20, "1,0.51,0.5"), (15, "1,0.1,0.9")])
  expect drawn(table, Top { count: 2 }).contains(">big &gt; often<")
}

// Returns the picture down to the end of its note on the tests, and then what's below that.
fn split_at_foot(picture: Str) -> (Text, Text) {
  (above, some(below)) = picture.cut_text("≤ 0.05.") else panic("the note is missing")
  (above, below)
}

test "a tie between two methods that aren't drawn is listed at the foot" {
  (above, below) = split_at_foot(drawn("query,a,b,c,d\nq,4,3,2,1\n", Top { count: 2 }))
  expect above.count("class='hidden-tie'") == 4 and not above.contains("outside")
  expect below.count("class='hidden-tie'") == 1 and below.contains(">c ≈ d<")
  expect below.contains("show, outside the top 2<")
}

test "a reversal goes to the foot only if neither of its methods is drawn" {
  table = samples.table_text("a,b,c,d", [(15, "2,1,0.51,0.5"), (15, "2,1,0.1,0.9")])
  (above, below) = split_at_foot(drawn(table, Top { count: 2 }))
  expect not above.contains("class='reversal'") and below.contains(">d &gt; c<")

  // The cut falls between c and d, which have the same average rank, whichever is the better.
  for scores in [table, table.replace("c,d", "d,c")] {
    (upper, lower) = split_at_foot(drawn(scores, Top { count: 3 }))
    expect upper.count("class='reversal'") == 1 and not lower.contains("class='reversal'")
  }
}

import ./comparison { Settings, compare }
import ./samples
import ./scores

fn drawn(text: Str) -> Text {
  svg(compare(scores.parse(text), Settings { alpha: 0.05, shuffles: 4096, seed: 1 }), "Title")
}

test "draws each method at its average rank, and each bar" {
  picture = drawn(samples.lucky_mean())
  expect picture.count("class='method'") == 3 and picture.count("class='bar'") == 1

  // Ranks 1 to 3 take 720 pixels, and the first two methods are at 13/12 and 23/12.
  expect picture.contains("<circle cx='30' cy='46'")
    and picture.contains("<circle cx='330' cy='46'")
  expect picture.contains("<rect class='bar' x='24' y='87' width='312'")
}

test "names can't add markup, or break the file" {
  picture = drawn("query,<script>,R&D\u{1}\nq,1,2\n")
  expect picture.contains("&lt;script&gt;") and not picture.contains("<script>")
  expect picture.contains("R&amp;D\u{fffd}")
}

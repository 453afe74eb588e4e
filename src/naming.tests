test "a method's name is its file's, without folders or last extension" {
  expect method_names(["runs/bm25.v2.eval", "/v1.0/dense", "../a/.b.eval", "splade.", "BM25.v2.x"])
    == ["bm25.v2", "dense", ".b", "splade", "BM25.v2"]
}

test "if any name is blank or any two are the same, every method is named by its path" {
  paths: List<Text> = each(
    ["runs/other.eval", "bm25/eval.txt", "dense/eval.txt"],
    ["a.eval", "runs/other.eval", "a.txt"],
    ["./a.eval", "a.eval"],
    ["runs/k0.9", "runs/k0.9.eval"],
    ["runs/.eval", "runs/other.eval"],
    ["runs/other.eval", "runs/ .eval"],
    ["runs/other.eval", "\u{200b}.eval"],
    ["a .eval", "a.eval"],
  )

  expect method_names(paths) == paths
}

test "spaces in a name are read as they are in a table's header" {
  expect method_names(["runs/ Dense \t v2 .eval", "b.eval"]) == ["Dense v2", "b"]
  expect method_names(["my  runs/a.eval", "a.eval"]) == ["my runs/a.eval", "a.eval"]
}

test "paths that can't tell the methods apart are refused" {
  expect method_names(["a.eval", "b.eval", "a.eval"]) fails Problem.repeated_path("a.eval")
  expect method_names(["a b.eval", "a  b.eval"]) fails Problem.unusable_path("a  b.eval")
  expect method_names([" ", "a.eval"]) fails Problem.unusable_path(" ")
}

test "a method's name keeps every decimal setting, whatever its folder and extension" (
  settings: List<(u8, u8)>,
  has_variant: Bool,
) {
  folder = each("", "runs/", "v1.0/", "../old.runs/")
  extension = each("", ".eval", ".rm3", ".", ".-1", ".\u{663}")
  numbers = settings.map(((whole, fraction)) => "_k{whole}.{fraction}").join("")
  name = "bm25{numbers}{if has_variant { "_rm3" } else { "" }}"
  expect method_names(["{folder}{name}{extension}", "dense.eval"]) == [name, "dense"]
}

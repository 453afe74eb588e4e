// Names each method after its evaluation file.
import ./cells

pub type Problem = repeated_path(Text) | unusable_path(Text)

pub fn Problem.message(self) -> Text {
  match self {
    :repeated_path(path) => "\"{path}\" is given twice"
    :unusable_path(path) =>
      "\"{path}\" can't name a method, since it's blank or differs from another path only in spaces"
  }
}

// The names are in the order of the paths.
pub fn method_names(paths: [Text]) -> List<Text> {
  claim if succeeds { result.size == paths.size and cells.are_distinct(result) }

  short = paths.map(path => cells.as_name(without_folders_or_extension(path)))
  if find_blank_or_repeated(short) is none { return short }

  typed = paths.map(path => cells.as_name(path))
  at = find_blank_or_repeated(typed) else return typed
  path = paths[at]
  fail if paths[..at].has(path) { Problem.repeated_path(path) } else { Problem.unusable_path(path) }
}

fn without_folders_or_extension(path: Str) -> Str {
  file = path.cut_last('/').1 else path
  (stem, some(ending)) = file.cut_last('.') else return file

  // A digit after the dot is part of a setting, as in bm25_k0.9.
  if ending.get(0) is some(first) and first.is_digit() { file } else { stem }
}

fn find_blank_or_repeated(names: [Text]) -> Int? {
  for at, name in names {
    if name.is_blank() or names[..at].has(name) { return at }
  }

  none
}

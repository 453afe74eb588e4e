// Keeps --out from replacing an input, or any other file that isn't a picture. This is a part of
// main because no other module may use files.
part of main

fn refuse_as_output(input: io.Stat?, output: Path?) {
  path = output else return

  // If the output can't be looked at, saving it will fail and say why.
  existing = io.stat(path) catch _ { none }
  if input is some(source) and existing is some(target) and source.is_same_file(target) {
    fail Failure.bad_command("--out is the input file")
  }
}

fn refuse_unless_replaceable(output: Path?) {
  path = output else return
  is_file = names_ordinary_file(path) catch e { fail couldnt_write(e) }
  if not is_file { return }

  refusal = "--out won't replace \"{path}\", which isn't an SVG picture"
  is_replaceable = is_empty_or_picture(path) catch e {
    fail Failure.bad_command("{refusal} that can be read: {e.reason}")
  }

  if not is_replaceable { fail Failure.bad_command(refusal) }
}

// A link such as /dev/stdout may lead to a file, but a save doesn't follow it to replace that.
fn names_ordinary_file(path: Path) -> Bool {
  stat = if Disk.save_target(path) is :same { io.stat_no_follow(path) } else { io.stat(path) }
  stat?.kind == :file
}

fn is_empty_or_picture(file: Path) -> Bool {
  var start: [u8; 5] = [0; 5]
  size = io.open(file).read_at(0, edit start)
  size == 0 or start[..size].starts_with("<svg") or start[..size].starts_with("<?xml")
}

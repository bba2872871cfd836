// The rule that --out never saves over the list.
import file_details
import io

pub table Refusal | message: Str {
  same_file       | "--out names the list itself"
  same_text       | "--out names a file with the same text as the list"
}

const standard_input: Path = "/dev/stdin"

// `list` is the text that was read from `file`, or from standard input if that's none.
pub fn refuse_if_list(out: Path, file: Path?, list: [u8]) {
  source = file else standard_input

  // A stream doesn't say which file fed it, so any file with the same text may be the list's.
  if is_stream(source) and holds(out, list) { fail Refusal.same_text }
  if is_ordinary_file(out) and io.is_same_file(source, out) { fail Refusal.same_file }
}

// Standard input counts as a stream even after `< file`, when it leads to an ordinary file.
fn is_stream(path: Path) -> Bool {
  not is_ordinary_file(path) or stands_for_standard_input(path)
}

// Its names, such as /dev/stdin and /dev/fd/0, are links. After `< file`, that file's own name
// leads to the same place, but isn't a link.
fn stands_for_standard_input(path: Path) -> Bool {
  is_link(path) and io.is_same_file(path, standard_input)
}

fn is_link(path: Path) -> Bool {
  file_details.metadata(path, follow: false)?.kind is some(:link)
}

fn is_ordinary_file(path: Path) -> Bool { io.stat(path)?.kind is some(:file) }

fn holds(path: Path, contents: [u8]) -> Bool {
  stat = io.stat(path) else return false
  stat.kind is :file and stat.size == contents.size and io.read(path) == contents
}

// What an output's name leads to.
import cli
import file_details
import io

pub fn is_stdout(out: cli.File) -> Bool {
  out.text() is "/dev/stdout" | "/dev/fd/1" | "/proc/self/fd/1"
}

// Whether the name is a file's own, and not a link to one, or is free. A name that can't be looked
// at counts too, so that saving to it gives the complaint.
pub fn is_plain_file(path: Path) -> Bool {
  (io.stat_no_follow(path) catch _ { none })?.kind is some(:file) | none
}

// Whether it leads to something that's written in order and can't be replaced, such as a pipe.
pub fn is_stream(path: Path) -> Bool {
  not is_plain_file(path) and io.stat(path) is some(stat) and stat.kind is not :file
}

// Whether `out` is the file at `input`, or with no such path, the one that's on standard input.
pub fn is_same_file(input: Path?, out: Path) -> Bool {
  if input is some(name) { return io.is_same_file(out, name) }
  Stdin.stat_file() is :ok(stdin) and io.stat(out) is some(stat) and stat.is_same_file(stdin)
}

// Whether saving to `out` would make the file that `path` names, if that doesn't exist yet.
pub fn is_same_place(path: Path, out: Path) -> Bool {
  if io.stat(path) is not none or io.stat(out) is not none { return false }
  (first, second) = (file_details.resolve_link(path), file_details.resolve_link(out))
  io.is_within(first, second) and io.is_within(second, first)
}

// What a command on a folder prints, and its exit code.
import system

pub type Outcome =
  | packed
  | unpacked
  | copied
  | ok
  | same
  | removed
  | refused(reason: Text)  // The input is a packed file, and is damaged or foreign.
  | failed(reason: Text)

pub fn Outcome.reason(self) -> Str? {
  if self is :refused(reason) | :failed(reason) { reason } else { none }
}

table word(outcome: Outcome) -> Str {
  :packed                   => "packed"
  :unpacked                 => "unpacked"
  :copied                   => "copied"
  :ok                       => "ok"
  :same                     => "same"
  :removed                  => "removed"
  :refused(_) or :failed(_) => "failed"
}

// `path` is below the folder that was listed, and is spelled as a listing spells it.
pub data Line { path: Text, outcome: Outcome }

pub type Report { lines: List<Line>, ignored: Size }

pub fn Report.new(take lines: List<Line>, ignored: Size) -> Report {
  lines.sort_by(line => system.raw_name_bytes(line.path))
  Report { lines, ignored }
}

pub fn Report.text(self) -> Text {
  var text = ""
  for line in @lines { text.add("{word(line.outcome)} {shown(line.path)}\n") }
  same = @lines.count(line => line.outcome is :same)
  failed = @lines.count(line => line.outcome.reason() is not none)
  text + "{@lines.size - same - failed} done, {same} same, {failed} failed, {@ignored} ignored\n"
}

// Returns a line for each failure.
pub fn Report.complaints(self) -> List<Text> {
  @lines.filter_map(line => line.outcome.reason().map(reason => "{shown(line.path)}: {reason}"))
}

pub fn Report.exit_code(self) -> u8 {
  claim (result == 0) == every line in @lines { line.outcome is not :refused(_) | :failed(_) }
  claim (result == 2) == any line in @lines { line.outcome is :failed(_) }
  claim result <= 2

  if @lines.any(line => line.outcome is :failed(_)) { return 2 }
  if @lines.any(line => line.outcome is :refused(_)) { 1 } else { 0 }
}

fn shown(path: Str) -> Text {
  bytes = system.raw_name_bytes(path)
  var text = "", at = 0
  while at < bytes.size {
    if bytes[at] is not 0..=0x1f | 0x7f | '\\' and bytes.decode_char(at) is some((char, size)) {
      text.push_char(char)
      at += size
    } else {
      text.add("\\x{Int(bytes[at]).hex(2)}")
      at += 1
    }
  }

  text
}

// Refuses a FROM or TO that's named through a link which lies inside the other and leads out of it.
//
// It's the limits in package.stet that make sure of this. But a lookup that they deny prints advice
// to widen them. So this finds such a link first, by reading it without following it.
import file_details
import io
import system { Disk }
import unix { FileInfo }
import ./places

pub data LeadsOut { path: Text }

pub LeadsOut is Shown {
  fn text(self) -> LogLine {
    "\"{system.unquoted_line(@path)}\": a link leads it out of the other folder, so name the real folder"
  }
}

// Linux follows no more than this in one path.
const max_links = 40

// A lookup that fails here is passed over, since the run's own will fail too, and say why.
pub fn check(from: Path, to: Path) {
  claim never uses files except [files.read]

  // The walk that's nearer the root goes next, so it can't be inside the other's folder yet.
  var outer = Walk(from), inner = Walk(to)
  loop {
    if inner.progress() < outer.progress() { swap(edit outer, edit inner) }
    step = outer.steps.pop() else break
    outer.follow(step)
  }

  :ok(real) = Disk.real_path(outer.path) else return
  (top, folder) =
    (real.trim_suffix("/") + "/", io.Folder.open_to_read(outer.path) catch _ { return })
  var links = 0
  while inner.steps.pop() is some(step) {
    below = "{inner.here}/{step.name}"
    if below.strip_prefix(top) is some(path) and link_in(folder, path) is some(target) {
      links += 1
      if links > max_links { return }
      inner.divert(target)
    } else {
      inner.follow(step)
    }
  }

  if links > 0 and not "{inner.here}/".starts_with(top) {
    fail LeadsOut { path: inner.path.display() }
  }
}

fn link_in(folder: io.Folder, path: Str) -> List<u8>? {
  file_details.link_target_in(folder, path) catch _ { none }
}

// A name, and where it ends in the path that the user gave. After a link, names are taken as
// they're spelled, since the system can't be asked about them.
data Step { name: Text, end: Size? }

// `here` is the absolute path so far, with "" for the root. It starts with "?" until a step finds
// out where it is. The next step is the last in the list.
type Walk { path: Path, here: Text, steps: List<Step> }

fn Walk.new(path: Path) -> Walk {
  var steps = List<Step>(), start = 0
  for name in path.encoded().split('/') {
    // The limits may not count a folder that's reached by going back as being on the way.
    goes_back = name == ".." and steps.any(step => step.name != "..")
    end = if goes_back { none } else { Size(start + name.size) }
    if name is not "" | "." { steps.push(Step { name, end }) }
    start += name.size + 1
  }

  here = if path.encoded().starts_with("/") { "" } else { real_path_to(path, 0) else "?" }
  Walk { path, here, steps: steps.reversed() }
}

fn Walk.progress(self) -> (Int, Bool) { (@here.count("/"), not @steps.is_empty()) }

fn Walk.follow(edit self, step: Step) {
  if step.end is not none and @steps.is_empty() {
    if (file_details.link_target(@path) catch _ { none }) is some(target) { return @divert(target) }
  }

  spelled = if step.name == ".." { copy places.split(@here).0 } else { "{@here}/{step.name}" }
  @here = if step.end is some(end) { real_path_to(@path, end) else spelled } else { spelled }
}

// Goes on through a link that's in the folder `here`.
fn Walk.divert(edit self, target: [u8]) {
  if target.starts_with("/") { @here = "" }
  for edit step in @steps { step.end = none }
  for name in reverse target.split('/').list() {
    if name != "".bytes and name != ".".bytes {
      @steps.push(Step { name: system.decode_file_name(name), end: none })
    }
  }
}

// Returns the real path of the folder on the way whose name ends at that offset.
fn real_path_to(path: Path, end: Size) -> Text? {
  :ok(folder) = Disk.open_above(:path(path), end) else return none
  :ok(real) = FileInfo.real_path_of(folder) else return none
  real.trim_suffix("/")
}

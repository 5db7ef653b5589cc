// Refuses a FROM or TO that's named through a link which lies inside the other and leads out of it.
//
// It's the limits in package.stet that make sure of this. But a lookup that they deny prints advice
// to widen them. So this finds such a link first, by walking both paths a name at a time. Outside
// the other folder, it asks the system where each name leads. Inside, it reads each link without
// following it.
import file_details
import io
import system { Disk }
import unix { FileInfo }

pub data LeadsOut { path: Text }

pub LeadsOut is Shown {
  fn text(self) -> LogLine {
    "\"{system.unquoted_line(@path)}\": a link leads it out of the other folder, so name the real folder"
  }
}

// Linux follows no more than this in one path.
const max_links = 40

// A lookup that fails here is passed over, since the run's own will fail too, and say why.
pub fn check(from: Path, to: Path) {
  claim never uses files except [files.read]

  (outer, inner) = walk_to_the_outer(from, to)
  if leads_out_of(outer, inner) { fail LeadsOut { path: inner.path.display() } }
}

// Returns the path that may contain the other, and the other's walk so far.
//
// Either may be the outer one, and only walking them can tell. But the inner one mustn't be
// followed once it's inside. So the walk that's nearer the root always takes the next step, since
// it can't be below the other yet. When that walk has no steps left, it's the outer one.
fn walk_to_the_outer(from: Path, to: Path) -> (Path, Walk) {
  var nearer = Walk(from), farther = Walk(to)
  loop {
    if farther.goes_before(nearer) { swap(edit nearer, edit farther) }
    step = nearer.steps.pop() else return (nearer.path, farther)
    nearer.follow(step)
  }
}

// Whether the rest of a walk meets a link inside `outer`, and then ends outside it.
fn leads_out_of(outer: Path, take walk: Walk) -> Bool {
  :ok(real) = Disk.real_path(outer) else return false
  (top, folder) = (names_in(real), io.Folder.open_to_read(outer) catch _ { return false })
  var links = 0
  while walk.steps.pop() is some(step) {
    if walk.here.names_below(top) is some(names)
        and link_in(folder, (names + [step.name()]).join("/")) is some(target) {
      links += 1
      if links > max_links { return false }
      walk.divert(target)
    } else {
      walk.follow(step)
    }
  }

  links > 0 and walk.here.names_below(top) is none
}

fn link_in(folder: io.Folder, path: Str) -> List<u8>? {
  file_details.link_target_in(folder, path) catch _ { none }
}

// `steps` has those that are left, and the next is the last in the list.
type Walk { path: Path, here: Position, steps: List<Step> }

// The system can only be asked about a step of the path that the user gave. Any other is taken as
// it's spelled.
type Step =
  | given(name: Text, end: Size)  // `end` is where the name ends in that path.
  | back                          // The limits may not count a `..` after a name as on the way.
  | past_link(name: Text)         // It's in a link's target, or comes after that link.

fn Step.name(self) -> Text {
  match self {
    :given(name, _) | :past_link(name) => name
    :back => ".."
  }
}

fn Walk.new(path: Path) -> Walk {
  var steps = List<Step>(), start = 0
  for name in path.encoded().split('/') {
    if name == ".." and steps.any(step => step.name() != "..") {
      steps.push(:back)
    } else if name is not "" | "." {
      steps.push(:given(name, Size(start + name.size)))
    }

    start += name.size + 1
  }

  here = if path.encoded().starts_with("/") { root } else { position_at(path, 0) else somewhere }
  Walk { path, here, steps: steps.reversed() }
}

// Of two at one depth, one that has ended goes first, since the other may be about to enter it.
fn Walk.goes_before(self, other: Walk) -> Bool {
  (depth, other_depth) = (@here.names.size, other.here.names.size)
  depth < other_depth or (depth == other_depth and @steps.is_empty() and not other.steps.is_empty())
}

fn Walk.follow(edit self, step: Step) {
  :given(name, end) = step else return @here.go_to(step.name())

  // A path's last name is read if it's a link, so that the steps in its target take their turns.
  if @steps.is_empty() and (file_details.link_target(@path) catch _ { none }) is some(target) {
    return @divert(target)
  }

  if position_at(@path, end) is some(found) { @here = found } else { @here.go_to(name) }
}

// Goes on through a link that's in the folder `here`.
fn Walk.divert(edit self, target: [u8]) {
  if target.starts_with("/") { @here = root }
  @steps = @steps.map(step => :past_link(step.name()))
  for name in reverse target.split('/').list() {
    if name != "".bytes and name != ".".bytes {
      @steps.push(:past_link(system.decode_file_name(name)))
    }
  }
}

// The names that lead to where a walk is. They start at the root, unless the system wouldn't say
// where a relative path starts, and hasn't placed any step since.
data Position { starts_at_root: Bool, names: List<Text> = [] }

const root = Position { starts_at_root: true }
const somewhere = Position { starts_at_root: false }

// Takes a name as it's spelled. The folder above an unknown start is taken to be the root.
fn Position.go_to(edit self, name: Str) {
  if name != ".." { @names.push(name) } else if @names.pop() is none { @starts_at_root = true }
}

// Returns none unless this is known to be at or below the folder that has those names.
fn Position.names_below(self, top: [Text]) -> List<Text>? {
  if @starts_at_root and @names.first_items(top.size) == top {
    copy @names[top.size..]
  } else {
    none
  }
}

// Asks the system for the folder on the way whose name ends at that offset.
fn position_at(path: Path, end: Size) -> Position? {
  :ok(folder) = Disk.open_above(:path(path), end) else return none
  :ok(real) = FileInfo.real_path_of(folder) else return none
  Position { starts_at_root: true, names: names_in(real) }
}

fn names_in(real_path: Str) -> List<Text> {
  real_path.split('/').filter(name => not name.is_empty()).map(name => copy name)
}

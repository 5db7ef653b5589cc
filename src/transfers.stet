// The commands pack-all and unpack-all, which give each input below FROM an output below TO.
import ./comparing
import ./copies
import ./crowns
import ./destinations { Destination }
import ./handling { Handled, Saved, attempt }
import ./jobs { Action, Job }
import ./links
import ./listing { Input, Listing }
import ./outputs { Output }
import ./places { Place }
import ./removal { Pair }
import ./replacing
import ./report { Outcome, Report }
import ./turns { Earlier }

// A job that's under way.
type Transfer { job: Job, found: Listing, destination: Destination }

pub fn run(job: Job) -> Report {
  claim before crowns.pack(_, output, as_is, _) {
    (job.force or not output.may_replace) and as_is == job.as_is
  }

  claim before crowns.unpack(_, output, _) { job.force or not output.may_replace }
  claim before copies.make(_, output) { job.force or not output.may_replace }

  // With --force, the first call of `work_through` does all the packing.
  claim before removal.remove(_) {
    job.direction is :packing and job.remove and (not job.force or turns.work_through returned _)
  }

  transfer = Transfer(job)
  rounds = turns.rounds_of(transfer.found.inputs, job.direction)
  var handled = turns.work_through(rounds, (path, earlier) => attempt(path, () => {
    saved = transfer.save(path, earlier)
    if job.remove and not job.force { transfer.remove(saved) } else { :saved(saved) }
  }))

  // A disk may take two names for one in ways that can't be foreseen, and then one input's output
  // could replace another's. So with --force, nothing is removed until all the replacing is over.
  if job.remove and job.force { handled = transfer.remove_all(handled) }
  transfer.finish(handled)
}

fn Transfer.new(job: Job) -> Transfer {
  links.check(job.from, job.to)
  var found = listing.list(job.from, job.direction.endings, job.copy_others)
  destination = Destination.open(job.to, found.folders)

  // TO is only looked for now, since another run may have made it during the listing.
  if found.whole_folder_at(:named(job.to)) is some(subfolder) and not subfolder.is_empty() {
    found.ignore_others_in(subfolder, job.direction.endings)
  }

  Transfer { job, found, destination }
}

// `earlier` is the rest of the input's batch so far.
fn Transfer.save(self, path: Str, earlier: Earlier) -> Saved {
  (input, name) = (Place.below(@job.from, path), @job.direction.output_for(path))
  seen = input.stat() else fail input.error(:missing)
  (action, place) = (@job.direction.action_on(path), Place.below(@job.to, name))
  protection = replacing.protection_of(@job, @found, path, place, earlier)
  if action is :make_copy { replacing.check_not_replaced(input, seen, earlier) }

  new_folders = @destination.new_folders_above(name)
  output = Output { place, may_replace: protection is none, modified: seen.modified, new_folders }
  outcome = replacing.explaining(protection, () => keep_or_make(action, input, output, @job.as_is))
  if @job.remove and outcome is :same { replacing.check_will_stay(@job, @found, path) }
  Saved { path, outcome, seen, output: place }
}

fn keep_or_make(action: Action, input: Place, output: Output, as_is: Bool) -> Outcome {
  match action {
    :pack => {
      if comparing.keep_if_packed(input, output, as_is) { return :same }
      crowns.pack(input, output, as_is, () => {})
      :packed
    }
    :unpack => {
      if comparing.keep_if_unpacked(input, output) { return :same }
      crowns.unpack(input, output, (draft, scan) => crowns.finish(draft, scan))
      :unpacked
    }
    :make_copy => {
      if comparing.keep_if_copied(input, output) { return :same }
      copies.make(input, output)
      :copied
    }
  }
}

fn Transfer.remove(self, saved: Saved) -> Handled {
  Saved { path, seen, output, .. } = saved
  removal.remove(Pair {
    from: @job.from,
    original: path,
    seen,
    to: @job.to,
    output: @job.direction.output_for(path),
    substitute: if @job.direction.action_on(path) is :make_copy {
      :plain_copy
    } else {
      :packed_file
    },
  })

  :removed(path, output)
}

fn Transfer.remove_all(self, handled: [Handled]) -> List<Handled> {
  var others = List<Handled>(), inputs = List<Input>(), position_of = Map<Text, Size>()
  for position, input in handled {
    if input is :saved(saved) {
      inputs.push(Input { path: saved.path, size: saved.seen.size })
      position_of[saved.path] = position
    } else {
      others.push(input)
    }
  }

  others + turns.work_through(turns.all_at_once(inputs), (path, _) => {
    position = position_of.get(path) else panic("it was just added")
    :saved(saved) = handled[position] else panic("only those were added")
    attempt(path, () => @remove(saved))
  })
}

fn Transfer.finish(self, handled: [Handled]) -> Report {
  failed = handled.filter(input => input is :failed(_))
  @destination.tidy(failed.map(input => @job.direction.output_for(input.line().path)))
  handling.report_on(@found, handled)
}

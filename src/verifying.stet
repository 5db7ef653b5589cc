// The command verify, which decodes each packed file below a folder.
import ./archive
import ./handling { attempt }
import ./jobs { packed_ending }
import ./listing
import ./places { Place }
import ./report { Report }
import ./turns

pub fn run(folder: Path) -> Report {
  claim never uses files except [files.read]

  found = listing.list(folder, [packed_ending], takes_others: false)
  handled = turns.work_through(turns.all_at_once(found.inputs), (path, _) => attempt(path, () => {
    archive.verify(Place.below(folder, path).read())
    :verified(path)
  }))

  handling.report_on(found, handled)
}

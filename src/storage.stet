// Reads and saves the plan's file, without overwriting what somebody else has put there.
import file_changes
import io
import sha256
import ./plan { Plan }
import ./saved

// Digests of the contents that this run may replace: what it last read or saved, and what it has
// tried to save since, because a save that fails may still have been written.
pub type OwnContents { digests: List<[u8; 32]> }

// A file that's missing is an empty plan.
pub fn load(path: Path) -> (Plan, OwnContents) {
  contents = io.read(path) catch io.Error { reason: :missing, .. } {
    return (Plan(), OwnContents { digests: [] })
  }

  (saved.decode(contents), OwnContents { digests: [sha256.sha256(contents)] })
}

pub fn save(path: Path, plan: Plan, edit own: OwnContents) {
  // It writes only this plan, and only over a file that's missing or is this run's own.
  claim before file_changes.Snapshot.replace_if_unchanged(seen, _, written) {
    (last saved.encode(encoded) returned text and encoded == plan and written == text.bytes)
      and if seen.bytes is some(bytes) { (old own.digests).has(sha256.sha256(bytes)) }
  }

  claim if succeeds { file_changes.Snapshot.replace_if_unchanged returned _ }

  contents = saved.encode(plan)
  current = file_changes.snapshot(path)
  if current.bytes is some(bytes) and not own.digests.has(sha256.sha256(bytes)) {
    fail io.error(path, :changed)
  }

  digest = sha256.sha256(contents)
  own.digests.push_unique(digest)
  current.replace_if_unchanged(path, contents)
  own.digests = [digest]
}

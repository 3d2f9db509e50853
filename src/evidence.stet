// Tells from the files whether a swap's exchange happened. It changes nothing.
//
// The spare is the new version before the exchange and the old one after it, so that settles the
// question until somebody writes to it. From then on, the owners in the rows decide.
import error
import ./journal { Finish, Handover, Journal, Swap }
import ./plan_files { Name, digest_of }
import ./spare
import ./workspace { Workspace, parse_companies, parse_deals }

pub type SpareState =
  | new_version
  | old_version
  | rewritten  // It has the old version's bytes but not its time, so it could have been either.
  | edited     // It has neither version's bytes.

pub fn spare_state(space: Workspace, swap: Swap) -> SpareState {
  digest = digest_of(space.read_saved(spare.path))
  if digest == swap.new_sha256 { return :new_version }
  if digest != swap.old_sha256 { return :edited }

  // An older journal has no time to compare.
  is_untouched = swap.old_modified is none or swap.old_modified == spare.stat(space).modified
  if is_untouched { :old_version } else { :rewritten }
}

// If in doubt, a move isn't finished, and its deals are still to be taken back.
pub fn was_exchanged(space: Workspace, journal: Journal, swap: Swap, state: SpareState) -> Bool {
  if state is :new_version | :old_version { return state is :old_version }

  // It's the spare that tells of deals, since somebody may have given away one in deals.csv.
  spare_csv = space.read_saved(spare.path)
  match swap.step {
    :family_finished(finish) => has_arrived(space, finish, space.read(:companies))
    :deals_moved(handovers) => not are_ahead(handovers, spare_csv)
    :deals_returned => are_ahead(journal.in_transit, spare_csv)
  }
}

// Returns whether the customer file is still just the version that the edited spare isn't, so that
// putting the spare in its place would lose nobody's edit.
pub fn is_file_unedited(space: Workspace, swap: Swap) -> Bool {
  other_sha256 = if seems_edited_from_new(space, swap) { swap.old_sha256 } else { swap.new_sha256 }
  digest_of(space.read_saved(swap.file.file_name)) == other_sha256
}

// Guesses whether the spare is the new version, with an edit that keeps its move. It's only a
// guess, since a tool such as sed saves a new file, and Linux uses a freed inode again. So it only
// chooses between putting the edit back and setting it aside, and `was_exchanged` never goes by it.
fn seems_edited_from_new(space: Workspace, swap: Swap) -> Bool {
  if spare.stat(space).inode != swap.new_inode { return false }
  :family_finished(finish) = swap.step else return true
  has_arrived(space, finish, space.read_saved(spare.path)) catch error.Error(_) { false }
}

// Returns whether this version of companies.csv has every company of the move with its rep. There's
// no telling if the plan has been removed or edited, and then it returns false.
fn has_arrived(space: Workspace, finish: Finish, bytes: [u8]) -> Bool {
  saved = plan_files.find(space.folder, Name.of(finish.plan) else return false) else return false
  if saved.digest != finish.plan_sha256 { return false }
  move =
    saved.plan.draft.moves.first_where(move => move.family.top == finish.family) else return false
  companies = parse_companies(bytes)
  move.family.companies.all(company => companies.get(company.id)?.owner == move.to)
}

// A version of deals.csv that can't be read shows nothing.
fn are_ahead(handovers: [Handover], bytes: [u8]) -> Bool {
  deals = parse_deals(bytes) catch _ { return false }
  handovers.all(handover => deals.owner_of(handover.deal) == handover.to)
}

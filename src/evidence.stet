// Judges by the owners whether a file was exchanged, once somebody has written to the spare. Its
// inode can't say, since a tool such as sed saves a new file, and Linux uses a freed inode again.
import ./journal { Finish, Handover, Journal, Step }
import ./plan_files { Name }
import ./workspace { Workspace, parse_companies, parse_deals }

// Returns whether this version of companies.csv has every company of the move with its rep. There's
// no telling if the plan has been removed or edited, and then it returns false.
pub fn has_arrived(space: Workspace, finish: Finish, bytes: [u8]) -> Bool {
  saved = plan_files.find(space.folder, Name.of(finish.plan) else return false) else return false
  if saved.digest != finish.plan_sha256 { return false }
  move =
    saved.plan.draft.moves.first_where(move => move.family.top == finish.family) else return false
  companies = parse_companies(bytes)
  move.family.companies.all(company => companies.get(company.id)?.owner == move.to)
}

// A version of deals.csv that can't be read shows nothing.
fn are_ahead(handovers: [Handover], bytes: [u8]) -> Bool {
  deals = parse_deals(bytes) catch _ { return false }
  handovers.all(handover => deals.owner_of(handover.deal) == handover.to)
}

// If in doubt, a move isn't finished, and its deals are still to be taken back. The spare is what
// tells of deals, since somebody may have given away one of those in deals.csv.
pub fn shows_made(space: Workspace, journal: Journal, step: Step, spare: [u8]) -> Bool {
  match step {
    :family_finished(finish) => has_arrived(space, finish, space.read(:companies))
    :deals_moved(handovers) => not are_ahead(handovers, spare)
    :deals_returned => are_ahead(journal.in_transit, spare)
  }
}

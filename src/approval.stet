// An approval is for one exact file, so a plan that's edited afterward is no longer approved.
import error
import io
import json { Json }
import ./plan_files { Name, SavedPlan }

pub type Approver = Text where not it.is_blank(), "can't be blank"

pub data Approval { plan_sha256: Text, by: Approver, at: Moment }
pub Approval is Json { is_saved = true }

// Only `load` makes one of these.
pub type ApprovedPlan { pub readonly saved: SavedPlan, pub readonly approval: Approval }
  claim @approval.plan_sha256 == @saved.digest

fn approval_path(name: Name) -> Text { "plans/{name}.approval.json" }

fn find(folder: io.Folder, name: Name) -> Approval? {
  bytes = folder.read(approval_path(name)) catch io.Error { reason: :missing, .. } { return none }
  json.decode_saved<Approval>(bytes) catch e {
    fail error.other("{approval_path(name)} is damaged: {e}")
  }
}

// Returns the approval that stands, which is the first one if this plan is approved twice.
pub fn approve(folder: io.Folder, saved: SavedPlan, by: Approver, now: Moment) -> Approval {
  earlier = find(folder, saved.name)
  approval = if earlier is some(first) and first.plan_sha256 == saved.digest {
    first
  } else {
    Approval { plan_sha256: saved.digest, by, at: now }
  }

  // It's saved even if it's there, since a run that was killed may not have made it durable.
  folder.save(approval_path(saved.name), json.pretty(json.encode(approval)) + "\n")
  approval
}

// Returns none if the plan hasn't been approved, and fails if it has been edited since.
pub fn approval_of(folder: io.Folder, saved: SavedPlan) -> Approval? {
  approval = try find(folder, saved.name)
  if approval.plan_sha256 != saved.digest {
    fail error.other("plan {saved.name} has been edited since it was approved")
  }

  approval
}

pub fn load(folder: io.Folder, name: Name) -> ApprovedPlan {
  saved = plan_files.load(folder, name)
  approval = approval_of(folder, saved) else fail error.other("plan {name} hasn't been approved")
  ApprovedPlan { saved, approval }
}

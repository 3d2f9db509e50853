// The plans that are saved in plans/.
import codec
import error
import io
import json
import sha256
import ./plan { Plan, moves_each_once }

pub type Name = Text where is_name(it), "can only have letters, digits, - and _"

fn is_name(text: Str) -> Bool {
  not text.is_empty() and text.bytes.all(c => c.is_letter() or c.is_digit() or c == '-' or c == '_')
}

// `digest` is the SHA-256 of the plan's file.
pub type SavedPlan { pub readonly name: Name, pub readonly digest: Text, pub readonly plan: Plan }
  claim moves_each_once(@plan.draft.moves)

fn plan_path(name: Name) -> Text { "plans/{name}.json" }

pub fn digest_of(bytes: [u8]) -> Text { codec.hex(sha256.sha256(bytes)) }

// Never replaces a plan, since somebody may be reviewing it.
pub fn save(folder: io.Folder, name: Name, plan: Plan) -> SavedPlan {
  proved require moves_each_once(plan.draft.moves)
  claim if succeeds { result.plan == plan }

  text = json.pretty(json.encode(plan)) + "\n"
  folder.make_folders("plans")
  folder.save_new(plan_path(name), text) catch io.Error { reason: :exists, .. } {
    fail error.other("there's already a plan called {name}")
  }

  SavedPlan { name, digest: digest_of(text), plan }
}

pub fn find(folder: io.Folder, name: Name) -> SavedPlan? {
  bytes = folder.read(plan_path(name)) catch io.Error { reason: :missing, .. } { return none }
  plan = json.decode_saved<Plan>(bytes) catch e {
    fail error.other("{plan_path(name)} is damaged: {e}")
  }

  // The journal knows a move by its family, so it would call both finished after making one.
  if Set.of(plan.draft.moves.map(move => move.family.top)).size != plan.draft.moves.size {
    fail error.other("{plan_path(name)} is damaged: it moves a family twice")
  }

  SavedPlan { name, digest: digest_of(bytes), plan }
}

pub fn load(folder: io.Folder, name: Name) -> SavedPlan {
  find(folder, name) else fail error.other("there's no plan called {name}")
}

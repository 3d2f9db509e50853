// What a plan's file holds.
import json { Json }
import ./customers { Family }

// A field of the top parent that its rule tested, and that has to go on passing the rule's `cell`.
// Older plans have no cells, and were approved for the exact value.
pub data Fact { column: Text, value: Text, cell: Text? = none }

// Gives a whole family to one rep. It assumes that `family` and `facts` still hold, that the
// rules still choose `to` or their team once `passed_over` is left out, and that `to` has room.
pub data Move {
  to: Text,
  family: Family,
  facts: List<Fact>,
  // The family's earlier choices, each a rep or a team, which had no room.
  passed_over: List<Text>,
  background: Background,
}

pub spec fn moves_each_once(moves: [Move]) -> Bool { moves.all_distinct(move => move.family.top) }

// This is for the reviewer, and may change without harm. `load` is how many companies the rep has
// just before the move. `team` is the one that the rule named, if it did.
pub data Background { name: Text?, rule_line: Int, load: Int, capacity: Int, team: Text? = none }

pub type Reason =
  | no_rule
  | no_room(reps: List<Text>)
  | unreadable(column: Text)
  | broken_tree
  | on_hold(why: Text)
  | redirected

// follow_up.stet says when a family is redirected. Saved plans have an older name for it.
Reason is Json { redirected as "owner_changed" }

pub data LeftOut { company: Text, reason: Reason }

// The moves are in an order in which each rep has room at every step.
pub data Draft { moves: List<Move> = [], left_out: List<LeftOut> = [] }

pub data Plan { drafted: Moment, follows: Text?, draft: Draft }
pub Plan is Json { is_saved = true }

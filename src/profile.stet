// The fields of one company, which are all that a rule can test.
import ./customers { Companies }

// To ask what the rules would say if somebody else had the company, give a `supposed_owner`.
pub data Profile { companies: read Companies, id: Str, supposed_owner: Str? = none }

pub spec fn Profile.value(self, column: Text) -> Text? {
  if column == "owner" and @supposed_owner is some(rep) { return rep }
  @companies.value(@id, column)
}

// Returns none if the company or the column is gone.
pub fn Profile.field(self, column: Str) -> Str? {
  claim result == @value(column)
  claim if column == "id" and result is some(value) { value == @id }

  if column == "owner" and @supposed_owner is some(rep) { return rep }
  @companies.field(@id, column)
}

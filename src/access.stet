// Who may do what. Anyone who signs up is a family, and a higher role includes the lower ones.
import error
import server/http
import server/private_rows { Reader }
import server/saved_state { Tx }
import server/verbs
import ./state { State }
import ./student { Student }

pub const family_role = 0
pub const office_role = 1
pub const principal_role = 2

pub type Office = http.Staff<Text>
pub type Principal = verbs.HasRole<Text, principal_role>

// The only way to look at a saved student. Staff have no more right to one than anyone else.
pub check Family { reader: Reader }

pub fn family_asking(caller: http.SignedIn<Text>) -> Family {
  claim result.reader.owner == caller.id

  Family { reader: private_rows.read_as(caller.id) }
}

pub fn family_changing(tx: Tx) -> Family {
  claim result.reader.owner == tx.user_id

  Family { reader: private_rows.read_as(tx.user_id) }
}

pub fn Family.key(self, student_id: Str) -> (Text, Text) { (@reader.owner, student_id) }

// Another family's student gets 404, as if they didn't exist.
pub fn Family.student(self, state: State, id: Str) -> Student {
  claim if succeeds {
    state.students.row(@key(id)) is some(row) and row.owner == @reader.owner
  }

  stored = error.found(state.students.get(@key(id)))
  error.found(stored.read(@reader))
}

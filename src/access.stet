// Who may do what. Anyone who signs up is a family, and a higher role includes the lower ones.
import server/http
import server/verbs

pub const family_role = 0
pub const office_role = 1
pub const principal_role = 2

pub type Office = http.Staff<Text>
pub type Principal = verbs.HasRole<Text, principal_role>

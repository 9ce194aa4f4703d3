// Who may do what. Handlers and the store's rules ask here, and don't test a role themselves.
import error
import json { Json }
import server/http
import server/saved_state { Tx }
import server/verbs

pub const member_rank = 1
pub const steward_rank = 2

// Each role includes the ones before it. `rank` is what server/members stores.
pub table Role | rank: Int {
  applicant    | 0
  member       | member_rank
  steward      | steward_rank
}

pub Role is Json

pub fn role_with_rank(rank: Int) -> Role {
  Role.all.first_where(role => role.rank == rank) else panic("only a Role's rank is ever stored")
}

// A caller whom a steward has admitted. Members can read everything.
pub type Member = verbs.HasRole<Text, member_rank>

// A caller who admits members and looks after the table of terms.
pub type Steward = http.Staff<Text>

pub fn is_member(tx: Tx) -> Bool { tx.role >= member_rank }
pub fn is_steward(tx: Tx) -> Bool { tx.role >= steward_rank }

// The routes and the rules both ask these questions, so neither would notice a wrong answer.
pub proof fn each_role_has_its_own_rights(tx: Tx, role: Role, owner: Str) {
  require tx.role == role.rank
  claim is_member(tx) == (role is not :applicant) and is_steward(tx) == (role is :steward)
  claim may_change(tx, owner) == (role is :steward or (role is :member and tx.user_id == owner))
  claim may_set_role(tx, owner) == (role is :steward and tx.user_id != owner)
}

// A route's caller has the role already, but the proof of a rule only sees what the change tests.
pub fn check_is_member(tx: Tx) {
  if not is_member(tx) { fail error.forbidden() }
}

pub fn check_is_steward(tx: Tx) {
  if not is_steward(tx) { fail error.forbidden() }
}

// Whether this change may edit something that belongs to `owner`.
pub fn may_change(tx: Tx, owner: Str) -> Bool {
  is_steward(tx) or (is_member(tx) and tx.user_id == owner)
}

pub fn check_may_change(tx: Tx, owner: Str) {
  if not may_change(tx, owner) {
    fail error.forbidden("only whoever added this, or a steward, can change it", code: "not_yours")
  }
}

// The store refuses a change whose caller has lost their role since the request began. So whoever
// sets a role is still a steward afterward, even if two of them try to dismiss each other.
pub fn may_set_role(tx: Tx, id: Str) -> Bool { is_steward(tx) and tx.user_id != id }

pub fn check_may_set_role(tx: Tx, id: Str) {
  if not may_set_role(tx, id) {
    fail error.forbidden("only another steward can set that role", code: "outranked")
  }
}

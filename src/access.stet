// Who may do what. Handlers and the store's rules ask here, and don't test a role themselves.
import server/http
import server/saved_state { Tx }

pub const steward_rank = 2

// A caller who looks after the collective's table of terms.
pub type Steward = http.Staff<Text>

pub fn is_steward(tx: Tx) -> Bool { tx.role >= steward_rank }

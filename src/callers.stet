// The kinds of caller that a handler can ask for, with every test of a role. Only this module can
// make one, and access.stet gives each the rows that it may reach.
import error
import server/db { Tx }
import server/http { SignedIn, Staff }
import server/verbs
import ./sign_in { Identity, Role }

pub check Manager { pub account_id: Int }

pub Manager is verbs.Caller<Identity> {
  checks = ["manager"]
  fn admit(take by: Staff<Identity>, _given: (), edit tx: Tx) -> Manager {
    Manager { account_id: sign_in.check_again(by.id, edit tx).id }
  }
}

// A scientist or a manager.
pub type Analyst = verbs.HasRole<Identity, 1>

expect Int(Role.scientist) == 1

// The right to write one vessel's records. As a route's caller, it's that vessel's skipper.
pub check ForVessel { pub vessel_id: Int }

pub ForVessel is verbs.Caller<Identity> {
  checks = ["skipper"]
  fn admit(take by: SignedIn<Identity>, _given: (), edit tx: Tx) -> ForVessel {
    ForVessel { vessel_id: vessel_of(by, edit tx) }
  }
}

pub fn act_for(_: Manager, vessel_id: Int) -> ForVessel { ForVessel { vessel_id } }

// Someone who may read vessels' records. A manager reads them all, and a skipper only their own.
pub check Viewer { pub readonly only_vessel: Int? }

pub Viewer is verbs.Caller<Identity> {
  checks = ["skipper or manager"]
  fn admit(take by: SignedIn<Identity>, _given: (), edit tx: Tx) -> Viewer {
    if by.role == Int(Role.manager) { return Viewer { only_vessel: none } }
    Viewer { only_vessel: vessel_of(by, edit tx) }
  }
}

pub fn as_viewer(_: Manager) -> Viewer { Viewer { only_vessel: none } }

// Fails with 403 unless the caller is a skipper.
fn vessel_of(caller: SignedIn<Identity>, edit tx: Tx) -> Int {
  sign_in.check_again(caller.id, edit tx).vessel_id else fail error.forbidden()
}

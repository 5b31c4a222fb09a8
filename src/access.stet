// Who is calling, and which rows they may reach. A statement takes each table from one of these
// functions, and the library adds the owner's condition, so a handler can't forget it.

import error
import json { Json }
import keys
import sql { Row }
import server/auth
import server/http { SignedIn, Staff }
import server/row_ids
import server/tables
import server/verbs

// ## Callers

// The library knows a role by its position, and takes the last for its `Staff`.
pub type Role = probe | operator | admin
pub Role is Json
pub Role is Row

// The first migration adds this account. Its token is the setting ADMIN_TOKEN.
pub const first_admin_id = 1

data TokenOwner is Row { id: Int, role: Role }

// Every token but the first admin's is stored, as its hash.
pub fn sign_in(request: http.SignInRequest, admin_token: keys.Key) -> auth.SignIn<Text> {
  proof = auth.verify_key("ADMIN_TOKEN", request.bearer(), admin_token) catch e {
    return auth.key_unavailable(e)
  }

  if proof is not none {
    return auth.by_proof_lookup(proof, _ => :found("{first_admin_id}", Int(Role.admin)))
  }

  auth.by_hash(request.bearer(), hash => {
    owner = Accounts.whole().find_by_token<TokenOwner>("token_hash", hash) else return :unknown
    :found("{owner.id}", Int(owner.role))
  })
}

// Roles aren't ranks: an operator can't post an observation, and nor can the admin.
pub check Probe { pub readonly account_id: Int }

pub Probe is verbs.Caller<Text> {
  checks = ["probe"]

  fn admit(take by: SignedIn<Text>, _given: (), edit _tx: verbs.NoDatabase) -> Probe {
    claim succeeds == (by.role == Int(Role.probe))

    if by.role != Int(Role.probe) { fail error.forbidden("only a probe may do that") }
    Probe { account_id: by.id.to_int() else panic("sign_in gives an account's number") }
  }
}

pub check Operator { caller: SignedIn<Text> }

pub Operator is verbs.Caller<Text> {
  checks = ["operator"]

  fn admit(take by: SignedIn<Text>, _given: (), edit _tx: verbs.NoDatabase) -> Operator {
    claim succeeds == (by.role == Int(Role.operator))

    if by.role != Int(Role.operator) { fail error.forbidden("only an operator may do that") }
    Operator { caller: by }
  }
}

// ## Tables

pub type Accounts {}

Accounts is tables.OfMember {
  name = "account"
  member_column = "id"
}

pub fn accounts(admin: Staff<Text>) -> sql.Writable<Accounts, sql.Everyone> {
  Accounts.whole().for_staff(admin)
}

// Any probe writes these, and every operator reads them.
pub type Observations {}
Observations is tables.Shared { name = "observation" }

pub Observations is row_ids.Table {
  Key = Int
  fn column() -> row_ids.Column { Observations.whole().ids_in("id") }
}

pub fn observations(_: Operator) -> sql.Rows<Observations> { Observations.rows().read_only() }

pub fn observations_to_add(_: Probe) -> sql.Writable<Observations, sql.Everyone> {
  Observations.rows()
}

pub fn observations_to_compare(_: Probe) -> sql.Rows<Observations> {
  Observations.rows().read_only()
}

pub type Delegations {}
Delegations is tables.Shared { name = "delegation" }

pub fn delegations(_: Operator) -> sql.Rows<Delegations> { Delegations.rows().read_only() }

pub fn delegations_to_update(_: Probe) -> sql.Writable<Delegations, sql.Everyone> {
  Delegations.rows()
}

pub type Changes {}
Changes is tables.Shared { name = "label_change" }

pub fn changes(_: Operator) -> sql.Rows<Changes> { Changes.rows().read_only() }

pub fn changes_to_update(_: Probe) -> sql.Writable<Changes, sql.Everyone> { Changes.rows() }

// Only the database's own trigger writes these.
pub type Moves {}
Moves is tables.Shared { name = "label_since_move" }

pub fn moves(_: Operator) -> sql.Rows<Moves> { Moves.rows().read_only() }

pub type SavedFilters {}

SavedFilters is tables.OfMember {
  name = "saved_filter"
  member_column = "operator_id"
}

pub SavedFilters is row_ids.Table {
  Key = Int
  fn column() -> row_ids.Column { SavedFilters.whole().ids_in("id") }
}

pub fn own_filters(operator: Operator) -> sql.Writable<SavedFilters> {
  SavedFilters.writable(operator.caller.owner())
}

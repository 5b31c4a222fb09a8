// Who is calling, and which rows they may reach. A statement takes each table from one of these
// functions, and the library adds the owner's condition, so a handler can't forget it.
//
// A write has to hold its caller's token until the commit. Each function whose name begins with
// `hold_token` does that, and no other does. One that ends with `_once_token_is_held` relies on an
// earlier call in the same transaction, which src/main.stet claims there always is.

import error
import json { Json }
import keys
import sql { Row }
import server/auth
import server/db { Tx }
import server/http { SignedIn, Staff }
import server/row_ids
import server/tables
import server/verbs

// ## Callers

// The library knows a role by its position, and takes the last for its `Staff`.
pub type Role = probe | operator | admin
pub Role is Json
pub Role is Row

// The first migration adds this account. Its token is the setting ADMIN_TOKEN.
pub const first_admin_id = 1

// Whoever sent a request, and the hash of the token that they sent. The first admin has none.
pub type Bearer { pub readonly account_id: Int, token_hash: [u8; 32]? }

data TokenOwner is Row { id: Int, role: Role }

// Every token but the first admin's is stored, as its hash.
pub fn sign_in(request: http.SignInRequest, admin_token: keys.Key) -> auth.SignIn<Bearer> {
  proof = auth.verify_key("ADMIN_TOKEN", request.bearer(), admin_token) catch e {
    return auth.key_unavailable(e)
  }

  if proof is not none {
    return auth.by_proof_lookup_with_id(
      proof,
      _ => :found(Bearer { account_id: first_admin_id, token_hash: none }, Int(Role.admin)),
      bearer => "{bearer.account_id}",
    )
  }

  auth.by_hash_with_id(request.bearer(), find_bearer, bearer => "{bearer.account_id}")
}

fn find_bearer(take hash: [u8; 32]) -> auth.LookupResult<Bearer> {
  owner = Accounts.whole().find_by_token<TokenOwner>("token_hash", hash) else return :unknown
  :found(Bearer { account_id: owner.id, token_hash: hash }, Int(owner.role))
}

// Roles aren't ranks: an operator can't post an observation, and nor can the admin.
pub check Probe { pub readonly account_id: Int, caller: SignedIn<Bearer> }

pub Probe is verbs.Caller<Bearer> {
  checks = ["probe"]

  fn admit(take by: SignedIn<Bearer>, _given: (), edit _tx: verbs.NoDatabase) -> Probe {
    claim succeeds == (by.role == Int(Role.probe))

    if by.role != Int(Role.probe) { fail error.forbidden("only a probe may do that") }
    Probe { account_id: by.id.account_id, caller: by }
  }
}

pub check Operator { caller: SignedIn<Bearer> }

pub Operator is verbs.Caller<Bearer> {
  checks = ["operator"]

  fn admit(take by: SignedIn<Bearer>, _given: (), edit _tx: verbs.NoDatabase) -> Operator {
    claim succeeds == (by.role == Int(Role.operator))

    if by.role != Int(Role.operator) { fail error.forbidden("only an operator may do that") }
    Operator { caller: by }
  }
}

// ## Holding a token
//
// Each account has an advisory lock. Its own writes share that, and a change to its token takes it
// alone. The lock on its row wouldn't be enough, since Postgres lets new sharers of that pass an
// update that's waiting, so a busy token could put off its own revocation. This one's queue is
// fair.

fn lock_shared(edit tx: Tx, account_id: Int) {
  tx.execute("select pg_advisory_xact_lock_shared({account_id})")
}

fn lock_alone(edit tx: Tx, account_id: Int) {
  tx.execute("select pg_advisory_xact_lock({account_id})")
}

// A token can be revoked after its request has signed in. So a write begins with this, which fails
// with 401 if the token has ended, and otherwise keeps it from ending before the commit.
//
// It would suit `admit`, but that's also run ahead of a large body, in a snapshot that can't lock.
fn hold_token(edit tx: Tx, by: SignedIn<Bearer>) {
  hash = by.id.token_hash else return
  lock_shared(edit tx, by.id.account_id)

  // The snapshot may be from before a revocation. Locking the row then makes the transaction run
  // again, where a plain read would pass.
  own = Accounts.writable(by.owner())
  if tx.one<Int>("select id from {own} where token_hash = {hash} for share") is none {
    fail error.new(401, "sign in to do this")
  }
}

// Holds the caller's token, and waits for the writes that hold the other account's. Later ones then
// wait for the commit. The lower account is locked first, or two admins who change each other's
// tokens would deadlock.
fn hold_token_and_lock_out(edit tx: Tx, by: SignedIn<Bearer>, other_id: Int) {
  if other_id <= by.id.account_id {
    lock_alone(edit tx, other_id)
    hold_token(edit tx, by)
  } else {
    hold_token(edit tx, by)
    lock_alone(edit tx, other_id)
  }
}

// ## Tables

pub type Accounts {}

Accounts is tables.OfMember {
  name = "account"
  member_column = "id"
}

pub fn accounts(admin: Staff<Bearer>) -> sql.Rows<Accounts> {
  Accounts.whole().for_staff(admin).read_only()
}

pub fn hold_token_to_change_accounts(
  admin: Staff<Bearer>,
  edit tx: Tx,
) -> sql.Writable<Accounts, sql.Everyone> {
  hold_token(edit tx, http.caller_of_staff(admin))
  Accounts.whole().for_staff(admin)
}

// The same, for replacing or revoking the token of account `id`, once no write holds that.
pub fn hold_token_to_end_token(
  admin: Staff<Bearer>,
  edit tx: Tx,
  id: Int,
) -> sql.Writable<Accounts, sql.Everyone> {
  hold_token_and_lock_out(edit tx, http.caller_of_staff(admin), id)
  Accounts.whole().for_staff(admin)
}

// Any probe writes these, and every operator reads them.
pub type Observations {}
Observations is tables.Shared { name = "observation" }

pub Observations is row_ids.Table {
  Key = Int
  fn column() -> row_ids.Column { Observations.whole().ids_in("id") }
}

pub fn observations(_: Operator) -> sql.Rows<Observations> { Observations.rows().read_only() }

pub fn hold_token_to_add_observations(
  probe: Probe,
  edit tx: Tx,
) -> sql.Writable<Observations, sql.Everyone> {
  hold_token(edit tx, probe.caller)
  Observations.rows()
}

pub fn observations_to_compare(_: Probe) -> sql.Rows<Observations> {
  Observations.rows().read_only()
}

pub type Delegations {}
Delegations is tables.Shared { name = "delegation" }

pub fn delegations(_: Operator) -> sql.Rows<Delegations> { Delegations.rows().read_only() }

pub fn delegations_once_token_is_held(_: Probe) -> sql.Writable<Delegations, sql.Everyone> {
  Delegations.rows()
}

pub type Changes {}
Changes is tables.Shared { name = "label_change" }

pub fn changes(_: Operator) -> sql.Rows<Changes> { Changes.rows().read_only() }

pub fn changes_once_token_is_held(_: Probe) -> sql.Writable<Changes, sql.Everyone> {
  Changes.rows()
}

// Only the database's own trigger writes these.
pub type Moves {}
Moves is tables.Shared { name = "label_since_move" }

pub fn moves(_: Operator) -> sql.Rows<Moves> { Moves.rows().read_only() }

pub type SavedFilters {}

SavedFilters is tables.OfMember {
  name = "saved_filter"
  member_column = "operator_id"
}

pub SavedFilters is row_ids.Table {
  Key = Int
  fn column() -> row_ids.Column { SavedFilters.whole().ids_in("id") }
}

pub fn own_filters(operator: Operator) -> sql.Rows<SavedFilters> {
  SavedFilters.readable(operator.caller.owner())
}

pub fn hold_token_to_change_own_filters(
  operator: Operator,
  edit tx: Tx,
) -> sql.Writable<SavedFilters> {
  hold_token(edit tx, operator.caller)
  SavedFilters.writable(operator.caller.owner())
}

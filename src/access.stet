// Who is calling, and which rows they may reach. A statement takes each table from one of these
// functions, and the library adds the center's condition, so a handler can't forget it.
import error
import json { Json }
import keys
import sql { Row }
import server/auth
import server/db { Tx }
import server/http { SignedIn, Staff }
import server/owned
import server/row_ids
import server/tables { Admits }
import server/verbs

// ## Callers

// Whoever runs the service. The library calls them staff.
pub type Operator = Staff<Text>
pub const operator_role = 1
const operator_id: Str = "0"  // No account has this id.

// An account's role at its center isn't given to the library, since `admit` reads it.
const account_role = 0

data TokenOwner is Row { id: Int }

// The operator's token is a setting. Every other is stored, as its hash.
pub fn sign_in(request: http.SignInRequest, admin_token: keys.Key) -> auth.SignIn<Text> {
  proof = auth.verify_key("ADMIN_TOKEN", request.bearer(), admin_token) catch e {
    return auth.key_unavailable(e)
  }

  if proof is not none {
    return auth.by_proof_lookup(proof, _ => :found(copy operator_id, operator_role))
  }

  auth.by_hash(request.bearer(), hash => {
    owner = Accounts.whole().find_by_token<TokenOwner>("token_hash", hash) else return :unknown
    :found("{owner.id}", account_role)
  })
}

pub type Role = parent | director
pub Role is Json
pub Role is Row

pub data InCenter { center: Int }
data Membership is Row { id: Int, role: Role }

// A parent or a director of the center in the path. Anyone else gets 404.
pub check Member { center: owned.TenantOf<CenterTenant>, account: Membership }

pub Member is verbs.Caller<Text> {
  checks = ["member"]
  fn admit(take by: SignedIn<Text>, given: InCenter, edit tx: Tx) -> Member {
    (center, account) = Accounts.admit_in(edit tx, by.owner(), "{given.center}")
    Member { center, account }
  }
}

pub fn Member.id(self) -> Int { @account.id }
pub fn Member.is_parent(self) -> Bool { @account.role is :parent }

// A director of the center in the path. Its parents get 403.
pub check Director { center: owned.TenantOf<CenterTenant> }

pub Director is verbs.Caller<Text> {
  checks = ["member", "director"]
  fn admit(take by: SignedIn<Text>, given: InCenter, edit tx: Tx) -> Director {
    (center, account) = Accounts.admit_in(edit tx, by.owner(), "{given.center}")
    if account.role is not :director { fail error.forbidden("Only a director may do that.") }
    Director { center }
  }
}

pub fn Director.center_id(self) -> Str { @center.id }

// The right to write the tables that say who's in a room today: the center's settings, its rooms
// and its children. Handlers get one from `edits.apply`, which checks what they've written.
pub type Editor { director: read Director }

pub fn Director.editor(self) -> Editor { Editor { director: self } }

// ## Tables

pub type CenterTenant {}
pub CenterTenant is auth.TenantKind { name = "center" }

pub type Centers {}

Centers is tables.OfTenant {
  Tenant = CenterTenant
  name = "center"
  tenant_column = "id"
}

pub Centers is row_ids.Table {
  Key = Int
  fn column() -> row_ids.Column { Centers.whole().ids_in("id") }
}

pub fn all_centers(operator: Operator) -> sql.Writable<Centers, sql.Everyone> {
  Centers.whole().for_staff(operator)
}

pub fn Member.own_center(self) -> sql.Rows<Centers> { Centers.readable(@center) }
pub fn Director.own_center(self) -> sql.Rows<Centers> { Centers.readable(@center) }
pub fn Editor.own_center(self) -> sql.Writable<Centers> { Centers.writable(@director.center) }

pub type Accounts {}

Accounts is tables.OfTenant {
  Tenant = CenterTenant
  name = "account"
  tenant_column = "center_id"
}

Accounts is Admits {
  Row = Membership
  member_column = "id"
}

pub fn all_accounts(operator: Operator) -> sql.Writable<Accounts, sql.Everyone> {
  Accounts.whole().for_staff(operator)
}

pub fn Director.accounts(self) -> sql.Writable<Accounts> { Accounts.writable(@center) }

pub type Rooms {}

Rooms is tables.OfTenant {
  Tenant = CenterTenant
  name = "room"
  tenant_column = "center_id"
}

pub Rooms is row_ids.Table {
  Key = Int
  fn column() -> row_ids.Column { Rooms.whole().ids_in("id") }
}

pub fn Director.rooms(self) -> sql.Rows<Rooms> { Rooms.readable(@center) }
pub fn Editor.rooms(self) -> sql.Writable<Rooms> { Rooms.writable(@director.center) }

pub type Children {}

Children is tables.OfTenant {
  Tenant = CenterTenant
  name = "child"
  tenant_column = "center_id"
}

pub Children is row_ids.Table {
  Key = Int
  fn column() -> row_ids.Column { Children.whole().ids_in("id") }
}

pub fn Director.children(self) -> sql.Rows<Children> { Children.readable(@center) }
pub fn Editor.children(self) -> sql.Writable<Children> { Children.writable(@director.center) }

pub type Requests {}

Requests is tables.OfTenant {
  Tenant = CenterTenant
  name = "request"
  tenant_column = "center_id"
  fixed = ["family_id"]
}

pub Requests is row_ids.Table {
  Key = Int
  fn column() -> row_ids.Column { Requests.whole().ids_in("id") }
}

// A director sees every family's requests, and a parent only their own.
pub fn Member.requests(self) -> sql.Writable<Requests> {
  all = Requests.writable(@center)
  match @account.role {
    :director => all
    :parent => all.restrict_to("family_id = {@account.id}")
  }
}

pub fn Director.requests(self) -> sql.Writable<Requests> { Requests.writable(@center) }

// The plan behind a center's latest offer.
pub type PlannedSteps {}

PlannedSteps is tables.OfTenant {
  Tenant = CenterTenant
  name = "planned_step"
  tenant_column = "center_id"
}

pub fn Director.planned_steps(self) -> sql.Writable<PlannedSteps> { PlannedSteps.writable(@center) }

// Who is calling, and which rows they may reach. A statement takes each table from one of these
// functions, and the library adds the center's condition, so a handler can't forget it.
import keys
import sql
import server/auth
import server/http { Staff }
import server/row_ids
import server/tables

// ## Callers

// Whoever runs the service. The library calls them staff.
pub type Operator = Staff<Text>
pub const operator_role = 1

pub fn sign_in(request: http.SignInRequest, admin_token: keys.Key) -> auth.SignIn<Text> {
  proof = auth.verify_key("ADMIN_TOKEN", request.bearer(), admin_token) catch e {
    return auth.key_unavailable(e)
  }

  auth.by_proof_lookup(proof, _ => :found("operator", operator_role))
}

// ## Tables

pub type CenterTenant {}
pub CenterTenant is auth.TenantKind { name = "center" }

pub type Centers {}

Centers is tables.OfTenant {
  Tenant = CenterTenant
  name = "center"
  tenant_column = "id"
}

pub Centers is row_ids.Table {
  Key = Int
  fn column() -> row_ids.Column { Centers.whole().ids_in("id") }
}

pub fn all_centers(operator: Operator) -> sql.Writable<Centers, sql.Everyone> {
  Centers.whole().for_staff(operator)
}

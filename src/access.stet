// Which rows each caller may reach. A statement can't name a table, so it has to take its rows from
// one of these functions.
import keys
import sql
import server/auth
import server/http
import server/row_ids { Id }
import server/tables
import ./callers { Admin, Identity }

// ## Signing in

pub fn sign_in(request: http.SignInRequest, admin_token: keys.Key) -> auth.SignIn<Identity> {
  proof = auth.verify_key("ADMIN_TOKEN", request.bearer(), admin_token) catch e {
    return auth.key_unavailable(e)
  }

  auth.by_proof_lookup_with_id(proof, _ => :found(Identity.admin, 0), Identity.account_name)
}

// ## Feeders

pub type Feeders {}
pub type FeederId = Id<Feeders>
Feeders is tables.Shared { name = "feeder" }

pub Feeders is row_ids.Table {
  Key = Int
  fn column() -> row_ids.Column { Feeders.whole().ids_in("id") }
}

pub fn feeders_to_edit(_: Admin) -> sql.Writable<Feeders, sql.Everyone> { Feeders.rows() }

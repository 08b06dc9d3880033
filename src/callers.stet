// Who is calling. A handler's first parameter is one of these checks, which only this module can
// make, so a function that takes one can't be reached by any other role.
import server/http
import server/verbs { Caller, NoDatabase }

pub type Identity = admin

pub fn Identity.account_name(self) -> Text { "admin" }

pub type Router = http.Router<Identity>
type SignedIn = http.SignedIn<Identity>

// The administrator enters feeders and people, and has no part in handling outages.
pub check Admin {}

pub Admin is Caller<Identity> {
  checks = ["admin"]

  fn admit(take by: SignedIn, _given: (), edit _tx: NoDatabase) -> Admin {
    match by.id {
      :admin => Admin {}
    }
  }
}

// Who is calling. A handler's first parameter is one of these checks, which only this module can
// make, so a function that takes one can't be reached by any other role.
import error
import sql { Row }
import server/http
import server/verbs { Caller, NoDatabase }
import ./access { CrewId, CustomerId, DispatcherId }

// An account's role never changes, so the one that was read at sign-in can be relied on.
pub type Role = customer | crew | dispatcher
pub Role is Row

pub data Account is Row { id: Int, role: Role }
pub type Identity = admin | account(Account)

pub fn Identity.name(self) -> Text {
  match self {
    :admin => "admin"
    :account(account) => "{account.id}"
  }
}

// Returns the account's id, if it has this role.
fn Identity.id_as(self, role: Role) -> Int? {
  if self is :account(account) and account.role == role { account.id } else { none }
}

// The claims below use these two, and not `id_as`, so that a slip there can't change them too.
spec fn Identity.has_role(self, role: Role) -> Bool {
  self is :account(account) and account.role == role
}

spec fn Identity.account_id(self) -> Int {
  if self is :account(account) { account.id } else { 0 }
}

pub type Router = http.Router<Identity>
type SignedIn = http.SignedIn<Identity>

// The administrator enters feeders and people, and has no part in handling outages.
pub check Admin {}

pub Admin is Caller<Identity> {
  checks = ["admin"]

  fn admit(take by: SignedIn, _given: (), edit _tx: NoDatabase) -> Admin {
    claim succeeds == (by.id is :admin)

    if by.id is not :admin { fail error.forbidden("Only the administrator may do this.") }
    Admin {}
  }
}

// The administrator or a dispatcher, who both look up feeders and people.
pub check Office {}

pub Office is Caller<Identity> {
  checks = ["office"]

  fn admit(take by: SignedIn, _given: (), edit _tx: NoDatabase) -> Office {
    claim succeeds == (by.id is :admin or by.id.has_role(:dispatcher))

    if by.id is not :admin and by.id.id_as(:dispatcher) is none {
      fail error.forbidden("Only the administrator or a dispatcher may do this.")
    }

    Office {}
  }
}

pub check Customer { pub id: CustomerId }

pub Customer is Caller<Identity> {
  checks = ["customer"]

  fn admit(take by: SignedIn, _given: (), edit _tx: NoDatabase) -> Customer {
    claim succeeds == by.id.has_role(:customer)
    claim if succeeds { result.id == CustomerId(by.id.account_id()) }

    id = by.id.id_as(:customer) else fail error.forbidden("Only a customer may do this.")
    Customer { id: CustomerId(id) }
  }
}

pub check Dispatcher { pub id: DispatcherId }

pub Dispatcher is Caller<Identity> {
  checks = ["dispatcher"]

  fn admit(take by: SignedIn, _given: (), edit _tx: NoDatabase) -> Dispatcher {
    claim succeeds == by.id.has_role(:dispatcher)
    claim if succeeds { result.id == DispatcherId(by.id.account_id()) }

    id = by.id.id_as(:dispatcher) else fail error.forbidden("Only a dispatcher may do this.")
    Dispatcher { id: DispatcherId(id) }
  }
}

pub check Crew { pub id: CrewId }

pub Crew is Caller<Identity> {
  checks = ["crew"]

  fn admit(take by: SignedIn, _given: (), edit _tx: NoDatabase) -> Crew {
    claim succeeds == by.id.has_role(:crew)
    claim if succeeds { result.id == CrewId(by.id.account_id()) }

    id = by.id.id_as(:crew) else fail error.forbidden("Only a crew may do this.")
    Crew { id: CrewId(id) }
  }
}

// A dispatcher or a crew. Both look at incidents and clear hazards, each in their own way.
pub type Staff = dispatcher(Dispatcher) | crew(Crew)
pub check Responder { pub who: Staff }

pub Responder is Caller<Identity> {
  checks = ["responder"]

  fn admit(take by: SignedIn, _given: (), edit _tx: NoDatabase) -> Responder {
    claim succeeds == (by.id.has_role(:dispatcher) or by.id.has_role(:crew))
    claim if succeeds {
      (result.who is :dispatcher(_)) == by.id.has_role(:dispatcher)
    }

    claim if succeeds { result.account_id() == by.id.account_id() }
    claim if succeeds and result.who is :crew(crew) { crew.id == CrewId(by.id.account_id()) }

    if by.id.id_as(:dispatcher) is some(id) {
      return Dispatcher { id: DispatcherId(id) }.as_responder()
    }

    id = by.id.id_as(:crew) else fail error.forbidden("Only a dispatcher or a crew may do this.")
    Crew { id: CrewId(id) }.as_responder()
  }
}

pub fn Dispatcher.as_responder(self) -> Responder { Responder { who: :dispatcher(self) } }
pub fn Crew.as_responder(self) -> Responder { Responder { who: :crew(self) } }

pub fn Responder.account_id(self) -> Int {
  match @who {
    :dispatcher(dispatcher) => dispatcher.id.value
    :crew(crew) => crew.id.value
  }
}

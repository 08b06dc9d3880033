// The utility's feeders and people, which the administrator enters.
import error
import json { Json }
import sql { Row }
import server/auth
import server/db { Page, Tx }
import server/http { Created }
import server/row
import server/verbs { Verbs }
import ./access { CrewId, CustomerId, DispatcherId, FeederId }
import ./callers { Admin, Office, Role, Router }
import ./inputs { Paging }

pub fn add_routes(edit router: Router) {
  router.change("POST /feeders", create_feeder)
  router.change("POST /customers", create_customer)
  router.change("POST /crews", create_crew)
  router.change("POST /dispatchers", create_dispatcher)
  router.read("GET /feeders", list_feeders)
  router.read("GET /customers", list_customers)
  router.read("GET /crews", list_crews)
  router.read("GET /dispatchers", list_dispatchers)

  // A token is never stored, so a retry can't be sent the same one. It gets a new one.
  router.change("POST /accounts/:id/token", replace_token, key: :ignored)
}

type Label = Text where not it.is_blank() and it.char_count() <= 200, "must be 1 to 200 characters"
data Named is Json { name: Label }

// ## Feeders

data Feeder is Json, Row { id: FeederId, name: Text }

fn create_feeder(admin: Admin, edit tx: Tx, new: Named) -> Created<Feeder> {
  added = tx.execute_one<Feeder>("""
    insert into {access.feeders_to_edit(admin)} (name) values ({new.name})
    on conflict (name) do nothing returning *
    """)
  Created(added else fail error.conflict("Another feeder has that name.", code: "name_taken"))
}

fn list_feeders(office: Office, paging: Paging) -> Page<Feeder> {
  db.page<Feeder>(access.feeders(office), "id", paging.page())
}

// ## People

data NewCustomer is Json { name: Label, address: Label, feeder_id: FeederId }
data Customer is Json, Row { id: CustomerId, name: Text, address: Text, feeder_id: FeederId }
data Crew is Json, Row { id: CrewId, name: Text }
data Dispatcher is Json, Row { id: DispatcherId, name: Text }

fn create_account(admin: Admin, edit tx: Tx, role: Role) -> Int {
  row.required(
    tx.execute_one<Int>(
      "insert into {access.accounts_to_edit(admin)} (role) values ({role}) returning id"
    )
  )
}

fn create_customer(admin: Admin, edit tx: Tx, new: NewCustomer) -> Created<Customer> {
  feeder = tx.find<Feeder>(access.feeders_to_edit(admin), new.feeder_id)
    else fail error.not_found("There's no such feeder.")
  id = create_account(admin, edit tx, :customer)
  Created(row.required(tx.execute_one<Customer>("""
    insert into {access.customers_to_edit(admin)} (id, name, address, feeder_id)
    values ({id}, {new.name}, {new.address}, {feeder.id}) returning *
    """)))
}

fn create_crew(admin: Admin, edit tx: Tx, new: Named) -> Created<Crew> {
  id = create_account(admin, edit tx, :crew)
  Created(
    row.required(
      tx.execute_one<Crew>(
        "insert into {access.crews_to_edit(admin)} (id, name) values ({id}, {new.name}) returning *"
      )
    )
  )
}

fn create_dispatcher(admin: Admin, edit tx: Tx, new: Named) -> Created<Dispatcher> {
  id = create_account(admin, edit tx, :dispatcher)
  Created(row.required(tx.execute_one<Dispatcher>("""
    insert into {access.dispatchers_to_edit(admin)} (id, name) values ({id}, {new.name})
    returning *
    """)))
}

fn list_customers(office: Office, paging: Paging) -> Page<Customer> {
  db.page<Customer>(access.customers(office), "id", paging.page())
}

fn list_crews(office: Office, paging: Paging) -> Page<Crew> {
  db.page<Crew>(access.crews(office), "id", paging.page())
}

fn list_dispatchers(office: Office, paging: Paging) -> Page<Dispatcher> {
  db.page<Dispatcher>(access.dispatchers(office), "id", paging.page())
}

// The account's last token stops working.
fn replace_token(admin: Admin, edit tx: Tx, id: Int) -> http.Response {
  token = auth.new_token()
  tx.must_change(
    "update {access.accounts_to_edit(admin)} set token_hash = {token.hash} where id = {id}"
  )
  http.json_with_token(201, "token", token)
}

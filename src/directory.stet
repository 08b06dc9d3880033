// The utility's feeders and people, which the administrator enters.
import error
import json { Json }
import sql { Row }
import server/db { Tx }
import server/http { Created }
import server/verbs { Verbs }
import ./access { FeederId }
import ./callers { Admin, Router }

pub fn add_routes(edit router: Router) { router.change("POST /feeders", create_feeder) }

type Name = Text where not it.is_blank() and it.char_count() <= 200, "must be 1 to 200 characters"
data Named is Json { name: Name }

data Feeder is Json, Row { id: FeederId, name: Text }

fn create_feeder(admin: Admin, edit tx: Tx, new: Named) -> Created<Feeder> {
  added = tx.execute_one<Feeder>("""
    insert into {access.feeders_to_edit(admin)} (name) values ({new.name})
    on conflict (name) do nothing returning *
    """)
  Created(added else fail error.conflict("Another feeder has that name.", code: "name_taken"))
}

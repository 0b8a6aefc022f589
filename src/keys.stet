// The routes by which operators manage scrapers' and dashboards' keys.
import error
import json { Json }
import server/account
import server/api_keys { Key }
import server/http { Request, Response, Staff }
import server/members
import server/verbs { Verbs }
import ./access { Operator, Purpose }
import ./state { database }

// For each purpose. It allows a key for each node of a large cluster.
const max_keys = 10_000

pub fn add_routes(edit router: http.Router<Text>) {
  router.with(members.slow, group => group.write("POST /keys", create))
  router.read("GET /keys", list)
  router.write("DELETE /keys/:id", revoke)
}

data NewKey is Json { purpose: Purpose, label: Text, password: account.Password? }

// Ten minutes after logging in, this needs the password, so that a stolen session can't make a key.
fn create(operator: Operator, request: Request, new: NewKey) -> Response {
  api_keys.create(
    request,
    operator.caller,
    new.password,
    new.label,
    database,
    password_grace: 10m,
    (_, _, key) => http.json_of(201, key),
    rights: :team(new.purpose.name),
    max_keys: max_keys,
  )
}

data Keys is Json { scraper: List<Key>, dashboard: List<Key> }

fn list(_: Operator) -> Keys {
  all = database.members()
  Keys { scraper: keys_for(all, :scraper), dashboard: keys_for(all, :dashboard) }
}

fn revoke(operator: Operator, request: Request, id: Str) -> Response {
  database.write(request, operator.caller, (_, tx) => {
    owner =
      Purpose.all.first_where(purpose => keys_for(tx.members, purpose).any(key => key.id == id))
    api_keys.revoke(edit tx, :team(error.found(owner).name), id)
    http.empty(204)
  })
}

fn keys_for(all: members.Members, purpose: Purpose) -> List<Key> {
  api_keys.list(all, :team(purpose.name))
}

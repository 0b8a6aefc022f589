// Who may do what. An operator has a session, and scrapers and dashboards have keys.
import error
import json { Json }
import server/api_keys
import server/http { SignedIn }
import server/verbs { NoDatabase }
import ./state { database }

// A key belongs to the team that's named after its purpose, so it outlasts a change to the account
// of the operator who made it.
pub type Purpose = scraper | dashboard
pub Purpose is Json

pub const operator_role = 1
pub type Operator = verbs.HasRole<Text, operator_role>

// A route takes keys only if it's added under one of these.
pub const for_scrapers = http.Options { caller_kinds: ["team_key"] }
pub const for_readers = http.Options { caller_kinds: ["_", "team_key"] }

pub check Scraper { pub readonly caller: SignedIn<Text> }

pub Scraper is verbs.Caller<Text> {
  checks = ["scraper key"]

  fn admit(take by: SignedIn<Text>, _given: (), edit _tx: NoDatabase) -> Scraper {
    if not has_key_for(by, :scraper) { fail error.forbidden("this needs a scraper's key") }
    Scraper { caller: by }
  }
}

// An operator, or a dashboard. Each operator and each key has its own `id`.
pub check Reader { pub readonly id: Text }

pub Reader is verbs.Caller<Text> {
  checks = ["operator or dashboard key"]

  fn admit(take by: SignedIn<Text>, _given: (), edit _tx: NoDatabase) -> Reader {
    if by.role < operator_role and not has_key_for(by, :dashboard) {
      fail error.forbidden("this needs a dashboard's key")
    }

    Reader { id: by.id }
  }
}

fn has_key_for(caller: SignedIn<Text>, purpose: Purpose) -> Bool {
  api_keys.team_of(database.members(), caller) is some(team) and team == purpose.name
}

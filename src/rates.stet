// The terms of pay. Each set is in force from the start of its month until the next set's.
import json { Json }
import sql { Row }
import server/db { Page, Tx }
import server/http { SignedIn }
import server/owned
import server/verbs { Verbs }
import ./access { Coordinator }
import ./minutes { Month }
import ./pay { Terms }

pub fn add_routes(edit router: http.Router<Text>) {
  router.read("GET /terms", list_terms)
  router.change("PUT /terms/:month", set_terms)
}

pub data TermsFrom is Json, Row { month: Month, terms: Terms }

fn list_terms(_: SignedIn<Text>, paging: owned.Wanted<200>) -> Page<TermsFrom> {
  db.page<TermsFrom>(access.terms(), "month", paging.page())
}

fn set_terms(coordinator: Coordinator, edit tx: Tx, month: Month, terms: Terms) {
  rows = access.terms_to_edit(coordinator)
  tx.execute("delete from {rows} where month = {month}")
  tx.insert(rows, TermsFrom { month, terms })
}

// A month's report for the coordinator, and each chaplain's statement.
import error
import format
import json { Json }
import server/db { Tx }
import server/http { SignedIn }
import server/verbs { Verbs }
import ./access { Coordinator }
import ./matching { Slip }
import ./minutes { Month, Span }
import ./pay { Money, Pay, Terms }
import ./reports { Uncovered }
import ./statements { Statement, UnsupportedClaim }

pub fn add_routes(edit router: http.Router<Text>) {
  // These match every claim that's still open, which can take longer than the usual limit.
  router.with(http.Options { cpu: 10s }, group => {
    group.query("GET /months/:month", show_report)
    group.query("GET /months/:month/statements/:chaplain_id", show_statement)
  })
}

data Overview is Json { month: Month, period: Span, terms: Terms, uncovered: List<Uncovered> }
data Payment is Json { chaplain_id: Int, pay: Pay }

data Report is Json {
  overview: format.Flat<Overview>,
  total: Money,
  payments: List<Payment>,
  unclaimed_calls: List<Slip>,
  unsupported_claims: List<UnsupportedClaim>,
}

fn Report.new(take overview: Overview, statements: [Statement]) -> Report {
  Report {
    overview: format.Flat(overview),
    total: statements.sum(own => own.pay.total),
    payments: statements.map(own => Payment { chaplain_id: own.chaplain_id, pay: own.pay }),
    unclaimed_calls: statements.flat_map(own => own.unclaimed_calls),
    unsupported_claims: statements.flat_map(own => own.unsupported_claims),
  }
}

fn work_out(edit tx: Tx, coordinator: Coordinator, month: Month) -> (Overview, List<Statement>) {
  open = reports.open_month(edit tx, month)
  uncovered = reports.find_uncovered(edit tx, open.span)
  overview = Overview { month, period: open.span, terms: open.terms(), uncovered }
  (overview, reports.draw_up_statements(edit tx, http.caller_of_staff(coordinator), open))
}

fn show_report(coordinator: Coordinator, edit tx: Tx, month: Month) -> Report {
  (overview, statements) = work_out(edit tx, coordinator, month)
  Report(overview, statements)
}

fn show_statement(user: SignedIn<Text>, edit tx: Tx, month: Month, chaplain_id: Int) -> Statement {
  statements = reports.draw_up_statements(edit tx, user, reports.open_month(edit tx, month))
  error.found(statements.filter(own => own.chaplain_id == chaplain_id).first())
}

// The table of ballots that have ended.
import fields
import locale
import extra/data_table { Query, ServerPage }
import ../../share/count { Outcome }
import ../../src/history { PastBallot }
import ./results { OutcomeBadge }

data PastRow {
  number: Int,
  title: Text,
  class: Text,
  proposer: Text,
  opened_at: Moment,
  votes: Text,
  outcome: Outcome?,
}

PastRow is fields.Fields

fn row_for(ballot: PastBallot) -> PastRow {
  PastRow {
    number: ballot.number,
    title: ballot.limit.title(),
    class: ballot.class_name,
    proposer: ballot.proposer,
    opened_at: ballot.opened_at,
    votes: ballot.count.map(count => "{count.yes} yes, {count.no} no") else "",
    outcome: ballot.count?.outcome(),
  }
}

// The server sorts by the columns' field names. `found` may still be for an earlier query.
pub view PastBallots(found: ServerPage<PastBallot>, query: Query, on.query: Query) {
  live columns = [
    data_table.column("title", "Proposal"),
    data_table.column("class", "Class"),
    data_table.column("number", "Ballot"),
    data_table.column("proposer", "Proposed by"),
    data_table.column("opened_at", "Opened"),
    data_table.column("votes", "Votes", sortable: false),
    data_table.column("outcome", "Result"),
  ]
  live rows = found.rows.map(ballot => row_for(ballot))
  live table = data_table.table(
    @rows,
    row => "{row.number}",
    @columns,
    query,
    default_sort: "-number",
    server_total: found.total,
    is_loading: found.query != query,
    server_sorts: @columns.size,
    on.query: on.query(value),
  )

  <data_table.Table table={@table} label="Past ballots">
    view cell(row, field) {
      match field {
        "title" => <a class="row-link" href="/ballots/{row.number}">{row.title}</a>
        "class" => <span class="name-cell">{row.class}</span>
        "proposer" => <span class="name-cell">{row.proposer}</span>
        "opened_at" => "{locale.moment_date(row.opened_at)}"
        "outcome" => <OutcomeBadge outcome={row.outcome}/>
        else => "{@table.cell_text(row, field)}"
      }
    }
  </data_table.Table>
  if @table.page_count > 1 { <data_table.Footer table={@table}/> }
}

// The ballots that have ended. There's no limit on how many, so they're sent a page at a time, and
// only their numbers are held while they're sorted.
import extra/data_table { Query, ServerPage, Sort }
import extra/text_order
import server/backend { User }
import ../share/count { Count }
import ../share/limits { Limit }
import ./access { Member }
import ./account
import ./classes
import ./state { State }

// `count` is none for a ballot that was withdrawn.
pub data PastBallot {
  number: Int,
  class_name: Text,
  limit: Limit,
  proposer: Text,
  opened_at: Moment,
  count: Count?,
}

export query past_ballots(user: User, db: State, query: Query) -> ServerPage<PastBallot> {
  member = access.member(user)
  var numbers = access.ended_ballots(db, member)

  // Each sort keeps ties in their order, so the one that decides goes last.
  for order in reverse query.orders("-number") {
    match order.field {
      "number" | "opened_at" => {
        numbers.sort()
        if order.is_descending { numbers.reverse() }
      }
      "title" => sort(db, member, edit numbers, order, ballot => ballot.limit.title())
      "class" => sort(db, member, edit numbers, order, ballot => ballot.class_name)
      "proposer" => sort(db, member, edit numbers, order, ballot => ballot.proposer)
      "outcome" => sort(db, member, edit numbers, order, outcome_rank)
      else => {}
    }
  }

  page = query.page_of(numbers)
  ServerPage { rows: page.rows.map(it => summary(db, member, it)), total: page.total, query }
}

// Results sort in the order of `Outcome`'s cases. The rank is a text because `sort` takes one for
// every column, and `text_order` puts numbers in their order.
fn outcome_rank(ballot: PastBallot) -> Text? { "{Int((try ballot.count).outcome())}" }

// Ballots that have no text go last, whichever way the rest are sorted.
fn sort(
  db: State,
  member: Member,
  edit numbers: List<Int>,
  order: Sort,
  text_of: fn(PastBallot) -> Text?,
) {
  var groups = Map<Text, List<Int>>(), rest = List<Int>()
  for number in numbers {
    match text_of(summary(db, member, number)) {
      some(text) => groups.get_or_insert(text, []).push(number)
      none => rest.push(number)
    }
  }

  var texts = groups.keys()
  text_order.sort_by(edit texts, text => text)
  if order.is_descending { texts.reverse() }
  numbers.clear()
  for text in texts { numbers.extend(groups.get(text) else never) }
  numbers.extend(rest)
}

fn summary(db: State, member: Member, number: Int) -> PastBallot {
  access.read_ballot(db, member, number, ballot => PastBallot {
    number,
    class_name: classes.name_of(db, ballot.proposal.class_id),
    limit: ballot.proposal.limit,
    proposer: account.name_of(db, ballot.proposal.proposer_id),
    opened_at: ballot.proposal.opened_at,
    count: if ballot.status is :closed(closing) { closing.count } else { none },
  })
}

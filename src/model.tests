// Plays random seasons on the real server and on a plain model of NOTES.md, and compares them after
// each step. The model mustn't call the app's own rules, or a slip would be in both.
import calls { Edit }
import random
import server/scenarios { TestClient, kill, start }
import ../share/count { Choice, Count }
import ../share/limits { Bound, Limit }
import ../share/measurements { Measure, Measurements }
import ./ballots
import ./boats { Details }
import ./late_changes { LateChange }
import ./main { play }
import ./state { general_id }
import ./voting
import ./helpers/account_calls { new_member, signed_in }
import ./helpers/ballot_calls { close_ballot, open_ballot }
import ./helpers/boat_calls {
  confirm_boat, hand_to, move_boats, racing, registering, remove_boat, set_name,
}
import ./helpers/class_calls { add_class, remove_class }

// ## The model

// `figures` is in the order of `Measure.all`. They're fresh while `fresh_days` is above zero.
data Yacht {
  owner: Int,
  class: Text,
  figures: List<Int>,
  fresh_days: Int = 7,
  has_moved: Bool = false,
}

type Kind = (Measure, Bound)

// Yachts go by their names, which are never used twice, and members by their positions. `barred`
// has each yacht that's outside the limit, and the kinds of limit that have kept her out since it
// opened.
data Poll {
  class: Text,
  limit: Limit,
  frozen: Map<Text, Yacht>,
  barred: Map<Text, List<Kind>>,
  votes: Map<Int, Choice>,
}

// A yacht's `allowance` is the furthest figure that her exemption covers.
data Restriction { amount: Int, allowances: Map<Text, Int> }

data Class { in_force: Map<Kind, Restriction> = Map(), has_had_poll: Bool = false }

// Classes go by the server's ids.
data Model {
  classes: Map<Text, Class>,
  yachts: Map<Text, Yacht> = Map(),
  open: Map<Int, Poll> = Map(),
}

fn Model.in_force(self, class: Str) -> Map<Kind, Restriction> {
  @classes.get(class)?.in_force else never
}

fn Model.may_remove(self, class: Str) -> Bool {
  @classes.size > 1
    and @classes.get(class)?.has_had_poll == false
    and @yachts.all((_, yacht) => yacht.class != class)
}

fn within(bound: Bound, figure: Int, amount: Int) -> Bool {
  if bound is :maximum { figure <= amount } else { figure >= amount }
}

fn Model.obstacles(self, name: Str, yacht: Yacht) -> List<Kind> {
  broken = @in_force(yacht.class).filter((kind, rule) => {
    figure = yacht.figures[Int(kind.0)]
    not within(kind.1, figure, rule.amount)
      and not within(kind.1, figure, rule.allowances.get(name) else rule.amount)
  })

  broken.keys()
}

fn Model.races(self, name: Str, yacht: Yacht) -> Bool { @obstacles(name, yacht).is_empty() }

fn Model.is_looser(self, class: Str, limit: Limit) -> Bool {
  @in_force(class).get((limit.measure, limit.bound)) is some(rule)
    and within(limit.bound, rule.amount, limit.amount)
}

fn Model.may_propose(self, class: Str, limit: Limit) -> Bool {
  opposite = if limit.bound is :maximum { Bound.minimum } else { Bound.maximum }
  @in_force(class).get((limit.measure, limit.bound))?.amount != Int(limit.amount)
    and within(
      limit.bound,
      @in_force(class).get((limit.measure, opposite))?.amount else limit.amount,
      limit.amount,
    )
    and @open.all((_, poll) => poll.class != class or poll.limit.measure != limit.measure)
}

fn Model.poll_on(self, class: Str, limit: Limit) -> Poll {
  frozen = @yachts.filter((_, yacht) => yacht.class == class)
  var barred = Map<Text, List<Kind>>()
  for name, yacht in frozen {
    is_outside = not within(limit.bound, yacht.figures[Int(limit.measure)], limit.amount)
    if is_outside and not @is_looser(class, limit) { barred[name] = @obstacles(name, yacht) }
  }

  Poll { class, limit, frozen, barred, votes: Map() }
}

fn Poll.affected(self) -> Map<Text, Yacht> {
  @frozen.filter((name, _) => @barred.get(name)?.is_empty() == true)
}

// No other ballot on its measurement can pass meanwhile, and any other limit could be loosened.
fn Poll.at_stake(self) -> List<Text> {
  @barred.filter((_, obstacles) => obstacles.all(kind => kind.0 != @limit.measure)).keys()
}

fn Model.may_rename(self, name: Str) -> Bool {
  @classes.all((_, class) => class.in_force.all((_, rule) => not rule.allowances.has(name)))
    and @open.all((_, poll) => not poll.at_stake().has(name))
}

fn Model.tally(self, poll: Poll) -> Count {
  affected = poll.affected()
  owners = Set.of(affected.map((_, yacht) => yacht.owner))
  Count {
    yes: poll.votes.values().count(it => it is :yes),
    no: poll.votes.values().count(it => it is :no),
    abstentions: poll.votes.values().count(it => it is :abstain),
    boats: affected.size,
    owners: owners.size,
    owners_for: poll.votes.count((voter, choice) => owners.has(voter) and choice is :yes),
  }
}

fn Model.pass(edit self, poll: Poll, exempts: Bool) {
  limit = poll.limit
  kind = (limit.measure, limit.bound)
  var allowances = Map<Text, Int>()
  if @is_looser(poll.class, limit) {
    allowances = @in_force(poll.class).get(kind)?.allowances else Map()
  }

  if exempts {
    for name, yacht in poll.affected() { allowances[name] = yacht.figures[Int(limit.measure)] }
  }

  edit class = @classes.get(poll.class) else never
  class.in_force[kind] = Restriction { amount: limit.amount, allowances }
  for _, edit other in @open {
    if other.class != poll.class { continue }
    for name, yacht in other.frozen {
      if not within(limit.bound, yacht.figures[Int(limit.measure)], limit.amount) { continue }
      if edit other.barred.get(name) is some(obstacles) { obstacles.retain(it => it != kind) }
    }
  }
}

fn Model.racing(self) -> List<Text> { @yachts.filter((name, yacht) => @races(name, yacht)).keys() }

// The yachts that race today, and wouldn't if this ballot passed with exemptions.
fn Model.unprotected(self, poll: Poll) -> List<Text> {
  var at_best = copy self
  at_best.pass(poll, true)
  @racing().filter(name => not at_best.racing().has(name))
}

fn Model.exemptions_held(self, name: Str) -> Int {
  @classes.values().sum(class => class.in_force.count((_, rule) => rule.allowances.has(name)))
}

// The yachts that aren't on this ballot, and would have an exemption fewer once it had passed.
fn Model.losing(self, poll: Poll) -> List<Text> {
  var later = copy self
  later.pass(poll, false)
  @yachts.keys().filter(name => {
    not poll.affected().has(name) and later.exemptions_held(name) < @exemptions_held(name)
  })
}

fn Model.moved_out(self, poll: Poll) -> List<Text> {
  @yachts.filter((name, yacht) => poll.frozen.has(name) and yacht.class != poll.class).keys()
}

fn Model.moved_in(self, poll: Poll) -> List<Text> {
  @yachts
    .filter(
      (name, yacht) => not poll.frozen.has(name) and yacht.class == poll.class and yacht.has_moved
    )
    .keys()
}

// Each yacht that has changed hands since the poll opened, and who still counts for her on it.
fn Model.sellers(self, poll: Poll) -> List<(Text, Int)> {
  poll.frozen
    .filter((name, was) => @yachts.get(name) is some(yacht) and yacht.owner != was.owner)
    .map((name, was) => (copy name, was.owner))
}

// ## A season

const members: List<Text> = ["ann", "bo", "cy"]

// Each is the boat's name and the seller's.
fn sellers_in(change: LateChange) -> List<(Text, Text)> {
  change.events.filter_map(event => {
    :handed_over(seller) = event else return none
    (copy change.name, copy seller.name)
  })
}

fn expect_agreement(model: Model, viewer: TestClient) {
  expect racing(viewer) == model.racing()
  expect viewer.send(Server.boats.fleet()).boats.map(boat => boat.owner)
    == model.yachts.map((_, yacht) => members[yacht.owner])
  overview = viewer.send(Server.ballots.overview())
  expect Set.of(overview.classes.map(it => it.class.id)) == Set.of(model.classes.keys())
  for summary in overview.classes {
    yachts = model.yachts.filter((_, yacht) => yacht.class == summary.class.id)
    expect summary.boats == yachts.size
    expect summary.racing == yachts.count((name, yacht) => model.races(name, yacht))
  }

  shown = overview.open
  expect shown.map(ballot => ballot.number) == model.open.keys().sorted()
  for ballot in shown {
    poll = model.open.get(ballot.number) else never
    listed = ballot.fleet.filter(boat => ballot.excluded_ids.has(boat.id))
    warned = ballot.late_changes.filter(change => change.is_unprotected)
    expect listed.map(boat => Text(boat.details.name)) == poll.affected().keys()
    expect warned.map(change => change.name).sorted() == model.unprotected(poll).sorted()
    moved_out = ballot.late_changes.filter(change => change.events.any(it => it is :moved_out(_)))
    moved_in = ballot.late_changes.filter(change => change.events.any(it => it is :moved_in(_)))
    expect moved_out.map(change => change.name) == model.moved_out(poll)
    expect moved_in.map(change => change.name) == model.moved_in(poll)
    expect ballot.losing_exemptions.map(boat => Text(boat.details.name)) == model.losing(poll)
    expect ballot.fleet.map(boat => boat.owner) == poll.frozen.map((_, was) => members[was.owner])
    expect ballot.fleet.map(boat => Text(ballot.buyers.get(boat.id)?.name else boat.owner))
      == poll.frozen.map((name, was) => members[model.yachts.get(name)?.owner else was.owner])
    expect ballot.buyers.size == model.sellers(poll).size
    expect ballot.late_changes.flat_map(sellers_in)
      == model.sellers(poll).map(((name, seller)) => (copy name, copy members[seller]))
    expect ballot.count == model.tally(poll)
  }
}

fn details_for(name: Str, yacht: Yacht) -> Details {
  [length, weight, sail_area] = yacht.figures else never
  Details { name, sail_number: "", measurements: Measurements { length, weight, sail_area } }
}

// With so few figures, boats are often exactly on a limit, and limits on each other.
fn any_figure(edit rng: random.Rng) -> Int { 1 + rng.below(5) }

fn one_of<T: Copy>(edit rng: random.Rng, choices: [T]) -> T? {
  if choices.is_empty() { none } else { choices[rng.below(choices.size)] }
}

type Step =
  | register
  | remeasure
  | rename
  | remove
  | propose
  | vote
  | close
  | wait
  | restart
  | move
  | add_class
  | remove_class
  | hand_over

const steps: List<Step> = [
  :register, :register, :remeasure, :remeasure, :remeasure, :rename, :remove, :propose, :propose,
  :propose, :propose, :vote, :vote, :vote, :vote, :vote, :vote, :vote, :close, :close, :wait,
  :restart, :move, :move, :move, :add_class, :remove_class, :hand_over, :hand_over,
]

test "the server agrees with a plain model of the club" (seed: u32) with scenarios {
  set_time_limit(3m)
  play(() => {
    var club = members.map(name => new_member(name))
    var model = Model { classes: Map.of_pairs([(Text(general_id), Class {})]) }
    var ids = Map<Text, Text>(), rng = random.new(seed)
    for turn in 0..150 {
      who = rng.below(club.size)
      class = one_of(edit rng, model.classes.keys()) else never
      match if turn < 6 { Step.register } else { steps[rng.below(steps.size)] } {
        :register => {
          name: Text = "boat {turn}"
          yacht = Yacht { owner: who, class, figures: Measure.all.map(_ => any_figure(edit rng)) }
          ids[name] = club[who].send(registering(details_for(name, yacht), class))
          model.yachts[name] = yacht
        }
        :remeasure => {
          name = one_of(edit rng, model.yachts.keys()) else continue
          edit yacht = model.yachts.get(name) else never
          was = details_for(name, yacht)
          yacht.figures[rng.below(3)] = any_figure(edit rng)
          if details_for(name, yacht) != was { yacht.fresh_days = 7 }
          change = Edit.of(was, details_for(name, yacht))
          _ = club[yacht.owner].send(Server.boats.update(ids.get(name) else never, change))
        }
        :rename => {
          for name, yacht in model.yachts {
            (owner, id) = (club[yacht.owner], ids.get(name) else never)
            if model.may_rename(name) {
              set_name(owner, id, "another")
              set_name(owner, id, name)
            } else {
              expect set_name(owner, id, "another") fails e and e.kind is :forbidden
            }
          }
        }
        :remove => {
          name = one_of(edit rng, model.yachts.keys()) else continue
          remove_boat(club[model.yachts.get(name)?.owner else never], ids.get(name) else never)
          model.yachts.retain((other, _) => other != name)
        }
        :propose => {
          (measure, bound) = (Measure.all[rng.below(3)], Bound.all[rng.below(2)])
          limit = Limit { measure, bound, amount: any_figure(edit rng) }
          if not model.may_propose(class, limit) {
            expect open_ballot(club[who], limit, class_id: class) fails e and e.kind is :invalid
            continue
          }

          poll = model.poll_on(class, limit)
          for name in poll.at_stake() {
            edit yacht = model.yachts.get(name) else never
            if yacht.fresh_days <= 0 { continue }
            expect open_ballot(club[who], limit, class_id: class) fails e
              and e.message.starts_with("{name} ")
            confirm_boat(ids.get(name) else never)
            yacht.fresh_days = 0
          }

          model.open[open_ballot(club[who], limit, class_id: class)] = poll
          edit polled = model.classes.get(class) else never
          polled.has_had_poll = true
        }
        :vote => {
          number = one_of(edit rng, model.open.keys()) else continue
          choice = [Choice.yes, :yes, :yes, :no, :abstain][rng.below(5)]
          club[who].send(Server.voting.vote(number, choice))
          edit poll = model.open.get(number) else never
          poll.votes[who] = choice
        }
        :close => {
          number = one_of(edit rng, model.open.keys()) else continue
          close_ballot(number)
          poll = model.open.swap_remove(number) else never
          tally = model.tally(poll)
          if tally.yes > tally.no { model.pass(poll, 2 * tally.owners_for <= tally.owners) }
        }
        :wait => {
          days = 3 + rng.below(2)
          scenarios.move_clock(scenarios.day * days)
          club = members.map(name => signed_in(name))  // A session only lasts for a month.
          for _, edit yacht in model.yachts { yacht.fresh_days -= days }
        }
        :restart => {
          kill()
          start([])
        }
        :move => {
          var moved = List<Text>()
          for name, edit yacht in model.yachts {
            if yacht.class == class or rng.below(3) > 0 { continue }
            (yacht.class, yacht.has_moved) = (class, true)
            moved.push(name)
          }

          move_boats(moved.map(name => name[..]), class)
        }
        :hand_over => {
          name = one_of(edit rng, model.yachts.keys()) else continue
          edit yacht = model.yachts.get(name) else never
          if yacht.owner == who {
            expect hand_to(name, members[who]) fails e and e.kind is :invalid
            continue
          }

          hand_to(name, members[who])
          expect remove_boat(club[yacht.owner], ids.get(name) else never) fails e
            and e.kind is :forbidden
          yacht.owner = who
        }
        :add_class => {
          if model.classes.size < 3 { model.classes[add_class("class {turn}")] = Class {} }
        }
        :remove_class => {
          if model.may_remove(class) {
            remove_class(signed_in("measurer"), class)
            model.classes.retain((other, _) => other != class)
          } else {
            expect remove_class(signed_in("measurer"), class) fails e and e.kind is :invalid
          }
        }
      }

      expect_agreement(model, club[who])
    }
  })
}

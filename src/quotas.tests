// How many boats and ballots anyone but a measurer may add.
import tasks
import test_tabs { css }
import server/scenarios { TestClient, hour, kill, minute, move_clock, start }
import ../share/limits { max_length, min_weight }
import ./boats
import ./ending
import ./main { play }
import ./state { general_id }
import ./voting
import ./helpers/account_calls { invited, new_member }
import ./helpers/ballot_calls { close_ballot, count_of, open_ballot, proposal }
import ./helpers/boat_calls { boat_id, details, hand_to, registering, remove_boat, set_length }
import ./helpers/class_calls { add_class }
import ./helpers/clubs { three_owners }

with scenarios, test_tabs

const too_many_boats = "You can't register a boat while you own 100 or more."

const too_many_ballots = "You've opened 50 ballots in the last 24 hours, which is the most that's allowed. Try again later."

fn add_boats(owner: TestClient, count: Int, class_id: Str = general_id) -> List<Text> {
  List.filled_by(count, i => owner.send(registering(details("Boat {i}", 900), class_id)))
}

fn open_and_withdraw(member: TestClient, count: Int, class_id: Str = general_id) {
  for _ in 0..count {
    member.send(
      Server.ending.withdraw(member.send(proposal(max_length(1_200), class_id: class_id)))
    )
  }
}

test "a member who owns 100 boats can't register another, but can be handed one and edit them" {
  play(() => {
    (club, dragon) = (three_owners(), add_class("Dragon"))
    ids = add_boats(club.ann, 49) + add_boats(club.ann, 49, dragon)
    _ = add_boats(club.ann, 1)
    for class_id in [general_id, dragon[..]] {
      expect add_boats(club.ann, 1, class_id) fails e and e.message == too_many_boats
    }

    _ = add_boats(club.bo, 1)
    hand_to("Tern", "Ann")
    expect club.ann.send(Server.boats.fleet()).boats.count(boat => boat.is_mine) == 101
    for id in [boat_id(club.ann, "Tern"), copy ids[0]] { set_length(club.ann, id, 901) }

    remove_boat(club.ann, ids[0])
    expect add_boats(club.ann, 1) fails e and e.message == too_many_boats
    remove_boat(club.ann, ids[1])
    _ = add_boats(club.ann, 1)
    expect add_boats(club.measurer, 101).size == 101
  })
}

test "a member who has opened 50 ballots waits until the first of them is 24 hours old" {
  play(() => {
    (club, dragon) = (three_owners(), add_class("Dragon"))
    open_and_withdraw(club.cy, 1)
    move_clock(hour)
    open_and_withdraw(club.cy, 49)
    for class_id in [general_id, dragon[..]] {
      expect open_and_withdraw(club.cy, 1, class_id) fails e and e.message == too_many_ballots
    }

    kill()
    start([])
    expect open_and_withdraw(club.cy, 1) fails e and e.message == too_many_ballots
    number = open_ballot(club.bo, min_weight(3_000))
    club.cy.send(Server.voting.vote(number, :yes))
    expect count_of(club.cy, number).yes == 1

    move_clock(hour * 23 - minute)
    expect open_and_withdraw(club.cy, 1) fails e and e.message == too_many_ballots
    move_clock(minute)
    open_and_withdraw(club.cy, 1)
    expect open_and_withdraw(club.cy, 1) fails e and e.message == too_many_ballots
    open_and_withdraw(club.measurer, 51)
  })
}

test "a secretary is told why on the screen, and ballots count however they ended" {
  play(() => {
    ((sue, _), dragon) = (invited("Sue", :secretary), add_class("Dragon"))
    _ = add_boats(sue, 100)
    open_and_withdraw(sue, 48, dragon)
    close_ballot(open_ballot(sue, min_weight(3_000)))
    _ = open_ballot(sue, min_weight(3_000))

    tab = sue.open_tab("/propose")
    tab.click("Open the ballot")
    expect tab.texts(css(".form-error")) == [too_many_ballots]

    tab.visit("/fleet")
    tab.click("Register a boat")
    tab.type("Boat's name", "Osprey")
    for field in ["Length (mm)", "Weight (g)", "Sail area (cm²)"] { tab.type(field, "1000") }
    tab.type("Her class", "Dragon")
    tab.click("Register")
    expect tab.texts(css(".form-error")) == [too_many_boats]
  })
}

test "of three calls at once for a member's last boat or ballot, one is accepted" {
  play(() => {
    ann = new_member("Ann")
    classes = ["Dragon", "Vintage", "One Metre"].map(name => add_class(name))
    _ = add_boats(ann, 99)
    open_and_withdraw(ann, 49)
    simulate(only: [], () => {
      boats = tasks.map_index(3, i => ann.post_call(registering(details("Auk", 900), classes[i])))
      ballots =
        tasks.map_index(3, i => ann.post_call(proposal(max_length(1_200), class_id: classes[i])))
      expect [boats, ballots].all(replies => replies.count(reply => reply.status() == 200) == 1)
    })
  })
}

// What happens when people act at the same moment, or the server fails in the middle.
import calls { Edit, Seen }
import tasks
import server/scenarios { power_loss, start }
import ../share/limits { max_length }
import ./ballots
import ./boats
import ./classes
import ./main { play }
import ./people
import ./voting
import ./helpers/account_calls { invited, new_member, signed_in }
import ./helpers/ballot_calls { close_ballot, closing, count_of, pass_ballot, proposal }
import ./helpers/boat_calls {
  add_boat, boats_in, confirm_boat, confirming, details, handover_of, move_of, owner_of, racing,
  registering, set_length, shown_boat,
}
import ./helpers/class_calls { add_class, class_names, rulebook_of }

with scenarios

test "a vote that races the close is either counted or refused" {
  play(() => {
    (ann, bo, measurer) = (new_member("ann"), new_member("bo"), signed_in("measurer"))
    _ = bo.send(proposal(max_length(1_000), [add_boat(ann, "Osprey", 1_050)]))
    bo.send(Server.voting.vote(1, :yes))
    close = closing(measurer, 1)
    simulate(only: [], () => {
      (voted, closed) = tasks.all(
        () => ann.post_call(Server.voting.vote(1, :yes)).status() == 200,
        () => measurer.post_call(close).status() == 200,
      )

      // Ann's vote would put her boat out, so it also stops a close that didn't expect it.
      expect voted != closed
      if voted { close_ballot(1) }
      expect count_of(bo, 1).yes == if voted { 2 } else { 1 }
      expect racing(bo).is_empty() == voted
    })
  })
}

test "a boat that races the opening is either on the ballot, or gets no exemption" {
  play(() => {
    (ann, bo) = (new_member("ann"), new_member("bo"))
    simulate(only: [], () => {
      (_, is_open) = tasks.all(
        () => ann.post_call(registering(details("Osprey", 1_050))),
        () => bo.post_call(proposal(max_length(1_000))).status() == 200,
      )

      if not is_open {
        osprey = copy bo.send(Server.boats.fleet()).boats[0].id
        confirm_boat(osprey)
        _ = bo.send(proposal(max_length(1_000), [osprey]))
      }

      pass_ballot(1, [copy bo])
      expect racing(bo).is_empty() == is_open
    })
  })
}

test "an edit that races the opening either stops it, or comes too late to count" {
  play(() => {
    (ann, bo) = (new_member("ann"), new_member("bo"))
    osprey = add_boat(ann, "Osprey", 1_050)
    simulate(only: [], () => {
      (_, is_open) = tasks.all(
        () => set_length(ann, osprey, 1_200),
        () => bo.post_call(proposal(max_length(1_000), [copy osprey])).status() == 200,
      )

      frozen = bo.send(Server.ballots.overview()).open.map(it => it.fleet[0].details)
      expect frozen == if is_open { [details("Osprey", 1_050)] } else { [] }
    })
  })
}

test "a confirmation that races an edit never covers the new figures" {
  play(() => {
    (ann, measurer) = (new_member("ann"), signed_in("measurer"))
    osprey = ann.send(registering(details("Osprey", 1_050)))
    confirm = confirming(shown_boat(measurer, osprey))
    simulate(only: [], () => {
      _ = tasks.all(() => set_length(ann, osprey, 1_200), () => measurer.post_call(confirm))
      expect shown_boat(ann, osprey).confirmed is none
    })
  })
}

test "of two measurers who close a ballot at once, one does" {
  play(() => {
    measurers = [signed_in("measurer"), invited("ann", :measurer).0]
    measurers[0].send(Server.voting.vote(measurers[0].send(proposal(max_length(1_000))), :yes))
    close = closing(measurers[0], 1)
    simulate(only: [], () => {
      replies = tasks.map_index(2, i => measurers[i].post_call(close))
      expect replies.count(reply => reply.status() == 200) == 1
    })
  })
}

test "a close saves the result and the exemptions together, whatever fails" {
  play(() => {
    (ann, measurer) = (new_member("ann"), signed_in("measurer"))
    _ = measurer.send(proposal(max_length(1_000), [add_boat(ann, "Osprey", 1_050)]))
    measurer.send(Server.voting.vote(1, :yes))
    (close, same_call) = (closing(measurer, 1), measurer.with_header("idempotency-key", "close-1"))
    _ = simulate(() => same_call.post_call(close))

    is_closed = ann.send(Server.ballots.page(1)).ballot.stage is :closed(_)
    expect rulebook_of(ann).rules.size == if is_closed { 1 } else { 0 }
    expect racing(ann) == ["Osprey"]

    same_call.send(close)
    power_loss()
    start([])
    expect rulebook_of(ann).rules[0].exemptions.size == 1
    expect count_of(ann, 1).outcome() is :boats_exempt
  })
}

test "a ballot stays open for months, and a member who leaves meanwhile still counts" {
  play(() => {
    ((ann, ann_id), measurer) = (invited("ann"), signed_in("measurer"))
    _ = measurer.send(proposal(max_length(1_000), [add_boat(ann, "Osprey", 1_050)]))
    ann.send(Server.voting.vote(1, :yes))
    measurer.send(Server.people.set_disabled(ann_id, true))
    expect ann.send(Server.voting.vote(1, :no)) fails e and e.kind is :signed_out

    scenarios.move_clock(scenarios.day * 100)
    bo = new_member("bo")
    bo.send(Server.voting.vote(1, :yes))
    expect bo.send(Server.voting.electorate()).map(it => it.name) == ["The measurer", "bo"]
    close_ballot(1)
    expect count_of(bo, 1).yes == 2 and racing(bo).is_empty()
  })
}

test "a class that's removed as it's being used either stays, or takes nothing with it" {
  play(() => {
    (ann, measurer, dragon) = (new_member("ann"), signed_in("measurer"), add_class("Dragon"))
    _ = add_boat(ann, "Osprey", 1_050)
    (use, move) = (each("register", "propose", "move"), move_of(["Osprey"], dragon))
    simulate(only: [], () => {
      (used, removed) = tasks.all(
        () => match use {
          "register" => ann.post_call(registering(details("Puffin", 650), dragon))
          "propose" => ann.post_call(proposal(max_length(1_000), class_id: dragon))
          else => measurer.post_call(move)
        },
        () => measurer.post_call(Server.classes.remove(dragon, Seen.of("Dragon"))),
      )

      expect [used.status(), removed.status()].sorted() == [200, 400]
      expect class_names(ann).has("Dragon") == (used.status() == 200)
    })
  })
}

test "of two measurers who add one name or move one boat at once, one does" {
  play(() => {
    measurers = [signed_in("measurer"), invited("ann", :measurer).0]
    _ = add_boat(measurers[1], "Osprey", 1_050)
    moves = ["Dragon", "Vintage"].map(name => move_of(["Osprey"], add_class(name)))
    simulate(only: [], () => {
      added = tasks.map_index(2, i => measurers[i].post_call(Server.classes.add(["IOM", "iom"][i])))
      moved = tasks.map_index(2, i => measurers[i].post_call(moves[i]))
      expect [added, moved].all(replies => replies.count(reply => reply.status() == 200) == 1)
    })
  })
}

test "a move that races the opening either stops it, or leaves her on the ballot" {
  play(() => {
    (ann, measurer) = (new_member("ann"), signed_in("measurer"))
    (osprey, dragon) = (add_boat(ann, "Osprey", 1_050), add_class("Dragon"))
    move = move_of(["Osprey"], dragon)
    simulate(only: [], () => {
      (_, is_open) = tasks.all(
        () => measurer.send(move),
        () => ann.post_call(proposal(max_length(1_000), [copy osprey])).status() == 200,
      )

      listed = ann.send(Server.ballots.overview()).open.map(it => Int(it.count.boats))
      expect listed == if is_open { [1] } else { [] }
    })
  })
}

test "a move saves all of its boats or none, whatever fails" {
  play(() => {
    (ann, dragon) = (new_member("ann"), add_class("Dragon"))
    _ = (add_boat(ann, "Puffin", 650), add_boat(ann, "Dunlin", 650))
    move = move_of(["Puffin", "Dunlin"], dragon)
    same_call = signed_in("measurer").with_header("idempotency-key", "move-1")
    _ = simulate(() => same_call.post_call(move))
    expect boats_in(ann, dragon).size != 1

    same_call.send(move)
    power_loss()
    start([])
    expect boats_in(ann, dragon) == ["Puffin", "Dunlin"]
  })
}

test "of two measurers who hand one boat over at once, one does" {
  play(() => {
    measurers = [signed_in("measurer"), invited("ann", :measurer).0]
    _ = (add_boat(new_member("bo"), "Osprey", 1_050), new_member("cy"), new_member("di"))
    buyers = ["cy", "di"]
    handovers = buyers.map(buyer => handover_of("Osprey", buyer))
    simulate(only: [], () => {
      done = tasks.map_index(2, i => measurers[i].post_call(handovers[i]).status() == 200)
      expect done[0] != done[1]
      expect owner_of(measurers[0], "Osprey") == buyers[if done[0] { 0 } else { 1 }]
    })
  })
}

test "a handover that races the seller's edit or removal loses neither, or stops it" {
  play(() => {
    (ann, measurer, _) = (new_member("ann"), signed_in("measurer"), new_member("di"))
    (osprey, was) = (add_boat(ann, "Osprey", 1_050), details("Osprey", 1_050))
    (handover, removes) = (handover_of("Osprey", "di"), each(false, true))
    simulate(only: [], () => {
      (is_changed, is_handed) = tasks.all(
        () => if removes {
          ann.post_call(Server.boats.remove(osprey, Seen.of(was))).status() == 200
        } else {
          change = Edit.of(was, details("Osprey", 1_200))
          ann.post_call(Server.boats.update(osprey, change)).status() == 200
        },
        () => measurer.post_call(handover).status() == 200,
      )

      fleet = ann.send(Server.boats.fleet()).boats.map(boat => (copy boat.owner, copy boat.details))
      expect is_handed == not (removes and is_changed)
      expect fleet
        == if is_handed {
          [("di", details("Osprey", if is_changed { 1_200 } else { 1_050 }))]
        } else {
          []
        }
    })
  })
}

test "a ballot that races a handover counts just the owner whom it names" {
  play(() => {
    (ann, di, measurer) = (new_member("ann"), new_member("di"), signed_in("measurer"))
    osprey = add_boat(ann, "Osprey", 1_050)
    handover = handover_of("Osprey", "di")
    simulate(only: [], () => {
      _ = tasks.all(
        () => measurer.send(handover),
        () => ann.send(proposal(max_length(1_000), [copy osprey])),
      )

      di.send(Server.voting.vote(1, :yes))
      ballot = di.send(Server.ballots.page(1)).ballot
      (frozen, buyer) = (ballot.fleet[0], ballot.buyers.get(osprey))
      seller_counts = frozen.owner == "ann"
      expect if seller_counts { buyer?.is_me == true } else { frozen.is_mine and buyer is none }
      expect ballot.count.owners == 1
      expect ballot.count.owners_for == if seller_counts { 0 } else { 1 }
    })
  })
}

test "a handover is saved with its record, and once, whatever fails" {
  play(() => {
    (ann, _) = (new_member("ann"), new_member("di"))
    osprey = add_boat(ann, "Osprey", 1_050)
    handover = handover_of("Osprey", "di")
    same_call = signed_in("measurer").with_header("idempotency-key", "handover-1")
    _ = simulate(() => same_call.post_call(handover))
    page = ann.send(Server.boats.page(osprey))
    expect page.boat.is_mine == (page.handed_over is none)

    same_call.send(handover)
    power_loss()
    start([])
    expect owner_of(ann, "Osprey") == "di"
    expect ann.send(Server.boats.page(osprey)).handed_over?.seller == "ann"
  })
}

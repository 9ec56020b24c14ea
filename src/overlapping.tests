// Ballots that are open together, with a boat edited between their openings. Each ballot then has
// its own figures for her. The measurer may close them in any order.
import test_tabs { css }
import server/scenarios { TestClient }
import ../share/limits { Limit, max_length, max_sail_area, min_weight }
import ./boats
import ./main { play }
import ./helpers/account_calls { new_member, signed_in }
import ./helpers/ballot_calls { cast, close_ballot, count_of, open_ballot, pass_ballot }
import ./helpers/boat_calls {
  add_boat, confirm_boat, racing, set_length, set_sail_area, set_weight,
}
import ./helpers/screens { charted }

with scenarios, test_tabs

// The measurer confirms every edit first, so none of these ballots has to wait for fresh figures.
fn confirm_and_open(member: TestClient, limit: Limit) -> Int {
  for boat in member.send(Server.boats.fleet()).boats { confirm_boat(boat.id) }
  open_ballot(member, limit)
}

fn close_both(first: Int) {
  close_ballot(first)
  close_ballot(3 - first)
}

test "a boat that's ballasted for one ballot keeps her exemption on another" {
  play(() => {
    (ann, bo) = (new_member("ann"), new_member("bo"))
    osprey = add_boat(ann, "Osprey", 1_050, weight: 3_000)
    cast(confirm_and_open(bo, max_length(1_000)), :yes, [copy bo])
    set_weight(ann, osprey, each(3_200, 4_000))
    cast(confirm_and_open(bo, min_weight(3_500)), :yes, [copy bo])
    close_both(first: each(1, 2))
    expect racing(ann) == ["Osprey"]
    expect count_of(ann, 1).outcome() is :boats_exempt
  })
}

test "an edit that sways a second ballot wins no exemption on the first" {
  play(() => {
    (ann, bo, cy) = (new_member("ann"), new_member("bo"), new_member("cy"))
    osprey = add_boat(ann, "Osprey", 1_050)
    _ = (add_boat(bo, "Tern", 1_050, weight: 3_000), add_boat(cy, "Curlew", 1_050, weight: 3_000))
    cast(confirm_and_open(bo, max_length(1_000)), :yes, [copy bo, copy cy])

    // Ann is outvoted. By lightening Osprey she joins Bo in a majority that puts the others out.
    set_weight(ann, osprey, 3_000)
    cast(confirm_and_open(ann, min_weight(3_500)), :yes, [copy ann, copy bo])
    set_weight(ann, osprey, 4_000)
    close_both(first: each(1, 2))
    expect racing(ann).is_empty()
    expect (count_of(ann, 1).owners, count_of(ann, 1).owners_for) == (3, 2)
  })
}

test "a figure that only the second ballot froze wins no exemption from the first one's limit" {
  play(() => {
    (ann, bo) = (new_member("ann"), new_member("bo"))
    osprey = add_boat(ann, "Osprey", 990, weight: 3_000)
    cast(confirm_and_open(bo, max_length(1_000)), :yes, [copy bo])
    set_length(ann, osprey, 1_050)
    cast(confirm_and_open(bo, min_weight(3_500)), :yes, [copy bo])
    close_both(first: each(1, 2))
    expect racing(ann).is_empty()

    // Ballot 2 listed her, so she's exempt from the weight once she's short enough again.
    set_length(ann, osprey, 1_000)
    expect racing(ann) == ["Osprey"]
  })
}

test "a boat that another ballot has put out is still listed and charted, and can be closed on" {
  play(() => {
    (ann, bo) = (new_member("ann"), new_member("bo"))
    osprey = add_boat(ann, "Osprey", 1_050, weight: 3_000)
    cast(confirm_and_open(bo, max_length(1_000)), :yes, [copy bo])
    pass_ballot(confirm_and_open(bo, min_weight(3_500)), [copy ann])

    tab = signed_in("measurer").open_tab("/")
    expect charted(tab, "newly_excluded") == ["Osprey"]
    tab.click("Vote on ballot 1")
    expect tab.has_text(css(".affected"), "Osprey, 1,050 mm")
    tab.click("Close the ballot")
    tab.click("Close it")
    expect tab.is_visible("1 boat of 1 owner got an exemption")
    expect charted(tab, "newly_excluded") == ["Osprey"]

    // That exemption is from the length alone.
    expect racing(ann).is_empty()
    set_weight(ann, osprey, 3_500)
    expect racing(ann) == ["Osprey"]
  })
}

// ## Boats that are let back in

test "an outvoted owner wins no exemption by an edit, if her opponents' boats were let back in" {
  play(() => {
    (ann, bo, cy) = (new_member("ann"), new_member("bo"), new_member("cy"))
    pass_ballot(confirm_and_open(bo, min_weight(3_500)), [copy bo])
    osprey = add_boat(ann, "Osprey", 1_050)
    set_sail_area(ann, osprey, 5_000)
    _ = (add_boat(bo, "Tern", 1_050, weight: 3_000), add_boat(cy, "Curlew", 1_050, weight: 3_000))
    on_length = confirm_and_open(bo, max_length(1_000))
    cast(on_length, :yes, [copy bo, copy cy])
    pass_ballot(confirm_and_open(bo, min_weight(3_000)), [copy bo])

    // With more sail for a while, Ann joins Bo in a majority that puts the others out.
    set_sail_area(ann, osprey, each(5_000, 6_000))
    pass_ballot(confirm_and_open(ann, max_sail_area(5_500)), [copy ann, copy bo])
    set_sail_area(ann, osprey, 5_000)
    close_ballot(on_length)
    expect racing(ann).is_empty()
    expect (count_of(ann, on_length).owners, count_of(ann, on_length).owners_for) == (3, 2)
  })
}

test "a boat that was let back in keeps her exemption if her sail is cut for another ballot" {
  play(() => {
    (ann, bo) = (new_member("ann"), new_member("bo"))
    pass_ballot(confirm_and_open(bo, min_weight(3_500)), [copy bo])
    osprey = add_boat(ann, "Osprey", 1_050, weight: 3_000)
    on_length = confirm_and_open(bo, max_length(1_000))
    cast(on_length, :yes, [copy bo])
    pass_ballot(confirm_and_open(bo, min_weight(3_000)), [copy bo])
    set_sail_area(ann, osprey, each(6_000, 5_000))
    pass_ballot(confirm_and_open(bo, max_sail_area(5_500)), [copy bo])
    close_ballot(on_length)
    expect racing(ann) == ["Osprey"]
  })
}

test "an edit doesn't decide whether a boat joins a ballot when she's let back in" {
  play(() => {
    (ann, bo) = (new_member("ann"), new_member("bo"))
    pass_ballot(confirm_and_open(bo, min_weight(3_500)), [copy bo])
    osprey = add_boat(ann, "Osprey", 1_050, weight: 3_000)
    on_length = confirm_and_open(bo, max_length(1_000))

    // With ballast she may race, and so is exempted from the limit on sail.
    set_weight(ann, osprey, each(4_000, 3_000))
    pass_ballot(confirm_and_open(bo, max_sail_area(5_500)), [copy bo])
    pass_ballot(confirm_and_open(bo, min_weight(3_000)), [copy bo])
    expect count_of(ann, on_length).boats == 1
  })
}

import calls { Edit }
import test_tabs { BrowserTab, css }
import server/scenarios { becomes_true, wait }
import ../share/limits { max_length }
import ./account
import ./ballots
import ./main { play }
import ./helpers/account_calls { disable }
import ./helpers/ballot_calls { cast, close_ballot, open_ballot }
import ./helpers/boat_calls { boat_id, racing, set_length }
import ./helpers/clubs { club_with_open_ballot, sample_club, three_owners }
import ./helpers/screens { charted }

with scenarios, test_tabs

fn forecast(tab: BrowserTab) -> Text { tab.texts(css(".forecast")).join("") }

test "an owner is warned, votes, and sees the count follow everyone's votes" {
  play(() => {
    club = club_with_open_ballot()
    tab = club.ann.open_tab("/ballots/3")
    expect tab.has_text(css(".your-vote"), "Your Osprey and Kittiwake would stop qualifying.")
    expect forecast(tab) == "It would be rejected, since it needs more yes votes than no."
    expect not tab.is_visible("Close the ballot") and not tab.is_visible("Withdraw")

    tab.click("Yes")
    expect tab.attribute("Yes", "aria-pressed") == "true"
    expect forecast(tab) == "It would pass, and 3 boats would be exempt."
    expect tab.texts(css(".support p")) == ["1 of 2 voted yes. It takes 2 to rule out exemptions."]
    expect (tab.count(css(".pips span")), tab.count(css(".pips .filled"))) == (2, 1)
    expect tab.texts(css(".affected .badge")) == ["Voted yes", "Yet to vote"]

    cast(3, :no, [copy club.bo])
    cast(3, :abstain, [copy club.cy])
    cast(3, :yes, [copy club.di])
    expect becomes_true(15s, () => {
      forecast(tab) == "It would pass, and 3 boats would be out with no exemption."
    })

    expect tab.texts(css(".tally p")) == ["2 yes 1 no"]
    expect tab.attribute(css(".vote-bar .yes"), "style")?.contains("flex-grow: 2") == true
    expect tab.texts(css(".roll > *"))
      == ["Yes", "Ann, Di", "No", "Bo", "Abstain", "Cy", "Yet to vote", "The measurer"]
  })
}

test "the measurer is told what closing would do, and is stopped if a vote comes in meanwhile" {
  play(() => {
    club = club_with_open_ballot()
    cast(3, :yes, [copy club.ann, copy club.bo])
    tab = club.measurer.open_tab("/ballots/3")
    tab.click("Close the ballot")
    expect tab.is_visible("It would pass, and 3 boats would be exempt. 3 members have yet to vote.")

    cast(3, :yes, [copy club.di])
    wait(15s)
    tab.click("Close it")
    expect tab.has_text(css("body"), "The count has just changed.")

    tab.click("Close the ballot")
    tab.set_network(:lost_reply(1))
    tab.click("Close it")
    wait(45s)
    expect tab.texts(css(".outcome")) == [
      "Passed by 3 votes to 0. Of 2 affected owners, 2 voted yes, which is more than half, so 3 boats were put out.",
    ]
    expect tab.is_visible("3 boats of 2 owners stopped qualifying")
      and not tab.is_visible("Your vote")
    expect racing(club.bo) == ["Puffin", "Tern", "Sandpiper", "Merlin"]
  })
}

test "a vote that arrives after the close is refused, and its voter is told" {
  play(() => {
    club = club_with_open_ballot()
    tab = club.ann.open_tab("/ballots/3")
    tab.set_network(:late_request(3s))
    tab.click("Yes")
    close_ballot(3)
    expect becomes_true(20s, () => tab.has_text(css("body"), "This ballot has already ended."))
    tab.set_network(:ok)
    wait(20s)  // The page sends a slow request again, and that copy has to arrive too.
    expect tab.is_visible("Rejected, with 0 for and 0 against. The limits didn't change.")
    expect club.ann.send(Server.ballots.page(3)).votes.is_empty()
  })
}

test "a closed ballot shows the fleet as it was, whatever has happened since" {
  play(() => {
    club = sample_club()
    set_length(club.cy, boat_id(club.cy, "Curlew"), 900)
    tab = club.bo.open_tab("/ballots/1")
    expect charted(tab, "newly_excluded") == ["Curlew"]
    expect tab.has_text(css(".affected"), "Curlew, 1,290 mm")
    expect tab.has_text(css("hgroup"), "Proposed by Bo.")
    expect tab.has_text(css("hgroup"), "Closed by The measurer on Mar 1, 2027")

    tab.visit("/ballots/2")
    expect tab.texts(css(".outcome")) == [
      "Passed by 3 votes to 1. Of 2 affected owners, 1 voted yes, which isn't more than half, so 2 boats were exempted.",
    ]
    expect charted(tab, "newly_excluded") == ["Osprey", "Heron"]
    expect tab.texts(css(".affected .badge")) == ["Voted yes", "Voted no"]
  })
}

test "an owner who hasn't voted isn't made to look like one who voted no" {
  play(() => {
    club = club_with_open_ballot()
    cast(3, :no, [copy club.di])
    tab = club.bo.open_tab("/ballots/3")
    expect tab.texts(css(".affected .badge")) == ["Yet to vote", "Voted no"]
    close_ballot(3)
    wait(15s)
    expect tab.texts(css(".affected .badge")) == ["Didn't vote", "Voted no"]
  })
}

test "an owner who has left still counts, but isn't waited for" {
  play(() => {
    club = three_owners()
    for name in ["Bo", "Di"] { disable(name) }
    number = open_ballot(club.cy, max_length(1_000))
    cast(number, :yes, [copy club.ann, copy club.cy, copy club.measurer])
    tab = club.measurer.open_tab("/ballots/{number}")
    tab.click("Close the ballot")
    expect tab.is_visible("It would pass, and 2 boats would be exempt. Everyone has voted.")
    tab.click("Close it")
    expect tab.has_text(
      css(".outcome"),
      "Passed by 3 votes to 0. Of 2 affected owners, 1 voted yes",
    )
    expect tab.texts(css(".affected strong, .affected .badge"))
      == ["Ann", "Voted yes", "Bo", "Didn't vote"]
  })
}

test "two owners who have the same name are still two owners" {
  play(() => {
    club = club_with_open_ballot()
    _ = club.di.send(Server.account.rename(Edit.of("Di", "Ann")))
    cast(3, :yes, [copy club.di])
    expect club.bo.open_tab("/ballots/3").texts(css(".affected .badge"))
      == ["Yet to vote", "Voted yes"]
  })
}

test "a proposer withdraws a ballot that was a mistake" {
  play(() => {
    tab = club_with_open_ballot().bo.open_tab("/ballots/3")
    tab.click("Withdraw")
    tab.click("Withdraw it")
    expect tab.is_visible("Bo withdrew this before anyone else had voted.")
    tab.visit("/ballots/4")
    expect tab.is_visible("There's no such ballot.")
  })
}

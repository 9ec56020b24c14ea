# Reviews

## 2027-01-09, of cf175cd

I read the server and the page, and tried them in scenes, in Chromium and against the built server:
oddly typed figures and names, the fleet's search and filters, a vote that's changed on a bad
network, forms and dialogs that go out of date, a member who's disabled with a screen up, two
measurers who disable or demote each other at once, overlapping ballots, handovers on either side of
an opening, random presses, a visitor, a kill and a restart, and 2,000 boats with 300 ballots. I saw
no wrong count or exemption, and nothing that reached an outsider.

### Bugs
1. **One ordinary member can stop the club from ever opening another ballot, and take down the first
   screen.**
   - Input: on the built server with its default limits, a member's script registers 2,000 boats of
     900 mm. It proposes a maximum length of 1,000 mm and withdraws it, until that's refused, which
     took 293 rounds. It does the same with 200 of those boats left (1 round) and with 20 (11 rounds),
     and removes the rest. All that took 12 seconds.
   - Right answer: other members can still see the first screen and propose a limit, at the latest
     once that member has been disabled. SPEC.md says that anyone can propose one, and NOTES.md that
     nothing limits how many boats or ballots a member adds.
   - What it did: with one boat on the register and no ballot open, `proposing.propose` gets 413,
     "this needs more than a request's memory limit of 268435456 bytes". `ballots.overview` and
     `proposing.open_ballots`, which the first screen and Propose wait for, get 507 with the same
     words. Disabling the member and restarting changed nothing, and nobody can remove a ballot.
2. **A boat can have a name that shows as nothing, and then there's no link to press for her page.**
   - Input: in "Register a boat", paste just U+200E (a left-to-right mark) or U+202E as her name, with
     a length of 1,200 mm. An owner can also rename a boat to U+200E.
   - Right answer: "Enter a name of up to 60 characters.", as for a space or U+200B, and as for a
     class named U+202E. The app is there to show which boats would be out, and README.md's remedy
     for a boat that holds up a ballot is for a measurer to remove her.
   - What it did: it registered her. Her row in the fleet list has no name, and its link is 0 pixels
     wide, so a measurer can't click through to correct, hand over or remove her. Propose lists her
     as ", 1,200 mm 200 mm over", and her fresh figures hold up the ballot. A member can likewise
     take U+202E as their own name, and then their vote and their boats are listed under nobody.

### For the owner to decide
Each of these follows README.md or NOTES.md, but could hurt a member. I tried them all.
- **A seller can vote the buyer's boat out** (NOTES.md's open question). Tern goes from Bo to Di after
  a ballot opens. Ann and Bo vote yes and Di no, and Tern is Out, on "2 of 2" owners. The ticket would
  have made her Exempt. Once it's closed, the ballot says nothing of the sale.
- **A measurer alone can put every affected boat out.** They take the boats over, open the ballot,
  hand them back, vote yes and close it. There's no quorum or least time, so no owner has to hear.
- **The order of closing can decide an exemption.** Gull is out by weight. One open ballot would let
  her back in, and another is on a length that she's over. With the same votes, she's Exempt if the
  measurer closes the first one first, and otherwise Out. The length ballot doesn't warn her owner.
- **A ballot can be closed on an out-of-date warning.** "Close it" said that 3 boats would be exempt.
  While that was up, one of them was lengthened and another boat was registered, over the limit. The
  question didn't change and the close went through, though it would have warned of both if it had
  been asked afresh.
- **An exemption can shrink with no word of that.** Tern is exempt up to 1,100 mm, but measures 1,050
  when a tighter ballot opens. Its forecast is that she'd be exempt, and she is, up to 1,050 mm.
- **Boats that exist only on paper can outvote real owners.** Two members with no boat at stake each
  registered one a week ahead, and voted the one real owner's boats out. Three did the same in a class
  that they don't sail in, and moving their boats away after the opening didn't undo it.
- **An edit just before a ballot can tip it.** Bo shortened Tern to the limit, which left Ann as the
  only affected owner, so her yes put her boats out.
- **A member can put off a ballot again and again,** by changing a figure after each confirmation.
- **A confirmed boat can be renamed before a ballot.** The new name keeps the measurer's confirmation,
  and wins the exemption.
- **A member can take another's name.** A ballot then lists "Ann" as having voted yes and as yet to
  vote, and the fleet's Owner filter has one entry for them both.

# Reviews

## 2027-01-09, of cf175cd

I read the server and the page, and tried them in scenes, in Chromium and against the built server:
oddly typed figures and names, the fleet's search and filters, a vote that's changed on a bad
network, forms and dialogs that go out of date, a member who's disabled with a screen up, two
measurers who disable or demote each other at once, overlapping ballots, handovers on either side of
an opening, random presses, a visitor, a kill and a restart, and 2,000 boats with 300 ballots. I saw
no wrong count or exemption, and nothing that reached an outsider.

### Bugs
1. **One ordinary member can stop the club from ever opening another ballot, and take down the first
   screen.**
   - Input: on the built server with its default limits, a member's script registers 2,000 boats of
     900 mm. It proposes a maximum length of 1,000 mm and withdraws it, until that's refused, which
     took 293 rounds. It does the same with 200 of those boats left (1 round) and with 20 (11 rounds),
     and removes the rest. All that took 12 seconds.
   - Right answer: other members can still see the first screen and propose a limit, at the latest
     once that member has been disabled. SPEC.md says that anyone can propose one, and NOTES.md that
     nothing limits how many boats or ballots a member adds.
   - What it did: with one boat on the register and no ballot open, `proposing.propose` gets 413,
     "this needs more than a request's memory limit of 268435456 bytes". `ballots.overview` and
     `proposing.open_ballots`, which the first screen and Propose wait for, get 507 with the same
     words. Disabling the member and restarting changed nothing, and nobody can remove a ballot.
2. **A boat can have a name that shows as nothing, and then there's no link to press for her page.**
   - Input: in "Register a boat", paste just U+200E (a left-to-right mark) or U+202E as her name, with
     a length of 1,200 mm. An owner can also rename a boat to U+200E.
   - Right answer: "Enter a name of up to 60 characters.", as for a space or U+200B, and as for a
     class named U+202E. The app is there to show which boats would be out, and README.md's remedy
     for a boat that holds up a ballot is for a measurer to remove her.
   - What it did: it registered her. Her row in the fleet list has no name, and its link is 0 pixels
     wide, so a measurer can't click through to correct, hand over or remove her. Propose lists her
     as ", 1,200 mm 200 mm over", and her fresh figures hold up the ballot. A member can likewise
     take U+202E as their own name, and then their vote and their boats are listed under nobody.

### For the owner to decide
Each of these follows README.md or NOTES.md, but could hurt a member. I tried them all.
- **A seller can vote the buyer's boat out** (NOTES.md's open question). Tern goes from Bo to Di after
  a ballot opens. Ann and Bo vote yes and Di no, and Tern is Out, on "2 of 2" owners. The ticket would
  have made her Exempt. Once it's closed, the ballot says nothing of the sale.
- **A measurer alone can put every affected boat out.** They take the boats over, open the ballot,
  hand them back, vote yes and close it. There's no quorum or least time, so no owner has to hear.
- **The order of closing can decide an exemption.** Gull is out by weight. One open ballot would let
  her back in, and another is on a length that she's over. With the same votes, she's Exempt if the
  measurer closes the first one first, and otherwise Out. The length ballot doesn't warn her owner.
- **A ballot can be closed on an out-of-date warning.** "Close it" said that 3 boats would be exempt.
  While that was up, one of them was lengthened and another boat was registered, over the limit. The
  question didn't change and the close went through, though it would have warned of both if it had
  been asked afresh.
- **An exemption can shrink with no word of that.** Tern is exempt up to 1,100 mm, but measures 1,050
  when a tighter ballot opens. Its forecast is that she'd be exempt, and she is, up to 1,050 mm.
- **Boats that exist only on paper can outvote real owners.** Two members with no boat at stake each
  registered one a week ahead, and voted the one real owner's boats out. Three did the same in a class
  that they don't sail in, and moving their boats away after the opening didn't undo it.
- **An edit just before a ballot can tip it.** Bo shortened Tern to the limit, which left Ann as the
  only affected owner, so her yes put her boats out.
- **A member can put off a ballot again and again,** by changing a figure after each confirmation.
- **A confirmed boat can be renamed before a ballot.** The new name keeps the measurer's confirmation,
  and wins the exemption.
- **A member can take another's name.** A ballot then lists "Ann" as having voted yes and as yet to
  vote, and the fleet's Owner filter has one entry for them both.

## 2027-01-09, of e2b55e9

I looked where the review above didn't, in scenes, in Chromium and against the built server:
- Accounts: joining, inviting and withdrawing with odd or taken addresses, double clicks and two
  staff at People, a session that ends mid-edit, Back after signing out, and adding a new measurer.
- Screens: 400 limits on 40 random fleets, checking the chart's sides and counts, the keyboard on
  Propose, widths of 320 and 390 pixels, markup in names, bad addresses, and another time zone.
- Rules that meet: an exemption under a looser limit, and a measurer's correction during a ballot.
- Data: a log that's cut short, a linked folder, two servers on one folder, and upgrades from
  the first release and from 8dfbbbe, with ballots open and an old tab up.

I saw no wrong count, no lost data and no panic. I didn't try a real mail relay, a release or a
backup. The two bugs above are still open, since no code has changed.

### Bugs
1. **On a phone, People cuts off the address of someone who is waiting, so a stranger can pass for
   a member.**
   - Input: a stranger joins as Margaret Holloway, at margaret.holloway@lakeside-mail.example.net,
     and the real one joins at margaret.holloway@lakeside-yachts.example.org. A measurer opens People
     on a screen 390 pixels wide.
   - Right answer: each whole address can be read before "Let in" is pressed. Anyone can take any
     name, so the address is all that staff have to go by. TICKET.md asks for that in the list of
     buyers, for the same reason.
   - What it did: both rows read "Margaret Holloway, margaret.holloway@lakesid…". Neither a long
     press nor the row's menu shows the rest, and "Let in" asks nothing. The first row was the
     stranger's, who could then read the fleet as a member.
2. **Enter on Propose's slider opens a ballot.**
   - Input: on Propose, click the slider, nudge it with an arrow key, and press Enter.
   - Right answer: nothing is sent, as when Enter is pressed in the figure's field. The screen says
     "Try a figure", and that nobody else sees it until a ballot is opened.
   - What it did: it opened ballot 1, on "Maximum length 972 mm", with no reason and no question.
     That holds up any other ballot on length in the class. It can only be withdrawn until someone
     else votes, and stays in the history for good.
3. **After a limit is loosened, a boat's reason gives a figure that no longer applies, and the wrong
   ballot.**
   - Input: ballot 1 sets a maximum length of 1,000 mm, and exempts Osprey up to 1,100 mm. Ballot 2
     loosens it to 1,200 mm. Her owner changes her to 1,250 mm.
   - Right answer: "50 mm over the maximum length of 1,200 mm (ballot 2)", as for any other boat of
     that length. She may race at up to 1,200 mm, and it's ballot 2's limit that she breaks.
   - What it did: the fleet list and her page say "50 mm over the maximum length of 1,200 mm, and
     only exempt up to 1,100 mm (ballot 1)". That reads as if she had to lose 150 mm, and its one
     link is to a limit that's no longer in force. Her standing, Out, is right.
4. **Propose drops an entered figure at a change of class, if it equals the one that it started on.**
   - Input: One Metre's boats are 1,000 mm long, and Dragon's 650 mm. On One Metre, type 990 and then
     1000, and pick Dragon.
   - Right answer: 1,000. NOTES.md says that a figure that has been entered stays.
   - What it did: the field changed to 650.

### For the owner to decide
Each of these follows README.md or NOTES.md, but could hurt a member. I tried them all.
- **A secretary alone can carry a ballot.** One who was losing by 1 to 2 invited two more addresses
  of their own, voted with them and disabled them. They also disabled the two members who had yet to
  vote. The measurer was told "Everyone has voted", and it passed by 3 to 2. README.md says that the
  app trusts measurers, but not that it trusts secretaries.
- **A measurer's correction during a ballot doesn't reach the exemption.** Wren was entered as
  9,500 mm, and corrected to 950 mm before a maximum of 1,000 mm closed. She's exempt up to 9,500 mm,
  and was Exempt when her owner then made her 2,000 mm. A measurer can only end that by removing her,
  or by a tighter ballot. The other way, a boat that was corrected from 950 to 960 mm was Out under a
  maximum of 900 mm, though its ballot exempted every boat on it.
- **A measurer who is disabled can come back by an invitation that they sent.** One invited a second
  address as a measurer, accepted after being disabled, and disabled the measurer who had done it.
  People lists the invitation, but doesn't say who sent it.
- **Someone who has left still counts as an affected owner.** With Bo disabled before the opening,
  every member voted yes, and all three boats were exempt on "1 of 2". The ballot shows Bo as "Yet to
  vote", while the question about closing it says "Everyone has voted".
- **A ballot from the first release can still lose an owner's say,** as README.md warns. After the
  upgrade, closing a ballot on weight took Ann's boat off an open one on length. Her no stopped
  counting as an owner's, and Bo's boat was Out where she'd have been Exempt. No screen says to close
  that ballot first. One that 8dfbbbe opened kept its list.

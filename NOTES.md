# Notes

## Open questions
1. **Should an invitation end when a measurer raises it above what its sender could send?** It
   doesn't, since the ticket only ends one when the sender's own account or role changes. So a
   secretary's invitation that a measurer has made a measurer's stays the secretary's: it ends if
   the secretary is disabled or demoted, and not if that measurer is. Whoever raises an invitation
   could instead become its sender.

## Rules that always hold

### Who may see and do what
- A visitor, or someone who has joined and is waiting to be let in, sees nothing of the club and
  changes nothing in it.
- A member sees every boat, ballot and vote. They register their own boats, and propose limits and
  vote in any class.
- A secretary is a member who also lets people in, invites them and disables their accounts.
- A measurer is a secretary who also closes ballots, corrects or removes any boat, and gives roles.
- Only a measurer adds, renames or removes a class, moves a boat to another, or hands a boat over.
- Only secretaries and measurers see other people's email addresses.

### Invitations
- Nobody gets in on an invitation whose sender has since been disabled, or lost the right to send it.
- One that hasn't been accepted ends, as if withdrawn, once its sender is disabled, or is given a
  role that couldn't send it as it now stands. Restoring the sender doesn't revive it.
- Its sender is whoever sent it last, and People names them until it's accepted. One that was sent
  before senders were saved has none, and stays whatever happens to them.

### Classes
- Every boat is in exactly one class that exists. Her owner picks it when registering her.
- A class's name has 1 to 40 characters, isn't blank, and differs from the others, ignoring case and
  outer spaces.
- A class is only removed if it has no boats, has never had a ballot, and isn't the last.
- A new class has no limits.
- Each limit, ballot and exemption belongs to one class. The rules below on those and on fresh
  figures hold within a class, going by its boats and limits alone.
- A ballot never changes another class's limits or exemptions, or whether a boat that's in another
  class may race.

### Moving
- A move changes neither a boat's figures, their date nor their confirmation.
- No move changes an exemption, or which boats and owners count on a ballot that has opened.
- The whole move is refused if any of its boats has been removed or moved since it was shown, or
  would stand otherwise than was shown.
- An exemption does nothing for a boat in another class. She still holds it while she's away, and
  it covers her again if she's moved back before it has ended.
- A ballot freezes which boats are in its class. One that's moved out stays on it, her owner still
  counts, and any exemption that she wins waits for her return. One that's moved in is treated like
  one that was registered late.

### Handing over
- A boat only changes hands by a handover, and only to a member who has been let in, has accepted
  any invitation and isn't disabled. That can be the measurer. Her present owner may have left.
- A handover changes nothing of hers but her owner and the record of her latest handover. So it
  neither makes her figures fresh nor confirms them, and a locked name stays locked.
- No handover changes a limit, an exemption, or which boats and owners count on a ballot that has
  opened. So the seller counts on one that was open at the time, and a handover doesn't wait for it.
- From then on the buyer may change or remove her, gets the warnings about her, and counts as her
  owner on each ballot that opens. The seller may do no more to her than any other member.
- A handover is refused if she has been removed, or her owner isn't the one that the measurer was
  shown. An edit to her doesn't stop it.

### Boats
- Nobody registers a boat in someone else's name.
- Anyone but a measurer is refused a new boat while they own 100 or more, in all classes together.
  That doesn't stop a handover or an edit.
- Only a boat's owner or a measurer can change or remove her.
- Only a measurer confirms figures. A confirmation covers those figures until they next change.
- Only a measurer changes the name or sail number of a boat that holds an exemption, or is at stake
  on an open ballot, in any class. Her owner can still change her figures, or remove her.
- A new boat never has the id of one that a ballot or an exemption names, since exemptions go by id.
- A boat may race if she meets each limit of her class, or has an exemption from it that covers her.

### Names
- No text that a member types changes how the text around it reads.

### Limits
- There's one limit of each kind at most, and a passed limit replaces the one of its kind.
- A minimum never exceeds its maximum.

### Ballots
- Several ballots can be open, but only one on each measurement.
- Anyone but a measurer is refused a new ballot if they've opened 50 that are under 24 hours old, in
  all classes together, however those ended.
- A ballot opens with the measurements of every boat in its class, as they are at that moment.
  Neither they nor the proposal ever change afterward.
- A boat is *at stake* on a ballot if it lists her, or if she could join it by being let back in.
- Figures are *fresh* for 168 hours after they're entered, unless a measurer entered them or has
  confirmed them. No ballot opens with fresh figures at stake. Freshness never changes who may race,
  or a ballot that has opened.
- Each member has one vote, however many boats they own. Nobody votes for someone else.
- Nobody casts or changes a vote once the ballot has ended.
- Only a measurer closes a ballot. A ballot that has ended is never changed, reopened or removed.
- However many ballots have ended, members can use every screen, and propose, vote and close.
- The result is what the votes say, and limits and exemptions change only when a ballot passes.

### Exemptions
- A boat is newly excluded if, at her frozen measurements, she may race without the proposed limit
  and couldn't with it.
- A boat that was out at the opening joins an open ballot once each limit that kept her out has been
  loosened to admit her. Limits that come in or are tightened meanwhile are left aside.
- A boat that's on a ballot stays on it, and nothing that's done to a boat after it opens changes
  which boats are on it.
- A passed limit exempts the newly excluded boats unless more than half of their owners voted yes.
  Each owner counts once. Exactly half isn't enough, and an owner who abstains or doesn't vote
  hasn't voted yes.
- Nobody gains an exemption by adding or editing a boat after its ballot has opened. An exemption
  covers the figure that was frozen and anything nearer the limit, and nothing further out.
- Only a looser limit lets a boat race at figures at which she couldn't before.
- A looser limit never puts a boat out.
- An exemption carries over to a looser limit, and ends at a tighter one. A boat that was racing on
  it counts as newly excluded again.
- The Propose screen and an open ballot name each registered boat that isn't on the ballot and whose
  exemption would end, whichever class she's in now. Her owner is warned beside the voting buttons.

## Other rules that a user would notice
- Length is in whole millimeters, weight in grams and sail area in square centimeters, from 1 to
  99,999.
- A limit is a maximum or a minimum for one measurement. A boat that's exactly on it meets it.
- A limit can be loosened, but not repealed.
- A boat still holds an exemption once a looser limit admits her exempted figure. So only a measurer
  renames her, and a tighter limit names her as losing it. But her reason is that of a boat with no
  exemption. If she's in another class, her page says that she holds it, and gives the limit's figure.
- A new club starts with one class, "General", which also has all that was saved before there were
  classes. With only one class, nobody has to pick one.
- The order and the page of the past ballots are kept in the first screen's address.
- Classes are listed alphabetically. Ballots have one run of numbers, and show their class's present
  name.
- Propose starts on the class of the member's earliest boat that's still registered, or else on the
  first. A figure that has been entered stays when another class is picked.
- Only pressing "Open the ballot" opens one, by pointer or by keyboard.
- A boat that has been moved and moved back since a move was shown also stops it. One that's selected
  but is in the new class already is left out of the move.
- If a class is removed while a screen has it picked, the screen asks for another, even if only one
  is left.
- A class's name is saved without its outer spaces, and one that has no visible character is blank.
- A proposal is refused if it's the limit already in force, or would put a minimum above a maximum.
- A limit passes with more yes votes than no. There's no quorum or closing date.
- Members see how each other voted.
- A yes that an owner cast before their boat joined a ballot counts as an affected owner's.
- A member votes yes or no, or abstains, and can change that until the ballot ends. A member who was
  let in after it opened can vote too, and a vote still counts if its voter leaves.
- The proposer can withdraw a ballot until someone else has voted on it. It stays in the history.
- A boat that's removed during a ballot stays on it, and her owner still counts. Her exemptions end
  with her: registering her again doesn't bring them back.
- A measurer can confirm any boat's figures, unless they've changed since they were shown, even if
  they've been changed back. Her page says who last did, and when.
- A measurer who registers a boat or changes any of her figures confirms all three by that. A change
  of name or sail number neither gives a confirmation nor ends one, and nor does a change of role.
- Figures that were saved before there were confirmations go by their date, whoever entered them.
- A boat that's remeasured beyond her exemption can't race, until she's back within it.
- An open ballot also lists the boats of its class that have been added, removed, moved in or moved
  out since it opened, or whose owner or figure for its measurement has changed. It warns of any that
  it would put out with no exemption.
- The measurer picks a buyer from an alphabetical list of names, each with its email address. A
  boat's page tells every member of her latest handover: from whom, by which measurer, and on what
  day. No mail is sent.
- A boat that has been handed over and handed back since the measurer was shown her can still be
  handed over.
- An open ballot names a boat's present owner, but groups its newly excluded boats under the owners
  who count. A ballot that has ended names the owners that it froze, and so does an open one for a
  boat that has been removed.
- Opening or closing a ballot is refused if its newly excluded boats, or its count, are no longer
  the ones that the person was shown. They can look again, and press again.
- A crowded chart draws close boats as one marker with their count, and never groups boats from both
  sides of the limit. Pressing a marker lists its boats. Up to a third of the fleet, if it's far from
  the rest, gathers at the chart's ends, and so does a limit that's out there with them.
- A name or a sail number is shown without its direction overrides or line breaks, and renaming a
  boat drops them for good. One in Hebrew or Arabic still reads from right to left.
- People shows every address whole, at any width from 320 pixels.
- Anyone can change their own name, even to another member's, and old ballots then show the new one.

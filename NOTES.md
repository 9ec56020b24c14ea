# Notes

## Rules that always hold

### Who may see and do what
- A visitor, or someone who has joined and is waiting to be let in, sees nothing of the club and
  changes nothing in it.
- A member sees every boat, ballot and vote. They register, change and remove their own boats, and
  propose limits and vote in any class. Nobody registers a boat or votes in someone else's name.
- A secretary is a member who also lets people in, invites them and disables their accounts.
- A measurer is a secretary who also gives roles, closes ballots, manages the classes, and confirms,
  corrects, moves, hands over or removes any boat. Nobody else does any of those.
- Only secretaries and measurers see other people's email addresses.
- Anyone but a measurer is refused a new boat while they own 100 or more, and a new ballot while 50
  that they opened are under 24 hours old, however those ended. Both counts cover all classes.
- No text that a member types changes how the text around it reads.

### Invitations
- An invitation's sender is whoever sent it last, and People names them until it's accepted.
- One that hasn't been accepted ends, as if withdrawn, once its sender is disabled, or is given a
  role that couldn't send it as it now stands. Restoring the sender doesn't revive it. One that was
  sent before senders were saved has none, and doesn't end in this way.

### Classes and limits
- Every boat, limit, ballot and exemption belongs to exactly one class that exists. The rules below
  hold within a class, so a ballot never changes another class's limits or exemptions, or whether a
  boat that's in another class may race.
- A class's name has 1 to 40 characters, isn't blank, and differs from the others, ignoring case and
  outer spaces.
- A class is only removed if it has no boats, has never had a ballot, and isn't the last.
- A new class has no limits. Limits and exemptions change only when a ballot passes.
- There's one limit of each kind at most, and a passed limit replaces the one of its kind. A minimum
  never exceeds its maximum.
- A boat may race if she meets each limit of her class, or has an exemption from it that covers her.

### Boats
- Figures are *fresh* for 168 hours after they're entered, unless a measurer entered them or has
  confirmed them. A confirmation covers those figures until they next change.
- Only a measurer changes the name or sail number of a boat that holds an exemption, or is at stake
  on an open ballot, in any class. Her owner can still change her figures, or remove her.
- A new boat never has the id of one that a ballot or an exemption names, since exemptions go by id.
- A move changes only her class, and a handover only her owner and the record of her latest
  handover. So she keeps her figures, their date and confirmation, her exemptions and a locked name.
- A move is refused whole if any of its boats has been removed or moved since it was shown, or would
  stand otherwise than was shown.
- A boat only changes hands by a handover, and only to a member who has been let in, has accepted
  any invitation and isn't disabled. It's refused if she has been removed, or her owner isn't the
  one that the measurer was shown. From then on the buyer has an owner's rights and warnings.

### Ballots
- Several ballots can be open, but only one on each measurement.
- A ballot freezes its proposal, and every boat in its class with her figures and her owner. Nothing
  that's done to a boat afterward changes which boats and owners count on it, or wins her an
  exemption. That covers registering, editing, moving, handing over and removing her.
- It *lists* each boat that it newly excludes: at her frozen figures, she may race without the
  proposed limit and couldn't with it. A listed boat stays listed.
- A boat that was out at the opening joins the list once each limit that kept her out has been
  loosened to admit her. Limits that come in or are tightened meanwhile are left aside.
- A boat is *at stake* on a ballot if it lists her, or she could join it in that way. No ballot opens
  with fresh figures at stake.
- Each member has one vote, however many boats they own, and the result is what the votes say.
- A ballot that has ended takes no votes, and is never changed, reopened or removed.
- However many ballots have ended, members can use every screen, and propose, vote and close.

### Exemptions
- A passed limit exempts the listed boats unless more than half of their owners voted yes. Each owner
  counts once. Exactly half isn't enough, and an owner who abstains or doesn't vote hasn't voted yes.
- An exemption covers the figure that was frozen and anything nearer the limit, and nothing further
  out.
- A looser limit never puts a boat out, and exemptions carry over to it. Nothing else lets a boat
  race at figures at which she couldn't before.
- A tighter limit ends the exemptions from the one that it replaces, and a boat that was racing on
  one counts as newly excluded again. The Propose screen and an open ballot name each other
  registered boat whose exemption would end, whichever class she's in now. Her owner is warned beside
  the voting buttons.
- An exemption does nothing for a boat in another class. She holds it while she's away, even if she
  won it then, and it covers her again if she's moved back before it has ended.

## Other rules that a user would notice

### People
- Anyone can change their own name, and old ballots then show the new one.
- A name or a sail number is shown without its direction overrides or line breaks, and renaming a
  boat drops them for good. One in Hebrew or Arabic reads from right to left.

### Classes
- A new club starts with one class, "General". An owner picks a boat's class when registering her,
  unless there's only one.
- If a class is removed while a screen has it picked, the screen asks for another, even if only one
  is left.
- A class's name is saved without its outer spaces, and one that has no visible character is blank.
- Classes are listed alphabetically. Ballots have one run of numbers, and show their class's present
  name.

### Boats
- Length is in whole millimeters, weight in grams and sail area in square centimeters, from 1 to
  99,999.
- A measurer who changes any of a boat's figures confirms all three by that. Confirming is refused if
  they've changed since they were shown, even if they've been changed back. Her page says who last
  confirmed them, and when.
- Figures that were saved before there were confirmations go by their date, whoever entered them.
- A boat's exemptions end when she's removed, and registering her again doesn't bring them back.
- A boat still holds an exemption once a looser limit admits her exempted figure. So only a measurer
  renames her, and a tighter limit names her as losing it. But her reason is that of a boat with no
  exemption. If she's in another class, her page says that she holds it, and gives the limit's figure.
- A boat that has been moved and moved back since a move was shown also stops it. One that's selected
  but is in the new class already is left out of the move.
- The measurer picks a buyer from an alphabetical list of names, each with its email address. The
  buyer can be the measurer, or own 100 boats already, and the seller may have left. An edit since
  the boat was shown doesn't stop a handover, and nor does her being handed over and back.
- A boat's page tells every member of her latest handover: from whom, by which measurer, and on what
  day.

### Proposing
- A limit is a maximum or a minimum for one measurement, and a boat that's exactly on it meets it. It
  can be loosened, but not repealed, and the limit that's in force can't be proposed again.
- Propose starts on the class of the member's earliest boat that's still registered, or else on the
  first.
- Its starting figure is the limit in force, or else one that just admits every boat of the class, or
  else 1,000. Picking another kind of limit always starts afresh. Picking another class keeps the
  figure in the field, unless it equals the starting figure that the screen last filled in. Then it
  changes to the new class's, even if the member typed it.
- A crowded chart draws close boats as one marker with their count, and never groups boats from both
  sides of the limit. Pressing a marker lists its boats. Up to a third of the fleet, if it's far from
  the rest, gathers at the chart's ends, and so does a limit that's out there with them.

### Voting
- A member votes yes or no, or abstains, and can change that until the ballot ends. A member who was
  let in after it opened can vote too, and a vote still counts if its voter leaves.
- A yes that an owner cast before their boat joined a ballot counts as an affected owner's.
- An open ballot also shows the boats of its class that have been added, removed, moved in or moved
  out since it opened, or whose owner or figure for its measurement has changed. It warns of any that
  it would put out with no exemption.
- An open ballot names a boat's present owner, but groups its listed boats under the owners who
  count. A ballot that has ended names the owners that it froze, and so does an open one for a boat
  that has been removed.
- Past ballots include the withdrawn ones. Their order and page are kept in the first screen's
  address.

# Whose Boat Would Be Out

This is a web app in which a model yacht club votes on its measurement limits. Before anyone votes, it shows exactly whose boats a limit would put out.

Members register their boats, each with a class, a length, a weight and a sail area. Any member can propose a limit for a class, such as a maximum length, and the club's measurer closes the ballot once the members have voted. The limit passes if it has more yes votes than no. The boats that it would put out are then exempt, unless more than half of their owners voted yes. The fleet list says why each boat may race.

[NOTES.md](NOTES.md) has the club's rules.

## Starting it

Run this in the project's folder. It saves the club in the folder data/.

    ADMIN_EMAIL=you@example.com ADMIN_PASSWORD=a-long-password stet run --watch

That address and password belong to the club's first measurer, who lets everyone else in. While you try the app in this way it sends no mail, and prints each message in the terminal instead.

## A first ballot

This takes an empty club to an exempt boat. You play two people, so use a private window for the second.

1. Open http://127.0.0.1:8081, and sign in as the measurer, with `you@example.com` and `a-long-password`.
2. In the private window, open the same address and press **Create an account**. Enter `ann@example.com`, the name `Ann` and the password `another-password`, and press **Join**. The terminal prints a code, on the line after "Your code to join". Enter it, and press **Join** again.
3. As the measurer, go to **People**, and press **Let in** beside Ann. Her window shows the club a few seconds later.
4. As Ann, press **Register a boat**. Enter the name `Osprey`, a length of `1100`, a weight of `4000` and a sail area of `6000`, and press **Register**.
5. As the measurer, go to **Propose**, and change the maximum length to `1000`. The screen says that 1 boat of 1 owner would stop qualifying.
6. The ballot can't open yet, because Osprey's figures are *fresh*. So that nobody can edit a boat to suit a ballot, her figures have to stand for a week unless a measurer confirms them. Press **Confirm figures** beside her, and then **Open the ballot**.
7. Press **Yes**, then **Close the ballot**, and then **Close it**. The limit passes by 1 vote to 0.
8. Go to **Fleet**. Ann didn't vote yes, so Osprey's row begins like this:

   | Boat | Owner | Class | Standing | Why |
   |-|-|-|-|-|
   | Osprey | Ann | General | Exempt | Exempt from the maximum length of 1,000 mm, up to 1,100 mm (ballot 1) |

Had Ann voted yes, Osprey would be Out.

A measurer can also invite people at People, and add classes at Classes. On a boat's page, they can move her to another class, or hand her over to a buyer.

## Checking it

    stet prove          # proves the claims
    stet test           # runs the tests, which need Node 22.15 or later, and Chromium
    stet test --scripts # also tries the built server, which needs Python 3.9 or later
    stet accept         # records the stored types, after they change
    stet release        # writes a release of the server, with the page in it, to out/

## What's proved
The counting, the exemptions and who may change a boat, a class or a ballot are proved, so they hold for every input. What the screens show is only tested.

A ballot *lists* the boats that its limit would newly exclude. A boat is *at stake* on it if it lists her, or would once another ballot let her race again. Its *affected owners* are those who owned the listed boats when it opened, even if they've sold them since.

These are proved of every change to the saved data, and checked again as each is saved (src/rules.stet):
- Only someone who has been let in changes a boat, a ballot or a vote.
- Only a measurer adds, renames or removes a class, or moves a boat. A move changes nothing else of hers.
- A change to a boat, such as a move or a handover, changes no ballot, vote, limit or exemption. A change to a ballot changes no boat.
- A new boat belongs to whoever registered her, and only her owner or a measurer changes or removes her.
- Only a measurer registers a boat while they own 100 or more, or opens a ballot while 50 that they opened are under 24 hours old.
- Only a measurer hands a boat over, and only to a member who has been let in, has accepted any invitation and isn't disabled. That records the seller, the measurer and the time, and changes nothing else of hers, such as her figures, their confirmation or her class.
- New figures are dated when they're saved, and that date stays until they next change. Only a measurer confirms them, in their own name, and a confirmation never carries over to other figures.
- Only a measurer changes the name or sail number of a boat that holds an exemption, or is at stake on an open ballot, in any class. Finding which boats those are is only tested.
- No ballot opens with a boat at stake whose figures are unconfirmed and under 168 hours old.
- A ballot opens on a copy of every boat in its class and no other, and lists just those that its limit newly excludes. Its class, its limit and that frozen copy, with each boat's owner, never change.
- Each member has one vote, which only they can cast, and only while the ballot is open.
- A ballot ends once. Only a measurer closes it. Only its proposer withdraws it, and only until someone else has voted.
- Nobody is saved as an invitation's sender but whoever made that change. That every invitation gets a sender is only tested.
- A new class has no limits. A class's limits and exemptions change only when one of its own ballots closes, to what that ballot's frozen fleet and all of its saved votes give.

These are proved of all the saved data, and checked again at each change and when a new release starts (src/invariants.stet):
- The club has a class, and every boat and every ballot is in one that exists.
- A class has one limit of each kind at most, and a minimum never exceeds its maximum.
- In each class, one ballot at most is open on a measurement, and its limit doesn't contradict one in force.

These are proved of closing a ballot, for any fleet, limits and votes of its class (src/counting.stet, src/guarantees.stet and share/):
- A boat may race exactly when, for every limit, the figure that it's about is within the limit or within her own exemption from it.
- When a boat is outside a limit, the figure that her reason goes by is exactly as far as that limit lets her go, and it's only her exemption's if that goes further than the limit. Putting that into words is only tested.
- The count has the right numbers of yes and no votes, abstentions, newly excluded boats, affected owners, and affected owners who voted yes. Each owner counts once.
- A limit passes exactly when it has more yes votes than no. It replaces the one of its kind, and no other limit comes, goes or changes.
- A newly excluded boat is then exempt, at her frozen figure, exactly when no more than half of the affected owners voted yes. Unless more than half did, every boat that could race at her frozen figures still can.
- A new exemption only goes to a newly excluded boat. So a boat that races outside a tighter limit was on its ballot, and is no further out than she was there.
- A looser limit puts no boat out, and one that it admits may race again unless another limit stops her. No other ballot lets a boat race at figures at which she couldn't before.
- When a ballot passes, a boat that it doesn't list loses just the exemption that the app said would end, if any. Showing that warning is only tested.
- The outcome (rejected, passed, boats exempt or boats out) is what happens to the limits, and to the boats at their frozen figures. A boat that has been added or changed since the opening can still be put out.

These are proved of a ballot that's open while any number of others in its class close (src/overlapping.stet):
- Which boats it lists depends only on its frozen figures and on which limits have passed. Adding or editing a boat can't change the list, even by swaying another ballot's exemptions.
- A listed boat stays listed. One that was out at the opening joins the list exactly when this limit would bar her, and each limit that kept her out has been loosened to admit her. So the order in which ballots are closed can decide whether she's exempt.
- The boats at stake stay the same, and no other boat is ever listed.

These are proved of the calls that members make:
- Registering, confirming, moving, handing over or removing boats, removing a class, proposing, voting, closing and withdrawing are each accepted exactly when the club's rules allow it, and what the person decided on hasn't changed since it was shown.
- A ballot only opens on the list of boats that its proposer was shown, and only closes on the count and the list that the measurer was shown. Neither is stopped by a new warning about a boat that has been added or changed, or would lose an exemption.
- A new boat, a proposal and a vote are saved as they were sent. New figures are saved with the time and with who entered them, and come confirmed exactly when that's a measurer.
- A move takes just the boats that were shown to the class that was chosen. It's refused whole if any of them has been removed or moved since, or would stand otherwise there.
- A handover gives just that boat to the member who was picked. It's refused if she has been removed, is theirs already, or has another owner than was shown. It changes no limit, exemption, ballot or vote, nor whether any boat may race.
- Closing a ballot changes no other class's limits or exemptions, nor whether a boat that's in another class may race.
- Someone who is waiting to be let in is refused each call about classes, boats, ballots and votes, in the same way whatever the club has saved (src/privacy.stet). They're refused the list of voters too, and anyone but a measurer is refused the list of buyers.

The compiler also checks that a saved vote can only be read by the rules or for someone who has been let in, and that no change skips the proofs.

### Where the proofs stop
- They take Stet's store, accounts and sign-in on trust, and say nothing of a call that panics.
- The rules about changes don't cover what an earlier release saved. An old ballot may have opened on fresh figures, and a boat that was renamed before names were locked keeps her exemptions. The proofs about overlapping ballots don't cover one that was opened before the app saved the limits with it.
- "Shown" means what the page tells the server that it showed. That those are the same is only tested.
- A call that's "accepted" can still be refused by sign-in, the checks below or the server's memory limit. That ballots which have ended don't use up a request's memory is only tested.
- The proofs about overlapping ballots are of the counting. They take as given what the lists above prove of the saved data, such as that one ballot at most is open on a measurement.
- The proof about people who are waiting covers the calls that src/privacy.stet lists, and not how long a reply takes.

## What's checked at each change, but not proved
- A new boat never takes the id of one that a ballot or an exemption names.
- Only secretaries and measurers set someone else's name.
- No two classes have the same name, ignoring case and outer spaces.
- No invitation stays open once its sender has been disabled, or given a role that couldn't send it.

## What's only tested
- A fair edit to a boat is accepted and saved as it was typed, apart from a new name's direction controls and line breaks. An out-of-date one is refused.
- A fair name for a class is accepted, and one that only looks blank is refused.
- What was saved before there were classes opens in General, unchanged. src/upgrade.tests starts on data that the last such release wrote.
- A club with a long history can use every screen and hold a ballot. src/long_history.tests gives each request little memory, and test/long_history.py runs the built server on 400 ballots of 2,000 boats. slow/stuck_club.sh does that on a club that was stuck under an earlier release, and isn't run with the other tests.
- Just the right invitations end, and their links then don't work. src/invitations.tests compares them with a plain model.
- The queries hand the page the right classes, boats, votes and counts. They warn of each boat that a ballot would put out, or whose exemption it would end, without listing her. src/model.tests compares the boats, counts, warnings and refusals with a plain model, over random seasons of edits, moves, handovers and overlapping ballots.
- The measurer is offered the right buyers, a boat's page tells of her latest handover, and an open ballot names and warns her buyer.
- Visitors and people who have left see nothing of the club. Only secretaries and measurers see email addresses or let people in, and only measurers give roles.
- The screens show the right things, by the right class's limits. That includes the chart and the words for why a boat may race. Only the choice of Qualifies, Exempt or Out for given figures and limits is proved.
- People shows every address whole, at any width from 320 pixels. On Propose, only pressing "Open the ballot" opens one.
- No name changes how the text around it reads, and no marker on the chart hides another.
- The app copes with screens that are out of date, people who act at once, lost replies, crashes and restarts.
- The example above works. src/first_ballot.tests follows its steps.

## Known limits

### Whom it trusts
- **It trusts measurers.** One can enter or confirm any figures, and rename, move or hand over any boat, even their own. Neither the seller nor the buyer is asked, or sent mail. There's no quorum, least time or closing date, so one measurer could put boats out alone: they take them over, open a ballot, hand them back, vote yes and close it. Measurers can demote or disable each other.
- **It trusts secretaries,** who can add voters and disable them. One could carry a ballot by inviting addresses of their own, or by disabling members who have yet to vote.
- **It trusts figures that have stood for a week.** Members who register boats that exist only on paper that far ahead can outvote the real owners, or get an exemption, unless a measurer corrects them first.
- **It trusts an owner's choice of class.** Nothing tests that a boat belongs there, and she can give her owner a say in its exemptions. A measurer can move her, but she stays on any ballot that has opened.
- **It knows a boat only by her name, sail number and figures.** An owner can sail another hull under an exempt boat's name and number. They can also rename a boat at any time before she's at stake, and she keeps her confirmation. Only someone at the lake can tell.

### Ballots and exemptions
- **An edit just before a ballot can take a boat off it,** and so can removing her. Her fresh figures aren't at stake, so it opens. That leaves one affected owner fewer, which can tip the majority of the rest.
- **A member can put off a ballot** by entering figures that would be at stake, and again after each confirmation. A measurer can remove the boat, and a secretary can disable the account.
- **A seller can vote the buyer's boat out.** If she's handed over after a ballot opens, the seller still counts as her owner. Once it's closed, the ballot says nothing of the sale.
- **Someone who has left still counts as an affected owner,** who hasn't voted yes. The ballot shows them as "Yet to vote", even while the question about closing it says "Everyone has voted".
- **The order of closing can decide an exemption.** If one open ballot would let a boat back in, she only joins another if that first one is closed before it. Until then, the other doesn't warn her owner.
- **A ballot can be closed on an out-of-date warning.** If a boat is added or changed while the measurer is being asked, the question doesn't mention her, and the close goes through.
- **An exemption can shrink with no word of that.** A tighter ballot exempts a boat at the figure that it froze. So one that was exempt up to 1,100 mm, but measures 1,050 mm, is then only exempt up to 1,050 mm.
- **A measurer's correction during a ballot doesn't reach the exemption.** A boat that was frozen at 9,500 mm by mistake is exempt up to that, until she's removed or a tighter limit passes. One that's corrected to a figure further out than her frozen one is Out.
- **A ballot that was opened before the app saved the limits with it can lose a boat from its list** when another is closed, and her owner's say goes with her. No screen says so, so close that ballot first.

### Accounts
- **Changing an invitation's role doesn't change its sender.** If a measurer makes a secretary's invitee a measurer, the invitation ends if that secretary is disabled, and not if that measurer is.
- **Disabling or demoting someone doesn't end an accepted invitation, or one from before senders were saved.** So look through People afterward for accounts that they brought in.
- **A member can take another's name.** A ballot then shows that name twice, and the fleet's Owner filter has one entry for them both.

### Bugs
- **A name can show as nothing,** if it's only an invisible character such as U+200E. The fleet list then has no link to press for that boat's page. A member can take such a name too.
- **Propose drops a typed figure at a change of class,** if it equals the one that the screen started on.
- **A member's script can cost the server seconds,** by sorting the past ballots on many made-up fields.

## Finding your way
- share/ says what a limit is and who may race. The server and the page both use it.
- src/ is the server. Start with state.stet, which has the stored types, rules.stet, which says how they may change, and access.stet, which says who may do what. src/state/ has the lookups, and has the store run those rules.
- The tests of the screens are in src/ too, since they run against the real server. src/helpers/ has the helpers that the tests share.
- site/ is the page, which starts in site/src/app.stet.

The page uses Stet's look, data tables, dialogs, menus, popovers, toasts, tooltips, avatars and icons, and its combobox for picking a buyer. The chart is drawn by hand, since Stet has no part for charts. Its slider is the browser's own, since widgets/range_slider has two thumbs. The choice of limit uses the look's segmented buttons and not widgets/tabs, since it's a form's input and not a set of panels. A class is picked with the browser's own select and not widgets/combobox, since a club has too few to search.

## Putting it online
Stet's pages are experimental.

For a hosting service, run `stet release --verify --target x86_64-linux-gnu` and then `stet deploy docker`, which adds a Dockerfile and out/backup. Ship everything in out/, and give it these settings. `stet doc DEPLOY BACKUPS` has the rest.
- HOST=0.0.0.0 serves other machines, and PORT is 8080 by default. HOSTS lists the names that people call it by, separated by commas, such as notes.example.com or a router's nas.lan or nas.fritz.box. The server refuses any other, apart from an address or a local name such as localhost.
- STET_BEHIND_PROXY=https says that a proxy in front of it handles TLS. With no proxy, as on a local network, set it to `none`. Passwords and cookies then travel unencrypted.
- DATA is the folder that it saves in, which has to be on a disk that lasts. After the first start, set DATA_THERE=1, so that it won't start empty if that disk is missing. Back it up with `out/backup --from FOLDER --to NEW_FOLDER`, and never with cp.
- Every ballot stays in the server's memory, with its copy of the fleet. If the saved data reaches three quarters of STET_MEMORY, which is all of the machine's by default, nothing more can be added until it's given more.
- Take a backup before the first release that has classes, handovers or invitations' senders, since an earlier one won't start on what it saves.
- ADMIN_EMAIL and ADMIN_PASSWORD add a measurer. Use an address that's yours, since its mail can reset the password. If no measurer can sign in, a new address adds another.
- SMTP is the mail relay's HOST:PORT, and SMTP_LOGIN is user:password@HOST if it needs a login. MAIL_FROM is the sender's address, and SITE_URL is where a mail's links lead.

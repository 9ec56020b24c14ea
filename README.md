# Whose Boat Would Be Out

A web app in which a model yacht club votes on measurement limits, and sees whose boats each would exclude.

Members register their boats' length, weight and sail area. Any of them can slide a limit along a chart of the fleet, and open a ballot on it, which freezes every boat's measurements. Members vote, and the measurer closes the ballot. If it passes, the newly excluded boats are exempt unless more than half of their owners voted yes. The fleet list says why each boat may race. [NOTES.md](NOTES.md) has the rules in full, and the questions that the brief left open.

## Starting it

    ADMIN_EMAIL=you@example.com ADMIN_PASSWORD=a-long-password stet run --watch

Open http://127.0.0.1:8081 and sign in with those, as the club's first measurer. Others create an account and wait for you to let them in at People, or you invite them there. `stet run` prints the mail that it would send. The server also starts with no settings, but then there's nobody to let anyone in.

    stet prove          # proves the claims
    stet test           # runs the tests, which need Node 22.15 or later, and Chromium
    stet accept         # records the stored types, after they change
    stet release        # writes a release of the server, with the page in it, to out/

## What's proved
Of every change to the saved data, and checked again as each is saved (src/rules.stet):
- Only someone who has been let in changes a boat, a ballot or a vote.
- A boat never changes hands, and only her owner or a measurer changes or removes her.
- A ballot opens on a copy of the fleet as it is. That copy and the proposed limit never change.
- Each member has one vote, which only they can cast, and only while the ballot is open.
- A ballot ends once. Only a measurer closes it, and only its proposer withdraws it.
- Limits and exemptions change only when a ballot closes, to what the count of its frozen fleet gives.

Of that count, for any fleet, limits and votes (src/counting.stet and share/rulebook.stet):
- A limit passes exactly when it has more yes votes than no, and leaves limits of other kinds alone.
- A newly excluded boat may then race, at her frozen figures, exactly when no more than half of the affected owners voted yes. Each owner counts once.
- Unless more than half did, every boat on the ballot that could race at her frozen figures still can.
- A new exemption only goes to a newly excluded boat, and is for her frozen figure. It doesn't cover a figure further outside the limit.
- A looser limit newly excludes no boat.

The compiler also checks that a saved vote can only be read by the rules, or for someone who has been let in. The proofs take Stet's store and accounts on trust.

## What's only tested
- Reading the fleet and one ballot's votes out of their tables, to hand to the count.
- That each limit is compared with the right measurement, and that a boat has to satisfy all of them.
- That fair requests are accepted, and that a vote or a figure is saved as it was sent.
- That exemptions carry over to a looser limit, that a ballot can't be withdrawn once someone else has voted, and which proposals are refused.
- That strangers see nothing of the club, that only secretaries and measurers see email addresses, and who may let people in or give roles.
- All that the screens show, including the chart and the boats that have changed since a ballot opened.
- Screens that are out of date, people who act at once, lost replies, crashes and restarts.

The app takes members' word for their measurements, though a measurer can correct them. Measurers can demote or disable each other.

## Finding your way
- share/ says what a limit is and who may race. The server and the page both use it.
- src/ is the server. Start with state.stet, which has the data, and access.stet, which says who may do what. The tests of the screens are here too, since they run against the real server.
- site/ is the page, which starts in site/src/app.stet.

The page uses Stet's look, data tables, dialogs, menus, toasts, tooltips, avatars and icons. The chart is drawn by hand, since Stet has no part for charts. Its slider is the browser's own, since widgets/range_slider has two thumbs. The choice of limit uses the look's segmented buttons and not widgets/tabs, since it's a form's input and not a set of panels.

## Putting it online
Stet's pages are experimental.

For a hosting service, run `stet release --verify --target x86_64-linux-gnu` and then `stet deploy docker`, which adds a Dockerfile and out/backup. Ship everything in out/, and give it these settings. `stet doc DEPLOY BACKUPS` has the rest.
- HOST=0.0.0.0 serves other machines, and PORT is 8080 by default. HOSTS lists the names that people call it by, separated by commas, such as notes.example.com or a router's nas.lan or nas.fritz.box. The server refuses any other, apart from an address or a local name such as localhost.
- STET_BEHIND_PROXY=https says that a proxy in front of it handles TLS. With no proxy, as on a local network, set it to `none`. Passwords and cookies then travel unencrypted.
- DATA is the folder that it saves in, which has to be on a disk that lasts. After the first start, set DATA_THERE=1, so that it won't start empty if that disk is missing. Back it up with `out/backup --from FOLDER --to NEW_FOLDER`, and never with cp.
- ADMIN_EMAIL and ADMIN_PASSWORD add a measurer. Use an address that's yours, since its mail can reset the password. If no measurer can sign in, a new address adds another.
- SMTP is the mail relay's HOST:PORT, and SMTP_LOGIN is user:password@HOST if it needs a login. MAIL_FROM is the sender's address, and SITE_URL is where a mail's links lead.

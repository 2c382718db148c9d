# Hotline Nights Owed

Tractor dealers share a harvest hotline's night duty. Each spreads the same number of points, in secret, over the nights that they'd least like to work. When the coordinator closes scoring, each night's credit becomes a base plus all of its points, and the dealers owe the total in proportion to the machines that they've sold. They then claim nights, first come first served, until they've covered what they owe.

A dealer can also give a night back or ask for cover, and a coordinator can fill the gaps. Dealers get email when something needs them, and the nights download as a spreadsheet or a calendar file. NOTES.md has the rules, and the questions that the brief left open.

## Starting it

    ADMIN_EMAIL=you@example.com ADMIN_PASSWORD=a-long-password stet run --watch

Open http://127.0.0.1:8081 and sign in as that coordinator. Invite dealers under People: `stet run` prints each mail, with its link. Then create a season, enter the dealers' sales, and open scoring. This and the tests need Node 22.15 or later.

    stet prove             # proves the claims
    stet test --scripts    # runs the tests, some of which need Chromium or Python 3

## What's proved
These are proved for every change that the server can make:
- Once scoring has closed, a season's credits, obligations and sales never change, and it's never reopened or deleted.
- The obligations add up exactly to the credit of all the nights, and each is less than one credit from the dealer's exact share.
- A claimed night never passes straight to another dealer unless its holder has asked for cover. Only its holder or a coordinator can free it, and only a closed season's dealers hold its nights.
- Only a dealer sets their own scores, only while scoring is open, and they spend exactly the season's points.
- Only a coordinator changes a season, and its nights, points and base credit are fixed once scoring opens.

These are proved of one function each:
- `access.ballot` gives another dealer's scores only after the close, and only to that season's dealers and to coordinators. The compiler checks that nothing else opens a saved ballot, apart from closing and the store's rules.
- `access.season` opens a season to coordinators, to its own dealers once scoring has opened, and to nobody else.
- `settle` makes each credit the base plus the points on the ballots that it's given. That those were the right ballots is checked on every close, and isn't proved.
- `check_claim` accepts a claim exactly when scoring has closed, and the night is in the season, isn't over, and is open or offered by another dealer. That the claim is then saved is only tested.

The proofs take Stet's store and its other libraries at their word.

## What's only tested
- That no reply gives away the scores before the close. A test plays one scene with two different ballots, and compares all that the others are sent. Whoever can read the server's disk can read the scores.
- When a night is over, and the 7 days of notice for giving one back.
- What each dealer has left to cover, who gets a credit that's left over from rounding, and that selling more never means owing less.
- Everything on the page, the activity list, the mail, the downloads and the accounts.
- Races, lost replies, crashes and restarts, in a simulation. test/largest_season.py also runs 366 nights and 30 dealers through the built server.

## Finding your way
- src/ is the server. Start with season.stet for the data, state.stet and rules.stet for what every change has to keep, access.stet for who may see what, and settlement.stet for the arithmetic.
- site/src/ is the page, which starts in app.stet. share/ has what both sides use.
- The page uses Stet's look, data tables, dialogs, menus, toasts and combobox. It leaves widgets/tabs, because a season's tabs are links to screens with their own addresses. It leaves the data table's grid for the sales, because those are saved together as one form, which asks before overwriting another coordinator's edit.

## Putting it online
Stet's pages are experimental.

For a hosting service, run `stet release --verify --target x86_64-linux-gnu` and then `stet deploy docker`, which adds a Dockerfile and out/backup. Ship everything in out/, and give it these settings. `stet doc DEPLOY BACKUPS` has the rest.
- HOST=0.0.0.0 serves other machines, and PORT is 8080 by default. HOSTS lists the names that people call it by, separated by commas, such as notes.example.com or a router's nas.lan or nas.fritz.box. The server refuses any other, apart from an address or a local name such as localhost.
- STET_BEHIND_PROXY=https says that a proxy in front of it handles TLS. With no proxy, as on a local network, set it to `none`. Passwords and cookies then travel unencrypted.
- DATA is the folder that it saves in, which has to be on a disk that lasts. After the first start, set DATA_THERE=1, so that it won't start empty if that disk is missing. Back it up with `out/backup --from FOLDER --to NEW_FOLDER`, and never with cp.
- ADMIN_EMAIL and ADMIN_PASSWORD add a coordinator. Use an address that's yours, since its mail can reset the password. If no coordinator can sign in, a new address adds another. Any coordinator can demote or disable the rest.
- SMTP is the mail relay's HOST:PORT, and SMTP_LOGIN is user:password@HOST if it needs a login. MAIL_FROM is the sender's address, and SITE_URL is where a mail's links lead. Without these, nobody can be invited. To try a built server on your own machine, SMTP=log prints the mail instead.

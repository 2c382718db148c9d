# Hotline Nights Owed

This is a web app for tractor dealers who share the night duty on a harvest hotline. Some nights are worse than others, so it lets the dealers decide together what each one is worth.

A coordinator invites one account for each dealership, sets up a season of nights, and enters how many machines each dealer has sold. Every dealer then spreads the same number of points, in secret, over the nights that they'd least like to work. When the coordinator closes scoring, each night's credit becomes a base amount plus all of its points, and the dealers owe the total in proportion to their sales. They claim nights, first come first served, until they've covered what they owe.

The coordinator can also have the nights dealt in turns first, from each dealer's secret wish list. A dealer can give a night back or ask for cover, and the coordinator can fill the gaps. Dealers get email when something needs them, and can download the nights as a spreadsheet or a calendar file. NOTES.md has the detailed rules.

## Trying it
You need Stet, and Node 22.15 or later. Start the server from this folder. It saves in data/, and prints each mail instead of sending it.

    ADMIN_EMAIL=you@example.com ADMIN_PASSWORD=a-long-password stet run

1. Open http://127.0.0.1:8080, and sign in with that address and password. You're the coordinator.
2. Under People, invite Ann at ann@example.com and Bo at bo@example.com. The server prints a link for each.
3. Under Seasons, press "New season". Name it Wheat, and make tomorrow its first night and two days after that its last. Leave the 100 points and the base credit of 10, and press "Create season".
4. Enter 30 machines for Ann and 20 for Bo, and press "Save sales". Their shares are 60% and 40%. On the Nights tab, press "Open scoring" and confirm.
5. Open Ann's link, choose a password, and sign in as her. Open Wheat, put 0, 40 and 60 points on its three nights, and press "Hand in scores". Do the same with Bo's link, and give him 20, 0 and 80.
6. Sign out, and sign in as yourself. Open Wheat, press "Close scoring" and confirm. The nights are now worth 30, 50 and 150 credits. Of those 230, the Dealers tab shows that Ann owes 138 and Bo owes 92.
7. Sign out, and sign in as Ann. Open Wheat, pick the second night, and press "Claim this night". It now says "You", and she has 88 left to cover.

## What's proved
`stet prove` proves these of the server, for every input. The first four are the promises in SPEC.md.
- **Scores stay hidden until the close,** even from a coordinator. Only four requests can read scores, and none of their replies depends on scores that the caller may not see. Nor do the calendar, the standings, the overview or the activity list.
- **Credits never change afterward.** Each is the base plus the points of the season's dealers. A closed season keeps its credits, obligations and sales, and is never reopened or deleted.
- **The obligations add up exactly** to the credit of all the nights, and each is less than one credit from the dealer's exact share.
- **Only the first claim gets a night.** It stays that dealer's unless they ask for cover, or they or a coordinator free it.
- Only a coordinator changes a season, and only a dealer sets their own scores or wish list, before the deadline.
- A dealer can't change a night that has begun, or give one back less than 7 days before it. They can't claim an open night ahead of the deal, or one that's 7 or more days away once their share is covered.
- The calendar and the standings have the saved figures, and only open to coordinators and the season's dealers. What a dealer has left is their obligation, less the credit of the nights that they hold.
- Wish lists stay hidden in the same way as scores, even after the deal, though its turns hint at them. A reminder's list is only queued for its own dealer, and nobody is reminded twice within an hour for one season.
- A season is dealt at most once. The deal only gives a dealer open nights from their own list, and the function that works out the turns follows the rule in NOTES.md.
- Claiming, giving back, asking for cover, handing in, closing, moving the deal and reminding are each accepted exactly when their conditions are met. Those are stated at the top of each one's function.
- Disabling a dealer frees just their nights that haven't begun. An invitation changes no existing account's name or role, and an address can't be changed once its invitation is accepted.

The proofs trust Stet's libraries, including the store and the sign-in, and take it as given when a night begins and ends and when noon is. They cover this build's changes, in calls that return. A panic isn't ruled out, but it saves nothing.

A few rules aren't proved, but are checked on every save, and could refuse a request that's otherwise valid. Only a coordinator sets someone else's name, no two names are alike, and a disabled dealer is only given nights that are over. The activity list only grows, by at most 100 lines for one dealer and night.

## What's only tested
`stet test --scripts` runs the tests, some of which need Chromium or Python 3. Whatever isn't listed above is at most tested, and these are the main parts.
- **The page, the mail, the downloads and the activity list's wording.** That includes mail reaching the right address, outlasting an outage, and being dropped once it's no longer true.
- **That no other route or mail gives away scores or a wish list.** The tests play a scene twice with different secrets, and compare what everyone else is sent.
- **The deal from end to end:** that it runs on time, works its turns out from the saved lists, and saves them all. Whole seasons are compared with a plain model, with a deal and without.
- **The clock:** that a night runs from 6 pm to 6 am, and a deal is at noon, in the season's zone.
- **Accounts and setting up,** and when an assignment, a freeing or a disabling is accepted.
- **Races, lost replies and crashes,** in a simulation. One script also runs 366 nights and 30 dealers through the built server, and src/readme.tests follows the example above.

The tests' summary lists three things as "Not tested". Two are a dealer's tries at opening and closing scoring, which a scene in src/access.tests makes instead. The third is that the search for leaked email addresses doesn't try every combination of two queries' inputs.

## Finding your way
- src/ is the server. Start with season.stet for the data, state.stet and rules.stet for what every change has to keep, and access.stet for who may see what. The arithmetic is in settlement.stet, standings.stet and turns.stet, and the proofs that secrets stay hidden are in privacy.stet.
- site/src/ is the page, which starts in app.stet, and share/ has what both sides use. With `stet run --watch`, the page is at port 8081 and follows your edits.
- The tests are in src/, beside what they test, and the helpers that they share are in src/testing/. AGENTS.md says what to keep in mind as you change things.
- The page uses Stet's look, data tables, sortable lists, dialogs, menus, toasts and combobox. It leaves widgets/tabs, because a season's tabs are links to screens with their own addresses. It leaves the data table's grid for the sales, because those are saved together as one form, which asks before overwriting another coordinator's edit. After a close or a deal it leaves `drafts.UnsavedDrafts`, which can't say that unsent work didn't count.

## Putting it online
Stet's pages are experimental.

For a hosting service, run `stet release --verify --target x86_64-linux-gnu` and then `stet deploy docker`, which adds a Dockerfile and out/backup. Ship everything in out/, and give it these settings. `stet doc DEPLOY BACKUPS` has the rest.
- HOST=0.0.0.0 serves other machines, and PORT is 8080 by default. HOSTS lists the names that people call it by, separated by commas, such as notes.example.com or a router's nas.lan or nas.fritz.box. The server refuses any other, apart from an address or a local name such as localhost.
- STET_BEHIND_PROXY=https says that a proxy in front of it handles TLS. With no proxy, as on a local network, set it to `none`. Passwords and cookies then travel unencrypted.
- DATA is the folder that it saves in, which has to be on a disk that lasts. After the first start, set DATA_THERE=1, so that it won't start empty if that disk is missing. Back it up with `out/backup --from FOLDER --to NEW_FOLDER`, and never with cp.
- ADMIN_EMAIL and ADMIN_PASSWORD add a coordinator. Use an address that's yours, since its mail can reset the password. If no coordinator can sign in, a new address adds another. Any coordinator can demote or disable the rest.
- SMTP is the mail relay's HOST:PORT, and SMTP_LOGIN is user:password@HOST if it needs a login. MAIL_FROM is the sender's address, and SITE_URL is where a mail's links lead. Without these, nobody can be invited. Mail about a season that the relay refuses is tried again every few minutes for as long as it's true, so if a mailbox is gone for good, disable its account. A reminder has its dealer's wish list, and a reply or a bounce may quote it, so MAIL_FROM shouldn't be a mailbox that a coordinator or a dealer reads. To try a built server on your own machine, SMTP=log prints the mail instead.

Whoever can read the server's disk can read the scores and the wish lists, and whoever can read its mail can read a reminded dealer's list. Until a dealer has accepted their invitation, a coordinator could send its link to an address of their own, and so take the account.

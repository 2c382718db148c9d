# Hotline Nights Owed

Tractor dealers share a harvest hotline's night duty. Each spreads the same number of points, in secret, over the nights that they'd least like to work. When the coordinator closes scoring, each night's credit becomes a base plus all of its points, and the dealers owe the total in proportion to the machines that they've sold. The coordinator may have the nights dealt in turns, from each dealer's secret wish list, and can remind a dealer of theirs by mail. Dealers then claim open nights, first come first served, until they've covered what they owe.

A dealer can also give a night back or ask for cover, and a coordinator can fill the gaps. Dealers get email when something needs them, and the nights download as a spreadsheet or a calendar file. NOTES.md has the rules, and any open questions.

## Starting it

    ADMIN_EMAIL=you@example.com ADMIN_PASSWORD=a-long-password stet run --watch

Open http://127.0.0.1:8081 and sign in as that coordinator. Invite dealers under People: `stet run` prints each mail, with its link. Then create a season, enter the dealers' sales, and open scoring. This and the tests need Node 22.15 or later.

    stet prove             # proves the claims
    stet test --scripts    # runs the tests, some of which need Chromium or Python 3

## What's proved
**Of every change that the server can make.** These are also checked as each one is saved.
- A night's credit is the base plus the points of exactly the dealers who are in the season when it closes.
- The obligations add up exactly to the credit of all the nights, and each is less than one credit from the dealer's exact share. A leftover credit goes to whoever was rounded down the most, or in a tie to whoever is earlier in the season's list.
- Once scoring has closed, a season's credits, obligations and sales never change, and it's never reopened or deleted.
- A claimed night never passes straight to another dealer unless its holder has asked for cover, and nobody else can ask for them. Only its holder or a coordinator can free it.
- Only a closed season's dealers hold its nights, and only a coordinator or the deal puts one in someone else's name. A dealer can't change a night that has begun, or give one back that's less than 7 days away.
- A dealer whose share is covered can't claim an open night that's 7 or more days away.
- A deal is only set at the close, for a noon that's still to come, on the first night's date at the latest. Only a coordinator can put it off or hold it early, and only before that noon.
- A season is dealt at most once. While its deal is waiting, only a coordinator can fill an open night.
- In its season, the deal only gives a dealer nights from their own list that are open and haven't begun.
- Only a dealer sets their own wish list, and only before the deal. It has only the season's nights, and none twice.
- Only a coordinator reminds a dealer, and nobody is reminded twice within an hour for one season. That goes by when the button is pressed, so mails that were held up can still arrive together.
- Only a dealer sets their own scores, only while scoring is open, and they spend exactly the season's points. A deleted season's scores go with it.
- Only a coordinator changes a season, and its nights, points and base credit are fixed once scoring opens.

**That each step of the deal follows its rules.**
- The dealers' figures and lists, and the open nights' credits, are read as they were saved. A dealer who is disabled or has no list takes no part.
- A night fits a dealer if it's on their list, is open, hasn't begun, and would leave them nearer to zero. Each turn goes to the dealer with the largest fraction of their obligation left, among those whom some night fits. NOTES.md says how ties are settled.
- On their turn, a dealer gets the first night on their list that fits. The turns always end, and only when no night fits anyone.
- Each turn leaves its dealer nearer to zero, which is checked again as the deal is saved. No night is dealt twice.
- Each turn is saved in its dealer's name, and no other night changes, in any season.

Joining those steps is only tested: that the turns are worked out from just what was read, and that none is left out before saving. It's also only tested that the deal runs at noon or on "Deal now", and what the activity list and the mail say of it.

**That an account in use keeps its address.** An address can't be changed once its invitation has been accepted, and a coordinator can't set anyone's password. That a correction ends the old link and mails a new one is only tested. Until a dealer has accepted, a coordinator could send the link to an address of their own, and so take the account.

**That an invitation changes no account that exists.** It sets no name or role of an account that already has a name, as every account does, and changes no season or night. When it's refused, and who is mailed, is only tested.

**That scores stay hidden.** Until the close, a dealer's scores are hidden from everyone else, even a coordinator. Afterward they're still hidden from dealers outside the season. If their dealer was taken off the season, they stay hidden from everyone else.
- Apart from the checks on each save, only four requests can read scores: viewing your own, handing them in, viewing a night's breakdown, and closing scoring. None of their replies or refusals depends on hidden scores.
- Nor do the calendar, the standings, a season's overview, the activity list or a card on the first screen. Other requests can't read scores, but could compare them with a guess. That they don't is only tested.

**That wish lists stay hidden,** from everyone but their dealer, before the deal and after it.
- Apart from the checks on each save, only four things can read a list: viewing your own, handing it in, a reminder and the deal. None of their replies or refusals depends on what's in another dealer's list.
- Nor do the replies that are named above for scores. As with scores, the rest are only tested.
- A reminder's list is only put in the mail that's queued for its own dealer. The coordinator's copy is made from the dealer's name, the season, its deal, what they have left and whether a list is in. That each mail then goes to the right address is only tested.
- The nights that are dealt do depend on the lists, so they hint at them.

**That a valid request is accepted, and saved as it was sent.**
- A claimed night is saved in the claimer's name, and no other night changes. A claim is accepted exactly when all of these hold:
  - Scoring has closed, and the claimer is one of the season's dealers.
  - The night is in the season, hasn't begun, and is open or offered by another dealer.
  - The claimer has changed that night fewer than 100 times.
  - If it's open and 7 or more days away, the standings show that they still owe, even if they're a coordinator.
  - If a deal is waiting, the night is an offered one, and the deal's noon hasn't come.
- A holder can give a night back exactly when it's 7 or more days away, and can ask for cover or take the request back exactly when it hasn't begun. The limit of 100 changes applies to both, and no other night changes.
- Assigning and freeing change just the night that was named. When those are accepted is only tested.
- Disabling a dealer frees each of their nights that hasn't begun, in every season, and changes no other. When that's accepted is only tested.
- Scores are accepted exactly when they're from one of the season's dealers, scoring is open, their form is up to date, and they spend the points on the season's nights. They're saved as that dealer's, and none of the app's other rows change.
- A close is accepted exactly when scoring is open and it's sent with the current sales, and any deal's day is within its limits. That those sales are the ones on the coordinator's screen is only tested.
- A wish list is accepted exactly when it's from one of the season's dealers, the deal is still to come, their form is up to date, and it has only the season's nights, each once. It's saved as that dealer's, in their order, and none of the app's other rows change.
- Before a deal's noon, and until it's done, putting it off is accepted exactly when the day is later and within its limits. Dealing at once is accepted exactly when every dealer who isn't disabled has handed in a list.
- A coordinator's reminder is accepted exactly when it's for one of the season's dealers who isn't disabled, the deal is still to come, and that dealer has had none for that season within the hour. It queues one mail for them, and one for the coordinator if that's someone else. A refusal queues none. Only its time is saved, so no list, night or figure changes.
- Saving the sales with a number for any account that isn't disabled puts it in the season, whatever its role. Of the accounts that the form is made from, each has a line unless it's disabled and outside the season. That the page is sent the form for all of them is only tested.
- Saving the sales puts a season's dealers in order of name, which is what settles a tie. Selling more never means owing less.

**That the scores, credits and balances which the server sends to the page are the saved ones.**
- A season's overview, calendar and standings open to coordinators, to its own dealers once scoring has opened, and to nobody else. Nor can anyone else get its breakdowns or its activity list. That they can't get its card or its downloads is only tested. So is what the overview says, such as the season's dates and the deal's day.
- A dealer's sheet has their own scores, and their wish list is the one that they handed in. The standings say who has handed one in. A night's breakdown has each dealer who put points on it, with their own points.
- The calendar has each night once, with its saved credit and holder.
- What a dealer has left is their saved obligation, less the credit of the nights that they hold. All that's left adds up to the credit of the nights that nobody holds, counting any that are over. A season's card gives a dealer the same balance.
- The disabled dealers that are worked out for a close are exactly the season's. Sending them to the page, their marks, the confirmation's words, and its warning that the season has begun are only tested.
- A reminder's mail is made from the saved deal, what the standings show as left, and the dealer's list in their order, with the saved credits. Its wording and its total are only tested.

**Where the proofs stop.**
- They take Stet's store and its other libraries at their word. That includes who signed in, that a coordinator's calls refuse anyone else, and when a form is out of date.
- They're about calls that return, and don't rule out a panic. That saves nothing, and gets a 500.
- They end at what a query returns or a reminder queues, and say nothing of the page, of other mail, of delivery, or of how long a reply takes.
- Whoever can read the server's disk can read the scores and the wish lists, and whoever can read its mail can read a reminded dealer's list.
- They take it as given which night is tonight, whether it has begun, when noon is, and that a coordinator outranks a dealer.
- A request that's proved to be accepted still has to pass the rules that are only checked at run time.
- They're about the changes that this build makes. On data that another build saved, the server checks just one rule as it starts: only a closed season's dealers hold its nights.

## What's only checked at run time
- Only a coordinator sets someone else's name, and nobody is given one like another's.
- A disabled dealer is only given nights that are over.
- The activity list is only added to, and a dealer adds at most 100 lines to it for one night.

## What's only tested
- That no route at all gives scores away. src/privacy.tests plays scenes with two different ballots, and compares all that the others are sent: during scoring, with a dealer who was made a coordinator, after a dealer was taken off, and from another season. One more scene does the same for the mail. Four more do it with different wish lists: before the deal, after it, for the mail before it, and for a reminder's copy.
- That a night begins at 6 pm and is over at 6 the next morning, and that a deal is at noon, in the season's zone.
- That the sales are saved as they were typed, and that a valid season can be set up and opened.
- Everything on the page, what the activity list says, the mail, the downloads and the accounts.
- Whole seasons against a plain model, with a deal and without, in src/routes.tests.
- Which requests for cover are mailed.
- That mail is still true when it's sent, and that all of it that's still true goes after an outage of the relay. The generated outages last up to years, with crashes.
- Races, lost replies, crashes and restarts, in a simulation. test/largest_season.py also runs 366 nights and 30 dealers through the built server, by claims and by a deal with reminders.

`stet test` lists three things as "Not tested". Two are a dealer's tries at opening and closing scoring, which a scene in src/access.tests makes instead. The third is that the test of hidden email addresses doesn't try every combination of two queries' inputs.

## Finding your way
- src/ is the server. Start with season.stet for the data, state.stet and rules.stet for what every change has to keep, access.stet for who may see what, settlement.stet for the arithmetic, and turns.stet for the deal's. privacy.stet has the proofs that scores and wish lists stay hidden.
- site/src/ is the page, which starts in app.stet. share/ has what both sides use.
- The page uses Stet's look, data tables, sortable lists, dialogs, menus, toasts and combobox. It leaves widgets/tabs, because a season's tabs are links to screens with their own addresses. It leaves the data table's grid for the sales, because those are saved together as one form, which asks before overwriting another coordinator's edit. After a close or a deal it leaves `drafts.UnsavedDrafts`, which can't say that unsent work didn't count.

## Putting it online
Stet's pages are experimental.

For a hosting service, run `stet release --verify --target x86_64-linux-gnu` and then `stet deploy docker`, which adds a Dockerfile and out/backup. Ship everything in out/, and give it these settings. `stet doc DEPLOY BACKUPS` has the rest.
- HOST=0.0.0.0 serves other machines, and PORT is 8080 by default. HOSTS lists the names that people call it by, separated by commas, such as notes.example.com or a router's nas.lan or nas.fritz.box. The server refuses any other, apart from an address or a local name such as localhost.
- STET_BEHIND_PROXY=https says that a proxy in front of it handles TLS. With no proxy, as on a local network, set it to `none`. Passwords and cookies then travel unencrypted.
- DATA is the folder that it saves in, which has to be on a disk that lasts. After the first start, set DATA_THERE=1, so that it won't start empty if that disk is missing. Back it up with `out/backup --from FOLDER --to NEW_FOLDER`, and never with cp.
- ADMIN_EMAIL and ADMIN_PASSWORD add a coordinator. Use an address that's yours, since its mail can reset the password. If no coordinator can sign in, a new address adds another. Any coordinator can demote or disable the rest.
- SMTP is the mail relay's HOST:PORT, and SMTP_LOGIN is user:password@HOST if it needs a login. MAIL_FROM is the sender's address, and SITE_URL is where a mail's links lead. Without these, nobody can be invited. Mail about a season that the relay refuses is tried again every few minutes for as long as it's true, so if a mailbox is gone for good, disable its account. A reminder has its dealer's wish list, and a reply or a bounce may quote it, so MAIL_FROM shouldn't be a mailbox that a coordinator or a dealer reads. To try a built server on your own machine, SMTP=log prints the mail instead.

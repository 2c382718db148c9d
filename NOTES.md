# Notes

## Open questions
None.

## Rules that always hold
**Scores and credits**
- Only a coordinator can create or change a season. Once scoring has opened, its nights, points and base credit never change.
- Only a dealer can set their own scores, only while scoring is open, and they spend exactly the season's points. Until it closes nobody else sees them, not even a coordinator.
- A night's credit is the base credit plus every point that the season's dealers put on it.
- The obligations add up exactly to the credit of all the nights. Each is less than one credit away from the dealer's exact share by machines sold.
- Once scoring has closed it never reopens, and no credit, obligation or count of machines ever changes.

**Nights**
- Only a season's dealers hold its nights, and only after scoring has closed.
- If two dealers claim one night, only the first gets it. Another dealer can have it only if its holder asks for cover, or it's freed first.
- Only its holder can ask for cover on a night, or take the request back. Only they or a coordinator can free it, and only a coordinator or the deal can put one in someone else's name.
- Once a night has begun, only a coordinator can change it. So the page doesn't offer it to dealers, and tells them to ask the coordinator, who sees it as open or wanting cover until it's over, and can record who really worked it even after that.
- No dealer whose share is covered, with zero or less left, can claim an open night that's 7 or more days away. They're told why, and from which day they could. With even 1 credit left, a dealer is only warned before going over.

**The deal and reminders**
- A season is dealt at most once. Until then no dealer can claim an open night in it, and the page says when the deal is due.
- The deal only gives a dealer open nights from their own list, each leaving them nearer to zero, and changes no other night.
- Nobody but its dealer can see or change a wish list, not even a coordinator, and not after the deal.
- Only a coordinator can send a reminder, and it changes no list, night or figure. Nobody is reminded twice within an hour for one season, whoever sends it, and even if the first was held up or dropped. A refusal mails nobody, and doesn't start the hour again.

**Mail**
- No outage, restart or refusal by the relay loses mail about a season that's still true, and what an earlier release gave up on in the last 30 days is tried again. Held-up mail is dropped only if its recipient is disabled, or it's no longer true:
  - A call to score is dropped once its dealer can't, and news that a night is or isn't theirs once that has changed.
  - A call for cover is dropped once its night has begun or has left the asker. It still goes if the request was only taken back, since another in that hour isn't mailed.
  - Mail that gives a deal's time, including a reminder and its copy, is dropped once that time no longer stands. So a copy doesn't show that the reminder arrived.
  - The mail after a deal, or after a close without one, tells of that moment, so it goes however late.

**Accounts**
- Whether someone can be put in a season doesn't depend on their role.
- Nobody can change the address of an account whose invitation has been accepted.
- An invitation never changes the name, role, seasons or nights of an account that exists.

## Other rules
**Who sees what**
- A coordinator sees every season. A dealer sees those that they're in, from when scoring opens, with each other's sales and who has handed in scores or a list.
- Once scoring has closed, everyone in the season sees the scores, with each dealer's name. Dealers are told so before they score.
- A dealer who is also a coordinator can set their own sales, and assign or free any night. Their ordinary claims have every dealer's limits.

**Setting up and scoring**
- A season has from 1 to 366 nights in a row, and can't be set up or opened if its first night is over. It can be deleted until scoring closes, and its scores go with it.
- A night begins at 6 pm on its date and is over at 6 the next morning, in the season's time zone. The days until a night are counted from the first one that isn't over.
- The sales form has a line for every account that isn't disabled, and for anyone who is already in the season. A blank line leaves them out.
- Dealers, sales and scores can all be changed until scoring closes. The scores of a dealer who has been taken off a season don't count and are never shown, unless they're put back before the close.
- Scores or a wish list that haven't been handed in don't count, and are kept on the device until their dealer signs out. If they miss the close or the deal, the screen that they were made on says that they didn't count, or, if they were sent and never answered, that they may not have arrived. That notice stays until it's dismissed, or its dealer signs out or their session runs out.

**Closing**
- The coordinator can close scoring without a dealer who hasn't scored, and that dealer still owes their share.
- The sales form and the list beside "Close scoring" mark the season's disabled dealers. The confirmation names each, and says that they'll owe their share and any scores of theirs will count, unless they're taken off first.
- From 6 pm on the first night, the confirmation says that the season has begun, and that nights which have begun count too, though no dealer can claim them. It's asked again if 6 pm comes, or who's disabled changes, while it's up.
- Credits that are left over from rounding go to the dealers who were rounded down the most. In a tie, the one whose name came first when the sales were saved gets it.

**Claiming**
- A dealer can give a night back until 7 days before it. After that they can ask for cover, and the night stays theirs until someone else has it.
- A coordinator can assign a night that's open or offered, and free one that's held.
- Extra credit isn't carried over to the next season.
- Every change to who holds a night is listed for everyone in the season to see. Assigning and freeing are listed as that, even on a coordinator's own night. So that nobody can flood that list, a dealer can change one night at most 100 times, though a coordinator can still assign or free it.

**The deal**
- When closing scoring, a coordinator may choose a day for a deal, which is held at noon in the season's zone. That noon has to be in the future, and no later than the first night's date, or the close is refused. A deal can't be added later, or called off.
- Until that noon, a coordinator can put it off to a later day within that limit, or deal at once if every dealer who isn't disabled has handed in a list. A dealer who hasn't accepted their invitation is waited for too.
- Until that noon, or an early deal, each of the season's dealers can hand in or replace a ranked list of nights. It may be empty, or have nights that someone holds. One that repeats a night, or has one outside the season, is refused.
- One button adds every missing night that the dealer put no points on, highest credit first, then earliest. The page shows the list's total credit beside what they have left.
- A night fits a dealer if it's on their list, is open, hasn't begun, and its credit is less than twice what they have left at that turn. Nights that they already hold count toward that.
- Each turn goes to the dealer with the largest fraction of their obligation left, compared exactly, among those whom some night fits. A tie goes to the larger obligation, then to the earlier in the season's list of dealers. They get the first night on their list that fits. Dealers who are disabled at the time, and those with no list, get no turns. It ends when no night fits anyone.
- The deal runs by itself, and is saved whole or not at all. If the server is down at noon, it runs when the server is back. From noon until it has run, every claim is refused, even to take over for someone who asked for cover.
- A dealt night is like a claimed one. The activity list has a line for each turn, as no person's doing even after an early deal, and those lines count toward nobody's 100 changes. They're in order, though that hints at the lists, and the page tells dealers so before they hand one in.

**Reminders**
- Until the deal's noon, or an early deal, a coordinator can remind any of the season's dealers who isn't disabled, even one whose list is in or who hasn't accepted their invitation. Reminders aren't in the activity list.
- The mail gives the deal's time, what the dealer has left to cover, and their list: each night with its credit, in their order, and then the total. That includes nights that someone holds. If the list is empty, or none is in, it says so instead. All of that is as of when the button was pressed.
- The coordinator who pressed it gets a copy, unless they reminded themselves. If a list is in, the copy says only that in its place, and not its nights, its total or whether it's empty.

**Other mail**
- Dealers are mailed when scoring opens to them, when it closes, when a coordinator gives them a night, and when one of theirs is freed or taken over.
- If there's a deal, the close's mail gives its time and asks for a list, and putting it off mails the new time. After the deal, each dealer gets one mail with the nights that they were dealt, if any, and what that left them.
- A new request for cover mails the other dealers, unless less than an hour has passed since that dealer's last mailed request for that night. Repeating a request that already stands mails nobody.

**Accounts**
- A visitor can only sign in or reset a password, and is told that they need an invitation to join. A coordinator invites, renames, disables and enables people, and sets their roles.
- No account is given a name that another one has. Names are compared without capitals, extra spaces or the characters that Unicode calls ignorable, such as U+200B. Other invisible characters, such as U+2800, still make a name differ.
- Inviting an unaccepted address under another name is refused, saying whose it is, and mails nobody. Under the same name it only sends a new link, whichever role is picked, and the page says that their role is unchanged. That's refused while they're disabled.
- An invitation can be withdrawn unless its dealer is in a season. That ends its link, and frees its name and its address.
- A coordinator can correct the address of someone who hasn't accepted their invitation, unless the new one is invalid or another account's. The old link stops working, and a new invitation goes to the new address. If they're disabled, the page says instead to enable them and invite them again.
- Disabling a dealer signs them out, and frees their nights that haven't begun, in every season. Each is listed as freed by that coordinator. If there are any, the page first asks, saying how many, and it's refused if they've gained more since. They keep nights that have begun, and their obligation.
- A disabled dealer can only be assigned nights that are over, and gets no mail, even about the nights that were freed. Enabling them gives no night back, and sends no invitation.

# Notes

## Open questions
None.

## Rules that always hold
- Nobody sees another dealer's scores until scoring is closed, not even a coordinator.
- Only a dealer can set their own scores, only while scoring is open, and they spend exactly the season's points.
- Once scoring has opened, a season's nights, points and base credit never change.
- Once scoring has closed it never reopens, and no credit, obligation or count of machines ever changes.
- A night's credit is the base credit plus every point that the season's dealers put on it.
- The obligations add up exactly to the credit of all the nights. Each is less than one credit away from the dealer's exact share by machines sold.
- If two dealers claim one night, only the first gets it. Another dealer can have it only if its holder asks for cover, or it's freed first.
- Only its holder can ask for cover on a night, or take the request back. A coordinator can't do either for them.
- Only a season's dealers hold its nights, and only after scoring has closed.
- Only its holder or a coordinator can free a night, and only a coordinator or the deal can put one in someone else's name.
- Once a night has begun, only a coordinator can change who holds it.
- No dealer whose share is covered can claim an open night that's 7 or more days away.
- The deal only gives a dealer open nights from their own list, each leaving them nearer to zero, and changes no other night.
- A season is dealt at most once, and until then no dealer can claim an open night in it.
- Nobody but its dealer can see or change a wish list, not even a coordinator, and not after the deal.
- Only a coordinator can send a reminder, and nobody is reminded twice within an hour for one season.
- A reminder changes no list, no night and no figure.
- No outage of the relay, however long, loses mail about a season that's still true.
- Only a coordinator can create or change a season.
- Whether someone can be put in a season doesn't depend on their role.
- Nobody can change the address of an account whose invitation has been accepted.
- An invitation never changes the name, role, seasons or nights of an account that exists.

## Who may do what
- **A visitor** can sign in, or reset a password. Accounts are by invitation, and there's one for each dealership.
- **A dealer** sees the seasons that they're in, from when scoring opens. They score, hand in a wish list, claim nights, give them back and ask for cover. They see each other's sales within a season, and who has handed in scores or a list.
- **A coordinator** sees every season. They invite and disable people, correct an invitee's address, set seasons up, open and close scoring, set a deal, put it off or hold it early, remind dealers of it, assign nights that are open or offered, and free claimed ones.
- **A dealer may also be a coordinator.** They can then set their own sales and assign or free any night, but still can't see scores early, or anyone else's wish list. Their ordinary claims have every dealer's limits.

## Other rules
- A season has from 1 to 366 nights in a row, and can't be set up or opened if its first night is over.
- A night begins at 6 pm on its date and is over at 6 the next morning, in the season's time zone. The days until a night are counted from the first one that isn't over.
- Every night has a base credit, which the coordinator sets, and each point on it adds one more. Every dealer has the same number of points, whatever they've sold.
- The coordinator can close scoring without a dealer who hasn't scored, and that dealer still owes their share.
- The sales form and the list beside "Close scoring" mark the season's disabled dealers. The confirmation names each, and says that they'll owe their share and any scores of theirs will count, unless they're taken off first. The coordinator may still close, and is asked again if who's disabled changes while the question is up.
- From 6 pm on the first night, the confirmation says that the season has begun, and that nights which have begun count too, though no dealer can claim them. If 6 pm comes while the question is up, it's asked again.
- Once scoring has closed, everyone in the season sees the scores, with each dealer's name. Dealers are told so before they score.
- A dealer can change their scores as often as they like until scoring closes. Scores that they haven't handed in don't count, and are kept on their device until they sign out.
- The sales form has a line for every account that isn't disabled, and for anyone who is already in the season. A blank line leaves them out.
- If changes to scores miss the close, or changes to a wish list miss the deal, the screen that they were made on says that they didn't count, on that device. If they were sent and never answered, it says that they may not have arrived. The notice stays until it's dismissed, or its dealer signs out or their session runs out.
- Dealers and their sales can be corrected until scoring closes. The scores of a dealer who has been taken off a season don't count, and are never shown. If they're put back before the close, their scores count again.
- A season can be deleted until scoring closes, and its scores go with it.
- Credits that are left over from rounding go to the dealers who were rounded down the most. In a tie, the one whose name came first when the sales were saved gets it.
- A dealer with zero or less left to cover is told why they can't claim an open night that's 7 or more days away, and from which day they could. With even 1 credit left they may claim any open night, after a warning. Nearer nights, taking over for someone who asked for cover, and a coordinator's assignments have no such limit. Extra credit isn't carried over to the next season.
- A dealer can give a night back until 7 days before it. After that they can ask for cover, and the night stays theirs until another dealer takes it.
- Once a night has begun, no dealer can claim it, take it over, ask for cover or take a request back. It isn't offered to them on the page or by late mail, and the page tells them to ask the coordinator. A coordinator still sees it as open or wanting cover until it's over, and can change it even then, to record who really worked it.
- Disabling a dealer frees their nights that haven't begun, in every season, and each is listed as freed by that coordinator. If there are any, the page first asks, saying how many, and it's refused if they've gained more since. Nights that have begun stay theirs, and so does their obligation.
- A disabled dealer can only be assigned nights that are over, and gets no mail, even about the nights that were freed. Enabling gives nothing back. Anyone who was disabled by an earlier release keeps their nights until a coordinator frees them.
- Every change to who holds a night is listed for everyone in the season to see. Assigning and freeing are listed as that, even on a coordinator's own night, though lines from earlier releases read as they did. So that nobody can flood that list, a dealer can change one night at most 100 times. A coordinator can still assign or free it.
- Dealers get an email when scoring opens to them, when it closes, when a deal is put off or done, when a coordinator reminds them of it or gives them a night, and when one of theirs is freed or taken over.
- A new request for cover mails the other dealers, unless less than an hour has passed since that dealer's last mailed request for that night. Repeating a request that already stands mails nobody.
- Mail about a season is tried until it's sent or dropped, through any outage or restart. That includes mail that the relay refuses, and any that an earlier release gave up on in the last 30 days.
- Mail that has been held up is dropped if it's no longer true. A call for cover still goes if the request was only taken back, since another in that hour isn't mailed.
- No account is given a name that another one has, whatever its capitals, extra spaces or invisible characters. An invitation can't be withdrawn while its dealer is in a season.
- Inviting an unaccepted address under another name is refused, saying whose it is, and mails nobody. Under the same name, compared as above, it only sends a new link, whichever role is picked, and the page says that their role is unchanged. That's refused while they're disabled.
- A coordinator can correct the address of someone who hasn't accepted their invitation. The old link stops working, and a new invitation goes to the new address. Their name, role, seasons and nights stay. It's refused if the address is invalid or another account's.
- Enabling someone sends no invitation. If a disabled invitee's address is corrected, the page says to enable them and invite them again.

## The deal
- When closing scoring, a coordinator may choose a day for a deal, which is held at noon in the season's zone. That noon has to be in the future, and no later than the first night's date, or the close is refused. A deal can't be added later, or called off.
- Until that noon, a coordinator can put it off to a later day within that limit, or deal at once if every dealer who isn't disabled has handed in a list. A dealer who hasn't accepted their invitation is waited for too.
- Until the deal is done, no dealer can claim an open night, and the page says when it's due. Assigning, freeing, giving back and cover don't wait for it.
- From the close until that noon, or an early deal, each of the season's dealers can hand in or replace a ranked list of nights. It may be empty, or have nights that someone holds. One that repeats a night, or has one outside the season, is refused. A list that hasn't been handed in doesn't count, and is kept on the device until its dealer signs out.
- One button adds every missing night that the dealer put no points on, highest credit first, then earliest. The page shows the list's total credit beside what they have left.
- A night fits a dealer if it's on their list, is open, hasn't begun, and its credit is less than twice what they have left at that turn. Nights that they already hold count toward that.
- Each turn goes to the dealer with the largest fraction of their obligation left, compared exactly, among those whom some night fits. A tie goes to the larger obligation, then to the earlier in the season's list of dealers. They get the first night on their list that fits. Dealers who are disabled at the time, and those with no list, get no turns. It ends when no night fits anyone.
- The deal runs by itself, and is saved whole or not at all. If the server is down at noon, it runs when the server is back. From noon until it has run, every claim is refused, even to take over for someone who asked for cover.
- A dealt night is like a claimed one, and open nights then go to whoever claims first. The activity list has a line for each turn, as no person's doing even after an early deal, and those lines count toward nobody's 100 changes. They're in order, though that hints at the lists, and the page tells dealers so before they hand one in.
- The close's mail gives the deal's time and asks for a list. Putting it off mails the new time, and held-up mail with a time that no longer stands is dropped. After the deal, each dealer gets one mail with the nights that they were dealt, if any, and what that left them. It tells of that moment, so it goes however late.

## Reminders
- From the close until the deal's noon, or an early deal, a coordinator can remind any of the season's dealers who isn't disabled, even one whose list is in or who hasn't accepted their invitation. Reminders aren't in the activity list.
- The mail gives the deal's time, what the dealer has left to cover, and their list: each night with its credit, in their order, and then the total. As on the page, that includes nights that someone holds. If the list is empty, or none is in, it says so instead. All of that is as of when the button was pressed.
- The coordinator who pressed it gets a copy, unless they reminded themselves. If a list is in, the copy says only that in its place, and not its nights, its total or whether it's empty.
- A reminder is refused if less than an hour has passed since that dealer's last one for that season, whoever sent it, and even if that one was held up or dropped. A refusal mails nobody, and doesn't start the hour again.
- A held-up reminder or copy is dropped once its time for the deal no longer stands, or if the person that it's addressed to has been disabled. So a copy doesn't show that the reminder arrived.

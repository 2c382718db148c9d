# Reviews

## 2027-01-09, of 982d9d6

### Bugs, worst first
Both use the tests' season: Wheat, in UTC, March 18 to 22, with the dealers Ann, Bo and Cy and the coordinator Cora.

**1. Mail that's held up for three days is never sent.**
- **Input:** The deal is at noon on March 5, and all three have handed in a list. The mail relay goes down at 11:59 that day, and is back 73 hours later.
- **Right answer:** Each dealer then gets the mail with the nights that they were dealt. NOTES.md says that it "goes however late", and only lets mail be dropped if it's no longer true or its dealer is disabled.
- **What it did:** It dealt all five nights, and mailed nobody in the next two days, even after a restart. Only the server's log says that it gave up. After a 71-hour outage, all three mails arrive. "Fri, Mar 19 is yours" is lost in the same way, while it's still true, so a dealer is never mailed about a night that they're down to work.

**2. A dealer who is also a coordinator can't be put in a season.**
- **Input:** Cora makes Ann a coordinator, and creates next year's season. Ann opens its Dealers tab to enter the sales.
- **Right answer:** Ann has a line. NOTES.md says that a dealer may also be a coordinator, and "can then set their own sales". SPEC.md has dealers owe cover by the machines that they've sold.
- **What it did:** The form lists only Bo and Cy, and doesn't say why, so they'd owe her share too. She can't make herself a plain dealer again.
- **In a season that she's already in:** Ann hands in scores, and is made a coordinator. She blanks her sales and saves. Her line disappears, so that can't be undone there, though NOTES.md says that a dealer can be put back before the close, and their scores count again.

### For the owner to decide
Each of these was tried. The written rules allow them, but someone could be hurt.
1. **Held-up reminders can arrive minutes apart, with the older one last.** With the relay down, Cora reminds Cy. Cy hands in a list, and 61 minutes after the first reminder Cora sends another. The relay is back a minute later. Cy gets "Your list so far", and 6 minutes after it "You haven't handed in a list". Neither's text says when it was written. Should a newer reminder replace one that's still held up?
2. **A coordinator can take an invited dealer's account for good.** README.md names this gap. Cora corrects Di's address to one of her own, accepts, and hands in scores as Di. Di is told nothing, and since the account is now accepted, nobody can put Di's address back. A stranger who accepts at a mistyped address would keep it in the same way.
3. **A coordinator can deal early without a dealer's list.** Cy has none in. Cora disables Cy, deals at once, and enables Cy again. Cy gets no turns, and the activity list shows nothing of why. That matters most if the coordinator is a dealer too.
4. **A coordinator gets their copy even while the relay is refusing the dealer's mail.** NOTES.md names this gap. Nothing that the coordinator sees says that the reminder hasn't gone.
5. **The mail that puts a deal off gives the whole obligation.** Bo holds a night worth 30 and has 44 left, but is told "You owe 74 credits". A reminder says 44.

### What was tried, and held
- **The built server, with a stand-in mail relay:** a visitor's and an outsider's calls and downloads; 16 reminders at once, and another after a kill; inviting or correcting an accepted address; international and odd addresses; line breaks, control characters and emoji in a season's name; a formula as a name in the spreadsheet; seasons in the years 2400 and 9999; dates outside a season; made-up cursors; one refused mailbox among good ones; and 366 nights with 30 dealers.
- **Scenes:** a server that's down from before the deal until the second night has begun; a wish list that's changed elsewhere, restored in a new tab, clicked while it's being sent, or 366 nights long; another dealer signing in where a draft was left; lost replies to Hand in and Remind; a double click on Remind; a deal that's ticked and then unticked; and the Deal tab on a phone.
- **What's called proved:** each sentence of README.md was read against its claims. In a scratch copy, three slips passed `stet prove` together: a deal that takes no turns when there are more than three dealers, a "Deal now" that's accepted but does nothing, and an overview with the wrong day for the deal. The program has none of them, and README.md now says that those parts are only tested.

## 2027-01-09, a second review, of a1e33b7
This one looked where the first didn't. The code hasn't changed since, so the first one's two bugs still stand.

### Bugs, worst first
These use the same season as above.

**1. Inviting someone at another invitee's address replaces that dealer, without warning.**
- **Input:** Cora invites Hansen at office@example.com, and they haven't accepted yet. The season closes with Ann at 50 machines and Hansen at 30, and Cora assigns Hansen the 19th. On People, she then invites another dealership, Olsen, at office@example.com. That could happen if two dealerships share an office, or if Hansen's address was entered wrongly.
- **Right answer:** It's refused, or she's asked first, and Hansen stays as they were. Each dealership has its own account, and that address is Hansen's. The same invitation is refused once Hansen has accepted, and so is correcting someone's address to another account's.
- **What it did:** It said "The invitation is on its way.", and Hansen was gone from People. The closed season now has Olsen with Hansen's 30 machines, their obligation of 19 and the 19th, and the activity list says that the night was assigned "to Olsen". Olsen accepted, and had all of that as their own.
- **The role is replaced too:** Di is invited as a coordinator. Cora sends a new link as the form tells her to, by typing Di's name and address again, and leaves the role at its default. Di is now a dealer, and nothing says so.

**2. Closing scoring during the first night gives no warning that the season has begun.**
- **Input:** All three dealers put their 100 points on March 18. Cora presses "Close scoring" at 18:01 that day, or at 5:59 the next morning.
- **Right answer:** She's warned. NOTES.md says that she is "if scoring closes after the season has begun", and that a night begins at 6 pm.
- **What it did:** The dialog only said that the figures are then fixed, "and dealers can start claiming". But no dealer could claim the 18th, which is 310 of the 350 credits that they now owe for good. At 6:01 the warning does appear.

**3. Two accounts can have names that look the same.** This is minor, since only a coordinator sets names.
- **Input:** There's a dealer named "bo". Cora invites "bo" followed by U+2800, the blank that's often pasted as an invisible character, and "bo" followed by U+FFF9.
- **Right answer:** Both are refused, as "bo" followed by U+200B is. NOTES.md says that no account gets another's name, "whatever its capitals, extra spaces or invisible characters".
- **What it did:** It accepted both, and People showed three accounts named "bo" in Chromium. It also accepts "bo" followed by a control character, which shows as a box.

### For the owner to decide
Each of these was tried. The written rules allow them, or don't say, but someone could be hurt.
1. **"Fri, Mar 19 is no longer yours" doesn't say which season.** Seasons may overlap, and a closed one can't be deleted, so replacing one that was closed by mistake leaves two. Ann holds the 19th in Wheat and in Rye, and Cora frees Wheat's. Only the id in the mail's link tells them apart, so Ann may miss the night that she still has. Ann and Bo can also each claim the 18th, in different seasons, with no warning.
2. **Scoring can be closed with a disabled dealer in it, and nothing shows that.** Cy scores, leaves and is disabled. The sales form, the close's panel and its dialog all show Cy like anyone else. Cy's points then count, and Cy owes 73 of the 350 credits for good, though they can't sign in.
3. **Disabling a dealer can leave tonight uncovered, and nobody is mailed.** NOTES.md names parts of this.
   - At 15:00 on Cy's night, Cora disables Cy, and enables them a minute later. The night is now open, and neither Cy nor any other dealer gets a mail.
   - At 18:05 on that night, she disables Cy with no question asked. The page still says that Cy is on duty tonight.
4. **A last call for cover can reach nobody.** Ann asks at 16:00 for that night, takes it back at 16:05, and asks again at 16:45. As NOTES.md says, only the first is mailed. Cora, who isn't a dealer, gets no mail of either, and her first screen counts the night as covered. From 18:00 only she can move it.
5. **In a season without a deal, its dealers' screens don't give its time zone.** With a season in America/New_York, Ann is told that she can claim a night "from 6 am on Fri, Mar 12". None of its tabs names the zone, and her calendar file has all-day events. A dealer in another zone could miss the start of a night, or the 6 pm limit on cover.
6. **With no mail settings, a reminder is accepted though it can't be sent.** Only the log says that mail is off, once, at the start. An invitation is refused with "This site can't send email yet."
7. **A name that starts with an accented letter comes after Z in a tie.** With equal sales, Fritz and Zed owe 17 and Émile Tracteurs 16, though People lists Émile first. The same order settles a tie for a turn in the deal.
8. **A held-up "Claim your nights" still goes after the last night is over.** This was a two-night season, with the relay down throughout. Should it count as mail that's no longer true?

### What was tried, and held
- **The built server:** upgrading from the builds of cadf67a and 4be6a2a with mail still queued, and then dealing a season that they had opened; going back to them, which is refused; a journal that's cut short, and a second server on the same data, which are refused too; data behind a link; a browser's writes from another site; 30 wrong passwords before the right one; the downloads' cache headers; and three seasons of 366 nights with 2,000 dealers, which were set up and closed in under a second.
- **Accounts:** ADMIN_EMAIL set to a dealer's, an invitee's or a disabled coordinator's address; a stranger asking for an invitee's link; a disabled invitee's link; an invitation through a 50-hour outage; and a session that ends over a half-made score sheet.
- **Forms, mostly in scenes with Chromium:** sales that are being typed while a dealer is invited, renamed or disabled; numbers such as "1.200" and "1,5", and browsers in four other languages and three other zones; typing while scores are being sent; drafts in two seasons; a draft whose dealer is taken off and put back; an unsent wish list through a put-off, the deal and a sign-out; and a ticked deal through a reload.
- **Nights:** Assign while its list is re-sorted; Free while the holder changes; a double click on "Ask for cover"; a claim whose reply is lost while the night is freed and taken; two deals at the same noon; three pages of activity; and 150 random steps at each stage of a season.

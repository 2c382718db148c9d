# Reviews

## 2027-01-09, of 982d9d6

### Bugs, worst first
Both use the tests' season: Wheat, in UTC, March 18 to 22, with the dealers Ann, Bo and Cy and the coordinator Cora.

**1. Mail that's held up for three days is never sent.**
- **Input:** The deal is at noon on March 5, and all three have handed in a list. The mail relay goes down at 11:59 that day, and is back 73 hours later.
- **Right answer:** Each dealer then gets the mail with the nights that they were dealt. NOTES.md says that it "goes however late", and only lets mail be dropped if it's no longer true or its dealer is disabled.
- **What it did:** It dealt all five nights, and mailed nobody in the next two days, even after a restart. Only the server's log says that it gave up. After a 71-hour outage, all three mails arrive. "Fri, Mar 19 is yours" is lost in the same way, while it's still true, so a dealer is never mailed about a night that they're down to work.

**2. A dealer who is also a coordinator can't be put in a season.**
- **Input:** Cora makes Ann a coordinator, and creates next year's season. Ann opens its Dealers tab to enter the sales.
- **Right answer:** Ann has a line. NOTES.md says that a dealer may also be a coordinator, and "can then set their own sales". SPEC.md has dealers owe cover by the machines that they've sold.
- **What it did:** The form lists only Bo and Cy, and doesn't say why, so they'd owe her share too. She can't make herself a plain dealer again.
- **In a season that she's already in:** Ann hands in scores, and is made a coordinator. She blanks her sales and saves. Her line disappears, so that can't be undone there, though NOTES.md says that a dealer can be put back before the close, and their scores count again.

### For the owner to decide
Each of these was tried. The written rules allow them, but someone could be hurt.
1. **Held-up reminders can arrive minutes apart, with the older one last.** With the relay down, Cora reminds Cy. Cy hands in a list, and 61 minutes after the first reminder Cora sends another. The relay is back a minute later. Cy gets "Your list so far", and 6 minutes after it "You haven't handed in a list". Neither's text says when it was written. Should a newer reminder replace one that's still held up?
2. **A coordinator can take an invited dealer's account for good.** README.md names this gap. Cora corrects Di's address to one of her own, accepts, and hands in scores as Di. Di is told nothing, and since the account is now accepted, nobody can put Di's address back. A stranger who accepts at a mistyped address would keep it in the same way.
3. **A coordinator can deal early without a dealer's list.** Cy has none in. Cora disables Cy, deals at once, and enables Cy again. Cy gets no turns, and the activity list shows nothing of why. That matters most if the coordinator is a dealer too.
4. **A coordinator gets their copy even while the relay is refusing the dealer's mail.** NOTES.md names this gap. Nothing that the coordinator sees says that the reminder hasn't gone.
5. **The mail that puts a deal off gives the whole obligation.** Bo holds a night worth 30 and has 44 left, but is told "You owe 74 credits". A reminder says 44.

### What was tried, and held
- **The built server, with a stand-in mail relay:** a visitor's and an outsider's calls and downloads; 16 reminders at once, and another after a kill; inviting or correcting an accepted address; international and odd addresses; line breaks, control characters and emoji in a season's name; a formula as a name in the spreadsheet; seasons in the years 2400 and 9999; dates outside a season; made-up cursors; one refused mailbox among good ones; and 366 nights with 30 dealers.
- **Scenes:** a server that's down from before the deal until the second night has begun; a wish list that's changed elsewhere, restored in a new tab, clicked while it's being sent, or 366 nights long; another dealer signing in where a draft was left; lost replies to Hand in and Remind; a double click on Remind; a deal that's ticked and then unticked; and the Deal tab on a phone.
- **What's called proved:** each sentence of README.md was read against its claims. In a scratch copy, three slips passed `stet prove` together: a deal that takes no turns when there are more than three dealers, a "Deal now" that's accepted but does nothing, and an overview with the wrong day for the deal. The program has none of them, and README.md now says that those parts are only tested.

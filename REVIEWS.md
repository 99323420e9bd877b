# Reviews

These describe the code as it was. Since then, the first review's bugs 1 and 4 and the second's bug 1 have been fixed, and the second's questions 1 and 5 are settled by rules in README.md. The owner chose to leave the rest as they are, and README.md lists them as limits.

## January 8, 2027, at 0000f2b

I read the rules and the screens, and drove the page in the simulated browser and in Chromium. I tried first terms at their limits and at the ends of months, amendments against notices, choices and orders, odd amounts and names, and other languages and time zones. I also tried two tabs, full and damaged storage, restoring twice with Undo and Redo, 500 agreements, and one agreement with 60 orders and 30 amendments. I found no wrong send-by date, no panic and nothing slow. I didn't try the reminders file in a calendar program.

Unless a case says otherwise, today is March 1, 2027, with US holidays and no other contracts. An agreement runs and renews for 12 months, needs 30 days' notice by same-day email, and costs $100 a month.

### Bugs, worst first

**1. The page says that nothing needs a decision, the day before the last chance to avoid a year's renewal.**
- *Input:* An agreement starts January 1, 2026, for 1 month, and renews monthly. An amendment from May 1, 2027 makes it renew for 12 months, with 60 days' notice. Open the first screen on March 3 or March 31, 2027.
- *Right answer:* A warning, or at least no all-clear. April 1 is the last day to stop the $1,200 renewal on June 1, and the reminders file has that date. README.md's rule for flags speaks only of the *next* send-by date, which is March 31 and for one month. But the all-clear is false, and this is the miss that SPEC.md sets out to prevent.
- *What it did:* It says "Nothing needs a decision in the next 30 days", "About to renew $0.00" and "Month to month". On March 31 the contract's screen says that missing the date costs $100. *Decide now* appears on April 1, and on April 2 it's "Window missed", with $1,300 committed.

**2. What's committed and the cost of missing a date don't add up when a term ends partway through a bill.**
- *Input:* An agreement runs from March 10, 2027 through June 14, 2027, at $1,200 a year, billed yearly. Look on March 1, on May 14, which is its send-by date, and on May 15.
- *Right answer:* README.md says that the cost of missing a date is all that a notice sent a day late would add, so it should be the difference between the two commitments. If the March bill was paid as listed, another $881.97 is owed once it renews. If it was paid whole, missing the date adds only $318.90.
- *What it did:* On March 1 it lists one bill, of $318.03. On May 14 nothing is committed, and missing the date "commits another $1,200.87". On May 15 only $318.90 is committed. The cancellation's preview then gives $0.00 for a notice sent May 14, and $318.90 for May 15. No bill or note accounts for the other $881.97.

**3. A second register that can't be read is no longer offered once anything is saved.**
- *Input:* Damage the saved register, reload, and add an agreement, leaving the first one set aside. Cut the last 5 characters off the new saved register, reload, and make any change, such as removing the examples.
- *Right answer:* Both can be downloaded. README.md says that one "is offered as a download until you discard it".
- *What it did:* "Download the earlier register" gives only the first. After that's discarded, nothing is offered, even after a reload. The second, which has the newer work, is still in the browser's storage, but the page has no way to it.

**4. Letting a long contract renew leaves it with no reminder for the renewal after.**
- *Input:* An agreement starts April 15, 2024, for 36 months, and renews for 36. Turn on *Let it renew*, and download reminders.
- *Right answer:* A reminder on March 15, 2030, since the choice is for one renewal. The same contract gets that reminder if it's downloaded on March 16, 2027.
- *What it did:* It says "There are no send-by dates to be reminded of", and gives no file. It does the same if the contract renews for 24 months.

### For the owner to decide

These follow README.md, or it's silent on them, but each could hurt a user.

1. **Should recording a notice end *Let it renew*?** An agreement starts September 26, 2026, with 90 to 120 days' notice. Choose to let it renew, change your mind, and record a notice today, which is too early. It's flagged *Check notice*, but still says "You're keeping it". On June 19, six days before the window closes, there are "0 renewals to decide", and the reminders file has nothing before 2028.
2. **Should a choice lapse when a longer notice period commits more terms?** An agreement starts January 15, 2026, and runs and renews for 3 months. Let it renew, for $300, and then amend it to 180 days' notice from April 15, 2027. Renewing now commits $600, and it's still "Keeping".
3. **Should an alarm ring before its window opens?** With 30 to 45 days' notice and 5 days by mail, the window for September 26, 2027 is August 12 to 19. The alarm "Last day to cancel" is set for August 5, and a notice sent then ends nothing. Only the event's description says to wait.
4. **Should the page say that reminders run out?** The file stops two years after each contract's next send-by date, and neither the page nor the file says so.
5. **Should extending a canceled contract give a warning?** An agreement starts January 1, 2026, and a notice sent October 1 ends it on December 31. An amendment from January 5, 2027 moves its renewal to July 1. It's saved, and the contract stays "Ended", with no warning. If the amendment is from December 15 and December 31 was confirmed, it stays "Ended" too, while its term reads "to Jun 30, 2027".
6. **Should an order's confirmed last day outlast its agreement?** An agreement ends June 14, 2027, and its order, at $500 a month, ends with it. The supplier confirms October 9 for the order. Its screen gives both days, with no flag, and counts bills only to June 14.
7. **Should an agreement's cost of missing include an order that you're keeping?** An agreement with no fee and its $1,000 a month order both start April 15, 2026. Let the order renew. The agreement's card says that it renews "for $0.00", though a notice on it would save $12,000.

## January 8, 2027, a second look, at 170633b

The code is the same as above, so those bugs and questions stand. I looked at what that review left out: your own days off against windows, amendments dated on a renewal day, the totals against the cards, long runs of Undo, searching the list, and a preview with several pages. In the built page in Chromium I tried half-typed dates, double clicks, coming Back after another tab's change, and the screens, drafts and previews of 260 generated registers. I also followed 1,500 generated registers through time, comparing their reminders with what the page works out on the day. I found no wrong send-by date, no decision without its reminder, and no panic. I didn't try a calendar program either.

The cases have the same defaults as above.

### Bugs, worst first

**1. A renewal can have a negative price, which cancels other renewals out of "About to renew".**
- *Input:* An agreement starts April 15, 2026, and its orders carry on. Its order starts the same day, for 36 months, at $1,000 a month. An amendment from April 15, 2027 makes orders end with the agreement. A second agreement starts April 15, 2026, at $900 a month.
- *Right answer:* The two renewals are for $1,200 and $10,800, so "About to renew" can't be nothing. Renewing the first also lets you leave its order a year sooner, but that isn't its price, and takes nothing off the second.
- *What it did:* It says "About to renew $0.00", over "2 renewals to decide". The first card says that the supplier renews it "for -$10,800.00", and its screen says that it "commits another -$10,800.00". Without the second agreement, the total is -$10,800.00.

**2. Undo stops after 50 changes, so a removed amendment can be lost without a question.**
- *Input:* Remove an amendment. Make 50 more changes in the same tab, without a reload. I turned *Let it renew* on and off. Then press Undo for as long as it's offered.
- *Right answer:* The amendment comes back. README.md says that removing one doesn't ask because it "can be reversed until you reload or another tab makes a change", and gives no limit.
- *What it did:* Undo is disabled after 50 presses, and the amendment is still gone. After 49 more changes, it does come back.

### For the owner to decide

1. **Should closing your office open a window sooner?** An agreement starts September 1, 2026, with 30 to 60 business days' notice, so its window opens on June 7, 2027. Add an office shutdown from July 26 to August 6, as the settings invite you to. The window now opens on May 21, and a notice sent May 24 is "Ending", with no warning. A supplier who doesn't count your shutdown can call that too early, and renew. README.md says that the counting leans toward the later send-from date.
2. **Should an amendment that's dated on the day after a term say that it came too late to count?** That's a natural date for one, and each of these is saved with no warning. All three agreements start March 1, 2026, and are amended from March 1, 2027.
   - One that didn't renew is amended to renew for 12 months. It stays "Ended", and says "There's no notice to send", while its documents give the new clause.
   - One is amended to renew for 3 months. It shows that clause beside a 12-month term, and its next send-by date is January 28, 2028.
   - One that didn't renew has an order, which is amended to carry on. The order stays "Ended with its agreement".
3. **Should the page say "It's too late" when the notice period can still be met?** An agreement starts April 14, 2026, so notice is due on Sunday, March 14, 2027, and the send-by date is the Friday. On the Saturday it says "It's too late to stop the renewal", though an email that day leaves the full 30 days. Leaning early is safe before the date, but afterward it could make someone give up $1,200.
4. **Should an order's figures allow for leaving by its agreement?** An agreement starts April 15, 2026, and its order, at $1,000 a month, ends with it.
   - If the order starts that day, for 36 months, $12,000 of it is in both "Still committed" and "About to renew". On March 15 they're $25,100 and $13,200, though canceling leaves only $1,100. On March 16, with the date missed, what's committed is $25,200.
   - If it starts April 16, for 12 months, with 90 days' notice, its screen says "It's too late to stop the renewal", with $13,000 committed. A notice on the agreement today stops it, and leaves $967.74.
5. **Should a notice that's dated before its contract starts be questioned?** An agreement starts June 1, 2026. On May 10, 2027, record a notice, and type the year as 2026. It's ten days late, but reads "Ends by notice on May 31, 2027", with no warning. Even 1999 is accepted.
6. **Should a reminder offer days that would stop an earlier renewal?** An agreement starts April 15, 2026, and renews for 3 months, with 30 to 180 days' notice. Let it renew on April 15, 2027. A reminder says to send notice "from 2027-04-19 to 2027-09-14", or it renews on October 15. Up to June 14, that notice would be for the July 15 renewal instead.
7. **Should a new fee wait for the next bill when there are no bills?** An agreement starts January 1, 2026, at $0 a year, which is shown as "No fee". An amendment makes it $500 a month from February 1, 2027. It shows that fee, with $0.00 committed and no bills to December 31.
8. **Should the examples have reminders?** Add one agreement and download reminders without removing them. Of the 24 events, 22 are for made-up contracts, and nothing in the file says so.

### Also seen

- The first screen took 86 seconds to open, and the preview 157, for a monthly contract from 1950 with 700 business days' notice, an amendment to that, and 100 yearly days off. I don't count it, since no real contract is like that. An agreement with 100 monthly orders from 2006 took a second at most.
- The address /index.html says only "There's nothing at this address."
- On a phone, totals in the millions run together, and off the screen.

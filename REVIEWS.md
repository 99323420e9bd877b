# Reviews

## January 8, 2027, at 0000f2b

I read the rules and the screens, and drove the page in the simulated browser and in Chromium. I tried first terms at their limits and at the ends of months, amendments against notices, choices and orders, odd amounts and names, and other languages and time zones. I also tried two tabs, full and damaged storage, restoring twice with Undo and Redo, 500 agreements, and one agreement with 60 orders and 30 amendments. I found no wrong send-by date, no panic and nothing slow. I didn't try the reminders file in a calendar program.

Unless a case says otherwise, today is March 1, 2027, with US holidays and no other contracts. An agreement runs and renews for 12 months, needs 30 days' notice by same-day email, and costs $100 a month.

### Bugs, worst first

**1. The page says that nothing needs a decision, the day before the last chance to avoid a year's renewal.**
- *Input:* An agreement starts January 1, 2026, for 1 month, and renews monthly. An amendment from May 1, 2027 makes it renew for 12 months, with 60 days' notice. Open the first screen on March 3 or March 31, 2027.
- *Right answer:* A warning, or at least no all-clear. April 1 is the last day to stop the $1,200 renewal on June 1, and the reminders file has that date. README.md's rule for flags speaks only of the *next* send-by date, which is March 31 and for one month. But the all-clear is false, and this is the miss that SPEC.md sets out to prevent.
- *What it did:* It says "Nothing needs a decision in the next 30 days", "About to renew $0.00" and "Month to month". On March 31 the contract's screen says that missing the date costs $100. *Decide now* appears on April 1, and on April 2 it's "Window missed", with $1,300 committed.

**2. What's committed and the cost of missing a date don't add up when a term ends partway through a bill.**
- *Input:* An agreement runs from March 10, 2027 through June 14, 2027, at $1,200 a year, billed yearly. Look on March 1, on May 14, which is its send-by date, and on May 15.
- *Right answer:* README.md says that the cost of missing a date is all that a notice sent a day late would add, so it should be the difference between the two commitments. If the March bill was paid as listed, another $881.97 is owed once it renews. If it was paid whole, missing the date adds only $318.90.
- *What it did:* On March 1 it lists one bill, of $318.03. On May 14 nothing is committed, and missing the date "commits another $1,200.87". On May 15 only $318.90 is committed. The cancellation's preview then gives $0.00 for a notice sent May 14, and $318.90 for May 15. No bill or note accounts for the other $881.97.

**3. A second register that can't be read is no longer offered once anything is saved.**
- *Input:* Damage the saved register, reload, and add an agreement, leaving the first one set aside. Cut the last 5 characters off the new saved register, reload, and make any change, such as removing the examples.
- *Right answer:* Both can be downloaded. README.md says that one "is offered as a download until you discard it".
- *What it did:* "Download the earlier register" gives only the first. After that's discarded, nothing is offered, even after a reload. The second, which has the newer work, is still in the browser's storage, but the page has no way to it.

**4. Letting a long contract renew leaves it with no reminder for the renewal after.**
- *Input:* An agreement starts April 15, 2024, for 36 months, and renews for 36. Turn on *Let it renew*, and download reminders.
- *Right answer:* A reminder on March 15, 2030, since the choice is for one renewal. The same contract gets that reminder if it's downloaded on March 16, 2027.
- *What it did:* It says "There are no send-by dates to be reminded of", and gives no file. It does the same if the contract renews for 24 months.

### For the owner to decide

These follow README.md, or it's silent on them, but each could hurt a user.

1. **Should recording a notice end *Let it renew*?** An agreement starts September 26, 2026, with 90 to 120 days' notice. Choose to let it renew, change your mind, and record a notice today, which is too early. It's flagged *Check notice*, but still says "You're keeping it". On June 19, six days before the window closes, there are "0 renewals to decide", and the reminders file has nothing before 2028.
2. **Should a choice lapse when a longer notice period commits more terms?** An agreement starts January 15, 2026, and runs and renews for 3 months. Let it renew, for $300, and then amend it to 180 days' notice from April 15, 2027. Renewing now commits $600, and it's still "Keeping".
3. **Should an alarm ring before its window opens?** With 30 to 45 days' notice and 5 days by mail, the window for September 26, 2027 is August 12 to 19. The alarm "Last day to cancel" is set for August 5, and a notice sent then ends nothing. Only the event's description says to wait.
4. **Should the page say that reminders run out?** The file stops two years after each contract's next send-by date, and neither the page nor the file says so.
5. **Should extending a canceled contract give a warning?** An agreement starts January 1, 2026, and a notice sent October 1 ends it on December 31. An amendment from January 5, 2027 moves its renewal to July 1. It's saved, and the contract stays "Ended", with no warning. If the amendment is from December 15 and December 31 was confirmed, it stays "Ended" too, while its term reads "to Jun 30, 2027".
6. **Should an order's confirmed last day outlast its agreement?** An agreement ends June 14, 2027, and its order, at $500 a month, ends with it. The supplier confirms October 9 for the order. Its screen gives both days, with no flag, and counts bills only to June 14.
7. **Should an agreement's cost of missing include an order that you're keeping?** An agreement with no fee and its $1,000 a month order both start April 15, 2026. Let the order renew. The agreement's card says that it renews "for $0.00", though a notice on it would save $12,000.

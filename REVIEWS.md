# Reviews

## 2027-01-08, at 49bce83

Two bugs, both in how names show. I found none in who holds the belt, the line or the counting of days.

### What I tried
- **On the built server:** a stranger and a plain player on eight queries; one swap sent eight times at once; four players swapping at once, with the line then rebuilt from the news; a kill and a restart; ADMIN_EMAIL set to a player's and an invitee's address; odd time zones, names and dates in 9999; and 3,000 matches, after which the totals agreed and the history took 17 ms.
- **In scenes, some in Chromium:** a score half typed when the challenger steps back, a name that changes while it's chosen in a form, a taken name while joining, a browser in another time zone, bad addresses, a mail outage, the longest names at 320 pixels, and each case below.

Unless a case says otherwise, it's Monday, March 1, 2027, and the office is open Monday to Friday with 5 days to defend. Ann is the champion, and the line is Bo, Cy, so the match is due on March 8.

### Bugs, worst first
1. **A score is shown backwards after a right-to-left name.** This shows only in a real browser, since the text itself is in order.
   - Input: Cy's name is `רון`, and Ann beats Cy 10–4. Or Bo's name is `Bo` and U+200F, an invisible right-to-left mark, and Ann beats Bo 10–3.
   - Right answer: the name, and then 10–4 or 10–3, as for anyone else. Names in any script are allowed. NOTES.md says that a name can't have characters "that reverse text", so Bo's should be refused or do no harm.
   - What it did: both names were saved. From left to right, the news reads "Ann defended the belt against 4–10", with the name after that, and "Ann defended the belt against Bo3–10 ,." The Reigns screen reads "Beat 4–10" and "Beat Bo3–10 ,".
2. **A player can take a name that looks just like another's, or one that doesn't show.**
   - Input: Di renames herself to `Ann` and U+FFFC, the object replacement character, which Chromium doesn't draw. Ed renames himself to U+FFFC alone. They come to be first and second in line.
   - Right answer: both are refused. NOTES.md says that no two players may choose the same name, "whatever its capitals, spaces or invisible characters", and that "a name has to show".
   - What it did: both were saved. The match is Ann against Ann, and both score fields say "Ann's goals". Ed's place has no name, Di's button says "Let  go first", and the news says " joined the line."

### For the owner to decide
I saw each of these. The written rules allow them or name the gap, but each could hurt a player.

1. **Should locking out the champion be in the news?** Bo is a referee. He lets Cy go first, which gives him his powers back. He disables Ann, sets 1 day to defend, and takes Cy out. On March 3 he claims the belt, and enables Ann again. She couldn't sign in, and got no mail about the match. The news has the swap, the rules, Cy's removal and the forfeit, but nothing about her account.
2. **Should a champion be warned before withdrawing a report after the due date?** Ann wins 10–3 on March 8, but reports 10–4. On March 9 that report still blocks a forfeit. She presses "Withdraw it", which asks nothing, and reports 10–3. That report is late, so Bo claims the belt. The page itself suggests withdrawing as the way to mend a slip.
3. **Should a beaten challenger be able to step back before the score is in?** Bo loses at the table, and lets Cy go first while Ann is typing the score. Her form is emptied, and a report that's already on its way is refused. Bo is second in line with no loss, and Ann has no defense. No referee can record that match.
4. **Should one waiting report hold the line for a whole holiday?** This goes with the open question in NOTES.md. Bo is excused for March 2 to 29, and Ann reports a win that Bo doesn't answer. Bo can't step back, and a referee can neither rule on it nor take him out until April 5 has passed. The ticket says that a referee "can take out anyone who holds up the line".
5. **Should a champion who asked in time lose the belt to a slow referee?** On March 1, Ann asks to be excused for March 2 to 19. A referee approves it on March 9. Bo then claims the belt, during her approved holiday.
6. **Should a change of time zone be able to undo a holiday's first day?** Ann is excused for March 2 to 5. Just after 09:00 UTC on March 2, a referee sets the zone to Etc/GMT+12, where it's still March 1, cancels the holiday, and sets UTC again. March 2 is no longer excused, and the match is due on March 8, where cutting the holiday short would give March 9. Meanwhile the referee could also excuse Bo for March 1. Rule 15 forbids both, but goes by the office's date.
7. **Should mail about a match that's been called off still go?** While the relay is down, Bo is excused for March 2 to 29 and then lets Cy go first. Once it's back, Bo's only mail says "Ann defends the belt against Bo by the end of Monday, April 5."
8. **Should Leave warn of a forfeit, as stepping back does?** On March 9, Bo could claim the belt. Leave's question says only "The only way back in is at the end of the line."

## 2027-01-08, a second look, at c4ba9b4

Three small bugs: one in who is mailed, and two in names. Like the review above, I found none in who holds the belt, the line or the counting of days. The code hasn't changed since that review, so its bugs and questions stand.

### What I tried
- **On the built server, with a mail relay of my own:** one mailbox that's full, unknown or deferred among good ones; odd and international addresses; three forms of SITE_URL; an invitation that's disabled, enabled and withdrawn; two players with one idempotency key; a second server on the same folder; a folder reached through a link; and a journal that's cut short, damaged or missing, which it refuses to start on.
- **At size:** 400 players in the line, 300 closures and 900 holidays, with 90 days to defend and one open weekday. The due date matched my own count, and no call that I timed took over 10 ms.
- **In Chromium:** nine windows following the server through a restart, and a phone in dark mode.
- **In scenes:** two people sharing a browser, a session that ends under an open question, a demoted referee's open screens, a score that changes under the dispute question, a double press on Approve, two referees editing the rules, inviting someone again, and each case below.

The cases start as those above do, and Admin is a referee who doesn't play.

### Bugs, worst first
1. **Someone who is no longer a referee is mailed about another player's holiday request.** It needs the mail to be held up.
   - Input: Cy is a referee, and the relay is down. Bo asks to be excused for March 15 to 19. Admin makes Cy a player. Ten minutes later the relay is back.
   - Right answer: only Admin is mailed. Rule 19 says that a request is seen "only by whoever asked and by referees", and that for anyone else, "including the news and mail", it's as if it had never been made.
   - What it did: Cy, whose own list of requests was empty, was mailed "A holiday to approve: Bo would like to be excused from Monday, March 15." The same happened when Bo had taken the request back before Cy was demoted. Bo's note isn't in the mail.
2. **A closure's name can turn its dates around in the news, for good.** This shows only in a real browser.
   - Input: Admin closes the office for March 1 to 12, under the name U+202E (a right-to-left override) and then `Party`.
   - Right answer: the name is refused, as a player's would be, or the rest of the sentence reads as usual. The news is the lasting record of what a referee did, and can't be corrected.
   - What it did: it was saved. The news reads `Admin closed the office for “.21 hcraM ,yadirF hguorht 1 hcraM ,yadnoM :”ytraP`, and the end of the stopped clock's sentence is reversed too.
3. **Two players can have the same Turkish name in different capitals.**
   - Input: Ann renames herself `Yıldız`, with dotless i's, and Bo renames himself `YILDIZ`. `Işık` and `IŞIK` do the same.
   - Right answer: Bo's is refused. NOTES.md says that no two players may choose the same name, "whatever its capitals".
   - What it did: both were saved. The belt, which is engraved in capitals, then says YILDIZ, which is exactly the challenger's name.

### For the owner to decide
I saw each of these. The written rules allow them or say nothing, but each could hurt a player.

1. **Should a champion who is a referee be able to disable the players she has just beaten?** Ann is a referee. She beats Bo, and disables him before he rejoins, and then does the same to Cy. Rule 16 protects only those in the line, and a beaten player is out of it. Neither can sign in to challenge her until a referee enables them, and the news shows only her two defenses. Twenty days later she still holds the belt, with no match due. The brief asks for challengers whom "the holder can't dodge".
2. **Should a challenger's wrong report on the due date be able to keep the champion's out?** On March 8, Ann wins 10–3, and Bo reports it the other way round. Her own report is refused while his is waiting. If she asks him to withdraw it, as the dispute question suggests for a slip, he can wait until March 9 to do so. Her report is then late, and he claims the belt. Only disputing it at once would have saved her, and her screen on March 8 doesn't say so.
3. **Should a challenger be able to claim the belt after calling the referee?** This is the first of README.md's two limits. On March 9, Ann wins 10–3 and reports it. Bo disputes it, and the page says "a referee will decide". While Admin is typing the true score, Bo claims the belt, and that can't be undone.
4. **Should mail be dropped after three days without a relay?** On March 1, with the relay down, Ann asks to be excused for March 5 to 19. It's back 74 hours later, which a long weekend could cause. No referee is ever mailed about her request, though later reminders do go, and Bo claims the belt during the days that she asked for. A "You have a title match" mail is lost in the same way. Neither README.md nor NOTES.md gives this limit.
5. **Should mail give the year, when it isn't this one?** Ann asks for March 2 to 19 of 2028 by a slip. Her approval says "Thursday, March 2 through Sunday, March 19", and her match is still due on March 8. Only the weekdays and the Holidays screen give it away.
6. **Question 7 above doesn't need an outage.** After 60 quick swaps at the front, the limit on mail holds the last notices back. Five minutes after losing his match, its challenger is mailed "You have a title match" about it.

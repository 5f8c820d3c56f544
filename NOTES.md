# Notes

## Open questions
None.

## Rules that must always hold

### Who may see and do what
- **A visitor** sees only the forms to sign in, join and reset a password.
- **A player** sees the belt, the line, the history, the news, the excused holidays and the closures. They join and leave the line, let the player behind them go first, report and answer their own results, claim a forfeit, ask for a holiday, and switch their own reminders off or on.
- **A referee** is a player who also names the first champion, decides disputes, excuses holidays, closes the office, takes people out of the line, sets the house rules, and invites or disables players.
- **An admin** is a referee who also gives out roles.

### The belt
1. Only a referee names the first champion, and only once.
2. From then on there is exactly one champion at a time, and reigns never overlap.
3. The belt passes only to the player who is first in line, and always does when they win.
4. A result or a forfeit against someone who has already lost the belt is refused.
5. A past reign, a result or an item of news is never changed or removed, even by a referee, since later matches rest on it.

### The line
6. Nobody is in the line twice, and the champion isn't in it.
7. Nobody jumps the line, though they can be let ahead. People join only at the back, and only by their own choice. Nobody moves back except by their own choice, and then by one place. A swap keeps both players in the line, and changes nobody else's place.
8. A beaten player is out of the line, and so rejoins only at the back.
9. Nobody loses their place, unless they leave, play their match or are taken out by a referee.
10. Whenever someone is waiting, the champion owes a match to whoever is first, with the full number of playing days to play it.

### Results and forfeits
11. Only the two players report a result, and nobody confirms their own report. It counts unconfirmed only if a referee rules on it, once its loser has disputed it or the due date has passed.
12. A report goes only with a result, its winner's withdrawal, or a referee throwing it out. So while any is waiting, even a champion's late one, the challenger can't leave the line or let anyone go first, and nobody can take them out or disable them.
13. Only the challenger claims a forfeit, and only after the due date has passed. A report that's disputed, or is a win for the champion, has to be settled first, unless the champion made it after the due date. A champion never opens the way to a forfeit by withdrawing a report, unless they were warned.

### Referees and holidays
14. A due date always gives the match's full number of playing days, and falls on one. A playing day is one on which the office is open and neither player is excused. The date moves only by a referee's decision, and never into the past. When a referee throws out a report that the challenger made on or before the due date, the clock starts again from that day, so the champion has the match's full days before any forfeit. That's the only way that a date that has passed can move.
15. A holiday is excused only beforehand, by a referee, and never by the person who takes it. So it can't start in the past, and doesn't move a due date that has passed. Its days stay excused once they've begun.
16. The champion and the challenger make no referee's decisions about the championship, whatever their role. So they can't close the office, cancel a closure or change the weekdays. They can't disable anyone, and the champion can't even while the line is empty.
17. Neither of them can take away a referee's power to rule on their match, and the champion can't even while the line is empty. So they can't lower anyone's role, even by inviting them again, or withdraw the invitation of a referee or an admin. They can still raise a role, enable, invite, and withdraw a player's invitation.
18. Every change of role is in the news, including an invitation as a referee or an admin: who did it, to whom, and the role. So is each time that someone who has joined is disabled or enabled, so nobody is locked out without the news saying so. It never has an email address.
19. A request for a holiday, and its reason, are seen only by whoever asked and by referees. Unless it's approved, all that anyone else can read, including the news and mail, is as if it had never been made. So its mail goes only to someone who is still a referee when it's sent.

### The office's calendar and reminders
20. The office is open on at least one weekday. A match keeps the weekdays that it was set with, even if its clock restarts.
21. Only a referee closes the office. A closure can't start in the past or overlap another, and its days stay closed once they've begun.
22. No change to the office's calendar makes a match overdue, or takes away a forfeit that's been earned.
23. Nobody is reminded of a match that's over, or of a date that no longer stands.
24. Nobody is sent two reminders for one match on one date, even after a restart or a change of time zone. The same mail is only tried again if the server can't tell that the relay took it, since a lost warning is worse than a copy.

### Names
25. A player's or a closure's name never changes the order of the words, scores or dates around it, on a screen or in a mail. That includes names that an earlier release saved.

## Other rules that people will notice
- Anyone who can reach the server and confirm an email address may have an account, unless share/joining.stet makes it invitation only.
- There's no limit on how much one account may do, until it's disabled. The news is kept for good.
- A referee who is further back in the line has all of a referee's powers.
- A champion has seven playing days to defend, which a referee can change. They count from the day after a challenger reaches the front, so nothing is due while the line is empty, and each new challenger starts the count again.
- A challenger who won't play, answer or claim keeps their right to a forfeit, and the line waits until a referee steps in.
- Dates are the office's, which is UTC until a referee sets a time zone. It's open on all seven weekdays until a referee chooses.
- A result is dated, and a reign begins, on the day that it's settled, but never before the current reign began. A reign that begins and ends on one day is held for 0 days.
- Each side scores from 0 to 99 goals, and there are no draws.
- A beaten player isn't put back in the line. They choose whether to rejoin.
- A player can let whoever is directly behind them go first, as often as they like, and it's in the news. It's refused if the player whom they named is no longer there.
- A challenger who does that gives up their match, and any forfeit, with no loss or defense. Whoever moves up gets a new match. A swap further back changes no match, and sends no mail.
- The question warns of the forfeit whenever it could be claimed. If it only became claimable after the question was drawn, the swap is refused, and the player can ask again.
- People can line up before there's a champion. A referee may name anyone who can sign in, including themselves.
- A match can still be played and reported after its due date, until the challenger claims the forfeit. Whenever they could claim it, the champion's screen says so, even after a late match, until its result is settled.
- Only a report's winner can withdraw it, and only its loser can dispute it. Once it's disputed, only a referee can settle it, though a forfeit still overrides a champion's late report.
- A withdrawal asks first only if it would let the challenger claim a forfeit that they can't claim now. The question says that the champion could lose the belt even if they report again, and that a referee can enter the true score. If the page hadn't asked, as just after midnight, the withdrawal is refused, and they can try again.
- The clock doesn't stop for a dispute. Throwing out the champion's report, or one made after the due date, moves nothing, and nor does withdrawing one. The referee's form says beforehand whether the clock will restart.
- A restarted match keeps its own number of days, whatever the house's is by then. Its new date is mailed to both players. If the count comes to the same date, they're told that instead.
- A holiday lasts from 1 to 60 days, and can't overlap another of the same player's. A referee can cancel its days after today.
- Each player has one request for a holiday at a time, and it stops no clock until it's approved.
- Approving a request that has begun excuses its days from today on, and an approval's mail gives the excused days. It's refused, like any holiday, if one of those days is already excused or its player is disabled.
- After its last day, an unanswered request can't be answered. Only whoever asked then sees it, marked Expired, and they dismiss it before they ask again. One that was declined stays marked Declined.
- A closure lasts from 1 to 60 days, and has a name of 1 to 60 characters, which is refused for the same hidden characters as a player's. It may overlap holidays, requests and closed weekdays. A referee can cancel its days after today. Closing and canceling are in the news, and move a due date that hasn't passed.
- A closed day stops only the clock. People still report, confirm and claim, and days held count it.
- The countdown gives the playing days left after today, "Due today", or the calendar days overdue. On a closed or excused day, a match that isn't overdue gives every reason that its clock is stopped. Someone whose holidays run on from each other is away until the last one ends.
- A new number of days, or new weekdays, apply from the next match. Each is in the news. A new time zone is refused while it would change whether the match is overdue.
- A disabled player loses their place in the line. A disabled champion keeps the belt until it's claimed by forfeit. Disabling or enabling someone makes no news if it changes nothing, or if they haven't accepted their invitation.
- No two players may choose the same name, whatever its capitals, spaces or invisible characters. README.md gives the look-alikes that get through. Whoever already has a name that would now be refused keeps it until they change it. A name can be in any script, but has to show, and can't have control characters, line breaks or ones that reverse text.
- A name is shown without any invisible marks of direction. If an earlier release saved one that would now be refused, it's shown with a space for each line break or control character, and without the characters that reverse text.
- A new name shows throughout the history. The news of a withdrawn invitation keeps the name that it was made under.
- An admin who is added at a start is called Admin, with a number if that's taken. That isn't in the news, since it's a new account that no player made.
- A forfeit isn't a win or a loss in the standings. A record that's only equaled stays with whoever set it.
- Mail goes to both players when a match is set, its date moves or a report is thrown out; to the other player when a result is reported; to the referees for a dispute or a request; and to whoever asked, when a request is answered. Nobody is mailed about losing the belt.
- A mail that's still waiting to go is replaced by a newer one on the same topic, such as the due date. After 20 in quick succession on one topic, a person gets one every five minutes.
- Reminders go at 09:00 office time, by how things stand then, and name both players and the due date. So nothing that's done later that day brings another.
- On a match's last two playing days, or its only one, both players are told to play. If a report is waiting, only the player who didn't make it is reminded, and if it's disputed, neither is.
- On the calendar day after the due date, both players are told if the challenger can claim the belt. If a report is waiting, the referees who aren't in the match are told. Nothing follows.
- If the server is down at 09:00, or a new time zone skips that hour, the day's reminders go later that same day, or not at all.
- A reminder that's waiting to go is dropped once its match is over, its due date has moved, its day has ended, or its reader has switched reminders off. That switch covers a referee's reminders too, and no other mail.

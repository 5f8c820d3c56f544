# Notes

## Open questions
None.

## Rules that must always hold

### Who may see and do what
- **A visitor** sees only the forms to sign in, join and reset a password.
- **A player** sees the belt, the line, the history, the news, the excused holidays and the closures. They join and leave the line, let the player behind them go first, report and answer their own results, claim a forfeit, ask for a holiday, and switch their own reminders off or on.
- **A referee** is a player who also names the first champion, decides disputes, excuses holidays, closes the office, takes people out of the line, sets the house rules, and invites, disables or enables players.
- **An admin** is a referee who also gives out roles.

### The belt
1. Only a referee names the first champion, and only once. From then on there is exactly one champion at a time, and reigns never overlap.
2. The belt passes only to the player who is first in line, and always does when they win. A result or a forfeit against someone who has already lost the belt is refused.
3. A past reign, a result or an item of news is never changed or removed, even by a referee, since later matches rest on it.

### The line
4. Nobody is in the line twice, and the champion isn't in it.
5. Nobody jumps the line, though they can be let ahead. People join only at the back, and only by their own choice. Nobody moves back except by their own choice, and then by one place. A swap keeps both players in the line, and changes nobody else's place.
6. Nobody loses their place, unless they leave, play their match or are taken out by a referee. A beaten player is out of the line, and so rejoins only at the back.

### Results and forfeits
7. Only the two players report a result, and nobody confirms their own report. It counts unconfirmed only if a referee rules on it, once its loser has disputed it or the due date has passed.
8. A report goes only with a result, its winner's withdrawal, or a referee throwing it out. So while any is waiting, even a champion's late one, the challenger can't leave the line or let anyone go first, and nobody can take them out or disable them.
9. Only the challenger claims a forfeit, and only after the due date has passed. A report that's disputed, or is a win for the champion, has to be settled first, unless the champion made it after the due date. A champion never opens the way to a forfeit by withdrawing a report, unless they were warned.

### Due dates
10. Whenever someone is waiting, the champion owes a match to whoever is first. Its due date gives the match's full number of playing days, and falls on one. A playing day is one on which the office is open and neither player is excused. The office is open on at least one weekday, and a match keeps the weekdays that it was set with, even if its clock restarts.
11. Only a referee's decision moves a due date, and never into the past. There are two kinds:
    - **A holiday or a closure** is set by a referee, beforehand, so it can't start in the past, and its days stay excused or closed once they've begun. Nobody excuses their own holiday, and closures never overlap. No change to the office's calendar or to a holiday makes a match overdue, or takes away a forfeit that's been earned.
    - **Throwing out a report** that the challenger made on or before the due date starts the clock again from that day, so the champion has the match's full days before any forfeit. That's the only way that a date that has passed can move.

### Referees
12. The champion and the challenger make no referee's decisions about the championship, such as its closures or its weekdays, whatever their role. Nor can they take away anyone's powers. Over accounts, that means just this: they can't disable anyone, lower a role, even by inviting someone again, or withdraw the invitation of a referee or an admin. All this binds the champion even while the line is empty.
13. Every change of role is in the news, including an invitation as a referee or an admin: who did it, to whom, and the role. So is each time that someone who has joined is disabled or enabled, so nobody is locked out without the news saying so. It never has an email address.

### Requests, reminders and names
14. A request for a holiday, and its reason, are seen only by whoever asked and by referees. Unless it's approved, all that anyone else can read, including the news and mail, is as if it had never been made. So its mail goes only to someone who is still a referee when it's sent.
15. Nobody is reminded of a match that's over or a date that no longer stands, or twice of one match on one date, even after a restart or a change of time zone. The same mail is only tried again if the server can't tell that the relay took it, since a lost warning is worse than a copy.
16. A player's or a closure's name never changes the order of the words, scores or dates around it, on a screen or in a mail. That includes names that an earlier release saved.

## Other rules that people will notice

### Accounts and names
- Anyone who can reach the server and confirm an email address may have an account, unless share/joining.stet makes it invitation only. There's no limit on how much one account may do, until it's disabled.
- A disabled champion keeps the belt until it's claimed by forfeit.
- An admin who is added at a start is called Admin, with a number if that's taken. That isn't in the news, since it's a new account that no player made.
- A name can be in any script. It's shown without any invisible marks of direction.
- Whoever has a name that would now be refused keeps it until they change it. It's shown with a space for each line break or control character, and without the characters that reverse text.
- The news of a withdrawn invitation keeps the name that it was made under.

### The line
- People can line up before there's a champion. A referee may name anyone who can sign in, including themselves.
- A player can let others go first as often as they like, and each swap is in the news. Only a swap at the front changes the match or sends mail.
- A challenger who won't play, answer or claim keeps their right to a forfeit, and the line waits until a referee steps in.

### Matches
- Each side scores from 0 to 99 goals, and there are no draws.
- A match can be played and reported after its due date, until the challenger claims the forfeit. Whenever they could claim it, the champion's screen says so.
- The page warns of a forfeit whenever a swap would give one up, or a withdrawal would open one. Before such a withdrawal, it says that the champion could lose the belt even if they report again, and that a referee can enter the true score. If the page hadn't warned them, as just after midnight, the step is refused, and they can try again.
- A forfeit isn't a win or a loss in the standings. A reign that begins and ends on one day is held for 0 days.

### The clock
- Until a referee changes the house rules, a champion has seven playing days to defend, the office is open on all seven weekdays, and its dates are UTC's. The days count from the day after a challenger reaches the front.
- A new number of days, or new weekdays, are in the news. A new time zone is refused while it would change whether the match is overdue.
- The clock runs during a dispute. The referee's form says beforehand whether throwing the report out will restart it. If it does, both players are mailed the new date, or told that the count comes to the same one.
- The countdown gives the playing days left after today, "Due today", or the calendar days overdue. On a closed or excused day, a match that isn't overdue gives every reason that its clock is stopped. Someone whose holidays run on from each other is away until the last one ends.

### Holidays and closures
- A holiday or a closure lasts from 1 to 60 days, and stops only the clock. A referee can cancel its days after today. Setting and canceling one are in the news.
- A holiday can't overlap another of the same player's. A closure may overlap holidays, requests and closed weekdays, and has a name of 1 to 60 characters.
- Each player has one request for a holiday at a time. An approval's mail gives the excused days. An approval is refused, like any holiday, if one of those days is already excused or its player is disabled.
- A request that's unanswered after its last day is marked Expired, and one that was declined stays marked Declined. Its player dismisses it before they ask again.

### Mail
- Mail goes to both players when a match is set, its date moves or a report is thrown out; to the other player when a result is reported; to the referees for a dispute or a request; and to whoever asked, when a request is answered. Nobody is mailed about losing the belt.
- A mail that's still waiting to go is replaced by a newer one on the same topic, such as the due date. After 20 in quick succession on one topic, a person gets one every five minutes.
- A reminder goes by how things stand at 09:00 office time, so nothing that's done later that day brings another. If a new time zone skips that hour, it goes later that same day, or not at all. It names both players and the due date, and a match of one playing day has one day of them before it's overdue. Switching reminders off also drops any that's waiting, and covers a referee's reminders, but no other mail.

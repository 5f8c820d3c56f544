# Notes

## Open questions
The brief is silent on these. Each says what the app does for now.

### To decide before a release
Each of these can cost someone the belt or their turn, and every proof allows it.

- **May an admin who is in the title match change the referees?** They may, and the news doesn't show it. So a beaten admin can dispute the result, demote every referee, and keep the belt for as long as they like. The same happens if the champion is the only referee. A new ADMIN_EMAIL is then the way out. Or roles could be frozen for the two players, at the price of their not removing a referee who has left.
- **May a referee who is further back in the line referee?** They may. So one can cancel the champion's holiday, allow one day to defend, take out everyone ahead, and claim the belt two days later. The news shows each step. Barring those in line wouldn't help, since they could join afterward. Or referees could be barred from playing, or need a second referee's consent.
- **May a referee take out a challenger whose report is waiting?** They may, by disabling them too. That drops even an undisputed win, and one that arrived while the referee was being asked to confirm. Or the report could have to be settled first.
- **Can the belt be claimed by forfeit while a result is waiting?** Not if it's disputed, or is a win for the champion. But a report that the champion makes after the due date holds nothing up, even if it's disputed. So a challenger can play late, lose, and still claim the belt. Or such a report could go to a referee, which would let an overdue champion stall.
- **Does the clock stop for a dispute?** No, and nobody can report another score meanwhile. So if a challenger's false report is thrown out after the due date, they can claim the belt at once. Or the champion could be given those days back.

### The rest
- **How long does a champion have to defend?** Seven calendar days, which a referee can change. The days count from when a challenger reaches the front, so nothing is due while the line is empty, and each new challenger starts the count again.
- **What if the players disagree about a result, or one never answers?** A referee gives the true score or throws the report out, once its loser has disputed it or the due date has passed. That's the only way that a result counts without the other player's confirmation.
- **What if the challenger won't play, answer or claim?** They keep their right to a forfeit, and the line waits until a referee steps in. Nobody is mailed about an overdue match, or about losing the belt.
- **What if a request for a holiday isn't answered by its first day?** It can no longer be approved, though it's still listed. A referee can excuse the remaining days by hand.
- **Whose holidays count?** Both players'. Otherwise a challenger could stay away and come back to claim a forfeit.
- **What does "beforehand" mean?** Both things: an excused holiday can't start in the past, and it doesn't move a due date that has passed.
- **Can a confirmed result be corrected?** No, not even by a referee, since later matches rest on it.
- **Who may have an account?** Anyone who can reach the server and confirm an email address. share/joining.stet can make it invitation only.
- **How much may one account do?** There's no limit, and the news is kept for good. So a script that joins and leaves the line adds hundreds of items a second, until its account is disabled.

## Rules that must always hold

### Who may see and do what
- **A visitor** sees only the forms to sign in, join and reset a password.
- **A player** sees the belt, the line, the history, the news and the excused holidays. They join and leave the line, report and answer their own results, claim a forfeit, and ask for a holiday.
- **A referee** is a player who also names the first champion, decides disputes, excuses holidays, takes people out of the line, sets the house rules, and invites or disables players.
- **An admin** is a referee who also gives out roles.

### The belt
1. Only a referee names the first champion, and only once.
2. From then on there is exactly one champion at a time, and reigns never overlap.
3. The belt passes only to the player who is first in line, and always does when they win.
4. A result or a forfeit against someone who has already lost the belt is refused.
5. A past reign, a result or an item of news is never changed or removed.

### The line
6. Nobody is in the line twice, and the champion isn't in it.
7. Nobody jumps the line. People join only at the back, and only by their own choice.
8. A beaten player is out of the line, and so rejoins only at the back.
9. Nobody loses their place, unless they leave, play their match or are taken out by a referee.
10. Whenever someone is waiting, the champion owes a match to whoever is first, with the full number of days to play it.

### Results and forfeits
11. Only the two players report a result, and nobody confirms their own report.
12. A player can't withdraw a report of their own defeat, or escape it by leaving the line.
13. Only the challenger claims a forfeit, and only after the due date has passed.

### Referees and holidays
14. A due date always gives the match's number of days, leaving out both players' holidays. It moves only by a referee's decision, never into the past, and never once it has passed.
15. A holiday is excused only beforehand, by a referee, and never by the person who takes it. Its days stay excused once they've begun.
16. The champion and the challenger make no referee's decisions about the championship, whatever their role. They can still manage accounts, but can't disable the champion or anyone in the line.
17. A request for a holiday, and its reason, are seen only by whoever asked and by referees.

## Other rules that people will notice
- Dates are the office's, which is UTC until a referee sets a time zone. Weekends count.
- A result is dated, and a reign begins, on the day that it's settled, but never before the current reign began. A reign that begins and ends on one day is held for 0 days.
- Each side scores from 0 to 99 goals, and there are no draws.
- A beaten player isn't put back in the line. They choose whether to rejoin.
- People can line up before there's a champion. A referee may name anyone who can sign in, including themselves.
- A match can still be played and reported after its due date, until the challenger claims the forfeit.
- Only a report's winner can withdraw it, and only its loser can dispute it. Once it's disputed, only a referee can settle it, though a forfeit still overrides a champion's late report. Throwing it out doesn't move the due date.
- The challenger can't leave the line while a report is waiting. If a referee takes them out, the report is dropped.
- A holiday lasts from 1 to 60 days, and can't overlap another of the same player's. A referee can cancel its days after today.
- Each player has one request for a holiday at a time, and it stops no clock until it's approved.
- A new number of days applies from the next match. A new time zone is refused while it would change whether the match is overdue.
- A disabled player loses their place in the line. A disabled champion keeps the belt until it's claimed by forfeit.
- No two players may choose the same name, whatever its capitals, spaces or invisible characters. Letters from another alphabet count as different, even if they look alike. A name has to show, and can't have control characters or ones that reverse text.
- A new name shows throughout the history. An admin who is added at a start is called Admin, with a number if that's taken.
- A forfeit isn't a win or a loss in the standings. A record that's only equaled stays with whoever set it.
- Mail goes to both players when a match is set, its date moves or a report is thrown out; to the other player when a result is reported; to the referees for a dispute or a request; and to whoever asked, when a request is answered.
- A mail that's still waiting to go is replaced by a newer one on the same topic, such as the due date. After 20 in quick succession on one topic, a person gets one every five minutes.

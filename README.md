# The Office Title Belt

A web app for an office's foosball championship. There's one belt, and a line of challengers whom its holder can't dodge. It shows the next title match and its due date, the chain of reigns, the standings and the news, and it mails whoever has to act next. It counts only the days that the office is open, and sends reminders before they run out. Anyone in the line can let the player behind them go first. SPEC.md is the brief, and NOTES.md has the rules.

## Starting it
It's written in Stet. Its tests and `stet run --watch` need Node 22.15 or later.

    ADMIN_EMAIL=you@example.com ADMIN_PASSWORD=… stet run --watch

1. Open http://127.0.0.1:8081 and sign in. With no mail settings, each mail is printed, including the code that a newcomer needs to join.
2. Set the office's time zone and open weekdays under Rules, and name the first champion. Shutdowns go under Holidays.
3. Under People, in your menu, make some more referees, since nobody referees their own match. Admins can demote or disable each other, except while they're in the title match themselves.

The server also starts with no settings, but then there's nobody to name a champion.

## Two limits
- **A forfeit stands over a report that the champion makes after the due date,** since the app can't know whether they played. So a challenger can play late, lose, and still claim the belt, until that result is settled. The champion's screen says so meanwhile.
- **Referees are trusted, including those further back in the line.** One could cancel a closure or the champion's holiday, shorten the days to defend, and take out everyone ahead. A challenger who is a referee gets those powers back by letting someone go first. An admin in the title match may still appoint a referee or an admin, who could be a friend. The news shows each step.

If no neutral referee is left and no admin will appoint one, the way out is to start the server with a new ADMIN_EMAIL. That adds an admin who isn't in the match.

## What's proved
`stet prove` shows that no mutation can save a change that breaks these. They're also checked on every save.

- Once a referee has named the first champion there's always exactly one, and no reign begins before the last one did. Saved reigns, results and news never change.
- A result is dated, and a reign begins, on the day that it's saved, or on the current reign's first day if the date has been put back before that. An item of news has the name of whoever saved it, and the time.
- A result is always between the current champion and whoever is first in line. The belt passes if the challenger wins or takes a forfeit, and in no other way.
- A score counts only if the other player confirms it, or a referee rules on a report that's disputed or overdue.
- Only a report's loser disputes it, and only its winner withdraws it, before it's disputed. Otherwise it goes only with a result, or when a referee throws out one that's disputed or overdue. While it's waiting, the challenger keeps their place.
- Only the challenger gets a forfeit, and only after the due date. They never get one over a report that's disputed or says that they lost, unless the champion made it after the due date.
- People join the line only at the back and by their own choice. Nobody has two places, the champion has none, and a beaten challenger loses theirs. Only a referee takes anyone else out.
- Nobody moves back in the line except by their own choice, and then by one place. That swap keeps both players in the line, and moves nobody else.
- While there's a champion and someone is waiting, a match is due. It gets a new number, and the house's number of days and open weekdays. It keeps them all, even if its clock restarts.
- The due date gives the players exactly that many playing days, and falls on one. Those are the match's open weekdays that aren't in a closure or in either player's excused holiday.
- Only a referee who isn't in the match moves its due date, and never into the past. When one throws out a report that the challenger made in time, the match's full days are counted again from that day. Nothing else restarts the count, or moves a date that has passed.
- Nobody excuses their own holiday, or one that starts in the past. A holiday never loses a day that has begun.
- Only a referee who isn't in the match changes the weekdays, closes the office or cancels a closure. A closure never starts in the past, overlaps another, or loses a day that has begun.
- No change to the closures, the holidays or the house rules makes a match overdue, or stops it being overdue.
- Only its owner switches an account's reminders. The record of a reminder is for today, the current match and its due date, and for someone who has reminders on. It's never changed or removed, and a person has at most one for a match and a date.
- A change that makes, declines or removes a holiday request changes nothing else about the championship, the names or the news, unless it replaces that request with a holiday for its player.

These are proved of the queries and mutations that there are today. A new one needs claims of its own.

- A report, an answer, a ruling or a forfeit is refused unless it names the current reign and the match that's on. An answer or a ruling also has to name the score that's waiting. A report, a confirmation or a referee's decision saves the score that was sent, and a forfeit saves a forfeit. A dispute marks the report, and withdrawing it or throwing it out removes it.
- Taking someone out of the line, disabling them, naming them the first champion or ruling on their challenge costs them their place, and costs nobody else theirs.
- Letting someone go first succeeds just when the player who was named is directly behind, the caller has no report waiting, and the call says that they were warned of any forfeit that they could claim. It swaps those two, and adds no result or reign.
- Excusing a holiday saves the days that were sent, for the player who was named, and approving one saves those of them from today on.
- Closing the office saves the name and the days that were sent. Canceling a closure leaves it no day after today.
- The match's screen is sent the saved due date. From the day that the match is set until that date, it's also sent the number of playing days left after today.
- The function that chooses a person's reminder picks just the players on a match's last two playing days, only the one who has to answer an undisputed report, and neither for a disputed one. On the day after the due date it picks both if the forfeit would be allowed, and the referees outside the match if a report is waiting. It picks nobody else.
- Each try at mailing a reminder first checks that its match is on, its due date stands and its day hasn't ended. A mail that the relay is already taking can't be called back.
- After its last day, a request can't be approved or declined, and is listed only for its player.
- Each reign that the server sends has its saved champion, the days from its start to the next reign's or to today (never below 0), and each of its successful defenses exactly once. The belt's screen is sent the current reign.
- The longest reign and the most defenses are the greatest of any reign, and go to the first that reached them. Everyone who has held the belt is in the standings, with their reigns, days and defenses added up.
- Anyone who isn't the champion or in the line can join it. When no report is waiting, the challenger's claim to an overdue match succeeds.
- When no report is waiting, either player is allowed to report, and the other player is always allowed to confirm an undisputed report. That those calls then succeed is only tested.
- Neither the champion nor the challenger can lower anyone's role, disable a referee, an admin, the champion or anyone in the line, or withdraw the invitation of a referee or an admin. Only the mutations that this is proved of can change a role, or disable or remove an account.
- The only function that can open a holiday request does so just for its player or a referee. A player's list of requests has nobody else's. Declining one sends a notice only to its player, and taking one back or dismissing it sends none.

The proofs don't stop a referee from using their powers unfairly. The proofs take the office's date and the caller's identity and role as given, and trust Stet's store. They say nothing of a call that panics. Rows that another release saved are checked at a start, but only for the line's places, that a match is owed, and its due date.

## What's only checked on each save
- Only a referee sets someone else's name.
- Nobody is given another player's name. Which names count as the same is only tested.

## What's only tested
`stet test` plays scenes with the real page and server: several people at once, stale screens, lost replies, crashes and restarts. It also compares the server with a plain model over generated seasons, and breaks each rule on purpose to see it refused. Only tests cover:

- Everything that the page shows, and all the mail. The tests of long names on a phone need Chromium.
- Which day it is in the office.
- That the chosen reminders go at 09:00, are caught up only that day, and aren't repeated after a restart or a new time zone. If the server crashes, or the relay hangs up, just as the relay takes a mail, it's sent again with the same Message-ID, which many mailboxes hide.
- That data from before playing days opens with its due date. test/before_playing_days has what that build saved.
- Wins and losses in the standings, which reigns are on each page of the history, and the other queries' answers, such as the days overdue, why the clock is stopped, the list of closures, the champion's warning of a forfeit, and who is offered a swap and warned that it gives one up.
- That each action gets its item of news, including a change of role.
- That the other valid calls succeed, such as a dispute, a ruling, a holiday or a closure, and that overlapping holidays are refused.
- That no reply or other mail tells other players of a holiday request, whether it's waiting, declined, taken back or expired.
- The rest of accounts, roles and names.
- That the longest requests are answered promptly. test/largest_calls.py tries that on the built server, and needs Python 3.

## The code
- src/state.stet has what's saved, src/rules.stet what must hold of it, and src/access.stet who may do what. Start there.
- The other files in src/ export what the screens in site/src/ call. Their tests are beside them.
- After changing a saved type, run `stet accept`, and commit what it writes.

The page uses Stet's look, data table, dialog, toasts, menus, combobox, avatars and icons. It leaves out tabs, since each screen has its own address, and sortable, since the only way to reorder the line is to step back one place. Players are picked from a plain select, and weekdays with checkboxes, and not from the combobox, since those lists are short.

## Putting it online
Stet's pages are experimental.

For a hosting service, run `stet release --verify --target x86_64-linux-gnu` and then `stet deploy docker`, which adds a Dockerfile and out/backup. Ship everything in out/, and give it these settings. `stet doc DEPLOY BACKUPS` has the rest.
- HOST=0.0.0.0 serves other machines, and PORT is 8080 by default. HOSTS lists the names that people call it by, separated by commas, such as notes.example.com or a router's nas.lan or nas.fritz.box. The server refuses any other, apart from an address or a local name such as localhost.
- STET_BEHIND_PROXY=https says that a proxy in front of it handles TLS. With no proxy, as on a local network, set it to `none`. Passwords and cookies then travel unencrypted.
- DATA is the folder that it saves in, which has to be on a disk that lasts. After the first start, set DATA_THERE=1, so that it won't start empty if that disk is missing. Back it up with `out/backup --from FOLDER --to NEW_FOLDER`, and never with cp.
- ADMIN_EMAIL and ADMIN_PASSWORD add an admin. Use an address that's yours, since its mail can reset the password. If no admin can sign in, a new address adds another.
- SMTP is the mail relay's HOST:PORT, and SMTP_LOGIN is user:password@HOST if it needs a login. MAIL_FROM is the sender's address, and SITE_URL is where a mail's links lead.

# The Office Title Belt

This is a web app for an office's foosball championship. One player holds the belt, and the others join a line to challenge for it. The champion has to play whoever is first in line by a due date, or that challenger can take the belt by forfeit. One player reports the score, and the other confirms it.

The app shows the next match, the chain of reigns, the standings and the news. It counts only the days that the office is open, and mails whoever has to act next. Anyone in the line can let the player behind them go first. Referees settle disputes and excuse holidays. SPEC.md is the brief, and NOTES.md has the rules.

## How far you can trust it
The app is written in Stet, whose compiler proves things about a program. It proves that whatever the server saves:
- There's exactly one champion once the first is named, and reigns never overlap.
- The belt passes only to whoever is first in line. That takes a confirmed score, a referee's ruling, or a forfeit after the due date.
- People join the line only at the back, even after a defeat. Nobody moves back except by their own choice.
- A due date gives the players their full number of playing days.

It also proves that a result or a forfeit is refused if it's against someone who has already lost the belt.

The rules for names aren't proved, but are checked on each save. Everything that the page shows is only tested. So are the mail, which day it is in the office, and most of what concerns accounts. [What's proved](#whats-proved) and the two sections after it have the detail.

## Playing a first match
You need Stet, and Node 22.15 or later. Start the server from this folder:

    ADMIN_EMAIL=admin@example.com ADMIN_PASSWORD=a-password stet run --watch

1. Open http://127.0.0.1:8081, and sign in as `admin@example.com` with the password `a-password`. You're called Admin.
2. Under "First champion", choose Admin. Press "Hand over the belt", and then "Name them".
3. Open the same address in a private window, and press "Create an account". Enter `bo@example.com`, the name `Bo` and the password `a-password`, and press "Join".
4. With no mail settings, the server prints each mail in its terminal. Copy the code under "Your code to join" into the form, and press "Join" again.
5. As Bo, press "Join the line". A match against Admin appears, which is due in seven days.
6. Enter 7 for Admin's goals and 10 for Bo's, and press "Report the result".
7. Back in the first window, press "Confirm the result". Bo now holds the belt, and the news says "Bo took the belt from Admin, 10–7."

Press Ctrl-C to stop the server. It saves in the folder data/, and the history can't be edited, so delete that folder before you start a real championship.

## Setting up an office
1. Start the server with your own address and password. [Putting it online](#putting-it-online) has the other settings. It also starts with none, but then there's nobody to name a champion.
2. Set the office's time zone and open weekdays under Rules, and any closures under Holidays. Then name the first champion.
3. Under People, in your menu, make some more referees, since nobody referees their own match. Admins can demote or disable each other, except while they're in the title match themselves.

If no referee is left outside the title match and no admin will appoint one, start the server with a new ADMIN_EMAIL. That adds an admin who isn't in the match.

## Limits
- **A forfeit stands over a report that the champion makes after the due date,** since the app can't know whether they played. So a challenger can play late, lose, and still claim the belt, until that result is settled. The champion's screen says so meanwhile.
- **Referees are trusted, including those further back in the line.** One could cancel a closure or the champion's holiday, shorten the days to defend, and take out everyone ahead. A challenger who is a referee gets those powers back by letting someone go first. An admin in the title match may still appoint a referee or an admin, who could be a friend. A referee who isn't in the match can also disable the champion, who then can't sign in and gets no mail. The news shows each of those steps.
- **Two players' names can still look alike.** They count as the same if they differ only in capitals, spaces or known invisible characters. Letters that only resemble each other count as different, such as a Latin and a Cyrillic A, or I and l. So do `Yıldız` and `YILDIZ`, since Turkish pairs its capitals differently. A font may also leave some other character blank.
- **Mail can be lost or late.** It's dropped after about three days without a relay, and its dates give no year. A match's waiting notice may still go once the match is over.
- **A request for a holiday stops no clock** until it's approved, so a slow referee can cost a champion the belt.
- **A beaten challenger can step back or leave before the score is in,** and the match then has no result. Leave doesn't warn a challenger that they're giving up a forfeit.
- **A challenger's false report of a win keeps the champion's report out.** It blocks no forfeit unless it's disputed.
- **An unanswered report can hold the line for a whole holiday,** since a referee can't rule on it until it's disputed or overdue.

## What's proved
A *report* is a score that one player has given, and that doesn't count yet. A *result* is a settled score or a forfeit. The *challenger* is whoever is first in line, and a *neutral referee* is one who is neither the champion nor the challenger at that moment.

### Rules that no change can break
`stet prove` shows that nothing the server saves can break these. They're also checked on every save.

**The belt**
- Once a referee has named the first champion there's always exactly one, and no reign begins before the last one did.
- A result is always between the current champion and the challenger. The belt passes if the challenger wins or takes a forfeit, and in no other way.
- Saved reigns, results and news never change, though they show each player's current name.
- A result is dated, and a reign begins, on the day that it's saved, but never before the current reign began. An item of news records who made the change, and when.

**Reports and forfeits**
- A score counts only if the other player confirms it, or a neutral referee rules on a report that's disputed or overdue.
- Only a report's loser disputes it. Only its winner withdraws it, and not once it's disputed.
- Otherwise a report stays until the match has a result, or a neutral referee throws it out once it's disputed or overdue. Meanwhile the challenger stays first in line.
- Only the challenger gets a forfeit, and only after the due date. A report that's disputed, or says that they lost, blocks it, unless the champion made that report after the due date.

**The line**
- People join only at the back, and by their own choice. Nobody has two places, the champion has none, and a beaten challenger loses theirs. Only a neutral referee takes anyone else out.
- Nobody moves back except by their own choice, and then by one place. That swap keeps both players in the line, and moves nobody else.

**Due dates**
- While there's a champion and someone is waiting, a match is due. It keeps the number of days and the open weekdays that the house rules gave when it was set.
- The due date gives the players exactly that many playing days, and falls on one. A playing day is an open weekday that isn't in a closure or in either player's excused holiday.
- Each new challenger gets a new match, with a new count. So a challenger who steps back or leaves ends the old count, even if they come straight back to the front.
- Within a match, only a neutral referee moves the due date, and never into the past. If one throws out a report that the challenger made in time, the count starts again from that day. Nothing else restarts it, or moves a date that has passed.
- Only a neutral referee excuses a holiday, and never their own. Only a neutral referee closes the office, cancels a holiday or a closure, or changes the house rules.
- No holiday or closure starts in the past, or loses a day that has begun. Closures never overlap.
- No change to the closures, the holidays or the house rules makes a match overdue at that moment, or stops it being overdue.

**Reminders and holiday requests**
- Only you switch your reminders on or off.
- The server's list of reminders has at most one for a person, a match and a day, and gains none for someone who has them off. That the mail follows this list is only tested.
- Making, declining or removing a holiday request changes nothing else in the championship, the names or the news. Only approving it does.

### What today's actions and screens do
These are proved of the queries and mutations that there are today. A new one needs claims of its own.

**Playing**
- A report, an answer, a ruling or a forfeit is refused unless it's for the current reign and match. An answer or a ruling is also refused unless it's for the score that's waiting.
- A report, a confirmation or a ruling saves the score that was sent, and a forfeit saves a forfeit. A dispute marks the report, and withdrawing it or throwing it out removes it.
- A withdrawal never lets the challenger claim a forfeit that they couldn't just before, unless its page says that it warned the champion. That the page does ask then, and that other withdrawals go through unasked, is only tested.
- When no report is waiting, the challenger's claim to an overdue match succeeds.
- Either player has permission to report when no report is waiting, and the other to confirm it unless it's disputed. That those calls then succeed is only tested.
- Anyone who isn't the champion or in the line can join it.
- You can let someone go first exactly when they're directly behind you and no report of your match is waiting. If you could claim a forfeit, your page also has to say that it warned you. The two of you swap, and no result or reign is added.

**Refereeing**
- Taking someone out of the line, disabling them, naming them the first champion or deciding their match costs them their place, and costs nobody else theirs.
- Excusing a holiday saves the days and the player that were sent. Approving a request saves its days from today on.
- Closing the office saves the name and the days that were sent. Canceling a closure leaves it no day after today.
- While they're the champion or the challenger, nobody can lower a role, or withdraw the invitation of a referee or an admin. Nor can they disable anyone. No other action in the app gets around that, but a challenger who steps back is free of it.
- Disabling or enabling someone who has joined adds an item to the news, with who did it and to whom, unless they were already so. No other action disables or enables anyone. The item's wording, and that a repeat or an invitee makes no news, are only tested.

**Holiday requests**
- A saved request is opened only for the player who asked, or for a referee. A player's list of requests has nobody else's.
- Declining one mails nobody but its player, and taking it back or dismissing it mails nobody. Who is mailed when one is made, and that they're still a referee at each try, is only tested.
- After its last day, a request can't be approved or declined, and is listed only for its player.

**Who is due a reminder**
- On a match's last two playing days, both players are. If a report is waiting, only the player who didn't make it is, and if it's disputed, neither is.
- On the day after the due date, both players are if the app would allow the forfeit, and the neutral referees are if a report is waiting. Nobody else is ever due one.
- Before each try at mailing one, the server checks that its match is on, its due date stands and its day hasn't ended. Other mail has no such check.

**The figures that the server sends**
- A match that's sent has the saved due date and, from the day that it's set until then, the number of playing days left after today. That it's sent at all, and names the right players, is only tested.
- Each reign has the right champion and first day, and each successful defense exactly once. Its days held run to the next reign's start or to today, and are never below 0. The belt's screen gets the current reign.
- The longest reign and the most defenses are the greatest of any reign, and go to the first that reached them.
- Everyone who has held the belt is in the standings, with their reigns, days and defenses added up.

### Where the proofs stop
- They're about the server. What the page draws and what a mail says, including names and scores, is only tested.
- "Today" and "the past" go by the office's date, which they take as given. A referee who changes the time zone can put that date back, and then cancel a day that had begun or excuse one that was over.
- They don't stop a referee from using their powers unfairly.
- They take the caller's identity and role as given, trust Stet's store, and say nothing of a call that panics.
- Data that another release saved is checked at a start, but only for the line's places, that a match is owed, and its due date.

## What's only checked on each save
- Only a referee sets someone else's name.
- Nobody is given another player's name. Which names count as the same is only tested.
- No player or closure is given a name that doesn't show, or that has a control character, a line break or one that reverses text.

## What's only tested
`stet test` plays scenes with the real page and server: several people at once, stale screens, lost replies, crashes and restarts. It also compares the server with a plain model over generated seasons, and breaks each rule on purpose to see it refused. Only tests cover the following.

- Everything that the page shows, and all the mail. The tests of long names on a phone need Chromium.
- That a name doesn't reorder the words around it. Scenes check the text of the screens, questions and mail. test/reading_order.py checks where Chromium draws each character of some news and reigns, and needs Python 3.
- Which day it is in the office.
- That the chosen reminders go at 09:00, are caught up only that day, and aren't repeated after a restart or a new time zone. If the server crashes, or the relay hangs up, just as the relay takes a mail, it's sent again with the same Message-ID, which many mailboxes hide.
- That data from before playing days opens with its due date. test/before_playing_days has what that build saved.
- That data with names that would now be refused still opens, and that their players can change them. That's in test/misleading_names.
- Wins and losses in the standings, which reigns are on each page of the history, and the other queries' answers, such as the days overdue, why the clock is stopped, the list of closures, the champion's warning of a forfeit, and who is offered a swap and warned that it gives one up.
- That each other action gets its item of news, including a change of role.
- That the other valid calls succeed, such as a dispute, a ruling, a holiday, a closure or a forfeit while a report is waiting. Also that overlapping holidays are refused, and that canceling a holiday removes its days after today.
- That no reply or other mail tells other players of a holiday request, whether it's waiting, declined, taken back or expired.
- The rest of accounts, roles and names.
- That the longest requests are answered promptly. test/largest_calls.py tries that on the built server, and needs Python 3.

## The code
- Start with src/state.stet, which has what's saved. src/rules.stet says what must hold of it, and src/access.stet says who may do what. The code calls a match a bout.
- Most other files in src/ export what the screens in site/src/ call. The code in share/ runs on both sides.
- The tests are in src/, filed by subject, and what they share is in src/helpers/. Run `stet prove` for the proofs, and `stet test --scripts` for the tests.
- After changing a saved type, run `stet accept`, and commit what it writes.

The page uses Stet's look, data table, dialog, toasts, menus, combobox, avatars and icons. It leaves out tabs, since each screen has its own address, and sortable, since the only way to reorder the line is to step back one place. Players are picked from a plain select, and weekdays with checkboxes, and not from the combobox, since those lists are short.

## Putting it online
Stet's pages are experimental.

For a hosting service, run `stet release --verify --target x86_64-linux-gnu` and then `stet deploy docker`, which adds a Dockerfile and out/backup. Ship everything in out/, and give it these settings. `stet doc DEPLOY BACKUPS` has the rest.
- HOST=0.0.0.0 serves other machines, and PORT is 8080 by default. HOSTS lists the names that people call it by, separated by commas, such as belt.example.com or a router's nas.lan or nas.fritz.box. The server refuses any other, apart from an address or a local name such as localhost.
- STET_BEHIND_PROXY=https says that a proxy in front of it handles TLS. With no proxy, as on a local network, set it to `none`. Passwords and cookies then travel unencrypted.
- DATA is the folder that it saves in, which has to be on a disk that lasts. After the first start, set DATA_THERE=1, so that it won't start empty if that disk is missing. Back it up with `out/backup --from FOLDER --to NEW_FOLDER`, and never with cp.
- ADMIN_EMAIL and ADMIN_PASSWORD add an admin. Use an address that's yours, since its mail can reset the password. If no admin can sign in, a new address adds another.
- SMTP is the mail relay's HOST:PORT, and SMTP_LOGIN is user:password@HOST if it needs a login. MAIL_FROM is the sender's address, and SITE_URL is where a mail's links lead.

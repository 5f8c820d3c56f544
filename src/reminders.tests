import test_tabs
import tzdata
import zone
import server/scenarios { Checkpoint, checkpoint, kill, move_clock, set_peer, start, wait }
import ./calendar
import ./helpers/accounts { id_of, invited, joined }
import ./helpers/dates { in_march, live_until, march, skip_to }
import ./helpers/inboxes { inbox, last_told }
import ./helpers/office { Office, weekday_office }
import ./helpers/steps {
  changing_rules, closing, letting_ahead, play_match, reopening, reporting, seen_report,
  title_match,
}
import ./holidays
import ./line
import ./main { play }
import ./people
import ./results

with scenarios

// Each reminder that has arrived since then, with its day of March and its time in UTC.
fn reminders_since(since: Checkpoint) -> List<Text> {
  var found = List<Text>()
  for name in ["admin", "ann", "bo", "cy", "di"] {
    for mail in inbox(since, name) {
      nudge = Nudge.all.first_where(it => it.subject == mail.header("subject")) else continue
      sent = zone.parse_email_date(mail.header("date"))?.moment() else panic("a mail has a date")
      found.push("{zone.format("%d %H:%M", sent)} {name} {nudge.name}")
    }
  }

  found.sorted()
}

fn to_both(when: Str, nudge: Nudge) -> List<Text> {
  ["{when} ann {nudge.name}", "{when} bo {nudge.name}"]
}

test "both players are reminded on the last two playing days, and told of the forfeit once" {
  play(() => {
    since = checkpoint()
    _ = weekday_office()
    live_until(8)
    expect last_told(since, each("ann", "bo"))
      == "Ann vs Bo is due by the end of Monday, March 8. Please play it, and report the result."
    live_until(12)
    expect last_told(since, "ann")
      == "Ann vs Bo was due by the end of Monday, March 8. Bo can claim the belt by forfeit."
    expect reminders_since(since)
      == to_both("05 09:00", :play) + to_both("08 09:00", :play) + to_both("09 09:00", :forfeit)
  })
}

test "the reminders follow a due date that moves" {
  play(() => {
    since = checkpoint()
    referee = weekday_office().referee
    live_until(5)
    referee.send(closing(8, 9))
    live_until(12)
    expect reminders_since(since)
      == to_both("05 09:00", :play) + to_both("10 09:00", :play) + to_both("11 09:00", :forfeit)
  })
}

test "once the challenger has stepped back, only the new match has reminders" {
  play(() => {
    since = checkpoint()
    Office { bo, cy, .. } = weekday_office()
    joined("Di").send(Server.line.join())
    live_until(5, 8)
    bo.send(letting_ahead(cy))
    expect title_match(bo).due == march(12)
    live_until(12)
    expect reminders_since(since)
      == ["11 09:00 ann play", "11 09:00 cy play", "12 09:00 ann play", "12 09:00 cy play"]
  })
}

test "a day's reminders go by how things stand at 09:00" {
  hour = each(8, 10)
  play(() => {
    since = checkpoint()
    ann = weekday_office().ann
    ann.send(reporting(ann, 10, 3))
    live_until(5, hour)
    ann.send(Server.results.withdraw(seen_report(ann)))
    live_until(6)
    expect reminders_since(since)
      == if hour == 8 { to_both("05 09:00", :play) } else { ["05 09:00 bo answer"] }
  })
}

test "nobody is reminded on a day that's closed or excused" {
  play(() => {
    since = checkpoint()
    Office { referee, bo, .. } = weekday_office()
    live_until(5, 8)
    referee.send(closing(5, 5))
    referee.send(Server.holidays.excuse(id_of(bo), in_march(9, 9)))
    live_until(10)
    expect reminders_since(since) == to_both("08 09:00", :play) + to_both("10 09:00", :play)
  })
}

test "a match of one day has one day of reminders, and none on the day that it's set" {
  play(() => {
    since = checkpoint()
    Office { ann, bo, cy, .. } = weekday_office(days_to_defend: 1)
    live_until(2, 8)
    play_match(ann, bo, 10, 3)
    live_until(3)
    expect title_match(cy).due.day == 3
    expect reminders_since(since) == ["03 09:00 ann play", "03 09:00 cy play"]
  })
}

test "09:00 is the office's, on both sides of a change of the clocks" {
  play(() => {
    since = checkpoint()
    cy = weekday_office(days_to_defend: 10, time_zone: "America/New_York").cy
    expect title_match(cy).due.day == 15
    skip_to(11, 0)
    live_until(15, 20)
    expect reminders_since(since) == to_both("12 14:00", :play) + to_both("15 13:00", :play)
  })
}

test "in every time zone, 09:00 falls on a turn" {
  for name in tzdata.names() {
    for moment in [march(1).start_of_day(), march(1).start_of_day() + 24h * 150] {
      expect calendar.time_in(name, moment).time.ms_since_midnight() % turn.ms() == 0
    }
  }
}

test "a waiting report is for the other player to answer, and then for the referees" {
  play(() => {
    since = checkpoint()
    Office { ann, .. } = weekday_office()
    live_until(4)
    ann.send(reporting(ann, 10, 3))
    live_until(11)
    expect reminders_since(since)
      == ["05 09:00 bo answer", "08 09:00 bo answer", "09 09:00 admin rule"]
    expect last_told(since, "bo")
      == "Ann vs Bo is due by the end of Monday, March 8. Please answer the report that's waiting."
    expect last_told(since, "admin")
      == "Ann vs Bo was due by the end of Monday, March 8. A report is waiting, and you can rule on it."
  })
}

test "a challenger's win that's unanswered can still be claimed, and one that's disputed can't" {
  is_disputed = each(false, true)
  play(() => {
    since = checkpoint()
    Office { ann, bo, .. } = weekday_office()
    live_until(4)
    bo.send(reporting(bo, 3, 10))
    if is_disputed { ann.send(Server.results.dispute(seen_report(ann))) }
    live_until(11)
    expect reminders_since(since)
      == if is_disputed {
        ["09 09:00 admin rule"]
      } else {
        [
          "05 09:00 ann answer",
          "08 09:00 ann answer",
          "09 09:00 admin rule",
          "09 09:00 ann forfeit",
          "09 09:00 bo forfeit",
        ]
      }
  })
}

test "only the referees who may rule on a report are told of it" {
  play(() => {
    Office { referee, ann, bo, cy } = weekday_office()
    for player in [ann, bo, cy] {
      referee.send(Server.people.set_role(id_of(player), :referee))
    }

    referee.send(Server.people.set_disabled(invited("di", :referee).1, true))
    ann.send(reporting(ann, 10, 3))
    since = checkpoint()
    skip_to(9, 9)
    expect reminders_since(since) == ["09 09:00 admin rule", "09 09:00 cy rule"]
  })
}

test "a server that was down at 09:00 catches up once, and only that day" {
  (day, hour, minute) = each((5, 9, 5), (5, 15, 0), (5, 23, 55), (6, 0, 5), (6, 15, 0))
  play(() => {
    since = checkpoint()
    _ = weekday_office()
    live_until(5, 8)
    kill()
    skip_to(day, hour, minute)
    start([])
    wait(1m)
    kill()
    move_clock(1h)
    start([])
    live_until(7)
    expect reminders_since(since)
      == if day == 5 { to_both("05 {hour.zero_pad(2)}:{minute.zero_pad(2)}", :play) } else { [] }
  })
}

type Meanwhile =
  | nothing
  | result
  | challenger_leaves
  | challenger_steps_back
  | new_date
  | date_comes_back
  | day_ends

test "a reminder waits for the relay, unless its match, its date or its day has gone" {
  meanwhile = Meanwhile.all[each(0..7)]
  play(() => {
    since = checkpoint()
    Office { referee, ann, bo, cy } = weekday_office()
    live_until(5, 8)
    set_peer("smtp", :down)
    live_until(5, 10)
    match meanwhile {
      :nothing => {}
      :result => play_match(ann, bo, 10, 3)
      :challenger_leaves => bo.send(Server.line.remove(id_of(bo)))
      :challenger_steps_back => bo.send(letting_ahead(cy))
      :new_date => referee.send(Server.holidays.excuse(id_of(ann), in_march(8, 8)))
      :date_comes_back => for call in [closing(8, 8), reopening(8, 8)] { referee.send(call) }
      :day_ends => live_until(6, 0)
    }

    move_clock(1h)
    set_peer("smtp", :ok)
    wait(30m)
    expect reminders_since(since).map(it => Text(it[9..]))
      == if meanwhile is :nothing { ["ann play", "bo play"] } else { [] }
  })
}

test "a new time zone neither repeats a day's reminders nor skips them" {
  // The match's last two playing days are March 4 and 5.
  (day, hour, time_zone, expected) = each<(Int, Int, Text, List<Text>)>(
    (4, 10, "America/New_York", ["04 09:00", "05 14:00"]),    // 09:00 comes again
    (5, 9, "Pacific/Honolulu", ["04 09:00", "05 09:00"]),     // and so does yesterday
    (4, 8, "Asia/Tokyo", ["04 09:00", "05 00:00"]),           // 09:00 is skipped
    (4, 21, "Pacific/Kiritimati", ["04 09:00", "04 22:00"]),  // and so is tomorrow's
  )

  play(() => {
    since = checkpoint()
    referee = weekday_office(days_to_defend: 4).referee
    live_until(day, hour)
    _ = referee.send(changing_rules(referee, it => it.time_zone = time_zone))
    live_until(7)
    expect reminders_since(since).filter(it => it.ends_with("play"))
      == expected.flat_map(when => to_both(when, :play))
  })
}

test "if a new time zone brings yesterday back, a waiting reminder keeps to its own date" {
  play(() => {
    since = checkpoint()
    referee = weekday_office(days_to_defend: 4).referee
    live_until(5, 8)
    set_peer("smtp", :down)
    live_until(5, 9)

    // It's 23:00 on March 4 there.
    _ = referee.send(changing_rules(referee, it => it.time_zone = "Pacific/Honolulu"))
    set_peer("smtp", :ok)
    wait(50m)
    expect reminders_since(since) == to_both("04 09:00", :play)
    wait(30m)
    expect reminders_since(since).size == 4
  })
}

test "a player can switch their own reminders off and on, and still gets other mail"
    with test_tabs {
  play(() => {
    since = checkpoint()
    Office { referee, ann, bo, .. } = weekday_office()
    expect bo.open_tab("/rules").is_visible("Reminders go at 09:00")
    tab = bo.open_tab("/account")
    expect tab.is_checked("Mail me reminders")
    tab.click("Mail me reminders")
    tab.reload()
    expect not tab.is_checked("Mail me reminders") and ann.send(Server.reminders.are_on())

    live_until(5)
    referee.send(closing(8, 9))
    live_until(10)
    expect last_told(since, "bo")
      == "Ann defends the belt against Bo by the end of Wednesday, March 10."

    tab.click("Mail me reminders")
    live_until(11)
    expect reminders_since(since)
      == ["05 09:00 ann play", "10 09:00 ann play"] + to_both("11 09:00", :forfeit)
  })
}

test "switching reminders off drops one that's waiting" {
  play(() => {
    since = checkpoint()
    bo = weekday_office().bo
    set_peer("smtp", :down)
    skip_to(5, 9)
    bo.send(Server.reminders.switch(false))
    set_peer("smtp", :ok)
    wait(30m)
    expect reminders_since(since).map(it => Text(it[9..])) == ["ann play"]
  })
}

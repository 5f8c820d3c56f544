import json
import test_tabs
import server/scenarios { move_clock }
import ./helpers/accounts { id_of }
import ./helpers/dates { in_march, pass_days }
import ./helpers/office { Office, started_office, weekday_office }
import ./helpers/refusals { only_for_referees, refusal, too_early }
import ./helpers/steps {
  all_news, changing_rules, claiming, latest_news, play_match, reporting, seen_report, title_match,
}
import ./history
import ./holidays
import ./main { play }
import ./results

with scenarios

test "new house rules apply from the next match, and are announced" with test_tabs {
  play(() => {
    Office { referee, ann, bo, .. } = started_office()
    desk = referee.open_tab("/rules")
    desk.type("Days to defend", "0")
    desk.click("Save")
    expect desk.is_visible("Choose from 1 to 90 days.")
    desk.type("Days to defend", "3")
    desk.type("The office's time zone", "new york")
    desk.click("America/New_York")
    desk.click("Save")

    tab = bo.open_tab("/rules")
    expect tab.is_visible("Defend it within 3 playing days, or lose it")
      and not tab.is_visible("Save")
    expect latest_news(bo)
      == "Admin set the house rules: 3 days to defend, on America/New_York time."
    expect title_match(bo).due.day == 8
    referee.send(Server.holidays.excuse(id_of(bo), in_march(2, 2)))
    expect title_match(bo).due.day == 9
    play_match(ann, bo, 10, 0)
    expect title_match(bo).due.day == 4
  })
}

test "the due date ends at the office's midnight" {
  play(() => {
    Office { referee, bo, .. } = started_office()
    _ = referee.send(changing_rules(referee, it => it.time_zone = "America/New_York"))
    pass_days(7)
    move_clock(19h + 59m)  // It's March 9 in UTC, but 23:59 on March 8 in New York.
    expect refusal(bo, claiming(bo)) == too_early
    move_clock(1m)
    bo.send(claiming(bo))
  })
}

test "only a referee sets the time zone, to a real one, and not so as to decide a forfeit" {
  play(() => {
    Office { referee, ann, .. } = started_office()
    expect refusal(ann, changing_rules(ann, it => it.time_zone = "Asia/Tokyo")) == only_for_referees
    for unknown in [some("Mars/Base"), none] {
      expect refusal(referee, changing_rules(referee, it => it.time_zone = unknown))
        == "Choose a time zone from the list."
    }

    pass_days(7)
    move_clock(12h)
    expect refusal(referee, changing_rules(referee, it => it.time_zone = "Asia/Tokyo"))
      .contains("whether the match is overdue")
    move_clock(4h)
    expect refusal(referee, changing_rules(referee, it => it.time_zone = "America/New_York"))
      .contains("whether the match is overdue")
  })
}

test "reigns stay in order when a new time zone puts the date back" {
  play(() => {
    Office { referee, ann, bo, .. } = started_office()

    // It's still February 28 there.
    _ = referee.send(changing_rules(referee, it => it.time_zone = "Pacific/Honolulu"))
    play_match(ann, bo, 0, 10)
    reigns = bo.send(Server.history.lineage(none)).reigns
    expect reigns.map(it => "{it.began} {it.days_held}") == ["2027-03-01 0", "2027-03-01 0"]
  })
}

test "a referee ticks the open weekdays, and has to leave at least one" with test_tabs {
  play(() => {
    Office { referee, bo, .. } = started_office()
    desk = referee.open_tab("/rules")
    expect desk.screen().contains("The office is open every day of the week.")
    for weekday in Weekday.all {
      expect desk.is_checked(weekday.title)
      desk.click(weekday.title)
    }

    desk.click("Save")
    expect desk.is_visible("Choose at least one open weekday.")
    for title in ["Friday", "Tuesday"] { desk.click(title) }
    desk.click("Save")
    expect bo.open_tab("/rules").screen().contains("The office is open on Tuesdays and Fridays.")
    expect all_news(bo)[..2]
      == ["Admin set the office's open weekdays: Tuesday, Friday.", "Cy joined the line."]
  })
}

test "the server refuses no weekdays at all, and sees no change in the same ones again" {
  play(() => {
    Office { referee, .. } = weekday_office()
    saved = json.fill_raw(`{"days_to_defend": 5, "time_zone": "UTC", "weekdays": ?}`, [
      "monday", "tuesday", "wednesday", "thursday", "friday",
    ])
    shut = json.fill(
      `{"choices": {"was": ?, "now": {"days_to_defend": 5, "time_zone": "UTC", "weekdays": []}}}`,
      saved,
    )
    reply = referee.post("/_calls/house_rules/change", shut)
    expect reply.status() == 400 and reply.contains("at least one open weekday")

    shuffled: Weekdays = [:friday, :monday, :tuesday, :wednesday, :thursday, :friday]
    _ = referee.send(changing_rules(referee, it => it.weekdays = shuffled))
    expect latest_news(referee) == "Cy joined the line."
  })
}

test "with two days to defend, a match that's set on Friday is due on Tuesday" {
  play(() => {
    Office { ann, bo, .. } = weekday_office(days_to_defend: 2)
    pass_days(4)
    play_match(ann, bo, 10, 3)
    expect title_match(ann).due.day == 9
  })
}

test "a match keeps its weekdays, even if its clock restarts, and the next gets the new ones" {
  play(() => {
    Office { referee, ann, bo, .. } = weekday_office()
    pass_days(1)
    _ = referee.send(changing_rules(referee, it => it.weekdays = [:tuesday, :wednesday, :thursday]))
    expect title_match(ann).due.day == 8

    pass_days(1)
    bo.send(reporting(bo, 3, 10))
    ann.send(Server.results.dispute(seen_report(ann)))
    pass_days(1)
    referee.send(Server.results.throw_out(seen_report(ann)))
    expect title_match(ann).due.day == 11

    pass_days(1)
    ann.send(reporting(ann, 10, 3))
    bo.send(Server.results.confirm(seen_report(bo)))
    expect title_match(ann).challenger.name == "Cy" and title_match(ann).due.day == 17
  })
}

import calls { ExportCall }
import test_tabs
import server/scenarios { move_clock }
import ./history
import ./holidays
import ./main { play }
import ./office {
  Office, claiming, id_of, in_march, pass_days, play_match, refusal, started_office, title_match,
}

with scenarios

fn moving_to(time_zone: Text?) -> ExportCall<Choices> {
  usual = Choices(HouseRules {})
  Server.house_rules.change(Edit.of(usual, Choices { ..usual, time_zone }))
}

test "new house rules apply from the next match, and are announced" with test_tabs {
  play(() => {
    Office { referee, ann, bo, .. } = started_office()
    desk = referee.open_tab("/rules")
    desk.type("Days to defend", "0")
    desk.click("Save")
    expect desk.is_visible("Choose from 1 to 90 days.")
    desk.type("Days to defend", "3")
    desk.type("The office's time zone", "new york")
    desk.click("America/New_York")
    desk.click("Save")

    tab = bo.open_tab("/rules")
    expect tab.is_visible("Defend it within 3 days, or lose it") and not tab.is_visible("Save")
    expect bo.send(Server.news.list(none)).headlines[0].text
      == "Admin set the house rules: 3 days to defend, on America/New_York time."
    expect title_match(bo).due.day == 8
    referee.send(Server.holidays.excuse(id_of(bo), in_march(2, 2)))
    expect title_match(bo).due.day == 9
    play_match(ann, bo, 10, 0)
    expect title_match(bo).due.day == 4
  })
}

test "the due date ends at the office's midnight" {
  play(() => {
    Office { referee, bo, .. } = started_office()
    _ = referee.send(moving_to("America/New_York"))
    pass_days(7)
    move_clock(19h + 59m)  // It's March 9 in UTC, but 23:59 on March 8 in New York.
    expect refusal(bo, claiming(bo)) == "The champion still has time to play you."
    move_clock(1m)
    bo.send(claiming(bo))
  })
}

test "only a referee sets the time zone, to a real one, and not so as to decide a forfeit" {
  play(() => {
    Office { referee, ann, .. } = started_office()
    expect refusal(ann, moving_to("Asia/Tokyo")) == "Only a referee can do that."
    expect refusal(referee, moving_to("Mars/Base")) == "Choose a time zone from the list."
    expect refusal(referee, moving_to(none)) == "Choose a time zone from the list."
    pass_days(7)
    move_clock(12h)
    expect refusal(referee, moving_to("Asia/Tokyo")).contains("whether the match is overdue")
    move_clock(4h)
    expect refusal(referee, moving_to("America/New_York")).contains("whether the match is overdue")
  })
}

test "reigns stay in order when a new time zone puts the date back" {
  play(() => {
    Office { referee, ann, bo, .. } = started_office()
    _ = referee.send(moving_to("Pacific/Honolulu"))  // It's still February 28 there.
    play_match(ann, bo, 0, 10)
    reigns = bo.send(Server.history.lineage(none)).reigns
    expect reigns.map(it => "{it.began} {it.days_held}") == ["2027-03-01 0", "2027-03-01 0"]
  })
}

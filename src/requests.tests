import test_tabs { css }
import server/scenarios { TestClient, anonymous, becomes_true, checkpoint, wait }
import server/two_worlds
import ./bouts
import ./helpers/accounts { id_of }
import ./helpers/dates { in_march, march, pass_days }
import ./helpers/inboxes { first_line, inbox, mail_from }
import ./helpers/office { Office, started_office, weekday_office }
import ./helpers/refusals { already_excused, only_for_referees, refusal }
import ./helpers/steps { all_news, title_match, try_each_match_call }
import ./main { play }
import ./news

with scenarios

test "a request stops the clock only once a referee approves it" with test_tabs {
  play(() => {
    Office { referee, ann, bo, .. } = started_office()
    (anns, bos) = (ann.open_tab("/holidays"), bo.open_tab("/holidays"))
    anns.type("Away from", "2027-03-04")
    anns.type("Away through", "2027-03-06")
    anns.type("Note for the referees", "Knee operation")
    anns.click("Ask the referees")
    expect anns.is_visible("Not excused yet") and title_match(ann).due.day == 8

    desk = referee.open_tab("/holidays")
    expect desk.texts(css(".requests .name, .requests small"))
      == ["Ann", "Mar 4 to Mar 6, 2027 · 3 days", "“Knee operation”"]
    desk.click("Approve Ann's request")
    expect becomes_true(15s, () => bos.is_visible("Ann vs Bo is due by Mar 11, 2027."))
    expect not desk.is_visible("Requests") and not bos.received_text().contains("Knee")
  })
}

test "a player is told that their request was declined, and can then ask again" with test_tabs {
  play(() => {
    Office { referee, ann, .. } = started_office()
    ann.send(Server.requests.ask(in_march(4, 30), ""))
    seen = Seen.of(Absence { player_id: id_of(ann), days: in_march(4, 30) })
    referee.open_tab("/holidays").click("Decline Ann's request")
    expect referee.send(Server.requests.list()).is_empty() and title_match(ann).due.day == 8
    expect refusal(referee, Server.requests.approve(seen)).contains("already been declined")

    asking = Server.requests.ask(in_march(4, 5), "")
    expect refusal(ann, asking) == "Take back your other request first."
    tab = ann.open_tab("/holidays")
    expect tab.is_visible("Declined")
    tab.click("Dismiss")
    ann.send(asking)
    expect referee.send(Server.requests.approve(seen)) fails e and e.code == "changed_elsewhere"
  })
}

test "taking a request back brings the form back, and mails nobody" with test_tabs {
  play(() => {
    Office { referee, ann, .. } = weekday_office()
    (tab, earlier) = (ann.open_tab("/holidays"), all_news(ann))
    tab.type("Away from", "2027-03-02")
    tab.type("Away through", "2027-03-19")
    tab.click("Ask the referees")
    expect not tab.is_visible("Ask the referees") and referee.send(Server.requests.list()).size == 1

    expect mail_from(() => tab.click("Take back")) == []
    expect tab.is_visible("Ask the referees") and referee.send(Server.requests.list()).is_empty()
    expect all_news(ann) == earlier and title_match(ann).due == march(8)
  })
}

test "approving a request that has begun excuses its days from today on" with test_tabs {
  play(() => {
    Office { referee, ann, .. } = started_office()
    ann.send(Server.requests.ask(in_march(3, 14), ""))
    (today, due) = each((4, 19), (10, 8))
    pass_days(today - 1)
    referee.open_tab("/holidays").click("Approve Ann's request")
    expect ann.send(Server.holidays.upcoming()).excused.map(it => it.absence.days)
      == [in_march(today, 14)]
    expect title_match(ann).due.day == due
  })
}

test "on any day, an answer works just if it's offered, and it's offered through the last day" {
  (first, last) = each((1, 1), (2, 2), (2, 4))
  (today, is_approval) = (each(1..=5), each(true, false))
  play(() => {
    Office { referee, ann, .. } = started_office()
    ann.send(Server.requests.ask(in_march(first, last), ""))
    seen = Seen.of(Absence { player_id: id_of(ann), days: in_march(first, last) })
    pass_days(today - 1)

    is_offered = referee.send(Server.requests.list()).any(it => it.may_answer)
    answer = if is_approval { Server.requests.approve(seen) } else { Server.requests.decline(seen) }
    expect (refusal(referee, answer) == "") == is_offered
    expect is_offered == (today <= last)

    excused = ann.send(Server.holidays.upcoming()).excused.map(it => it.absence.days)
    expect excused
      == if is_offered and is_approval { [in_march(max(first, today), last)] } else { [] }
  })
}

test "a request is answered only by a referee, and can't start in the past" {
  play(() => {
    Office { referee, ann, bo, .. } = started_office()
    ann.send(Server.requests.ask(in_march(2, 9), ""))
    seen = Seen.of(Absence { player_id: id_of(ann), days: in_march(2, 9) })
    expect refusal(ann, Server.requests.approve(seen)) == only_for_referees
    expect refusal(bo, Server.requests.decline(seen)) == only_for_referees
    expect bo.send(Server.requests.take_back(seen)) fails e and e.kind is :not_found
    pass_days(2)
    expect refusal(bo, Server.requests.ask(in_march(2, 9), "")).contains("can't start before today")
  })
}

test "only the days that are left of a request have to be free" {
  play(() => {
    Office { referee, ann, .. } = started_office()
    absence = Absence { player_id: id_of(ann), days: in_march(3, 14) }
    ann.send(Server.requests.ask(absence.days, ""))
    referee.send(Server.holidays.excuse(absence.player_id, in_march(3, 4)))
    approving = Server.requests.approve(Seen.of(absence))
    pass_days(3)
    expect refusal(referee, approving) == already_excused
    pass_days(1)
    referee.send(approving)
    expect title_match(ann).due.day == 20
  })
}

test "a request that nobody answers expires, and only its player then sees it, to dismiss"
    with test_tabs {
  play(() => {
    Office { referee, ann, bo, .. } = started_office()
    for player in [ann, bo] { player.send(Server.requests.ask(in_march(3, 14), "")) }
    seen = Seen.of(Absence { player_id: id_of(ann), days: in_march(3, 14) })
    referee.send(Server.requests.decline(Seen.of(Absence { ..seen.value, player_id: id_of(bo) })))
    pass_days(14)
    expect referee.send(Server.requests.list()).is_empty()
    expect refusal(referee, Server.requests.approve(seen))
      == "That request has expired, since its last day has passed."
    expect bo.open_tab("/holidays").texts(css(".requests .badge")) == ["You", "Declined"]

    tab = ann.open_tab("/holidays")
    expect tab.texts(css(".requests .badge")) == ["You", "Expired"]
    tab.click("Dismiss")
    expect tab.is_visible("Ask the referees")
    ann.send(Server.requests.ask(in_march(20, 21), ""))
  })
}

// Has another player and a visitor look for the request, so that two_worlds compares their replies.
fn pry(player: TestClient, seen: Seen<Absence>) {
  for client in [copy player, anonymous()] {
    _ = client.post_call(Server.news.list(none))
    _ = client.post_call(Server.requests.list())
    _ = client.post_call(Server.holidays.upcoming())
    _ = client.post_call(Server.bouts.current())
    for call in [
      Server.requests.take_back(seen),
      Server.requests.approve(seen),
      Server.requests.decline(seen),
      Server.holidays.end(seen),
    ] {
      _ = client.post_call(call)
    }
  }
}

test "nothing that another player reads or does tells them that Ann has asked for a holiday" {
  set_time_limit(5m)
  two_worlds.run(play, worlds => {
    Office { ann, bo, .. } = started_office()
    seen = Seen.of(Absence { player_id: id_of(ann), days: in_march(4, 6) })
    _ = worlds.secretly(owner: ann, outsiders: [bo, anonymous()], () => {
      ann.post_call(Server.requests.ask(in_march(4, 6), "Knee operation"))
    })

    pry(bo, seen)
    try_each_match_call(bo)
  })
}

type Step = ask | decline | take_back | expire

test "at no step can another player tell that a request was declined, taken back or expired" {
  set_time_limit(10m)

  // two_worlds needs Ann to be able to tell the worlds apart at the end, so one request is left.
  steps = each<List<Step>>(
    [:ask, :decline, :take_back, :ask, :take_back, :ask, :decline],
    [:ask, :expire, :take_back, :ask, :expire],
  )

  two_worlds.run(play, worlds => {
    Office { referee, ann, bo, .. } = started_office()
    wait(10s)
    since = checkpoint()
    var absence = Absence { player_id: id_of(ann), days: in_march(4, 6) }
    reminder: Text =
      "Ann vs Bo is due by the end of Monday, March 8. Please play it, and report the result."
    for step in steps {
      today = bo.send(Server.holidays.upcoming()).today.day
      if step is :ask { absence.days = in_march(today + 3, today + 5) }
      seen = Seen.of(absence)
      if step is :expire {
        pass_days(6)
      } else {
        reply = worlds.secretly(owner: ann, outsiders: [bo, anonymous()], () => match step {
          :ask => ann.post_call(Server.requests.ask(absence.days, "Knee operation"))
          :decline => referee.post_call(Server.requests.decline(seen))
          else => ann.post_call(Server.requests.take_back(seen))
        })

        expect reply.status() == 200
      }

      wait(10s)
      pry(bo, seen)

      // two_worlds doesn't compare mail. Bo's only one is the reminder of March 7.
      expect inbox(since, "cy").is_empty()
      expect inbox(since, "bo").map(first_line)
        == if today >= 7 or step is :expire { [reminder] } else { [] }
    }

    try_each_match_call(bo)
  })
}

import calls { Seen }
import server/scenarios { checkpoint, kill, set_peer, start, wait }
import ../share/spans { Span }
import ./bouts { ReportedScore }
import ./helpers/accounts { id_of }
import ./helpers/dates { in_march, march, pass_days }
import ./helpers/inboxes { inbox, last_told, mail_from, mail_since, subjects }
import ./helpers/office { Office, started_office, weekday_office }
import ./helpers/steps { closing, play_match, reopening, reporting, seen_report, title_match }
import ./holidays { Absence }
import ./line
import ./main { play }
import ./outcomes { Score }
import ./people
import ./requests
import ./results
import ./roles { Role }

with scenarios

test "each topic has the key that earlier builds saved, and is read back from it" {
  (topic, key): (Topic, Text) = each(
    (:due_date, "ann due date"),
    (:report, "ann report"),
    (:dispute, "ann dispute"),
    (:request("bo"), "ann request bo"),
    (:answer, "ann answer"),
  )

  expect topic.key_for("ann") == key and Topic.from_key(key, "ann") == topic
  expect Topic.from_key("", "ann") is none
}

test "a report is mailed to the other player, and a dispute to the referees" {
  play(() => {
    Office { referee, ann, bo, .. } = started_office()
    expect mail_from(() => bo.send(reporting(bo, 4, 10)))
      == ["ann: Bo has reported your title match. Please check the score."]
    expect mail_from(() => ann.send(Server.results.dispute(seen_report(ann))))
      == ["admin: Ann disputes the result of the title match."]

    text = "Admin threw out the report. Your match is still due by the same date."
    expect mail_from(() => referee.send(Server.results.throw_out(seen_report(ann))))
      == ["ann: {text}", "bo: {text}"]
    expect mail_from(() => ann.send(reporting(ann, 10, 4)))
      == ["bo: Ann has reported your title match. Please check the score."]
  })
}

test "a request is mailed to the referees without its note, and its answer to whoever asked" {
  play(() => {
    Office { referee, cy, .. } = started_office()
    since = checkpoint()
    expect mail_from(() => cy.send(Server.requests.ask(in_march(3, 4), "Knee operation")))
      == ["admin: Cy would like to be excused from Wednesday, March 3."]

    seen = Seen.of(Absence { player_id: id_of(cy), days: in_march(3, 4) })
    approving = Server.requests.approve(seen)
    (answer, days_later, words) = each(
      (approving, 0, "approved your holiday for Wednesday, March 3 through Thursday, March 4"),
      (approving, 3, "approved your holiday for Thursday, March 4"),
      (Server.requests.decline(seen), 0, "declined your holiday"),
    )

    pass_days(days_later)
    expect mail_from(() => referee.send(answer)) == ["cy: Admin has {words}."]
    expect since.places_reached("Knee operation").is_empty()
  })
}

test "a request that was held up goes only to those who are still referees" {
  (is_demoted, is_restarted) = (each(true, false), each(true, false))
  play(() => {
    Office { referee: admin, bo, cy, .. } = weekday_office()
    admin.send(Server.people.set_role(id_of(cy), :referee))
    wait(10s)
    set_peer("smtp", :down)
    bo.send(Server.requests.ask(in_march(15, 19), ""))
    if is_demoted { admin.send(Server.people.set_role(id_of(cy), :player)) }
    if is_restarted {
      kill()
      start([])
    }

    wait(10m)
    since = checkpoint()
    set_peer("smtp", :ok)
    wait(30m)
    told: List<Text> = if is_demoted { ["admin"] } else { ["admin", "cy"] }
    expect mail_since(since)
      == told.map(name => "{name}: Bo would like to be excused from Monday, March 15.")
  })
}

test "a demoted referee still gets a dispute's waiting mail, but not a request's" {
  play(() => {
    Office { referee: admin, ann, bo, cy } = weekday_office()
    admin.send(Server.people.set_role(id_of(cy), :referee))
    ann.send(reporting(ann, 10, 3))
    wait(10s)
    set_peer("smtp", :down)
    bo.send(Server.results.dispute(seen_report(bo)))
    bo.send(Server.requests.ask(in_march(15, 19), ""))
    admin.send(Server.people.set_role(id_of(cy), :player))

    wait(10m)
    since = checkpoint()
    set_peer("smtp", :ok)
    wait(30m)
    expect subjects(since, "admin").sorted() == ["A holiday to approve", "A referee is needed"]
    expect subjects(since, "cy") == ["A referee is needed"]
  })
}

test "both players hear when their due date moves" {
  play(() => {
    Office { referee, ann, .. } = started_office()
    text = "Ann defends the belt against Bo by the end of Wednesday, March 10."
    expect mail_from(() => referee.send(Server.holidays.excuse(id_of(ann), in_march(3, 4))))
      == ["ann: {text}", "bo: {text}"]
  })
}

test "both players hear when a closure, or canceling it, moves their due date" {
  play(() => {
    referee = weekday_office().referee
    for (call, day) in [(closing(4, 9), "Friday, March 12"), (reopening(4, 9), "Monday, March 8")] {
      text = "Ann defends the belt against Bo by the end of {day}."
      expect mail_from(() => referee.send(call)) == ["ann: {text}", "bo: {text}"]
    }

    expect mail_from(() => referee.send(closing(6, 7))) == []
  })
}

test "both players hear of a new match, even after a mail outage and a restart" {
  play(() => {
    Office { ann, bo, .. } = started_office()
    bo.send(reporting(bo, 4, 10))
    wait(10s)
    set_peer("smtp", :down)
    ann.send(Server.results.confirm(seen_report(ann)))
    kill()
    set_peer("smtp", :ok)
    since = checkpoint()
    start([])
    wait(2m)
    text = "Bo defends the belt against Cy by the end of Monday, March 8."
    expect mail_since(since) == ["bo: {text}", "cy: {text}"]
  })
}

test "after a mail outage, a due date that has been replaced isn't the players' last word" {
  play(() => {
    Office { referee, ann, .. } = started_office()
    absence = Absence { player_id: id_of(ann), days: in_march(2, 20) }
    wait(10s)
    set_peer("smtp", :down)
    referee.send(Server.holidays.excuse(absence.player_id, absence.days))
    wait(each(1m, 20m))
    referee.send(Server.holidays.end(Seen.of(absence)))
    wait(each(1s, 5m))
    since = checkpoint()
    set_peer("smtp", :ok)
    wait(30m)
    text = "Ann defends the belt against Bo by the end of Monday, March 8."
    expect mail_since(since) == ["ann: {text}", "bo: {text}"]
  })
}

test "a new due date doesn't overtake an old one that a slow relay is still taking" {
  play(() => {
    Office { referee, ann, .. } = started_office()
    absence = Absence { player_id: id_of(ann), days: in_march(2, 20) }
    wait(10s)
    set_peer("smtp", :slow(20s))
    since = checkpoint()
    referee.send(Server.holidays.excuse(absence.player_id, absence.days))
    wait(5s)
    referee.send(Server.holidays.end(Seen.of(absence)))
    wait(5s)
    expect inbox(since, "ann").size == 1
    wait(1m)
    expect inbox(since, "ann").size == 2
  })
}

test "both players hear that the clock has restarted, and of their new date" {
  play(() => {
    Office { referee, ann, bo, .. } = started_office()
    pass_days(1)
    bo.send(reporting(bo, 3, 10))
    ann.send(Server.results.dispute(seen_report(ann)))
    pass_days(7)
    since = checkpoint()
    referee.send(Server.results.throw_out(seen_report(ann)))
    wait(10s)
    for name in ["Ann", "Bo"] {
      expect last_told(since, name, about: "threw out")
        == "Admin threw out the report. The clock has started again."
      expect last_told(since, name, about: "by the end of")
        == "Ann defends the belt against Bo by the end of Tuesday, March 16."
    }
  })
}

type Deed = move_the_date | play_the_match | approve | decline
type Relay = working | down | hanging_up | slow
data Turn { relay: Relay, deed: Deed, is_followed_by_lull: Bool }
type Turns = List<Turn> where it.size <= 8

test "whatever the relay does, everyone's last mail agrees with the page" (turns: Turns) {
  set_time_limit(5m)
  play(() => {
    since = checkpoint()
    Office { referee, ann, bo, cy } = started_office()
    away = Absence { player_id: id_of(ann), days: in_march(2, 20) }
    var answer: Text? = none
    for i, turn in turns {
      set_peer("smtp", match turn.relay {
        :working => :ok
        :down => :down
        :hanging_up => :drop
        :slow => :slow(20s)
      })

      match turn.deed {
        :move_the_date if title_match(ann).due.day == 8 =>
          referee.send(Server.holidays.excuse(away.player_id, away.days))
        :move_the_date => referee.send(Server.holidays.end(Seen.of(away)))
        :play_the_match => {
          challenger = if title_match(bo).challenger.is_me { bo } else { cy }
          play_match(ann, challenger, 10, 0)
          challenger.send(Server.line.join())
        }
        :approve | :decline => {
          day = march(31).plus_days(i) else panic("that's in April")
          asked = Absence { player_id: id_of(cy), days: Span { first: day, last: day } }
          cy.send(Server.requests.ask(asked.days, ""))
          if turn.deed is :approve {
            referee.send(Server.requests.approve(Seen.of(asked)))
            answer = "Admin has approved your holiday for {calendar.spelled_out(day)}."
          } else {
            referee.send(Server.requests.decline(Seen.of(asked)))
            cy.send(Server.requests.take_back(Seen.of(asked)))
            answer = "Admin has declined your holiday."
          }
        }
      }

      wait(if turn.is_followed_by_lull { 1m } else { 1s })
    }

    set_peer("smtp", :ok)
    wait(30m)
    bout = title_match(ann)
    text = "Ann defends the belt against {bout.challenger.name} by the end of {calendar.spelled_out(bout.due)}."
    expect last_told(since, "Ann", about: "by the end of") == text
    expect last_told(since, Str(bout.challenger.name), about: "by the end of") == text
    expect last_told(since, "Cy", about: "your holiday") == answer
  })
}

type Mishap = outage | restart_in_outage | flood
data Spell { cys_role: Role, mishap: Mishap }
type Spells = List<Spell> where it.size <= 5

// In each spell Bo asks for a holiday, and Cy then gets a role. Only after that can held mail go.
test "whatever holds mail up, only a referee hears of another player's request" (spells: Spells) {
  set_time_limit(5m)
  play(() => {
    Office { referee: admin, bo, cy, .. } = started_office()
    admin.send(Server.people.set_role(id_of(cy), :referee))
    var was_referee = true
    for i, spell in spells {
      asked = Absence { player_id: id_of(bo), days: in_march(20 + i, 20 + i) }
      (asking, taking_back) =
        (Server.requests.ask(asked.days, ""), Server.requests.take_back(Seen.of(asked)))
      if spell.mishap is :outage | :restart_in_outage { set_peer("smtp", :down) }
      for _ in 0..if spell.mishap is :flood { 30 } else { 0 } {
        bo.send(asking)
        bo.send(taking_back)
        wait(1s)
      }

      bo.send(asking)
      wait(1s)
      bo.send(taking_back)
      admin.send(Server.people.set_role(id_of(cy), spell.cys_role))
      if spell.mishap is :restart_in_outage {
        kill()
        start([])
      }

      since = checkpoint()
      set_peer("smtp", :ok)
      wait(10m)
      is_referee = spell.cys_role is not :player
      heard = not inbox(since, "cy").is_empty()
      expect heard == (was_referee and is_referee)
      was_referee = is_referee
    }
  })
}

test "nothing that a player can repeat floods an inbox, or holds up other mail" {
  play(() => {
    Office { bo, cy, .. } = started_office()
    cy.send(Server.line.remove(id_of(cy)))
    (id, score) = (title_match(bo).id, Score { champion: 0, challenger: 10 })
    reported = Seen.of(ReportedScore { id, score })
    away = Absence { player_id: id_of(bo), days: in_march(3, 4) }
    (first, second, victim) = each(
      (Server.line.remove(away.player_id), Server.line.join(), "ann"),
      (Server.results.report(id, score), Server.results.withdraw(reported), "ann"),
      (Server.requests.ask(away.days, ""), Server.requests.take_back(Seen.of(away)), "admin"),
    )

    wait(1h)
    since = checkpoint()
    for _ in 0..60 {
      bo.send(first)
      bo.send(second)
      wait(1s)
    }

    expect inbox(since, victim).size == 20
    expect mail_from(() => cy.send(Server.requests.ask(away.days, "")))
      == ["admin: Cy would like to be excused from Wednesday, March 3."]

    // The last of Bo's notices is late, but not lost.
    later = checkpoint()
    wait(6m)
    expect inbox(later, victim).size == 1
  })
}

test "a champion who plays every five minutes hears of each match at once" {
  play(() => {
    Office { ann, bo, cy, .. } = started_office()
    cy.send(Server.line.remove(id_of(cy)))
    for _ in 0..48 {
      play_match(ann, bo, 10, 0)
      expect mail_from(() => bo.send(Server.line.join())).size == 2
      wait(280s)
    }
  })
}

// Plays generated seasons on the real server and on a plain model of NOTES.md, and compares what
// everyone sees after each step. The model shares no logic with the server.
import calls { ExportCall, Seen }
import time { Date }
import server/scenarios { TestClient, checkpoint, kill, start, wait }
import ../share/spans { Span }
import ./access { BoutAction }
import ./bouts
import ./calendar { Weekday }
import ./closures { Shutdown }
import ./helpers/accounts { id_of, signed_in }
import ./helpers/dates { march, pass_days }
import ./helpers/inboxes { inbox }
import ./helpers/office { Office, started_office }
import ./helpers/steps { changing_rules, claiming, seen_report, title_match }
import ./holidays { Absence }
import ./line
import ./main { play }
import ./outcomes { Score }
import ./results
import ./standings

type Who = ann | bo | cy | referee
type Few = Int where 0 <= it <= 8

data Word { reporter: Who, winner: Who, day: Int, is_disputed: Bool = false }
data Leave { who: Who, first: Int, last: Int }
data Shut { first: Int, last: Int }
data Tally { days: Int = 0, reigns: Int = 0, defenses: Int = 0, wins: Int = 0, losses: Int = 0 }

// It begins as started_office does. Day 0 is March 1.
data Model {
  today: Int = 0,
  champion: Who = :ann,
  line: List<Who> = [:bo, :cy],
  set_on: Int = 0,
  house_weekdays: List<Weekday> = Weekday.all,
  match_weekdays: List<Weekday> = Weekday.all,
  report: Word? = none,
  leaves: List<Leave> = [],
  shuts: List<Shut> = [],
  tallies: List<Tally> = [Tally { reigns: 1 }, Tally {}, Tally {}, Tally {}],
}

fn Model.is_playing(self, who: Who) -> Bool { who == @champion or @line.first() == who }

fn Model.is_playing_day(self, day: Int) -> Bool {
  @match_weekdays.has(Weekday.all[day % 7])
    and not @shuts.any(it => it.first <= day <= it.last)
    and not @leaves.any(it => @is_playing(it.who) and it.first <= day <= it.last)
}

fn Model.due(self) -> Int {
  var day = @set_on
  for _ in 0..7 {
    day += 1
    while not @is_playing_day(day) { day += 1 }
  }

  day
}

fn Model.days_left(self) -> Int {
  if @today > @due() { return @due() - @today }
  var left = 7
  for day in (@set_on + 1)..=@today {
    if @is_playing_day(day) { left -= 1 }
  }

  left
}

fn Model.may(self, who: Who, action: BoutAction) -> Bool {
  challenger = @line.first() else return false
  is_overdue = @today > @due()
  may_claim = who == challenger and is_overdue
  word = @report
    else return (action is :report and @is_playing(who)) or (action is :claim_forfeit and may_claim)

  may_answer = @is_playing(who) and not word.is_disputed
  is_too_late = word.reporter == @champion and word.day > @due()
  match action {
    :report => false
    :confirm => may_answer and who != word.reporter
    :withdraw => may_answer and who == word.winner
    :dispute => may_answer and who != word.winner
    :claim_forfeit => may_claim and (is_too_late or (word.winner == who and not word.is_disputed))
    :referee => who is :referee and not @is_playing(who) and (word.is_disputed or is_overdue)
  }
}

// Whether the challenger can't claim a forfeit now, but could if the report were gone.
fn Model.is_forfeit_held_off(self) -> Bool {
  challenger = @line.first() else return false
  not @may(challenger, :claim_forfeit)
    and Model { ..self, report: none }.may(challenger, :claim_forfeit)
}

// Words from the subject of the reminder that's due this morning, if there's one.
fn Model.reminder_for(self, who: Who) -> Text? {
  if @line.is_empty() { return none }
  if @today == @due() + 1 {
    if @is_playing(who) and @may(@line[0], :claim_forfeit) { return "forfeit" }
    return if @may(who, :referee) { "referee" } else { none }
  }

  var last_but_one = @due() - 1
  while not @is_playing_day(last_but_one) { last_but_one -= 1 }
  if @today != @due() and @today != last_but_one { return none }
  if @may(who, :report) { return "play" }
  if @may(who, :confirm) { "answer" } else { none }
}

fn Model.set_match(edit self) {
  @set_on = @today
  @match_weekdays = @house_weekdays
  @report = none
}

fn Model.take_out(edit self, who: Who) {
  if @line.first() == who { @set_match() }
  @line.retain(other => other != who)
}

// Whom this player may let go first. A report holds the challenger in their place.
fn Model.may_let_ahead(self, who: Who) -> Who? {
  if @is_playing(who) and @report is not none { return none }
  for i in 1..@line.size {
    if @line[i - 1] == who { return @line[i] }
  }

  none
}

fn Model.trade_places(edit self, who: Who, other: Who) {
  if @line[0] == who { @set_match() }
  @line = @line.map(it => if it == who { other } else if it == other { who } else { it })
}

fn Model.settle(edit self, winner: Who, was_played: Bool = true) {
  challenger = @line[0]
  loser = if winner == challenger { @champion } else { challenger }
  if was_played {
    @tallies[Int(winner)].wins += 1
    @tallies[Int(loser)].losses += 1
  }

  edit tally = @tallies[Int(winner)]
  if winner == challenger { tally.reigns += 1 } else { tally.defenses += 1 }
  @champion = winner
  @take_out(challenger)
}

// ## Taking a step in both

type Step =
  | join(Who)
  | remove(Who, is_by_referee: Bool)
  | step_back(Who, named: Who?, was_warned: Bool)  // With none, it names whoever its button does.
  | act(choices: List<(Few, Bool)>)
  | excuse(Who, notice: Few, length: Few)
  | cancel(choice: Few)
  | close(notice: Few, length: Few)
  | reopen(choice: Few)
  | toggle(Weekday)
  | pass(days: Few)
  | restart

data Season { model: Model, clients: List<TestClient>, ids: List<Text> }

fn date_of(day: Int) -> Date {
  march(1).plus_days(day) else panic("a season isn't that long")
}

fn Leave.span(self) -> Span { Span { first: date_of(@first), last: date_of(@last) } }

fn Shut.shutdown(self) -> Shutdown {
  Shutdown { name: "Shut", first: date_of(@first), last: date_of(@last) }
}

// Makes the call, which has to work just if the model allows it.
fn Season.attempt<T: Owned>(self, who: Who, call: ExportCall<T>, is_allowed: Bool) -> Bool {
  if is_allowed {
    _ = @clients[Int(who)].send(call)
  } else {
    expect @clients[Int(who)].send(call) fails e and e.kind is :forbidden | :invalid
  }

  is_allowed
}

fn Season.take_step(edit self, step: Step) {
  (today, is_neutral) = (@model.today, not @model.is_playing(:referee))
  match step {
    :join(who) => {
      is_allowed = who != @model.champion and not @model.line.has(who)
      if @attempt(who, Server.line.join(), is_allowed) {
        if @model.line.is_empty() { @model.set_match() }
        @model.line.push(who)
      }
    }
    :remove(who, is_by_referee) => {
      actor = if is_by_referee { Who.referee } else { who }
      is_free_to_go = not @model.is_playing(who) or @model.report is none
      is_allowed = @model.line.has(who) and is_free_to_go and (actor == who or is_neutral)
      if @attempt(actor, Server.line.remove(@ids[Int(who)]), is_allowed) { @model.take_out(who) }
    }
    :step_back(who, named, was_warned) => {
      other = named else (@model.may_let_ahead(who) else who)
      is_allowed =
        @model.may_let_ahead(who) == other and (was_warned or not @model.may(who, :claim_forfeit))
      if @attempt(who, Server.line.let_ahead(@ids[Int(other)], was_warned), is_allowed) {
        @model.trade_places(who, other)
      }
    }
    :act(choices) => {
      for (choice, is_defense) in choices[..min(4, choices.size)] { @act(choice, is_defense) }
    }
    :excuse(who, notice, length) => {
      leave = Leave { who, first: today + notice - 1, last: today + notice - 1 + length }
      overlaps =
        @model.leaves.any(it => it.who == who and it.first <= leave.last and leave.first <= it.last)
      is_allowed = is_neutral and who != :referee and leave.first >= today and not overlaps
      call = Server.holidays.excuse(@ids[Int(who)], leave.span())
      if @attempt(:referee, call, is_allowed) { @model.leaves.push(leave) }
    }
    :cancel(choice) => if not @model.leaves.is_empty() {
      at = choice % @model.leaves.size
      leave = copy @model.leaves[at]
      seen = Seen.of(Absence { player_id: @ids[Int(leave.who)], days: leave.span() })
      if @attempt(:referee, Server.holidays.end(seen), is_neutral and leave.last > today) {
        @model.leaves[at].last = today
        @model.leaves.retain(it => it.first <= it.last)
      }
    }
    :close(notice, length) => {
      shut = Shut { first: today + notice - 1, last: today + notice - 1 + length }
      overlaps = @model.shuts.any(it => it.first <= shut.last and shut.first <= it.last)
      is_allowed = is_neutral and shut.first >= today and not overlaps
      if @attempt(:referee, Server.closures.close(shut.shutdown()), is_allowed) {
        @model.shuts.push(shut)
      }
    }
    :reopen(choice) => if not @model.shuts.is_empty() {
      at = choice % @model.shuts.size
      shut = copy @model.shuts[at]
      call = Server.closures.end(Seen.of(shut.shutdown()))
      if @attempt(:referee, call, is_neutral and shut.last > today) {
        @model.shuts[at].last = today
        @model.shuts.retain(it => it.first <= it.last)
      }
    }
    :toggle(weekday) => {
      open = Weekday.all.filter(it => @model.house_weekdays.has(it) != (it == weekday))
      if open.is_empty() { return }
      call = changing_rules(@clients[0], it => it.weekdays = open)
      if @attempt(:referee, call, is_neutral) { @model.house_weekdays = open }
    }
    :pass(days) => {
      wait(5s)
      since = checkpoint()
      pass_days(days)
      wait(5s)

      // Sessions last 30 days.
      @clients = ["Ann", "Bo", "Cy", "admin"].map(name => signed_in(name))
      @model.today += days
      @model.tallies[Int(@model.champion)].days += days

      // A scene begins just after 09:00, so the last of those days has had its reminders.
      for i, name in ["ann", "bo", "cy", "admin"] {
        sent = inbox(since, name)
        subjects = sent.filter(it => it.body.contains(" vs ")).map(it => it.header("subject"))
        if days > 0 and @model.reminder_for(Who.all[i]) is some(words) {
          expect subjects.size == 1 and subjects[0].contains(words)
        } else {
          expect subjects == []
        }
      }
    }
    :restart => {
      kill()
      start([])
    }
  }
}

// Does one of the things that the model lets somebody do to the match.
fn Season.act(edit self, choice: Int, is_defense: Bool) {
  allowed =
    Who.all.flat_map(who => BoutAction.all.filter(it => @model.may(who, it)).map(it => (who, it)))
  if allowed.is_empty() { return }
  (who, action) = allowed[choice % allowed.size]
  client = copy @clients[Int(who)]
  winner = if is_defense { @model.champion } else { @model.line[0] }
  score = Score { champion: 5, challenger: if is_defense { 0 } else { 10 } }
  match action {
    :report => {
      client.send(Server.results.report(title_match(client).id, score))
      @model.report = Word { reporter: who, winner, day: @model.today }
    }
    :confirm => {
      client.send(Server.results.confirm(seen_report(client)))
      @model.settle(@model.report?.winner else panic("only a report can be confirmed"))
    }
    :withdraw => {
      seen = seen_report(client)
      if not @attempt(who, Server.results.withdraw(seen), not @model.is_forfeit_held_off()) {
        @compare()
        client.send(Server.results.withdraw(seen, was_warned: true))
      }

      @model.report = none
    }
    :dispute => {
      client.send(Server.results.dispute(seen_report(client)))
      if edit @model.report is some(word) { word.is_disputed = true }
    }
    :claim_forfeit => {
      client.send(claiming(client))
      @model.settle(who, was_played: false)
    }
    :referee if choice % 2 == 0 => {
      client.send(Server.results.decide(seen_report(client), score))
      @model.settle(winner)
    }
    :referee => {
      client.send(Server.results.throw_out(seen_report(client)))
      if @model.report is some(word)
          and word.reporter == @model.line[0]
          and word.day <= @model.due() {
        @model.set_on = @model.today
      }

      @model.report = none
    }
  }
}

fn Season.compare(self) {
  for who in Who.all {
    offers = @clients[Int(who)].send(Server.line.show()).places.filter_map(place => {
      place.swap.map(it => (place.player.id, it.behind.id, it.gives_up_forfeit))
    })

    if @model.may_let_ahead(who) is some(other) {
      expect offers == [(@ids[Int(who)], @ids[Int(other)], @model.may(who, :claim_forfeit))]
    } else {
      expect offers == []
    }

    shown = @clients[Int(who)].send(Server.bouts.current())
    expect (shown is none) == @model.line.is_empty()
    bout = shown else continue
    expect bout.champion.id == @ids[Int(@model.champion)] and bout.due == date_of(@model.due())
    expect bout.days_left == @model.days_left()
    expect bout.stoppages.is_empty()
      == (@model.today > @model.due() or @model.is_playing_day(@model.today))
    expect bout.is_claimable == @model.may(@model.line[0], :claim_forfeit)
    expect (bout.report?.holds_off_forfeit == true) == @model.is_forfeit_held_off()
    expect bout.offered == BoutAction.all.filter(it => @model.may(who, it))
  }

  places = @clients[0].send(Server.line.show()).places
  expect places.map(it => it.player.id) == @model.line.map(who => @ids[Int(who)])

  listed = @clients[0].send(Server.standings.list())
  for i, id in @ids {
    tally = listed.first_where(it => it.player.id == id).map(it => {
      Tally {
        days: it.days_held,
        reigns: it.reigns,
        defenses: it.defenses,
        wins: it.wins,
        losses: it.losses,
      }
    })

    expect (tally else Tally {}) == @model.tallies[i]
  }
}

fn play_season(steps: [Step]) {
  play(() => {
    Office { ann, bo, cy, referee } = started_office()
    clients: List<TestClient> = [ann, bo, cy, referee]
    var season = Season { model: Model {}, ids: clients.map(id_of), clients }
    for step in steps {
      season.take_step(step)
      season.compare()
    }
  })
}

type Steps = List<Step> where it.size <= 40

test "the server agrees with a plain model of the championship" (steps: Steps) with scenarios {
  set_time_limit(5m)
  play_season(steps)
}

// A generated season seldom has a report and then another move right at the due date.
test "the server agrees with the model on every report that's made around the due date"
    with scenarios {
  set_time_limit(5m)
  next_move: Step = if each(true, false) { :act([(each(0..5), true)]) } else { :excuse(:ann, 1, 0) }
  play_season([
    :pass(each(7, 8)),
    :act([(each(0, 1), each(true, false))]),
    :pass(each(0, 1)),
    next_move,
  ])
}

test "the server agrees with the model on stepping back around the due date" with scenarios {
  set_time_limit(5m)
  reports: List<(Few, Bool)> = if each(true, false) { [(0, true)] } else { [] }
  play_season([
    :join(:referee),
    :pass(each(7, 8)),
    :act(reports),
    :step_back(each(Who.bo, Who.cy), none, each(true, false)),
    :pass(1),
    :step_back(:cy, none, true),
    :pass(6),
  ])
}

// These tests break each rule in rules.stet on purpose. The mutations never do, so nothing else
// would notice if a rule were weakened or removed.
import ./helpers/dates { march, monday_to_friday }

// Returns the first rule that the edit breaks on that day of March, or "" if it's allowed. The
// user "ref" is a referee.
fn broken_rule(before: State, user_id: Str, day: Int = 5, make_edit: fn(edit State)) -> Text {
  role = if user_id == "ref" { Role.referee } else { Role.player }
  var after = copy before
  var tx = saved_state.fake_tx(user_id, march(day).start_of_day(), role.rank())
  make_edit(edit after)
  after.set_next_bout(before, tx.now)
  saved_state.run_rules(before, after, edit tx)
  if tx.broken_rule is some(rule) { "{rule.text()}" } else { "" }
}

pub fn empty_state() -> State { State {} }

fn put_reign(edit db: State, number: Int, champion_id: Str, day: Int) {
  db.reigns.put(number, Reign { champion_id, began: march(day) })
}

// Ann has been the champion since March 2. Bo, Cy and Di are in line, and Bo's match is due
// on March 9.
fn sample() -> State {
  var db = State { line: ["bo", "cy", "di"] }
  put_reign(edit db, 1, "ann", 2)
  db.set_next_bout(State {}, march(2).start_of_day())
  db
}

test "only a referee can set someone else's name" {
  expect broken_rule(State {}, each("ann", "ref"), db => db.names.put("ann", "Ann")) == ""
  expect broken_rule(State {}, "bo", db => db.names.put("ann", "Ann")).contains("else's name")
}

test "nobody is given a name that looks like another's" {
  var before = State {}
  before.names.put("ann", "Ann")
  expect broken_rule(before, "ann", db => db.names.put("ann", "ANN")) == ""
  expect broken_rule(before, each("bo", "ref"), db => db.names.put("bo", "ANN"))
    .contains("another player's name")

  // Two that an earlier release saved hold nothing up.
  before.names.put("bo", "Ann")
  expect broken_rule(before, "bo", db => db.line.push("bo")) == ""
}

test "no player or closure is given an unreadable name, though a saved one may stay" {
  closure = Closure { name: "\u{202e}Party", days: Span { first: march(5), last: march(9) } }
  expect broken_rule(State {}, "ann", db => db.names.put("ann", "A\nnn")).contains("readable")
  expect broken_rule(State {}, "ref", db => db.closures.put(march(5), closure)).contains("readable")

  var before = State {}
  before.closures.put(march(5), closure)
  cut_short = Closure { ..closure, days: Span { first: march(5), last: march(5) } }
  expect broken_rule(before, "ref", db => db.closures.put(march(5), cut_short)) == ""
}

test "only a referee names the first champion" {
  expect broken_rule(State {}, "ref", db => put_reign(edit db, 1, "ann", 5)) == ""
  expect broken_rule(State {}, "ann", db => put_reign(edit db, 1, "ann", 5)).contains("names the")
}

test "a reign is never changed or removed" {
  expect broken_rule(sample(), "ref", db => db.reigns.remove(1)).contains("history")
  expect broken_rule(sample(), "ref", db => put_reign(edit db, 1, "ann", 1)).contains("history")
}

test "a reign can't begin before the last one did, or skip a number" {
  expect broken_rule(sample(), "ref", db => put_reign(edit db, 2, "bo", 1)).contains("overlap")
  expect broken_rule(sample(), "ref", db => put_reign(edit db, 3, "bo", 5)).contains("overlap")
}

test "people join only at the back, and only by their own choice" {
  expect broken_rule(sample(), "ed", db => db.line.push("ed")) == ""
  expect broken_rule(sample(), "ref", db => db.line.push("ed")).contains("jumps")
  expect broken_rule(sample(), "ed", db => db.line.insert(each(0..3), "ed")).contains("jumps")
  expect broken_rule(sample(), each("di", "ref"), db => db.line.swap(1, 2)).contains("jumps")
}

test "a player can move back one place, and nobody else can reorder the line" {
  user_id = each("ann", "bo", "cy", "di", "ref")
  (line, stepper_id): (List<Text>, Text?) = each(
    (["cy", "bo", "di"], "bo"),
    (["bo", "di", "cy"], "cy"),
    (["cy", "di", "bo"], none),
    (["di", "bo", "cy"], none),
    (["di", "cy", "bo"], none),
  )

  expect broken_rule(sample(), user_id, db => db.line = line)
    == if stepper_id == user_id { "" } else { "nobody jumps the line" }
}

test "a swap takes nobody out, puts nobody in, and moves nobody else" {
  before = State { line: ["bo", "cy", "di", "ed", "flo"] }
  expect broken_rule(before, "di", db => db.line = ["bo", "cy", "ed", "di", "flo"]) == ""
  (user_id, line): (Text, List<Text>) = each(
    ("di", ["bo", "cy", "ed", "di"]),
    ("di", ["bo", "cy", "ed", "di", "flo", "gus"]),
    ("di", ["bo", "cy", "gus", "di", "flo"]),
    ("di", ["bo", "cy", "ed", "gus", "flo"]),
    ("di", ["cy", "bo", "ed", "di", "flo"]),
    ("cy", ["bo", "di", "cy", "flo", "ed"]),
  )

  expect broken_rule(before, user_id, db => db.line = line).contains("jumps")
}

test "nobody is in the line twice, and the champion isn't in it" {
  id = each("ann", "cy")
  expect broken_rule(sample(), id, db => db.line.push(id)).contains("one place")
}

test "only its holder or a referee gives up a place" {
  expect broken_rule(sample(), each("di", "ref"), db => db.line.truncate(2)) == ""
  expect broken_rule(sample(), each("ann", "cy"), db => db.line.truncate(2)).contains("pushed out")
}

test "a match can't be called off while its challenger is waiting" {
  expect broken_rule(sample(), each("ann", "ref"), db => db.bout = none).contains("afresh")
}

test "a new challenger can't inherit the last one's match, or go without one" {
  var after = sample()
  after.line = ["cy", "di"]
  expect not bouts_start_afresh(sample(), after, saved_state.fake_tx("bo", march(5).start_of_day()))
  after.bout = none
  expect not after.owes_a_bout_when_challenged()
}

test "the count of matches can't go back, or fall behind, so no number is used twice" {
  expect broken_rule(sample(), "ref", db => db.bouts_set = 0).contains("afresh")

  tx = saved_state.fake_tx("bo", march(5).start_of_day())
  var after = sample()
  after.line = ["cy", "di"]
  after.set_next_bout(sample(), tx.now)
  expect bouts_start_afresh(sample(), after, tx)
  after.bouts_set = 1
  expect not bouts_start_afresh(sample(), after, tx)
}

const defense = Score { champion: 10, challenger: 6 }
const upset = Score { champion: 6, challenger: 10 }

fn put_report(edit db: State, report: Report?) {
  if edit db.bout is some(bout) { bout.report = report }
}

fn report_by(reporter_id: Str, score: Score, day: Int = 5) -> Report {
  Report { score, reporter_id, made_on: march(day) }
}

fn sample_with(report: Report) -> State {
  var db = sample()
  put_report(edit db, report)
  db
}

// Saves a result with none of the mutations' checks.
fn force_result(edit db: State, outcome: Outcome, challenger_id: Str = "bo", day: Int = 5) {
  db.results.put((1, 1), Result { challenger_id, decided_on: march(day), outcome })
  db.line.retain(id => id != challenger_id)
  if not outcome.is_defense() { put_reign(edit db, 2, challenger_id, day) }
}

test "a report is made by one of the two players, in their own name and on its own date" {
  expect broken_rule(sample(), "bo", db => put_report(edit db, report_by("bo", upset))) == ""
  (user_id, report) = each(
    ("cy", report_by("cy", upset)),
    ("bo", report_by("ann", upset)),
    ("ann", report_by("ann", defense, day: 4)),
  )
  expect broken_rule(sample(), user_id, db => put_report(edit db, report)).contains("reports are")
}

test "a report's loser can't remove it or turn it around" {
  lost = sample_with(report_by("bo", defense))
  expect broken_rule(lost, "ann", db => put_report(edit db, none)) == ""
  expect broken_rule(lost, "bo", db => put_report(edit db, none)).contains("reports are")
  expect broken_rule(lost, "bo", db => put_report(edit db, report_by("bo", upset)))
    .contains("reports are")
  expect broken_rule(lost, "bo", db => db.line = ["cy", "di"]).contains("reports are")
}

test "a result needs the other player to confirm the same score" {
  won = sample_with(report_by("bo", upset))
  expect broken_rule(won, "ann", db => force_result(edit db, :played(upset))) == ""
  (before, user_id, score) = each(
    (copy won, "bo", upset),
    (copy won, "ref", upset),
    (copy won, "ann", defense),
    (sample(), "ann", upset),
  )
  expect broken_rule(before, user_id, db => force_result(edit db, :played(score)))
    .contains("earned")
}

test "a result is only for this reign, and for whoever is first in line" {
  lost = sample_with(report_by("bo", defense))
  expect broken_rule(
    lost,
    "ann",
    db => force_result(edit db, :played(defense), challenger_id: "cy"),
  ).contains("earned")
  stray = Result { challenger_id: "bo", decided_on: march(5), outcome: :played(defense) }
  expect broken_rule(lost, "ann", db => db.results.put((0, 1), stray)).contains("earned")
}

test "the belt moves only by a win, and then always to the winner" {
  expect broken_rule(sample(), "ref", db => put_reign(edit db, 2, "ed", 5)).contains("the winner")
  expect broken_rule(sample_with(report_by("bo", upset)), "ann", db => {
    force_result(edit db, :played(upset))
    if each(true, false) { db.reigns.remove(2) } else { put_reign(edit db, 2, "ed", 5) }
  }).contains("the winner")
}

test "a beaten player can't stay at the front, or go there" {
  (loser_id, score, rule) = each(("bo", defense, "the winner"), ("ann", upset, "jumps"))
  expect broken_rule(sample_with(report_by("bo", score)), "ann", db => {
    force_result(edit db, :played(score))
    db.line.insert(0, loser_id)
  }).contains(rule)
}

test "a result and its reign are dated on the day that it's confirmed" {
  (decided_on, began) = (each(7, 8, 30), each(7, 8, 30))
  rule = broken_rule(sample_with(report_by("bo", upset)), "ann", day: 8, db => {
    force_result(edit db, :played(upset), day: decided_on)
    put_reign(edit db, 2, "bo", began)
  })

  expect rule == if decided_on == 8 and began == 8 { "" } else { "the history is dated truly" }
}

test "the first reign begins on the day that its champion is named" {
  expect broken_rule(State {}, "ref", db => put_reign(edit db, 1, "ann", each(4, 6)))
    .contains("dated")
}

test "if the date has gone back, a result is dated on its reign's first day" {
  lost = sample_with(report_by("ann", defense, day: 1))
  expect broken_rule(lost, "bo", day: 1, db => force_result(edit db, :played(defense), day: 2))
    == ""
  expect broken_rule(lost, "bo", day: 1, db => force_result(edit db, :played(defense), day: 1))
    .contains("dated")
}

test "a result is never removed" {
  var before = sample()
  force_result(edit before, :played(defense))
  expect broken_rule(before, "ref", db => db.results.remove((1, 1))).contains("history")
}

test "a forfeit is the challenger's, after the due date, unless they were beaten in time" {
  expect broken_rule(sample(), "bo", day: 10, db => force_result(edit db, :forfeit, day: 10)) == ""
  beaten = sample_with(report_by("ann", defense, day: 9))
  (before, user_id, day) = each((sample(), "bo", 9), (sample(), "ref", 10), (beaten, "bo", 10))
  expect broken_rule(before, user_id, day, db => force_result(edit db, :forfeit, day: day))
    .contains("earned")
}

test "a disputed report stays disputed, and only a referee settles it" {
  disputed = sample_with(Report { ..report_by("bo", upset), is_disputed: true })
  expect broken_rule(disputed, "ref", db => force_result(edit db, :played(defense))) == ""
  expect broken_rule(disputed, "ann", db => force_result(edit db, :played(upset)))
    .contains("earned")
  expect broken_rule(disputed, "bo", day: 10, db => force_result(edit db, :forfeit, day: 10))
    .contains("earned")
  expect broken_rule(disputed, "bo", db => put_report(edit db, report_by("bo", upset)))
    .contains("reports are")
}

fn mark_disputed(edit db: State) {
  if edit db.bout is some(bout) and edit bout.report is some(report) { report.is_disputed = true }
}

test "only its loser disputes a report, whoever made it" {
  (score, winner_id, loser_id) = each((upset, "bo", "ann"), (defense, "ann", "bo"))
  before = sample_with(report_by(each("ann", "bo"), score))
  expect broken_rule(before, loser_id, mark_disputed) == ""
  expect broken_rule(before, each(winner_id, "cy", "ref"), mark_disputed).contains("reports are")
}

test "a report can't be disputed from the start" {
  report = Report { ..report_by("ann", defense), is_disputed: true }
  expect broken_rule(sample(), "ann", db => put_report(edit db, report)).contains("reports are")
}

test "only a referee removes a disputed report" {
  disputed = sample_with(Report { ..report_by("bo", each(upset, defense)), is_disputed: true })
  expect broken_rule(disputed, "ref", db => throw_out_and_restart(edit db, 5)) == ""
  expect broken_rule(disputed, each("ann", "bo", "cy"), db => put_report(edit db, none))
    .contains("reports are")
}

test "a referee throws out an undisputed report only after the due date" {
  waiting = sample_with(report_by("bo", upset))
  expect broken_rule(waiting, "ref", day: 10, db => throw_out_and_restart(edit db, 10)) == ""
  expect broken_rule(waiting, "ref", day: 9, db => throw_out_and_restart(edit db, 9))
    .contains("reports are")
}

fn throw_out_and_restart(edit db: State, day: Int, days: DaysToDefend = 7) {
  if edit db.bout is some(bout) {
    bout = Bout { ..bout, set_on: march(day), days, due: march(day + days), report: none }
  }
}

test "the clock restarts just when a referee throws out a challenger's timely report" {
  (reporter_id, made_on) = (each("ann", "bo"), each(9, 10))
  waiting = sample_with(report_by(reporter_id, each(upset, defense), day: made_on))
  restarted = broken_rule(waiting, "ref", day: 11, db => throw_out_and_restart(edit db, 11))
  unmoved = broken_rule(waiting, "ref", day: 11, db => put_report(edit db, none))
  if reporter_id == "bo" and made_on == 9 {
    expect restarted == "" and unmoved == "a false report costs no time"
  } else {
    expect restarted.contains("afresh") and unmoved == ""
  }
}

test "a restart counts from today, keeps the match's days, and doesn't follow a withdrawal" {
  waiting = sample_with(report_by("bo", upset))
  expect broken_rule(waiting, "ref", day: 11, db => throw_out_and_restart(edit db, each(10, 12)))
    .contains("costs no time")
  expect broken_rule(
    waiting,
    "ref",
    day: 11,
    db => throw_out_and_restart(edit db, 11, days: each(6, 8)),
  ).contains("afresh")
  expect broken_rule(waiting, "bo", day: 11, db => throw_out_and_restart(edit db, 11))
    .contains("afresh")
}

test "while a report is waiting, nobody takes its challenger out of the line" {
  report = report_by(each("ann", "bo"), each(upset, defense))
  waiting = sample_with(Report { ..report, is_disputed: each(false, true) })
  expect broken_rule(waiting, "ref", db => db.line = ["bo", "di"]) == ""
  expect broken_rule(waiting, each("bo", "ref"), day: each(5, 10), db => db.line = ["cy", "di"])
    .contains("reports are")
}

test "a challenger can't erase a report by stepping back" {
  report = report_by(each("ann", "bo"), each(upset, defense))
  waiting = sample_with(Report { ..report, is_disputed: each(false, true) })
  expect broken_rule(waiting, "cy", db => db.line.swap(1, 2)) == ""
  expect broken_rule(waiting, "bo", day: each(5, 10), db => db.line.swap(0, 1))
    .contains("reports are")
}

test "a late report of the challenger's defeat stops a forfeit only if it's their own" {
  alleged = sample_with(report_by("ann", defense, day: 10))
  expect broken_rule(alleged, "bo", day: 10, db => force_result(edit db, :forfeit, day: 10)) == ""
  admitted = sample_with(report_by("bo", defense, day: 10))
  expect broken_rule(admitted, "bo", day: 10, db => force_result(edit db, :forfeit, day: 10))
    .contains("earned")
}

test "a challenger whose late win is disputed can't take a forfeit instead" {
  disputed = sample_with(Report { ..report_by("bo", upset, day: 10), is_disputed: true })
  expect broken_rule(disputed, "bo", day: 10, db => force_result(edit db, :forfeit, day: 10))
    .contains("earned")
}

fn set_due(edit db: State, day: Int) {
  if edit db.bout is some(bout) { bout.due = march(day) }
}

fn postpone(edit db: State) { set_due(edit db, 20) }

test "a referee can't hand the challenger a forfeit by moving the due date back" {
  expect broken_rule(sample(), "ref", db => set_due(edit db, each(3, 4))).contains("overdue")
}

test "a match keeps the days that it was given, and the day that it was set" {
  expect broken_rule(sample(), each("ann", "ref"), db => {
    if edit db.bout is some(bout) {
      if each(true, false) { bout.days = 90 } else { bout.set_on = march(5) }
    }
  }).contains("afresh")
}

test "a new match gets just the house's number of days" {
  var after = sample()
  after.line = ["cy", "di"]
  after.bouts_set = 2
  after.bout = Bout { number: 2, set_on: march(5), days: 8, due: march(13) }
  expect not bouts_start_afresh(sample(), after, saved_state.fake_tx("bo", march(5).start_of_day()))
}

test "a match keeps its weekdays, even when its clock restarts, and a new one gets the house's" {
  expect broken_rule(sample_with(report_by("bo", upset)), "ref", day: 11, db => {
    if each(true, false) { throw_out_and_restart(edit db, 11) }
    if edit db.bout is some(bout) { bout.weekdays = [:monday] }
  }).contains("afresh")

  tx = saved_state.fake_tx("bo", march(5).start_of_day())
  var after = sample()
  after.line = ["cy", "di"]
  after.set_next_bout(sample(), tx.now)
  after.house_rules.weekdays = [:monday]
  expect not bouts_start_afresh(sample(), after, tx)
}

test "a due date can't count a closed weekday, or fall on one" {
  var db = sample()
  day = each(9..=14)
  db.bout = Bout {
    number: 1,
    set_on: march(2),
    days: 8,
    weekdays: monday_to_friday,
    due: march(day),
  }

  expect db.has_true_due_date() == (day == 12)
}

test "only one due date fits the two players' holidays" {
  (player_id, right_day) = each(("ann", 11), ("bo", 11), ("cy", 9))
  day = each(8..=12)
  rule = broken_rule(sample(), "ref", db => {
    put_holiday(edit db, player_id, 6, last: 7)
    set_due(edit db, day)
  })

  expect rule
    == if day == right_day { "" } else { "a match is due when its days have been counted" }
}

test "only a referee moves a due date, and not once it has passed" {
  expect broken_rule(sample(), "ref", day: 9, db => {
    put_holiday(edit db, "ann", 9, last: 19)
    postpone(edit db)
  }) == ""

  (user_id, day) = each(("ann", 9), ("ref", 10))
  expect broken_rule(sample(), user_id, day, postpone).contains("due date")
}

fn put_holiday(edit db: State, player_id: Str, first: Int, last: Int = 20) {
  days = Span { first: march(first), last: march(last) }
  db.holidays.put((player_id, days.first), Holiday { days, referee_id: "ref" })
}

test "a holiday is excused by a referee who isn't taking it, and can't be backdated or stretched" {
  expect broken_rule(sample(), "ref", db => {
    put_holiday(edit db, "ann", 5)
    set_due(edit db, 25)
  }) == ""

  (user_id, player_id, first) = each(("cy", "ann", 5), ("ref", "ref", 5), ("ref", "ann", 4))
  expect broken_rule(sample(), user_id, db => put_holiday(edit db, player_id, first))
    .contains("holidays")

  var before = sample()
  put_holiday(edit before, "ann", 2, last: 3)
  expect broken_rule(before, "ref", db => put_holiday(edit db, "ann", 2)).contains("holidays")
}

test "a holiday's days stay excused once they've begun" {
  var before = sample()
  put_holiday(edit before, "cy", 4, last: 7)
  key = ("cy", march(4))
  expect broken_rule(before, "ref", day: 3, db => db.holidays.remove(key)) == ""
  expect broken_rule(before, "ref", day: each(4, 7, 8), db => db.holidays.remove(key))
    .contains("holidays")

  expect broken_rule(before, "ref", day: 5, db => put_holiday(edit db, "cy", 4, last: 5)) == ""
  expect broken_rule(before, "ref", day: each(6, 8), db => put_holiday(edit db, "cy", 4, last: 5))
    .contains("holidays")
}

test "a holiday is saved under its first day, and in the name of the referee who excused it" {
  days = Span { first: march(6), last: march(7) }
  var excused = sample()
  put_holiday(edit excused, "cy", 6, last: 7)
  (before, first, referee_id) = each((sample(), 7, "ref"), (sample(), 6, "di"), (excused, 6, "di"))
  holiday = Holiday { days, referee_id }
  expect broken_rule(before, "ref", db => db.holidays.put(("cy", march(first)), holiday))
    .contains("holidays")
}

fn put_closure(edit db: State, first: Int, last: Int = 25, name: ClosureName = "Move") {
  db.closures.put(march(first), Closure {
    name,
    days: Span { first: march(first), last: march(last) },
  })
}

test "a closure is a referee's, and can't be backdated, misfiled or laid over another" {
  var before = sample()
  put_closure(edit before, 12, last: 14)
  expect broken_rule(before, "ref", db => put_closure(edit db, 15)) == ""
  (user_id, first, last) = each(("cy", 15, 16), ("ref", 4, 5), ("ref", 14, 15), ("ref", 11, 12))
  expect broken_rule(before, user_id, db => put_closure(edit db, first, last)).contains("closures")

  stray = Closure { name: "Move", days: Span { first: march(20), last: march(21) } }
  expect broken_rule(before, "ref", db => db.closures.put(march(19), stray)).contains("closures")
}

test "a closure keeps its name and the days that have begun, and gains none" {
  var before = sample()
  put_closure(edit before, 12, last: 14)
  expect broken_rule(before, "ref", day: 11, db => db.closures.remove(march(12))) == ""
  expect broken_rule(before, "ref", day: each(12, 15), db => db.closures.remove(march(12)))
    .contains("closures")

  expect broken_rule(before, "ref", day: 13, db => put_closure(edit db, 12, last: 13)) == ""
  (last, name) = each((12, "Move"), (15, "Move"), (14, "Party"))
  expect broken_rule(before, "ref", day: 13, db => put_closure(edit db, 12, last, name))
    .contains("closures")
}

test "a closure has to move the due date, by just its days" {
  day = each(9..=12)
  rule = broken_rule(sample(), "ref", db => {
    put_closure(edit db, 6, last: 7)
    set_due(edit db, day)
  })

  expect rule == if day == 11 { "" } else { "a match is due when its days have been counted" }
}

test "a referee in the title match has none of a referee's powers" {
  var before = sample()
  if each(true, false) { put_reign(edit before, 1, "ref", 2) } else { before.line[0] = "ref" }
  expect broken_rule(before, "ref", postpone).contains("due date")
  expect broken_rule(before, "ref", db => put_holiday(edit db, "cy", 5)).contains("holidays")
  expect broken_rule(before, "ref", db => put_closure(edit db, 15)).contains("closures")
  expect broken_rule(before, "ref", db => db.house_rules.weekdays = [:monday]).contains("house")
  expect broken_rule(before, "ref", db => db.line.truncate(2)).contains("pushed out")
}

fn put_request(edit db: State, player_id: Str, owner_id: Str) {
  days = Span { first: march(8), last: march(9) }
  db.requests.put(player_id, Private(owner_id, HolidayRequest { days, reason: "" }))
}

test "a request is made by its own player, and removed only by them or a referee" {
  expect broken_rule(sample(), "cy", db => put_request(edit db, "cy", "cy")) == ""
  expect broken_rule(sample(), "ref", db => put_request(edit db, "cy", "cy")).contains("request")
  expect broken_rule(sample(), "cy", db => put_request(edit db, "cy", "bo")).contains("request")

  var before = sample()
  put_request(edit before, "cy", "cy")
  expect broken_rule(before, "ref", db => db.requests.remove("cy")) == ""
  expect broken_rule(before, "di", db => db.requests.remove("cy")).contains("request")
}

test "a change to a request touches nothing that others can read, unless it's approved" {
  var asked = sample()
  put_request(edit asked, "cy", "cy")
  item = NewsItem { at: march(5).start_of_day(), actor_id: "ref", event: :ended_holiday("cy") }
  expect broken_rule(asked, "ref", db => {
    db.requests.remove("cy")
    put_holiday(edit db, "cy", 8, last: 9)
    db.news.insert(1, item)
  }) == ""

  expect broken_rule(asked, "ref", db => {
    if each(true, false) {
      db.requests.remove("cy")
    } else {
      db.requests.put("cy", Private("cy", HolidayRequest {
        days: Span { first: march(8), last: march(9) },
        reason: "",
        is_declined: true,
      }))
    }

    match each(0..6) {
      0 => db.news.insert(1, item)
      1 => db.names.put("cy", "Cy, who is staying")
      2 => db.line.truncate(2)
      3 => db.house_rules.days_to_defend = 8
      4 => put_closure(edit db, 15)
      else => put_holiday(edit db, "di", 8, last: 9)
    }
  }) == "a request leaves no trace"
}

test "a reminder is noted for today, this match and its due date, and the note stays" {
  key: (Int, Date, Text) = (1, march(8), "ann")
  expect broken_rule(sample(), "", day: 8, db => db.reminded.put(key, march(9))) == ""
  (number, day, due) = each((2, 8, 9), (1, 7, 9), (1, 8, 10))
  expect broken_rule(
    sample(),
    "",
    day: 8,
    db => db.reminded.put((number, march(day), "ann"), march(due)),
  ).contains("a reminder")

  var before = sample()
  before.reminded.put(key, march(9))
  expect broken_rule(before, "", day: 8, db => db.reminded.remove(key)).contains("a reminder")
}

test "only its owner switches an account's reminders, and then none is noted for them" {
  expect broken_rule(sample(), "ann", db => db.unreminded.put("ann", ())) == ""
  var before = sample()
  before.unreminded.put("ann", ())
  expect broken_rule(sample(), each("bo", "ref"), db => db.unreminded.put("ann", ()))
    .contains("switch")
  expect broken_rule(before, each("bo", "ref"), db => db.unreminded.remove("ann"))
    .contains("switch")
  expect broken_rule(before, "", day: 8, db => db.reminded.put((1, march(8), "ann"), march(9)))
    .contains("a reminder")
}

test "an item of news is never removed" {
  var before = sample()
  before.news.insert(1, NewsItem { at: Moment.epoch(), actor_id: "ref", event: :removed("ed") })
  expect broken_rule(before, "ref", db => db.news.remove(1)).contains("history")
}

test "an item of news has the name of whoever acted, and the time that they did" {
  (actor_id, day) = (each("ref", "cy"), each(4, 5))
  item = NewsItem { at: march(day).start_of_day(), actor_id, event: :removed("ed") }
  rule = broken_rule(sample(), "ref", db => db.news.insert(1, item))
  expect rule
    == if actor_id == "ref" and day == 5 { "" } else { "the news says who acted, and when" }
}

test "only a referee sets the house rules, and not so that a passed date comes back" {
  expect broken_rule(sample(), "ref", db => db.house_rules.time_zone = "America/Lima") == ""
  (user_id, day) = each(("cy", 5), ("ref", 10))
  expect broken_rule(sample(), user_id, day, db => db.house_rules.time_zone = "America/Lima")
    .contains("house rules")
}

test "one change can't move both the office's date and the due date" {
  var before = sample()
  before.house_rules.time_zone = "America/Lima"  // It's still March 8 there.
  put_holiday(edit before, "ann", 9, last: 12)
  set_due(edit before, 13)
  expect broken_rule(before, "ref", day: 9, db => {
    db.holidays.remove(("ann", march(9)))
    set_due(edit db, 9)
    db.house_rules.time_zone = "UTC"
  }).contains("house rules")
}

// A record of who did what, which everyone can read. It's what keeps the referees honest.
import server/backend { Tx, User }
import ../share/names { Name }
import ./calendar
import ./outcomes { Outcome }
import ./roles { Role }
import ./state { Event, NewsItem, State }

pub fn announce(edit db: State, tx: Tx, take event: Event) {
  db.news.insert(db.news.size() + 1, NewsItem { at: tx.now, actor_id: tx.user_id, event })
}

pub data Headline { key number: Int, at: Moment, text: Text, is_result: Bool }

// `next` is what to pass as `before` for the following page, if there is one.
pub data NewsPage { headlines: List<Headline>, next: Text? }

const page_size = 30

// Gives the newest items first.
export query list(_user: User, db: State, before: Text?) -> NewsPage {
  page = db.news.all().reversed().page(before else "", page_size, (number, item) => Headline {
    number,
    at: item.at,
    text: describe(db, item),
    is_result: item.event is :settled(_, _, _),
  })

  NewsPage { headlines: page.items, next: page.next }
}

fn describe(db: State, item: NewsItem) -> Text {
  actor = db.name_of(item.actor_id)
  match item.event {
    :named(id) => "{actor} named {db.name_of(id)} the first champion."
    :joined => "{actor} joined the line."
    :removed(id) if id == item.actor_id => "{actor} left the line."
    :removed(id) => "{actor} took {db.name_of(id)} out of the line."
    :let_ahead(id) => "{actor} let {db.name_of(id)} go first."
    :reported => "{actor} reported a result."
    :withdrew => "{actor} withdrew the report."
    :disputed => "{actor} disputed the report."
    :threw_out => "{actor} threw the report out."
    :settled(champion_id, challenger_id, outcome) => {
      verdict = describe_result(db.name_of(champion_id), db.name_of(challenger_id), outcome)
      is_ruling = item.actor_id != champion_id and item.actor_id != challenger_id
      if is_ruling { "{actor} ruled that {verdict}" } else { verdict }
    }
    :excused(id, days) =>
      "{actor} excused {db.name_of(id)} for {days.size().with_noun("day", "days")}."
    :ended_holiday(id) => "{actor} canceled what was left of {db.name_of(id)}'s holiday."
    :changed_rules(rules) => {
      days = rules.days_to_defend.with_noun("day", "days")
      "{actor} set the house rules: {days} to defend, on {rules.time_zone} time."
    }
    :changed_weekdays(weekdays) =>
      "{actor} set the office's open weekdays: {weekdays.map(it => Text(it.title)).join(", ")}."
    :closed(closure) => "{actor} closed the office for “{Name(closure.name)}”: {calendar.spelled_out_days(closure.days)}."
    :ended_closure(name) => "{actor} canceled what was left of the closure for “{Name(name)}”."
    :gave_role(id, role) => "{actor} made {db.name_of(id)} {with_article(role)}."
    :disabled(id) => "{actor} disabled {db.name_of(id)}'s account."
    :enabled(id) => "{actor} enabled {db.name_of(id)}'s account."
    :invited(id, name, role) =>
      "{actor} invited {Name(db.names.get(id) else name)} as {with_article(role)}."
  }
}

table with_article(role: Role) -> Str {
  :player  => "a player"
  :referee => "a referee"
  :admin   => "an admin"
}

fn describe_result(champion: Name, challenger: Name, outcome: Outcome) -> Text {
  match outcome {
    :played(score) if score.is_defense() =>
      "{champion} defended the belt against {challenger}, {score.champion}–{score.challenger}."
    :played(score) =>
      "{challenger} took the belt from {champion}, {score.challenger}–{score.champion}."
    :forfeit => "{challenger} took the belt from {champion} by forfeit."
  }
}

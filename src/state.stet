// What the server saves. rules.stet has the rules that every change to it has to follow.
part matchmaking
part rules
part rules/belt_rules
part rules/bout_rules
part rules/due_date_lemmas
part rules/due_date_rules
part rules/line_rules
part rules/name_rules
part rules/referee_rules
part rules/reminder_rules
part rules/request_rules

import time { Date }
import server/members
import server/private_rows { Private }
import server/saved_state { Tx }
import server/store
import ../share/names { Name }
import ../share/spans { Span }
import ./allowed_names { ClosureName, UserName }
import ./calendar { DaysToDefend, Weekdays }
import ./notices
import ./outcomes { Outcome, Score }
import ./reminders
import ./roles { Role }

// A reign has no end of its own. It lasts until the next one begins, so there's no way to save a
// gap between two reigns, or a second champion.
pub data Reign { champion_id: Text, began: Date }

// The match that the champion owes to whoever is first in line. The page and the documents call it
// a match, but that's a keyword, so the code says bout.
//
// It keeps the number of days and the weekdays that the house rules gave when it was set. They
// count from `set_on`, which moves if the clock restarts.
pub data Bout {
  number: Int,
  set_on: Date,
  days: DaysToDefend,
  due: Date,
  report: Report? = none,
  weekdays: Weekdays = calendar.all_week,
}

// A score that one player has given, and that doesn't count yet.
pub data Report { score: Score, reporter_id: Text, made_on: Date, is_disputed: Bool = false }

pub data Result { challenger_id: Text, decided_on: Date, outcome: Outcome }

pub data Holiday { days: Span, referee_id: Text }

// Days on which the whole office is shut.
pub data Closure { name: ClosureName, days: Span }

pub type Reason = Text where it.char_count() <= 200, "Keep the note to 200 characters."
pub data HolidayRequest { days: Span, reason: Reason, is_declined: Bool = false }

pub data HouseRules {
  days_to_defend: DaysToDefend = 7,
  time_zone: Text = "UTC",
  weekdays: Weekdays = calendar.all_week,
}

pub type Event =
  | named(player_id: Text)
  | joined
  | removed(player_id: Text)
  | reported
  | withdrew
  | disputed
  | threw_out
  | settled(champion_id: Text, challenger_id: Text, outcome: Outcome)
  | excused(player_id: Text, days: Span)
  | ended_holiday(player_id: Text)
  | changed_rules(HouseRules)
  | gave_role(player_id: Text, role: Role)
  | invited(player_id: Text, name: Text, role: Role)  // The name outlasts a withdrawn invitation.
  | changed_weekdays(Weekdays)
  | closed(Closure)
  | ended_closure(name: Text)
  | let_ahead(player_id: Text)
  | disabled(player_id: Text)
  | enabled(player_id: Text)

pub data NewsItem { at: Moment, actor_id: Text, event: Event }

// A time at which the day's reminders were worked out, and the office's date then.
pub data Round { at: Moment, day: Date }

pub type State {
  // By user id. Show these to others, and not email addresses.
  pub names: store.Table<Text, UserName> = store.Table(),
  pub reigns: store.Table<Int, Reign> = store.Table(),           // numbered from 1
  pub results: store.Table<(Int, Int), Result> = store.Table(),  // by reign, and then by bout

  // The challengers' ids, from the front. It's no longer than the office is large.
  pub line: List<Text> = [],
  pub bout: Bout? = none,
  bouts_set: Int = 0,
  pub house_rules: HouseRules = HouseRules {},
  pub holidays: store.Table<(Text, Date), Holiday> = store.Table(),  // by player and first day
  pub closures: store.Table<Date, Closure> = store.Table(),  // by first day
  pub requests: store.Table<Text, Private<HolidayRequest>> = store.Table(),  // by player
  pub news: store.Table<Int, NewsItem> = store.Table(),  // numbered from 1

  pub unreminded: store.Table<Text, ()> = store.Table(),  // who has switched reminders off
  pub last_round: Round? = none,
  // The due date that each reminder gave, by its match, its day and its reader.
  pub reminded: store.Table<(Int, Date, Text), Date> = store.Table(),
}

pub State is store.Tables

pub const database = saved_state.Database<State>.new()

// Users sign in with an email address that they've shown is theirs. Their session is in a cookie.
pub const store_options: saved_state.Options = saved_state.Options {
  members: members.Options {
    token_transport: :cookie,
    names: :confirmed_emails,
    top_role: Role.admin.rank(),  // so that an admin who leaves can be removed by another
  },
}

pub fn State.name_of(self, user_id: Str) -> Name { Name(@names.get(user_id) else "") }

pub fn State.current_reign(self) -> Reign? { @reigns.get(@reigns.size()) }

pub fn State.champion_id(self) -> Text? { @current_reign()?.champion_id }

// The date in the office, which is the same for everyone wherever they are.
pub fn State.today(self, now: Moment) -> Date { calendar.date_in(@house_rules.time_zone, now) }

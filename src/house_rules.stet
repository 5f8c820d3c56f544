// The settings that a referee chooses for the office.
import calls { Edit }
import text_search
import tzdata
import server/backend { Tx, User }
import ./access
import ./calendar { DaysToDefend, Weekday, Weekdays }
import ./news
import ./state { HouseRules, State }

// The time zone is none while its field is empty.
pub data Choices { days_to_defend: DaysToDefend, time_zone: Text?, weekdays: Weekdays }
pub data RuleBook { choices: Choices, may_change: Bool }

fn Choices.new(saved: HouseRules) -> Choices {
  Choices {
    days_to_defend: saved.days_to_defend,
    time_zone: saved.time_zone,
    weekdays: saved.weekdays,
  }
}

export query show(user: User, db: State) -> RuleBook {
  RuleBook {
    choices: Choices(db.house_rules),
    may_change: access.refereeing_refusal(db, user) is none,
  }
}

export query find_time_zones(_user: User, words: Text) -> List<Text> {
  // The words may be long, so they're folded once, and not for each zone.
  wanted = text_search.fold(words.replace(" ", "_"))
  tzdata.names().filter(name => text_search.fold(name).contains(wanted))
}

export mutation change(user: User, edit db: State, edit tx: Tx, choices: Edit<Choices>) -> Choices {
  access.check(access.refereeing_refusal(db, user))
  chosen = choices.over(Choices(db.house_rules))
  rules = HouseRules {
    days_to_defend: chosen.days_to_defend,
    time_zone: chosen.time_zone else "",
    weekdays: Weekday.all.filter(it => chosen.weekdays.has(it)),  // in order, and each just once
  }

  check_time_zone(db, rules.time_zone, tx.now)
  earlier = replace(edit db.house_rules, rules)
  if rules.days_to_defend != earlier.days_to_defend or rules.time_zone != earlier.time_zone {
    news.announce(edit db, tx, :changed_rules(rules))
  }

  if rules.weekdays != earlier.weekdays {
    news.announce(edit db, tx, :changed_weekdays(rules.weekdays))
  }

  Choices(rules)
}

// A new zone can change today's date, which mustn't hand anyone a forfeit or take one away.
fn check_time_zone(db: State, name: Str, now: Moment) {
  if tzdata.load(name) is none { fail calls.invalid("Choose a time zone from the list.") }
  bout = db.bout else return
  if (db.today(now) > bout.due) != (calendar.date_in(name, now) > bout.due) {
    fail calls.invalid("That time zone would change whether the match is overdue. Try tomorrow.")
  }
}

// The chain of reigns, and the records that they've set.
import time { Date }
import server/backend { Now, User }
import ../share/names { Name }
import ./outcomes { Outcome }
import ./players { Player }
import ./state { State }

pub data PastMatch { key number: Int, challenger: Player, decided_on: Date, outcome: Outcome }

pub data ReignStory {
  key number: Int,
  champion: Player,
  began: Date,
  days_held: Int,
  defenses: List<PastMatch>,
  defeat: PastMatch?,  // This is none while the reign lasts.
}

// A reign's days run to the start of the next one, or else to today.
spec fn days_of(db: State, number: Int, today: Date) -> Int {
  start = db.reigns.row(number)?.began else return 0
  next = if number < Int.max_value() { db.reigns.row(number + 1) } else { none }
  max(0, (next?.began else today).day_number() - start.day_number())
}

// A successful defense is a match of that reign in which the champion scored more.
spec fn was_defense(db: State, reign: Int, number: Int) -> Bool {
  db.results.row((reign, number))?.outcome is some(:played(goals))
    and goals.champion > goals.challenger
}

// Each of the reign's defenses is listed once, and nothing else is, so the list's size counts them.
spec fn lists_defenses(db: State, reign: Int, listed: [PastMatch]) -> Bool {
  listed.all_distinct(it => it.number)
    and (every past in listed { was_defense(db, reign, past.number) })
    and every key: (Int, Int) {
      if key.0 == reign and was_defense(db, key.0, key.1) {
        any past in listed { past.number == key.1 }
      }
    }
}

pub spec fn is_true_story(db: State, today: Date, told: ReignStory) -> Bool {
  db.reigns.row(told.number) is some(reign)
    and told.champion.id == reign.champion_id
    and told.began == reign.began
    and told.days_held == days_of(db, told.number, today)
    and lists_defenses(db, told.number, told.defenses)
}

pub fn story(db: State, user: User, number: Int, today: Date) -> ReignStory? {
  claim (result is none) == (db.reigns.row(number) is none)
  claim if result is some(told) { told.number == number and is_true_story(db, today, told) }

  reign = try db.reigns.get(number)
  rows = db.results.all().under(number).to_list()
  matches = rows.map(((key, saved)) => {
    PastMatch {
      number: key.1,
      challenger: Player(db, user, saved.challenger_id),
      decided_on: saved.decided_on,
      outcome: saved.outcome,
    }
  })

  prove every row in rows { row.0.0 == number and db.results.row(row.0) == row.1 }
  prove rows.all_distinct(row => row.0)
  prove matches.all_distinct(it => it.number)
  prove every past in matches {
    db.results.row((number, past.number))?.outcome == past.outcome
  }

  prove every key: (Int, Int) {
    if key.0 == number and db.results.row(key) is not none {
      any past in matches { past.number == key.1 }
    }
  }

  // Today can be before a reign began, if the clock or the time zone has been put back since.
  end = db.reigns.get(number + 1)?.began else today
  ReignStory {
    number,
    champion: Player(db, user, reign.champion_id),
    began: reign.began,
    days_held: max(0, time.days_between(reign.began, end)),
    defenses: matches.filter(it => it.outcome.is_defense()),
    defeat: copy matches.first_where(it => not it.outcome.is_defense()),
  }
}

pub fn all_stories(db: State, user: User, today: Date) -> List<ReignStory> {
  claim result.map(told => told.number) == db.reigns.entries().map(row => row.0)
  claim every told in result { is_true_story(db, today, told) }

  db.reigns.all().keys().filter_map(number => story(db, user, number, today))
}

pub data Record { holder: Name, amount: Int }

// `older` is what to pass as `before` for the next page, if there is one.
pub data Lineage {
  reigns: List<ReignStory>,
  older: Int?,
  reign_count: Int,
  match_count: Int,
  longest_reign: Record?,
  most_defenses: Record?,
}

const page_size = 20

// Gives the newest reigns first.
export query lineage(user: User, db: State, now: Now, before: Int?) -> Lineage {
  claim succeeds and every told in result.reigns { is_true_story(db, db.today(now), told) }
  spec whole = all_stories(db, user, db.today(now))
  claim succeeds and is_record(whole, it => it.days_held, result.longest_reign)
  claim succeeds and is_record(whole, it => it.defenses.size, result.most_defenses)

  stories = all_stories(db, user, db.today(now))
  var reigns = stories.filter(it => it.number < (before else Int.max_value())).reversed()
  reigns.truncate(page_size)
  oldest_shown = reigns.last()?.number else 1
  Lineage {
    reigns,
    older: if oldest_shown > 1 { oldest_shown } else { none },
    reign_count: stories.size,
    match_count: db.results.size(),
    longest_reign: record(stories, it => it.days_held),
    most_defenses: record(stories, it => it.defenses.size),
  }
}

// A record stays with whoever set it until it's beaten, and not just equaled.
fn record(stories: [ReignStory], measure: pure fn(ReignStory) -> Int) -> Record? {
  claim is_record(stories, measure, result)

  var best: Record? = none
  for at, reign in stories {
    invariant is_record(stories[..at], measure, best)

    amount = measure(reign)
    if amount > (best?.amount else 0) { best = Record { holder: reign.champion.name, amount } }
  }

  best
}

spec fn is_record(stories: [ReignStory], measure: fn(ReignStory) -> Int, shown: Record?) -> Bool {
  best = shown else return every told in stories { measure(told) <= 0 }
  best.amount > 0
    and (every told in stories { measure(told) <= best.amount })
    and any i, setter in stories {
      measure(setter) == best.amount
        and setter.champion.name == best.holder
        and every j in 0..i { measure(stories[j]) < best.amount }
    }
}

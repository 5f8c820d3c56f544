// The chain of reigns, and the records that they've set.
import time { Date }
import server/backend { Now, User }
import ./outcomes { Outcome }
import ./players { Player }
import ./state { State }

pub data PastMatch { key number: Int, challenger: Player, decided_on: Date, outcome: Outcome }

pub data ReignStory {
  key number: Int,
  champion: Player,
  began: Date,
  days_held: Int,
  defenses: List<PastMatch>,
  defeat: PastMatch?,  // This is none while the reign lasts.
}

pub fn story(db: State, user: User, number: Int, today: Date) -> ReignStory? {
  reign = try db.reigns.get(number)
  matches = db.results.all().under(number).map(row => {
    saved = row.value()
    PastMatch {
      number: row.key().1,
      challenger: Player(db, user, saved.challenger_id),
      decided_on: saved.decided_on,
      outcome: saved.outcome,
    }
  })

  // Today can be before a reign began, if the clock or the time zone has been put back since.
  end = db.reigns.get(number + 1)?.began else today
  ReignStory {
    number,
    champion: Player(db, user, reign.champion_id),
    began: reign.began,
    days_held: max(0, time.days_between(reign.began, end)),
    defenses: matches.filter(it => it.outcome.is_defense()),
    defeat: copy matches.first_where(it => not it.outcome.is_defense()),
  }
}

pub fn all_stories(db: State, user: User, today: Date) -> List<ReignStory> {
  db.reigns.all().keys().filter_map(number => story(db, user, number, today))
}

pub data Record { holder: Text, amount: Int }

// `older` is what to pass as `before` for the next page, if there is one.
pub data Lineage {
  reigns: List<ReignStory>,
  older: Int?,
  reign_count: Int,
  match_count: Int,
  longest_reign: Record?,
  most_defenses: Record?,
}

const page_size = 20

// Gives the newest reigns first.
export query lineage(user: User, db: State, now: Now, before: Int?) -> Lineage {
  stories = all_stories(db, user, db.today(now))
  var reigns = stories.filter(it => it.number < (before else Int.max_value())).reversed()
  reigns.truncate(page_size)
  oldest_shown = reigns.last()?.number else 1
  Lineage {
    reigns,
    older: if oldest_shown > 1 { oldest_shown } else { none },
    reign_count: stories.size,
    match_count: db.results.size(),
    longest_reign: record(stories, it => it.days_held),
    most_defenses: record(stories, it => it.defenses.size),
  }
}

// A record stays with whoever set it until it's beaten, and not just equaled.
fn record(stories: [ReignStory], measure: fn(ReignStory) -> Int) -> Record? {
  var best: Record? = none
  for reign in stories {
    amount = measure(reign)
    if amount > (best?.amount else 0) { best = Record { holder: reign.champion.name, amount } }
  }

  best
}

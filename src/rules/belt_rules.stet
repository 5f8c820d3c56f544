// How the belt may change hands.
part of state

fn history_is_fixed(before: State, after: State) -> Bool {
  after.reigns.all_old_rows(before.reigns, _ => false)
    and after.results.all_old_rows(before.results, _ => false)
    and after.news.all_old_rows(before.news, _ => false)
}

fn reigns_follow_on(before: State, after: State) -> Bool {
  follows_the_last = after.reigns.all_changes(before.reigns, (number, _, new_reign) => {
    reign = new_reign else return false
    if before.current_reign() is some(last) and reign.began < last.began { return false }
    number == before.reigns.size() + 1
  })

  follows_the_last and (before.champion_id() is none or after.champion_id() is not none)
}

// A result is dated, and a reign begins, on the day that it's saved.
fn history_is_dated_today(before: State, after: State, tx: Tx) -> Bool {
  reigns_begin_today = after.reigns.all_changes(before.reigns, (_, _, new_reign) => {
    new_reign is some(reign) and is_day_of_change(before, tx, reign.began)
  })

  reigns_begin_today and after.results.all_changes(before.results, (_, _, new_row) => {
    new_row is some(decided) and is_day_of_change(before, tx, decided.decided_on)
  })
}

// If the date has been put back to before the current reign began, that day stands in for today.
fn is_day_of_change(before: State, tx: Tx, day: Date) -> Bool {
  today = before.today(tx.now)
  if before.current_reign() is some(reign) and today < reign.began { return day == reign.began }
  day == today
}

// The news is what keeps referees honest, so nobody writes it under another name or time.
fn news_is_signed(before: State, after: State, tx: Tx) -> Bool {
  after.news.all_changes(before.news, (_, _, new_item) => {
    new_item is some(item) and item.actor_id == tx.user_id and item.at == tx.now
  })
}

fn is_fairly_named(before: State, after: State, tx: Tx) -> Bool {
  before.reigns.size() > 0 or after.reigns.size() == 0 or tx.role >= Role.referee.rank()
}

// The result that this change has given to the match that was on.
fn new_result(before: State, after: State) -> Result? {
  key: (Int, Int) = (before.reigns.size(), (try before.bout).number)
  if before.results.has(key) { none } else { after.results.get(key) }
}

// With no result, the reign goes on. With one, the winner has the belt, and the challenger is out
// of the line.
fn belt_follows_results(before: State, after: State) -> Bool {
  if before.champion_id() is none { return true }
  reign_goes_on = after.reigns.size() == before.reigns.size()
  decided = new_result(before, after) else return reign_goes_on
  if after.line.has(decided.challenger_id) { return false }
  if decided.outcome.is_defense() {
    reign_goes_on
  } else {
    after.champion_id() == decided.challenger_id
  }
}

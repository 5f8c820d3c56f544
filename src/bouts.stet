// The title match between the champion and whoever is first in line.
import time { Date }
import server/backend { Now, User }
import ./players { Player }
import ./state { State }

pub data TitleMatch {
  number: Int,
  champion: Player,
  challenger: Player,
  due: Date,
  days_left: Int,  // This is 0 on the due date, and negative after it.
}

export query current(user: User, db: State, now: Now) -> TitleMatch? {
  bout = try db.bout
  TitleMatch {
    number: bout.number,
    champion: Player(db, user, try db.champion_id()),
    challenger: Player(db, user, try db.challenger_id()),
    due: bout.due,
    days_left: time.days_between(db.today(now), bout.due),
  }
}

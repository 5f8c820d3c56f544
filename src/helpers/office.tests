// The offices that scenes begin in.
import server/scenarios { TestClient }
import ../belt
import ../calendar { DaysToDefend }
import ../house_rules { Choices }
import ../line
import ./accounts { id_of, joined, signed_in }
import ./dates { monday_to_friday, pass_days }
import ./steps { changing_rules, claiming, play_match }

// The admin is the referee, and doesn't play.
pub data Office { referee: TestClient, ann: TestClient, bo: TestClient, cy: TestClient }

pub fn new_office() -> Office {
  Office { referee: signed_in("admin"), ann: joined("Ann"), bo: joined("Bo"), cy: joined("Cy") }
}

// Ann holds the belt from Monday, March 1, 2027. Bo is first in line, and Cy is second.
pub fn started_office() -> Office { with_first_match(new_office()) }

// The same, but it's open from Monday to Friday. With five days to defend, Bo's match is due on
// March 8.
pub fn weekday_office(days_to_defend: DaysToDefend = 5, time_zone: Text = "UTC") -> Office {
  office = new_office()
  choices = Choices { days_to_defend, time_zone, weekdays: monday_to_friday }
  _ = office.referee.send(changing_rules(office.referee, it => it = choices))
  with_first_match(office)
}

fn with_first_match(take office: Office) -> Office {
  office.referee.send(Server.belt.name_first_champion(id_of(office.ann)))
  office.bo.send(Server.line.join())
  office.cy.send(Server.line.join())
  office
}

// Three weeks later, on March 22, the belt has been through everyone's hands and back to Ann's.
pub fn office_with_history() -> Office {
  office = started_office()
  Office { ann, bo, cy, .. } = office
  pass_days(2)
  play_match(ann, bo, 10, 4)
  bo.send(Server.line.join())

  pass_days(3)
  play_match(ann, cy, 10, 8)
  cy.send(Server.line.join())

  pass_days(4)
  play_match(ann, bo, 6, 10)
  ann.send(Server.line.join())
  play_match(bo, cy, 9, 10)
  bo.send(Server.line.join())

  pass_days(9)
  ann.send(claiming(ann))
  pass_days(2)
  play_match(ann, bo, 10, 2)
  pass_days(1)
  office
}

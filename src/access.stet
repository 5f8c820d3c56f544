// Who may see and do what. Each `refusal` is the reason why the user may not do something, or none
// if they may. Queries ask these too, so the page offers only what the server would allow.
import calls
import time { Date }
import server/backend { Staff, User }
import server/members { Member }
import server/private_rows
import ./roles { Role }
import ./state { Bout, HolidayRequest, Report, State }

pub fn check(refusal: Text?) {
  if refusal is some(reason) { fail calls.forbidden(reason) }
}

pub fn naming_refusal(db: State, user: User) -> Text? {
  if user.role < Role.referee.rank() { return "Only a referee can name the first champion." }
  if db.reigns.size() > 0 {
    return "The first champion has been named. Now the belt has to be won."
  }

  none
}

const not_neutral = "You're in the title match, so another referee has to do that."

fn is_in_title_match(db: State, user_id: Str) -> Bool {
  champion_id = db.champion_id() else return false
  champion_id == user_id or db.challenger_id() == user_id
}

pub fn refereeing_refusal(db: State, user: User) -> Text? {
  if user.role < Role.referee.rank() { return "Only a referee can do that." }
  if is_in_title_match(db, user.id) { not_neutral } else { none }
}

pub fn is_referee(member: Member) -> Bool { member.role >= Role.referee.rank() }

pub fn may_referee(db: State, member: Member) -> Bool {
  is_referee(member) and not is_in_title_match(db, member.id)
}

// ## The line

pub fn joining_refusal(db: State, user: User) -> Text? {
  if db.champion_id() == user.id { return "You hold the belt, so the line comes to you." }
  if db.line.has(user.id) { return "You're already in the line." }
  none
}

pub fn removal_refusal(db: State, user: User, player_id: Str) -> Text? {
  if not db.line.has(player_id) { return "That player is no longer in the line." }
  if has_report_waiting(db, player_id) {
    if player_id != user.id { return settle_first }
    return "Your match's result has to be settled before you leave."
  }

  if player_id == user.id { none } else { refereeing_refusal(db, user) }
}

pub fn swap_refusal(db: State, user: User, player_id: Str) -> Text? {
  if not db.line.has(user.id) { return "You aren't in the line." }
  if db.id_behind(user.id) != player_id { return "That player is no longer directly behind you." }
  if has_report_waiting(db, user.id) {
    return "Your match's result has to be settled before you let anyone go first."
  }

  none
}

const settle_first = "A report of their match is waiting. Settle the result first."

// The report would go with the player's place in the line.
fn has_report_waiting(db: State, player_id: Str) -> Bool {
  db.challenger_id() == player_id and db.bout?.report is not none
}

// ## Accounts

// Referees and admins manage those of a lower rank, and admins each other too, but nobody their own
// account. server/members refuses the rest by itself, so this only decides what the page offers.
pub fn may_manage(staff: Staff, member: Member) -> Bool {
  member.role < staff.role
    or (member.role == staff.role and is_admin(staff) and member.id != staff.id)
}

pub fn role_giving_refusal(staff: Staff) -> Text? {
  if is_admin(staff) { none } else { "You aren't allowed to do that." }
}

fn is_admin(staff: Staff) -> Bool { staff.role >= Role.admin.rank() }

// Otherwise a beaten admin could dispute the result, and leave nobody to rule on it.
pub fn role_refusal(db: State, staff_id: Str, member: Member, role: Role) -> Text? {
  if role.rank() < member.role and is_in_title_match(db, staff_id) {
    return "You're in the title match, so another admin has to do that."
  }

  none
}

// Someone whose invitation is withdrawn gets none of their role's powers.
pub fn uninviting_refusal(db: State, staff_id: Str, member: Member) -> Text? {
  role_refusal(db, staff_id, member, :player)
}

pub fn disabling_refusal(db: State, staff_id: Str, member: Member) -> Text? {
  if has_report_waiting(db, member.id) { return settle_first }
  if role_refusal(db, staff_id, member, :player) is some(reason) { return reason }

  // Anyone could be the next challenger, so locking them out would be a way to dodge them.
  if is_in_title_match(db, staff_id) { not_neutral } else { none }
}

// ## The title match

pub type BoutAction = report | confirm | withdraw | dispute | claim_forfeit | referee

const report_is_gone = "That report no longer stands."

pub fn bout_refusal(db: State, user: User, today: Date, bout: Bout, action: BoutAction) -> Text? {
  // The rules would all hold if everything were refused, so these say what's always allowed.
  spec is_challenger = db.champion_id() is not none and db.line.first() == user.id
  spec is_playing = is_challenger or db.champion_id() == user.id
  claim if action is :report and is_playing and bout.report is none { result is none }
  claim if action is :confirm and is_playing and bout.report is some(waiting) {
    (result is none) == (waiting.reporter_id != user.id and not waiting.is_disputed)
  }

  claim if action is :claim_forfeit and is_challenger and bout.report is none {
    (result is none) == (today > bout.due)
  }

  if action is :referee { return ruling_refusal(db, user, today, bout) }
  if not is_in_title_match(db, user.id) {
    return "Only the champion and whoever is first in line can do that."
  }

  match (action, bout.report) {
    (:claim_forfeit, _) => forfeit_refusal(db, user.id, today, bout)
    (:report, none) => none
    (:report, some(_)) => "A result has already been reported. Answer that one first."
    (_, none) => report_is_gone
    (_, some(report)) => answer_refusal(db, user, report, action)
  }
}

fn answer_refusal(db: State, user: User, report: Report, action: BoutAction) -> Text? {
  if report.is_disputed {
    return "That report is disputed, so a referee has to decide it."
  }

  is_winner = report.score.is_defense() == (db.champion_id() == user.id)
  match action {
    :confirm if report.reporter_id == user.id => "The other player has to confirm your report."
    :withdraw if not is_winner => "Only its winner can withdraw a report."
    :dispute if is_winner => "That report says that you won. If it's wrong, withdraw it."
    else => none
  }
}

pub fn forfeit_refusal(db: State, user_id: Str, today: Date, bout: Bout) -> Text? {
  if db.challenger_id() != user_id { return "Only the challenger can claim a forfeit." }
  if today <= bout.due { return "The champion still has time to play you." }

  // The champion's word only counts for something if it came in time.
  report = bout.report else return none
  is_credible = report.made_on <= bout.due or report.reporter_id == user_id
  if is_credible and (report.score.is_defense() or report.is_disputed) {
    return "The reported result has to be settled first."
  }

  none
}

// Whether the challenger could take the belt by forfeit now. Every warning of a forfeit asks this.
pub fn is_forfeit_open(db: State, today: Date, bout: Bout) -> Bool {
  db.challenger_id() is some(id) and forfeit_refusal(db, id, today, bout) is none
}

pub fn may_claim_forfeit(db: State, user: User, today: Date) -> Bool {
  db.challenger_id() == user.id and db.bout is some(bout) and is_forfeit_open(db, today, bout)
}

// Whether the waiting report is all that keeps the challenger from claiming the belt.
pub fn report_holds_off_forfeit(db: State, today: Date, bout: Bout) -> Bool {
  not is_forfeit_open(db, today, bout) and is_forfeit_open(db, today, Bout { ..bout, report: none })
}

fn ruling_refusal(db: State, user: User, today: Date, bout: Bout) -> Text? {
  if refereeing_refusal(db, user) is some(reason) { return reason }
  report = bout.report else return report_is_gone
  if report.is_disputed or today > bout.due { return none }
  "The players still have time to settle this themselves."
}

// ## Holidays

pub fn excusing_refusal(db: State, user: User, player_id: Str) -> Text? {
  if refereeing_refusal(db, user) is some(reason) { return reason }
  if player_id == user.id { "Another referee has to decide on your own holiday." } else { none }
}

// The mail about a request says who asked, and for when.
pub fn may_hear_of_requests(member: Member) -> Bool { is_referee(member) }

// A reason may be personal, so this is the only function that can look inside a request.
pub fn request(db: State, user: User, player_id: Str) -> HolidayRequest? {
  claim if result is not none { player_id == user.id or user.role >= Role.referee.rank() }

  if player_id != user.id and user.role < Role.referee.rank() { return none }
  stored = try db.requests.get(player_id)
  copy stored.read(private_rows.read_as(player_id))
}

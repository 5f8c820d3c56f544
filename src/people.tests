import test_tabs { css }
import server/scenarios { TestClient, anonymous, checkpoint, kill, start }
import ./belt
import ./helpers/accounts { id_of, invited, listed_account, mailed_code, signed_in }
import ./helpers/office { Office, new_office, weekday_office }
import ./helpers/refusals { for_another_admin, for_another_referee, refusal }
import ./helpers/steps { all_news, champion_name, latest_news, reporting, seen_report }
import ./line
import ./main { play }
import ./outcomes { Score }
import ./people
import ./reset
import ./results
import ./roles { Role }

test "an admin invites someone as a referee, demotes them, and disables them"
    with scenarios, test_tabs {
  play(() => {
    (office, since) = (signed_in("admin").open_tab("/"), checkpoint())
    office.click("Your menu")
    office.click("People")
    office.type("Their name", "ann")
    office.type("Their email", "ann@example.com")
    office.type("Their role", "referee")
    office.click("Invite")
    anonymous().send(Server.reset.set_password(mailed_code("ann", since), "a-password"))

    ann = signed_in("ann")
    expect ann.send(Server.people.list()).size == 2
    office.click("Change ann@example.com")
    office.click("Make player")
    expect ann.send(Server.people.list()) fails e and e.kind is :forbidden
    office.click("Change ann@example.com")
    office.click("Disable")
    office.click("Disable them")
    expect ann.send(Server.people.list()) fails e and e.kind is :signed_out
  })
}

test "a referee can't give a role, or change their equals or an admin" with scenarios {
  play(() => {
    ((ann, _), _) = (invited("ann", :referee), invited("bo", :referee))
    inviting = Server.people.invite("cy", "cy@example.com", :referee)
    expect ann.send(inviting) fails e and e.kind is :forbidden
    for person in ann.send(Server.people.list()) {
      expect ann.send(Server.people.set_disabled(person.id, true)) fails e and e.kind is :forbidden
    }
  })
}

test "an admin who is added later gets a name of their own" with scenarios {
  play(() => {
    _ = invited("admin2")
    kill()
    start(["ADMIN_EMAIL=rescuer@example.com"])
    expect signed_in("rescuer").send(Server.people.list()).map(it => it.name).sorted()
      == ["Admin", "Admin 3", "admin2"]
  })
}

test "a beaten admin can't get rid of the referee, and everyone sees who is given a role"
    with scenarios {
  play(() => {
    (Office { referee: admin, bo, cy, .. }, (ref, ref_id)) =
      (new_office(), invited("Ref", :referee))
    admin.send(Server.belt.name_first_champion(listed_account(admin, "admin").id))
    for player in [bo, cy] { player.send(Server.line.join()) }
    bo.send(reporting(bo, 3, 10))
    admin.send(Server.results.dispute(seen_report(admin)))

    demoting = Server.people.set_role(ref_id, :player)
    expect refusal(admin, demoting) == for_another_admin
    expect refusal(admin, Server.people.set_disabled(ref_id, true)) == for_another_admin
    admin.send(Server.people.set_role(listed_account(admin, "Cy").id, :referee))
    expect latest_news(bo) == "Admin made Cy a referee."

    ref.send(Server.results.decide(seen_report(ref), Score { champion: 3, challenger: 10 }))
    expect champion_name(bo) == "Bo"
    admin.send(demoting)
    expect latest_news(bo) == "Admin made Ref a player."
  })
}

test "the page offers an admin in the title match only what they may do" with scenarios, test_tabs {
  play(() => {
    (admin, _) = (new_office().referee, invited("Ref", :referee))
    admin.send(Server.people.invite("Di", "di@example.com", :referee))
    admin.send(Server.people.invite("Ed", "ed@example.com", :player))
    _ = invited("Flo", :admin)
    admin.send(Server.belt.name_first_champion(listed_account(admin, "admin").id))

    tab = admin.open_tab("/people")
    expect not tab.is_visible("Change flo@example.com")
    for (name, offered) in [
      ("ref", "Make admin"),
      ("di", "Make admin"),
      ("cy", "Make referee, Make admin"),
      ("ed", "Make referee, Make admin, Withdraw the invitation"),
    ] {
      tab.click("Change {name}@example.com")
      expect tab.texts(css("[role=menuitem]")).join(", ") == offered
      tab.press("escape")
    }
  })
}

test "an invitation's news follows a new name, and keeps one after it's withdrawn" with scenarios {
  play(() => {
    Office { referee: admin, bo, .. } = new_office()
    admin.send(Server.people.invite("Ed", "ed@example.com", :player))
    expect all_news(bo) == []
    admin.send(Server.people.invite("Di", "di@example.com", :admin))
    admin.send(Server.people.invite("Diana", "di@example.com", :admin))
    expect latest_news(bo) == "Admin invited Diana as an admin."
    admin.send(Server.people.withdraw(listed_account(admin, "Di").id))
    expect latest_news(bo) == "Admin invited Di as an admin."
  })
}

test "a new ADMIN_EMAIL settles a dispute that no referee is left to rule on" with scenarios {
  play(() => {
    office = new_office()
    Office { referee: admin, bo, .. } = office
    seat_the_admin(office, :champion)
    bo.send(reporting(bo, 3, 10))
    admin.send(Server.results.dispute(seen_report(admin)))
    start(["ADMIN_EMAIL=rescuer@example.com"])
    expect refusal(admin, Server.people.set_disabled(listed_account(admin, "rescuer").id, true))
      == for_another_admin
    ruling = Server.results.decide(seen_report(bo), Score { champion: 3, challenger: 10 })
    signed_in("rescuer").send(ruling)
    expect champion_name(bo) == "Bo"
  })
}

type Seat = champion | unchallenged_champion | challenger | second_in_line | first_with_no_champion
type Deed = set_role(Role) | invite_again(Role) | disable | withdraw

fn seat_the_admin(office: Office, seat: Seat) {
  Office { referee: admin, bo, .. } = office
  holder = if seat is :champion | :unchallenged_champion { "admin" } else { "Ann" }
  if seat is not :first_with_no_champion {
    admin.send(Server.belt.name_first_champion(listed_account(admin, holder).id))
  }

  if seat is :champion | :second_in_line { bo.send(Server.line.join()) }
  if holder != "admin" { admin.send(Server.line.join()) }
}

// The role that someone has, or will have once they accept. It's a player's if they're shut out.
fn powers_of(staff: TestClient, id: Str) -> Role {
  person = staff.send(Server.people.list()).first_where(it => it.id == id) else return :player
  if person.is_disabled { :player } else { person.role }
}

// The admin invites someone new with the role `had`, and then tries the deed on them.
fn try_deed(
  office: Office,
  is_playing: Bool,
  name: Str,
  had: Role,
  has_accepted: Bool,
  deed: Deed,
) {
  Office { referee: admin, cy, .. } = office
  email: Text = "{name.lower_ascii()}@example.com"
  if has_accepted {
    _ = invited(name, had)
  } else {
    admin.send(Server.people.invite(name, email, had))
  }

  (id, earlier) = (listed_account(admin, name).id, latest_news(cy))
  (call, left) = match deed {
    :set_role(role) => (Server.people.set_role(id, role), role)
    :invite_again(role) => (Server.people.invite(name, email, role), role)
    :disable => (Server.people.set_disabled(id, true), Role.player)
    :withdraw => (Server.people.withdraw(id), Role.player)
  }

  takes_powers = left.rank() < had.rank()
  is_refused = is_playing and (takes_powers or deed is :disable)
  reason = if takes_powers { for_another_admin } else { for_another_referee }
  expect refusal(admin, call) == if is_refused { reason } else { "" }
  expect powers_of(admin, id) == if is_refused { had } else { left }
  if deed is :set_role(_) | :invite_again(_) and not is_refused and left != had {
    expect ["Admin", name, left.name].all(word => latest_news(cy).contains(word))
  } else if deed is :disable and not is_refused and has_accepted {
    expect latest_news(cy) == "Admin disabled {name}'s account."
  } else {
    expect latest_news(cy) == earlier
  }
}

test "an admin can take powers away or disable just when they aren't in the title match"
    with scenarios {
  set_time_limit(5m)
  (seat, had) = (each(Seat.all), each(Role.all))
  play(() => {
    office = new_office()
    seat_the_admin(office, seat)
    is_playing = seat is :champion | :unchallenged_champion | :challenger
    on_anyone = Role.all.map(role => Deed.set_role(role)) + [Deed.disable]
    for i, deed in on_anyone { try_deed(office, is_playing, "Di{i}", had, true, deed) }
    on_invitees = on_anyone + Role.all.map(role => Deed.invite_again(role)) + [Deed.withdraw]
    for i, deed in on_invitees { try_deed(office, is_playing, "Ed{i}", had, false, deed) }
  })
}

test "a champion who is a referee can still invite a player, and withdraw that"
    with scenarios, test_tabs {
  play(() => {
    Office { referee: admin, ann, .. } = weekday_office()
    admin.send(Server.people.set_role(id_of(ann), :referee))
    ann.send(Server.people.invite("Ed", "ed@example.com", :player))
    tab = ann.open_tab("/people")
    tab.click("Change ed@example.com")
    expect tab.texts(css("[role=menuitem]")) == ["Withdraw the invitation"]
    tab.click("Withdraw the invitation")
    expect tab.count(css(".list li")) == 4
  })
}

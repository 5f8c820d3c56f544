import calls
import test_tabs { css }
import server/scenarios { wait }
import ./account
import ./helpers/accounts { id_of }
import ./helpers/dates { pass_days }
import ./helpers/office { Office, new_office, started_office }
import ./helpers/refusals { refusal }
import ./main { play }
import ./people

test "a referee names the first champion, whose days are then counted" with scenarios, test_tabs {
  play(() => {
    Office { referee, bo, .. } = new_office()
    (desk, wall) = (referee.open_tab("/"), bo.open_tab("/"))
    expect wall.is_visible("No champion yet") and not wall.is_visible("Hand over the belt")

    desk.type("First champion", "Ann")
    desk.click("Hand over the belt")
    desk.click("Name them")
    expect not desk.is_visible("Hand over the belt")

    pass_days(3)
    wait(5m)
    expect wall.texts(css(".arena hgroup > *")) == ["Ann", "Champion since Mar 1, 2027 · Reign 1"]
    expect wall.texts(css(".figures dd")) == ["3", "0", "None due"]
  })
}

test "only a referee names the first champion, only once, and only someone who can play"
    with scenarios {
  play(() => {
    Office { referee, ann, bo, cy } = new_office()
    (ann_id, cy_id) = (id_of(ann), id_of(cy))
    expect refusal(ann, Server.belt.name_first_champion(ann_id))
      == "Only a referee can name the first champion."

    referee.send(Server.people.set_disabled(cy_id, true))
    for id in [cy_id, "nobody"] {
      expect refusal(referee, Server.belt.name_first_champion(id))
        == "Choose a player who can sign in."
    }

    referee.send(Server.belt.name_first_champion(ann_id))
    expect refusal(referee, Server.belt.name_first_champion(id_of(bo)))
      == "The first champion has been named. Now the belt has to be won."
  })
}

test "the belt has its holder's name on it, shortened if that doesn't fit"
    with scenarios, test_tabs {
  play(() => {
    ann = started_office().ann
    expect ann.open_tab("/").texts(css(".engraving")) == ["Ann"]
    _ = ann.send(Server.account.rename(calls.Edit.of("Ann", "Annelíse von Hohenberg-Lindqvist")))
    expect ann.open_tab("/").texts(css(".engraving")) == ["Annelíse von Hohenberg-…"]
  })
}

test "someone who hasn't accepted their invitation can't be the first champion" with scenarios {
  play(() => {
    referee = new_office().referee
    referee.send(Server.people.invite("Di", "di@example.com", :player))
    expect referee.send(Server.players.active()).map(it => it.name) == ["Admin", "Ann", "Bo", "Cy"]
    invitee = referee.send(Server.people.list()).filter(it => it.is_invited)[0]
    expect refusal(referee, Server.belt.name_first_champion(invitee.id))
      == "Choose a player who can sign in."
  })
}

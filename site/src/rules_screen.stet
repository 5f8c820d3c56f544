// How the championship works, and the referee's form for changing that.
import editing { Draft }
import icons { Icon }
import locale
import widgets/combobox { Option }
import widgets/toasts
import ../../src/calendar { Weekday }
import ../../src/house_rules { Choices }
import ./layout { Field, Shell }

view RulesScreen() at "/rules" in Shell {
  live book = await Server.house_rules.show()

  <title>"House rules"</title>
  <h1>"House rules"</h1>
  <div class="ringside">
    <RuleList
      days={@book.choices.days_to_defend}
      zone={@book.choices.time_zone else ""}
      weekdays={@book.choices.weekdays}
    />
    if @book.may_change { <RulesForm choices={@book.choices}/> }
  </div>
}

view RuleList(days: Int, zone: Str, weekdays: List<Weekday>) {
  <ul class="list">
    <Rule title="Beat the champion, and the belt is yours">
      view icon() { <Icon name={icons.crown}/> }
      "Join the line and wait your turn. The champion has to play whoever is first."
    </Rule>
    <Rule title="You can let the next player go first">
      view icon() { <Icon name={icons.arrow_down_up}/> }
      "Anyone in the line can swap places with whoever is directly behind them, as often as they like. A challenger who does so gives up their match and any forfeit, and can't while a report is waiting."
    </Rule>
    <Rule title="One reports, and the other confirms">
      view icon() { <Icon name={icons.handshake}/> }
      "If a report is wrong, its winner can withdraw it, and its loser can call the referee. A referee also settles one that's still unanswered after the due date."
    </Rule>
    <Rule title="The loser goes to the back">
      view icon() { <Icon name={icons.list_end}/> }
      "A beaten player is out of the line, and can join it again whenever they like."
    </Rule>
    <Rule title="Defend it within {days.with_noun("playing day", "playing days")}, or lose it">
      view icon() { <Icon name={icons.alarm_clock}/> }
      "The count starts the day after a challenger reaches the front. When the due date ends, at midnight {zone} time, they may claim the belt by forfeit, unless a report that was made in time stands in their way. If the challenger made it in time and a referee throws it out, the count starts again."
    </Rule>
    <Rule title="Only playing days count">
      view icon() { <Icon name={icons.calendar_days}/> }
      "A playing day is one on which the office is open and neither player is excused. The office is open {open_days(weekdays)}. A match keeps the weekdays that it was set with."
    </Rule>
    <Rule title="Holidays and closures stop the clock">
      view icon() { <Icon name={icons.tree_palm}/> }
      "The days that either player is away don't count, if a referee has excused them beforehand. Nor do the days of a closure, which a referee sets under Holidays. You can still report, confirm and claim while the clock is stopped."
    </Rule>
    <Rule title="Reminders go at 09:00">
      view icon() { <Icon name={icons.bell}/> }
      "Both players are mailed on a match's last two playing days. If a report is waiting, only whoever has to answer it is, and if it's disputed, neither is. On the day after the due date, both are told if the belt can be claimed, and the referees if a report is waiting. You can switch yours off in your account."
    </Rule>
    <Rule title="Nobody referees their own match">
      view icon() { <Icon name={icons.scale}/> }
      "A referee who holds the belt, or is first in line, leaves the decisions to another. Nor can they lower anyone's role, or disable anyone."
    </Rule>
  </ul>
}

fn open_days(weekdays: [Weekday]) -> Text {
  if weekdays.size == Weekday.all.size { return "every day of the week" }
  "on {locale.list(weekdays.map(it => "{it.title}s"))}"
}

view Rule(title: Str, icon: view(), children: view()) {
  <li class="rule">
    icon()
    <div><h2>{title}</h2><p class="muted">children()</p></div>
  </li>
}

view RulesForm(choices: Choices) {
  var draft = Draft.of(choices)
  var search = ""
  live zones = Server.house_rules.find_time_zones(@search)

  <form
    class="card"
    edits={edit @draft}
    key={1}
    on.submit={
      await Server.house_rules.change(form)
      toasts.show("The house rules are saved.", kind: :success)
    }
  >
    <h2>"Referee's settings"</h2>
    <Field label="Days to defend" inputmode="numeric" value={edit @draft.days_to_defend} required/>
    <fieldset class="weekdays">
      <legend>"The office is open on"</legend>
      for weekday in Weekday.all {
        <label>
          <input type="checkbox" value={weekday.name} checked={edit @draft.weekdays}/>
          {weekday.title}
        </label>
      }
    </fieldset>
    <label>
      "The office's time zone"
      <combobox.SelectField
        value={edit @draft.time_zone}
        options={@zones.map(names => names.map(zone_option))}
        saved={choices.time_zone.map(zone_option)}
        on.search={@search = value}
        required
      />
    </label>
    <p class="muted">"A match that's already set keeps its due date and its weekdays."</p>
    <button class="primary">"Save"</button>
  </form>
}

fn zone_option(name: Text) -> Option { Option { value: name, label: name } }

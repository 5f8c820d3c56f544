// Reporting a result, and answering a report.
import calls
import widgets/dialog
import ../../src/bouts { TitleMatch, WaitingReport }
import ../../src/outcomes { Score }
import ../../src/results
import ./layout { Field }

pub view ReportForm(bout: TitleMatch) {
  // allow(unchecked-edit): The fields start empty, and a report never replaces another.
  <form key={bout.id.number} on.submit={await Server.results.report(bout.id, form)}>
    <ScoreFields bout={bout}/>
    <button class="primary">"Report the result"</button>
  </form>
}

view ScoreFields(bout: TitleMatch) {
  <div class="pair">
    <Field label="{bout.champion.name}'s goals" name="champion" inputmode="numeric" required/>
    <Field label="{bout.challenger.name}'s goals" name="challenger" inputmode="numeric" required/>
  </div>
}

pub view ReportPanel(bout: TitleMatch, report: WaitingReport) {
  live decision = calls.deciding_on(report.reported)

  action withdraw(needs_warning: Bool) {
    skip if running

    if needs_warning {
      detail = "The due date has passed, so {bout.challenger.name} could then claim the belt by forfeit. You could lose it even if you report again. If the score is wrong, a referee can enter the true one instead."
      is_sure = await dialog.confirm(
        "Withdraw this report?",
        detail: detail,
        accept: "Withdraw it anyway",
        is_destructive: true,
      )

      if not is_sure { return }
    }

    await Server.results.withdraw(@decision.seen, needs_warning)
  }

  action dispute() {
    skip if running

    detail = "Only a referee can settle it then. If it's a slip, ask its winner to withdraw it."
    if await dialog.confirm("Dispute this report?", detail: detail, accept: "Dispute it") {
      await Server.results.dispute(@decision.seen)
    }
  }

  <div class="notice stack report">
    <p role="status"><strong>{summary(bout, report.reported.score)}</strong></p>
    <p class="muted">"Reported by {report.reporter.name}. {next_step(bout, report)}"</p>
    <div class="row">
      if bout.offered.has(:confirm) {
        <button class="primary" on.click={await Server.results.confirm(@decision.seen)}>
          "Confirm the result"
        </button>
      }
      if bout.offered.has(:withdraw) {
        <button on.click={withdraw(report.holds_off_forfeit)}>"Withdraw it"</button>
      }
      if bout.offered.has(:dispute) { <button on.click={dispute()}>"Call the referee"</button> }
    </div>
  </div>
  if bout.offered.has(:referee) { <RulingForm bout={bout} report={report}/> }
}

view RulingForm(bout: TitleMatch, report: WaitingReport) {
  live decision = calls.deciding_on(report.reported)

  <form key={bout.id.number} on.submit={await Server.results.decide(@decision.seen, form)}>
    <p>
      "It's your call, referee. Enter the true score, or throw the report out if they never played."
    </p>
    <ScoreFields bout={bout}/>
    <p class="muted">
      if report.throw_out_restarts_clock {
        "If you throw it out, the clock will restart from today."
      } else {
        "If you throw it out, the due date stays as it is."
      }
    </p>
    <footer>
      <button class="primary">"Make this the result"</button>
      <button type="button" on.click={await Server.results.throw_out(@decision.seen)}>
        "Throw the report out"
      </button>
    </footer>
  </form>
}

fn summary(bout: TitleMatch, score: Score) -> Text {
  if score.champion > score.challenger {
    "{bout.champion.name} keeps the belt, {score.champion}–{score.challenger}"
  } else {
    "{bout.challenger.name} takes the belt, {score.challenger}–{score.champion}"
  }
}

fn next_step(bout: TitleMatch, report: WaitingReport) -> Text {
  if report.is_disputed { return "It's disputed, so a referee will decide." }
  other = if report.reporter.id == bout.champion.id { bout.challenger } else { bout.champion }
  if other.is_me {
    "It counts once you confirm it."
  } else {
    "It counts once {other.name} confirms it."
  }
}

pub view ForfeitPanel(bout: TitleMatch) {
  action claim_belt() {
    skip if running

    detail = "The history will show that you took it without playing."
    if await dialog.confirm("Take the belt by forfeit?", detail: detail, accept: "Claim the belt") {
      await Server.results.claim_forfeit(bout.id)
    }
  }

  <div class="notice stack">
    <p><strong>"{bout.champion.name} is out of time"</strong></p>
    <p class="muted">"The belt is yours to claim, unless you'd still rather play for it."</p>
    <div class="row"><button on.click={claim_belt()}>"Claim the belt by forfeit"</button></div>
  </div>
}

pub view ForfeitWarning(bout: TitleMatch) {
  <p class="alert danger" role="status">
    "The due date has passed, so {bout.challenger.name} can claim the belt by forfeit. That holds even if you've played, until the result is settled."
  </p>
}

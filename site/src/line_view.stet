// The line of challengers.
import avatar { Avatar }
import icons { Icon }
import widgets/dialog
import ../../src/line { Line, Place, Swap }
import ./player_views { PlayerName }

pub view LineSection(shown: Line) {
  <section class="card stack">
    <h2>"The line"</h2>
    if shown.places.is_empty() {
      <p class="empty">"Nobody is waiting for a shot at the belt."</p>
    } else {
      <ol class="list line">
        for i, place in shown.places key place.player.id {
          <PlaceRow number={i + 1} place={place}/>
        }
      </ol>
    }
    if shown.may_join {
      <button class="primary" on.click={await Server.line.join()}>"Join the line"</button>
    }
  </section>
}

view PlaceRow(number: Int, place: Place) {
  live player = place.player

  action remove(question: Text, answer: Text) {
    skip if running

    detail = "The only way back in is at the end of the line."
    if await dialog.confirm(question, detail: detail, accept: answer, is_destructive: true) {
      await Server.line.remove(@player.id)
    }
  }

  <li>
    <span class="place" class.first={number == 1}>{number}</span>
    <Avatar name={Str(@player.name)}/>
    <div><PlayerName player={@player}/></div>
    if place.may_remove and @player.is_me {
      <button class="ghost small" on.click={remove("Leave the line?", "Give up my place")}>
        "Leave"
      </button>
    } else {
      // If this weren't drawn, its open question would go too, and the referee wouldn't learn why.
      <button
        class="ghost small icon"
        hidden={not place.may_remove}
        aria-label="Take {@player.name} out of the line"
        on.click={remove("Take {@player.name} out of the line?", "Take them out")}
      >
        <Icon name={icons.x}/>
      </button>
    }
    if @player.is_me { <SwapButton swap={place.swap}/> }
  </li>
}

// The line may change while the question is open. So the answer is for the player whom it named,
// and the button is only hidden, which keeps the question there to be refused.
view SwapButton(swap: Swap?) {
  action let_ahead(asked: Swap) {
    skip if running

    detail: Text = if asked.gives_up_forfeit {
      "You could claim the belt by forfeit now. Stepping back gives that up for good."
    } else {
      "The two of you swap places, so you move back by one."
    }

    question = "Let {asked.behind.name} go first?"
    if await dialog.confirm(
      question,
      detail: detail,
      accept: "Swap places",
      is_destructive: asked.gives_up_forfeit,
    ) {
      await Server.line.let_ahead(asked.behind.id, asked.gives_up_forfeit)
    }
  }

  <p class="swap" hidden={swap is none}>
    <button class="small" on.click={if swap is some(offered) { let_ahead(offered) }}>
      if swap is some(offered) { "Let {offered.behind.name} go first" }
    </button>
  </p>
}

// The card that's shown when a voyage is over. Where there's room, it leaves the wheel in view,
// since that runs on.
import icons { Icon }
import ./game
import ./moves
import ./rules/record { award_for }
import ./scrolling { focus_in_place }
import ./winder
import ./words

pub view Ending() {
  match game.voyage.stage() {
    :finished if game.is_watching => <Demonstrated/>
    :finished => <Finished/>
    :stranded => <Stranded/>
    :waiting | :under_way => {}
  }
}

view Finished() {
  (pails, par) = (game.voyage.pails_thrown(), game.level.par())
  is_starred = game.kind == :scored and award_for(game.level, pails) == :starred

  <section class="ending" aria-label="Result">
    <Icon
      class="medal"
      class.gold={is_starred}
      name={if is_starred { icons.star } else { icons.check }}
    />
    <h2>"Every call made"</h2>
    <p>
      {if game.kind == :scored { words.verdict(pails, par) } else { words.practice_verdict(pails) }}
    </p>
    if not game.has_next_level { <p>"That was the last route, and the ferry can rest."</p> }
    <div class="buttons">
      if game.has_next_level {
        <MainButton on.click={moves.start_next()}>"Next route"</MainButton>
      }
      <button on.click={moves.start_over()}>"Play again"</button>
    </div>
  </section>
}

view Demonstrated() {
  <section class="ending" aria-label="Result">
    <Icon class="medal" name={icons.eye}/>
    <h2>"That's the miller's way"</h2>
    <p>"There are others. A cross will mark where the first pail was aimed."</p>
    <div class="buttons">
      <MainButton on.click={moves.start_over()}>"My turn"</MainButton>
    </div>
  </section>
}

view Stranded() {
  <section class="ending" aria-label="Result">
    <Icon class="medal" name={icons.anchor}/>
    <h2>"Becalmed"</h2>
    <p>
      "The ferry made {game.voyage.calls} of {game.voyage.route.size.with_noun("call", "calls")}."
    </p>
    <div class="buttons">
      <MainButton on.click={moves.take_back()}>"Rethrow the last pail"</MainButton>
      <button on.click={moves.start_over()}>"Try again"</button>
    </div>
  </section>
}

// This takes the focus as the card appears, unless that would take it from someone who is winding.
view MainButton(children: view(), ...button) {
  <button
    id="main-button"
    class="primary"
    on.mount={if not winder.has_focus() { focus_in_place("main-button") }}
    ...
  >
    children()
  </button>
}

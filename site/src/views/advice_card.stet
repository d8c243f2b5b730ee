// The card above the toolbar, which has a line of advice, or a hint if one was asked for.
import ../game
import ../rules/advice { advise }
import ../rules/hint { Hint }
import ./square { id_of }

pub view AdviceCard() {
  // On a phone, the square that a hint is about may be out of sight.
  task show_square {
    restart on game.hint

    if game.explanation is some(words) and words.focus.first() is some(place) {
      Window.scroll_into_view(id_of(place))
    }
  }

  <div class="advice" class.hint={game.hint is not none} role="status" tabindex="-1">
    if game.hint is some(hint) and game.explanation is some(words) {
      <div class="words">
        <p><strong>{words.headline}</strong></p>
        for i, reason in words.reasons key i { <p class="reason">{reason}</p> }
      </div>
      <div class="row">
        <button class="small primary" on.click={game.follow_hint()}>{offer(hint)}</button>
        <button class="small ghost" on.click={game.dismiss_hint()}>"Thanks"</button>
      </div>
    } else {
      <p>{advise(game.wedding, game.board, game.laid)}</p>
    }
  </div>
}

table offer(hint: Hint) -> Str {
  :wrong_cross(_)         => "Reopen it for me"
  :wrong_square(_)        => "Unpick it for me"
  :wrong_chalk(_, _)      => "Rub it out for me"
  :step(:sew(_, _, _))    => "Sew it for me"
  :step(:cross_off(_, _)) => "Cross it off for me"
}

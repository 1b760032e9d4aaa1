// The card where the selected wrestler is given a move.
import icons { Icon }
import ./emblems { Badge }
import ./keyboard { keys_for }
import ./moves { Move, all_moves, only }
import ./selection
import ./session
import ./words { describe_record, name_of }

live candidates = if selection.picked is some(wrestler) {
  session.game.notes.moves[wrestler]
} else {
  all_moves
}

pub view MoveCard() {
  <section class="panel move-card" aria-label="Moves">
    <hgroup>
      if selection.picked is some(wrestler) {
        <h2>
          {name_of(wrestler)}
          if session.game.puzzle.is_named(wrestler) {
            " " <small>"Her move is given"</small>
          } else if session.work.is_locked(:wrestler(wrestler)) {
            " " <small>"Her move is firm"</small>
          }
        </h2>
        <p class="record">{describe_record(session.game, wrestler)}</p>
      } else {
        <h2>"Pick a wrestler"</h2>
        <p class="record">
          "Then choose her signature move, or cross out those that she can’t use."
        </p>
      }
    </hgroup>
    <div class="moves">
      for move in Move.all { <MoveColumn move={move}/> }
    </div>
  </section>
}

view MoveColumn(move: Move) {
  is_chosen = @candidates == only(move)
  is_crossed_out = not @candidates.has(move)

  <div class="column move-{move.name}" class.crossed-out={is_crossed_out}>
    <button
      class="plain choose"
      data-tip="Use {move.title}"
      data-tip-keys={keys_for(move).0}
      aria-pressed={is_chosen}
      disabled={not selection.can_mark_with(move)}
      on.click={selection.choose(move)}
    >
      <Badge move={move} class="medal"/>
      <span>{move.title}</span>
      <span class="victims" aria-hidden="true">
        for victim in session.game.notes.sure_victims(move) {
          <Badge move={victim} class="victim"/>
        }
      </span>
    </button>
    <button
      class="plain cross"
      aria-label="Cross out {move.title}"
      data-tip="Cross out {move.title}"
      data-tip-keys={keys_for(move).1.upper_ascii()}
      aria-pressed={is_crossed_out}
      disabled={not selection.can_mark_with(move) or is_chosen}
      on.click={selection.cross_out(move)}
    >
      <Icon name={icons.x}/>
    </button>
  </div>
}

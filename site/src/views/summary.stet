// The end of a game.
import fields
import extra/data_table
import ../world/game { Game }
import ../world/puzzle { rounds }
import ./game_form { GameForm }

pub data Outcome { round: Int, call: Text, answer: Text, point: Int }
pub Outcome is fields.Fields

fn outcomes_of(game: Game) -> List<Outcome> {
  List.filled_by(game.answers.size, i => Outcome {
    round: i + 1,
    call: game.calls[i].label,
    answer: game.answers[i].label,
    point: if game.calls[i] == game.answers[i] { 1 } else { 0 },
  })
}

pub view Summary(game: Game) {
  live columns = [
    data_table.column("round", "Round", sortable: false),
    data_table.column("call", "Your call", sortable: false, cell_class: "call"),
    data_table.column("answer", "Answer", sortable: false, cell_class: "answer"),
    data_table.column("point", "Points", sortable: false, numeric: true, cell_class: "point"),
  ]
  live table = data_table.table(outcomes_of(game), row => "{row.round}", @columns, is_paged: false)

  <section class="stack tight">
    <hgroup>
      <h2 tabindex="-1" autofocus>"You scored {game.score()} of {rounds}"</h2>
      <p>"Give a friend the number {game.number}, and they'll get the same ten gloves."</p>
      if not game.is_drawn {
        <p>"A typed number doesn't count toward your best score."</p>
      }
    </hgroup>
    <GameForm label="Another game"/>
    <data_table.Table
      table={@table}
      label="Your calls and the answers"
      cards={false}
      class="panel-table"
    />
  </section>
}

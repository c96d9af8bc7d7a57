// How the rally went, and the navigator's last word on it.
import fields
import extra/data_table { column }
import ../game
import ../rules/records
import ./portrait { Portrait }
import ./times

const total = "In all"

data Line { stage: Text, player: Text, ghost: Text, gap: Text }
Line is fields.Fields

fn line(stage: Str, player: Int, ghost: Int) -> Line {
  Line {
    stage,
    player: times.stopwatch(player),
    ghost: times.stopwatch(ghost),
    gap: times.gap(player - ghost),
  }
}

fn lines() -> List<Line> {
  stages = game.rally.runs.map(
    run => line(run.stage.name, run.time(), game.ghost.trail(run.stage.leg).ticks)
  )
  stages + [line(total, game.rally.time(), game.ghost.time())]
}

pub view Results() {
  live columns = [
    column("stage", "Stage", sortable: false, cell_class: "wrap"),
    column("player", "You", sortable: false, numeric: true),
    column("ghost", game.ghost.name, sortable: false, numeric: true),
    column("gap", "Gap", sortable: false, numeric: true),
  ]
  live table = data_table.table(lines(), line => line.stage, @columns, is_paged: false)
  live book = game.rally.phrase_book()
  live solved = @book.count(entry => entry.is_solved())
  live name = game.rally.id.name()
  live behind = game.rally.time() - game.ghost.time()

  <div>
    <hgroup>
      <p>"{@name[..1].upper_ascii()}{@name[1..]} complete"</p>
      <h1 id="heading">{times.standing(@behind, game.ghost.name)}</h1>
    </hgroup>
    <data_table.Table table={@table} label="Times" class="times" cards={false}>
      view cell(line, field) {
        <span class.total={line.stage == total}>{@table.cell_text(line, field)}</span>
      }
    </data_table.Table>
    if records.is_too_long(game.rally.time()) {
      <p class="muted">"This drive took over 20 minutes, so it was too long to keep."</p>
    }
    <p class="score">
      "You understood " <strong>"{@solved} of {@book.size}"</strong> " compliments."
    </p>
    <figure>
      <Portrait warmth={none}/>
      <blockquote class="words">{last_word(@behind < 0, grasp(@solved, @book.size))}</blockquote>
      <figcaption>"Your navigator, with the translator switched off"</figcaption>
    </figure>
  </div>
}

type Grasp = everything | most | little

fn grasp(solved: Int, in_all: Int) -> Grasp {
  if solved == in_all { :everything } else if 2 * solved > in_all { :most } else { :little }
}

table last_word(has_won: Bool, grasp: Grasp) -> Str {
  true  | :everything => "Nobody has ever understood me before. I meant every word of it, you know."
  true  | :most       => "We won, and I was only screaming for about half of it. Well driven."
  true  | :little     => "You hadn't a clue what I was saying, had you? And we won. I need to lie down."
  false | :everything => "So you understood every word, and drove like that on purpose."
  false | :most       => "You got the gist. The walls got the rest."
  false | :little     => "I said hairpin. I said it several times. You said “thank you”."
}

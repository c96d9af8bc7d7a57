// The driver's guesses at the code, which aren't marked until the rally is over, and his questions.
import fields
import extra/data_table { column }
import ../game
import ../rules/compliment { Compliment }
import ./words { Slip }

data Line { words: Text }
Line is fields.Fields

const guess_columns: List<data_table.Column> = [
  column("words", "What he said", sortable: false, cell_class: "wrap"),
  column("guess", "What you think he meant", has_data: false),
]

const question_column = column("question", "Question", has_data: false)

// `chosen` is the compliment that's being pointed at.
pub view Notebook(edit chosen: Compliment?, on.ask: Compliment) {
  live columns = if game.rally.id.class == :masters and game.rally.run().is_over() {
    guess_columns + [question_column]
  } else {
    guess_columns
  }

  live heard = game.rally.compliments_heard()
  live table = data_table.table(
    @heard.map(it => Line { words: it.words() }),
    line => line.words,
    @columns,
    is_paged: false,
  )

  <data_table.Table table={@table} label="Your notebook" cards={false}>
    view row(index, row) {
      compliment = @heard[index]
      <data_table.TableRow
        table={@table}
        index={index}
        row={row}
        class.chosen={@chosen == some(compliment)}
        on.pointermove={@chosen = compliment}
        on.pointerdown={@chosen = compliment}
        on.focusin={@chosen = compliment}
      >
        view cell(_, field) {
          match field {
            "words" => <Slip compliment={compliment}/>
            "guess" => <Guess compliment={compliment}/>
            else => <Ask
              compliment={compliment}
              on.ask={
                @chosen = compliment
                on.ask(compliment)
              }
            />
          }
        }
      </data_table.TableRow>
    }
  </data_table.Table>
}

view Guess(compliment: Compliment) {
  live features = game.rally.id.class.features()

  <select
    aria-label="Meaning of “{compliment.words()}”"
    value={game.rally.guesses.get(compliment)?.warning() else ""}
    on.change={game.guess(compliment, @features.first_where(it => it.warning() == value))}
  >
    <option value="">"No idea yet"</option>
    for feature in @features key feature.warning() {
      <option value={feature.warning()}>{feature.warning()}</option>
    }
  </select>
}

// The button stays once it has been pressed, so that the focus isn't lost.
view Ask(compliment: Compliment, on.ask) {
  live was_asked = game.rally.has_asked_about(compliment)
  live label = if @was_asked { "Asked" } else { "Ask" }

  <button
    class="ask"
    class.asked={@was_asked}
    aria-label="{@label} about “{compliment.words()}”"
    disabled={not @was_asked and game.rally.questions_left() == 0}
    on.click={if not @was_asked { on.ask() }}
  >
    {@label}
  </button>
}

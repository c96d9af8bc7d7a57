// The driver's guesses at the code. They aren't marked until the rally is over.
import fields
import extra/data_table { column }
import ../game
import ../rules/compliment { Compliment }
import ./words { Slip }

data Line { words: Text }
Line is fields.Fields

const columns = [
  column("words", "What he said", sortable: false, cell_class: "wrap"),
  column("guess", "What you think he meant", has_data: false),
]

// `chosen` is the compliment that's being pointed at.
pub view Notebook(edit chosen: Compliment?) {
  live heard = game.rally.compliments_heard()
  live table = data_table.table(
    @heard.map(it => Line { words: it.words() }),
    line => line.words,
    columns,
    is_paged: false,
  )

  <data_table.Table table={@table} label="Your notebook" cards={false}>
    view row(index, row) {
      compliment = @heard[index]
      <data_table.TableRow
        table={@table}
        index={index}
        row={row}
        class.chosen={@chosen == some(compliment)}
        on.pointermove={@chosen = compliment}
        on.pointerdown={@chosen = compliment}
        on.focusin={@chosen = compliment}
      >
        view cell(_, field) {
          if field == "words" {
            <Slip compliment={compliment}/>
          } else {
            <Guess compliment={compliment}/>
          }
        }
      </data_table.TableRow>
    }
  </data_table.Table>
}

view Guess(compliment: Compliment) {
  live features = game.rally.id.class.features()

  <select
    aria-label="Meaning of “{compliment.words()}”"
    value={game.rally.guesses.get(compliment)?.warning() else ""}
    on.change={game.guess(compliment, @features.first_where(it => it.warning() == value))}
  >
    <option value="">"No idea yet"</option>
    for feature in @features key feature.warning() {
      <option value={feature.warning()}>{feature.warning()}</option>
    }
  </select>
}

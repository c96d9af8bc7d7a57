// The end of a rally, where each compliment is set beside the warning that it stood for.
import fields
import icons { Icon }
import extra/data_table { column }
import ../ask_first
import ../game
import ../opponents
import ../rules/rally { Entry }
import ./results { Results }
import ./warning { Warning }
import ./words { Slip }

data Line { position: Int }
Line is fields.Fields

const columns = [
  column("said", "What he said", cell_class: "wrap", has_data: false),
  column("meant", "What he meant", has_data: false),
  column("guess", "Your guess", has_data: false),
]

pub view PhraseBook() {
  live entries = game.rally.phrase_book()
  live lines = List.filled_by(@entries.size, position => Line { position })
  live table = data_table.table(@lines, line => "{line.position}", columns, is_paged: false)

  <div class="veil">
    <section class="paper spread" tabindex="-1" autofocus aria-labelledby="heading">
      <Results/>
      <div>
        <h2>"The phrase book"</h2>
        if game.rally.id.class == :masters {
          <p class="pattern">"The pattern: " <b>{game.rally.code.pattern().rule}</b></p>
        }
        <data_table.Table table={@table} label="The phrase book" class="book" cards={false}>
          view cell(line, field) {
            entry = @entries[line.position]
            match field {
              "said" => <Slip compliment={entry.compliment}/>
              "meant" => <b class="meaning" style.animation-delay="{200 + 130 * line.position}ms">
                <Warning feature={entry.meaning}/>
              </b>
              else => <Mark entry={entry}/>
            }
          }
        </data_table.Table>
        <footer>
          <button on.click={ask_first.drive_again(game.opponent)}>"Drive it again"</button>
          if game.opponent != :own_best and opponents.best_time(game.rally.id) is not none {
            <button on.click={ask_first.drive_again(:own_best)}>"Race your best"</button>
          }
          <button class="primary" on.click={game.offer_new_rally()}>"A new rally"</button>
        </footer>
      </div>
    </section>
  </div>
}

view Mark(entry: Entry) {
  if entry.is_solved() {
    <span class="mark won"><Icon name={icons.check}/>"Quite so"</span>
  } else if entry.guess is some(guess) {
    <span class="mark lost"><Icon name={icons.x}/><del>{guess.warning()}</del></span>
  } else {
    <span class="mark muted">"No guess"</span>
  }
}

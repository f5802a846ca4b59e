// The shortlist as a table, which the page calls "Fields in doubt".
import extra/data_table { Query, column }
import ../rules/district
import ../rules/shortlist
import ../session
import ./asking { QuestionCell }
import ./labels { Farmer }
import ./table_rows { ShortlistRow }

const folded_rows = 6

live listed = shortlist.pick(session.situations)
live top = shortlist.top(@listed, session.log)

pub view Shortlist() {
  var is_unfolded = false
  live shown = if @is_unfolded { @listed.size } else { min(@listed.size, folded_rows) }
  live rows = @listed[..@shown].map(situation => ShortlistRow(situation))

  // It can't be sorted, since its order is the one that the questions are spent in.
  live columns = [
    column("farmer", "Farmer", sortable: false),
    column("water", "Water, mm", sortable: false),
    column("range", "Range, mm", sortable: false),
    column("question", "Question", has_data: false),
  ]
  live table = data_table.table(@rows, row => "{row.id}", @columns, query: Query {
    page_size: district.field_count,
  })

  <section id="shortlist" tabindex="-1">
    <header>
      <hgroup>
        <h2>"Fields in doubt ({@listed.size})"</h2>
        <p role="status">{asking.allowance()}</p>
      </hgroup>
      <button
        class="small"
        disabled={@top.is_empty()}
        on.click={session.play(@top.map(field => :ask(field)))}
      >
        "Ask the top of the list"
      </button>
    </header>
    if @listed.is_empty() {
      <p class="muted">"No field is in doubt."</p>
    } else {
      <p class="muted">"Each could be thirsty, and has no advice to irrigate."</p>
      <data_table.Table table={@table} label="Fields in doubt" cards={false}>
        view cell(row, name) {
          match name {
            "farmer" => <Farmer field={district.all_fields[row.id]}/>
            "question" => <QuestionCell field={district.all_fields[row.id]}/>
            else => "{@table.cell_text(row, name)}"
          }
        }
      </data_table.Table>
    }
    if @listed.size > folded_rows {
      <button
        class="small ghost fold"
        aria-expanded={@is_unfolded}
        on.click={@is_unfolded = not @is_unfolded}
      >
        if @is_unfolded { "Show the first {folded_rows}" } else { "Show all {@listed.size}" }
      </button>
    }
  </section>
}

// The statute book, and the button that opens it.
import fields
import extra/data_table { Query }
import widgets/dialog { Dialog }
import ../rules/election
import ../rules/head { Answer }
import ../rules/proposal { Outcome }
import ../rules/term { Term }
import ../wording
import ./opinion { Opinion }
import ./vote { VoteSum }

data Statute { plea: Text, day: Text, answer: Answer, outcome: Outcome }
Statute is fields.Fields

// The book is short enough to show whole.
const one_page = Query { page_size: 100 }

pub view BookButton(term: Term) {
  var is_open = false

  <button on.click={@is_open = true}>"Statute book"</button>
  if @is_open { <Book term={term} on.close={@is_open = false}/> }
}

view Book(term: Term, on.close) {
  live statutes = term.book().map(entry => {
    Statute {
      plea: entry.proposal.plea,
      day: entry.day.title,
      answer: entry.answer,
      outcome: entry.outcome(),
    }
  })

  // Its order decides the appeals, so it can't be sorted.
  live columns = [
    data_table.column("plea", "Proposal", sortable: false),
    data_table.column("day", "First heard", sortable: false),
    data_table.column("answer", "Answer", sortable: false),
  ]
  live table = data_table.table(@statutes, it => it.plea, @columns, one_page)

  <Dialog class="book" aria-label="The statute book" on.close={on.close()}>
    <header>
      <h2>"The statute book"</h2>
      <button autofocus on.click={on.close()}>"Close"</button>
    </header>
    if election.so_far(term) is some(count) {
      <div class="standing">
        <VoteSum
          election={count}
          label={if term.next_day() is none { "His vote" } else { "His vote so far" }}
        />
      </div>
    }
    <data_table.Table
      table={@table}
      label="Proposals heard this term"
      empty="Nothing is entered until he first reaches the town hall."
      cards={false}
      class="statutes"
    >
      view cell(statute, field) {
        match field {
          "answer" => <div class="verdict">
            <strong class="tag {statute.answer.name}">{wording.ruling(statute.answer)}</strong>
            <Opinion outcome={statute.outcome}/>
          </div>
          else => "{@table.cell_text(statute, field)}"
        }
      }
    </data_table.Table>
  </Dialog>
}

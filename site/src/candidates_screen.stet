// The candidates side by side.
import fields
import extra/data_table
import ../../share/alphabetical
import ../../src/elections { Overview }
import ./candidate { Face, Meter, NameLink, standing_of }
import ./election_layout { ElectionLayout }

// The table sorts by `name`, and doesn't draw it.
data Row { id: Text, name: Text, words_left: Int, answered: Int, skipped: Int, replies: Int }

Row is fields.Fields

fn rows_of(election: Overview) -> List<Row> {
  election.standings.map(it => Row {
    id: it.id,
    name: alphabetical.key(it.name),
    words_left: it.words_left,
    answered: it.answered,
    skipped: it.skipped,
    replies: it.replies_used,
  })
}

view CandidatesScreen(
  election_id: Text,
) at "/elections/{election_id}/candidates" in ElectionLayout {
  live election = await Server.elections.one(election_id)
  live columns = [
    data_table.column("name", "Candidate"),
    data_table.column("words_left", "Words left"),
    data_table.column("answered", "Answered"),
    data_table.column("skipped", "Skipped"),
    data_table.column("replies", "Free replies used"),
  ]
  live table = data_table.table(rows_of(@election), row => row.id, @columns)

  <hgroup>
    <h2>"The candidates, side by side"</h2>
    <p>
      "Each began with {@election.settings.allowance.with_noun("word", "words")}. Choose a name to read their answers, and see what they skipped."
    </p>
  </hgroup>
  <data_table.Table table={@table} label="Candidates" empty="Nobody is on the ballot yet.">
    view cell(row, field) {
      standing = standing_of(@election, row.id) else return
      match field {
        "name" => <span class="pair">
          <Face election={@election} id={row.id}/><NameLink election={@election} id={row.id}/>
        </span>
        "words_left" => <span class="gauge">
          <Meter election={@election} standing={standing}/>{row.words_left.with_commas()}
        </span>
        "replies" => "{row.replies} of {row.replies + standing.replies_unused}"
        else => "{@table.cell_text(row, field)}"
      }
    }
  </data_table.Table>
  if @table.page_count > 1 { <data_table.Footer table={@table}/> }
}

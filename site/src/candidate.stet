// How a candidate appears on every screen: their face, their color and their meter.
import avatar { Avatar }
import ../../share/direction { in_typed_order }
import ../../src/elections { Overview }
import ../../src/standings { Standing }

pub fn standing_of(election: Overview, id: Str) -> Standing? {
  election.standings.first_where(it => it.id == id)
}

pub fn name_of(election: Overview, id: Str) -> Text {
  in_typed_order(standing_of(election, id)?.name else "A candidate")
}

// Picks one of the style sheet's six colors, by their place on the ballot.
pub fn color_of(election: Overview, id: Str) -> Int {
  (election.standings.find_where(it => it.id == id) else 0) % 6 + 1
}

pub view Face(election: Overview, id: Str) {
  <Avatar
    class="face color-{color_of(election, id)}"
    name={name_of(election, id)}
    aria-hidden="true"
  />
}

pub view NameLink(election: Overview, id: Str) {
  <strong>
    <a class="quiet" href="/elections/{election.id}/candidates/{id}">{name_of(election, id)}</a>
  </strong>
}

pub fn percent(words: Int, allowance: Int) -> F64 {
  (100.0 * F64(words) / F64(allowance)).round_to(2)
}

// A bar of the words that they have left.
pub view Meter(election: Overview, standing: Standing) {
  live allowance = election.settings.allowance

  <div
    class="meter color-{color_of(election, standing.id)}"
    role="img"
    aria-label="{standing.words_left} of {@allowance} words left"
  >
    <div style.width="{percent(standing.words_left, @allowance)}%"></div>
  </div>
}

pub view Standings(election: Overview) {
  if election.standings.is_empty() { <p class="muted">"Nobody is on the ballot yet."</p> }
  <ul class="standings">
    for standing in election.standings {
      <li>
        <Face election={election} id={standing.id}/>
        <NameLink election={election} id={standing.id}/>
        <span class="left"><b>{standing.words_left.with_commas()}</b> " left"</span>
        <Meter election={election} standing={standing}/>
        <small>"{standing.answered} answered · {standing.skipped} skipped"</small>
      </li>
    }
  </ul>
}

// An officer's view of the ballot, which they can change until they open the campaign.
import calls
import widgets/combobox
import widgets/dialog
import ../../share/direction { in_typed_order }
import ../../share/name_parts { Nameable }
import ../../src/ballot { Terms }
import ../../src/elections { Overview }
import ./layout { Field }

pub view BallotEditor(election: Overview) {
  live is_preparing = election.phase is :preparing

  <section class="card stack" aria-label="The ballot">
    <h2>"The ballot"</h2>
    if election.ballot.is_empty() {
      <p class="muted">
        "Nobody is standing yet. Candidates join as students, and you add them here."
      </p>
    } else if @is_preparing {
      <p class="muted">
        "Strike out any part of a name that rivals would write by accident, such as Law or The. It then doesn't name that candidate by itself, but their whole name and nicknames still do."
      </p>
    }
    <ul class="list ballot">
      for candidate in election.ballot key candidate.id {
        name = in_typed_order(candidate.name)
        <li>
          <div>
            <strong>{name}</strong>
            <small>
              "Counts as naming them: {in_typed_order(name_parts.names_of(candidate).join(", "))}"
            </small>
            if not candidate.struck.is_empty() {
              <small>"Struck out: {in_typed_order(candidate.struck.join(", "))}"</small>
            }
            if @is_preparing {
              <StrikeButtons election_id={election.id} candidate={candidate}/>
            }
          </div>
          if @is_preparing {
            <button
              class="ghost"
              aria-label="Remove {name}"
              on.click={await Server.ballot.remove(election.id, candidate.id)}
            >
              "Remove"
            </button>
          }
        </li>
      }
    </ul>
    if @is_preparing { <NominationForm election_id={election.id}/> }
  </section>
  if @is_preparing { <OpeningCard election={election}/> }
}

view StrikeButtons(election_id: Text, candidate: Nameable) {
  <div class="row strikes">
    for part in name_parts.strikable_parts(candidate.name) key part {
      is_struck = candidate.struck.has(part)
      label = in_typed_order(if is_struck { "Restore {part}" } else { "Strike out {part}" })
      <button
        class="small"
        aria-label="{label} in {in_typed_order(candidate.name)}"
        on.click={await Server.ballot.set_struck(election_id, candidate.id, part, not is_struck)}
      >
        {label}
      </button>
    }
  </div>
}

view NominationForm(election_id: Text) {
  var search = ""
  live found = Server.ballot.suggest(election_id, @search)
  live options = @found.map(students => students.map(it => {
    combobox.Option { value: it.id, label: in_typed_order("{it.name} ({it.email})") }
  }))

  // allow(unchecked-edit): This only adds a candidate. The query supplies the choices.
  <form
    on.submit={
      await Server.ballot.add(election_id, form)
      form.reset()
      @search = ""
    }
  >
    <label>
      "Student"
      <combobox.SearchableSelect
        name="student_id"
        options={@options}
        placeholder="Search by name or email"
        no_options="No student matches. They need to join first."
        on.search={@search = value}
        required
      />
    </label>
    <div class="columns">
      <Field label="Name on the ballot" name="name" placeholder="As on their account"/>
      <Field label="Nicknames" name="nicknames" placeholder="Separated by commas"/>
    </div>
    <footer><button>"Add to the ballot"</button></footer>
  </form>
}

view OpeningCard(election: Overview) {
  live allowance = election.settings.allowance
  live decision = calls.deciding_on(Terms { allowance: @allowance, ballot: election.ballot })
  live terms = "{election.ballot.size.with_noun("candidate", "candidates")} will have {@allowance.with_noun("word", "words")} each."

  <section class="card callout" aria-label="Opening">
    <p>
      "{@terms} Opening the campaign lets students ask, and fixes the ballot and the allowance."
    </p>
    <button
      class="primary"
      on.click={
        detail = "{@terms} That can't be changed afterward."
        if await dialog.confirm("Open the campaign?", detail, accept: "Open it") {
          await Server.ballot.open(election.id, @decision.seen)
        }
      }
    >
      "Open the campaign"
    </button>
  </section>
}

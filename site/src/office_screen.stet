// Where an officer runs one election.
import editing { Draft }
import router
import widgets/dialog
import widgets/toasts
import ../../src/appeals
import ../../src/desk
import ../../src/elections { Overview }
import ./appeal_views { AppealQueue }
import ./ballot_editor { BallotEditor }
import ./election_layout { ElectionLayout }
import ./layout { Field }
import ./report_views { ReportQueue }

view OfficeScreen(election_id: Text) at "/elections/{election_id}/office" in ElectionLayout {
  live election = await Server.elections.one(election_id)
  live me = await Server.elections.me(election_id)
  live appeals = await Server.appeals.waiting(election_id)
  live reported = await Server.desk.entries(election_id)

  if @me.part is :officer {
    if @election.phase is not :preparing { <ReportQueue election={@election} entries={@reported}/> }
    if @election.phase is :campaigning | :last_replies {
      <AppealQueue election={@election} appeals={@appeals}/>
    }
    <BallotEditor election={@election}/>
    <SettingsForm election={@election}/>
  } else {
    <p class="empty">"This desk is for the election's officers."</p>
  }
}

view SettingsForm(election: Overview) {
  var draft = Draft.of(election.settings)

  <form
    class="card"
    edits={edit @draft}
    key={election.id}
    on.submit={
      await Server.elections.change(election.id, form)
      toasts.show("The settings are saved.", kind: :success)
    }
  >
    <h2>"Settings"</h2>
    <Field label="Title" value={edit @draft.title} required/>
    <Field label="Description (optional)" value={edit @draft.about}/>
    <div class="columns">
      <Field
        label="Words for each candidate"
        type="number"
        value={edit @draft.allowance}
        disabled={election.phase is not :preparing}
        required
      />
      <Field
        label="Answers close"
        type="datetime-local"
        value={edit @draft.closes_at}
        disabled={election.phase is :last_replies | :closed}
        required
      />
    </div>
    <footer>
      if election.phase is :preparing { <DiscardButton election={election}/> }
      <button>"Save settings"</button>
    </footer>
  </form>
}

view DiscardButton(election: Overview) {
  <button
    type="button"
    class="ghost"
    on.click={
      title = "Discard {election.settings.title}?"
      if await dialog.confirm(
        title,
        "Its ballot goes too.",
        accept: "Discard",
        is_destructive: true,
      ) {
        await Server.elections.discard(election.id)
        router.replace("/")
      }
    }
  >
    "Discard this election"
  </button>
}

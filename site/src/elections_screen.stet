// The first screen lists the elections, and lets an officer set up another.
import icons { Icon }
import router
import widgets/dialog
import ../../src/account
import ../../src/elections { Overview }
import ./candidate { Standings }
import ./election_layout { Status }
import ./layout { Field, Shell }

view ElectionsScreen() at "/" in Shell {
  live all = await Server.elections.list()
  live is_officer = await Server.account.is_officer()
  var is_adding = false

  <title>"Elections · Equal Words"</title>
  <header>
    <hgroup>
      <h1>"Elections"</h1>
      <p>"Ask the candidates, and see where they choose to spend their words."</p>
    </hgroup>
    if @is_officer {
      <button class="primary" on.click={@is_adding = true}>
        <Icon name={icons.plus}/>
        "New election"
      </button>
    }
  </header>
  if @all.is_empty() {
    <p class="empty">"There's no election yet. It will be here once an officer has set it up."</p>
  }
  <ul class="elections">
    for election in @all { <ElectionCard election={election}/> }
  </ul>
  if @is_adding { <NewElectionDialog on.close={@is_adding = false}/> }
}

view ElectionCard(election: Overview) {
  live settings = election.settings

  <li class="card stack">
    <Status election={election}/>
    <hgroup>
      <h2><a class="covers" href="/elections/{election.id}">{@settings.title}</a></h2>
      if not @settings.about.is_blank() { <p>{@settings.about}</p> }
    </hgroup>
    <Standings election={election}/>
    <p class="foot">
      <span class="muted">"{@settings.allowance.with_noun("word", "words")} each"</span>
      <span class="onward" aria-hidden="true">
        "Go to the questions"<Icon name={icons.arrow_right}/>
      </span>
    </p>
  </li>
}

view NewElectionDialog(on.close) {
  <dialog.Dialog aria-label="New election" on.close={on.close()}>
    <h2>"New election"</h2>
    <form
      on.submit={
        id = await Server.elections.create(form)
        router.push("/elections/{id}/office")
      }
    >
      <Field label="Title" name="title" placeholder="Union President 2027" required autofocus/>
      <Field label="Description (optional)" name="about"/>
      <Field label="Words for each candidate" name="allowance" type="number" value="1000" required/>
      <Field label="Answers close" name="closes_at" type="datetime-local" required/>
      <footer>
        <button type="button" on.click={on.close()}>"Cancel"</button>
        <button class="primary">"Create"</button>
      </footer>
    </form>
  </dialog.Dialog>
}

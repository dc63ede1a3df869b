// What the officers have done in an election, for everyone to check.
import icons { Icon }
import locale
import ../../share/direction { in_typed_order }
import ../../src/elections { Overview }
import ../../src/record { Decision }
import ../../src/rows { PostRuling }
import ./candidate { name_of }
import ./election_layout { ElectionLayout }
import ./post { noun_for }

view RulingsScreen(election_id: Text) at "/elections/{election_id}/rulings" in ElectionLayout {
  live election = await Server.elections.one(election_id)
  live rulings = await Server.record.list(election_id)

  <hgroup>
    <h2>"Rulings"</h2>
    <p>"The officers' decisions about this campaign. Nothing here can be changed or removed."</p>
  </hgroup>
  if @rulings.is_empty() {
    <p class="empty">"The record begins when the campaign opens."</p>
  }
  <ol class="rulings">
    for ruling in @rulings {
      <li>
        <span class="seal"><Icon name={icons.gavel}/></span>
        <div>
          <Description election={@election} decision={ruling.decision}/>
          <small>"{in_typed_order(ruling.officer)} · {locale.date_time(ruling.made_at)}"</small>
        </div>
      </li>
    }
  </ol>
}

view Description(election: Overview, decision: Decision) {
  match decision {
    :opened(closes_at) => <p>
      "The campaign was opened, to run until {locale.date_time(closes_at)}."
    </p>
    :moved_closing(to) => <p>"The closing time was moved to {locale.date_time(to)}."</p>
    :removed_question(reason) => {
      <p>"A question was removed."</p>
      <blockquote>{in_typed_order(reason)}</blockquote>
    }
    :granted(grant) => {
      <p>
        "{name_of(election, grant.rival_id)} was granted a free reply to "
        <a href="/elections/{election.id}/questions/{grant.question_id}">
          "{name_of(election, grant.author_id)}'s answer"
        </a>
        "."
      </p>
      <blockquote>{in_typed_order(grant.reason)}</blockquote>
    }
    :took_down(ruling) => <AboutPost election={election} ruling={ruling} verb="taken down"/>
    :put_back(ruling) => <AboutPost election={election} ruling={ruling} verb="put back"/>
  }
}

view AboutPost(election: Overview, ruling: PostRuling, verb: Str) {
  <p>
    <a href="/elections/{election.id}/questions/{ruling.question_id}">
      "{name_of(election, ruling.author_id)}'s {noun_for(ruling.post_id)}"
    </a>
    " was {verb}."
  </p>
  <blockquote>{in_typed_order(ruling.reason)}</blockquote>
}

// Goes around an election's screens, with its title and its sections.
import locale
import router
import ../../src/appeals
import ../../src/elections { Overview, Phase }
import ./candidate { Standings }
import ./layout { Shell }

pub view ElectionLayout(
  election_id: Text,
  children: view(),
) at "/elections/{election_id}" in Shell {
  live election = await Server.elections.one(election_id)
  live me = await Server.elections.me(election_id)
  live appeals = await Server.appeals.waiting(election_id)
  live section = router.segments().get(2) else "questions"

  <title>"{@election.settings.title} · Equal Words"</title>
  <hgroup class="masthead">
    <Status election={@election}/>
    <h1>{@election.settings.title}</h1>
    if not @election.settings.about.is_blank() { <p>{@election.settings.about}</p> }
  </hgroup>
  <nav class="sections" aria-label="This election">
    <a href="/elections/{election_id}" aria-current={if @section == "questions" { "page" }}>
      "Questions"
    </a>
    <a href="/elections/{election_id}/rulings" aria-current={if @section == "rulings" { "page" }}>
      "Rulings"
    </a>
    if @me.part is :officer {
      <a href="/elections/{election_id}/office" aria-current={if @section == "office" { "page" }}>
        "Officer's desk"
        if not @appeals.is_empty() { <span class="badge warning">{@appeals.size}</span> }
      </a>
    }
  </nav>
  <div class="forum">
    <div class="stack">children()</div>
    <aside class="card stack" aria-label="Words left">
      <hgroup>
        <h2>"Words left"</h2>
        <p>"Everyone starts with {@election.settings.allowance.with_commas()}."</p>
      </hgroup>
      <Standings election={@election}/>
    </aside>
  </div>
}

table label(phase: Phase) -> Str {
  :preparing    => "Not open yet"
  :campaigning  => "Open"
  :last_replies => "Last replies"
  :closed       => "Closed"
}

pub view Status(election: Overview) {
  live phase = election.phase
  live closing = locale.date_time(election.settings.closes_at)

  <p class="phase">
    <span
      class="badge"
      class.success={@phase is :campaigning}
      class.warning={@phase is :last_replies}
    >
      {label(@phase)}
    </span>
    <span>
      match @phase {
        :preparing => "The ballot is being drawn up"
        :campaigning => "Answers close {@closing}"
        :last_replies => "Free replies close {locale.date_time(election.replies_close_at)}"
        :closed => "Answers closed {@closing}"
      }
    </span>
  </p>
}

// Goes around an election's screens, with its title and its sections.
import icons { Icon }
import locale
import router
import ../../src/appeals
import ../../src/desk
import ../../src/elections { Me, Overview, Phase }
import ./candidate { Standings }
import ./layout { Shell }

pub view ElectionLayout(
  election_id: Text,
  children: view(),
) at "/elections/{election_id}" in Shell {
  live election = await Server.elections.one(election_id)
  live me = await Server.elections.me(election_id)
  live appeals = await Server.appeals.waiting(election_id)
  live reported_count = await Server.desk.count(election_id)
  live desk_count = @appeals.size + @reported_count
  live section = router.segments().get(2) else "questions"
  live is_on_own_page = router.segments().get(3) == @me.id
  live is_comparing = @section == "candidates" and router.segments().size == 3

  <title>"{@election.settings.title} · Equal Words"</title>
  <hgroup class="masthead">
    <Status election={@election}/>
    <h1>{@election.settings.title}</h1>
    if not @election.settings.about.is_blank() { <p>{@election.settings.about}</p> }
  </hgroup>
  <nav class="sections" aria-label="This election">
    <SectionLink href="/elections/{election_id}" is_current={@section == "questions"}>
      "Questions"
    </SectionLink>
    <SectionLink
      href="/elections/{election_id}/candidates"
      is_current={@section == "candidates" and not @is_on_own_page}
    >
      "Candidates"
    </SectionLink>
    <SectionLink href="/elections/{election_id}/rulings" is_current={@section == "rulings"}>
      "Rulings"
    </SectionLink>
    match @me.part {
      :voter => {}
      :candidate => <SectionLink
        href="/elections/{election_id}/candidates/{@me.id}"
        is_current={@is_on_own_page}
      >
        "Your campaign"
      </SectionLink>
      :officer => <SectionLink
        href="/elections/{election_id}/office"
        is_current={@section == "office"}
      >
        "Officer's desk"
        if @desk_count > 0 { <span class="badge warning">{@desk_count}</span> }
      </SectionLink>
    }
  </nav>
  <div class="forum" class.whole-width={@is_comparing}>
    <div class="stack">
      <ReplyReminder election_id={election_id} me={@me}/>
      children()
    </div>
    if not @is_comparing { <WordsLeft election={@election}/> }
  </div>
}

view SectionLink(href: Href, is_current: Bool, children: view()) {
  <a href={href} aria-current={if is_current { "page" }}>
    children()
  </a>
}

view WordsLeft(election: Overview) {
  <aside class="card stack" aria-label="Words left">
    <hgroup>
      <h2>"Words left"</h2>
      <p>"Everyone starts with {election.settings.allowance.with_commas()}."</p>
    </hgroup>
    <Standings election={election}/>
  </aside>
}

// Draws nothing unless the user is a candidate with a free reply that they can still use.
view ReplyReminder(election_id: Str, me: Me) {
  if me.replies_due.first() is some(soonest) {
    which = if me.replies_due.last() == soonest { "by" } else { "the first by" }
    <p class="alert warning reminder">
      <Icon name={icons.reply}/>
      <span>
        <a href="/elections/{election_id}/candidates/{me.id}?show=replies">
          "You have {me.replies_due.size.with_noun("free reply", "free replies")} to use"
        </a>
        ", {which} {locale.date_time(soonest)}."
      </span>
    </p>
  }
}

table label(phase: Phase) -> Str {
  :preparing    => "Not open yet"
  :campaigning  => "Open"
  :last_replies => "Last replies"
  :closed       => "Closed"
}

pub view Status(election: Overview) {
  live phase = election.phase
  live closing = locale.date_time(election.settings.closes_at)

  <p class="phase">
    <span
      class="badge"
      class.success={@phase is :campaigning}
      class.warning={@phase is :last_replies}
    >
      {label(@phase)}
    </span>
    <span>
      match @phase {
        :preparing => "The ballot is being drawn up"
        :campaigning => "Answers close {@closing}"
        :last_replies => "Free replies close {locale.date_time(election.replies_close_at)}"
        :closed => "Answers closed {@closing}"
      }
    </span>
  </p>
}

// An election's first screen: the questions, and the form for asking one.
import widgets/toasts
import ../../src/elections
import ../../src/questions { Filter, Order, PageNumber }
import ./election_layout { ElectionLayout }
import ./question_list { QuestionList, may_back }

view QuestionsScreen(
  election_id: Text,
  edit order: Order = :most_wanted,
  edit search: Text = "",
  edit page: PageNumber = 1,
) at "/elections/{election_id}" in ElectionLayout {
  live election = await Server.elections.one(election_id)
  live me = await Server.elections.me(election_id)
  live found =
    await Server.questions.list(election_id, Filter { order: @order, search: @search, page: @page })
  live is_open = @election.phase is :campaigning

  if @is_open and @me.is_barred_from_asking {
    <p class="alert">
      "You're a candidate, so you can't ask a question in any election until yours is over."
      if may_back(@election, @me) { " You can still back questions here." }
    </p>
  } else if @is_open {
    <AskForm election_id={election_id} on.ask={(@order, @search, @page) = (:newest, "", 1)}/>
  }
  <div class="toolbar">
    <div class="segmented" role="group" aria-label="Order">
      for choice in Order.all {
        <button aria-pressed={@order == choice} on.click={(@order, @page) = (choice, 1)}>
          if choice is :newest { "Newest" } else { "Most wanted" }
        </button>
      }
    </div>
    <div class="search">
      <input
        type="search"
        aria-label="Search the questions"
        placeholder="Search"
        value={edit @search}
        on.input={@page = 1}
      />
    </div>
  </div>
  <QuestionList found={@found} election={@election} me={@me} on.turn={@page = value}>
    if @election.phase is :preparing {
      "Questions can be asked once the campaign opens."
    } else if @search.is_blank() {
      "Nobody has asked a question yet."
    } else {
      "No question has those words."
    }
  </QuestionList>
}

view AskForm(election_id: Text, on.ask) {
  <form
    class="card ask"
    on.submit={
      _ = await Server.questions.ask(election_id, form)
      form.reset()
      toasts.show("Your question is up.", kind: :success)
      await on.ask()
    }
  >
    <div>
      <textarea
        name="text"
        aria-label="Your question"
        placeholder="What do you want every candidate to answer?"
        required
      ></textarea>
    </div>
    <div class="row">
      <label><input type="checkbox" name="is_signed" checked/> "Show my name"</label>
      <button class="primary end">"Ask"</button>
    </div>
  </form>
}

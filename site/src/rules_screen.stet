// The forum's rules in plain words, with a place to try the counting.
import icons { Icon }
import ../../share/name_parts { Nameable }
import ../../share/naming
import ../../share/words
import ./layout { Shell }

view RulesScreen() at "/rules" in Shell {
  <title>"How it works · Equal Words"</title>
  <hgroup>
    <h1>"How it works"</h1>
    <p>"The same rules hold for every candidate, and the forum enforces them."</p>
  </hgroup>
  <div class="rules">
    <article class="card">
      <Icon name={icons.scale}/>
      <h2>"Equal words"</h2>
      <p>
        "Each candidate has the same allowance for the whole campaign, and chooses which questions to spend it on. An answer can't be edited, and deleting it refunds nothing. They can post three at most to one question, counting any that were deleted or taken down. The campaign can't be cut short with less than a day's notice."
      </p>
    </article>
    <article class="card">
      <Icon name={icons.reply}/>
      <h2>"Free replies"</h2>
      <p>
        "Naming a rival gives them one free reply, no longer than the answer and shown directly beneath it. They keep it if the answer is deleted or taken down, and have until a day after answers close. A reply never earns another."
      </p>
      <p>
        "A name can also be an ordinary word, as Law is. Until the campaign opens, an officer can strike out any part of a candidate's name, so that it doesn't name them by itself. Their whole name, other parts and nicknames still do, and they can still appeal."
      </p>
    </article>
    <article class="card">
      <Icon name={icons.gavel}/>
      <h2>"Indirect attacks"</h2>
      <p>
        "A rival who is attacked without being named can appeal. The election officer can grant them the same free reply, and has to say why in public. However late it's granted, they have at least a day to use it."
      </p>
    </article>
    <article class="card">
      <Icon name={icons.message_circle_question}/>
      <h2>"Your questions"</h2>
      <p>
        "Ask up to ten in each election, with or without your name, and back the ones that you most want answered. Everyone sees which ones each candidate has skipped. While a candidate's own campaign is on, they can't ask or reword in any election."
      </p>
      <p>
        "You can reword a question of your own once, while the campaign is open and until a candidate answers it. It keeps its backers and is marked “Reworded”, and its page still shows the first wording. An answer to the first wording that arrives afterward is refused, and costs nothing."
      </p>
    </article>
    <article class="card">
      <Icon name={icons.flag}/>
      <h2>"Reporting a post"</h2>
      <p>
        "You can report a question, or someone else's answer or free reply, while it's on show, even after the election. Add a note of up to 300 characters. You can report each post once. In one election you can have ten reports waiting, and make thirty in all. No number of reports hides anything."
      </p>
      <p>
        "Only you and that election's officers know of your report. They're emailed, and can take the post down, remove it if it's a question, or dismiss the report. Beside the post, you'll see that it's waiting or why it was dismissed. It stops waiting once the post leaves the page."
      </p>
    </article>
    <article class="card">
      <Icon name={icons.eye_off}/>
      <h2>"Taking down and putting back"</h2>
      <p>
        "An officer can take down any answer or free reply, at any time. Everyone sees why and how long it was. Only its author, the officers and the rivals with a right of reply to it can still read it. Nothing is refunded, the question counts as skipped, and its author may pay for another answer. Replies beneath it stay, appeals and grants go on, and a reply that's taken down stays used."
      </p>
      <p>
        "An officer can put it back just as it was, unless its author has deleted it or has another answer to that question on show. Both go on the public record with a reason, and its author is emailed. Deleting the post leaves that record. A removed question can't be put back."
      </p>
    </article>
  </div>
  <Trial/>
}

const sample_ballot: List<Nameable> = [
  Nameable { id: "Maya Chen", name: "Maya Chen" },
  Nameable { id: "Will Okoro", name: "Will Okoro" },
]

view Trial() {
  var text = "I will cut gym fees, which Maya didn't."
  live named = naming.rivals_named(@text, "", sample_ballot)

  <div class="card trial">
    <h2>"What counts as a word, or a name?"</h2>
    <p>
      "Hyphens and other punctuation separate words, and so does a capital after a small letter, so TikTok is two. An emoji is one, and a text costs at least a word for every {words.characters_per_word} characters. Any part of a rival's name counts unless it's struck out, and so does a nickname that the officer has listed. A name that's also an everyday word counts only with its capital, and only a capital initial tells two namesakes apart."
    </p>
    <label>
      "Try it, against Maya Chen and Will Okoro"
      <textarea value={edit @text} data-never-store=""></textarea>
    </label>
    <output class="row">
      <span class="badge primary">{words.count(@text).with_noun("word", "words")}</span>
      for name in @named { <span class="badge warning">"Free reply for {name}"</span> }
    </output>
  </div>
}

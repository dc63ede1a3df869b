// Opens data that was saved before the mail queues shared a frame, with mail waiting in each. A
// scene on that version wrote the files in before_tidying/, on the morning of March 1.
//
// The mail relay was down. Ann answered "Bo", and Sue reported that. The admin, who is the only
// officer, took it down and moved the closing time from the 8th to the 9th.
import server/scenarios { Checkpoint, checkpoint, wait }
import ./account { signed_in }
import ./main { play }
import ./questions { Filter }
import ./upgrading { upgraded }

with scenarios

const files = embed "before_tidying/"

test "each mail that was waiting is sent once, in the same words, and no other is" {
  play(() => {
    (since, id) = (checkpoint(), upgraded(files)[0].id)
    wait(1h)

    question_id = signed_in("admin").send(Server.questions.list(id, Filter {})).questions[0].id
    link = "https://app.example/elections/{id}"
    moved: List<Text> = [
      "The closing time has moved",
      "Answers in President now close on 2027-03-09 at 12:00 UTC.",
      "An officer moved that on 2027-03-01 at 09:00 UTC. The election's page has the latest time, in your own time zone.",
      link,
    ]

    expect mails_since(since) == [
      (
        "admin",
        [
          "A post has been reported",
          "A post has been reported. Please look at the officer's desk.",
          "{link}/office",
        ],
      ),
      ("ann", moved),
      (
        "ann",
        [
          "Your answer was taken down",
          "An election officer has taken down your answer, and gave this reason:",
          "Gives a home address",
          "The question's page shows whether it's on show now.",
          "{link}/questions/{question_id}",
        ],
      ),
      ("bo", moved),
      (
        "bo",
        [
          "You have a free reply",
          "A rival's answer has given you a free reply of up to 1 word.",
          "{link}/questions/{question_id}",
        ],
      ),
      ("cy", moved),
    ]
  })
}

// Whom each went to, with its subject and then its paragraphs.
fn mails_since(since: Checkpoint) -> List<(Text, List<Text>)> {
  mails: List<(Text, List<Text>)> = since.outgoing_calls("MAIL").map(mail => {
    paragraphs = mail.body.trim().split_text("\n\n").list().map(it => Text(it))
    (Text(mail.header("To").cut('@').0), [mail.header("Subject")] + paragraphs)
  })

  mails.sorted()
}

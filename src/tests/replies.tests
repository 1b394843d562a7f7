// The processor's replies, and what the till makes of wrong ones.
import server/scenarios { main_host }
import /src/ids { Reference }
import /src/protocol { Answer }
import ./helpers/fake_processor { reply_line, with_processor }
import ./helpers/shop {
  ask_processor, first_payment, requests_heard, run_till, saved_stages, with_machine,
}

test "the processor remembers a reversal through a power cut" with scenarios {
  with_machine(() => {
    expect ask_processor(:advise(first_payment, :reverse)) == :acknowledged
    main_host().power_loss()
    expect ask_processor(:authorize(first_payment, "ann", 5)) == :declined
    expect ask_processor(:authorize(Reference { ..first_payment, part: 1 }, "ann", 5)) == :approved
  })
}

test "a reply to an earlier or a later call isn't taken for the answer" with scenarios {
  offset = each(-1, 1)
  with_processor(
    call => reply_line(call.trace + offset, :approved) + reply_line(call.trace, :declined),
    () => {
      expect run_till("sale 5; card ann; card bob").exit_code == 0
      expect saved_stages() == "began requested declined requested declined abandoned"
    },
  )
}

test "an answer of the wrong kind counts as no answer" with scenarios {
  stories: [(Answer, Str); 4] = [
    (:approved, "began requested approved printing printed"),
    (:declined, "began requested declined abandoned"),
    (:acknowledged, "began requested unanswered reversed abandoned"),
    (:statement(Map()), "began requested unanswered abandoned"),
  ]

  (answer, stages) = stories[each(0..stories.size)]
  with_processor(
    call => reply_line(call.trace, answer),
    () => {
      expect run_till("sale 5; card ann; abandon; close").exit_code == 1
      expect saved_stages() == stages
    },
  )
}

test "a request that breaks the pipes is reversed, and isn't sent again" with scenarios {
  wreck: Str? = each(none, "nonsense\n")
  with_processor(
    call => {
      if call.request is :authorize(_, _, _) {
        "{try wreck}"
      } else {
        reply_line(call.trace, :acknowledged)
      }
    },
    () => {
      result = run_till("sale 5; card ann")
      expect result.exit_code == 0 and result.stderr.contains("till: lost the processor")
      expect requests_heard()
        == [:authorize(first_payment, "ann", 5), :advise(first_payment, :reverse)]
      expect saved_stages() == "began requested unanswered reversed abandoned"
    },
  )
}

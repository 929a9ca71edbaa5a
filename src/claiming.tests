import tasks
import server/scenarios
import ./classroom { claim_as, class_of_six, give_back_as, new_class, owners, refusal, with_server }

test "a claim needs a pass in that topic, and someone else's free notebook" with scenarios {
  with_server(() => {
    class = new_class(["ann", "bo"], ["cy", "di", "ed"])
    angles = class.in_new_topic("Angles", [], ["cy"])
    _ = class.review("ed", "fail")
    expect class.available_to("ann") == ["cy", "di"]
    expect owners(class.pupils["ann"].get("/me/available?limit=1")) == ["cy"]
    expect class.available_to("cy") == []

    expect refusal(class.claim_book("ann", "ann")) == "403 own_work"
    expect refusal(class.claim_book("cy", "di")) == "403 topic_not_passed"
    expect refusal(angles.claim_book("ann", "cy")) == "403 topic_not_passed"
    expect refusal(class.claim_book("ann", "bo")) == "409 needs_no_check"
    expect refusal(class.claim_book("ann", "ed")) == "409 needs_no_check"

    expect class.claim_book("ann", "cy").text_at("claimed_by") == "ann"
    expect refusal(class.claim_book("bo", "cy")) == "409 taken"
    expect refusal(class.give_back("bo", "cy")) == "409 not_claimed"
    expect class.claimed_by("ann") == ["cy"] and class.available_to("bo") == ["di"]
  })
}

test "the teacher neither claims a notebook nor gives back a pupil's claim" with scenarios {
  with_server(() => {
    class = class_of_six()
    _ = class.claim_book("ann", "bo")
    expect refusal(claim_as(class.teacher, class.books["cy"])) == "403 topic_not_passed"
    expect refusal(give_back_as(class.teacher, class.books["bo"])) == "409 not_claimed"
    expect class.notebook("bo").claimed_by == "ann"
    for path in ["/me/available", "/me/notebooks"] { expect owners(class.teacher.get(path)) == [] }
  })
}

test "a claim lapses at midnight in Malawi" with scenarios {
  with_server(() => {
    var class = new_class(["ann", "bo"], ["cy"])
    _ = class.claim_book("ann", "cy")
    class.come_back_after(12h + 50m)
    expect refusal(class.claim_book("bo", "cy")) == "409 taken"
    scenarios.wait(10m)
    expect class.claim_book("bo", "cy").status() == 200
  })
}

test "the teacher's verdict ends a claim on that notebook, or by that pupil" with scenarios {
  with_server(() => {
    class = new_class(["ann", "bo"], ["cy", "di"])
    for name in ["cy", "di"] { _ = class.claim_book("ann", name) }
    _ = class.review("cy", "pass")
    expect class.claimed_by("ann") == ["di"]
    _ = class.review("ann", "fail")
    expect class.claim_book("bo", "di").status() == 200
  })
}

test "of pupils who claim one notebook at once, one gets it" with scenarios {
  with_server(() => {
    checkers: [Str] = ["ann", "bo", "cy"]
    class = new_class(checkers, ["di"])
    statuses = simulate(
      only: [],
      () => tasks.map_index(3, i => class.claim_book(checkers[i], "di").status()),
    )
    expect statuses.sorted() == [200, 409, 409]
  })
}

const manuscript = "# 1\nIt rained. It poured. Tom ran.\n# 2\nThe sun rose."

fn plan_for(file: Str) -> Plan { make(book.read(manuscript), notes.read(file)) }

fn lines_by_retake(plan: Plan) -> List<List<Int>> {
  plan.retakes.map(retake => retake.pickups.map(pickup => pickup.note.line))
}

test "notes are gathered into retakes in book order, whatever their times" {
  plan = plan_for("2 | 0:01 | sun\n1 | 0:01 | ran\n1 | 0:09 | rained\n1 | 0:05 | Tom")
  expect lines_by_retake(plan) == [[3], [4, 2], [1]] and plan.set_aside.is_empty()
}

test "words that only give context don't widen the retake" {
  expect lines_by_retake(plan_for("1 | 0:01 | rained. [[It]]\n1 | 0:02 | rained")) == [[2], [1]]
  expect lines_by_retake(plan_for("1 | 0:01 | rained. It\n1 | 0:02 | poured")) == [[1, 2]]
}

test "a note without exactly one place is set aside, with the reason" {
  plan = plan_for("oops\n3 | 0:01 | sun\n1 | 0:01 | sun\n1 | 0:01 | moon\n1 | 0:01 | it")
  expect plan.retakes.is_empty()
  expect plan.set_aside.map(item => item.reason) is [
    :unreadable(:few_fields),
    :no_such_chapter(_),
    :not_found(_, [9]),
    :not_found(_, []),
    :several_places(_, [1, 3]),
  ]
}

test "prose that looks like a heading doesn't hide a note's other place" {
  prose =
    each("He read Smith’s\nIntroduction. It was dull.", "Dedication. That was what he lacked.")
  whole = book.read("Chapter 1\n\nThe door shut.\n\n{prose}\n\nThe door opened.")
  plan = make(whole, notes.read("1 | 9:00 | door"))
  expect plan.set_aside.map(item => item.reason) is [:several_places(_, [_, _])]
}

test "a chapter that opens in lower case takes its notes" {
  whole = book.read("Chapter 1\n\nIt rained.\n\nChapter 2\n…and then it was dry.")
  expect lines_by_retake(make(whole, notes.read("2 | 0:01 | dry\n1 | 0:01 | then"))) == [[1]]
}

test "a note may name a chapter by a title that's a number" {
  whole =
    book.read("Chapter 2: Seven\n\nIt was dry.\n\nChapter 3: 1984\n\nSo.\n\nChapter 7\n\nDry.")
  plan = make(whole, notes.read("Seven | 0:01 | dry\n1984 | 0:01 | so"))
  expect plan.set_aside.map(item => item.reason) is [:several_places(_, [_, _])]
  expect lines_by_retake(plan) == [[2]]
}

test "an all note has a pickup at each place in its chapter, and is given once" {
  plan = plan_for("1 | all | it\n1 | 0:01 | poured\n2 | all | sun\n2 | all | it")
  expect lines_by_retake(plan) == [[1], [1, 2], [3]]
  expect plan.throughout.map(item => item.note.line) == [1, 3]
  expect plan.set_aside.map(item => item.reason) is [:not_found(_, [1, 3])]
}

test "an all note's words don't run from one chapter of its range into the next" {
  plan = plan_for("{each("*", "1..2")} | all | ran 2")
  expect plan.set_aside.map(item => item.reason) is [:not_found(_, [])]
}

test "an exception spares a place of each all note that it touches, wherever it's written" {
  plan =
    plan_for("* | all | it\n1 | except | It poured\n* | all | [[poured]] Tom\n1 | except | poured")
  expect lines_by_retake(plan) == [[1]]
  expect plan.throughout.map(item => item.note.line) == [1, 2, 4]
  expect plan.set_aside.map(item => (item.note.line, item.reason)) == [(3, :all_spared)]
}

test "words that only give context neither spare nor are spared" {
  plan = plan_for(
    each("* | all | Tom\n1 | except | Tom [[ran]]", "* | all | [[Tom]] ran\n1 | except | ran")
  )
  expect lines_by_retake(plan) == [[1]]
  expect plan.set_aside.map(item => item.reason) == [:spares_nothing]
}

test "an exception takes nothing from a timed note" {
  plan = plan_for("1 | except | Tom\n1 | 0:01 | Tom")
  expect lines_by_retake(plan) == [[2]]
  expect plan.set_aside.map(item => item.reason) == [:spares_nothing]
}

test "an exception finds its place as a timed note does, with no ending and in any case" {
  whole = book.read("Nice is nice. Ben’s here.")
  plan = make(
    whole,
    notes.read(
      "* | all | Nice\n* | all | Ben\n1 | except | Nice\n1 | except | Ben\n1 | except | BEN'S"
    ),
  )
  expect plan.set_aside.map(item => item.reason)
    is [:all_spared, :several_places(_, [0, 2]), :not_found(_, [])]
}

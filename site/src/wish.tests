test read {
  "Question, ANSWER question", "" => :words(["question", "answer"], [])
  " cat,dog,,hen , CAT\t", ""     => :words(["cat", "dog", "hen"], [])
  "cat\u{a0}dog", ""              => :words(["cat", "dog"], [])
  "", ""                          => :refused([:no_words])
  " , ", ""                       => :refused([:no_words])
  "cat dog hen fox", ""           => :refused([:too_many(:wanted)])
  "birthdays café paris", ""      => :refused([:unlisted(:wanted, ["birthdays", "café", "paris"])])
  "Paris cat PARIS", ""           => :refused([:unlisted(:wanted, ["Paris"])])
  "cat. c-at cat2", ""            => :refused([:unlisted(:wanted, ["cat.", "c-at", "cat2"])])
  "cat dog hen Xq", ""            => :refused([:too_many(:wanted), :unlisted(:wanted, ["Xq"])])
}

fn read_but_not(but_not: Str) -> Wish { read("HAPPY birthday", but_not) }

const happy_birthday: List<Text> = ["happy", "birthday"]

test read_but_not {
  " , "                         => :words(happy_birthday, [])
  "Unhappy, PUS unhappy"        => :words(happy_birthday, ["unhappy", "pus"])
  "cat dog hen fox owl bee CAT" => :words(happy_birthday, ["cat", "dog", "hen", "fox", "owl", "bee"])
  "cat dog hen fox owl bee ant" => :refused([:too_many(:unwanted)])
  "Unhapy cat café UNHAPY"      => :refused([:unlisted(:unwanted, ["Unhapy", "café"])])
  "birth Happy BIRTHDAY"        => :refused([:in_both(["Happy", "BIRTHDAY"])])
}

test "a refusal has the faults of both fields" {
  expect read("", "tomcat wildcat") == :refused([:no_words])
  expect read("", "Xq") == :refused([:no_words, :unlisted(:unwanted, ["Xq"])])
  expect read("cat dog hen Xq", "cat a be fox owl bee Zq") == :refused([
    :too_many(:wanted),
    :unlisted(:wanted, ["Xq"]),
    :too_many(:unwanted),
    :unlisted(:unwanted, ["Zq"]),
    :in_both(["cat"]),
  ])
}

test with_word {
  "", "cat"                => "CAT"
  "dog, ", "cat"           => "dog, CAT"
  "tomcat Xq", "cat"       => "tomcat Xq CAT"
  "dog DOG hen", "cat"     => "dog DOG hen CAT"
  "dog,Cat,hen", "cat"     => "dog,Cat,hen"
  "dog hen xq", "cat"      => none
  "dog hen fox owl", "cat" => none
}

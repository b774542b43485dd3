test read {
  "Question, ANSWER question" => :words(["question", "answer"])
  " cat,dog,,hen , CAT\t"     => :words(["cat", "dog", "hen"])
  "cat\u{a0}dog"              => :words(["cat", "dog"])
  ""                          => :blank
  " , "                       => :blank
  "cat dog hen fox"           => :refused(true, [])
  "birthdays café paris"      => :refused(false, ["birthdays", "café", "paris"])
  "Paris cat PARIS"           => :refused(false, ["Paris"])
  "cat. c-at cat2"            => :refused(false, ["cat.", "c-at", "cat2"])
  "cat dog hen Xq"            => :refused(true, ["Xq"])
}

test with_word {
  "", "cat"                => "CAT"
  "dog, ", "cat"           => "dog, CAT"
  "tomcat Xq", "cat"       => "tomcat Xq CAT"
  "dog DOG hen", "cat"     => "dog DOG hen CAT"
  "dog,Cat,hen", "cat"     => "dog,Cat,hen"
  "dog hen xq", "cat"      => none
  "dog hen fox owl", "cat" => none
}

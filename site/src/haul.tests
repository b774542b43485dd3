import ./testing/census { census, weeded }
import ./testing/drafts { codes_of, words_of }
import ./testing/samples { Cuts }

fn haul_of(joints: Joints, text: Str, leg_count: Int, but_not: Str = "") -> Haul {
  :found(haul) = find(joints, words_of(text), leg_count, unwanted: words_of(but_not))
    else panic("none has {text}")
  haul
}

fn legs_used(text: Str, leg_count: Int) -> Int { haul_of(Joints(), text, leg_count).leg_count }

test legs_used {
  "question answer", 2           => 2
  "question answer", 5           => 5
  "happy birthday", 2            => 3
  "cat dog mouse", 3             => 4
  "cat dog mouse", 2             => 4
  "nimbus", 6                    => 6
  "thespian utopias shores", 2   => 6
  "godchild godlike suchlike", 3 => 2
  "godchild godlike suchlike", 4 => 4
}

fn hopeless_in(text: Str) -> List<Text> {
  :nothing(hopeless) = find(Joints(), words_of(text), 4) else panic("one has {text}")
  hopeless
}

test hopeless_in {
  "elephant birthday" => ["elephant"]
  "onyx cat elephant" => ["onyx", "elephant"]
  "elephant"          => ["elephant"]
  "beeswax tornado"   => []
}

fn answer_to(text: Str, but_not: Str, leg_count: Int) -> Text {
  match find(Joints(), words_of(text), leg_count, unwanted: words_of(but_not)) {
    :found(haul) => "{haul.showing.size} on {haul.leg_count}"
    :all_left_out => "all left out"
    :nothing(hopeless) => "hopeless: [{hopeless.join(" ")}]"
  }
}

test answer_to {
  "happy birthday", "unhappy", 3                 => "3 on 3"
  "happy birthday", "unhappy pus dried", 2       => "1 on 3"
  "happy birthday", "unhappy pus dried soppy", 3 => "6 on 4"
  "love you", "bayou", 2                         => "6 on 3"
  "beeswax", "bees", 4                           => "all left out"
  "beeswax elephant", "bees", 4                  => "hopeless: [elephant]"
  "beeswax tornado", "bees", 4                   => "hopeless: []"
}

// CAT and DOG have twelve, so their last batch is a full one.
test "batches of six go through every elephant once, and the last says that it's the last" {
  (joints, cuts) = (Joints(), Cuts())
  (text, but_not, leg_count) = each(
    ("happy birthday", "", 3),
    ("love you", "", 2),
    ("cat dog", "", 2),
    ("car pet", "", 2),
    ("happy birthday", "today pus", 3),
    ("car pet", "pets cars scar", 2),
  )
  expected = weeded(census(cuts, words_of(text), leg_count), words_of(but_not))
  var haul = haul_of(joints, text, leg_count, but_not: but_not), seen = List<Text>()
  loop {
    expect haul.showing.size == min(6, expected.size - seen.size)
    seen += codes_of(haul.showing)
    expect haul.is_all == (seen.size == expected.size)
    if haul.is_all { break }
    haul = haul.more(joints)
  }

  expect seen.sorted() == expected
  expect codes_of(haul.more(joints).showing) == codes_of(haul.showing)
}

// The first of the first six, and the last of the six that More shows.
fn first_and_twelfth(text: Str, leg_count: Int) -> (Text, Text) {
  joints = Joints()
  haul = haul_of(joints, text, leg_count)
  (codes_of(haul.showing)[0], codes_of(haul.more(joints).showing)[5])
}

// These were recorded, so that an ordinary search only changes when the word list does.
test first_and_twelfth {
  "thank you", 4     => ("you-ng.lo-unge.pl-ank.th-inner", "thank-ing.fl-u.yo-lk.wa-shout")
  "birthday", 4      => ("birth-day.pay-ment.com-pass.over-hang", "birth-day.week-end.bl-ind.rew-rote")
  "red car", 2       => ("car-eer.sh-red", "car-port.pur-red")
  "cat dog mouse", 3 => ("cat-chy.grou-nd.mou-se.lap-dog", "mouse-r.ca-t.do-g.pin-head")
  "beeswax wax", 6   => ("bees-wax.ear-ning.wa-x.si-mmer.gli-tter.clu-broom", "bees-wax.ear-rings.w-ax.overt-one.any-way.run-away")
}

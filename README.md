# How Many Legs

A maker of vanishing tricks. An elephant stands on words that are read downward, with one cut
through all her legs. Slide her feet one place, and the same letters make new words and one more
leg.

    C              C
    O T P B        O T P B
    P O O E        P O O E
    Y M T T        Y M T T
    - - - -   →    - - - - -
    C A T R          C A T R
    A T E A          A T E A
    T O R Y          T O R Y

It's a web page of HTML and SVG, written in Stet. Stet's pages are experimental, and this one has
only been tried in Chromium.

    stet run --watch    # serves it at http://127.0.0.1:8080, and needs Node 22.15 or later
    stet prove          # proves the claims
    stet test           # runs the tests, some of them in Chromium
    stet release        # writes the site to site/dist

## Using it

- **Watch.** A finished elephant slides back and forth by herself. Drag her feet, or press Slide.
  A click or a tap on a piece goes to its field.
- **Choose the letters.** Each field is a piece, and lies beside the two words that it has to make.
  Type in it, or pick from the pieces that fit, by a click or by the arrows and Enter. She can
  stand on two to six legs.
- **Mind the letters.** A piece keeps only the letters A to Z, and seven at most. If typing or
  pasting loses anything but white space, a notice says which limit was met, or both. It stays while
  you add to that piece, and goes when you cut it back, go to another field or change the elephant
  otherwise.
- **Get help.** Finish it fills the blanks round your pieces, and says if it had to replace any.
  Surprise me makes a whole new elephant. Undo takes back either.
- **Start from your words.** Put one to three in Your words, and press Enter or Find elephants. A
  press on a listed word beside the pieces adds it there. Put up to six that you don't want in But
  not. See "Finding elephants" below.
- **Show a friend.** Keep her in your herd, copy a link, or print her and cut along the line. The
  draft and the herd are saved in the browser.
- **Look at another.** An elephant from a link, a herd or a search stands in front of your draft,
  and Undo sends her away. She only takes its place if you change her. She stays in her tab whatever
  another tab does to the draft, even if the two were the same. Opening the elephant that's on the
  stage already isn't a step for Undo.
- **Mind your draft.** While she's in front of it, a warning by the fields says that changing her
  will replace it. There's none if your draft is the same as her, is all blank, or is the opening
  elephant. It takes the hint's place, stays in view while the fields are, and isn't printed.

## The rules

1. Both poses show exactly the same letters, and the slid one has exactly one more leg.
2. Every leg in each pose is a listed word, including the two ends that are left without a partner.
3. The cut goes through every standing leg, so no piece is empty.
4. The slid words are new, so none of them is also a standing word.
5. A suggestion satisfies both of the partners that it will meet.

A draft that breaks a rule is drawn standing, with its faults marked beside the fields. It can't be
slid, kept, shared or printed.

## Finding elephants

- Your words takes one to three words, in either case, with spaces or commas between them. Their
  order doesn't matter, and a word given twice counts once. With none, too many or any that isn't
  listed, the page says so and doesn't search. No letter is dropped to make a listed word.
- But not takes up to six more, typed in the same way, and Enter in either field searches. The page
  refuses if it has too many, or any that isn't listed or is also in Your words, and names those as
  they were typed. A refusal gives all that's wrong with both fields at once.
- An elephant has a word if it's a whole leg in either pose, including the two ends. Every one
  that's found is finished, has all of your words, and has none of those in But not. The draft's
  pieces play no part.
- They stand on as many legs as the one on the stage. If none does, the page uses the fewest legs
  that give one, and says how many. An elephant that's left out doesn't count for that.
- If no number of legs gives one, and But not is the cause, the page says that every elephant with
  your words has one that you left out. Otherwise it names each word that no elephant can have even
  alone, or else says that the words don't fit together. But not plays no part in those two.
- Six are shown at a time, with your words underlined. Press one to put her on the stage. More shows
  others, with both fields and the legs as they were for its own search, until it says that those
  are all that stand on that many legs. A search that fails or is refused clears the earlier ones.
- It favors familiar words, elephants that repeat no word, and a set that differs by more than one
  piece. Each six are the pick of up to 30, so they needn't be the best of all. The same words
  and legs always find the same ones, and an empty But not makes no difference to them.
- Pressing a listed word beside the pieces adds it to Your words, unless it's there already or the
  field has three others, listed or not. Those that are in the field are underlined there too.
- But not is only for Find elephants. It doesn't affect suggestions, Finish it, Surprise me or
  pressing a word.
- The page never says that there's none, that she needs other legs, or that those are all, unless
  it's true.
- Searching and looking never change your draft or your herd, and a search isn't a step for Undo.
  Both fields and the results are forgotten at a reload, and aren't in links or printouts.

## The words

The list has about 32,100 words of up to eight letters, mostly in American spelling. About 9,400 of
them have all eight. It has everyday words, with their usual plurals and endings, whether or not
they make a trick. It leaves out names, abbreviations, slurs and obscenities on purpose, though a
shortening that has become a word, such as BLOG or FRIDGE, is in. It was written for this page and
doesn't come from a dictionary, so it still lacks some real words. A search for elephants counts a
word as familiar if it was among the first 16,724, which were mostly the commoner ones.

To add a word, put it in site/src/words/headwords.txt, and its regular endings in forms.txt. Put
them all in site/src/testing/words/published.txt too. If it takes no S, name it in without_s.txt, and if it takes one but isn't a regular verb, in
without_ed.txt. Don't take a word out, since links and herds may stand on it.

## Limits

- There's one draft, which every tab shares, and Undo isn't saved. It's forgotten at a reload or
  when another tab makes a change. The herd is the way to keep an elephant.
- A suggestion beside a long run of blanks can always meet both of its partners, but may now and
  then lead to no trick. So may one with no blank beside it: on blank-POT, blank-BLOT, Top 1 is
  offered INK, which meets both partners but leaves nothing for Top 2.
- The page is made for screens at least 360 pixels wide.
- No slid word is a standing word, no piece is empty, and an unfinished draft can't be slid, kept,
  shared or printed.

## What's proved

**The trick**

- Sliding moves each foot one place, leaves the tops alone, adds exactly one leg, and keeps the
  count of every letter (legs.stet).
- An elephant counts as finished exactly when she keeps rules 2 to 4, whether she was typed, made by
  the page, or opened from a link or a herd (trick.stet).
- Only a finished elephant can be slid, kept, shared by a link, or sent to the printer by Print and
  cut (scene.stet, app.stet).
- A piece that you type keeps only the letters a to z, and up to seven of them in lower case are
  taken as they are. It keeps as many of your letters as fit, and the limit of seven counts as met
  exactly when some don't (legs.stet). That capitals count as the same letters, and telling that
  something other than a letter was lost, are only tested.

**Help with the pieces**

- A suggestion is never empty, makes a listed word with each partner that has been chosen, and makes
  no word that the other pose has. At an end of the elephant, it's a listed word by itself. If
  neither partner is blank, every such piece is offered, up to the 60 that the page lists
  (suggest.stet). What's offered beside a blank is otherwise only tested.
- Finish it keeps the number of legs, and no other trick would keep more of your pieces in their
  places. It only gives up if the words make no trick of that size (finish.stet). Its count of
  replaced pieces is of just those that you had chosen and that it changed (bench.stet).

**Finding elephants**

- A search goes ahead exactly when Your words has one to three words, But not has up to six, all are
  listed and none is in both. It's given just those words (wish.stet). Splitting a field into words,
  counting a repeated one once, and the reasons for a refusal are only tested.
- A search only says that no elephant has your words if none on two to six legs does, and then names
  exactly those that none can have alone. It only blames But not if some elephant has your words,
  and every one that does has a word that you left out (haul.stet).
- Among the elephants that aren't left out, it only uses other legs if none stands on the number
  that was asked for, and then uses the fewest that give one (haul.stet).
- It gives six different elephants, or all that are left, and says that those are all exactly when
  no other stands on that many legs. More keeps the search's words, its But not and its legs, and
  remembers all that it has shown (haul.stet).

**Your saved work**

- Only the code for editing the draft, Undo, Redo, keeping and releasing can save anything
  (app.stet). That opening a link or tapping a piece sets none of those off is only tested.
- Opening an elephant puts her in front of your draft, even if the two are the same (bench.stet).
  That she then stays there, with her address, is only tested.
- Searching, More, and pressing a picture or a listed word save nothing, so they can't change your
  saved draft or your herd (finder.stet, gallery.stet, ladder.stet).
- An elephant is saved and shared as a code, such as `cup-cake.tea-room`. Her link ends with it
  (sharing.stet). Keeping her adds just that code to the herd, unless it's there already, and
  releasing her removes just that (herd.stet). That the code is hers, and opens as the same
  elephant, is only tested.

**Checked as the page runs.** These aren't proved beforehand. If one failed, the page would report
an error and not give a wrong answer.

- What Finish it, Surprise me or a search comes up with keeps the rules.
- Each elephant that's found has all of your words and none that you left out, stands on the right
  number of legs, and hasn't been shown by that search.
- A draft has two to six legs, a piece has at most seven letters, and the strip stays between its
  two poses. These are checked wherever the compiler can't see them.

**Where the proofs stop**

- They cover what the page works out. That each control asks for the right thing, and that the page
  shows the answer truly, is only tested.
- "Listed" means in the list as the page has read it. Reading the word files and the spelling of
  each ending are only tested, and nothing checks the words against a dictionary.
- It isn't proved that the page never runs long or stops with an error.
- The proofs about what can be saved, shared or printed rest on Stet's experimental model of a page.

## What's only tested

- That the page draws what the rules worked out, since no claim covers a view or a style. Tests read
  the words back from where the letters are on the stage, in the herd and on the printout. They do
  so in both poses, on each number of legs, with pieces of one letter and of seven.
- That the printed sheet has no unfinished elephant on it, even from the browser's own Print
  command.
- That a slid elephant stands at once when she's spoiled, and that the buttons act on the elephant
  that's on the stage.
- That a link or a saved code is read back as the elephant that it was written from.
- The order of the suggestions, and what's offered beside a blank: that no piece that leads to a
  trick is ruled out, and that each has two partners that it can meet at once. The search beyond
  those is cut short if it runs long, so it may now and then let a dead end through.
- That the words make tricks of every size, and that the notice shows the count. Finish it never
  cuts its search short, so a draft that's full of repeated pieces can take it up to about a second.
  That was measured by hand.
- That the page asks with both fields and the stage's number of legs, says what the search worked
  out, and leaves the stage and Undo alone. That a pressed word is added to Your words, and which
  elephants are favored. The search is also compared with a plain census, mostly on two and three
  legs, with and without words left out.
- That a search finds the same elephants for as long as the words stay the same. Tests have a few
  recorded searches.
- A search never gives up early, and no bound on its time is proved. Some thousands of ordinary and
  awkward ones were timed by hand. In Chromium, one on six legs takes about half a second with But
  not empty, and the slowest of 800 took 1.2. With a But not that was contrived to be slow, the
  worst took 1.4 to 1.6 seconds. More takes about as long as its search.
- That a sample of everyday words is listed, and that every headword has its S, ED and ING where
  they fit, unless it's named as not taking them. Which words take them was judged by hand.
- That none of the published words has gone, so that every elephant made from them is still
  finished. Those are kept in site/src/testing/words/published.txt.
- That opening a link or an elephant from a herd leaves your draft alone, and that Undo, Redo and a
  stray Enter do too while you look at her.
- That a tap acts only on what was under the finger, and does what a mouse's click does. Tests tap
  every piece in both poses on six screens, each foot while the strip glides, and each kind of
  control. That's on Chromium's emulated touch screen, and no real phone has been tried.
- When the warning about your draft and the notices about lost letters show, and that the fields
  stay put as you type.
- Dragging, Undo, saving, two tabs at once, and the layout on a phone. That includes that no line of
  an elephant's words begins with a dot.

## The code

It's all in site/src, with each file's tests beside it. The lemmas about the searches are in
site/src/proofs, and the scripts that try the strip's glide in Chromium are in site/test.

| | |
|-|-|
| The rules | lexicon, legs, draft, trick, scene, notation |
| The searches | joints, chains, lookahead, suggest, finish |
| Finding elephants | wish, routes, hunt, variety, haul |
| The state | bench, show, herd |
| The drawing | layout, figure, picture |
| The page | app, stage, workshop, finder, notices, ladder, tools, sharing, gallery, printout, word_list |

It uses Stet's look, icons, toasts, combobox list and undo. It leaves out extra/sortable, since the
legs can't be reordered, and its `dragging`, which has a finger rest before it lifts a thing, where
the strip has to follow at once. Your words and But not are plain fields, and not the combobox's
MultiSelect, since they have to keep whatever is typed, and Enter has to search. The notices by the
fields aren't toasts, since they have to be beside the fields, and go as soon as they stop being
true. The page is always light, like a printed poster.

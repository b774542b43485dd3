# How Many Legs

How Many Legs is a web page for making vanishing tricks out of words. An elephant stands on words
that are read downward, with one cut through all her legs. Slide her feet one place, and the same
letters make new words and one more leg.

    C              C
    O T P B        O T P B
    P O O E        P O O E
    Y M T T        Y M T T
    - - - -   →    - - - - -
    C A T R          C A T R
    A T E A          A T E A
    T O R Y          T O R Y

## Starting it

The page is HTML and SVG, written in Stet. You need Stet, and Node 22.15 or later. Run this in the
project's folder, and open http://127.0.0.1:8080.

    stet run --watch

Stet's pages are experimental, and this one has only been tried in Chromium. It's made for screens
at least 360 pixels wide. To put it on a host, run `stet release`, which writes it to site/dist.

## Making an elephant

Each leg has two *pieces*: a top above the cut, and a foot below it. Each piece has a field, which
lies beside the two words that it has to make. From the elephant that the page opens with, try this.

1. Press Start afresh, and then press the minus button twice, to leave two legs.
2. Type CUP in Top 1, CAKE in Foot 1 and TEA in Top 2. Tab goes from each field to the next.
3. Go to Foot 2, where the page suggests 16 pieces that fit, and press ROOM.
4. She now stands on CUPCAKE and TEAROOM. Three seconds later she slides by herself, and stands on
   CUP, TEACAKE and ROOM.

You can also start from words that you like. With her still on the stage, type LOVE YOU in Your
words and press Enter. The page finds three elephants, and one of them slides from LOVED and BAYOU
to LOVE, BAD and YOU. Press one to put her on the stage.

Once you have one, keep her in your herd, copy a link to her, or print her and cut along the line.

## The rules

### The trick

1. Both poses show exactly the same letters, and the slid one has exactly one more leg.
2. Every leg in each pose is a listed word, including the two ends that are left without a partner.
3. The cut goes through every standing leg, so no piece is empty.
4. The slid words are new, so none of them is also a standing word.

An elephant stands on two to six legs, and is *finished* when she keeps these rules. She then slides
back and forth by herself, and you can drag her feet or press Slide. A draft that breaks a rule is
drawn standing, with its faults marked beside the fields, and can't be slid, kept, shared or
printed.

### The pieces

- A click or a tap on a piece in the picture goes to its field. Type there, or pick a suggestion by
  a click, or by the arrows and Enter.
- A piece keeps only the letters A to Z, and seven at most. If typing or pasting loses anything but
  white space, a notice says which limit was met, or both. It stays while you add to that piece, and
  goes when you cut it back, go to another field or change the elephant otherwise.
- The page lists up to 60 suggestions, and each satisfies both of the partners that it will meet.
  One may still lead to no trick, whether it's beside a long run of blanks or beside none. On
  blank-POT, blank-BLOT, Top 1 is offered INK, which leaves nothing for Top 2.
- Finish it fills the blanks round your pieces, and says if it had to replace any. It never cuts its
  search short, so it can take a second. Surprise me makes a whole new elephant. Undo takes back
  either.

### Your draft and your herd

- The draft and the herd are saved in the browser. There's one draft, which every tab shares, so the
  herd is the way to keep an elephant.
- Undo isn't saved. It's forgotten at a reload, or when another tab changes the draft.
- An elephant that you open from a link, a herd or a search is a *guest*. She stands in front of
  your draft, and only takes its place if you change her. She stays in her tab whatever another tab
  does to the draft, even if the two were the same.
- Undo sends a guest away. Opening the elephant that's on the stage already isn't a step for Undo.
- While a guest is in front of your draft, a warning by the fields says that changing her will
  replace it. There's none if your draft is the same as her, is all blank, or is the opening
  elephant. It takes the hint's place, stays in view while the fields are, and isn't printed.

### Finding elephants

- Your words takes one to three words, and But not takes up to six that you don't want. Type them in
  either case, with spaces or commas between them. Their order doesn't matter, and a word given
  twice counts once. Press Find elephants to search, or Enter in either field.
- The page refuses to search if Your words is empty, a field has too many words, or a word isn't
  listed or is in both fields. It gives all that's wrong at once, and names the words as they were
  typed. No letter is dropped to make a listed word.
- Pressing a listed word beside the pieces adds it to Your words, unless it's there already or the
  field has three others, listed or not. Those that are in the field are underlined there too.
- An elephant has a word if it's a whole leg in either pose, including the two ends. Every one
  that's found is finished, has all of your words, and has none of those in But not. The draft's
  pieces play no part.
- They stand on as many legs as the one on the stage. If none does, the page uses the fewest legs
  that give one, and says how many. An elephant that's left out doesn't count for that.
- If no number of legs gives one, and But not is the cause, the page says that every elephant with
  your words has one that you left out. Otherwise it names each word that no elephant can have even
  alone, or else says that the words don't fit together. But not plays no part in those two.
- Six are shown at a time, with your words underlined. More shows others, with both fields and the
  legs as they were for its own search, until it says that those are all that stand on that many
  legs. A search that fails or is refused clears the earlier ones.
- The page never says that there's none, that she needs other legs, or that those are all, unless
  it's true. So a search never gives up early, and an awkward one can take a second or two.
- It favors familiar words, elephants that repeat no word, and a set that differs by more than one
  piece. Each six are the pick of up to 30, so they needn't be the best of all. The same words and
  legs always find the same ones, and an empty But not makes no difference to them.
- But not doesn't affect suggestions, Finish it, Surprise me or pressing a word.
- Searching and looking never change your draft or your herd, and a search isn't a step for Undo.
  Both fields and the results are forgotten at a reload, and aren't in links or printouts.

### The words

The list has about 32,100 everyday words of up to eight letters, mostly in American spelling. It has
their usual plurals and endings, whether or not they make a trick. It leaves out names,
abbreviations, slurs and obscenities on purpose, though a shortening that has become a word, such as
BLOG or FRIDGE, is in. It doesn't come from a dictionary, so it lacks some real words. About half of
its words, mostly the commoner ones, count as familiar. No word is ever taken out, since links and
herds may stand on it.

## What's proved

Stet proves these for every input. They're about what the page works out, and "listed" means in the
list as the page has read it. Those about saving, sharing and printing rest on Stet's experimental
model of a page.

**The trick**

- Sliding moves each foot one place, leaves the tops alone, adds exactly one leg, and keeps the
  count of every letter (legs.stet).
- An elephant counts as finished exactly when she keeps rules 2 to 4, whether she was typed, made by
  the page, or opened from a link or a herd (trick.stet).
- Only a finished elephant can be slid, kept, shared by a link, or sent to the printer by Print and
  cut (scene.stet, app.stet).

**The pieces**

- A piece that you type keeps only the letters a to z, and up to seven of them in lower case are
  taken as they are. It keeps as many of your letters as fit, and a text meets the limit of seven
  exactly when some don't (typing.stet).
- A suggestion is never empty, makes a listed word with each partner that has been chosen, and makes
  no word that the other pose has. At an end of the elephant, it's a listed word by itself. If
  neither partner is blank, every such piece is offered, until the list is full (suggest.stet).
- Finish it keeps the number of legs, and no other trick would keep more of your pieces in their
  places. It only gives up if the words make no trick of that size (finish.stet). Its count of
  replaced pieces is of just those that you had chosen and that it changed (tools.stet).

**Finding elephants**

- The two fields are accepted exactly when Your words has one to three words, But not has up to six,
  all are listed and none is in both. They're read as just those words (wish.stet).
- A search only says that no elephant has your words if none on two to six legs does, and then names
  exactly those that none can have alone. It only blames But not if some elephant has your words,
  and every one that does has a word that you left out (haul.stet).
- Among the elephants that aren't left out, it only uses other legs if none stands on the number
  that was asked for, and then uses the fewest that give one (haul.stet).
- It gives six different elephants, or all that are left, and says that those are all exactly when
  no other stands on that many legs. More keeps the search's words, its But not and its legs, and
  remembers all that it has shown (haul.stet).

**Your saved work**

- Only the code for editing the draft, Undo, Redo, keeping and releasing can save anything
  (app.stet). Searching, More, and pressing a picture in a herd or a search, or a listed word, save
  nothing (finder.stet, gallery.stet, ladder.stet).
- Opening an elephant puts her in front of your draft, even if the two are the same (bench.stet).
- An elephant is saved and shared as a code, such as `cup-cake.tea-room`, and her link ends with it
  (sharing.stet). Keeping her adds just that code to the herd, unless it's there already, and
  releasing her removes just that (herd.stet).

## What's checked on every call

If one of these checks failed, the page would report an error and not give a wrong answer.

- What Finish it, Surprise me or a search comes up with keeps the rules.
- Each elephant that's found has all of your words and none that you left out, stands on the right
  number of legs, and hasn't been shown by that search.
- A draft has two to six legs, a piece has at most seven letters, and the strip stays between its
  two poses. These are checked wherever the compiler can't see that they hold.

## What's only tested

**The page.** No proof covers a view or a style, so tests check that each control asks for the right
thing, and that the page shows the answer truly. They read the words back from where the letters are
on the stage, in the herd and on the printout, in both poses and on each number of legs. They check
that a spoiled elephant stands at once, and that even the browser's own Print command prints no
unfinished one. They cover dragging, the layout on a phone, when the warning and the notices show,
and that the fields stay put as you type and no line of words begins with a dot. They check that a
tap does just what a click does, though only on Chromium's emulated touch screen.

**The pieces.** Tests check that capitals count as the same letters, and that losing something other
than a letter is told. They check the order of the suggestions. Beside a blank, they check that no
piece that leads to a trick is ruled out, and that each has two partners that it can meet at once.
They also show that the words make tricks of every size.

**Finding elephants.** Tests check how a field is split into words, the reasons for a refusal, and
which elephants are favored. They check that a search leaves the stage and Undo alone, and that a
pressed word is added to Your words. They compare the search with a plain census, mostly on two and
three legs, and with a few recorded answers.

**Your saved work.** Tests check that a link or a saved code opens as the elephant that it was
written from. They check that opening a link, tapping a piece or looking at a guest leaves your
draft alone, and that a guest stays in her tab with her address. They cover Undo, and two tabs at
once.

**The words.** Tests check that the word files are read, that no word has been taken out, and that a
sample of everyday words is listed. They check that each headword has its S, ED and ING where they
fit, rightly spelled, unless it's named as not taking them. That naming was done by hand, and
nothing checks the words against a dictionary.

It isn't proved that the page never runs long or stops with an error.

## Working on it

    stet prove             # proves the claims
    stet test --scripts    # runs the tests, some of them in Chromium

The code is in site/src, with each file's tests beside it.

| Part | Files |
|-|-|
| The rules | lexicon, legs, draft, trick, scene, notation, typing |
| Help with the pieces | joints, chains, bars, lookahead, suggest, finish |
| Finding elephants | wish, routes, hunt, variety, haul, wording |
| The state | bench, selection, index, show, herd |
| The drawing | layout, figure, picture |
| The page | app, stage, workshop, finder, notices, ladder, tools, sharing, gallery, printout, word_list |

The lemmas about the searches are in site/src/proofs, and the words that the page reads are in
site/src/words. What only the tests use is in site/src/testing, which has their helpers, their slow
models and their own word files. The scripts in site/test try what a page test can't, which is the
strip's glide and a refused clipboard.

To add a word, put it in words/headwords.txt, and its regular endings in words/forms.txt. Copy them
to testing/words/published.txt, which guards against taking one out, and raise its count in
lexicon.tests. If the word takes no S, name it in testing/words/without_s.txt, and if it takes one
but isn't a regular verb, in without_ed.txt. A word is familiar if it's in words/familiar.txt.

The page uses Stet's look, icons, toasts, combobox list and undo, and is always light, like a
printed poster. It leaves out extra/sortable, since the legs can't be reordered, and its `dragging`,
which has a finger rest before it lifts a thing, where the strip has to follow at once. Your words
and But not are plain fields, and not the combobox's MultiSelect, since they have to keep whatever
is typed, and Enter has to search. The notices aren't toasts, since they have to be beside the
fields, and go as soon as they stop being true.

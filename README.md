# How Many Legs

A maker of vanishing tricks. An elephant stands on words that are read downward, with one cut
through all her legs. Slide her feet one place, and the same letters make new words and one more leg.

    C              C
    O T P B        O T P B
    P O O E        P O O E
    Y M T T        Y M T T
    - - - -   →    - - - - -
    C A T R          C A T R
    A T E A          A T E A
    T O R Y          T O R Y

It's a web page of HTML and SVG, written in Stet. Stet's pages are experimental, and this one has
only been tried in Chromium.

    stet run --watch    # serves it at http://127.0.0.1:8080, and needs Node 22.15 or later
    stet prove          # proves the claims
    stet test           # runs the tests, some of them in Chromium
    stet release        # writes the site to site/dist

## Using it

- **Watch.** A finished elephant slides back and forth by herself. Drag her feet, or press Slide.
- **Choose the letters.** Each field is a piece, and lies beside the two words that it has to make.
  Type in it, or pick from the pieces that fit, by a click or by the arrows and Enter. She can
  stand on two to six legs.
- **Get help.** Finish it fills the blanks round your pieces, and says if it had to replace any.
  Surprise me makes a whole new elephant. Undo takes back either.
- **Show a friend.** Keep her in your herd, copy a link, or print her and cut along the line. The
  draft and the herd are saved in the browser.

## The rules

1. Both poses show exactly the same letters, and the slid one has exactly one more leg.
2. Every leg in each pose is a listed word, including the two ends that are left without a partner.
3. The cut goes through every standing leg, so no piece is empty.
4. The slid words are new, so none of them is also a standing word.
5. A suggestion satisfies both of the partners that it will meet.

A draft that breaks a rule is drawn standing, with its faults marked beside the fields. It can't be
slid, kept, shared or printed.

The list has about 16,700 words of up to eight letters, mostly in American spelling. It was written
for this page, so it lacks some real words. To add one, put it in site/src/words/headwords.txt.

## What's proved

- Sliding moves each foot one place, leaves the tops alone, adds exactly one leg, and keeps the
  count of every letter (legs.stet). This holds for any legs.
- A draft counts as finished exactly when it keeps rules 2 to 4, and no code can make a finished
  `Trick` that doesn't (trick.stet). That includes Finish it, Surprise me, links and saved herds.
- A suggestion is never empty, and makes a listed word with each partner that has been chosen. At an
  end of the elephant, it's a listed word by itself (suggest.stet).

In those claims, "listed" means that `lexicon.is_listed` says so. Reading the word files is only
tested, and nothing checks them against a dictionary. The claims are about calls that return, and
it isn't proved that none panics.

## What's only tested

- That the page draws what the rules worked out, and slides, keeps, shares and prints only a
  finished elephant. Tests read the words back from where the letters are on the screen.
- That every piece that fits between two chosen partners is found. The page lists up to 60.
- That a suggestion repeats no word, and leaves a way to fill the blanks next to it. That search is
  cut short if it runs long, so it may now and then let a dead end through.
- That Finish it finds a trick, and replaces no more of your pieces than it has to.
- Dragging, Undo, links, saving, two tabs at once, and the layout on a phone.

## The code

It's all in site/src, with each file's tests beside it.

| | |
|-|-|
| The rules | lexicon, legs, draft, trick, notation |
| The searches | joints, lookahead, suggest, finish |
| The state | bench, show, herd |
| The drawing | layout, figure, picture |
| The page | app, stage, workshop, ladder, tools, sharing, gallery, printout |

It uses Stet's look, icons, toasts, combobox list and undo. It leaves out extra/sortable, since the
legs can't be reordered, and its `dragging`, which has a finger rest before it lifts a thing, where
the strip has to follow at once. It's always light, like a printed poster.

# Reviews

## 2027-01-09, at 130fb90

**No bug was found.** Legs are written TOP-FOOT, from tail to head.

### What was tried

All of it was on the built page, in Chromium. No other browser or real phone was tried.

- **The rules,** against a separate checker. On 2,655 random drafts, the page judged each rightly,
  every suggestion met its partners, and Finish it gave a trick. On 441 more, no trick would have
  kept more pieces. 445 lists of suggestions between chosen partners had all that fit, up to 60.
- **Finding elephants.** 872 searches, with and without But not, each with a More where it had one.
  No find was wrong or shown twice. Where a plain census could finish, it found none on the legs that
  a search had passed over, and it agreed with 21 searches that were run to "those are all".
- **Speed,** with some 6,000 more inputs that were varied to make them slower. Finish it and a search
  took at most 0.8 s, and suggestions 0.25 s. The 200th More was as quick as the first. The one
  contrived search, "bistro retrofit retro" but not "bisects bistros intro maestro metro profit" on
  six legs, took 1.3 s, as README.md says.
- **Saved work.** Undo and Redo round other elephants, two tabs, a frozen tab, Back, damaged links,
  damaged or full storage, releasing and bringing back, and a herd of 300.
- **Input and drawing.** Capitals, accents, an input method, typing inside a piece, double clicks,
  dragging by mouse and by touch, the printed sheet, and widths from 320 to 1280.
- **The words.** Reading the headwords and the endings that change a spelling turned up no
  misspelling or slur.

### For the owner to decide

1. **Some everyday words lack their usual endings, so real tricks are refused.** POTATO-ES, Y-AM
   should slide to POTATO, YES, AM, but POTATOES is "not listed", though POTATO and TOMATOES are.
   COMMA-S, A-GO and THREE-S, A-GO and DISMAY-ED, B-AT are refused in the same way, and Your words
   refuses ENERGIES. README.md says that words have their usual plurals and endings, but also that
   the list lacks some real words. Should the endings be gone through again?
2. **One slip on a friend's elephant can cost you your draft, with no warning.** Type MINE in Top 1,
   open `?trick=cup-cake.tea-room`, add an X to Top 1 and delete it, and reload. The draft is now
   CUP-CAKE, TEA-ROOM, and Undo is disabled. That follows README.md, but nothing on the page shows
   that a draft is behind her, and an unfinished one can't be kept in the herd. Should the page say so?
3. **A suggestion can be a dead end with no blank beside it.** On blank-POT, blank-BLOT, Top 1 is
   offered INK. It meets both partners, but then nothing fits Top 2, which needed INK itself. Of 1,032
   elephants that were built from random suggestions, 47 got stuck. README.md only warns of this
   beside a long run of blanks. Is that the same limit?
4. **On a touch screen 320 pixels wide, Redo is off the edge,** and the page scrolls sideways by 25
   pixels. It fits at 360, which is all that has been asked for.

## 2027-01-09, at 84c43fe

**Two bugs were found.** This review looked where the one above didn't. All of it was on the built
page, in Chromium, with its emulated touch screen. No other browser or real phone was tried.

### Bugs, worst first

1. **On a phone, tapping a piece of the elephant can wipe the draft.**
   - *Input.* On a touch screen of 390 by 844, open the page, and while she stands, tap the middle of
     TOM, on her second leg in the picture.
   - *Right answer.* The field Top 2 gets the focus and nothing changes. A mouse does that in a
     window of the same size, and stage.tests has "a click on a piece goes to its field". README.md
     says that looking never changes your draft.
   - *What happened.* The page jumped down to the fields, and the same tap pressed Start afresh,
     which was now under the finger. Every piece was blanked, and the blank draft was saved with no
     message. Undo brings it back, but only until a reload.
   - *On a friend's elephant, it wipes the draft behind her.* Type MINE in Top 1, open
     `?trick=wild-cat.tom-ato.pot-ter.bet-ray`, tap TOM, and reload. The draft is blank, the address
     has lost her, and Undo is disabled.
   - *How often.* Each of the 64 pieces of the circus's herd was tapped once at 390 by 844. Twelve
     taps blanked the draft, 31 put a word in Your words, and none left the focus in its field.
   - *Other sizes,* with COPY-CAT, TOM-ATO, POT-TER, BET-RAY. At 360 by 640, tapping COPY blanks the
     draft, as does CAT at 412 by 915 and TOM at 768 by 1024. At 844 by 390, tapping RAY picks a
     suggestion, and saves BET-RAYS. At 1180 by 820 nothing is pressed, but no field keeps the focus.
   - *To see it,* use DevTools' `Input.dispatchTouchEvent`, held for 10 to 350 ms, or
     `Input.emulateTouchFromMouseEvent`. `Input.synthesizeTapGesture` doesn't show it, since it
     made no click here even on Slide.
2. **A link to your own draft loses its elephant when another tab goes on.** This one is minor.
   - *Input.* Type WILD in Top 1, and open her link, `?trick=wild-cat.tom-ato.pot-ter.bet-ray`, in a
     second tab. Press Start afresh in the first tab.
   - *Right answer.* The second tab still shows her. README.md says that an elephant from a link
     stands in front of your draft, and she does stay if the draft had BOB in Top 1 instead.
   - *What happened.* The second tab went blank too, its address lost `?trick=`, and its Undo was
     disabled. A reload didn't bring her back. The first tab's Undo was still enabled.

### What else was tried, with nothing wrong

- **Suggestions beside a blank,** against a separate checker, on 631 drafts. Each of the 28,645 that
  were offered could meet both partners at once, and showed the right words. No list of under 60
  lacked a piece that the checker could carry on from.
- **Searches for one word,** for 10,627 of the listed words, on two, three, five or six legs. Every
  elephant that was drawn kept the rules and had the word. The checker agreed with all 119 that
  found none.
- **Both fields.** The searches in the ticket's cases, Unicode spaces, markup, and 50,000 words.
- **The endings that the first review didn't read:** the plain EDs and plurals, and the ERs and ESTs.
  None was misspelled, though VERMINS and ELATIONS are doubtful.
- **Links and saving.** A site in a subfolder, links with other parameters, a refused clipboard,
  storage that's blocked altogether, Ctrl+Z, and releasing six elephants and bringing them all back.
- **Drawing.** Dark mode, forced colors, a drag that ends outside the window or with another button,
  and spoiling her during a drag. The printout is one page on A4 and Letter, either way up.

There's nothing new for the owner to decide. The four questions above are still open.

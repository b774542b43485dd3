# Reviews

## 2027-01-09, at 130fb90

**No bug was found.** Legs are written TOP-FOOT, from tail to head.

### What was tried

All of it was on the built page, in Chromium. No other browser or real phone was tried.

- **The rules,** against a separate checker. On 2,655 random drafts, the page judged each rightly,
  every suggestion met its partners, and Finish it gave a trick. On 441 more, no trick would have
  kept more pieces. 445 lists of suggestions between chosen partners had all that fit, up to 60.
- **Finding elephants.** 872 searches, with and without But not, each with a More where it had one.
  No find was wrong or shown twice. Where a plain census could finish, it found none on the legs that
  a search had passed over, and it agreed with 21 searches that were run to "those are all".
- **Speed,** with some 6,000 more inputs that were varied to make them slower. Finish it and a search
  took at most 0.8 s, and suggestions 0.25 s. The 200th More was as quick as the first. The one
  contrived search, "bistro retrofit retro" but not "bisects bistros intro maestro metro profit" on
  six legs, took 1.3 s, as README.md says.
- **Saved work.** Undo and Redo round other elephants, two tabs, a frozen tab, Back, damaged links,
  damaged or full storage, releasing and bringing back, and a herd of 300.
- **Input and drawing.** Capitals, accents, an input method, typing inside a piece, double clicks,
  dragging by mouse and by touch, the printed sheet, and widths from 320 to 1280.
- **The words.** Reading the headwords and the endings that change a spelling turned up no
  misspelling or slur.

### For the owner to decide

1. **Some everyday words lack their usual endings, so real tricks are refused.** POTATO-ES, Y-AM
   should slide to POTATO, YES, AM, but POTATOES is "not listed", though POTATO and TOMATOES are.
   COMMA-S, A-GO and THREE-S, A-GO and DISMAY-ED, B-AT are refused in the same way, and Your words
   refuses ENERGIES. README.md says that words have their usual plurals and endings, but also that
   the list lacks some real words. Should the endings be gone through again?
2. **One slip on a friend's elephant can cost you your draft, with no warning.** Type MINE in Top 1,
   open `?trick=cup-cake.tea-room`, add an X to Top 1 and delete it, and reload. The draft is now
   CUP-CAKE, TEA-ROOM, and Undo is disabled. That follows README.md, but nothing on the page shows
   that a draft is behind her, and an unfinished one can't be kept in the herd. Should the page say so?
3. **A suggestion can be a dead end with no blank beside it.** On blank-POT, blank-BLOT, Top 1 is
   offered INK. It meets both partners, but then nothing fits Top 2, which needed INK itself. Of 1,032
   elephants that were built from random suggestions, 47 got stuck. README.md only warns of this
   beside a long run of blanks. Is that the same limit?
4. **On a touch screen 320 pixels wide, Redo is off the edge,** and the page scrolls sideways by 25
   pixels. It fits at 360, which is all that has been asked for.

# Reviews

## 2027-01-09, at 5bf91d1
There are two small bugs. I found no wrong seconds, misplaced strip or panic.

Lines below have 4 measures of 4 beats at tempo 60, and no rests unless they're given. The paper and turning times are the defaults.

### Bugs
1. **`j` and `k` do nothing in the list of repeats, so `d` or `e` then acts on another repeat.**
   - Input: open a copy of examples/sonatina.json, and press `r`, `j`, `d`.
   - Right answer: the second repeat, 2:8→1, is deleted, as it is by `r`, ↓, `d`. README.md says "h, j, k and l work as the arrows do", and they do among the lines and the proposals.
   - What it did: the highlight stayed put, and the first repeat, 1:14→0, was deleted and the part saved. Likewise `r`, ↓, `k`, `d` deletes the second and not the first. Esc and `u` bring it back, until the editor quits.
2. **Only ASCII spaces are dropped around a typed title.**
   - Input: press `m`, and type `Vif` between an ideographic space (U+3000) and a no-break space (U+00A0). Or type U+3000 alone over a title, as a Japanese keyboard's space bar does.
   - Right answer: `Vif`, and no title. NOTES.md says "Spaces around a typed title are dropped", and README.md says that a space clears one.
   - What it did: it saved the spaces in the title, both times.

### For the owner to decide
The first three are gaps that README.md or NOTES.md names. Each can call a turn safe when the player hasn't time for it.

1. **A cut inside a repeat's typed rest lets that rest be spent twice.** Three lines are on pages 1, 1 and 2, with a repeat m.7→1 whose Rest before is typed as 4. Cut line 2 after measure 6 with 4 after, and press →. The one 4-second rest now serves the turn 1→2 (4.0/3.0) and the repeat (4.0/4.0), and the screen says "Every turn has time". The player needs 7 seconds. This is the very job that `x` is for, and there's no notice. Should the cut warn, or should the turn come off the typed rest?
2. **Two repeats in one rest each get all of it.** Four lines are on pages 2, 2, 4 and 4, and the first two close with 4 beats. A dal segno goes m.12→4, and a skip to the coda m.4→13. Both show 4.0/4.0, and "Every turn has time", but the player makes both turns in the 4 seconds of measure 4.
3. **A typed rest can be longer than all the music.** Two lines, 32 beats in all, are on pages 1 and 2. A repeat m.8→1 accepts 40 as its Rest before, and is safe at 40.0/4.0. So a slip for 4.0 goes unnoticed.
4. **A file that's replaced after the last save isn't noticed at `q`.** Slide a strip, let it save, have another program overwrite the file, and quit. The exit code is 0, there's no message or `.unsaved` copy, and the arrangement on the screen is gone. The same goes for a file that's deleted. One more change before `q` would have kept it.

The open question in NOTES.md behaves as it says, and can only cost a turn time.

### What I tried, all with the built program
- 200 sessions of 60 random steps (slides, blank pages, foldouts, line forms, cuts, movements, new repeats, undo and redo), at three screen sizes. The saved file, and the sheet's pages, measures and tops, matched a separate model every time.
- The last proposal for 600 parts of 4 to 8 lines, with repeats, typed rests and pauses, against every choice of turns. It always had the fewest tight turns and the least missing time.
- About 50 odd files: empty, cut short, doubled, with repeated or misplaced fields, extreme numbers, and titles in several scripts. Odd answers in forms, pasted text, page 9,999, and resizing from 1 by 1 to 300 by 80 with dialogs open.
- Saving through links, to a missing folder, under long and non-UTF-8 names, from two editors at once, over a file that was replaced or deleted, and on four signals and Ctrl-C. Saving through a hard link leaves the file's other name with the old part.
- Parts of 10,000 lines with up to 3,000 repeats, and with 1 mm lines on 2,000 mm paper. Each was opened, arranged and saved in under 2 seconds.

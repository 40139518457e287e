# Reviews

## 2027-01-09, at 5bf91d1
There are two small bugs. I found no wrong seconds, misplaced strip or panic.

Lines below have 4 measures of 4 beats at tempo 60, and no rests unless they're given. The paper and turning times are the defaults.

### Bugs
1. **`j` and `k` do nothing in the list of repeats, so `d` or `e` then acts on another repeat.**
   - Input: open a copy of examples/sonatina.json, and press `r`, `j`, `d`.
   - Right answer: the second repeat, 2:8→1, is deleted, as it is by `r`, ↓, `d`. README.md says "h, j, k and l work as the arrows do", and they do among the lines and the proposals.
   - What it did: the highlight stayed put, and the first repeat, 1:14→0, was deleted and the part saved. Likewise `r`, ↓, `k`, `d` deletes the second and not the first. Esc and `u` bring it back, until the editor quits.
2. **Only ASCII spaces are dropped around a typed title.**
   - Input: press `m`, and type `Vif` between an ideographic space (U+3000) and a no-break space (U+00A0). Or type U+3000 alone over a title, as a Japanese keyboard's space bar does.
   - Right answer: `Vif`, and no title. NOTES.md says "Spaces around a typed title are dropped", and README.md says that a space clears one.
   - What it did: it saved the spaces in the title, both times.

### For the owner to decide
The first three are gaps that README.md or NOTES.md names. Each can call a turn safe when the player hasn't time for it.

1. **A cut inside a repeat's typed rest lets that rest be spent twice.** Three lines are on pages 1, 1 and 2, with a repeat m.7→1 whose Rest before is typed as 4. Cut line 2 after measure 6 with 4 after, and press →. The one 4-second rest now serves the turn 1→2 (4.0/3.0) and the repeat (4.0/4.0), and the screen says "Every turn has time". The player needs 7 seconds. This is the very job that `x` is for, and there's no notice. Should the cut warn, or should the turn come off the typed rest?
2. **Two repeats in one rest each get all of it.** Four lines are on pages 2, 2, 4 and 4, and the first two close with 4 beats. A dal segno goes m.12→4, and a skip to the coda m.4→13. Both show 4.0/4.0, and "Every turn has time", but the player makes both turns in the 4 seconds of measure 4.
3. **A typed rest can be longer than all the music.** Two lines, 32 beats in all, are on pages 1 and 2. A repeat m.8→1 accepts 40 as its Rest before, and is safe at 40.0/4.0. So a slip for 4.0 goes unnoticed.
4. **A file that's replaced after the last save isn't noticed at `q`.** Slide a strip, let it save, have another program overwrite the file, and quit. The exit code is 0, there's no message or `.unsaved` copy, and the arrangement on the screen is gone. The same goes for a file that's deleted. One more change before `q` would have kept it.

The open question in NOTES.md behaves as it says, and can only cost a turn time.

### What I tried, all with the built program
- 200 sessions of 60 random steps (slides, blank pages, foldouts, line forms, cuts, movements, new repeats, undo and redo), at three screen sizes. The saved file, and the sheet's pages, measures and tops, matched a separate model every time.
- The last proposal for 600 parts of 4 to 8 lines, with repeats, typed rests and pauses, against every choice of turns. It always had the fewest tight turns and the least missing time.
- About 50 odd files: empty, cut short, doubled, with repeated or misplaced fields, extreme numbers, and titles in several scripts. Odd answers in forms, pasted text, page 9,999, and resizing from 1 by 1 to 300 by 80 with dialogs open.
- Saving through links, to a missing folder, under long and non-UTF-8 names, from two editors at once, over a file that was replaced or deleted, and on four signals and Ctrl-C. Saving through a hard link leaves the file's other name with the old part.
- Parts of 10,000 lines with up to 3,000 repeats, and with 1 mm lines on 2,000 mm paper. Each was opened, arranged and saved in under 2 seconds.

## 2027-01-09, second review, at da1f475
There are three more bugs, none of them in the seconds or the proposals. The code hasn't changed since the review above, so its findings are still open. Lines are as described there.

### Bugs
1. **An Alt key in a form throws the form away, and the typing then runs as commands, which can delete a line.**
   - Input: three lines are on pages 1, 1 and 2. Press `m`, type `Allegro`, press Alt-Backspace to rub the word out (bytes `1b 7f`), and type `Andante`.
   - Right answer: the word is rubbed out, or the key is ignored. Either way the form stays open and the part is unchanged, since neither Enter nor Esc was pressed.
   - What it did: the form closed, the `d` of `Andante` deleted line 2, and the `a` opened a new line's form and cleared the notice of the deletion. The part was saved with two lines. Esc and `u` bring the line back, if the editor notices before quitting.
   - One key is enough. In a form, Alt-D (`1b 64`) deletes the selected line. Alt-B (`1b 62`) inserts a blank page and Alt-F (`1b 66`) adds a foldout, both with no notice. These are the usual keys for deleting a word and moving by words.
2. **A run that can't open the screen still rewrites the file, and drops tops that were set by hand without saying so.**
   - Input: a file has two lines on page 1, with `"side": "right"` and tops of 60 and 150. Forget `--sheet`, and run `tmp/main part.json > sheet.txt`.
   - Right answer: the file is left alone, or the editor is told that its strips were restacked. NOTES.md says "The editor is told, and the screen saves them".
   - What it did: it printed only "can't use the terminal" and exited with 1, but the file's tops were now 15 and 43. The next session shows no notice either, so the editor is never told. `| cat` and `< /dev/null` do the same. A test in src/main.tests expects this save, but checks no notice.
3. **A notice hides a failed save.** This one is small.
   - Input: open a part of four lines, have another program overwrite its file, press `d`, and wait.
   - Right answer: "Not saved" appears. NOTES.md says "A save that fails is shown".
   - What it did: it showed only "Line 1 is deleted. Press u to bring it back." The failure appeared at the next key, and `q` did write the copy.

### For the owner to decide
NOTES.md names both gaps. Each can call a turn safe when the player hasn't time for it.

1. **A pickup is timed as a whole measure.** Two lines are on pages 1 and 2, and line 2 begins an attacca movement with a first measure of 0. The player rests through its pickup of one beat, so the editor types `1m` as its opening rest. The turn shows 4.0/3.0 and "Every turn has time", but the player has 1 second. A silent line with a pickup is too long in the same way. Should a movement say how long its pickup is, or README.md say to type such a rest in beats?
2. **A repeat needs the same time however far it goes.** Eleven lines, each closing with 4 beats, are on pages 1, 3, and so on to 21. A da capo m.44→1 is safe at 4.0/4.0 across ten leaves, while an ordinary turn across two leaves needs 6.0. That assumes a tab, which the sheet doesn't ask for.

### What I tried, all with the built program
- 450 parts of 7 to 12 lines with mixed tempos and meters, after random slides, blank pages and foldouts. 150 of them were mostly rests, with up to 40 overlapping repeats. The screen's list of turns and its strips' seconds matched a separate model. Every proposal, and not just the last, matched brute force on tight turns, missing time, foldouts, blank pages and spreads. Accepting one saved an arrangement with just those figures.
- Ctrl-Z with a change unsaved, followed by `fg`, `kill`, leaving the shell or closing the terminal. The work was always saved or copied. SIGUSR1 and SIGALRM kill the program outright, with no copy.
- Saving while a key is held, with a dialog open, and past a limit on file size, which left the old file whole. A file keeps its permissions. I ran as root, so I couldn't try one that may not be written.
- Rests such as `1,5`, `.5`, `1m2` and `1 1/2`, and titles with joiners and variation selectors. Files with a byte order mark, in UTF-16, from a pipe, and the project's first sample file. A repeat that's written twice in a file is listed and counted as two turns.
- The highlight in a list of 19 repeats, the focus in a reopened form, long numbers on a spread with a foldout at 80 by 24, and proposals for 2,000 silent lines.

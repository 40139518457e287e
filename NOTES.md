# Notes

## Open questions
None.

## Rules that must always hold
1. Every line appears exactly once, and in musical order.
2. Every strip fits between its page's margins, and never covers another.
3. Every real turn is checked, including one that a repeat sends me across. Moving to a facing page or a foldout costs nothing.
4. A turn's seconds never include time when I'm playing, or a pause that I don't have at that turn.
5. Every turn is given the rest that I listed around it, at any tempo. That rest stops at a repeat's sign or landing, and is shared with the ordinary turns that are made in it. So a repeat that's called safe has time for itself and for every ordinary turn in its listed rest, whether or not I typed that rest.
6. A proposal never changes my music, and never gives me more tight turns.
7. My work isn't lost. The positions that are saved are the ones that I saw, and a session that has saved ends with my last arrangement in the file or its copy, or tells me that it couldn't. No file that something else wrote is overwritten.
8. A repeat never leaves its movement.
9. Changing a line never changes another movement's measure numbers, or the music that its repeats fall on.
10. A cut changes no measure's number, and leaves every repeat's signs on the same music. One that's refused or canceled changes nothing.
11. Nothing that I type in a form runs as a command.

## Other rules
### Pages
- Page 1 is a right page. To start on a left page, leave page 1 blank.
- A foldout hangs from a right page, so at most three pages are in view. It stays with its spread when pages shift, and goes when the part no longer reaches it.
- Strips that no longer fit spill onto the next page. Room for a title is added to the first line's height.
- Lengths are whole millimeters, up to 2,000, and the last page is 9,999.

### Turns
- A turn takes 3 seconds for each leaf, so a blank spread takes two turns. A repeat takes 4, since the player also has to find the place, however many leaves it crosses: they're taken together, as with a tab, and the screen names both pages. Either time can be set from 0.1 to 600 seconds.
- Every line break is checked as if it were read straight through, even one just before a second ending or a coda.
- Ordinary turns in one rest share it in order, with its pauses, even if a landing lies between them. Nothing comes off them for a repeat.
- A sign at a movement's end comes before the pause, so an earlier turn doesn't have it. A landing at a movement's start comes after the pause, so a later turn doesn't have it.
- The turns that come off a repeat's rest are those from the start of its listed rest to its sign, and from its landing to the end of that rest. One at either far end counts, and one exactly at the sign or the landing doesn't. Each side is counted by itself, so where the repeated music is all rest, a turn in it is charged for both times through, and one at the sign is charged once. The same turns come off a typed rest, however short it is, and it may even outlast the music, as a pause can outlast its written beats.
- A skip's rest runs over its movement's edge into the neighbor's written rests, and is charged for a turn at that break.

### Proposals
- Proposals go by the fewest tight turns, and then by the least time that's missing. After that come the fewest foldouts, blank pages and leaves. A dearer remedy is only offered if it does better than the cheaper ones.
- A proposal leaves a page blank if its spread's lines fit on the other page.

### Lines and movements
- A line has one tempo and one meter. It has up to 9,999 measures of up to 99 beats, at a whole tempo of up to 999. Rests are in hundredths of a beat, and a pickup is one of its line's measures.
- A line that's added or inserted joins the selected line's movement, and goes on the page of the line before it if there's room, even as a movement's new first line.
- If a movement's first line is deleted, the next takes over its title, first measure and pause. Deleting its only line removes the movement, and is refused while it has a repeat.
- A rest that's typed at a cut has to fit its half as it would in a line's form, beside that half's other rest. `all` is the whole half.
- A mark between a repeat's two signs is refused, and the message names the first such repeat. `M` is refused on line 1, and on a line that begins no movement.
- A title's 40 characters are counted as a reader sees them, so an accent adds none. Line separators and marks that change the direction of text count as control characters. Only plain spaces are dropped around a typed title, so a no-break or ideographic space stays.

### Repeats
- A change that would leave a repeat past its movement's end is refused.
- The notice to check a repeat comes when adding, editing or deleting a line puts either sign on another strip, or in another measure of its strip. It names the first such repeat in the list, and counts any others. Undo and redo show no such notice.
- After a repeat is added or edited, the highlight is on that repeat. Canceling a form leaves it where it was.

### Files
- A file that's invalid, or has an unknown field, is refused and left alone. The message names an unknown field and where it is, with any control characters escaped.
- A session with nothing to save writes nothing. Restacked strips count as something to save, and as a session ends, a file that still holds the part is only read.
- However a session ends, short of being killed outright, a part that its file didn't get is printed as well as copied. The closing message names the copy, or says that it couldn't be written either. The exit code is 1, unless a signal ended the session.
- After a signal, the program has 30 seconds to finish, and is then killed outright. That happens, with no copy made, if its terminal stays open all that time but takes no output.

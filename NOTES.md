# Notes

## Open questions
None.

## Rules that must always hold
1. Every line appears exactly once, and in musical order.
2. Every strip fits between its page's margins, and never covers another.
3. Every real turn is checked, and moving to a facing page or a foldout costs nothing.
4. The seconds shown for a turn never include time when I'm playing.
5. A repeat that sends me across a turn is checked too.
6. A proposal never changes my music, and never gives me more tight turns.
7. The positions that are saved are the ones that I saw, my work isn't lost, and no file that something else wrote is overwritten.
8. Every turn is given the rest that I listed around it, at any tempo. That rest stops at a repeat's sign or landing, and is shared with the ordinary turns that are made in it.
9. If a repeat is called safe, its rest has time for it and for every ordinary turn in its listed rest, whether or not I typed that rest.
10. A repeat never leaves its movement.
11. Changing a line never changes another movement's measure numbers, or the music that its repeats fall on.
12. A turn only gets a pause that the player has at that turn.
13. A cut changes no measure's number, and leaves every repeat's signs on the same music.
14. A cut that's refused or canceled changes nothing.
15. Nothing that I type in a form runs as a command.
16. A session that has saved ends with my last arrangement in the file or its copy, or tells me that it couldn't.

## Other rules
- A turn takes 3 seconds, and a repeat 4, since the player also has to find the place. The editor can change both.
- A repeat across several leaves takes no longer. The leaves are taken together, as with a tab, and the screen names both pages.
- A foldout takes no time, since it's open before the music starts. It hangs from a right page, so at most three pages are in view.
- Proposals go by the fewest tight turns, and then by the least time that's missing. After that come the fewest foldouts, blank pages and leaves.
- Page 1 is a right page. To start on a left page, leave page 1 blank. A foldout shares its right page's number, and is written 3+.
- Strips are stacked from the top margin, a gap apart. Those that no longer fit spill onto the next page. Room for a title is added to the first line's height.
- A line has one tempo and one meter. Each movement counts from its own first measure, on the screen, on the sheet, in messages and in the file. A pickup is one of its line's measures.
- A title's 40 characters are counted as a reader sees them, so an accent adds none. Line separators and marks that change the direction of text count as control characters. Only plain spaces are dropped around a typed title, so a no-break or ideographic space stays.
- Marking, editing or joining a movement moves no strip, and leaves every sign on the same music. A mark between a repeat's two signs is refused, and the message names the first such repeat. `M` is refused on line 1, and on a line that begins no movement.
- A line that's added or inserted joins the selected line's movement, and goes on the page of the line before it if there's room, even as a movement's new first line. If a first line is deleted, the next takes over its title, first measure and pause.
- Deleting a movement's only line removes the movement, and is refused while it has a repeat. If that was movement 1, the next keeps its title and first measure, and loses its pause.
- A cut loses none of a line's rests. An opening rest that's longer than the first half fills it, and what's left opens the second. A closing rest runs back into the first half in the same way, so a silent line gives two silent halves. A rest that's typed at the cut takes the place of what ran over on that side, even if it's shorter.
- A rest that's typed at a cut has to fit its half as it would in a line's form, beside that half's other rest. `all` is the whole half.
- A pause is part of the rest at its line break, and the ordinary turns in that rest share it. A sign at a movement's end comes before the pause, so an earlier turn doesn't have it. A landing at a movement's start comes after the pause, so a later turn doesn't have it. A repeat never has any of a pause.
- A skip's rest runs over its movement's edge into the neighbor's written rests, with none of the pause, and is charged for a turn at that break.
- A turn has the whole rest around it, through any silent lines, but not past a repeat sign or back before a repeat's landing. Its seconds are added up exactly, and then rounded down to a tenth.
- A blank spread takes two turns. Where several ordinary turns, those at line breaks, fall in one rest, each has what the earlier ones leave, even if a landing lies between them. Nothing comes off them for a repeat.
- A repeat has what the ordinary turns in its rest leave, and never less than 0.0. Those are the turns from the start of its counted rest to its sign, and from its landing to the end of that rest. One at either far end counts, and one exactly at the sign or the landing doesn't. Each side is counted by itself, so where the repeated music is all rest, a turn in it is charged for both times through, and one at the sign is charged once.
- The length of a rest that's typed into a repeat is taken on trust, even if it outlasts the music, since a pause can outlast its written beats. The turns that would come off that side untyped still come off, however long or short it is.
- Every line break is checked as if it were read straight through, even one just before a second ending or a coda.
- A repeat keeps its measure numbers when lines change. A change that would leave it past its movement's end is refused.
- When adding, editing or deleting a line puts either of a repeat's signs on another strip, or in another measure of its strip, a notice says to check that repeat. It names the first in the list, and counts any others. Undo and redo bring back a whole earlier part, and show no such notice.
- After a repeat is added or edited, the highlight is on that repeat. Canceling a form leaves it where it was.
- A proposal leaves a page blank if its spread's lines fit on the other page, and doesn't spread them over both to avoid that. A dearer remedy is only offered if it does better than the cheaper ones.
- A foldout stays with its spread when pages shift, and goes when the part no longer reaches it.
- If a file's positions are missing, or aren't where stacking puts them, they're worked out again from its page numbers. That goes for a `top` that's set by hand, even if it fits. The editor is told, and the screen saves them. `--sheet` never writes, and nor does a run that can't open the screen. A file that's invalid, or has an unknown field, is refused and left alone. The message names an unknown field and where it is, with any control characters escaped.
- A save that fails is shown and tried again, though a notice may cover "Not saved" until the next key. A file that something else has changed is never overwritten.
- A session that has saved, even if only to restack its strips, ends as if one more change had just been made. A deleted file is written again, and an overwritten one is spared, which leaves the part unsaved. Files are compared byte for byte, so one that's only been reformatted counts as overwritten. A file that still holds the part is only read, and a session that never had anything to save writes nothing.
- However a session ends, short of being killed outright, a part that's still unsaved is written beside its file, with `.unsaved` added to the name. If anything has that name, it's `.unsaved-2`, and so on. The part is also printed, and the closing message names the copy, or says that it couldn't be written either. The exit code is 1, unless a signal ended the session.
- After a signal, the program has 30 seconds to finish, and is then killed outright. That happens, with no copy made, if its terminal stays open all that time but takes no output.
- Lengths are whole millimeters, up to 2,000. A line has up to 9,999 measures of up to 99 beats, at a whole tempo of up to 999. Rests are in hundredths of a beat, a turn takes 0.1 to 600 seconds, and the last page is 9,999.

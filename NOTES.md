# Notes

## Open questions
SPEC.md leaves these open. Each says what the program does for now.

- **How long does a turn take?** 3 seconds forward, and 4 seconds for a repeat, since the player also has to find the place. The editor can change both.
- **Does a repeat across several leaves take longer?** No. The leaves are taken together, as with a tab, and the screen says how many there are.
- **Does a foldout take time to open?** No. It's taken to be open before the music starts. It hangs from a right page, so at most three pages are in view.

## Rules that must always hold
1. Every line appears exactly once, and in musical order.
2. Every strip fits between its page's margins, and never covers another.
3. Every real turn is checked, and moving to a facing page or a foldout costs nothing.
4. The seconds shown for a turn never include time when I'm playing.
5. A repeat that sends me across a turn is checked too.
6. A proposal never changes my music, and never makes my turns worse.
7. The positions that are saved are the ones that I saw, and my work isn't lost or overwritten.

# Reviews

## 2027-01-08, at e9504a2

I drove the released site in headless Chromium, and found one bug.

### Bug: Forward shows a link's position in place of your own game, and the next sortie overwrites yours

In a new browser:

1. Open `/?morning=4&sorties=common_end`.
2. Open Mornings and choose morning 4. The address is now `/?morning=4`.
3. Flush the Kittiwakes twice, and then the Herring gulls. That's 4 sorties, at Café, Clover, Runway B, and they're kept.
4. Press Back, which rightly shows the link's position. Then press Forward, to `/?morning=4`.

**The right answer** is the 4 sorties that were left at that address. README.md says that "opening the puzzle, by any route but a link to a position, picks up exactly where it was left", and that looking at a link leaves your own sorties as they were. The ticket says that an address without `sorties` does what it did before. README's exception is for choosing the open puzzle in Mornings, and not for Forward.

**The page showed** 1 sortie, at Dunes, Clover, Runway B, and "This position came from a link", though the address had no `sorties`. A reload at that point brings the 4 sorties back. But flush the Kittiwakes first, and they're gone for good, with no warning: a reload then gives 2 sorties.

### For the owner to decide

README.md allows the first five, but each could cost a player something.

- **One move on a friend's link replaces your own half-played game, without asking.** With 5 sorties kept for a date, I opened a link to that date and pressed Undo. None were left. Nothing on the page says that you have a game of your own there.
- **Mornings and Today don't lead from a link to your own game.** In that same case, Today changed the address to `/?day=2027-01-08` but left the link's position on the board. A reload then swaps it for what's kept, so one address shows two different games.
- **With storage full, a move from a link can lose both games.** The notice showed, but my own sortie was erased and the link had left the address, so a reload gave 0 sorties.
- **A draft that can't be read becomes morning 1 with no notice,** though damaged feathers get one.
- **A browser that was killed a second after a clearance** lost those feathers.
- **The ticket's stub of an arrow is still drawn to a runway place that the same chain empties.** At `/?flocks=common.9.2.hay.d.radar_little.1.2.cafe.radar.d_end`, point at the Common gulls. The Little gulls' arrow from Radar to Runway D ends on the grass. Does that place count as empty?
- **A long title that's pasted over another can be cut in the middle.** Pasting "A quite different title that is much too long for all the gulls" over the whole of "The long morning of the gulls" gave "A quite different title that i the gulls".

### What else I tried, without finding a bug

- 227 random links to positions on made mornings, with many ties, against a separate model. The 118 bad ones were refused and saved nothing. The rest were played for about 1,500 steps, comparing places, par, hints, feathers, Undo, Restart, reloads and Copy position.
- A position copied and opened again for all 18 mornings and 36 dates. No date in 2027 or 2028, up to December 30, has a species twice or a par as low as its runway's count.
- The ticket's refusals and its arrow, other odd addresses, the years 0 to 9999, three time zones, and titles with `&`, `%`, markup, control characters and 40 emoji.
- Two tabs, storage that's full, blocked or damaged, shortcuts under a dialog, double clicks, and touch on a phone-sized screen.
- A chain of all eight flocks, and a link of 5,000 sorties on the hardest made morning, where no step took over 0.6 s.

## 2027-01-08, a second review, at a9cdd45

I drove the released site in headless Chromium, looking where the first review didn't. I found two small bugs in what's shown, and neither loses data. **The Forward bug above is still there,** and is worse than either.

### Bug: on a phone, some forecasts have no arrow that can be seen

On a screen of 390 by 844, open `/?morning=10` and look at the Black-backs' forecast. They'd fly from Runway E to Hay.

**The right answer** is an arrow that shows them leaving the runway for Hay. README.md lets an arrow pass under signs and stop short, but it also says that pointing at a flock shows its chain. The ticket calls the same stub a fault when it runs the other way, from Radar to Runway D.

**The page showed** only a speck between the signs of Runway D and Runway E, which hide the shaft and over half of the head. Runway B to Clover is the same, for the Kittiwakes at `/?morning=4&sorties=kittiwakes_end`. On a desktop both heads show, but at the runway's edge, and not at the place. The words under the picture are right.

### Bug: in high contrast, one feather shows as three

Turn on forced colors, as Windows' contrast themes do. I used Chromium's emulation. At `/?morning=1`, flush the Kittiwakes six times, and then the Herring gulls.

**The right answer** is one feather, since that's 6 over par. Mornings should show none for the puzzles that haven't been played.

**The page showed** three feathers, all alike, beside "Cleared for takeoff". In Mornings, each unplayed morning also had three, and only the open one told earned from unearned. The total, "1 of 54 feathers", and the label for screen readers were right.

### For the owner to decide

- **A tap that hurries the birds also counts as the first of two taps,** though README.md says that it only hurries them. On morning 4, fly the Common gulls, and double-tap their row late in the flight. They land between the taps, and the second flies another sortie before its forecast can be read. A mouse's double click at that moment doesn't.
- **With all eight species out, the arrow keys swap a species at every step.** Change morning 18, and press Down three times on the first flock's Species, to reach Common gulls. Four flocks change species, where choosing it from the open list would swap two.
- **`/index.html` says only "There's nothing at this address",** with no link to the game, even with `?morning=4`. Some hosts give out that address.
- **The H key does nothing on a Russian layout,** where it types another letter. The Hint button is still there.

### What else I tried, without finding a bug

- 990 random changes in the maker, from two tabs and with reloads, against a separate model of its fields, its par or reason, and 573 copied links.
- About 900 random steps of play, links, Mornings, Back, Forward and reloads, against a model of what's shown and kept.
- An arrow between every two places, at a desktop's size and a phone's. Each one to an empty runway place ends there, clear of the signs.
- Every date from 2024 to 2045, in a native test. Each has a par above its runway's count.
- The draft with storage full or blocked, Back while "Replace your draft?" is open, and a maker that Back wakes after the draft has changed.
- Titles typed through an input method or at the limit, a held Enter, R with Ctrl, Alt or Meta, a double press on Remove in Mornings, and a wide finger at a button's edge.
- Midnight on New Year's Eve, Thai, Persian and Arabic locales, copying over plain HTTP, and a chain of eight on five small screens.

No real phone, screen reader or other browser was tried.

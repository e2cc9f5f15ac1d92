# The Airfield Falconer

A puzzle in HTML and SVG. Flush a flock of gulls with your falcon, and it bumps a smaller one, which bumps another. Clear the runway in as few sorties as you can, and the morning flight takes off. There's a season of eighteen mornings, and a new morning for every date. You can also make your own, and send it to a friend.

- **Point at a flock,** in the picture or the roster, to see the chain that it would start. **Click** to fly the falcon. With a finger or a stylus, tap once to look and again to fly. On a keyboard, use Tab and Enter.
- **Hint** (H), **Undo** (U) and **Restart** (R) are free. A double click is one sortie. While birds are in the air, a click or a tap on the picture or the roster only hurries them.
- Par earns three feathers, up to two over par earns two, and any other clearance earns one. The browser keeps your feathers, and any morning that's half played.
- Each puzzle has an address to share, such as `/?morning=12` or `/?day=2027-01-08`. **Make** or **Change this morning** starts one of your own, and **Copy link** gives its address.
- **Copy position** gives a link to just where you've got to, for a friend or for another device.

It's written in Stet, whose pages are experimental, and it has been tried only in Chromium. It needs Node 22.15 or later to build, and the tests need Chromium. The scripts in test/ need Python 3 too.

    stet run --watch    # serves the page
    stet test           # runs the tests
    stet prove          # proves the claims
    stet release        # writes the site to site/dist

## Made mornings

- **Make** opens your draft, at `/?make`. It starts as a copy of morning 1, is kept after each change, and is the same in every tab. One that can't be read starts again as morning 1.
- A morning has a title of up to 40 characters, and one to eight flocks of different species. Each has 1 to 12 gulls, a list of two to four different places, and a start on that list. The maker offers nothing outside those limits, and cuts a title that's too long. A character is a Unicode code point, and a title of only spaces is blank, which shows as "A made morning".
- The maker shows the draft's par, or else the first reason that it has none: a flock lists another's home, two flocks start at one place, the runway is already clear, or it can't be cleared. Play and Copy link need a par. If the browser won't copy the link, it's shown to be copied by hand.
- A flock's start follows its place up the list, and goes home if that place is taken off. Once all eight species are out, choosing another flock's swaps the two.
- The maker's flocks stay in the order they were added, so that none moves while it's being changed. In play, the roster runs largest first, with ties in the order of morning 18's species.
- **Change this morning** copies a puzzle's start and title into the draft. It asks first if the draft differs from what was last copied into it, unless the draft already is that morning.
- **The same flocks and starts are the same puzzle,** whatever their order or title, and any other difference makes another. A copy of a season's or a date's morning is a separate puzzle, and never counts toward the 54.
- **Mornings lists the made mornings that this browser has opened,** latest first, with the title that each was last opened under. Removing one keeps its feathers and sorties, and opening it lists it again. An entry that can't be read is left out until then. With storage full, a morning opens without being listed, and the notice waits for its first sortie.

## Addresses

    /?title=Tea+time&flocks=herring.8.2.a.dunes.cafe_common.7.1.f.clover_end

- Each flock gives its species, its size, its start's position on its list, and the list. They may come in any order, but only in just that spelling, so `Herring`, `08` and anything after `_end` are refused. A blank title is left out of a link.
- `flocks` outranks `day`, which outranks `morning`, which outranks `make`. If a name is repeated, its first value counts. Other names are ignored, and so is a title beside `day` or `morning`.
- If the one that counts is empty, malformed, cut short, outside the limits or has no par, the page says why, opens no puzzle, saves nothing and offers a link to `/`. So it does for a title that's too long, isn't UTF-8 or has no puzzle with it.
- A date is captioned in the browser's own style, but one in the year 0000 as its address spells it.
- `/` keeps its address, and opens the first morning with the fewest feathers. So it's the one to bookmark, and not the one to share.

## Links to a position

    /?morning=4&sorties=common_kittiwakes_end

- **Copy position** works while there's a sortie to undo and the runway isn't clear. It gives the puzzle's own address, and then the species that each counted sortie flushed, first to last. From `/`, it names the morning.
- The link opens at that position, whatever this browser has kept, with no birds in the air and no hint. A line says so until the next sortie, Undo or Restart. Its sorties count toward the feathers, Undo goes back through them, and Restart goes to the morning's start.
- **Looking at a link leaves your own sorties as they were.** The first sortie, Undo or Restart is kept in their place, as it would be from any tab. It also takes `sorties` out of the address, so that a reload picks up from there, and doesn't go back to the link's position.
- **That move asks first if it would replace your own game:** that is, if sorties that could be picked up are kept for the puzzle at that moment, and they differ from the link's, even by being fewer. Declining, Escape, Back and Forward change nothing that's kept, and the first two leave the board and its hint as they were. Agreeing replaces whatever is kept by then.
- **Going from a link's position to an address without `sorties` shows your own game,** as it's kept then, or the morning's start if you have none. That goes for Mornings, Today, Back and Forward. Going Back or Forward to an address that has `sorties` shows its position again.
- The address is refused if `sorties` is empty, malformed or cut short, names a species that isn't in that morning, or clears the runway at any point. So is `sorties` with no `flocks`, `day` or `morning`, even beside `make`. If the puzzle is refused too, that's the reason given.

## What's kept

- **Each unfinished puzzle's sorties are kept,** on their own, whether it's of the season, of a date or made. A sortie is kept as it's launched, and so are Undo and Restart. Restart can't be undone.
- **Opening the puzzle, by any route but a link to a position, picks up exactly where it was left,** with no birds in the air and no hint. A line says so until the next sortie, Undo or Restart, and doesn't move the roster when it goes. Undo goes back through the kept sorties, and they all count toward the feathers.
- A cleared puzzle opens fresh. If the clearing sortie is undone, it's unfinished again, and is kept. During your own game, choosing the puzzle that's already open leaves it as it is.
- Play in one tab never moves another's flocks. The latest sortie, Undo or Restart in any tab decides what's kept for a puzzle, and opening or closing a tab changes nothing. With no sortie to take back, U and R keep nothing, just as their buttons are disabled.
- If what's kept can't be read or flown, or would clear the runway, that puzzle opens fresh and earns nothing by it. Other puzzles and the feathers aren't affected.
- If nothing can be saved, play goes on, and a notice says so. Once it's dismissed, it doesn't come back with each sortie. A puzzle whose last change couldn't be saved opens fresh, and not at some earlier position.
- **Every entry of the logbook that can be read counts,** and survives later saves. One that can't counts as no feathers, and if the text isn't a JSON logbook at all, it starts empty. The page then says that some feathers couldn't be read, until that's dismissed or the logbook is next saved. A dismissal outlasts a reload, but new damage is reported again. The save keeps the damaged text aside, under `falconer-logbook.unread`.
- **A browser that's killed may lose its last minute** of sorties and feathers.

## The controls

- The H key moves the focus to the hinted flock's row, so Enter then flies the hint. The Hint button leaves the focus where it is. After U or R, a row that has the focus shows its forecast for the new position.
- If the forecast that's shown is another flock's, Enter or Space first shows the focused row's, and a second press flies it.
- A tap on the picture or the roster only hurries the birds if they're in the air as it comes down or as it's lifted. No forecast is left at the landing, even a key's or the mouse's, so flying again takes two more taps. Hint, Undo and Restart still work in mid-flight.
- A stylus is just like a finger. It doesn't point by hovering, and its forecast stays when it's lifted.
- Forecast arrows pass under the signs, but no sign hides any of a head. One to an empty place ends in the middle of that place. One to a held place stops beside the flock, on a side that has room, and points at it. A place is held if a flock is on it as the chain starts, even one that the chain moves.
- After a clearing sortie, "Runway clear" waits until the birds have landed. A forecast still says it beforehand.
- With forced colors, as in a high-contrast theme, an earned feather is solid, and any other is a faint outline.
- On a phone on its side, the whole picture stays in sight, and the rest scrolls beside it.

## Where the brief is silent

- **Home is the first place on a flock's list, and no other flock lists it.** So a flock can always go home without sharing a place or pushing out a larger flock. Most homes are on the runway, which is what makes it a puzzle.
- A flock only looks further down its list. It starts from the top again once it has been home.
- Flocks of the same size don't displace each other.
- The place that the falcon has emptied is free for the rest of that chain.
- The falcon may flush any flock. A sortie counts even if the flock finds no room and lands where it was.

## What's proved

**The rules.** These hold for any airfield where no flock lists another's home, and not just those in the game.

- Each place holds at most one flock.
- No flock is lost, split or harmed: after a sortie there are the same flocks, with the same sizes and lists, each at a place on its list.
- The flushed flock, and each that's displaced, takes the next listed place that's empty or held by a smaller flock, and goes home if there's none.
- No other flock moves unless a larger one has landed on it, and every chain ends.
- The runway counts as clear exactly when every flock is on the grass, a roof or the shore. The runway's count is the number of flocks on it, and is zero exactly when it's clear.

**The puzzles.** That the solver's search finishes, and soon, is only tested.

- The solver's plan, which gives par and the hints, clears the runway, and no plan does it in fewer sorties.
- There are no dead ends. The falcon can take the flocks from any arrangement to any other, so there's a hint from every position until the runway is clear.
- Every date's morning can be cleared, with a par of three to six, and making it never panics.

**Addresses** are mostly only tested. The next two lists prove how flocks and sorties are spelled and read. They don't prove that a link is put together rightly, that it opens the puzzle that it names, or that a good one is never refused.

**Made mornings.**

- A draft and a made morning always keep to the limits on flocks, gulls, lists and starts.
- A morning has a par exactly when no flock lists another's home, no two start at one place, one starts on the runway, and there's room for all of them off it. Otherwise its reason is the first that applies, and is true of the flocks and the place that it names. The reason's wording is only tested.
- Whatever an address says, a made morning that opens has a flock on the runway, and its par is for its own flocks and starts. The claims above about the rules and par hold for it.
- Flocks that are spelled for a link are read back as the same flocks, in whatever order they come. No other text is read, so flocks that are cut short are refused.
- The same flocks and starts give the same roster, largest first, and the same spelling. Any other difference gives another spelling.
- Changing the title changes no flock, and changing the flocks doesn't change the title. What each change does is only tested.

**Links to a position.** Whether the board shows a link's position or your own game is only tested.

- Unless it's refused, an address with `sorties` is read as the same puzzle as it would be without them, and as just the sorties that it spells. No sorties are read from any other address.
- A link's position is just what flying its sorties from the morning's start gives, and has earned no feathers.
- Sorties are only read if they're spelled exactly, there's at least one, each species is in the morning, and they never clear the runway. So sorties that are cut short are refused.
- A move from a link counts as losing your game exactly when the sorties that it's given as kept are an unfinished game, and aren't the link's.
- A position can be spelled for a link if it has a sortie and its runway isn't clear, and not otherwise. It's read back as the same position with the same sorties, so long as no two flocks are of one species. That's proved of made mornings, and only tested for the season and a month of dates.

**A round of play,** which is one attempt at a puzzle. These are about the game's own record of it, and of your feathers in the logbook. What the page then shows, and what the browser stores and gives back, is only tested.

- The flocks are always just where the counted sorties would leave them, if those were flown from the start.
- A sortie adds one to the count, and does nothing once the runway is clear. Undo puts everything back as it was before the last sortie, and Restart goes back to the start.
- A flock's forecast is the chain that a sortie at it flies, and ends with the flocks in the same places.
- A round earns feathers only if its sorties clear the runway: three at par, two for up to two over, and otherwise one.
- Logging a round keeps the better score, and leaves every other puzzle's feathers as they were. It changes nothing if the runway isn't clear.
- Picking up a round's kept sorties gives exactly that round, or a fresh one if it had cleared the runway. Any other sorties are flown whole, or not at all if they can't be flown or would clear the runway. So opening a puzzle that has a flock on its runway earns nothing.
- No two puzzles, made or not, are saved under the same name.
- When entries are rescued from a damaged logbook, each puzzle keeps its best score. Finding those entries is only tested.
- A new logbook has no feathers, and the morning that a logbook offers is the first with the fewest.

**The picture's measurements.** That the picture is drawn by them is only tested.

- Each gull of a flock is given a spot to stand on.
- No two places share any ground, and all of it is in the picture. The runway's places are wholly on the runway, and the others wholly off it.

**Which part of the page may do what.** The compiler checks these for every handler and task.

- Only the code for a press of a flock's button can fly a sortie in the player's round, apart from the code that picks a round up. Which events count as a press, and that a round is picked up only as its puzzle or a link opens, is only tested.
- On the board, Undo and Restart can only be called from the row of buttons, the keys and the clearance's panel. That nothing else replaces the round with a new one is only tested.
- Change this morning only replaces the draft if the player agrees, or if it finds no edits that would be lost. Finding them is only tested.
- A move is only kept once the page has found that it loses no game of yours, or you've agreed. That it looks at what's kept at that moment, and knows when it's at a link's position, is only tested.
- Only the code for logging a round, keeping its sorties, changing or replacing the draft, listing or removing a made morning, dismissing the warning about feathers and switching the sound can save anything. What it saves is only tested.

## What's only tested

- That each control does its own job and no other, and that a clearance is logged under the puzzle that's open, with or without reduced motion. Generated games on one morning are compared with a plain model, after each step. The mouse, touch and keys have tests too, as do taps, Undo and Restart in mid-flight. A script has Chromium act as a stylus, but no real one has been tried.
- That on the keyboard, the forecast is for the row that has the focus. Generated games compare it with the model after each key.
- That each sortie, Undo and Restart is kept under the open puzzle's name, and read back as it opens. Generated games in two tabs, with reloads and full storage, are compared with the model. Damaged sorties, the notice of a failed save and a page that Back wakes from the browser's cache have tests too.
- That the birds in the air are those of the last sortie, and that a hint is for the present position. Both are checked after each event of every page test.
- That the board has a link's position exactly while the address has its sorties. That's checked after each event too. Generated routes through Back, Forward, Mornings, reloads and links are compared with a model of your own game.
- Everything that's drawn or said: the picture, the forecast, the roster, the counts, the hints' words and the feathers. The tests count each flock's gulls in every morning of the season, and in every frame of two sorties. They also measure where Chromium draws a flock at each place. An arrow's head is worked out between every two places, held and empty, and checked against every sign at a phone's size. A few forecasts are measured in Chromium.
- That a forecast, a hint or the going of the picked-up line doesn't move the roster, that whatever has the focus is in sight, that the buttons can be read, and that earned feathers stand out from the rest, in plain and forced colors.
- Which notes are played, that none is when sound is off, and where the plane starts and ends its climb.
- Saving and loading the logbook, the names that it's saved under, and that a save keeps another tab's feathers. Generated logbooks mix good entries with damaged ones.
- That all eighteen mornings can be cleared. Their pars are compared with those from a separate program. It's checked again as a morning opens, and the page would panic if one couldn't be.
- That an address always gives the same puzzle. The tests hold fingerprints of the season and of five months of dates. If one fails, shared links and saved feathers would now mean other puzzles.
- Which part of an address counts, what's said when it's refused, and that nothing is then saved. Generated titles and drafts are written as links, and opened again.
- What Copy position copies and when, the line about the link, that looking at a link keeps nothing, that a declined move changes nothing, and that play from it is kept and takes `sorties` out of the address. Generated rounds are written as links and opened again, and the two tabs' games open each other's positions. A script opens a link of 8,000 sorties, asks about as many that are kept, and goes back to those, each within two seconds. The page sets no limit, but a host may refuse an address that long.
- The maker's fields and picture, and that its par is the present draft's. Keeping the draft and the list of made mornings, with two tabs, damage and full storage.
- That the largest mornings open, and get their par, within two seconds. A script times the ticket's hardest and the worst that a search could find, and each takes under half a second on a desktop. No real phone has been tried.
- That a date's par is more than the number of flocks on its runway. The tests try a month of dates, and a few distant ones.

No test listens to what the browser makes of the notes.

## The code

In site/src, rules/ has the rules, the solver and the puzzles, with no vars or views. Start at rules/airfield.stet, and then rules/round.stet. A made morning goes from rules/address.stet through spelling.stet to lineup.stet, and a link's sorties go through position.stet. scene/ draws the picture, play/ has a puzzle's state and controls, and maker/ has the draft's. The files beside them are the rest of the page.

The page uses Stet's look, icons, dialog and shortcuts. It leaves out six parts that might have fitted:

- extra/data_table, since the roster is a list of buttons in a fixed order, and has no columns.
- extra/undo, since a round already lists its sorties, and taking the last one off can be proved to put everything back.
- extra/sortable, for a flock's list, which has a Move up button instead. Once it's imported, the compiler can no longer show that aiming never flies the falcon, and that claim is worth more than dragging four rows.
- The combobox, since the maker's choices are short and fixed, and a phone has its own picker for a select.
- Tooltips, since the forecast has to work by touch, and mustn't cover the picture.
- Toasts, since a hint or a result should stay until the player moves on. The warning about feathers is the look's alert, since it has to go when the logbook is saved, and a toast can only be taken away if it has a second button.

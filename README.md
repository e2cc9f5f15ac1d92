# The Airfield Falconer

This is a puzzle that you play in a browser. Gulls are resting on an airfield's runway, and the morning flight can't leave until they've gone. You send your falcon at one flock at a time, which is called a *sortie*. The aim is to settle every flock on the grass, the roofs or the shore, in as few sorties as you can.

Each puzzle is called a *morning*. There's a season of eighteen, and a new one for every date. You can also make your own, and send it to a friend.

## How flocks move

Every flock has a short list of favorite places, and each place holds one flock at most.

1. The flock that you flush looks further down its list, and takes the next place that's empty or held by a smaller flock. It passes over a flock of its own size.
2. If a smaller flock was there, it's bumped, and does the same in turn. The place that the falcon emptied is free for the rest of that chain.
3. A flock that runs out of places goes home, to the first place on its list, and looks on from there the next time. No other flock lists that place, so it's always free. But most homes are on the runway, which is what makes this a puzzle.

You may flush any flock, and the sortie counts even if the flock finds no room and lands where it was. No flock is ever lost, split or harmed.

*Par* is the fewest sorties that can clear the runway. Par earns three feathers, up to two over par earns two, and any other clearance earns one.

## Run it, and clear a morning

You need Stet, and Node 22.15 or later. Run this in the project's folder:

    stet run

Then open http://127.0.0.1:8080/?morning=4. The *roster* beside the picture lists three flocks, which start at the places in bold.

| Flock | Gulls | Its list |
|-|-|-|
| Herring gulls | 8 | Runway A, **Dunes**, Café |
| Common gulls | 7 | **Runway F**, Clover |
| Kittiwakes | 5 | Runway B, **Clover**, Dunes |

1. Point at the Common gulls, and arrows forecast what a sortie would do. They'd take Clover and bump the Kittiwakes, who can't shift the Herring gulls from Dunes, and so would go home to Runway B. That's no better.
2. Click the Herring gulls instead. They fly to Café, which leaves Dunes empty.
3. Once they've landed, click the Common gulls. They take Clover, and the Kittiwakes move on to Dunes.

The page says "Cleared for takeoff" and "2 sorties. It can't be done in fewer." You've won three feathers.

These commands are for working on the game. The tests need Chromium, and the scripts need Python 3 too.

    stet run --watch       # serves the page, and follows your edits
    stet test --scripts    # runs the tests, and the scripts in test/
    stet prove             # proves the claims
    stet release           # writes the site to site/dist

## What's proved

Stet checks these for every input. They're about the game's own record of play, and not about what the page shows or the browser stores.

- **Flocks move as told above,** on any airfield where no flock lists another's home. No others move, every chain ends, and no flock shares a place or is lost, split or harmed. The runway's count is right, and it's clear exactly when no flock is on it.
- **Par and the hints are right.** The solver's plan clears the runway, and none is shorter. There are no dead ends, so there's a hint until the runway is clear. Every date's morning can be made and cleared, with a par of three to six.
- **The flocks are always where the counted sorties leave them.** A forecast is what the sortie then does, Undo puts everything back, and Restart goes to the start. Picking up a round's kept sorties gives that very round, or a fresh one if it was cleared. Any other sorties are flown whole or not at all.
- **Feathers are only earned by a clearance,** and as told above. Logging a round or rescuing an entry keeps the better score, and touches no other puzzle's. No two puzzles share a saved name, and the morning that's offered is the first with the fewest feathers.
- **A made morning keeps to the limits on its flocks.** It has a par exactly when none of the maker's four reasons against it is true, and otherwise gets the first that is. One that opens from an address has the par of its own flocks and starts.
- **A link's flocks and sorties are read back as they were spelled,** provided that no two flocks are of one species. Nothing else is read, so a list that's cut short is refused. The same flocks and starts always have the same roster and spelling, and no others have that spelling.
- **A link's sorties never change which puzzle opens.** Its position is just what they give, and has earned nothing. A move from it counts as losing your game exactly when the sorties that are taken as kept are a different, unfinished game.
- **The picture's measurements have room for every gull.** No two places share any ground. Each is in the picture, and wholly on the runway or wholly off it.
- **Only the right code can act.** Only a flock's button flies a sortie in your round, apart from picking it up. Only the board's own buttons and keys call Undo and Restart, and only eight named functions save anything. A move is only kept, and a draft only replaced, after a check has found nothing to lose or you've agreed.

## What's only tested

- **Everything that's drawn or said.** The tests read the page back, count its gulls and measure its layout. They check arrows against the signs between every two places, and the contrast of buttons and feathers. They check which notes are played, but nothing listens to them.
- **What each click, tap and key does.** Generated games on morning 4 are compared with a plain model after every step.
- **Which game is on the board, and when you're asked.** That includes finding what's kept at that moment, and finding a draft's edits. Generated games in two tabs, and routes through Back, Forward, Mornings and links, are compared with the model.
- **That the birds in the air, the hint and a link's position are never out of date.** This is checked after each event of every page test.
- **What's saved and read back,** with several tabs, damaged entries and full storage.
- **Whole addresses:** how a link is put together, which part of it counts, that a good one opens the puzzle that it names, and the words of each refusal.
- **What each of the maker's fields does.**
- **The season and the dates.** The eighteen pars match a separate program's, and the page checks that a morning can be cleared as it opens. Fingerprints of the season and of five months of dates catch a change that would give old links and feathers another puzzle. For a month of dates, par is more than the flocks on the runway, and neither there nor in the season does a species come twice.
- **That the solver finishes, and soon.** A script opens the largest mornings, and a link of 8,000 sorties, within two seconds each.

Stet's pages are experimental. The game has been tried only in Chromium, and never on a real phone or with a real stylus.

## The rules in full

### The controls

- **Point** at a flock, in the picture or the roster, to see its forecast, and **click** to fly the falcon. A double click is one sortie.
- **With a finger or a stylus,** tap once to look and again to fly. A stylus doesn't point by hovering, and its forecast stays when it's lifted.
- **On a keyboard,** Tab to a row, and press Enter or Space. If the forecast that's shown is another flock's, the first press shows this row's, and a second flies it.
- **Hint (H), Undo (U) and Restart (R)** are free, and work in mid-flight. Restart can't be undone. The H key moves the focus to the hinted row, so that Enter flies the hint, but the Hint button leaves the focus where it is. After U or R, a row that has the focus shows its new forecast.
- **While birds are in the air, a click or a tap on the picture or the roster only hurries them.** That goes for a tap if they're in the air as it comes down or as it's lifted. It leaves no forecast at the landing, even a key's or the mouse's, so flying again takes two more taps.

### What's shown

- Forecast arrows pass under the signs, but no sign hides any of a head. One to an empty place ends in its middle. One to a held place stops beside the flock, on a side that has room, and points at it. A place is held if a flock is on it as the chain starts, even one that the chain moves.
- After a clearing sortie, "Runway clear" waits until the birds have landed. A forecast still says it beforehand.
- With forced colors, as in a high-contrast theme, an earned feather is solid, and any other is a faint outline.
- On a phone on its side, the whole picture stays in sight, and the rest scrolls beside it.
- A date is captioned in the browser's own style, but one in the year 0000 as its address spells it.

### Your own game

- **The browser keeps each unfinished puzzle's sorties** on their own, whether it's of the season, of a date or made. A sortie is kept as it's launched, and so are Undo and Restart. With no sortie to take back, those two keep nothing, and their buttons are disabled.
- **Any address without `sorties` picks up your game** as it's kept then, or shows the morning's start if you have none. That includes leaving a link's position by Mornings, Today, Back or Forward. But during your own game, choosing the puzzle that's already open leaves it as it is.
- **A position that's picked up, or comes from a link,** opens with no birds in the air and no hint. A line says where it came from until the next sortie, Undo or Restart, and doesn't move the roster when it goes. Its sorties count toward the feathers, Undo goes back through them, and Restart goes to the morning's start.
- A cleared puzzle opens fresh. If the clearing sortie is undone, it's unfinished again, and is kept.
- Play in one tab never moves another's flocks. The latest sortie, Undo or Restart in any tab decides what's kept, and opening or closing a tab changes nothing.

### When storage fails

- If a puzzle's kept sorties can't be read or flown, or would clear the runway, it opens fresh and earns nothing by them. Other puzzles and the feathers aren't affected.
- If nothing can be saved, play goes on, and a notice says so. Once it's dismissed, it doesn't come back with each sortie. A puzzle whose last change couldn't be saved opens fresh, and not at some earlier position.
- The browser keeps your feathers in a logbook. Every entry that can be read counts, and survives later saves. One that can't counts as no feathers, and if the text isn't a JSON logbook at all, it starts empty.
- The page then says that some feathers couldn't be read, until that's dismissed or the logbook is next saved. A dismissal outlasts a reload, but new damage is reported again. The save keeps the damaged text aside, under `falconer-logbook.unread`.
- A browser that's killed may lose its last minute of sorties and feathers.

### Addresses

Each puzzle has an address to share.

    /?morning=12
    /?day=2027-01-08
    /?title=Tea+time&flocks=herring.8.2.a.dunes.cafe_common.7.1.f.clover_end

- `/` keeps its address, and opens the first morning with the fewest feathers. So it's the one to bookmark, and not the one to share.
- In `flocks`, each flock gives its species, its size, its start's position on its list, and the list. They may come in any order, but only in just that spelling, so `Herring`, `08` and anything after `_end` are refused. A blank title is left out of a link.
- `flocks` outranks `day`, which outranks `morning`, which outranks `make`. If a name is repeated, its first value counts. Other names are ignored, and so is a title beside `day` or `morning`.
- An address is refused if the name that counts is empty, malformed, cut short, outside the limits or has no par. So it is if its title is too long, isn't UTF-8 or has no puzzle with it. The page then says why, opens no puzzle, saves nothing and offers a link to `/`.

### Links to a position

    /?morning=4&sorties=common_kittiwakes_end

- **Copy position** gives such a link, for a friend or another device, while there's a sortie to undo and the runway isn't clear. It has the puzzle's own address, which from `/` names the morning, and then the species that each counted sortie flushed, first to last. The page sets no limit on its length, but a host may.
- **An address with `sorties` always shows that position,** even by Back or Forward, and looking at it leaves your own game as it was. Your first sortie, Undo or Restart there makes it your game, which is kept as usual. It also takes `sorties` out of the address, so that a reload picks up from there.
- **That move asks first if it would replace your own game:** that is, if sorties that could be picked up are kept for the puzzle at that moment, and they differ from the link's, even by being fewer. Agreeing replaces whatever is kept by then. Declining, Escape, Back and Forward change nothing that's kept, and the first two leave the board and its hint as they were.
- The address is refused if `sorties` is empty, malformed or cut short, names a species that isn't in that morning, or clears the runway at any point. So is `sorties` with no `flocks`, `day` or `morning`, even beside `make`. If the puzzle is refused too, that's the reason given.

### Made mornings

- **Make** opens your draft, at `/?make`. It starts as a copy of morning 1, is kept after each change, and is the same in every tab. One that can't be read starts again as morning 1.
- **Change this morning** copies a puzzle's start and title into the draft. It asks first if the draft differs from what was last copied into it, unless the draft already is that morning.
- A morning has one to eight flocks of different species. Each has 1 to 12 gulls, a list of two to four different places, and a start on that list. The maker offers nothing outside those limits.
- A title has up to 40 Unicode code points, and the maker cuts one that's longer. One of only spaces is blank, which shows as "A made morning".
- The maker shows the draft's par, or else the first reason that it has none: a flock lists another's home, two flocks start at one place, the runway is already clear, or it can't be cleared.
- **Play** opens the morning and **Copy link** gives its address, and both need a par. If the browser won't copy a link, it's shown to be copied by hand.
- A flock's start follows its place up the list, and goes home if that place is taken off. Once all eight species are out, choosing another flock's swaps the two. Changing the title changes no flock, nor the other way round.
- The maker's flocks stay in the order they were added, so that none moves while it's being changed. In play, the roster runs largest first, with ties in the order of morning 18's species.
- **The same flocks and starts are the same puzzle,** whatever their order or title, and any other difference makes another. A copy of a season's or a date's morning is a separate puzzle, and never counts toward the season's 54 feathers.
- **Mornings** lists the made mornings that this browser has opened, latest first, with the title that each was last opened under. Removing one keeps its feathers and sorties, and opening it lists it again. An entry that can't be read is left out until then. With storage full, a morning opens without being listed, and the notice waits for its first sortie.

## The code

The page is in site/src, and starts at app.stet.

- **rules/** has the rules, the solver and the puzzles, with no vars or views. Start at airfield.stet, and then round.stet. choice.stet says which puzzle is meant, and source.stet whether the game is your own or a link's. address.stet reads both from an address, and works the puzzle out. A link's flocks go through spelling.stet to lineup.stet, its sorties go through position.stet, and wording.stet has what those two share.
- **play/** has the board. session.stet holds its game and makes the moves, with aim.stet for the flock that's aimed at, flight.stet for the birds' clock and kept.stet for storage. target.stet says what a click, a tap or a key does to a flock.
- **scene/** draws the picture, and **maker/** has the draft's state and controls. The files beside these folders are the rest of the page.

Most tests are beside their code, and helpers.tests has what the page tests share. In play/, links.tests has the links to a position, and model.tests has the plain model that session.tests, aim.tests, tabs.tests and links.tests play against. The scripts in test/ drive Chromium for what a page test can't do.

The page uses Stet's look, icons, dialog and shortcuts. It leaves out six parts that might have fitted:

- extra/data_table, since the roster is a list of buttons in a fixed order, and has no columns.
- extra/undo, since a round already lists its sorties, and taking the last one off can be proved to put everything back.
- extra/sortable, for a flock's list, which has a Move up button instead. Once it's imported, the compiler can no longer show that aiming never flies the falcon, and that claim is worth more than dragging four rows.
- The combobox, since the maker's choices are short and fixed, and a phone has its own picker for a select.
- Tooltips, since the forecast has to work by touch, and mustn't cover the picture.
- Toasts, since a hint or a result should stay until the player moves on. The warning about feathers is the look's alert, since it has to go when the logbook is saved, and a toast can only be taken away if it has a second button.

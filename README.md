# The Airfield Falconer

A puzzle in HTML and SVG. Flush a flock of gulls with your falcon, and it bumps a smaller one, which bumps another. Clear the runway in as few sorties as you can, and the morning flight takes off. There's a season of eighteen mornings, and a new morning for every date.

- **Point at a flock,** in the picture or the roster, to see the chain that it would start. **Click** to fly the falcon. On a touch screen, tap once to look and again to fly. On a keyboard, use Tab and Enter.
- **Hint** (H), **Undo** (U) and **Restart** (R) are free. Clicking a flock while birds are in the air only hurries them.
- Par earns three feathers, up to two over par earns two, and any other clearance earns one. The browser keeps your feathers, but not a morning that's half played.
- Each puzzle has an address to share, such as `/?morning=12` or `/?day=2027-01-08`.

It's written in Stet, whose pages are experimental, and it has been tried only in Chromium. It needs Node 22.15 or later to build, and the tests need Chromium.

    stet run --watch    # serves the page
    stet test           # runs the tests
    stet prove          # proves the claims
    stet release        # writes the site to site/dist

## Where the brief is silent

- **Home is the first place on a flock's list, and no other flock lists it.** So a flock can always go home without sharing a place or pushing out a larger flock. Most homes are on the runway, which is what makes it a puzzle.
- A flock only looks further down its list. It starts from the top again once it has been home.
- Flocks of the same size don't displace each other.
- The place that the falcon has emptied is free for the rest of that chain.
- The falcon may flush any flock. A sortie counts even if the flock finds no room and lands where it was.

## What's proved

These hold for every airfield, and not just those in the game.

- Each place holds at most one flock.
- No flock is lost, split or harmed: after a sortie there are the same flocks, with the same sizes and lists, each at a place on its list.
- The flushed flock, and each that's displaced, takes the next listed place that's empty or held by a smaller flock, and goes home if there's none.
- No other flock moves unless a larger one has landed on it, and every chain ends.
- The runway counts as clear exactly when every flock is on the grass, a roof or the shore.
- The solver's plan, which gives par and the hints, clears the runway, and no plan does it in fewer sorties. The solver only gives up if there's no plan at all. That its search finishes, and soon, is only tested.
- Adding a result to the logbook keeps the better score, and loses no feathers. Saving and loading it are only tested.

## What's only tested

- Everything that's drawn or said: the picture, the forecast, the roster, the counts, the hints' words and the feathers that are awarded. So are the mouse, touch and keys, and Undo and Restart in mid-flight.
- That all eighteen mornings can be cleared. Their pars are compared with those from a separate program.
- That a date's morning can be cleared, and has a par of three to six. The tests try a month of dates, and a few distant ones.

No test hears the sound, watches the plane climb, or tries the setting for reduced motion, which skips the flights.

## The code

In site/src, rules/ has the rules, the solver and the puzzles, with no vars or views. Start at rules/airfield.stet. scene/ draws the picture, and play/ has a puzzle's state and controls. The files beside them are the rest of the page.

The page uses Stet's look, icons, dialog and shortcuts. It leaves out four parts that might have fitted:

- extra/data_table, since the roster is a list of buttons in a fixed order, and has no columns.
- extra/undo, since a round already lists its sorties, and taking the last one off can be proved to put everything back.
- Tooltips, since the forecast has to work by touch, and mustn't cover the picture.
- Toasts, since a hint or a result should stay until the player moves on.

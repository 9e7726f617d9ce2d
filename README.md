# Walking the Statues

This is a puzzle in a web page, inspired by experiments in walking tall statues upright. Several stone
figures are tied to the same two ropes. A left or a right pull pivots every one of them on that corner
of its triangular base, and wider bases take longer strides. You have to walk them all onto their
platforms, facing inland, in as few pulls as you can.

There are twelve chosen shores, and 987 uncharted ones that the page makes up from their numbers. You
can also make a shore of your own, and send a friend its link, or the position that you're stuck in.

## Running it

It's written in Stet, whose pages are experimental. You need Node 22.15 or later, and the tests need
Chromium too.

    stet run --watch    # serves the page
    stet prove          # proves the claims
    stet test --scripts # runs the tests, in about ten minutes
    stet release        # writes the site to site/dist

One slow test, which crashes Chromium's graphics, has to be run by itself:

    stet build && SITE=site/tmp/site slow/graphics_reset.mjs

## How to play

1. Run `stet run --watch`, and open <http://127.0.0.1:8080/?shore=1>.
2. Press the arrow keys left, right, left, right and right.
3. Both statues open their eyes, and the page says "Home in 5 pulls. It can't be done in fewer."
4. Now open <http://127.0.0.1:8080/?p=s4.RR.02a85150>, which is a friend's position on shore 4, after
   two pulls. Press H, and the page says "Pull right. You can finish in 5 pulls."

You can also pull with the two buttons, or by pressing a mark on the ground. The marks L and R show
where each rope would take each statue. A dashed outline is a landing that's blocked, and a cross shows
what blocks it. Pressing an outline pulls its rope too, unless a lettered mark lies over it. Left and
right are the statue's own: red is left, and blue is right. Inland is toward you.

Z undoes, Y redoes, S starts over, H gives a hint, C copies the position, V looks from above and M
turns the sound on or off. Par is the fewest pulls possible, and earns three stars. Hints and undoing
cost nothing.

The rest of this page is the record of the rules. Those that are proved come first.

## What is proved

These rules hold for any number of statues and any rocks.

### Pulling

- A pull leaves every statue's pivot corner on exactly the same grid point. A statue that moves turns a
  sixth of a circle toward the rope.
- A statue stays put if its swing has a rock in it, or shares a grid point with another's swing, even
  one that a rock stops. So statues whose swings would collide both stay still. Every other statue
  turns, even one that's already home.
- The order in which statues are listed makes no difference to where any of them ends up.
- No statue ever stands on a rock, or shares a grid point with another.
- A platform is filled just when any statue of its width stands in its place and faces inland. A game
  is won just when all of its platforms are filled.

### Games and bests

- A pull is counted just when it moves a statue in a game that isn't yet won.
- The statues always stand where the counted pulls take them from the start. No pull changes that start
  or the platforms. Starting over goes back to it, at 0 pulls.
- Given the pulls that were kept, an unfinished game comes back as it stood. If they aren't those of an
  unfinished game, the shore opens at its start.
- A best is only recorded for a game that's won, and is that game's count of pulls. No win makes a best
  worse, a win on a numbered shore changes no other's, and opening a made shore again doesn't lose its
  best.
- The list of uncharted wins has just the uncharted shores that have a best, with that best, in order
  of number.
- Only five named functions write to storage, and the one for games and made shores reports each write
  that's refused.

### Par, hints and "Wedged!"

- Every uncharted shore and every made shore can be won in its par, and in no fewer pulls.
- Given the right par, a hint names a rope just when the game can still be won in par, or within six
  more pulls. That rope begins a shortest way home, and the hint gives its length. Any other hint gives
  the fewest pulls to take back for par to be possible again.
- No search on its shore calls a game wedged while it could still be won, in however many pulls. A game
  that can't be won is always called wedged if neither rope moves a statue, or if the positions that it
  can reach are within the search's limit.

### Layouts

- A layout is allowed just when it has two or three statues, each with a platform of its width, and its
  rocks are inside the ring, nothing is on a rock, and no two statues or two platforms share a grid
  point. So a platform may lie under a statue. No change leads to any other layout.
- No change alters the ring. Adding or taking a rock changes that one point, and nothing else moves a
  rock.
- A layout is called already won, or said to have no route of up to 16 pulls, just when that's so.
- Asking for a par moves only the platforms, to a different placing with exactly that par. It gives up
  only if there's no such placing.

### The codes in links

- A made shore's code gives exactly that shore, with its name and time of day.
- A position has a code just when it has 1 to 200 pulls. The code gives exactly that shore, with the
  same statues and pulls, and is refused if it's cut short anywhere.
- Even a position's code that's written by hand can only give a game of 1 to 200 counted pulls, played
  from its shore's own start.

## The other rules

The times here assume that the page has loaded fully. If a download stalls, a par or a "Wedged!" may
not come.

### Shores and games

- Rocks sit on grid points, and a ring of them closes in each shore. Swings collide if the ground that
  they pass over touches anywhere, even at one point, and whenever in the pull each would get there.
- A number always leads to the same shore. So that links and bests keep their meaning, shore 959 stays
  the same puzzle as 169.
- Undo takes back one pull at a time, however many there have been, so following the hints wins.
  Neither Undo nor Redo brings in another shore's game.
- "Wedged!" shows at once when neither rope moves a statue, or rocks hold one on both sides off its
  platform. The search for other dead ends takes up to a second. Its limit is 2,000 positions, counting
  the present one and telling twins apart, so larger hopeless games may go unnoticed. A hint takes the
  message's place.
- Shores lists your uncharted wins under the twelve, if you have any, and choosing one goes there. Only
  the twelve count toward the 36 stars.

### What is kept in your browser

- Every shore keeps its own best, and its own unfinished game as it stands after any Undo, Redo or
  Start over. However you come back, the statues, the count and the hints are the same, and Undo still
  takes back each pull. Redo, and undoing an earlier Start over, don't survive. A shore that's left won
  opens at its start, and coming back never records or changes a best.
- Choosing a shore gives the game that's kept for it, even from a shared position on that shore. If
  that's the unfinished game that's already showing, nothing changes, so Redo still works and a shared
  position stays shared. But choosing the same made layout with its statues listed in another order
  loses Redo, though the game is right.
- Tabs on different shores, numbered or made, erase nothing of each other's. On the same shore, the last
  change is kept, and the other tab finds it when it next opens or chooses that shore.
- Whatever is damaged counts as not there, and spoils nothing else.
- If storage is full, play goes on. A game, a best, the draft or the list of made shores that couldn't
  be saved lasts until the page is closed or reloaded. That game's shore then opens at the start, and
  not at some earlier pull.
- When a game, a best, the list of made shores or the sound's setting can't be saved, one notice under
  the picture says "Your changes couldn't be saved on this device." It goes once all that failed has
  been saved. After it's dismissed, only a new best that can't be saved brings it back, until a reload.
  The editor has its own message for a draft.

### Addresses and links

- The address names what you're playing: `?p=…` is a shared position, `?made=…` is a made shore, and
  `?shore=77` is a numbered one. If it has several, the first of those wins. It ends in `&draft` while
  the editor is open.
- An address that names no shore leads to the first of the twelve that you haven't won, and the page
  then puts that shore's number in the address. So does a link that's cut short, is altered, can't be
  read or breaks the rules, and the page says so.
- "Copy link" copies a made shore's link, with no pulls. The par isn't in it, and is found afresh each
  time.
- "Copy position" copies a link to the present shore with the pulls that are counted. It can't be used
  at 0 pulls. With more than 200, it says that the game is too long to send, and copies nothing.
- If the browser won't copy a link, the page shows it instead.

### A shared position

- It says that it's a shared position. Its pulls count like your own: Undo takes them back, Start over
  goes to the shore's start, and they're part of the result and the best.
- Until you change the game or leave the shore, the address stays the link, so a reload comes back to
  it. After that, the address is the shore's own.
- Opening it never costs you a game. If you have none on that shore, the position is kept as yours. If
  you have another, yours is only replaced once you pull, undo or start over.
- The page warns of that just while a different unfinished game of yours is kept there, whenever and in
  whichever tab you played it, and beside any hint. If the page only learns of that game as you pull,
  undo or start over, that press warns and changes nothing.
- A game that's won can be sent too, and opens at its result. Opening it never records a best, but any
  win that you come to afterward does, even by Undo and Redo.

### Making a shore

"Make a shore", in Shores, opens the editor on a copy of the present shore's start. With Move, drag a
statue or platform, or press it and then where its left corner should go. Its button picks it up too,
even from under a statue. With Rocks, a press adds one or takes one away. On the keyboard, the arrows
move a cursor and Enter presses there, and the help lists the other keys.

- A change is refused, with the reason, just when its layout wouldn't be allowed.
- A statue comes and goes with its platform, which faces inland. It's placed by its left corner, and
  turns on it. A new one faces as nearly inland as it has room to. Its platform goes to the nearest place
  with room, under a statue only if it has to, and if there's none the statue is refused.
- Every change to the layout can be undone and redone, until a reload or another tab's change to the
  draft. Undo leaves the name alone. Editing alters no best or unfinished game.
- A name is one line of up to 30 characters, counted as Unicode code points, and is shown as typed. A
  blank one is "Unnamed shore". A copy of a numbered shore starts blank, and one of a made shore keeps
  its name.
- One draft is kept, and a reload in the editor comes back to it. Shores offers to resume it, and asks
  before it's replaced.
- Within five seconds of a change, the editor gives the par, or says why there's none. It never shows an
  older layout's answer. Only a shore with a par of 1 to 16 can be played or shared.
- Asking for the same par again goes through the other placings in turn. Twins' platforms that only swap
  places are the same placing. If there's no other, the editor says so and changes nothing. A change to
  the layout calls the request off.

### A made shore

- It plays like any other, and its result offers "See all shores". While its layout is the draft's,
  "Back to the draft" returns to the editor.
- Its best and its kept game go by the layout: the open ground, the statues and the platforms. The name,
  the time of day and the order of placing don't count, nor whether a rock is the ring's. It shares
  nothing with a numbered shore.
- Shores lists each one that you've opened, once, the latest first, with its latest name, its par and
  your best. Removing one, after confirming, removes its best and its game. If it's the one that's being
  played, the page goes on as it does from an address that names no shore.

### The screen

- In any window from 320 by 256 up, the field is large enough to read, and no control covers it.
- The header never lies on the ring of rocks, the field or a statue. If a name needs more lines, the
  field moves down. On a touch screen, the header's buttons are at least 44 pixels each way.
- Where a statue stands in front of a lettered mark or a peg, the letter and outline, or the peg, show
  through it with a pale edge.
- Where the picture is taller than it's wide, as on an upright phone, the whole ring of rocks shows, and
  no mark's letter is set at less than 11 pixels.
- The result comes up under the picture, in the message's place, so it covers no statue, platform or
  control. In a window less than 1,100 pixels wide, it takes the place of the two ropes' buttons too.
- A window that's too short for both the picture and the controls scrolls to the result, and to a shared
  position's warning.
- On an upright phone, "Sail to an uncharted shore" and "Make a shore" are in sight when Shores opens.
  They stay at its foot, and Close at its head, while the twelve scroll.
- If the browser resets its graphics, the picture is back within a second of its restoring the canvas,
  in play and in the editor.

## What is only tested, or checked by hand

None of the other rules is proved. The proofs stop short of the page, so they don't cover storage, the
address, the clipboard, what's drawn and said, the stars, or which rope, shore and par the page passes
to a proved rule. They take it as given where a base's corners are, and which grid points it covers and
swings over. Nor do they rule out a search that never ends, or a crash, as there would be if a statue
were 1,000 steps out to sea.

This is what the tests do in place of those proofs.

- A base's corners, grid points and swings are compared with those of a real triangle as it turns. Each
  ring is seen to hold just its shores' open ground and inner rocks.
- All 999 shores are pinned by fingerprints, which also shows that the search for each comes to an end.
  The pars of the twelve are checked by the proved search, by trying every sequence of pulls, and by a
  winning route from a separate program.
- Undo, Redo, kept games, bests, "Wedged!" and a shared position's warning are compared with a plain
  model, on drawn steps in two tabs. The editor's changes and placings have plain models of their own.
- The limit of 2,000 positions is tried at 1,959 and at 2,036, and a dead end on one shore is seen not
  to be reported on another.
- Storage is tried full and damaged, with the notice new, showing and dismissed. Made shores are seen to
  keep their bests and games apart, which rests on a 128-bit hash of the layout.
- Three links are pinned, and are cut and altered all along their length.
- The page's counts, messages, stars, lists, keys and addresses are read back. The editor and the
  copying of a position are worked by mouse, touch and keys.
- The canvas is read back at chosen places, and all along five shores' best routes. Presses on the
  ground are tried all over 24 shores, in every position within six pulls.
- The header, the field, the controls and the result are each measured in forty sizes of window. The
  rules for an upright phone are tried at 390 by 800, where no control is cut off as a position is sent.
- Scripts try a real Back, a wipe of each canvas and a real crash of the graphics.

The scenery was checked by eye. The page's speed was checked by hand, the five seconds for a par
included. So were a browser that won't copy a link, and a game of your own on a page that Back wakes
without loading it. Only Chromium has been tried, touch was only emulated, and nobody has listened to
the sounds.

## The code

- site/src/rules/ has the rules, the searches and the shores, and knows nothing of the page. Start with
  statue.stet, board.stet and game.stet, or for made shores with layout.stet.
- site/src/scene/ paints a frame on the 2D canvas, and picture.stet puts its parts together.
- site/src/play.stet holds the game in progress. Beside it, shared_position.stet guards your own game
  from a friend's, wedged.stet looks for a dead end, message.stet chooses what to say, and
  animation.stet plays the pulls out. address.stet has every form of the address.
- kept.stet saves games, bests.stet saves bests, and library.stet saves the list of made shores. They
  all write through saving.stet, which has the notice.
- draft.stet holds the shore that's being made, and hand.stet has the editor's tool and cursor. The
  other files in site/src/ are the views and controls, and site/header.css lays out the header.
- The tests share their helpers in player.tests, maker.tests and geometry.tests, and in routes.tests and
  samples.tests under rules/. test/ and slow/ have scripts that drive the built site in Chromium.

Of Stet's own parts, it uses the look, icons, dialog, tooltips, shortcuts, toasts and extra/undo. Only
the answers to copying a link are toasts, since the other messages have to stay until the position
changes. The notice of a failed save isn't a toast or Stet's own notice, since it stays during play, and
those would lie on the field or the controls. It leaves out extra/data_table, since the lists in Shores
are grids of buttons in a fixed order, with no columns to sort or filter.

# Walking the Statues

A puzzle in a web page. Several stone figures are tied to the same two ropes. A left or a right pull
pivots every one of them on that corner of its triangular base, and wider bases take longer strides.
Walk them all onto their platforms, facing inland, in as few pulls as you can.

There are twelve chosen shores, and 987 more that the page makes up from their numbers. An address
such as `?shore=77` always leads to the same one. Your best results and your unfinished games are
kept in your browser. You can also make a shore of your own, and send a friend its link, or the
position that you're stuck in.

It's written in Stet, whose pages are experimental. It has been tried only in Chromium. The times that
are promised below assume that the page has loaded fully. If a download stalls, a par or a "Wedged!" may
not come.

    stet run --watch    # serves it at http://127.0.0.1:8080, and needs Node 22.15 or later
    stet prove          # proves the claims
    stet test --scripts # runs the tests, which need Chromium too
    stet release        # writes the site to site/dist

The gate leaves out one slow test, which crashes Chromium's graphics. To run it:

    stet build && SITE=site/tmp/site slow/graphics_reset.mjs

## How to play

Pull with the two buttons or the arrow keys, or press one of the marks L and R on the ground. Those
show where each rope would take each statue, and a cross shows what would stop it. Left and right are
the statue's own: red is left, and blue is right. Inland is toward you.

Z undoes, Y redoes, S starts over, H gives a hint, C copies the position, V looks from above and M
turns the sound on or off. Par is the fewest pulls possible, and earns three stars. Hints and undoing
cost nothing.

## What the page keeps and shows

- Every shore keeps its own unfinished game, as it stands after any Undo, Redo or Start over. However
  you come back, the statues, the count and the hints are the same, and Undo takes the pulls back one
  at a time. Redo, and undoing an earlier Start over, don't survive.
- A shore that's left won opens at its start, and so does one whose kept game can't be read. Coming
  back never records or changes a best.
- Tabs on different shores don't erase each other's games or bests. On the same shore, the last change
  is kept, and the other tab finds it when it next opens or chooses that shore.
- Choosing a shore gives the game that's kept for it, even from a shared position on that shore. If
  that's the unfinished game that's already showing, nothing changes, so Redo still works. But choosing
  the same made layout with its statues listed in another order loses Redo, though the game is right.
- If storage is full, play goes on. A game that couldn't be saved lasts until the page is closed or
  reloaded, and its shore then opens at the start, and not at some earlier pull.
- When a game, a best, the list of made shores or the sound's setting can't be saved, one notice under
  the picture says "Your changes couldn't be saved on this device." It goes once all that failed has
  been saved. After it's dismissed, only a new best that can't be saved brings it back, until a reload.
  The editor has its own message for a draft.
- "Wedged!" shows when neither rope moves a statue, or rocks hold one on both sides off its platform.
  It also shows, within a second, whenever pulls can lead to at most 2,000 positions and none of them
  wins. That counts the present position, and tells twins apart. Larger hopeless games may go
  unnoticed. A hint takes the message's place.
- Where a statue stands in front of a lettered mark or a peg, the letter and outline, or the peg, show
  through it with a pale edge.
- Under the twelve, Shores lists each uncharted shore that you've won, in order of number, with your
  best. Choosing one goes there. They add nothing to the 36 stars, and with none there's no list.
- On an upright phone, "Sail to an uncharted shore" and "Make a shore" are in sight when Shores opens.
  They stay at its foot, and Close at its head, while the twelve scroll.
- The result comes up under the picture, in the message's place, so it covers no statue or platform. In
  a window less than 1,100 pixels wide, it takes the place of the two ropes' buttons too. A window
  that's too short for both the picture and the controls scrolls to it.
- The header never lies on the ring of rocks, the field or a statue. If a name needs more lines, the
  field moves down. On a touch screen, the header's buttons are at least 44 pixels each way.
- If the browser resets its graphics, the picture is back within a second of its restoring the canvas,
  in play and in the editor.
- Where the picture is taller than it's wide, as on an upright phone, the whole ring of rocks shows,
  and no mark's letter is set at less than 11 pixels.

## Making a shore

"Make a shore", in Shores, opens the editor on a copy of the present shore's start.

With Move, drag a statue or platform, or press it and then where its left corner should go. Its button
picks it up too, even from under a statue. With Rocks, a press adds one or takes one away. On the
keyboard, the arrows move a cursor and Enter presses there, and the help lists the other keys.

- The ring of rocks stays. Inside it, rocks come and go, and statues come, go, move and turn. There are
  two or three, and each comes and goes with a platform of its width, which faces inland.
- A change is refused, with the reason, if a statue or platform would be on a rock, or two statues or two
  platforms would share a grid point. A platform may lie under a statue.
- A statue is placed by its left corner, and turns on it. A new one faces as nearly inland as it has
  room to. Its platform goes to the nearest place with room, under a statue only if it has to, and if
  there's none the statue is refused.
- Every change to the layout can be undone and redone, until a reload or another tab's change to the
  draft. Undo leaves the name alone. Editing alters no best or unfinished game.
- A name is one line of up to 30 characters, counted as Unicode code points, and is shown as typed. A blank
  one is "Unnamed shore". A copy of a numbered shore starts blank, and one of a made shore keeps its name.
- One draft is kept, and a reload in the editor comes back to it. Shores offers to resume it, and asks
  before it's replaced.
- Within five seconds of a change, the editor gives the par, or says that the shore is already won, or
  that no route of up to 16 pulls wins. It never shows an older layout's answer. Only a shore with a
  par of 1 to 16 can be played or shared.
- Asking for a par moves the platforms, and nothing else, to give exactly that par. Asking again goes
  through the other placings in turn. Twins' platforms that only swap places are the same placing. If
  there's no other, it says so and changes nothing. A change to the layout calls the request off.

## Playing and sharing a made shore

- It plays like any other, and its result offers "See all shores". While its layout is the draft's,
  "Back to the draft" returns to the editor.
- Its address, `?made=…`, holds the whole shore and its name, and "Copy link" copies that. If the browser
  won't copy, the link is shown instead. The par isn't in it, and is found afresh each time.
- A link that's cut short, can't be read or breaks the rules says so, and leads where an unknown address
  does.
- Bests and kept games go by the layout: the open ground, the statues and the platforms. The name, the
  time of day and the order of placing don't count, nor whether a rock is the ring's. A made shore shares
  nothing with a numbered one, and adds nothing to the 36 stars.
- Shores lists each made shore that you've opened, once, the latest first, with its latest name, its par
  and your best. Removing one, after confirming, removes its best and its game. If it's the one that's
  being played, the page goes on to where an unknown address leads.
- Tabs on different made shores erase nothing of each other's. If storage is full, the draft, the list and
  the bests last until a reload. Whatever is damaged counts as not there, and spoils nothing else.

## Sending a position

- "Copy position" copies a link, `?p=…`, to the present shore with the pulls that are counted. If the
  browser won't copy, the link is shown instead. It can't be used at 0 pulls. With more than 200, it says
  that the game is too long to send, and copies nothing. "Copy link" gives a made shore alone.
- The link opens that shore with those pulls made, and says that it's a shared position. They count like
  your own: Undo takes them back one at a time, Start over goes to the shore's start, and they're part
  of the result and the best.
- Until you change the game or leave the shore, the address stays the link, so a reload comes back to
  it. After that, the address is the shore's own.
- Opening it never costs you a game. If you have none on that shore, the position is kept as yours.
  If you have another, yours is only replaced once you pull, undo or start over.
- The page warns of that just while a different unfinished game of yours is kept there, whenever and in
  whichever tab you played it, and beside any hint. A short window scrolls to the warning. If the page
  only learns of that game as you pull, undo or start over, that press warns and changes nothing.
- A game that's won can be sent too, and opens at its result. Opening it never records a best, but
  any win that you come to afterward does, even by Undo and Redo.
- A link that's cut short or can't be read says so, and leads where an unknown address does. So does one
  with no pulls, more than 200, or one that wouldn't be counted.

## The rules

These are proved, for any number of statues and any rocks.

Pulling:

- A pull leaves every statue's pivot corner on exactly the same grid point. A statue that moves turns
  a sixth of a circle toward the rope.
- A statue stays put if its swing has a rock in it, or shares a grid point with another's swing. Every
  other statue turns.
- Statues whose swings would collide both stay still, and the order in which statues are listed makes
  no difference to where any of them ends up.
- No statue ever stands on a rock, or shares a grid point with another.
- A platform is filled just when a statue of its width stands in its place and faces inland. A game is
  won just when all of its platforms are filled.

Games and bests:

- A pull is counted just when it moves a statue in a game that isn't yet won.
- The statues always stand where the counted pulls take them from the start. No pull changes that start
  or the platforms. Starting over goes back to it, at 0 pulls.
- Given the pulls that were kept, an unfinished game comes back as it stood. If they aren't those of an
  unfinished game, the shore opens at its start.
- A best is only recorded for a game that's won, and is that game's count of pulls. No win makes a best
  worse, and a win on a numbered shore changes no other's. That made shores keep theirs apart is only
  tested.
- Opening a made shore again doesn't lose its best.
- The list of uncharted wins has just the uncharted shores that have a best, with that best, in order.

Par, hints and "Wedged!":

- Every uncharted shore and every made shore can be won in its par, and in no fewer pulls. The pars of
  the twelve chosen shores are only tested.
- A hint names a rope just when the game can still be won in par, or within six more pulls. That rope
  begins a shortest way home, and the hint gives its length.
- Any other hint gives the fewest pulls to take back for par to be possible again. So following the
  hints wins. Both rely on the par being right, and on each Undo taking back one pull, which is only
  tested.
- A game is never called wedged while it could still be won, in however many pulls. That a dead end on
  one shore isn't reported on another is only tested.
- A game that can't be won is always called wedged if neither rope moves a statue, or if the positions
  that it can reach are within a limit. That the limit is 2,000 is only tested.

Making a shore:

- A layout is allowed just when it has two or three statues, each with a platform of its width, and
  its rocks are inside the ring, nothing is on a rock, and no two statues or two platforms share a grid
  point. No change leads to any other layout. That the editor refuses no good change is only tested.
- No change alters the ring. Adding or taking a rock changes that one point, and nothing else moves a rock.
- A layout is called already won, or said to have no route of up to 16 pulls, just when that's so.
- Asking for a par moves only the platforms, to a different placing with exactly that par. It gives up
  only if there's no such placing.

Links:

- A made shore's link gives exactly that shore, with its name and time of day.
- A position has a link just when it has 1 to 200 pulls. The link gives exactly that shore, with the same
  statues and pulls, and is refused if what follows `?p=` is cut short anywhere.
- Even a position's link that's written by hand can only give a game of 1 to 200 pulls, played from its
  shore's own start.

Saving:

- Only five named functions write to storage, and the one for games and made shores reports each write
  that's refused. That the notice then shows, and that the rest is reported, is only tested.

Otherwise the proofs stop short of the page. So none of these is proved:

- Saving a game, a best or a draft, and finding it again. That includes the warning before a shared
  position replaces your own game, and which game a chosen shore gives.
- Putting a link into the address or the clipboard, and taking it out.
- What the page draws and says, how many stars it gives, and which rope, shore and par it passes to a rule.

Nor do they rule out a search that never ends, or a crash, as there would be if a statue were 1,000 steps
out to sea. And they take it as given where a base's corners are, and which grid points it covers and
swings over.

These are only tested:

- A base's corners and grid points are those of a real triangle as it turns, and two swings share a
  point just when their true arcs touch.
- A number always leads to the same shore. The rocks, statues, platforms, names and pars of all 999
  are pinned by fingerprints, and six of the shores are opened on the page too. Making them all also
  shows that the search for each comes to an end.
- The pars of the twelve chosen shores. Each is checked by a search that's proved to find a shortest
  route, by trying every sequence of pulls, and by a winning route that came from a separate program.
- Undo takes back one pull at a time, however many there have been, and neither it nor Redo brings in
  another shore's game. They're compared with a plain model, on drawn steps.
- The page: its counts, messages, stars, lists, keys and saving, and that a best goes to the shore
  that's being played. On the canvas, tests read back pegs, rocks, platforms and marks at some chosen
  places, and see that the pivot stays still during a pull.
- The right pulls are written to storage and read back, and coming back changes no best. Two tabs are
  compared with a plain model, and storage is tried full and damaged.
- The warning on a shared position, and choosing the present shore, are compared with that model too. The
  warning is also tried after a real Back, and with a game that the tab hasn't heard of.
- The notice of a failed save, for each thing that's saved, and whether it's new, showing or dismissed.
- The picture comes back after any of its canvases is wiped, and after a real crash of the graphics.
- The limit of 2,000 positions, which is tried at 1,959 and at 2,036. A dead end that the page remembers
  from one shore isn't reported on another, and "Wedged!" comes and goes as a plain model says.
- The address leads back to the shore that's being played, however that was reached.
- A press on the ground pulls the rope whose mark is there. That's tried all over 24 shores, in every
  position within six pulls.
- Each letter, outline and peg shows on the canvas, all along five shores' best routes, in both views.
- The field is large enough to read, and the header and controls are clear of it, in forty sizes of
  window from 320 by 256 up, with a mouse and with touch. With touch, the header is also tried with the
  longest headings, a count of 1,000 and the editor. In as many sizes, the result is clear of the
  statues, their platforms and the controls.
- Adding, removing, moving and turning a piece do just that, which is compared with a plain model. So are
  the placings that asking again goes through, against trying every one on three shores.
- A made shore's link is refused if it's cut anywhere, or has a character changed or added. That's tried
  all along one link, whose code is pinned too.
- A position's link is refused if a character is changed, added or left out. That's tried all along two
  links, whose codes are pinned too.
- Copying a position by mouse, touch and keys, and playing on from it in another browser. So is that
  opening one replaces no game and records no best, and that Undo takes back each of its pulls.
- Each ring holds just its shores' open ground and inner rocks.
- Two layouts share a best and a game just when their ground, statues and platforms are the same. That
  goes by a 128-bit hash of them.
- The editor: its Undo, its draft, its refusals, that it shows no older layout's par, and working it by
  mouse, touch and keys. So is the list of made shores, in two tabs, and with storage full and damaged.
- At 390 by 800, the rings of shores 12 and 77 are whole, and the Child's letters are large enough. No
  control is cut off while a position is sent, and Shores opens with its buttons in sight.

The scenery was checked by eye. The page's speed was checked by hand, the five seconds for a par
included. So were a browser that won't copy a link, and a game of your own on a page that Back wakes
without loading it. Touch was only emulated, and nobody has listened to the sounds.

## Where the brief was silent

- Rocks sit on grid points, and a ring of them closes in each shore.
- Swings collide if the ground that they pass over touches anywhere, even at one point, and whenever
  in the pull each would get there.
- A swing that a rock stops still counts against another that would cross it, so both statues stay
  still.
- A statue isn't fixed once it's home. It walks off at the next pull, unless something stops it.
- Statues of the same width can take each other's platforms.
- Shore 959 is the same puzzle as 169, so that links and bests keep their meaning.
- A dashed outline is a landing that's blocked. Pressing it pulls its rope too, unless a mark with a
  letter lies over it.
- An address that names no shore leads to the first of the twelve that you haven't won. The page then
  puts that shore's number in the address.

## The code

- site/src/rules/ has the rules, the search and the shores, and knows nothing of the page. Start with
  statue.stet and board.stet.
  session.stet adds undo and redo to a game, dead_end.stet notices one that's lost, and proofs/ has the
  lemmas about the searches. For made shores, start with layout.stet, and go on to puzzle.stet,
  placing.stet and link.stet. position_link.stet has the link to a position.
- site/src/scene/ paints a frame on the 2D canvas. picture.stet puts the parts together.
- site/src/play.stet holds the game in progress, kept.stet saves it, and library.stet saves the list of
  made shores. Both write through saving.stet, which has the notice. draft.stet holds the shore that's
  being made, and hand.stet the editor's tool and cursor. The other files there are their views and
  controls.
- test/ and slow/ have scripts that drive the built site in Chromium.

Of Stet's own parts, it uses the look, icons, dialog, tooltips, shortcuts, toasts and extra/undo. Only
the answers to copying a link are toasts, since the other messages are about the position, and have to
stay until it changes. The notice of a failed save isn't a toast or Stet's own notice, since it stays
during play, and those would lie on the field or the controls. It leaves out extra/data_table, since the
uncharted wins and the made shores are grids of buttons in a fixed order, like the twelve, with no
columns to sort or filter.

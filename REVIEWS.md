# Reviews

## 2027-01-09, at 982273b

The built site was driven in headless Chromium, with real storage, a real clipboard and a real Back.

- 1,200 random pulls, undos, redos, hints, reloads and sent positions, on 30 random made shores. The
  statues, counts, pars, hints and "Wedged!" all agreed with a separate model of the rules.
- 1,400 random presses, drags, keys and requests for a par in the editor, in four sizes of window.
  Nothing panicked. Undo led back to the copy, and Redo and a reload to the last layout.
- Links of 200 and 201 pulls, with an uncounted pull, with a pull after the win, and with something
  added. Odd names, keys under a dialog, two tabs, storage that's full, blocked or damaged, a refused
  clipboard, and the screens at 390 by 800.
- A par-16 shore with 83,723 positions to search opened in 0.5 s, and a hint took 0.3 s.

### Bug

**After Back, a shared position replaces your own game without the warning.**

1. With nothing saved, open `?p=s4.RRR.30f78626`, which is shore 4 at 3 pulls.
2. In the same tab, go to `?shore=4`, and pull right seven times. Your game has 10 pulls.
3. Press the browser's Back, so that it wakes the first page without loading it.
4. Pull right, and open `?shore=4` again.

The right answer at step 3 is "This is a shared position. Playing on replaces your own game on this
shore." README.md says of your own game that "if you have another, the page says so", and a reload at
step 3 does say so.

The page said only "This is a shared position." At step 4 the shore had 4 pulls, and the game of 10 was
gone. Undo in place of the pull loses it too. So does doing step 2 in a second tab, and coming back to
the first, though README.md's "the last change is kept" may excuse that.

### For the owner to decide

README.md allows each of these, but a player could be hurt.

- **Full storage loses games and made shores' bests in silence.** Pull LRLR on shore 12, fill the
  storage, pull L and reload. The shore is at 0 pulls, so the four that had been saved are gone too. A
  win on a made shore is likewise gone after a reload. Neither gives any notice, though a win on a
  numbered shore says "Your changes couldn't be saved on this device."
- **A friend's position can cost you your game in one press, for good.** With a game of your own on
  shore 4, open `?p=s4.RR.02a85150`. Hint takes the warning's place, and says to pull. One Undo replaces
  your game, and Redo doesn't bring it back. Choosing shore 4 in Shores stays on the friend's position,
  so the way back to your own game is by another shore.
- **A won link gives its stars away.** Open shore 1's position after LRLRR, and press Undo and then Redo.
  That records best 5, with no pull of your own, and a numbered shore's best can't be removed.
- **A lost game may not say "Wedged!".** `?p=mDAADBABdVkIBAQMCAABoZEg1T2pt97ca327c.RRR.6874d85a` can't be
  won, but has 2,182 positions, which is over the limit. A hint does say to undo.

## 2027-01-09, a second look, at c01bcfb

The built site was driven in headless Chromium again, where the first review hadn't looked. The code
hasn't changed since then, so that review's bug is still open.

- Small screens with touch emulated, and a restart of the browser's graphics process. Each showed a bug.
- Back to a page after a draft and a best were saved elsewhere, and two editors on one draft. Nothing
  was lost.
- Double clicks and double taps on Play, Next shore, Try for par, Make a shore and Remove. Keys with
  Ctrl, Alt or Shift, in the name and in the list of pars, and after the focused button is disabled. A
  drag that ends outside the picture.
- Names typed through an input method, or with a NUL, a byte order mark or half a surrogate pair.
  Eighteen odd addresses. Nothing panicked.
- On a par-16 shore, 60 quick changes, 20 quick requests for a par, and a change during a request. The
  longest wait was 2.6 s. With the worker's script missing, the searches still answer.
- A kept game of 5,000 pulls reloads within a second, and Shores opens in 0.1 s with 120 made shores.

No real phone and no other browser was tried.

### Bugs

**1. Once the browser resets its graphics, the shore isn't drawn again, and the picture smears.**

1. Start Chromium with its canvas on the GPU. Headless, that took `--enable-gpu --use-angle=swiftshader
   --ignore-gpu-blocklist --enable-unsafe-swiftshader --enable-gpu-rasterization`.
2. Open `?shore=1` at 1280 by 800.
3. Send the DevTools command `Browser.crashGpuProcess`. It stands in for a driver's reset, or a phone
   that takes back a hidden tab's graphics memory. The browser restores the canvas by itself.
4. Pull LR.

The right answer is the usual picture, since the canvas works again and the page goes on painting it.

The grass, the grid and the whole ring of rocks were gone, and still were 20 s later. The lower part of
the picture was black, and kept every earlier frame's marks and ropes, so the Watcher had two blue R
marks. At 390 by 800 with a pixel ratio of 2, what was left was also drawn at half size, in the top left
corner. No game is lost, and "View from above" brings the picture back, but nothing tells a player so.

**2. On a narrow touch screen, the header's buttons lie on the field, and hide a statue.**

1. Emulate a phone with touch, at 320 by 480, and open `?shore=77`.
2. Choose "View from above", and pull LLRRLLRRRR, which is on a best route.

The right answer is a field with nothing over it, as the same window has with a mouse. README.md says
that "the header and controls are clear of it, in forty sizes of window from 320 by 256 up", and this
size is one of the forty.

The four buttons were on a third row of the header, from 101 to 145 pixels down, over the field's first
rows. They covered nearly all of the Watcher, and the cross on the rock that stops it. A tap there, at
(130, 125), opened "How to play". At 320 by 568 they were over the field on all seven shores that were
tried from above, and over the ring's top rocks in the usual view. At 360 by 560 they were over it on
shores 10 and 77, whose pars have two digits, but not on 1, 3, 7 or 8. At 375 wide they stay on the
second row.

### For the owner to decide

- **Choosing a shore in an older tab doesn't fetch its newer game.** Open shore 12 in two tabs, and pull
  LRLRLRL in the second. In the first, choose shore 12 in Shores: it has 0 pulls, and one pull replaces
  the seven. README.md says that the last change is kept, but also that the other tab "finds it when it
  next opens that shore".
- **A stalled download leaves the editor with no par.** If the worker's script neither arrives nor
  fails, the editor still says "Finding the par…" after 20 s, so the shore can't be played or shared. LRL
  on shore 8 then gets no "Wedged!" in 6 s. README.md promises five seconds and one.
- **A paste into a full name cuts off the old text, and not the new.** With a name of 30 characters,
  paste "Big " at its start. Its last four characters go, and Ctrl+Z doesn't bring them back.

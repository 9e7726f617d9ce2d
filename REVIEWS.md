# Reviews

## 2027-01-09, at 982273b

The built site was driven in headless Chromium, with real storage, a real clipboard and a real Back.

- 1,200 random pulls, undos, redos, hints, reloads and sent positions, on 30 random made shores. The
  statues, counts, pars, hints and "Wedged!" all agreed with a separate model of the rules.
- 1,400 random presses, drags, keys and requests for a par in the editor, in four sizes of window.
  Nothing panicked. Undo led back to the copy, and Redo and a reload to the last layout.
- Links of 200 and 201 pulls, with an uncounted pull, with a pull after the win, and with something
  added. Odd names, keys under a dialog, two tabs, storage that's full, blocked or damaged, a refused
  clipboard, and the screens at 390 by 800.
- A par-16 shore with 83,723 positions to search opened in 0.5 s, and a hint took 0.3 s.

### Bug

**After Back, a shared position replaces your own game without the warning.**

1. With nothing saved, open `?p=s4.RRR.30f78626`, which is shore 4 at 3 pulls.
2. In the same tab, go to `?shore=4`, and pull right seven times. Your game has 10 pulls.
3. Press the browser's Back, so that it wakes the first page without loading it.
4. Pull right, and open `?shore=4` again.

The right answer at step 3 is "This is a shared position. Playing on replaces your own game on this
shore." README.md says of your own game that "if you have another, the page says so", and a reload at
step 3 does say so.

The page said only "This is a shared position." At step 4 the shore had 4 pulls, and the game of 10 was
gone. Undo in place of the pull loses it too. So does doing step 2 in a second tab, and coming back to
the first, though README.md's "the last change is kept" may excuse that.

### For the owner to decide

README.md allows each of these, but a player could be hurt.

- **Full storage loses games and made shores' bests in silence.** Pull LRLR on shore 12, fill the
  storage, pull L and reload. The shore is at 0 pulls, so the four that had been saved are gone too. A
  win on a made shore is likewise gone after a reload. Neither gives any notice, though a win on a
  numbered shore says "Your changes couldn't be saved on this device."
- **A friend's position can cost you your game in one press, for good.** With a game of your own on
  shore 4, open `?p=s4.RR.02a85150`. Hint takes the warning's place, and says to pull. One Undo replaces
  your game, and Redo doesn't bring it back. Choosing shore 4 in Shores stays on the friend's position,
  so the way back to your own game is by another shore.
- **A won link gives its stars away.** Open shore 1's position after LRLRR, and press Undo and then Redo.
  That records best 5, with no pull of your own, and a numbered shore's best can't be removed.
- **A lost game may not say "Wedged!".** `?p=mDAADBABdVkIBAQMCAABoZEg1T2pt97ca327c.RRR.6874d85a` can't be
  won, but has 2,182 positions, which is over the limit. A hint does say to undo.

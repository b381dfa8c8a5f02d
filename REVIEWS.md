# Reviews

The bug and the questions in the two reviews of 2027-01-08 have since been fixed or settled. README.md
says what holds today.

## 2027-01-08, at 194066a

**No bug found.** I played the built page in Chromium, by keyboard, mouse and touch, and tried:

- The seven cases of the ticket on switching Locks, and switching by the keyboard alone.
- Some 20,000 random keys and switches, in 18 tunnels, against a model written from README.md. That
  took in 161 arrivals, 863 switches and 350 hints. The gauges, dimmed keys, count of words, hints,
  refusals, address and bests all agreed.
- Two tabs arriving at once, a reload straight after an arrival, a killed browser, and storage that
  was cut short, cleared, full or blocked. A best was only lost where nothing could be stored, and the
  page said that it couldn't save.
- 22 odd addresses, a word of 600 letters, double clicks and taps, and a refused switch with a hint
  showing, on seven phone sizes.

I didn't try another browser or a screen reader, or listen to the sound.

### For the owner to decide

I saw each of these, and each could cost a player something. README.md gives the first four as choices
or gaps.

1. **Gates can seldom be added late,** though the ticket says that switching works both ways. In
   Duckling Cut without locks, type "sailors swap swamp canoe is slow or ", and switch. At 29/39, the
   advice is "Locks stay off", and to back up to length 5, which undoes every word. This keeps the rule
   that no boat passes a gate without its letter. Is that the rule that should win?
2. **An uncharted tunnel, or another day's, can't be switched,** and trying to loses the voyage without
   asking. How to play says to "pick the marked tunnel", but none is marked. Open `?tunnel=1&locks=on`,
   type "brave sailors ", flip Locks and pick "An uncharted tunnel": it's another tunnel, at length 0.
   The same goes for "Today's tunnel" if midnight has passed since the voyage began. Should the list
   always have the open tunnel?
3. **Some everyday words are refused,** such as unanimous, shyer, dwarves, canceling, labelled,
   unfinished, environmental, investigation, toothbrush and grandparent. The list has canceled and
   cancelling. Should they be added?
4. **After a browser is killed, a visit may open a tunnel that's finished.** Finish Duckling Cut, kill
   the browser two seconds later, and visit with no tunnel named. It opens Duckling Cut, with its best
   of 238, and not Miller's Arch. No result is lost.
5. **Enter doesn't finish a word after a button in the header is used,** though Space does. Type "so",
   open How to play to look it up, and press Esc and then Enter: How to play opens again. After a click
   on Sound, Enter switches the sound. That's usual for a focused button, but README.md says that either
   key finishes a word.
6. **Holding Esc to close a dialog also drops the word being typed,** once the key repeats. Type
   "so me", open How to play, and hold Esc: the boat goes back from 4/39 to 2/39.

## 2027-01-08, at 48e2cf7

**One bug found.** I looked where the review above didn't, with the built page in Chromium, and tried:

- Overlapping taps and keys, a long press, bursts of Enter at an ending, and a whole voyage typed at
  once on a processor slowed ten times.
- All 24 voyages along the canal by Next tunnel, Share's text, and Today's tunnel in three time zones,
  each with three locales.
- Bests saved by two older builds, an old tab beside a new one, a new build arriving in mid-voyage, and
  a site served by plain HTTP. No best or voyage was lost.
- The notes that are played, with the sound on and off and after ten restarts, and the names that a
  screen reader is given.
- Eighteen window sizes with a mouse, large text, forced colors and reduced motion. At 512x300 and
  below, the keys and an ending's buttons have to be scrolled to.
- Reading the four word lists for stems that would get a wrong ending. I found none.

Touch was Chromium's emulation of it. I didn't try a real phone, another browser or a screen reader,
or listen to the sound.

### Bugs

1. **When two taps on the screen's keyboard overlap, both keys are lost, which can cost a knock.** That
   happens in typing with two thumbs, whenever one lands before the other has lifted.
   - **Input:** On a touch screen of 390x750 or 740x360, open `?tunnel=duckling`, and tap a, Space and l.
     Touch i, touch t with a second finger, and 20 ms later lift the first finger, and then the second.
     Tap t, l and e.
   - **Right answer:** "little" is typed, at 7/39 with a lantern and a hull of 5/5. SPEC.md says that each
     letter moves the boat one length, and README.md that either keyboard will do. That's what the same
     taps give if they don't overlap, and what the same overlap gives on a real keyboard.
   - **What it did:** Neither i nor t was typed, and nothing said so. The next t went into their column:
     "Clonk! The t struck the roof", at 2/39 with a hull of 4/5. So a word that fits cost the star for no
     knocks. Space is lost in the same way, and no key works while a finger rests on the canvas.

### For the owner to decide

1. **"?" does nothing if it's typed with Ctrl and Alt held,** which is how a browser may report AltGr on
   a layout that needs it for "?". The Hint key on the screen still works, but Tab doesn't reach it.
   Should "?" ask for a hint whatever is held? I sent those keys, and didn't try such a layout.

# Low Bridge, Small Letters

Type a canal boat through a tunnel where tall letters strike the roof and letters with tails scrape
the rocks. There's no clock. You read the tunnel ahead, and think of words that fit it.

There are twelve named tunnels, one for each day, and 99,999 uncharted ones. Each is carved around a
hidden sentence, which you see when you get through, along with its score to beat. Each can also be
sailed with locks, whose gates only a tall or a deep letter opens.

The page is written in Stet. Stet's pages are experimental, and this one has only been tried in
Chromium.

    stet run --watch    # serves it at http://127.0.0.1:8080, with Node 22.15 or later
    stet test           # the page's tests need Chromium
    stet prove
    stet release        # writes the site to site/dist

## How to play

Type on a real keyboard, or on the one on the screen. **Space** or **Enter** finishes a word,
**Backspace** reverses, **Esc** drops the word that you're typing, and **?** asks for one of three
hints.

| Letters | Height | Depth | They need | They catch |
|-|-|-|-|-|
| b d f h k l t | 2 | 0 | a high roof | a lantern, for 15 points |
| g j p q y | 1 | 1 | deep water | a coin, for 25 points |
| the rest | 1 | 0 | nothing | nothing |

A word's first letter scores 1, its second 2, and so on. There's a star for getting through, one for
doing it without a knock, and one for catching every lantern and coin.

These are the choices made where SPEC.md is silent:

- A space takes no column. A capital counts as its small letter, and the dots on i and j don't count.
- The same keys in the same order give the same voyage on either keyboard. Each tap on the screen's
  counts once, in the order that the fingers landed, whichever lifts first and wherever others rest.
- A tap counts when its finger lifts. One that slides over 15 pixels, scrolls or pinches types nothing.
  A finger that stays on a key counts 0.3 seconds after a later one lifts, or at once before a click or
  a real key. After that it can't scroll the page.
- A letter that hits rock is a knock. The boat is stuck until you back off, and five knocks sink it.
- Where British and American spelling differ on doubling a listed verb's last l before -ed or -ing, both
  are accepted, as in "tunnelled" and "tunneled".
- A word that you back out of is no longer part of the voyage. Its points and prizes go, and it can
  be used again. Knocks and hints aren't given back.
- A new hint drops the word that you're typing. Asking again in the same place does nothing.
- The last word may stick out of the tunnel, but the letters outside score nothing.
- A button in the header, or Share, doesn't keep the focus after a click or a tap, so Enter and Space go
  to the voyage or its ending. One that's reached by Tab does, and gets it back from its dialog.
- An Esc that closes a dialog does nothing more, however long it's held. Nor does one that hides a
  button's tooltip.
- **?** with Ctrl or Alt held is left to the browser, and asks for no hint. On a layout where that's how
  it's typed, use the Hint key on the screen.
- An ending ignores Enter and clicks for its first 0.8 seconds, in case you're still typing.
- A tall or deep letter scores no more than a small one, apart from its prize. So long words of small
  letters get through any tunnel without locks, and may beat the diggers, but they catch nothing.
- A tunnel needn't have both prizes. Of the uncharted ones, 143 have no lantern, and five have no coin.
- Start over, picking another tunnel and a reload all start afresh without asking. Picking the tunnel
  that you're in closes the list and carries on, unless the voyage is over.
- The list always has the open tunnel, once, and marked. An uncharted one, or another day's, follows
  Today's tunnel under "Off the canal" while it's open. "An uncharted tunnel" always digs a new one.
- Only an arrival saves a result. The browser keeps your best score and most stars for each tunnel,
  and the open tunnel's show by its name. A tunnel with no result shows neither.
- On a short screen the legend gives way, and so does the logbook at an ending. A phone on its side has
  the keys beside the tunnel. Advice that quotes a draft of over a hundred letters or so may scroll.
- Links and saved bests name a tunnel by its id, so a published tunnel must never change, and nor
  must its gates.

## Locks

With locks, a tunnel keeps its rock, prizes, sentence, scoring and stars, and gains at least one gate.

- **Where gates stand.** A column is suitable if the diggers' letter there is tall or deep, and neither
  neighbor has a prize. The first gate is in the first suitable column from the fifth on, and each
  further one in the first that's at least seven after the last. It has the shape of the diggers' letter.
- **Passing one.** Any letter of the gate's shape opens it, and backing out shuts it again. A letter
  that hits rock there is a knock. Any other is a bump: the boat is stuck until you back off, but it
  costs no hull and no star.
- **Reading them.** Dimmed keys, hints, the count of words and the description for screen readers take
  gates into account. The advice names the next gate, after the next prize if that's nearer.
- **Choosing them.** The Locks switch in Tunnels starts as the voyage is. It sets the bests and gates
  that the list shows, and what a pick opens. The address is like `?tunnel=duckling&locks=on`. Any other
  value means no locks, and `locks` is ignored unless a real tunnel is named.
- **Switching on the way.** Until a voyage is over, picking its tunnel with the other setting carries
  it on with that setting, and with its words, the word being typed, its hull and its hints. A bumped
  boat is freed, and a knocked one stays stuck. A result counts under the setting that it arrives with,
  and switching saves nothing. The list marks the open tunnel whichever way the switch is set.
- **Going on.** Share, a reload, starting over and Next tunnel keep the setting, except that The Long
  Dark without locks leads to Duckling Cut with them. A visit that names no tunnel opens the first
  unfinished named one without locks, or else the first unfinished with them, or else Duckling Cut
  without.
- **Bests.** A tunnel has one best score and stars with locks, and another without. Links and bests from
  before there were locks are those without.

These are the choices made about locks:

- The advice names a gate where it would name a prize. So it doesn't while it says to press Space or
  Backspace, except after a bump. A prize in the gate's own column isn't named.
- Locks stay off if the boat is in or past a gate's column without a letter of its shape there, since no
  boat may pass a gate that way. The list closes, the voyage goes on untouched, and the advice says how
  far to back up before switching.
- A hint from before a switch keeps those of its words that still fit. Others take the place of any
  that a gate would stop, at no cost, and switching back brings the old ones back.
- A visit that names no tunnel keeps its bare address until Locks is switched, so until then a reload
  chooses again by the rule above.
- A hint frees a bumped boat, as it does a knocked one. While the boat is stuck, the letter that bumped
  stands in place of the gate's number.
- The sign at the tunnel's mouth has the name alone, without "with locks".

## What's proved

The proofs are mostly about the rules, and not the page. The next section says what they leave out.

- **Each letter takes exactly one column.** While the boat is under way, a letter that clears the rock
  and opens any gate moves it one column. One that hits rock leaves it stuck and costs one knock. Any
  other is a bump, which leaves it stuck and changes nothing else. Finishing a word doesn't move it.
- **So does going back.** Backspace takes off just the last letter. If it frees a stuck boat or reopens
  a word instead, the boat doesn't move. Esc goes back to the start of the word. Neither undoes a knock.
- **A collision depends only on the letter's height and depth,** which are those in the table above,
  and on the column that it enters. No letter of a voyage is ever in a column that it doesn't fit,
  and only rock or a gate can leave the boat stuck.
- **No boat is ever in or past a gate without a letter of its shape there,** and only rock costs hull
  or sinks the boat.
- **Switching Locks keeps the words, the word being typed and the hull,** and can't end a voyage. It
  frees a bumped boat whose gate goes, and no other. It's refused just when a letter so far wouldn't
  open its column's gate, and then the voyage doesn't change. That it gives no hint back is only tested.
- **Adding gates puts them just where "Where gates stand" says,** and changes no rock, prize or word. It
  adds at least one if the sentence has a tall or deep letter after its fifth letter. That every
  sentence has one is only tested. A tunnel without locks has no gates.
- **Every tunnel is carved around a sequence of words.** They're all listed and different. They fill
  the tunnel exactly, fit every column, open every gate and catch every prize. Sailed without a knock,
  they earn three stars and the score to beat.
- **No word is in a voyage twice.** A word is accepted just when it's listed and not yet used. The
  reason that's given for refusing one is only tested.
- **A voyage ends just when its finished words reach the end, or at its fifth knock.** After that, no
  letter, Space, Backspace or Esc changes it.
- **The score** is the points of the finished words' letters inside the tunnel, plus 15 for each lantern
  with a tall letter in its column, and 25 for each coin with a deep one. Each star is earned just as
  described above, and only on arrival.
- **Each hinted word can be played** after the finished words: it's listed and not yet used, and passes
  the rock and the gates. A new hint has three different words if that many fit.
- **So can each one after Locks is switched.** Of the words that the hint had when it was asked for, it
  keeps all that still fit. It's filled up to three different words, if that many fit.
- **The count of words that fit is exact.** It's of the words that can be played and begin with what's
  been typed.
- **Each number over a column ahead** is the place that the column's letter would have in the word.
- **Taps leave their queue once each, in the order that they joined it,** and cancelling one finger
  drops no other's. That the queue hears each finger, and tells a tap from a swipe, is only tested.
- **Each tunnel has an id of its own,** which leads back to it. Links and bests name it by that id.
- **The entries off the canal have the open tunnel once,** unless it's a named one, and today's once, and
  no other. That they're drawn, and the right one marked, is only tested.
- **A result with locks never changes a best without, nor the reverse.** The two are filed under
  different ids, and the one without locks is the tunnel's own id, as it was before there were locks.
- **Only an arrival makes a result,** which is that voyage's own score and stars. No other code can
  make one, except by reading it from JSON.
- **A tunnel's best is the highest score and the most stars of its results.** Adding a result never
  lowers either, or changes another tunnel's. A tunnel with no result has no best.
- **Switching Locks saves nothing,** and nor does picking a named or daily tunnel. The game's own code
  writes to local storage only on finishing a word or switching the sound, and only saved.stet may
  write the files that results are kept in.

## Where the proofs stop

- Nothing proves that a key or a pick reaches its rule and does nothing else, or that the answer is
  shown. So it's only tested that picking the open tunnel carries the voyage on, that a tunnel opened
  with locks gets its gates, and that a link opens the right tunnel.
- Nor is it proved that a result is saved, that it's filed under the tunnel and setting that were
  sailed, or that it's never erased.
- "Listed" means that the lookup finds the word. It's proved that the list is made in order, and that
  on a list in order the lookup finds just what's there. The built list is too large for the prover,
  so a test checks its order.
- The proofs don't rule out a crash. Each time that a tunnel is dug, its words are checked to be listed
  and different, and bad ones would stop it opening. Tests cover the twelve named tunnels' sentences,
  and every word that the others draw on.
- No two tunnels are dug from the same random seed, but they aren't proved to differ. A tunnel isn't
  proved to have any rock or prizes.

## What's only tested

- That tunnels stay as they were published, and that no two are alike. That covers the twelve named
  ones, all the uncharted ones, and each day from 2027 to 2030. site/src/rules/charts.txt draws some.
- That each of those has a gate with locks, and that its gates stay put. For other days, a test checks
  that each verb that their sentences draw on has a tall or deep letter.
- The Locks switch, reading it from the address, which tunnel comes first or next, and that the setting
  reaches the tunnel that's sailed. That the name, address, best, canvas, keys, hint and advice follow a
  switch on the way, and that the gate which the advice names on a refusal is the first that was missed.
- The making of plurals and tenses, with both spellings of a verb's last l, and the advice.
- Which of the fitting words a hint picks, when it shows, and that a voyage has three.
- The keys, focus, dialogs, links and saved records, including two tabs that sail at once. After each
  event, page tests check that the tunnel being sailed, gates and all, is the one whose id would be saved.
- That overlapping taps sail as the real keys do, in all 15 ways that three can overlap, and that a swipe
  or a pinch types nothing. Touch was Chromium's emulation of it, and not a real phone.
- That a result outlasts another tab's save, or the loss of local storage. Each has a file of its own.
  A visit picks its first tunnel before those load, so after such a loss it may open one that's
  finished, until the next arrival.
- What the page shows. Page tests read back the gauges and the ending, and read the canvas's pixels
  for rock, prizes, gates, a bump, mast, keel, map, and the column where the numbers go from one digit
  to two. They also check that nothing in the header overlaps, at nine widths.
- That the best by a tunnel's name is its own, and that picking the open tunnel keeps the voyage.
- That the header, tunnel, advice, hint and keys are in view together, on 23 touch screens from 360x500
  and 568x320 up, and that each key is at least 30 pixels each way and stays put. An ending's stars,
  score and buttons are in view too. On four small phones, the eight columns ahead are read back. All of
  that is tested with locks too, where a gate's arrow, number and prize are read back.

The scenery and the rest of the canvas's text were only looked at. Nobody has listened to the sound.

## The code

Under site/src, rules/ has the rules and their claims, with no vars or views. scene/ draws the canvas,
views/ has the markup, and the files beside them hold the page's state.

The list of some 25,000 words was written for this game, so it's sure to lack some that you try. To
add one, put its stem in site/src/rules/words/, as rules/inflection.stet describes.

The page uses Stet's look, icons, dialog, toasts and tooltips. It leaves out two parts that might seem
to fit. widgets/shortcuts is for commands, and here nearly every key is typing, whose meaning depends
on the word so far and on whether the key is held. widgets/combobox is for picking an option, and the
word search only shows what's listed.

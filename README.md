# Low Bridge, Small Letters

This is a game for typists who are bored with speed tests. You type a canal boat through a tunnel,
where tall letters strike the roof and letters with tails scrape the rocks. There's no clock. You
read the tunnel ahead, and think of words that fit it.

It's a web page, written in Stet. To start it, run this with Node 22.15 or later, and open
http://127.0.0.1:8080 in Chromium.

    stet run --watch

## A first voyage

Your first visit opens Duckling Cut, and `?tunnel=duckling` opens it at any time. The gauges at the
top show your lengths, lanterns, coins, hull and score. The line of advice under the tunnel says
"Type a word to set off. Make letter 4 tall for a lantern."

1. Type `b`. The roof is low here, so the boat is stuck and the hull drops to 4/5. The advice says
   "Clonk! The b struck the roof. Press Backspace."
2. Press Backspace to free the boat. The keys on the screen dim the letters that won't fit next, which
   here are b, d, f, h, k, l and t.
3. Type `a` and press Space. The boat is at 1/39, and the logbook shows "a +1".
4. Type `little`. Its first t lights a lantern, so the lanterns are at 1/3. The advice says
   "Press Space to finish “little”."
5. Press Space. The boat is at 7/39, and the score is 37. The advice says
   "3,835 words fit. Make letter 4 deep for a coin."
6. Type `grey` and press Space. Its y dredges up that coin, so the coins are at 1/3.
7. Press `?` for a hint. The heron suggests "crisp", "annoy" and "scrape", but you don't have to take
   any of them.
8. Type `duck paddles under the low bridge`, with its spaces, and press Space once more. The page says
   "Daylight! You scored 238." You have two stars, since the knock cost you the third. You also found
   the very sentence that the tunnel was dug around: "That scores 238. You matched them."
9. Wait a second, and press Enter. That opens "Miller’s Arch", the next tunnel.

## The rules

### Letters and words

Each letter moves the boat one column, which the gauge calls a length. A space takes no column. A
capital counts as its small letter, and the dots on i and j don't count toward their height.

| Shape | Letters | Height | Depth | They need | They catch |
|-|-|-|-|-|-|
| tall | b d f h k l t | 2 | 0 | a high roof | a lantern, for 15 points |
| deep | g j p q y | 1 | 1 | deep water | a coin, for 25 points |
| small | the rest | 1 | 0 | nothing | nothing |

A word has to be in the game's list, which you can search in How to play, and it can't be used twice
in one voyage. Where British and American spelling differ on doubling a listed verb's last l before
-ed or -ing, both are accepted, as in "tunnelled" and "tunneled".

The boat arrives when a finished word reaches the end of the tunnel. That word may stick out of it.

### Knocks and backing up

A letter that hits rock is a knock. The boat is stuck until you back off, and five knocks sink it.

You can back up as far as you like. A word that you back out of loses its points and prizes, and can
be used again. Knocks and hints are never given back during a voyage.

### Score and stars

A finished word's first letter scores 1, its second 2, and so on, but letters outside the tunnel
score nothing. There's a star for getting through, one for doing it without a knock, and one for
catching every lantern and coin.

A tall or deep letter scores no more than a small one, apart from its prize. So long words of small
letters get through any tunnel without locks, and may beat the score of its hidden sentence, but they
catch nothing.

### Hints

Each voyage has three hints, and each offers up to three words that fit. A new hint drops the word that
you're typing, and frees a stuck boat. Asking again in the same place does nothing.

### Tunnels

There are twelve named tunnels along the canal. Off the canal there's one for each day, and 99,999
uncharted ones. The diggers carved each around a hidden sentence, which you see when you arrive, along
with its score to beat. A tunnel needn't have both prizes: 143 of the uncharted ones have no lantern,
and five have no coin.

A link names a tunnel by its id, as in `?tunnel=duckling`, `?tunnel=2027-01-08` or `?tunnel=7`. Adding
`&locks=on` opens it with locks. Any other value means no locks, and `locks` is ignored unless a real
tunnel is named.

### Locks

Any tunnel can be sailed with locks. That adds at least one gate, and leaves its rock, prizes,
sentence, scoring and stars the same.

A column suits a gate if the diggers' letter there is tall or deep, and neither neighbor has a prize.
The first gate is in the first such column from the fifth on, and each further one is in the first
that's at least seven after the last. A gate has the shape of the diggers' letter.

Any letter of that shape opens the gate, and backing out shuts it again. A letter that hits rock there
is a knock. Any other is a bump, which leaves the boat stuck until you back off, but costs no hull and
no star. Meanwhile the letter that bumped stands in place of the gate's number.

The dimmed keys, the hints, the count of words and the description for screen readers all take gates
into account. The advice names the next gate, after the next prize if that's nearer, and leaves out a
prize in the gate's own column. While it says to press Space or Backspace, it names no prize, and no
gate but one that was just bumped.

### Picking a tunnel

The Tunnels button opens the list. The open tunnel is always in it, once, and marked. If that's an
uncharted one or another day's, it follows Today's tunnel under "Off the canal".

The list's Locks switch starts as the voyage is. It sets which bests and gates the list shows, and
the setting that you pick a tunnel with. Any pick closes the list.

| If you pick | Then |
|-|-|
| another tunnel | It starts afresh, without asking. |
| "An uncharted tunnel" | A new one is always dug, and starts afresh. |
| the open tunnel, once the voyage is over | It starts afresh. |
| the open tunnel, with the same setting | The voyage carries on. |
| the open tunnel, with the other setting | The voyage carries on with that setting. |

That last pick switches Locks on the way. You keep your words, the word that you're typing, your hull
and your hints. A bumped boat is freed, and a knocked one stays stuck. A hint that you already have
keeps those of its words that still fit, and others take the place of the rest at no cost. Switching
back brings the old ones back.

No boat may pass a gate without a letter of its shape. So if yours is in or past a gate's column
without one, locks stay off. The voyage goes on untouched, and the advice says how far to back up.

### Which tunnel comes first and next

A visit that names no tunnel opens the first unfinished named one without locks, or else the first
unfinished one with them, or else Duckling Cut without. It keeps its bare address until you start
another voyage or switch Locks, so until then a reload chooses again by that rule.

Next tunnel follows the canal, and keeps the setting of Locks, except that The Long Dark without locks
leads to Duckling Cut with them. An uncharted tunnel follows The Long Dark with locks, and any tunnel
off the canal.

Start over, Try again, Sail it again and a reload all start afresh without asking. They keep the
setting of Locks, and so does the link that Share copies.

### Results and bests

A result is the score and stars of one voyage, and only an arrival saves one. It counts under the
setting of Locks that the boat arrived with.

A tunnel's best is the highest score and the most stars among its results. The browser keeps one best
with locks and another without. The open tunnel's best shows by its name, if it has a result.

Results outlast the loss of the browser's local storage, since each has a file of its own. A visit
picks its first tunnel before those load, so after such a loss it may open one that's finished, until
the next arrival.

### Keys and the focus

You can type on a real keyboard or on the one on the screen. The same keys in the same order give the
same voyage on either.

| Key | What it does | If it's held down |
|-|-|-|
| a letter | It moves the boat. | It counts once. |
| Space | It finishes the word. | It repeats. |
| Enter | It finishes the word. At an ending, it goes to the next tunnel, or tries again after a wreck. | It counts once. |
| Backspace | It frees a stuck boat, or takes back a letter or a space. | It stops at the start of the word. |
| Esc | It drops the word that you're typing, and frees a stuck boat. | It counts once. |
| ? | It asks for a hint. | It gets just one. |

Backspace with Ctrl, Alt or Meta drops the word, as Esc does. Any other key with one of those is left
to the browser. If that's how your layout types "?", use the Hint key on the screen.

An Esc that closes a dialog, or hides a button's tooltip, does nothing more.

A button in the header, or Share, doesn't keep the focus after a click or a tap, so Enter and Space
still go to the voyage or its ending. One that you reach by Tab does keep it, and gets it back from
its dialog.

An ending ignores Enter and clicks for its first 0.8 seconds, in case you're still typing.

### Touch

Each tap on the screen's keyboard counts once, in the order that the fingers landed, whichever lifts
first and wherever others rest. A tap counts when its finger lifts. One that slides over 15 pixels,
scrolls or pinches types nothing.

A finger that stays on a key counts 0.3 seconds after a later one lifts, or at once before a click or
a real key. After that it can't scroll the page.

### What the screen shows

On a short screen the legend gives way, and so does the logbook at an ending. A phone on its side has
the keys beside the tunnel. Advice that quotes a word of over a hundred letters or so may scroll.

The sign at the tunnel's mouth has its name alone, without "with locks".

## What's proved

Each of these holds for every input on which its code returns. A word is "listed" if the lookup finds
it. The count of words, and that a hint's words differ, suppose that the list is in alphabetical order.

- **Each letter takes exactly one column.** While the boat is under way, a letter that clears the rock
  and opens any gate moves it one column. One that hits rock leaves it stuck and costs one knock. Any
  other is a bump, which leaves it stuck and changes nothing else. Finishing a word doesn't move it.
- **So does going back.** Backspace takes off just the last letter. If it frees a stuck boat or reopens
  a word instead, the boat doesn't move. Esc goes back to the start of the word. Neither undoes a knock.
- **A collision depends only on the letter's height and depth,** which are those in the table above,
  and on the column that it enters. No letter of a voyage is ever in a column that it doesn't fit, or in
  a gate of another shape. Only rock or a gate can leave the boat stuck, and only rock costs hull.
- **No word is in a voyage twice.** A word is accepted just when it's listed and not yet used.
- **The list is made in order,** and on a list in order the lookup finds just what's there.
- **A voyage ends just when its finished words reach the end, or at its fifth knock.** After that, no
  letter, Space, Backspace or Esc changes it.
- **The score and the stars are as described above,** and stars are only earned on arrival.
- **Every tunnel is carved around a sequence of words.** They're all listed and different. They fill
  the tunnel exactly, fit every column, open every gate and catch every prize. Sailed without a knock,
  they earn three stars and the score to beat.
- **Adding gates puts them just where "Locks" says,** and changes no rock, prize or word. It adds at
  least one if the sentence has a tall or deep letter after its fifth letter. A tunnel without locks
  has no gates.
- **Switching Locks keeps the words, the word being typed and the hull,** and can't end a voyage. It
  frees a bumped boat whose gate goes, and no other. It's refused just when a letter so far wouldn't
  open its column's gate, and then the voyage doesn't change.
- **Each hinted word can be played** after the finished words: it's listed and not yet used, and passes
  the rock and the gates. A new hint has three different words if that many fit. After Locks is
  switched, a hint keeps all of its first words that still fit, and is filled up to three in the same way.
- **The count of words that fit is exact.** It counts the words that can be played and begin with
  what's been typed.
- **Each number over a column ahead** is the place that the column's letter would have in the word.
- **Taps leave their queue once each, in the order that they joined it,** and cancelling one finger
  drops no other's.
- **Each tunnel has an id of its own,** which leads back to it, and a random seed of its own.
- **The entries off the canal have the open tunnel once,** unless it's a named one. They have today's
  once, and no other.
- **Only an arrival makes a result,** which is that voyage's own score and stars, and has at least one
  star. No other code can make one, except by reading it from JSON.
- **Adding results raises a best to the highest score and the most stars among them.** It never lowers
  a best, or changes another tunnel's. A result with locks never changes a best without, nor the
  reverse. A tunnel with nothing saved has no score and no stars.
- **Switching Locks saves nothing,** and nor does picking a named or daily tunnel. The game's own code
  writes to local storage only on finishing a word or switching the sound, and only saved.stet may
  write the files that results are kept in.

## What's only tested

- **The way from a key, a pick or a link to its rule.** That covers the keys, the focus, the dialogs,
  the Locks switch and which tunnel comes first or next. It covers that picking the open tunnel carries
  the voyage on, and that the name, address, best, canvas, keys, hint and advice follow a switch of
  Locks. After each event, the tests check that the tunnel being sailed, gates and all, is the one whose
  id would be saved.
- **Touch.** The queue hears each finger, and tells a tap from a swipe or a pinch. Three taps sail as
  the real keys do, in all 15 ways that they can overlap.
- **Saving.** A result is saved under the tunnel and setting that were sailed, in the form that browsers
  already hold. It outlasts another tab's save, or the loss of local storage.
- **The word list.** Tests check the making of plurals and tenses, with both spellings of a verb's last
  l. They check the order of the built list too, since it's too large for the prover.
- **The advice and the hints.** That covers the reason that's given for refusing a word, and that the
  gate which is named when locks stay off is the first that was missed. It also covers which words a hint
  picks, when it shows, that a voyage has three, and that switching Locks gives none back.
- **The tunnels themselves.** They stay as they were published, gates and all. Each has a gate with
  locks, and no two are alike. That covers the twelve named ones, all the uncharted ones, and each day
  from 2027 to 2030. For other days, a test checks that each verb that their sentences draw on has a
  tall or deep letter. No proof says that a tunnel has any rock or prizes.
- **That the page doesn't crash.** Each time that a tunnel is dug, its words are checked to be listed and
  different, and bad ones would stop it opening. Tests cover the twelve named tunnels' sentences, and
  every word that the others draw on.
- **What the page shows.** Tests play the first voyage above. They read back the gauges, the ending, the
  list's entries and its mark, and the bests. They read the canvas's pixels for rock, prizes, gates, a
  bump, the mast, the keel, the map, and the column where the numbers go from one digit to two.
- **The layout.** Nothing in the header overlaps, at nine widths. On 23 touch screens, from 360x500 and
  568x320 up, the header, tunnel, advice, hint and keys are in view together, with locks or without.
  So are an ending's stars, score and buttons. Each key is at least 30 pixels each way, and stays put.
  On four small phones, the eight columns ahead are read back, with a gate's arrow, number and prize.

## Limits

Stet's pages are experimental, and this one has only been tried in Chromium. Touch was Chromium's
emulation of it, and not a real phone. Nobody has listened to the sound. The scenery and the rest of
the canvas's text were only looked at.

The list of some 25,000 words was written for this game, so it's sure to lack some that you try.

## The code

    stet test       # runs the tests, of which the page's need Chromium
    stet prove      # proves the claims
    stet release    # writes the site to site/dist

The code is under site/src.

| Where | What it has |
|-|-|
| rules/ | The rules and their claims, with no vars or views. |
| input/ | The two keyboards and the focus. keys.stet turns either keyboard's keys into moves. |
| scene/ | The drawing of the canvas. |
| views/ | The markup. |
| beside those | The page's state, and its tests, with a file for each subject. player.tests has their helpers, and a sketch of Duckling Cut. |

Links and saved bests name a tunnel by its id, so a published tunnel must never change, and nor must
its gates. rules/charts.txt draws some of them. To add a word, put its stem in rules/words/, as
rules/inflection.stet describes.

The page uses Stet's look, icons, dialog, toasts and tooltips. It leaves out two parts that might seem
to fit. widgets/shortcuts is for commands, and here nearly every key is typing, whose meaning depends
on the word so far and on whether the key is held. widgets/combobox is for picking an option, and the
word search only shows what's listed.

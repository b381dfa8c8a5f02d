# Low Bridge, Small Letters

Type a canal boat through a tunnel where tall letters strike the roof and letters with tails scrape
the rocks. There's no clock. You read the tunnel ahead, and think of words that fit it.

There are twelve named tunnels, one for each day, and 99,999 uncharted ones. Each is carved around a
hidden sentence, which you see when you get through, along with its score to beat.

The page is written in Stet. Stet's pages are experimental, and this one has only been tried in
Chromium.

    stet run --watch    # serves it at http://127.0.0.1:8080, with Node 22.15 or later
    stet test           # the page's tests need Chromium
    stet prove
    stet release        # writes the site to site/dist

## How to play

Type on a real keyboard, or on the one on the screen. **Space** or **Enter** finishes a word,
**Backspace** reverses, **Esc** drops the word that you're typing, and **?** asks for one of three
hints.

| Letters | Height | Depth | They need | They catch |
|-|-|-|-|-|
| b d f h k l t | 2 | 0 | a high roof | a lantern, for 15 points |
| g j p q y | 1 | 1 | deep water | a coin, for 25 points |
| the rest | 1 | 0 | nothing | nothing |

A word's first letter scores 1, its second 2, and so on. There's a star for getting through, one for
doing it without a knock, and one for catching every lantern and coin.

These are the choices made where SPEC.md is silent:

- A space takes no column. A capital counts as its small letter, and the dots on i and j don't count.
- A letter that doesn't fit is a knock. The boat is stuck until you back off, and five knocks sink it.
- A word that you back out of is no longer part of the voyage. Its points and prizes go, and it can
  be used again. Knocks and hints aren't given back.
- The last word may stick out of the tunnel, but the letters outside score nothing.
- The browser keeps your best score and stars for each tunnel. A reload starts the voyage again.

## What's proved

- **Each letter takes exactly one column.** While the boat is under way, a letter that fits moves it
  one column, and one that doesn't leaves it in place and costs one knock. Finishing a word doesn't
  move it.
- **A collision depends only on the letter's height and depth,** and on the column that it enters. No
  letter of a voyage is ever in a column that it doesn't fit.
- **Every tunnel is carved around a sequence of words.** They're all listed and different. They fill
  the tunnel exactly, fit every column and catch every prize.
- **No word is in a voyage twice.** A word is accepted just when it's listed and new.
- Until a voyage is over, the boat can always back toward the entrance.
- A lantern is caught just by a tall letter in its column, and a coin just by a deep one.
- Each word that the page counts as fitting is listed, new, and clears the rock.
- Noting a voyage never lowers a best score or its stars, or changes another tunnel's.

In these claims, "listed" means that the lookup finds the word.

## What's only tested

- The lookup itself, the making of plurals and tenses, and which letters are tall or deep.
- That digging a tunnel succeeds. Its sentence is checked on every call, and a bad one would panic.
  Tests cover the twelve sentences, and every word that the other tunnels draw on.
- Scores, stars, advice, the choice of hints, and that no fitting word is left out of the count.
- The keys, dialogs, links and saved records. Page tests read back the gauges and the ending, and
  read the canvas's pixels for rock, prizes, mast, keel and map.

The scenery and the text on the canvas were only looked at. Nobody has listened to the sound.

## The code

Under site/src, rules/ has the rules and their claims, with no vars or views. scene/ draws the canvas,
views/ has the markup, and the files beside them hold the page's state.

The list of nearly 25,000 words was written for this game, so it's sure to lack some that you try. To
add one, put its stem in site/src/rules/words/, as rules/inflection.stet describes.

The page uses Stet's look, icons, dialog, toasts and tooltips. It leaves out two parts that might seem
to fit. widgets/shortcuts is for commands, and here nearly every key is typing, whose meaning depends
on the word so far and on whether the key is held. widgets/combobox is for picking an option, and the
word search only shows what's listed.

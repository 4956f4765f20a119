# Weigh the Baker's Words

A puzzle page. On his last round of old Baghdad's market, an inspector hears seven bakers' excuses,
and their words drop onto the counter as strips of glass. At each stall one letter is false. Weigh
word against word, name the letter, and light a pane in the window of the waking city.

It's HTML and SVG, written in Stet. Stet's pages are experimental, and this one has been tried only
in Chromium.

    stet run --watch    # serves the page
    stet test           # runs the tests, some of which need Chromium
    stet prove          # proves the claims
    stet release        # writes the site to site/dist

## How to play

Tap a word once for the left pan, twice for the right, and a third time to put it back. You can also
drag it, or use the keys ←, → and ↓. Press **Weigh** and watch the beam. When you know the letter,
press **Name the false letter**.

Salim, your apprentice, crosses out the letters that are cleared, shows what each tilt would mean,
and loads the pans if you ask. For a harder game, switch him off and keep the slate yourself. The
round is saved in the browser as you go. A morning's number is its seed, so friends can share one.

## The rules

- A true letter weighs one. The false letter is one that the baker said, and is either hollow and
  weighs nothing, or heavy and weighs two. The brief gives no amounts. These are large so that
  "father" against "never," six letters against five, can teach you something.
- Only the last baker's letter is heavy. At her stall and one before it, you aren't told which way
  the letter is false, so the page keeps her secret without lying.
- A pan takes any number of the baker's words, and each pan needs one. A stall allows two to five
  weighings. Putting the same strips back on the same pans shows the old reading for nothing.
- A right guess lights the pane too, but is called lucky. A wrong letter costs an apology, and the
  stall begins again with a different false letter.

## What's proved

For any words, any load and any false letter:

- The balance tilts toward the pan whose letters weigh more, and is level just when they weigh the
  same. Every reading that an inquiry records or repeats is that true tilt.
- An inquiry holds no more weighings than its plea allows, and each only places that plea's words.
  A weighing is accepted exactly when one is left, both pans are loaded and the load is new. One
  that's refused changes nothing.
- A weighing clears exactly the suspects that would have tilted the beam another way. The false
  letter is never cleared, so naming the only letter that's left is never a mistake.
- When Salim's search offers a load, the letter can still be found in the weighings that remain,
  whatever the beam does.
- The round counts a pane as lit, and goes on to the next stall, just when the right letter was
  named. Until you move on, naming again or weighing again changes nothing.

## What's only tested

- **Every plea can be solved in its weighings without luck.** The test plays all seven pleas against
  every letter, both hollow and heavy where you aren't told which, and always ends certain. That's
  every case that a seed can pick. Run it after changing any word of a plea.
- Splitting a plea into words, listing its first suspects, and the seed's choice among them.
- Saving, replaying a saved round, and sharing one between tabs.
- All that's drawn or pressed: the beam, the ledger, the slate, the forecast, the window and the totals.

Salim's search is cut short to keep the page quick. After weighings of your own, he may see no sure
way where there is one. The chimes are played in one test, but nothing checks how they sound.

## The code

In site/src, the rules are in `words`, `balance`, `inquiry`, `strategy` and `round`, and the pleas
and stories in `bakers`. `game` holds the saved state. The rest draws the page, starting from `app`.

Of Stet's own parts, it uses the look, icons, dialogs, and the dragging of extra/sortable. It leaves
sortable's lists, since words have no order on a pan and must keep their places on the counter. It
leaves extra/data_table, since the ledger is a few sentences with no columns, and widgets/shortcuts,
since the only keys belong to the strip that has the focus. It has no toasts or tooltips, because
what they would say has to stay in view.

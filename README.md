# Weigh the Baker's Words

A puzzle page. On his last round of old Baghdad's market, an inspector hears seven bakers' excuses,
and their words drop onto the counter as strips of glass. At each stall one letter is false. Weigh
word against word, name the letter, and light a pane in the window of the waking city.

It's HTML and SVG, written in Stet. Stet's pages are experimental, and this one has been tried only
in Chromium.

    stet run --watch      # serves the page
    stet test --scripts   # runs the tests, some of which need Chromium
    stet prove            # proves the claims
    stet release          # writes the site to site/dist

## How to play

Tap a word once for the left pan, twice for the right, and a third time to put it back. You can also
drag it, or use the keys ←, → and ↓. Press **Weigh** and watch the beam. When you know the letter,
press **Name the false letter**.

Salim, your apprentice, crosses out the letters that are cleared, shows what each tilt would mean,
and loads the pans if you ask. For a harder game, switch him off and keep the slate yourself. The
round is saved in the browser as you go. A morning's number is its seed, so friends can share one.

**Casebook** shows every try of the morning, what its pans really weighed, and the stories of the
bakers who are caught. **Look back** opens it at the try that has just ended, and on the last screen
each baker opens their part.

## The rules and their limits

- A true letter weighs one. The false letter is one that the baker said, and is either hollow and
  weighs nothing, or heavy and weighs two. The brief gives no amounts. These are large so that
  "father" against "never," six letters against five, can teach you something.
- Only the last baker's letter is heavy. At her stall and one before it, you aren't told which way
  the letter is false, so the page keeps her secret without lying.
- A pan takes any number of the baker's words, and each pan needs one. A stall allows two to five
  weighings. Farrukh has four, one to spare, since his is the first stall where the letter may be
  false either way.
- A repeat is free. That's a load of words which this try has already weighed against each other, on
  either side, with either strip of a twice-said word. How many times a word is on a pan matters. A
  repeat shows its tilt at once, for the pans as they stand, even with no weighings left. It can't
  be paid for, and adds nothing to the ledger or the totals. Every other load costs a weighing,
  however little it can teach.
- A saved try that paid for a repeat gets that weighing back. A try is over once a letter is named,
  and then it keeps its count.
- With two or more weighings left, Salim asks for words that tell two letters apart, or that split
  more letters three ways, unless they're too many.
- With one weighing left, Salim asks for one that sends each letter a different way only when his
  button would load it. Otherwise he says that he can't see a sure way, or, of more than three
  letters, that they're too many.
- With one weighing left, Salim finds a sure load whenever there is one, however many words it takes.
  With more left, his search is short, so he may miss a sure way, and doubt a weighing that left one.
- When you name a letter, those that are crossed out are dimmed, and a screen reader hears "crossed
  out" with just those. With Salim off, they're only your own cross-outs. They can still be chosen.
- A right guess lights the pane too, but is called lucky. A wrong letter costs an apology, and the
  stall begins again with a different false letter. The apology shows the old one, which counts as
  cleared for that next try.
- Each try at a stall takes the next letter of one shuffle, so its letters keep coming round in one
  order. Enough mistakes let a player work out the next, as six do at Dawud's, and that's allowed.
- Until a letter is named, the page depends on the false letter only through the tilts that were
  paid for. The morning's number is the exception, since it's the seed.
- A morning that's left blank is drawn at random, from 1 to 99999.
- A morning's number may spoil it. Starting the same morning over gives the same letters, and
  whoever copies the shuffle can work them out. An edited save is believed, and a damaged one leads
  to the first screen without a notice.
- From 320 px wide, with text of up to 24 px, no screen is cut off or scrolls sideways. Text keeps the
  reader's size. Where there's no room, strips shrink, and the casebook's beam goes under its pans.
- Tabs share one round. If a tab has missed another's move, its next move only brings it up to date.
- **Start over** and **Walk another morning** both ask first, and say that this morning's casebook
  will be erased. Declining changes nothing, and nor does accepting if another tab has changed the
  round since the question was asked.

### The casebook

- It keeps each try from the moment that a letter is named. It's saved and shared with the round,
  and goes when the round does. Reading it is no move.
- A try shows each paid weighing, its tilt and the letters that it left, and then the letter named,
  the false letter and the verdict. A mistake gets one reason: the apology just before had shown
  that letter, or else the first weighing that cleared it, or else it could still have been false.
- Until a baker is caught, it has neither their story nor which way their letter is false. The marks
  ○ and ● are the slate's, and they stay, since they add nothing to the paid tilts. That's so even
  where they show which way a mistaken try's letter was false.
- Under each pan of a paid weighing is what it really weighed, by that try's own false letter, which
  is marked wherever it's on the pan. That goes for mistakes and for older saves, with Salim on or
  off. His loads were never weighed, so they have no weights or marks.
- At Farrukh's and Umm Khalil's, the weight of a pan that held the false letter would say which way
  it's false. Until that baker is caught, such a pan has no weight and no mark, and its try says so.
  The weight waits for the catch even where the marks ○ and ● already show which way it was false.
- Salim's remarks show while he's switched on, and the casebook has his switch too. A weighing is
  **sure** if every tilt that could have come leaves one letter, or a sure way that he can see.
  Otherwise it's **doubtful**, and he gives a tilt that loses his way: the one that came, or else the
  one that leaves most letters, taking left, then level, then right on a tie. He counts the letters
  for the tilt that came, and lists them for one that didn't.
- He calls letters too many only if they outnumber 1, 3, 9 and so on, for the weighings that remain.
  He shows his button's load, if it had one, beside a doubtful weighing, and where a letter was
  named with several left and weighings unspent.
- His remarks follow their try, and may take a few seconds after many wasted weighings.
- A save from before the casebook keeps the try that it was saved in. Of its earlier tries, the
  casebook says that their weighings weren't kept. If that try was over and had paid for a repeat,
  the repeat is listed, since the totals count it.

## What's proved

These hold for any morning, any load and any saved round. They share two gaps. They're about the
rules behind the page, so it's only tested that a press reaches the right rule, and that the answer
is drawn and saved as it was given. And they don't rule out a panic, which stops a move with an error.

- **The stalls.** Each allows two to five weighings. Only the last baker's letter is heavy. A letter
  is suspected of being hollow, and at her stall and Farrukh's of being heavy too. A try begins by
  suspecting every letter of the plea's words, except one that a mistake has just shown. Splitting a
  speech into words is only tested.
- **The false letter** is always one of those suspects. After a mistake it changes, if the plea has
  at least two letters. That every plea does is only tested.
- **The balance** tilts toward the pan whose letters weigh more, and is level just when they weigh
  the same. Every tilt, paid for or repeated, is the true one for those pans and that try's false
  letter.
- **A weighing** is recorded exactly when no letter has been named, a weighing is left, each pan has
  some of this baker's words, and the load isn't a repeat. One that's refused changes nothing.
- **A repeat.** No ledger has the same words against each other twice. A load shows its tilt for
  nothing just when it repeats a line of the ledger, and that tilt tells you nothing new.
- **A letter is cleared** exactly when it was said, and either a mistake has just shown it or it
  doesn't fit this try's tilts. The false letter is never cleared, so naming the only one left is
  never a mistake.
- **The verdict** is a mistake just when the letter named is true, certain just when no other was
  left, and otherwise lucky. Until you move on, naming again or weighing again changes nothing.
- **The right letter** lights one pane with that letter, and leads to the next stall. The round
  keeps the letter, whether it was certain, and that stall's count of weighings and apologies.
- **A wrong letter** adds an apology and empties the ledger, whose weighings still count. Right or
  wrong, a try counts one weighing for each line of its ledger, and changes no earlier catch. A try
  that ended in an older save keeps the count that it was saved with.
- **The secret.** Until you name a letter, a stall tells you nothing of it but the tilts that you
  paid for, and the letter that a mistake has just shown.
- **A hint.** When Salim loads the pans, the letter can still be found in the weighings that remain,
  whatever the beam does. That he finds a load with two or more weighings left is only tested, and so
  is his opening tip of "father" against "never."
- **His last weighing.** With one weighing and several letters left, Salim finds a load exactly when
  some load of any size sends each letter a different way. He asks for such a weighing just then, and
  the balance would take it.
- **The casebook is true to the play.** When a letter is named, the baker's part ends with that
  try: the ledger's loads and tilts, the letter named, the false letter and the verdict. No move
  changes or removes a try, though leaving the round erases them all. The letters left after a
  weighing are exactly those that weren't yet cleared. A weighing that's said to have cleared a
  letter is the one that did. Listing a repeat that an older page charged for is only tested.
- **Leaving a round.** No press reaches the function that erases a round until a question has been
  answered yes, and beginning a round never replaces one. Otherwise `game` is trusted to change a
  round only by the moves above. What the question says, and that it spares a round which another
  tab has changed, are only tested.
- **The casebook's secrets.** It has only tries that are over, and depends on no false letter but
  theirs. It tells a baker's story, and names which way their letter is false, just when their pane
  is lit. A reader may still work things out sooner: a mistake's tilts and its marks ○ and ● can show
  that a letter was heavy, and enough mistakes give away the next letter.
- **The pans' weights.** Each is what that pan weighed, by that try's false letter. Where both pans
  have one, the pan that sank has the larger, and level pans have the same. A weight is held back
  just when the baker is Farrukh or Umm Khalil, isn't yet caught, and the pan held the false letter.
  Until the catch, their other weights would be the same whichever way it was false. It's only tested
  that the page asks for the right weight for each pan, and marks the right letters.
- **Salim's remarks.** When he calls a weighing sure, or shows a load, the letter could be found from
  there in the weighings that remained, whatever the beam did. When he doubts one, the tilt that he
  gives could have come, and leaves several letters and no way that he can find. With one weighing
  to come there really was none, but with more there may have been. He speaks of unspent weighings
  just when some remained and several letters were left. Which tilt he picks, when he says "too
  many," and that his load is his button's, are only tested.
- **A morning** that's typed is the seed, and a blank one is drawn from all 99999.

The proofs of the secrets cover what the screens are told of a round. Three lines of package.stet,
which the compiler checks, keep the rest from them: only `game` may call the round or use storage,
and only `round` may use the seed's random stream. `game` is trusted to hand out nothing more, except
the morning's number. Someone who copied the shuffle could work a letter out from that number.

## What's only tested

- **Every plea can be solved in its weighings without luck.** Two tests play all seven pleas against
  every suspect, on a first try and after any mistake, and always end certain. By the proofs above,
  that's every case that a seed can pick. The prover can't run the search, so run these tests after
  changing any word of a plea.
- That Salim's search for a last weighing ends soon. At the three long pleas, a test finds one for
  every two or three letters, so he never has to go through all their loads.
- That the page itself keeps the secret. At two stalls, a test plays two false letters side by side
  and compares the screens. At one it also compares tooltips, classes, styles and a screen reader's
  labels, outside the pictures.
- That the casebook's pages don't show a story, or call the last letter heavy, before the catch.
- Saving and loading a round and its casebook, sharing them between tabs, and opening an older save.
- All that's drawn or pressed: the beam, the ledger, the slate, the forecast, the window, adding up
  the last screen's totals, the rest of Salim's advice, the casebook's pages, dragging by mouse and
  by finger, slow taps, quick and slow double clicks, and the keyboard's focus. The words that a
  screen reader is given for a weight and for a crossed-out letter are tested, but no screen reader
  has been tried.
- That the screens fit a phone with larger text. test/larger_text.mjs measures them in Chromium, at
  nine sizes, and no real phone has been tried.
- That every letter of every plea is some morning's false one.

Two things are checked as the page runs: that a typed morning is in range, and that a save can be
read. A damaged save leads to the first screen, as does one that keeps a try which isn't over. The
catches and tries in a save that was edited by hand are believed, and so is its count of weighings
for a try that's over.

Speed was measured by hand, in Chromium. No move replays a kept try, but each saves them all, at up
to 180 bytes a try. A weighing takes 10 to 20 ms with none or with 1,000, and about 50 ms with
10,000. A part of 1,000 tries opens in a quarter of a second. Only the tries near the view are
drawn. Salim's remarks usually follow within a second, and took 3 s after eight tries at Yusuf's that
each wasted two weighings or more. His full search for a last weighing runs only when the short one
fails, and takes about 15 ms at Farrukh's, where the slowest of some 700 presses of his button took
0.3 s.

The chimes are played in one test, but nothing checks how they sound.

## The code

In site/src, the rules are in `words`, `balance`, `inquiry`, `strategy`, `last_weighing`, `round`
and `hindsight`, and the pleas and stories in `bakers`. `game` holds the saved state, and asks before
erasing it. `scene` and `history` are what the views are told of it. The rest draws the page,
starting from `app`.

Of Stet's own parts, it uses the look, icons, dialogs, tabs, and the dragging of extra/sortable. It
leaves sortable's lists, since words have no order on a pan and must keep their places on the
counter. It leaves extra/data_table, since the ledger and the casebook are sentences with no
columns, and widgets/shortcuts, since the only keys belong to the strip that has the focus. It has
no toasts or tooltips, because what they would say has to stay in view. The casebook is in the
round's slot, and not in `storage.records`, so that one write saves both and they can't disagree.

# Weigh the Baker's Words

This is a puzzle that you play in a browser. On his last round of old Baghdad's market, an inspector
hears seven bakers' pleas, and their words drop onto the counter as strips of glass. At each stall,
one letter has a false weight. You weigh word against word, name the letter, and light a pane in the
window of the waking city.

## Starting it

The page is HTML and SVG, written in Stet, whose pages are experimental. Run the first of these
commands, and open the address that it prints.

    stet run --watch      # serves the page
    stet test --scripts   # runs the tests, some of which need Chromium
    stet prove            # proves the claims
    stet release          # writes the site to site/dist

## How to play

Tap a word once for the left pan, twice for the right, and a third time to put it back. You can also
drag it, or use the keys ←, → and ↓. Press **Weigh** and watch the beam. Salim, your apprentice,
crosses cleared letters off the slate, shows what each tilt would mean, and loads the pans if you
ask. For a harder game, switch him off and keep the slate yourself.

To try it, type 1 as the morning's number and press **Begin the round**. Yusuf says, "My father left
me these weights, and I have never had a complaint. I polish them every night. Come, see how they
shine." One of his letters is hollow, and weighs nothing. You have five weighings, and need three.
Press **Clear the pans** between them.

1. Put "father" on the left and "never" on the right. The left pan sinks, as six letters against
   five should, which clears A, F, H and T.
2. Weigh "they" against "come". The left pan sinks, though each has four letters. So the hollow one
   is in "come" and not in "they", and must be C, M or O.
3. Weigh "how" against "my" and "a" together. A hollow O would lighten the left pan, and a hollow M
   the right. The beam stays level, which leaves C.

Press **Name the false letter**, choose C, and press **Name C**. The page says "Proved by the
balance", and you hear Yusuf's story. **Look back** opens the casebook at this try, and **Walk on**
leads to the next stall.

## The rules and their limits

### Letters and weighings

- A true letter weighs one. The false letter is one that the baker said, and is either hollow and
  weighs nothing, or heavy and weighs two. The amounts are large so that words of different lengths
  are worth comparing.
- Only the last baker, Umm Khalil, has a heavy letter. At her stall and at Farrukh's, you aren't told
  which way the letter is false, so the page keeps her secret without lying. There the slate marks a
  letter ○ if it may be hollow, and ● if it may be heavy.
- A stall allows two to five weighings, which are enough to be sure. Farrukh's has four, one to
  spare, since it's the first where the letter may be false either way.
- A load is what you put on the pans. Each pan needs a word, and takes any number.
- Every load costs a weighing, however little it can teach, unless it's a repeat. A repeat sets the
  same words against each other as earlier in this try, each as many times, on either side and with
  either strip of a twice-said word. It shows its tilt at once, for the pans as they stand, even with
  no weighings left. It adds nothing to the ledger of weighings or to the totals.

### Naming a letter

- Naming a letter ends a try, and can't be taken back. The right one lights a pane. It's called
  proved if no other letter was left, and otherwise lucky.
- A wrong letter costs an apology, which shows the false one. The stall begins again with an empty
  ledger and a different false letter, and the one that was shown counts as cleared for that try.
  The last screen counts every try's weighings and apologies.
- When you choose, crossed-out letters are dimmed, and a screen reader hears "crossed out" with just
  those. They can still be chosen. With Salim off, they're only your own cross-outs.

### Mornings and the secret

- A morning's number, from 1 to 99999, picks its letters, so friends can share one. If you leave it
  blank, it's drawn at random.
- Until you name a letter, a stall tells you nothing of it but the tilts that you paid for, and the
  letter that an apology has just shown.
- You can still spoil a morning. Starting it over gives the same letters, and whoever copies the
  shuffle can work them out from its number. A stall's tries go round one shuffled order, so enough
  mistakes give away the next letter, as six do at Dawud's.

### Salim

- His button loads only a sure way, which finds the letter in time whatever the beam does. With one
  weighing left, he finds one whenever there is one, however many words it takes. With more left,
  his search is short, so he may miss a sure way, and doubt a weighing that left one.
- He calls letters too many if they outnumber 1, 3, 9 and so on, for the weighings that remain.
  Otherwise, with two or more weighings left, he asks for words that tell two letters apart, or that
  split more three ways. With one left, he asks you to send each letter a different way if his button
  would, and otherwise says that he can't see a sure way.
- In the casebook, he calls a weighing **sure** if every tilt that could have come leaves one letter,
  or a sure way that he can see. Otherwise it's **doubtful**, and he gives a tilt that loses his way.
  That's the one that came, whose letters he counts, or else the one that leaves most letters, which
  he lists. A tie goes to left, then level, then right.
- He shows his button's load, if it had one, beside a doubtful weighing, and where you named a letter
  with several left and weighings unspent.
- His remarks show only while he's on, and the casebook has his switch too. They follow their try,
  and may take a few seconds after many wasted weighings.

### The casebook

- **Casebook** has a part for each baker, and on the last screen each opens their own. It keeps each
  try from the moment that a letter is named. Reading it is no move.
- A try shows each paid weighing, its tilt and the letters that it left, and then the letter named,
  the false letter and the verdict. A mistake gets one reason: the apology just before had shown that
  letter, or else the first weighing that cleared it, or else it could still have been false.
- Under each pan is what it really weighed, by that try's false letter, which is boxed wherever it's
  on the pan. That goes for mistakes and older saves, with Salim on or off. His loads were never
  weighed, so they have no weights or boxes.
- Until a baker is caught, it gives neither their story nor which way their letter is false. So at
  Farrukh's and Umm Khalil's, a pan that held the false letter has no weight or box until then, and
  its try says so. The marks ○ and ● stay, since they add nothing to the paid tilts. They may show
  which way it was false, and the weight still waits.

### Saving and leaving

- The round and its casebook are saved in the browser at each move, and tabs share them. If a tab has
  missed another's move, its next move only brings it up to date.
- **Start over** and **Walk another morning** both ask first, and say that the casebook will be
  erased. Declining changes nothing, and nor does accepting if another tab has changed the round
  since the question was asked.
- A damaged save leads to the first screen without a notice, as does one whose casebook has a try
  that isn't over. An edited save is believed about its catches, and about tries that are over.
- An older save may have paid for a repeat. If that try is still open, it gets the weighing back. If
  it's over, it keeps its count, and the casebook lists the repeat.
- A save from before the casebook keeps the try that it was saved in. Of its earlier tries, the
  casebook says that their weighings weren't kept.

### Screens

From 320 px wide, with text of up to 24 px, no screen is cut off or scrolls sideways. Text keeps the
reader's size. Where there's no room, strips shrink, and the casebook's beam goes under its pans.

## What's proved, and what's only tested

A proof holds for every morning, load and saved round, while a test tries only some. The proofs are
about the rules behind the page, so it's only tested that a press reaches the right rule, and that
the answer is drawn and saved as it was given. Nor do they rule out a move stopping with an error.

- **The stalls.** Their limits on weighings, and which way each letter is or may be false, are proved.
  So is that the false letter was said, and changes after a mistake if the plea has two letters. It's
  only tested that a plea is split into the right words and has two letters, and that each of its
  letters is false on some morning.
- **No luck is needed.** This is only tested, but for every case that a morning can pick: all seven
  pleas are played against every letter, on a first try and after any mistake.
- **The balance.** It's proved that every tilt is true, whether paid for or repeated, and that just
  the loads which the rules allow are charged for. A refused load changes nothing.
- **The slate and the verdict.** It's proved that a letter is cleared just when the tilts or the last
  apology rule it out, so the false one never is. So are the verdict, the pane that it lights, each
  stall's counts, and that a named letter is final. Adding up the last screen is only tested.
- **The secret.** It's proved that the screens are told nothing more of the false letter than the
  rules allow, and the compiler keeps the round itself from them. One file, game.stet, is trusted to
  add only the morning's number. Tests also compare the screens of two false letters at two stalls.
- **Salim at a stall.** It's proved that his loads are sure, and that with one weighing and several
  letters left, he finds a load and asks for it just when a sure one exists. It's only tested that he
  finds loads with more weighings left, that his search ends soon, and that his opening tip of
  "father" against "never" is sure. The rest of his advice and all his wording are only tested too.
- **Salim in the casebook.** It's proved that what he calls sure or shows needed no luck. The tilt
  that he doubts could have come, and leaves several letters and no way that he can find. He speaks
  of unspent weighings just when the rules say. Which tilt he picks, when he says "too many", and
  that his load is his button's are only tested.
- **The casebook's tries.** It's proved that a try is written just as it was played, with the right
  letters left and the right reason for a mistake, and that no move changes it. The casebook depends
  on no false letter but those of tries that are over. It tells a baker's story, and which way their
  letter is false, just when their pane is lit. Listing an older save's repeat is only tested.
- **The pans' weights.** It's proved that each is true and agrees with its tilt, that just the right
  ones are held back, and that the others don't give the secret away. It's only tested that each is
  drawn under the right pan, with the right letters boxed.
- **Beginning and leaving.** It's proved that a typed morning is the one played, that a blank one is
  drawn from all 99999, and that beginning a round never replaces one. So is that nothing erases a
  round without a yes, though game.stet is trusted to make no moves but the game's. What the question
  says, and that it spares a round which another tab has changed, are only tested.
- **Saves, tabs and controls** are only tested, including older saves, dragging, double clicks, the
  keyboard and a screen reader's labels. A script measures the screens at nine sizes. The page checks
  a typed morning and a save as it runs.

Only Chromium has been tried, with no real phone or screen reader, and nothing checks how the chimes
sound. Speed is measured by hand. A weighing takes 10 to 20 ms, or about 50 ms with 10,000 tries in
the casebook, each of which adds up to 180 bytes to the save. A part of 1,000 tries opens in a
quarter of a second, and Salim's button takes up to 0.3 s.

## The code

The program is in site/src, where each file's tests and styles are beside it.

| To find | Look in |
|-|-|
| The pleas and stories | `bakers`. Run the tests after changing any word of a plea, since only they show that it can be solved, and quickly. |
| One stall's rules | `words`, `balance` and `inquiry` |
| A morning's round | `round` has the saved records. In round/, `picking` picks the false letter, `moves` makes the moves, `present` works out the stall, and `retelling` builds the casebook. Their proofs are in `scene_proofs` and `casebook_proofs`. |
| The saves that there have been | round/saves |
| What Salim decides | In salim/, `advice` is for a stall and `hindsight` for the casebook. They use the searches in `strategy` and `last_weighing`. |
| What Salim says | salim/wording |
| The page's state | `game`, which gives the views a `scene`, and the casebook's records in `history` |
| The views | `app`, and the files that it leads to |
| The tests' helpers | helpers/. A test reaches a stall by `open_round(arriving_at(:dawud))`, and writes a load as `"sit against eat"`. |

Three lines of package.stet keep the false letter from the views. Only `game` may call the round or
use storage, and only `round` may use the morning's shuffle. The casebook is saved in the round's
slot, and not in `storage.records`, so that one write saves both and they can't disagree. No move
replays its tries, and only those near the view are drawn.

Of Stet's own parts, the page uses the look, icons, dialogs, tabs, and the dragging of extra/sortable.
It leaves sortable's lists, since words have no order on a pan and must keep their places on the
counter. It leaves extra/data_table, since the ledger and the casebook have no columns, and
widgets/shortcuts, since the only keys belong to the strip that has the focus. It has no toasts or
tooltips, because what they would say has to stay in view.

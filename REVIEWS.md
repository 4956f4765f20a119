# Reviews

## 2027-01-08, at a1c0821

**No bug found.**

### What was tried

All of it was on the built page, in Chromium. No real phone or screen reader was used.

- 41 whole rounds on random mornings (568 tries and 1,480 weighings, with mistakes, repeats and
  reloads), against a separate model. Every tilt, forecast, slate, verdict and total agreed, as did
  the casebook's weights, its marks and the weights that it holds back.
- Salim's button against a search of every load, in 456 positions at Zaynab's, Farrukh's, Dawud's
  and Umm Khalil's. He offered a load in just the 137 that had a sure way. In 755 more presses, the
  slowest took 0.4 s.
- Odd morning numbers, such as 007, 1.5, 1,000, ١٢ and 100000. Double clicks, double taps and a held
  Enter on the buttons that spend a weighing or change the screen.
- Two tabs, a frozen tab, the Back button, and a catch in one tab while another reads the casebook.
  Storage that's full or blocked, a save cut short, and older saves that paid for a repeat.
- Look back and scrolling with up to 41 tries, on a laptop's screen and a phone's. A part with 2,000
  tries, and 22 words on one pan.

### For the owner to decide

- **Umm Khalil's secret can show before she's caught, though her weights are held back.** On morning
  1, weigh "no" against "go", then "no" and "one" against "short", name T and look back. The left
  pans have no weights, but the try says "leaving N●" under a key that says "● may be heavy", and
  then "The false letter was N." README.md allows the marks. It bears on the open question there,
  since in such a try the missing weights hide nothing.
- **A damaged save is dropped without a word.** With the saved text cut short, the page opens at the
  first screen, as README.md says, and doesn't say that a round and its casebook were lost. A save
  that can't be written does get a notice.
- **Walk another morning erases the casebook at one press.** Start over asks first. This button
  doesn't, though it's just under the line that invites you to read the casebook.
- **At 320 px, the casebook can scroll sideways by 9 px.** On morning 1 at Yusuf's, weigh "complaint"
  against "weights", then every word but "shine" against "shine", then "father" against "never".
  Name C and look back. The screen's edge cuts off the end of the verdict's badge, but every strip
  and weight can still be read.

## 2027-01-08, at 57d39b8

**No bug found.** This review looked where the one above didn't, and that one's four points stand.

### What was tried

It was on the released page in Chromium, but for the count of Salim's misses, which called his search
directly. No real phone or screen reader was used.

- The casebook's remarks against a separate solver, in 840 random tries at all seven stalls. All
  1,427 agreed word for word, as did each mistake's reason and each count of unspent weighings. Each
  of the 860 loads that Salim showed needed no luck. The solver also solved all seven pleas.
- Salim's last weighing, for every set of two or three letters at Yusuf's, Maryam's and Ishaq's. He
  finds one for all 3,591. At Farrukh's he misses 13, as README.md says. The casebook calls his
  opening tip sure after each mistake at Yusuf's.
- Drags with two fingers, with the right button, while zoomed or scrolling, out of the window, onto
  Weigh, and while a key is pressed or another tab moves on.
- A page from before the casebook, left open beside today's. It says that it can't save, and the
  casebook survives. Storage that another tab clears, and then puts back.
- Nine window sizes from 320 × 200 to 2560 × 1300, phones on their side, larger text, forced colors,
  the casebook by keyboard, and the names that a screen reader is given.
- Mornings 1 to 700 at three stalls, whose false letters are evenly spread. A morning's number that's
  typed and then spoiled or erased.

### For the owner to decide

- **With larger text, a phone's casebook hides the right pan's weight.** At 360 px, set the browser's
  text to 24 px. On morning 1 at Yusuf's, weigh "complaint" against "weights", name C and look back.
  The right pan's weight and the ends of the sentences are off the screen, until you scroll sideways
  by up to 99 px. With 20 px text it's 26 px, and with the usual 16 px it fits.
- **Salim's rare miss can be reached in play, and the casebook then doubts a weighing that left a sure
  way.** On morning 2 at Farrukh's, weigh "home" against "true", "I true" against "these", and "a home
  true" against "stranger". He says "We may need luck", but "a here home true" against "stranger
  stones" tells A, G and N apart. The casebook calls that one sure, just under "Doubtful. It left 3
  letters. I can't see a sure way from there." README.md allows it.
- **Salim asks for two letters to be split three ways.** On morning 1 at Umm Khalil's, weigh "no"
  against "go". He says "2 letters could still be false. Look for words that split them three ways,
  as evenly as you can." His button's load is still a sure one.
- **After many wasted weighings, his remarks take longer than README.md's "about a second".** With
  eight tries at Yusuf's, in each of which at least two of four weighings cleared nothing, they took
  3 s, and the page froze for up to 0.8 s at a time. With the processor slowed four times, that was
  12 s and 4 s.
- **A screen reader isn't told which letters are cleared when it names one.** In "Which letter is
  false?" they're dimmed for the eye, but read just like the rest. The slate does say, but it's behind
  the dialog.

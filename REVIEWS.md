# Reviews

## 2027-01-08, at a1c0821

**No bug found.**

### What was tried

All of it was on the built page, in Chromium. No real phone or screen reader was used.

- 41 whole rounds on random mornings (568 tries and 1,480 weighings, with mistakes, repeats and
  reloads), against a separate model. Every tilt, forecast, slate, verdict and total agreed, as did
  the casebook's weights, its marks and the weights that it holds back.
- Salim's button against a search of every load, in 456 positions at Zaynab's, Farrukh's, Dawud's
  and Umm Khalil's. He offered a load in just the 137 that had a sure way. In 755 more presses, the
  slowest took 0.4 s.
- Odd morning numbers, such as 007, 1.5, 1,000, ١٢ and 100000. Double clicks, double taps and a held
  Enter on the buttons that spend a weighing or change the screen.
- Two tabs, a frozen tab, the Back button, and a catch in one tab while another reads the casebook.
  Storage that's full or blocked, a save cut short, and older saves that paid for a repeat.
- Look back and scrolling with up to 41 tries, on a laptop's screen and a phone's. A part with 2,000
  tries, and 22 words on one pan.

### For the owner to decide

- **Umm Khalil's secret can show before she's caught, though her weights are held back.** On morning
  1, weigh "no" against "go", then "no" and "one" against "short", name T and look back. The left
  pans have no weights, but the try says "leaving N●" under a key that says "● may be heavy", and
  then "The false letter was N." README.md allows the marks. It bears on the open question there,
  since in such a try the missing weights hide nothing.
- **A damaged save is dropped without a word.** With the saved text cut short, the page opens at the
  first screen, as README.md says, and doesn't say that a round and its casebook were lost. A save
  that can't be written does get a notice.
- **Walk another morning erases the casebook at one press.** Start over asks first. This button
  doesn't, though it's just under the line that invites you to read the casebook.
- **At 320 px, the casebook can scroll sideways by 9 px.** On morning 1 at Yusuf's, weigh "complaint"
  against "weights", then every word but "shine" against "shine", then "father" against "never".
  Name C and look back. The screen's edge cuts off the end of the verdict's badge, but every strip
  and weight can still be read.

# Reviews

## 2027-01-09, of commit 6e2e794

I found one bug, which is in what the console says. No juice is lost by it.

### Bug: the console promises extra time past the 20-minute limit

**Input.** Open `?crowd=quiet&day=64`, leave the press to the **Console**, and pause at 9:35. It says
"About 10 min to go" of Nell's load, which has had 10 minutes. Press **2 min longer** once, and resume.

**Right answer.** The console shouldn't promise time past the advice, since the advice itself comes
at the limit. README.md, as reviewed, says that its words never "offer time past the 20 minutes".

**What it did.** It said "On your word, this load has 2 min to run past the advice", which makes 22
minutes. It emptied the load at 9:45, after 20, and the score showed 0 min past the advice.

Any load shows it, given enough presses before the advice. On busy day 8 at 9:05, eight presses give
"About 3 min 30 s to go" and "16 min to run past the advice". Ximena's load gets 14 min 20 s past it.

### For the owner to decide

These work as README.md says, but each can cost you something with no warning.

1. **A booking ends Undo for everything before it.** On busy day 8, press **Empty now** after
   Ximena's first ten seconds, and then book Nell. Undo is disabled, and Ximena keeps 5.2 L in place
   of 56.6 L. The ticket doesn't mention bookings. Should the Come back dialog warn of this?
2. **A forgotten tab can replace your day.** Open busy day 8 in two tabs. In one, play to 10:20 and
   book Otto. In the other, press **Start** and **Pause**. The first tab shows no notice, and on a
   reload it says "Your day was kept" at 9:00, without the booking. Should it say that it's no
   longer the kept one?
3. **New day doesn't always warn that it drops a day.** There's no warning at 9:00, even with two
   bookings made, or at another day's address while a half-played day is kept. **Next day** never
   asks, and on a phone it can appear just where **Finish the day** was. A quick double tap did no
   harm, but a second tap 0.6 s later dropped the day, and its Undo with it. Should these ask first?

### What I tried, and found right

- **The built page in Chromium,** 360 to 1,920 pixels wide, by mouse, touch and keys: double presses,
  a held Enter, keys behind each dialog, Undo in the middle of a move, dragging while the line
  changes, Undo's tooltip, and sorting the receipts.
- **Random play on that page,** with 42 presses of Undo and 33 reloads. Each showed the day that it
  should. I also tried odd addresses, damaged and very long kept days, and full or blocked storage.
- **The rules alone, on 1,500 days of random play,** with 2,723 bookings and 6,184 undos. Each undo
  matched a copy from before the decision, each receipt added up and was bagged at 72 °C or more,
  every grower was accounted for, and each day came back from its kept text. Nothing panicked.
- **Days 1 to 1,000 of each crowd, left to the console.** README.md's figures for those days are
  right, the best timer always has a label, and everyone who gave up was marked as likely to.

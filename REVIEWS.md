# Reviews

## 2027-01-09, at 832a8dd

I played the built site in Chromium, with mouse, touch and keys, in windows from 320 to 1280 pixels
wide. I tried double presses, held keys, keys behind a dialog, two tabs in one night, the browser's
Back button, fifteen odd addresses, blocked storage and a really full one. As native code, I flew all
748,006 tosses at each stall of nights 1 and 2: each stopped within 9 seconds, on the floor, and
within 5 mm of where it was laid. Every stall of the first 2,000 nights was dealt, the slowest in
0.15 seconds. I found one bug.

### Bug: the Back button brings back an old go, which then replaces the kept one

**Input.** In one tab of a new browser that keeps pages for its Back button, as Chromium does:

1. Open `/?round=1`, and toss red at 12° right, 68°, 59%.
2. Open `/` from the address bar. The go is picked up, with 1 toss.
3. Buy a hint. Toss yellow at 4.5° left, 72°, 70%, and blue at 40° right, 72°, 15%. That's three
   hoops down, and 4 tosses.
4. Press the browser's Back button.
5. Press the left arrow key, and reload.

**The right answer.** After steps 4 and 5, round 1 has three hoops down, 4 tosses and its hint paid
for. README.md says that keeping a go "adds and forgives no toss or hint, and moves no hoop", and the
ticket in 1d331fd says the same of "leaving a go and coming back to it". The exception for two tabs
doesn't apply, since there's only one. A night does come back up to date after Back.

**What it did.** After step 4 it showed one hoop down and 1 toss, with no warning. After step 5 it
said "Your go has been picked up again, with 1 toss so far", and two tosses and the hint were gone for
good. Yellow's toss again, and blue at 10° left, 69°, 35%, then gave "3 tosses win the bear."

A bookmark such as `?stall=1-3` and then "Round 1" does as well for step 2. I won the round that way
for a duck, and Back brought the finished go to life again, with 1 toss.

### For the owner to decide

- **A double click moves the next stall's aim.** Double-click stall 3 on the closing card, and it
  opens with red's strength at 100%, where the usual is 45%. "Next stall" and "Next night" do the
  same, as does "Give it up" on a tablet. No double click spent a toss. But on a phone "Give it up"
  can lie over Toss, and there a second tap half a second later spent one at the new stall.
- **One Space too many loses the closing card.** Space tosses, and once the night ends it presses
  "Next night". Toss red badly 20 times with Space, and press it once more: night 2 begins. Night 1's
  stalls can then be reached only by typing an address, whose form the page never gives.
- **A night that couldn't be saved can't be practiced after a reload.** With storage blocked, finish
  night 1, press a stall and reload. Round 1 opens with "You can't practice that stall until night 1
  is over in this browser", though it is over. README.md gives this limit.
- **When storage is full, a second tab ends the night in the first.** With 20 in the purse at night 2
  and the warning on show, press "Night at the fair" in another tab. Both go to night 3, and neither
  says what became of night 2. README.md says that the other tab begins the next night, but not that
  the first one loses its own.

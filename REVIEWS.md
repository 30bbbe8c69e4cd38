# Reviews

The three bugs below have been mended, and so have the double presses, the Space that lost the
closing card, and scrolling from a slider. The rest of what's left for the owner is still open.

## 2027-01-09, at 832a8dd

I played the built site in Chromium, with mouse, touch and keys, in windows from 320 to 1280 pixels
wide. I tried double presses, held keys, keys behind a dialog, two tabs in one night, the browser's
Back button, fifteen odd addresses, blocked storage and a really full one. As native code, I flew all
748,006 tosses at each stall of nights 1 and 2: each stopped within 9 seconds, on the floor, and
within 5 mm of where it was laid. Every stall of the first 2,000 nights was dealt, the slowest in
0.15 seconds. I found one bug.

### Bug: the Back button brings back an old go, which then replaces the kept one

**Input.** In one tab of a new browser that keeps pages for its Back button, as Chromium does:

1. Open `/?round=1`, and toss red at 12° right, 68°, 59%.
2. Open `/` from the address bar. The go is picked up, with 1 toss.
3. Buy a hint. Toss yellow at 4.5° left, 72°, 70%, and blue at 40° right, 72°, 15%. That's three
   hoops down, and 4 tosses.
4. Press the browser's Back button.
5. Press the left arrow key, and reload.

**The right answer.** After steps 4 and 5, round 1 has three hoops down, 4 tosses and its hint paid
for. README.md says that keeping a go "adds and forgives no toss or hint, and moves no hoop", and the
ticket in 1d331fd says the same of "leaving a go and coming back to it". The exception for two tabs
doesn't apply, since there's only one. A night does come back up to date after Back.

**What it did.** After step 4 it showed one hoop down and 1 toss, with no warning. After step 5 it
said "Your go has been picked up again, with 1 toss so far", and two tosses and the hint were gone for
good. Yellow's toss again, and blue at 10° left, 69°, 35%, then gave "3 tosses win the bear."

A bookmark such as `?stall=1-3` and then "Round 1" does as well for step 2. I won the round that way
for a duck, and Back brought the finished go to life again, with 1 toss.

### For the owner to decide

- **A double click moves the next stall's aim.** Double-click stall 3 on the closing card, and it
  opens with red's strength at 100%, where the usual is 45%. "Next stall" and "Next night" do the
  same, as does "Give it up" on a tablet. No double click spent a toss. But on a phone "Give it up"
  can lie over Toss, and there a second tap half a second later spent one at the new stall.
- **One Space too many loses the closing card.** Space tosses, and once the night ends it presses
  "Next night". Toss red badly 20 times with Space, and press it once more: night 2 begins. Night 1's
  stalls can then be reached only by typing an address, whose form the page never gives.
- **A night that couldn't be saved can't be practiced after a reload.** With storage blocked, finish
  night 1, press a stall and reload. Round 1 opens with "You can't practice that stall until night 1
  is over in this browser", though it is over. README.md gives this limit.
- **When storage is full, a second tab ends the night in the first.** With 20 in the purse at night 2
  and the warning on show, press "Night at the fair" in another tab. Both go to night 3, and neither
  says what became of night 2. README.md says that the other tab begins the next night, but not that
  the first one loses its own.

## 2027-01-09, at b3fb18f

This looks where the review above didn't, and the code is the same. I played the released site in
Chromium, with touch emulated. I tried killing and quitting the browser, clearing its data with the
page open, swipes that scroll, drags that leave the picture, two fingers, a held Enter, other keyboard
layouts, and Back with a hoop in the air or "Are you sure?" open. I also tried huge numbers and broken
escapes in the address, large text, high contrast, and windows from 260 pixels high. All 999 rounds
opened in the browser, the slowest in 0.2 seconds. As native code, I flew all 748,006 tosses in each
of rounds 1 to 9: none jumped or sank into a wall or a bottle's body, and each stopped within 9
seconds. I found two bugs, and the one above is still open.

### Bug: force-quitting the browser gives tosses back, and a stall can be played twice

**Input.** In a new browser with a profile on disk:

1. Open `/?night`, and wait 15 seconds.
2. Buy a hint, and toss red three times at straight, 65°, 100%.
3. Toss red at 9.5° right, 71°, 44%, yellow at 15.5° left, 70°, 56%, and blue at 1.5° left, 71°, 71%.
   The card says "7 tosses win the lollipop." Press "Next stall". Steps 2 and 3 took me 14 seconds.
4. Wait 10 seconds, and kill the browser's processes with SIGKILL, as a force quit does.
5. Start the browser again, and open `/?night`.

**The right answer.** It's stall 2, with 15 in the purse and 1 ticket. Of the purse's tosses, the
ticket in c3ebac7 says "Nothing that I do gives one back, or lets me play a stall twice." The limits
in README.md, which the owner accepted, don't include this one. `stet doc PAGES.saving` warns that a
killed browser can lose a minute of saves.

**What it did.** In three runs out of three, it opened stall 1 with an empty floor, 22 in the purse
and 0 tickets, and said nothing of the loss. Step 3's tosses then won the bear, for 5 tickets. So a
player can learn a stall for free, and one whose browser is killed loses what they'd just won. Nothing
was lost when I waited 70 seconds in step 4, or quit in the ordinary way.

### Bug: on a phone, just scrolling an old tab replaces a later go

**Input.** On a touch screen that's 390 by 720 pixels:

1. Open `/?round=1`, and toss red at 12° right, 68°, 59%.
2. Open `/` in a second tab, and buy a hint. Toss yellow at 4.5° left, 72°, 70%, and blue at 40° right,
   72°, 15%. That's three hoops down, and 4 tosses. Close that tab.
3. In the first tab, go to the foot of the page. Scroll back up, by a swipe that begins on the picture
   of the stall from above.
4. Reload.

**The right answer.** Round 1 has three hoops down, 4 tosses and its hint. README.md and the ticket in
1d331fd say that of two tabs' goes, the one that was changed last is kept. That's the second tab's:
the swipe only scrolled, and the first tab's aim was the same after it as before.

**What it did.** It said "Your go has been picked up again, with 1 toss so far", and two tosses and
the hint were gone for good. A swipe that began just above the picture did no harm.
Unlike the bug with Back, this needs no change of aim.

### For the owner to decide

- **Two quick Spaces on "Next stall" or "Next night" spend a toss.** The first presses the button, and
  the second, a tenth of a second later, tosses red at the new stall with the usual aim. That can
  cost the bear before the player has seen the bottles.
- **A tap on the floor just above the hoop in the hand tosses it.** On a phone, a tap 14 pixels above
  the hoop spent one of the night's tosses, with the old aim. The place to tap for a strength of 0%
  is only about 10 pixels further up.
- **Scrolling from a slider changes the aim.** On a phone, with red's arc at 71°, swipe up from the
  middle of the Arc slider. The page scrolls, and the arc is left at 53°. A scroll that begins on the
  picture from above puts the aim back.
- **Clearing the browser's data with the night open doesn't start again at night 1,** as README.md
  says that it does. Walk on through nights 1 and 2, and clear the site's data in night 3. The tab goes
  back to night 2 with a full purse, and keeps its best night, even after a toss and a reload.
- **Three blemishes.** At 360 pixels wide, three-digit round numbers run together, as "991992993".
  With the browser's text at 24 pixels, the closing card's line on the best night is cut off at 390
  wide. In a light high-contrast theme, the picked hoop's name and the Sound icon can't be made out.

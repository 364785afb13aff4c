# Reviews

## 2027-01-09, at b3d2685

**No bug was found.**

### What was tried

- **The built page, in Chromium.** A whole week, traded by keys with a reload each evening, whose
  receipts and summary added up. Putting back by mouse, touch and B, with an empty hand and with
  full crates. Held keys, Caps Lock, keys in dialogs, double clicks, a long press, two fingers, a
  scrolled morning, and a sweep that ends off the picture.
- **Phones.** Taps on the crates, and on the fruit nearest each plate, at a dozen sizes of screen
  and with up to three displays.
- **Saves.** Empty, cut and edited ones, damaged records, two tabs, declining to replace a week,
  giving up and carrying on, and the largest and smallest seeds.
- **The rules, by themselves.** 150 weeks of random play kept the supports, the wedges, the crates'
  limit and the till at every tick, and all 623 of their saves were read back unchanged. On 300
  layouts of fruit, the arrow keys got to every spot that was in reach.

### For the owner to decide

These follow README.md or the ticket, but could hurt a player. The worst is first.

1. **A week that ends in one tab erases another tab's week, with no notice.** In tab A, start a
   week, clear the display and add two more. In tab B, start a new week and play Monday, which saves
   Tuesday morning. Back in A, open and touch nothing, so that the rent goes unpaid. After a reload,
   B has no "Carry on the week", though its week never ended. Should a week erase or replace only
   its own save?
2. **Full crates stop a dig.** In a new week, buy a crate, pick up (1, 1, 1) and press B. It's
   refused, and the counts stay at 36, 40, 1, 0, 0. A single day has no way to stop the deliveries
   that fill them. This is README.md's open question.
3. **An orange that's put back can be lost to the next delivery.** In a new week with `?seed=1`,
   pick up (1, 1, 1), put it back and open. At 22 seconds that orange is thrown out, still good, as
   the oldest of 37. Should a delivery throw out the least fresh, or warn first?
4. **On a phone, the top of the middle crate can turn a display.** In the ticket's case 6, at 390 by
   700, a tap on that crate's fruit at (160, 377) turns the third display, and the orange stays in
   hand. The crate is 30 pixels high, and under an arrow about its top third does this. The ticket
   lets the arrows keep their taps, but also wants a tap on any crate to count.
5. **Plugging a shopper's hole can wall in a wedge,** which is then out of use until the pile is
   opened up or falls. Random play left a wedge walled in on 2 of 100 Tuesdays.

### What's called proved

In a scratch copy, a week was made to refuse putting back while trading, to send every move and turn
to the first display, and to add no display when asked. All 190 claims were still proved. The
committed program does none of those things, but README.md called them proved, and now doesn't.

## 2027-01-09, a second review, at 1f32161

**Three bugs were found,** all in the page. Each was seen in the built page, in Chromium. Sizes are
the window's, in CSS pixels, and touch was emulated.

### Bugs, worst first

1. **On a small phone held sideways, a tap on the front fruit misses it, so a hole can't be plugged.**
   - *Input:* at 740 by 304, which is a 740 by 360 phone less its address bar, open a single Monday
     with `?seed=1`. At 1:05 the advice is "Plug the hole, or 2 oranges will fall!" Tap the middle of
     the hole's red mark, at (387, 148), with a fingertip whose radius is 15 pixels.
   - *Right answer:* the hole is plugged, as it is by a tap there with a radius of 1. README.md says
     that a click on a spot's middle goes to that spot, and that reach is the same on every screen.
   - *What it did:* it said "It won't turn with a shopper's hand in it", and the two oranges fell,
     with 24 crated. Such a tap missed five of that pile's front oranges. On a Saturday, it also
     missed some at 667 by 331, and upright at 320 by 454.
   - *With a mouse too:* at 640 by 280, open a single Saturday with `?seed=1`, and click the middle
     of each pile's front corner orange, at (133, 138), (314, 143) and (502, 141). Each should be
     wedged, as it is at 740 by 360. Each is under its plate, and Wedges stays at 3.
2. **On a phone held sideways, a damaged week is dropped with its notice out of sight.**
   - *Input:* at 844 by 390, start a week, cut the saved text of `never-the-top-orange.week` to 500
     characters, and reload.
   - *Right answer:* the first screen shows "Your saved week couldn't be read, so it's been dropped."
     README.md says that it's dropped with a notice as the page opens.
   - *What it did:* the screen opened already scrolled past the title and the notice, so the week
     was simply gone. Only scrolling up finds the notice, and after another reload there's none. It's
     the same at 915 by 412, 740 by 360, 667 by 375 and 320 by 480. At 390 by 700 it shows.
3. **With the mouse on a display's plate, the key A turns a different display.**
   - *Input:* at 1100 by 720, open a single Saturday with `?seed=1`. Rest the mouse on the first
     display's left arrow, and press A.
   - *Right answer:* the first display turns. README.md doesn't say which display A and D turn, but
     this is the one that's pointed at, and its arrow is lit.
   - *What it did:* the second display turned, and the first didn't.

### What was tried

- **Screens that the first review didn't name.** Every screen of a week on sideways phones, in dark
  mode, windows from 50 by 50 to 3840 by 2160 resized in mid-play, and taps as wide as a finger. In
  the ticket's case 6, such a tap worked across the middle of each crate.
- **The browser.** Full and blocked storage, which both get a notice and let the week go on. Leaving
  the page and coming back, Enter held on the morning's buttons, Space with a button in focus, B with
  Ctrl, Alt or Meta, shaky clicks, and starting over while aiming at a display that then goes.
- **5,000 random clicks, taps, drags, keys, waits and resizes,** with no error.
- **The rules, by themselves.** On 6,000 ragged piles, every wedge that wasn't walled in could be
  got back. On 600, digging went on until the table was bare or the crates were full, and nothing
  fell. The advice was compared with the moves on offer through 60 days of random play.

### For the owner to decide

1. **The advice can ask for a move that's refused.** It says to bin mold when that needs a wedge and
   there's none, and rarely to stack when each hollow in reach would wall in a wedge.
2. **The replay's caption covers the shopper's legs** on a sideways phone, and at 667 by 320 it also
   covers the floor where the fruit lands.
3. **B goes by the letter, and not by the key,** so it does nothing on a Russian layout.

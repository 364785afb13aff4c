# Reviews

## 2027-01-09, at b3d2685

**No bug was found.**

### What was tried

- **The built page, in Chromium.** A whole week, traded by keys with a reload each evening, whose
  receipts and summary added up. Putting back by mouse, touch and B, with an empty hand and with
  full crates. Held keys, Caps Lock, keys in dialogs, double clicks, a long press, two fingers, a
  scrolled morning, and a sweep that ends off the picture.
- **Phones.** Taps on the crates, and on the fruit nearest each plate, at a dozen sizes of screen
  and with up to three displays.
- **Saves.** Empty, cut and edited ones, damaged records, two tabs, declining to replace a week,
  giving up and carrying on, and the largest and smallest seeds.
- **The rules, by themselves.** 150 weeks of random play kept the supports, the wedges, the crates'
  limit and the till at every tick, and all 623 of their saves were read back unchanged. On 300
  layouts of fruit, the arrow keys got to every spot that was in reach.

### For the owner to decide

These follow README.md or the ticket, but could hurt a player. The worst is first.

1. **A week that ends in one tab erases another tab's week, with no notice.** In tab A, start a
   week, clear the display and add two more. In tab B, start a new week and play Monday, which saves
   Tuesday morning. Back in A, open and touch nothing, so that the rent goes unpaid. After a reload,
   B has no "Carry on the week", though its week never ended. Should a week erase or replace only
   its own save?
2. **Full crates stop a dig.** In a new week, buy a crate, pick up (1, 1, 1) and press B. It's
   refused, and the counts stay at 36, 40, 1, 0, 0. A single day has no way to stop the deliveries
   that fill them. This is README.md's open question.
3. **An orange that's put back can be lost to the next delivery.** In a new week with `?seed=1`,
   pick up (1, 1, 1), put it back and open. At 22 seconds that orange is thrown out, still good, as
   the oldest of 37. Should a delivery throw out the least fresh, or warn first?
4. **On a phone, the top of the middle crate can turn a display.** In the ticket's case 6, at 390 by
   700, a tap on that crate's fruit at (160, 377) turns the third display, and the orange stays in
   hand. The crate is 30 pixels high, and under an arrow about its top third does this. The ticket
   lets the arrows keep their taps, but also wants a tap on any crate to count.
5. **Plugging a shopper's hole can wall in a wedge,** which is then out of use until the pile is
   opened up or falls. Random play left a wedge walled in on 2 of 100 Tuesdays.

### What's called proved

In a scratch copy, a week was made to refuse putting back while trading, to send every move and turn
to the first display, and to add no display when asked. All 190 claims were still proved. The
committed program does none of those things, but README.md called them proved, and now doesn't.

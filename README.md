# Never the Top Orange

A game in a web page. You keep a grocer's pyramids of oranges standing while shoppers pull from the
middle and fresh crates keep arriving. There are six days of a minute or two each. Closing time
counts your sales and replays your best avalanche, and the browser remembers each day's record. You
can also keep the shop for a whole week, in which the fruit and the money are yours.

It's written in Stet, whose pages are experimental, and has been tried only in Chromium. It needs a
window of at least 640 by 280 CSS pixels, or 320 by 450. In a smaller one, things may overlap.

    stet run --watch                   # serves it at http://127.0.0.1:8080 (needs Node 22.15)
    stet prove --thorough              # proves the claims
    stet test --thorough --scripts     # runs the tests, many of them in Chromium
    stet release                       # writes the site to site/dist

## Playing

One click or tap does whatever a spot needs.

| On | It will |
|-|-|
| a hollow, marked + | stack an orange. Keep the button down to sweep across several |
| the hole that a shopper's fingers are in | plug it, or wedge it if you have no fruit |
| an orange that holds up others | wedge it, or take its wedge back. You have three |
| an orange that holds up nothing | pick it up, to use somewhere else |
| mold | bin it, and leave a wedge if it was holding up others |
| the crates | put back the orange that you're holding, so that you can dig for hidden mold |

Drag a display, or use the arrows on its barrel, to turn it. On a keyboard, the arrow keys aim, S
aims at what's most pressing, Space acts, B puts an orange back, A and D turn, P pauses or carries
on, and M mutes. Of those, only P and M work during a pause, and only the arrows repeat when they're
held. Keys go by their letters, and not their places. The aim goes round with its orange. In a week,
C stops or restarts deliveries, and Tab and Enter work the morning's buttons, since Space still acts
on the aim. Add `?seed=7` to the address to get the same opening stock every time.

## The rules

The brief leaves these open, so this is how the game settles them.

- **Supports.** An orange above the bottom layer needs all four places under it filled or braced. A
  brace is a wedge, or the fingers of the shopper who made the hole, which stay for two seconds or
  so. A brace needs supports too, and a wedge that falls comes back to you. Fallen fruit is
  discarded.
- **Wedges.** A wedge or a hollow is walled in when no turn would bring it into reach. You can't put
  an orange where it would wall in a wedge, except to plug a hole that has fingers in it. That's
  never refused, and the wedge stays where it is, until the pile is opened up or falls.
- **Sight.** A shopper stands at one of the two front faces. They see the first orange along each
  row of it, and any that has nothing higher in front of it. A child sees only the bottom layer. An
  orange that only you can see neither tempts them nor puts them off.
- **Reach.** You can reach an orange or a hollow if its middle shows, which means that no nearer
  orange of its display is drawn over that point once the display is at rest. Nothing but standing
  fruit hides it. You can also reach whatever a shopper could see on either front face, and any hole
  that has fingers in it. Reach is the same on every screen, and changes the moment that you turn.
- **Aim.** A click on a spot's middle goes to that spot, and any other to the nearest in reach, with
  holes drawing it from farthest. What shows through a shopper's hole takes only a click on its very
  middle, and so does an unmarked orange that shows through a wedged hole.
- **The plates,** which hold the arrows, cover no spot, no crate and no other plate.
- **A tap** goes where its middle is, however wide the finger. One that would go to no spot or crate
  counts for the nearer arrow, if it's within 15 pixels of a plate.
- **A and D** turn the display that the keys have aimed at, if you haven't moved the mouse over the
  picture or a plate since. Otherwise they turn the one whose plate or spot the mouse is on, or else
  the one that's nearest to it. With the mouse off the picture, that's the nearest to the middle.
- **The label** says what a click would do. It goes above the aim, or below it where a display's
  plate is in the way, and is always under no plate and inside the picture.
- **The best fruit.** An orange that holds up others beats any that doesn't. After that the better
  grade wins: prime (60¢, with a leaf), good (40¢), then tired (25¢). Load and whim settle a tie.
- **The warning.** A yellow ring runs out under the hovering hand, and starts over if the shopper
  changes their mind. Turning the display usually makes them, but if the same orange is still the
  best in their view, as a corner can be, the warning runs on. It won't turn with fingers in it.
- **Trade** comes sooner to a taller pile. A shopper who sees mold leaves at once.
- **Mold.** Fruit ages only on display, and at last goes moldy. Shortly before that it's *spotted*:
  you can bin it, but it puts nobody off, and a shopper may still buy it as a tired one. A moldy
  orange may infect any that it touches, which spots it. Flies give away mold that you can't see.
- **Crates.** There's room for three. If a delivery doesn't fit, the oldest fruit is thrown out,
  even an orange that was put back.
- **Putting back.** The orange in your hand goes back in the crates as fresh as it is, and costs and
  refunds nothing. It's refused if your hand is empty, or else if the crates already hold 36. Crated
  fruit is stacked, or thrown out, in the order in which it was first delivered, so the orange takes
  its old turn. A display's opening fruit came before any crate.
- **A click on the crates** counts on any of the three, even an empty one, and between them, unless
  a spot would draw it. A drag from there turns a display, and puts nothing back. They're labeled
  "Put it back" only when a click would. The arrow keys and Space are for spots alone.
- **Stars** go by takings alone. Tuesday's first costs $8, which standing idle earns on about one
  opening stock in 1,500, such as `?seed=239`.
- **The picture** has the displays in a row or a column. Unless it's wide, three may instead stand
  in a zigzag or two above one, whichever draws them largest. A replay shows the whole of its
  shopper. Its caption is above the picture, and covers none of it.
- **A reload** loses a single day in progress, and keeps the records.

## The week

"Keep the shop for a week" runs from Monday to Saturday, each with its usual hours, crowd, trade,
heat and delivery times. You start with Monday's opening stock and $10, and everything stays
overnight as you left it, even an orange in your hand. The five counts cover the whole week.

- **The till** is always $10, plus sales and juice, less crates and rent, and is never below zero.
- **Mornings** wait until you open the shop. Nobody comes, nothing ages and no mold spreads, but
  your usual moves work. Each display counts its oranges, and a spotted one isn't also counted as
  tired. Only then can you buy a crate, add a display or clear one. On a small screen the morning
  scrolls, and the till stays in view. Going to another window doesn't pause it.
- **A crate** costs $1.80. It's refused if you can't pay, or else if all 12 wouldn't fit.
- **A new display** is bare, and costs only its rent. The second is 4 wide, the third is 6 wide, and
  there's no fourth.
- **Clearing** sells a display's oranges to the juicer at 5¢ each, bins any that are spotted or
  moldy, and returns all its wedges. It's no avalanche, and the display stays turned as it was.
- **Fruit ages half as fast,** for as long as the day runs, which includes the few seconds after the
  bell. Mold infects as often as ever, and the spot that it leaves then grows at that slower pace.
- **Deliveries** cost $1.80 each, even if they throw out old fruit. One that you can't pay for
  doesn't come, and you're told. Their button or C stops and restarts them, in the morning too, but
  not during a pause. A stopped one is missed and costs nothing, and the setting lasts overnight.
- **Rent** is $4 a display, once the last shopper has left. If the till can't pay it all, it pays
  none, and the week ends with no score, even on Saturday.
- **The score** is the till after Saturday's rent, with stars at $25, $50 and $75. A week's days
  earn no stars or records themselves. The summary replays the week's best avalanche, the earlier of
  a tie.
- **Saving.** The week is saved as it starts, and each evening. "Carry on the week" and "Start over"
  bring back the latest morning as it began, so they undo what you've bought, cleared or set since.
  There's one save, so of two tabs the later evening wins.
- **A week that ends** removes the save only if it's still the last one that this week made, or was
  carried on from. Two saves that are alike in every detail count as one, as two new weeks' do if
  they have the same `?seed`.
- **A damaged or impossible save** is dropped as the page opens, and the records stay. The first
  screen has a notice, which stays in view however that's scrolled. A save's piles, ledger, wedges,
  displays, receipts, till and best avalanche all have to agree. That isn't a guard against
  cheating: an edit that keeps them so, such as fresher fruit, is accepted.
- **The seed** is saved with the week, so the same play gives the same week, reloaded or not.

## What's proved

These hold for every input, on any number of displays, by the claims in site/src/rules. Those on
supports, hands, wedges and where each orange is also bind any code that's added later. The ledger
is the game's list of every orange, and where it is.

The proofs stop short of the page. What it shows, which move a click or a key asks for, and that
none is made during a pause, are only tested. So is the step that hands a move, a turn or a put-back
on to the rules below, on a single day or in a week.

- **Supports.** No orange or brace is ever in a pile unless its four supports are filled or braced.
  An orange is stacked only from a crate or a hand, and only in a hollow.
- **Collapses.** When a brace is taken away, an orange falls if one of its supports is gone, and
  stays if none is. So a hole brings down exactly the oranges that rest on it, and just those are
  counted as fallen. A wedge never gives way while its own supports hold. Fingers that are holding
  up fruit don't let go before that shopper's time is up.
- **The ledger.** Every orange is in exactly one of five states: crated, stacked, held, sold or
  discarded. The piles agree with the ledger, place for place, and the five counts add up to all the
  oranges. One that's sold or discarded stays so as the day or the week goes on.
- **Hands.** No two shoppers hold the same orange. A shopper pays only for one that they've pulled
  out, and never for a moldy one. Fingers are only in a hole that their owner is still gripping.
- **The choice.** A shopper chooses only an orange that they can see, and that isn't moldy. Of
  those, one that holds up others beats any that doesn't, and after that the better grade wins. What
  they can see, which face a turn brings round, and when they leave with nothing, as they do at the
  sight of mold, are only tested.
- **The warning.** An orange is taken only before the bell. It's the shopper's choice at that
  moment, as their own display is turned, and their hand has been over it for the whole warning.
- **Mold.** An orange ages no faster than the clock, unless it touches a moldy one on its own
  display. That mold does spread, and how fast, is only tested.
- **Wedges.** There are never more than three in the piles together, and you have the rest.
- **Moves.** Stacking, plugging, wedging, picking up and binning each do just that at their spot,
  and move no other orange, so they never bring fruit down. A move that's refused changes nothing. A
  hole with fingers in it can always be plugged or wedged, if you have fruit or a wedge. A spot
  counts as walled in just when it's out of reach at every turn. What else is in reach, which move
  any other spot offers, and the refusal to wall in a wedge, are only tested.
- **Turns.** A turn is refused just when that display has fingers in it, and moves no other display.
- **Crates.** A delivery brings 12 oranges, and throws out only as many as it must to get down to
  36. That those are the oldest is only tested. Crated fruit is stacked in the order in which it was
  first delivered.
- **Putting back** works just when you hold an orange and fewer than 36 are crated, and otherwise
  changes nothing. It moves that one orange to the crates, exactly as fresh, and changes no other,
  nor any pile, wedge or shopper, nor a week's till.
- **The best avalanche** of a day is as large as any that's been recorded, and is replaced only by a
  larger. It remembers how its own display was turned. A day's best replaces the week's just when
  it's larger. That every collapse is recorded, with the right piles, that the week's best is kept
  overnight, and how one is replayed, are only tested.
- **The till** of a week is never below zero. It's always $10, plus what the sold oranges fetched,
  less $1.80 a crate and the rent that's been paid, even after a reload. Each day, 12 oranges come
  for each crate that's paid for, and no others. A receipt's lines lead from the morning's till to
  the evening's. How its income is split between sales and juice is only tested.
- **Mornings.** In a week, time changes nothing before the shop opens, or once the day is over. You
  can buy a crate just when it's morning, the till has $1.80 and 12 would fit. Adding a display is
  allowed just when it's morning and there are fewer than three, and takes nothing from the till.
  That a bare one then appears is only tested.
- **Clearing** works just in the morning. It leaves that display bare, with no wedges, bins its
  spotted and moldy oranges, and pays 5¢ for each of the rest. It changes no other orange or pile,
  nor the best avalanche.
- **Deliveries and rent.** A week's delivery comes just when it's due, isn't stopped and can be paid
  for. Rent falls due as the day ends, and is paid in full if the till can, and otherwise not at
  all. There's a next morning, or on Saturday a score, just when it's been paid.
- **Overnight.** A morning begins with the very ledger, piles and wedges of the evening before, and
  with its till and its setting for deliveries. A save that's accepted keeps the rules on supports,
  the ledger, wedges and the till. That a real week's save is always accepted, and comes back from
  the browser unchanged, is only tested.

The proofs don't say that the game never stops with an error. Some conditions are checked on every
call instead of being proved, such as that there's an orange where one is pulled, and that a morning
starts with no debt and no shopper's hand on the fruit.

## What's only tested

Lines of sight, prices and takings, the length of each shopper's warning and grip, trade, the timing
of deliveries, the opening stock, Thursday's heat, and everything that the page shows. Collapses and
lines of sight are also compared with slow models, and reach with what the camera draws, on ragged
piles at every turn. Turning, wedges, trade, mold, advice and the replay are each tried on a display
other than the first. A simple player plays each day at three paces, on five opening stocks, to
check that its goals can be reached and that idling earns no star on those. Page tests use the
mouse, touch and keys, play whole days, try each key during a pause, and read back the figures and
some pixels, including the label's on several phones. The look of the picture was checked by eye,
and nobody has listened to the sound.

For a week, these are only tested too: the slower aging, the widths of new displays, the counts by
grade, the stars, the best score, and that the same play gives the same week. Whole weeks are played
with and without reloads, by a simple player and at random, and each receipt is compared with what
happened that day. That player usually earns two stars, and less without clearing. Saves are cut
short, edited, and tried with extreme numbers. Page tests work a morning by mouse, by touch alone
and by keys alone, and read back the till, the receipts and the summary.

Putting an orange back is tried by mouse, by touch and by keys alone, with full crates, and across a
night and a reload. The crates' label is read back as pixels, and its words were checked by eye.

In 21 windows, from the smallest up, page tests check that no plate covers an orange or a crate,
that the caption is off the picture, and that a dropped week's notice is in view. The plates are
also checked in thousands of shapes of picture. A page test's finger has no width, so
test/fingertip.mjs taps the built page with one that's 15 pixels in radius. That touch is emulated,
and no real phone has been tried.

Which save a week's ending removes is only tested: in two tabs, against each thing that another tab
may have left, and with storage that's full.

## The code

| In site/src | |
|-|-|
| rules/ | The game, with no vars or views. Start at pile.stet, stock.stet, choice.stet and shop.stet. A week is week.stet, and its save is morning.stet |
| scene/ | Geometry and motion: the camera, the layout, aiming, the label, bouncing and the replay |
| paint/ | The drawing on the canvas |
| game.stet, controls.stet, keys.stet | The state, and the input that changes it |
| the rest | The views, the records, the saved week and the sound |

The page uses Stet's look, icons, dialog, tooltips, shortcuts and gestures, and extra/data_table for
a week's days. It leaves parts in three places where they might seem to fit. A receipt, and each
display's card in the morning, is a list of labeled totals, so it isn't an extra/data_table.
Refusals go in the advice line and not in toasts, which would pile up over the fruit. And
extra/zoomable would take the drag that turns a display.

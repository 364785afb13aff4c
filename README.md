# Never the Top Orange

This is a game in a web page. You keep a grocer's pyramids of oranges standing while shoppers pull
from the middle and fresh crates keep arriving. You can play any of six days, each a minute or two
long, or keep the shop for a whole week, in which the fruit and the money are yours.

It's written in Stet, whose pages are experimental, and has been tried only in Chromium. It needs a
window of at least 640 by 280 CSS pixels, or 320 by 450. In a smaller one, things may overlap.

## Your first day

Run this in the project's folder. It needs Node 22.15 or later.

    stet run --watch

Then go to <http://127.0.0.1:8080/?seed=1>. The seed gives you the same opening stock every time.
Without one, it's random. Five counts under the picture say where every orange is. Read these steps
first, since the shoppers won't wait.

| Do this | Crated | Stacked | Held | Sold | Discarded |
|-|-|-|-|-|-|
| Choose Monday, and click "Open the shop". | 24 | 41 | 0 | 0 | 0 |
| Within five seconds, press S to aim at a hollow, and Space to stack an orange in it. | 23 | 42 | 0 | 0 | 0 |
| Wait until a shopper pulls an orange out, and the advice says "Plug the hole". | 23 | 41 | 1 | 0 | 0 |
| Press S and Space at once, to plug it. | 22 | 42 | 1 | 0 | 0 |
| Wait a second, while the shopper pays 60¢. | 22 | 42 | 0 | 1 | 0 |

Go on building the pyramid and plugging its holes until the bell. P pauses, and lists the keys.

## The controls

A *spot* is a place for an orange on a display. One click or tap does whatever it needs.

| A click on | Will |
|-|-|
| a hollow, marked + | stack an orange. Keep the button down to sweep across several. |
| the hole that a shopper's fingers are in | plug it, or wedge it if you have no fruit. |
| an orange that holds up others | wedge it, or take its wedge back. |
| an orange that holds up nothing | pick it up, to use somewhere else. |
| a spotted or moldy orange | bin it, and leave a wedge if it was holding up others. |
| the crates | put back the orange that you're holding, so that you can dig for hidden mold. |

To turn a display, drag it, or use the arrows on the *plate* on its barrel.

On a keyboard, the arrow keys aim from spot to spot, S aims at what's most pressing, and Space acts
on the aim. None of those goes to the crates. B puts an orange back, A and D turn, P pauses or
carries on, and M mutes. In a week, C stops or restarts deliveries, and Tab and Enter work the
morning's buttons, since Space still acts on the aim. Only P and M work during a pause, and only the
arrows repeat when they're held. Keys go by their letters, and not their places.

## The rules

SPEC.md is the owner's brief, and these rules settle what it leaves open.

### Shoppers

- **A shopper wants** the best orange that they can see. One that holds up others beats any that
  doesn't. After that the better grade wins: prime (60¢, with a leaf), good (40¢), then tired (25¢).
  Load and whim settle a tie.
- **Trade** comes sooner to a taller pile. A shopper who sees a moldy orange leaves at once.
- **They see** one of the two front faces: the first orange along each row of it, and any that has
  nothing higher in front of it. A child sees only the bottom layer. An orange that only you can see
  neither tempts them nor puts them off.
- **The warning** is a yellow ring that runs out under their hovering hand, and starts over if they
  change their mind. A turn usually makes them, but the warning runs on if the same orange is still
  the best in their view, as a corner can be.
- **Their fingers** then stay in the hole for two seconds or so, and that display won't turn.

### Piles and fruit

- **Supports.** An orange above the bottom layer falls, and is discarded, unless all four places
  under it are filled or braced. A brace is a wedge or a shopper's fingers, and needs supports too.
- **Wedges.** You have three, and one that falls comes back to you. A wedge or a hollow is *walled
  in* when no turn would bring it into reach. You can't put an orange where it would wall in a
  wedge, except to plug a hole that has fingers in it. The wedge then stays until the pile is opened
  up or falls.
- **Mold.** Fruit ages only on display, and at last goes moldy. Just before that it's *spotted*,
  which means that you can bin it, but that it puts no shopper off, and one may still buy it as
  tired. A moldy orange may infect any that it touches, which leaves that one spotted. Flies give
  away mold that you can't see.
- **The crates** hold 36 oranges, 12 in each. Their fruit is stacked in the order in which it was
  first delivered, and thrown out in that order when a delivery doesn't fit. A display's opening
  fruit came before any crate. An orange that you put back keeps its freshness and its old turn, and
  costs and refunds nothing. Putting back is refused if your hand is empty, or else if the crates
  are full.

### A single day

Closing time counts your sales and replays your best avalanche. Stars go by takings alone. Tuesday's
first costs $8, which standing idle earns on about one opening stock in 1,500, such as `?seed=239`.
The browser keeps each day's record, but a reload loses a day in progress.

### The week

"Keep the shop for a week" runs from Monday to Saturday, each with its usual hours, crowd, trade,
heat and delivery times. You start with Monday's opening stock, and everything stays overnight as
you left it, even an orange in your hand. The five counts cover the whole week.

- **The till** is $10, plus sales and juice, less crates and rent, and is never below zero.
- **A morning** waits until you open the shop, and going to another window doesn't pause it. Nobody
  comes, nothing ages and no mold spreads, but your usual moves work. Each display counts its
  oranges, and a spotted one isn't also counted as tired. Only in the morning can you buy a crate,
  add a display or clear one.
- **A crate** costs $1.80. Buying one is refused if you can't pay, or else if all 12 wouldn't fit. A
  delivered one costs the same, even if it throws out old fruit. If you can't pay, it doesn't come,
  and you're told. A button beside the till stops and restarts deliveries, in the morning too. A
  stopped one is missed and costs nothing, and the setting lasts overnight.
- **A new display** is bare, and costs only its rent. The second is 4 wide, the third is 6 wide, and
  there's no fourth.
- **Clearing** a display sells its oranges to the juicer at 5¢ each, bins any that are spotted or
  moldy, and returns its wedges. It's no avalanche, and the display stays turned as it was.
- **Fruit ages half as fast,** spotted or not, for as long as the day runs, which includes the few
  seconds after the bell. Mold infects as often as ever.
- **Rent** is $4 a display, once the last shopper has left. If the till can't pay it all, it pays
  none, and the week ends with no score, even on Saturday.
- **The score** is the till after Saturday's rent, with stars at $25, $50 and $75. A week's days
  earn no stars or records themselves. The summary replays the week's best avalanche, the earlier of
  a tie.

### Saving a week

A week is saved as it starts, and each evening. Its seed is saved too, so the same play gives the
same week, reloaded or not. "Carry on the week" and "Start over" bring back the latest morning as it
began, so they undo what you've bought, cleared or set since.

There's one save, so of two tabs the later evening wins. A week that ends removes the save only if
it's still the last one that this week made, or was carried on from. Two saves that are alike in
every detail count as one, as two new weeks' do if they have the same seed.

A save's piles, list of oranges, wedges, displays, receipts, till and best avalanche all have to
agree. One that's damaged or impossible is dropped as the page opens, and the records stay. The
first screen then has a notice, which stays in view however that's scrolled. This is no guard
against cheating, since an edit that keeps them agreeing, such as fresher fruit, is accepted.

### Reach, aim and the picture

- **You can reach** an orange or a hollow if no nearer standing orange of its display is drawn over
  its middle, once the display is at rest. You can also reach whatever a shopper could see on either
  front face, and any hole that has fingers in it. Reach is the same on every screen, and changes
  the moment that you turn.
- **A click** on a spot's middle goes to that spot, and any other to the nearest in reach, with
  holes drawing it from farthest. What shows through a shopper's hole takes only a click on its very
  middle, and so does an unmarked orange that shows through a wedged hole. A click that no spot
  draws counts for the crates if it's on or between them, even if they're empty. A drag from there
  only turns a display.
- **A tap** goes where its middle is, however wide the finger. One that would go to no spot or crate
  counts for the nearer arrow, if it's within 15 pixels of a plate.
- **The keys' aim** goes round with its orange. A and D turn that display, unless you've since moved
  the mouse over the picture or a plate. Otherwise they turn the one whose plate or spot the mouse
  is on, or else the nearest to it. With the mouse off the picture, that's the nearest to the
  middle.
- **The label** says what a click would do, so the crates say "Put it back" only when one would. It
  goes above the aim, or below it if a plate is in the way, and is always under no plate and inside
  the picture.
- **The displays** stand in a row or a column. Unless the picture is wide, three may instead stand
  in a zigzag or two above one, whichever draws them largest. A plate covers no spot, crate or other
  plate. On a small screen the morning scrolls, and the till stays in view.
- **A replay** shows the whole of its shopper. Its caption is above the picture, and covers none of
  it.

## What's proved

The claims in site/src/rules prove the following for every input, on any number of displays. Those
on supports, the ledger, hands and the number of wedges also bind any code that's added later.

- **Supports.** No orange or brace is ever in a pile without its supports. An orange is stacked only
  from a crate or a hand, and only in a hollow.
- **Collapses.** A hole that loses its brace brings down exactly the oranges that rest on it, and
  just those are counted as fallen. A wedge never gives way by itself while its supports hold.
  Fingers that are holding up fruit don't let go before their time is up.
- **The ledger,** which is the game's list of oranges, has each in exactly one of the five counts,
  and agrees with the piles place for place. An orange that's sold or discarded stays so.
- **Hands.** No two shoppers hold the same orange. A shopper pays only for one that they've pulled
  out, and never for a moldy one. Fingers are only in a hole that their owner is still gripping.
- **The choice.** A shopper chooses an orange that they can see and that isn't moldy, and no other
  such orange beats it on holding up others and then on grade. They take it only before the bell,
  while it's still their choice, and after hovering over it for the whole warning.
- **Mold.** An orange ages no faster than the clock, unless it touches a moldy one.
- **Wedges.** There are never more than three in the piles together, and you have the rest.
- **Moves.** Stacking, plugging, wedging, picking up and binning each do just that at their spot,
  and move no other orange. A refused move changes nothing. A hole with fingers in it can always be
  plugged or wedged, if you have fruit or a wedge. A spot counts as walled in just when it's out of
  reach at every turn. A turn is refused just when that display has fingers in it, and moves no
  other display.
- **The crates.** A delivery brings 12 oranges, and throws out only as many as don't fit. Crated
  fruit is stacked in the order of its first delivery. Putting back works just when the rule allows,
  and changes only where that one orange is. No move, turn or putting back changes a week's till.
- **The best avalanche** of a day is as large as any that's been recorded, and is replaced only by a
  larger. It remembers how its display was turned. It replaces the week's just when it's larger.
- **The till** always follows its rule, even after a reload, and a receipt's lines lead from the
  morning's till to the evening's. Twelve oranges come for each crate that's paid for, and no
  others.
- **Mornings.** Time changes nothing before a week's shop opens, or once its day is over. Buying a
  crate, adding a display and clearing one are each allowed just when their rules say, and adding
  takes nothing from the till. Clearing leaves that display bare, bins its spotted and moldy fruit,
  and pays 5¢ for each of the rest. It changes no other orange or pile, nor the best avalanche.
- **Deliveries and rent.** A week's delivery comes just when it's due, isn't stopped and can be paid
  for. Rent is paid in full as the day ends if the till can, and otherwise not at all. There's a
  next morning, or on Saturday a score, just when it's been paid.
- **Overnight.** A morning begins with the ledger, piles, wedges, till and setting for deliveries of
  the evening before. An accepted save keeps the rules on supports, the ledger, the number of wedges
  and the till.

The proofs don't say that the game never stops with an error. Some conditions are instead checked on
every call, such as that there's an orange where one is pulled, and that a morning starts with no
debt and no shopper's hand on the fruit.

## What's only tested

- **The whole page** is only tested. That takes in all that it shows, which move a click or a key
  asks for, that none is made during a pause, and that each is handed on to the proved rules.
- **For shoppers,** tests cover what they see, which face a turn brings round, when they come, when
  they leave with nothing, how long each warning and grip lasts, and the prices and takings.
- **For the player,** they cover what's in reach, which move a spot offers, the refusal to wall in a
  wedge, and that a day's stars can be earned.
- **For the fruit,** they cover the opening stock, when deliveries are due, that the oldest are
  thrown out, how fast mold spreads, and that each collapse is recorded and replayed as it happened.
- **For a week,** they cover the slower aging, the new displays, the counts by grade, how income is
  split between sales and juice, the stars, the best score, and keeping the best avalanche
  overnight.
- **For saving,** they cover that a real save comes back unchanged, that the same play gives the
  same week, what else makes a save impossible, full storage, and which save an ending week removes.

Collapses, sight and reach are compared with slow models, and whole days and weeks are played by a
simple player and at random. Page tests use the mouse, touch and keys, read back figures and pixels,
and check the layout in 21 sizes of window. Their finger has no width, so test/fingertip.mjs taps
the built page with a wide one. The look of the picture and the labels' words were checked only by
eye. No real phone has been tried, and nobody has listened to the sound.

## The code

    stet prove --thorough              # proves the claims
    stet test --thorough --scripts     # runs the tests, many of them in Chromium
    stet release                       # writes the site to site/dist

| In site/src | You'll find |
|-|-|
| rules/ | the game, with no vars or views. Start at pile.stet, stock.stet, choice.stet and shop.stet. A week is week.stet, and its save is morning.stet. |
| scene/ | geometry and motion: the camera, the layout, the plates, aiming, bouncing and the replay. |
| paint/ | the drawing on the canvas. |
| game.stet, controls.stet, keys.stet | the state, and the input that changes it. |
| the rest | the views, the records, the saved week and the sound. |

The page's three layouts are set out near the top of site/style.css. Tests share their helpers in
helpers.tests and rules/helpers.tests. The spec functions and the tests' slow models repeat some of
the code on purpose, so that one slip can't change both.

The page uses Stet's look, icons, dialog, tooltips, shortcuts and gestures, and extra/data_table for
a week's days. It leaves parts in three places where they might seem to fit. A receipt, and each
display's card in the morning, is a list of labeled totals, so it isn't an extra/data_table.
Refusals go in the advice line and not in toasts, which would pile up over the fruit. And
extra/zoomable would take the drag that turns a display.

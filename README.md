# The Harvest Tower

The Harvest Tower is a game of balance, drawn on a 2D canvas. You stand inside a turning ring of white card and basswood, and stack straw bales toward the lamp at its hub. The tower makes your side heavy, and your only counterweight is the grain that's still growing overhead. You win when the last bale floats at the axis. There are 999 numbered rings, each with its own buildings, standing crops and order to fill, and each takes a few minutes.

## Starting the game

The game is written in Stet, whose pages are experimental, and it has only been tried in Chromium. These commands need Node 22.15 or later, and the page tests need Chromium.

    stet run --watch    # serves the page, and prints its address
    stet test
    stet prove
    stet release        # writes the site to site/dist

## Your first two bales

Open the address, and you're on ring 1, whose order begins with two bales of oats. The *note* above the hub says what's needed next.

1. Press **1** to cut the oats in field 1. A second later the bale reaches you, and the note says "Set the first bale on the ground."
2. Press **Space** to set it.
3. Press **9** to cut the other oats. Your side is now heavy, and the note says "Sow a field overhead, to draw the pin toward the hub."
4. Press **6** to sow barley in field 6. The note says "The ring is loping. Wait for the barley to catch up."
5. Wait a few seconds, until it says "The ring is steady. Set the bale."
6. Press **Space**. The order's card says "On order: 2 of 10 stacked. Barley is next."

## How to play

### The moves

You can press a field or a button by mouse or finger, or use the keys. A move that can't be made changes nothing, and the note says why.

- **To sow,** choose oats, barley or wheat (O, B, W), and press a bare field (1 to 9). Seed weighs nothing, and the crop gains weight until it's ripe. Oats ripen soonest, barley gains fastest, and wheat ends up heaviest.
- **To cut,** press a ripe field while your hands are empty. Its weight crosses the ring to you as a bale, and a heavier crop makes a taller one.
- **To set the bale,** press Space, or the tower or its ladder.
- **To plow** a crop under, press P and then its field. The plow is put away after each use.
- **To put a bale down,** or pick it up again, press D.
- **To be told a good move,** press Hint (H).

Outside a dialog, Space never presses a button, so use Enter for one that has the focus. A finished game stays on the screen until you choose to leave it, and Enter is the only key that leaves it.

### Keeping your balance

The brass pin marks the ring's center of mass. The gauge enlarges the hub, and its cross shows where the pin will be once everything is ripe. The cross counts a press on the field that you're pointing at, or have reached by Tab.

While the pin is in the small circle, the ring is *steady*, no strain builds and a bale lands square, though crops that are still growing can unsteady it. Otherwise the ring lopes, and for any bale but the first you have to catch the stack as it swings upright. The bale lands as far aside as the stack has swung, in whole millimeters. It misses if that's more than 36 mm from the stack's middle, or more than 46 mm from where the bale beneath it landed.

The dashed circle shrinks as the stack gets taller or more crooked. Strain builds while the pin is outside it, and drains as fast while it's inside. At four seconds' worth, the top third of the bales fall, rounded up, with any that you're holding. You carry on from what's left, with no strain.

Higher bales press down more gently. Once the stack is 30 courses tall, the next bale is the last. It can only be let go on a steady ring, and then floats to the axis.

### The miller's order

Each ring's order gives the crop of every bale from the floor up, and ends with the first that brings the stack to 30 courses or more. It uses all three crops, never changes, and is no other ring's. The floating bale may be any crop.

The stack is *on order* while every bale standing in it matches, however crooked. The bales still to come are then outlined above it, and if your hands are empty, each ripe field of the next crop has a star on its tag. A wrong bale is set like any other, and a collapse that takes away every wrong bale puts the stack back on order.

### The spare

A bale that you put down lies beside the ladder as the *spare*, and your hands are free at once. There's room for one, of any crop, and every game starts without one. When you pick it up, it takes a second to reach you, and from the press it's like any bale that you've cut. D is refused if there's no bale in your hands or on the ground, if your bale is still on its way, if you hold one and there's already a spare, or if the tower is finished.

The spare is no part of the tower. It doesn't count toward the height, the order, the Tower and Grain figures or the bales raised. It doesn't sway, a collapse leaves it lying, and it costs no seal. But it weighs where it lies, and so draws the pin toward your side.

While the stack is tall enough for the last bale and there's a spare, every cut is refused, and the note says to pick up the spare and float it. You can still sow and plow.

### Seals, times and the chart

A finished game earns one *seal*, or two if the stack is on order, or three if also no bale was lost and no hint was asked for. Pressing Hint counts even if a warning hides the answer, and reading the note doesn't. A ring keeps the most seals that one game has earned on it, and its best time, which may be another game's. A best time from before there were seals counts as one seal.

Press the ring's name for the *chart* of every ring's seals and best time. Choose a ring there, or type a whole number from 1 to 999. Choosing the one that you're on starts it over. The next ring after 999 is 1.

The browser keeps your ring, your seals, your best times and whether the sound is muted, but not a game in progress. So once you've made a move, the page asks before you leave the game or reload. A crash, or a phone that discards the tab, still loses it. Time stops while a dialog is open or the tab is hidden, and no key makes a move in a dialog.

### What you see

The center of mass is exact, but the motion is stylized, and none of it is random. The view keeps you upright while the hub swings round by the pin's distance from it, up to 60 mm. With the pin *d* mm out beyond that, the swing is eased to 90 − 1800 / *d* mm, which is 75 at 120 mm and 78.8 at 161. The stack sways four times a turn, in proportion to the imbalance. The rules and the gauge weigh each bale at the middle of its swing, so that a ring doesn't flicker in and out of steadiness, while on the canvas the pin and both circles follow the swing. If you've asked for less motion, the ring and the stars hold still.

In a window from 360 pixels each way, every tag is clear of the cards, and wholly on the screen until the page is scrolled. A tag that would lope off the picture or onto a card slides along its own field toward the far rim, and the cards of a small, wide window are slimmer to leave it room. A narrow, short window scrolls, and one under 360 pixels is cramped. No button is under 24 pixels each way.

## The finer points of the hints

The note and the hints give the same advice, but a hint names the very move. It holds only while it shows: following every hint a second late still filled all 999 orders and lost no bale, but ten bales landed crooked, and 23 did at two seconds. While the stack is giving way, a warning shows instead, and the hints don't search for moves that would save it.

**After mistakes there may be no safe move, not even waiting.** A ring is *safe to leave* if a cautious check finds that no ripening crop or moving bale can take the pin out of the dashed circle, though most rings that fail it would stand too. A hint is a *gamble* just when the ring wouldn't be safe to leave after it, or it's to time a bale, and it then says that it may cost you some bales. Before the hints offer to plow at a risk, they have you wait for a growing crop, or else sow a bare field that helps the balance, if the stack would stand. That can be a gamble too, and the note then says that it may be close. They don't look for a safer field to plow.

**They work toward the order,** unless there's a wrong bale in the stack, or one in your hands with no room to put it down. They would rather put a wrong bale down than stack it. They pick up the spare if it's the next crop, or if any crop will do. If putting down or picking up might bring the stack down, they try sowing, plowing or waiting to make it safe. A cut that's refused for full hands never says to set a wrong bale that there's room to put down.

**When the next crop isn't safe to cut,** they look for one change to the fields that makes it so. If there's none, what they do depends on the stack.

- With no crooked bale they never give up, since even a collapse leaves the stack on order. They look for one or two safe changes that improve the balance. Next they try having you pick up the spare, hold it while you replant, and put it down again. Last they offer a gamble. They search no further, so they may miss a way that loses no bale.
- With a crooked bale they try only holding the spare, and then say that they're giving up on the order. They also give up if the stack wouldn't stand with both the spare and the next crop, even under a sky full of wheat. They may say to set a wrong bale that there's room to put down, so long as they say that they're giving up.

**Under a tall stack, a spare can keep the ring from ever being steady.** If the hints find no way to steady it, they replant the sky with wheat where that's safe, and then offer the gamble of setting the bale as the stack swings upright. About a third of games come to that after one wrong cut at a random height. When to time a bale and when to give up are rules of thumb, and there may be a better way.

## What is proved

The proofs cover the rules in site/src/rules/, and the ring's swing. Only the patient plan is also proved never to crash or hang.

- **Every order can be filled from a fresh start, with no bale lost.** One fixed, patient plan of the player's moves does it and floats the last bale, with any standing crops, any buildings up to the 100 g that a ring may have, and at any pace or frame rate. The plan starts by plowing every field and never leaves a spare, so it says nothing of a game after a mistake.
- **A hint that isn't a gamble never loses a bale.** If you make each hinted move while it shows, at any pace, and decline every gamble, no bale falls, misses or lands crooked. That holds from any fresh start, and after mistakes from the first hint that isn't a gamble. Gambles are marked just as described, and nothing falls on a ring that's safe to leave, however long it's left.
- **The hints use the spare for the order.** They put down only a wrong bale, while the stack is on order. With empty hands, they pick up a spare of the next crop whenever the ring would then be safe to leave. They offer to time a bale only when you hold one and there's a spare. While a stack with no crooked bale wants a crop, they never cut another, pick up a wrong spare to stack it, or set a wrong bale that there's room to put down.
- **A move changes only what it's about,** and is refused just when its rule says so. Sowing and plowing change one field, cutting one field and your hands, setting a bale your hands and the stack, and D your hands and the spare.
- **No weight goes astray.** A crop gets heavier in every frame until it's ripe. A cut changes neither the total weight nor the balance, and its bale sets off from that field for just above the middle of the stack. Stacking lowers it by the gap that it was held at, and moves it aside by its slip. D keeps the total weight. A plow, a miss or a collapse takes away just the weight of what's lost, and a miss leaves the stack as it was.
- **The pin marks the true center of mass** of the game's list of weights, to a micrometer along each axis. The same weights make the load that sways and strains the stack, and decide when the ring is steady.
- **A pin that's further out makes a wider lope,** with every micrometer. The swing is exact up to 60 mm, is at least 70 mm once the pin is 120 mm out, and stays under 90 mm.
- **Bales land square, crooked or not at all just as described,** so each one's center is over the bale beneath it.
- **Strain and collapse are as described,** frame by frame. A collapse comes just when strain reaches its limit, and each bale falls from where it was. A taller or more crooked stack never stands more. A finished tower is never overstrained, and stays finished.
- **A higher bale presses less** than a lower one of its crop, and gram for gram than one of another. A bale floats only as described, and is then bound for the very axis.
- **The spare stays put** through any other move, wait or collapse, and comes back as one bale of the same crop. Where it weighs, how long it takes to reach you, and that a new game has none are proved too. Once the stack is tall enough for the last bale, you never have both a spare and another bale, even one that's on its way.
- **The game rightly tells whether the stack is on order,** which crop is next, which is the lowest wrong bale, and which fields are wanted. Every order ends where it should.
- **Seals and best times are only ever bettered.** A finished stack earns the seals described, given the bales lost and whether a hint was asked for. Recording a game keeps that ring's most seals and lowest time, and changes nothing else.
- **The chart accepts typed text** just when it reads as a whole number from 1 to 999, and gives that ring.

## What is only tested

- **That the hints get you anywhere is only tested.** From a fresh start they fill the order with no gamble, on all 999 rings at three paces, and on generated layouts, orders and paces. After mistakes they finish, if you take their gambles. If you can also time a bale to 5 mm, they fill the order from a stack with no wrong or crooked bale, and after one wrong cut on a stack that they built. A timed bale is a little crooked, so very rarely they give up after one. Tests also check that they put a wrong bale down before they'd stack it, and wait or sow before a risky plowing.
- **A few of the rules are only tested.** Each ring's number gives a layout and an order, and the 999 orders all differ and have all three crops. The strain's limit is four seconds, and the circles have the right sizes. The lope and the sway are rightly worked out from the pin and the load, and are zero in a balanced ring. Haste does bring crooked bales, misses and collapses, and a spare that stops the last cut can be floated.
- **All of the drawing is only tested.** That covers whether each weight is drawn where the rules have it, with the stack's sway added in. It also covers the pin, the circles, the gauge, the lope's direction and smoothness, falling bales, the outlines, the stars, the percentages beside the bales and the view drawing back.
- **So is the rest of the page,** with its keys, buttons, words, figures, clock, chart and saving, and its count of lost bales and hints. The page tests play whole games, and read back the cards, the tags and some of the canvas's pixels. They try Space on every button outside a dialog, tapped, held, and with Shift, Ctrl, Alt or Meta. They also reach for the buttons, and measure the tags, in windows from 360 pixels each way.

Nothing checks how the sound sounds.

## Known limits

- After a wrong cut, the hints can sow and plow one field several times over.
- In a window near 683 by 700, one tag can hide another's star.
- With a 24-pixel font, the seeds can cover the order.
- While the mouse rests, the cross can foretell a field that has loped away from it.
- A double click cuts a ripe field and then sows it.

## The code

- site/src/rules/ is the game, with no vars or views. Start at station.stet. patience.stet proves that every order can be filled, obedience.stet that the hints lose no bale, and keeping.stet that the spare stays put.
- The hints start at rules/advice.stet, which has the order in which steps are tried. They come from spare.stet, filling.stet and climbing.stet, and site/src/words.stet only puts them into words.
- site/src/draw/ paints the model in perspective. Start at scene.stet.
- site/src/game.stet has the state and the clock, and the views are beside it.
- The tests share their positions in rules/positions.tests, their games in rules/games.tests, a farmer who takes the advice in rules/following.tests, and the page's helpers in site/src/helpers.tests.

The spec functions, the players in those three proofs, and the tests' `falls_if_left`, `is_ever_overstrained`, `gentler_moves` and `obey` look like copies of other code. Keep them apart from it, since they check it.

The page uses Stet's look, icons, dialogs, tooltips, shortcuts and data table. It leaves out the table's search box, since a typed number goes straight to its ring. It also leaves out toasts, since a remark belongs in the note, where the player is already looking.

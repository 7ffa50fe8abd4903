# The Harvest Tower

A game on a 2D canvas. You stand inside a turning ring of white card and basswood, and stack straw bales toward the lamp at its hub. The tower makes your side heavy, and your only counterweight is the grain that's still growing overhead. A ring takes a few minutes.

It's written in Stet, whose pages are experimental, and has only been tried in Chromium. These need Node 22.15 or later, and the page tests need Chromium.

    stet run --watch    # serves the page, and prints its address
    stet test
    stet prove
    stet release        # writes the site to site/dist

## How to play

- **Sow.** Choose oats, barley or wheat (O, B, W), and press a bare field (1 to 9). Oats ripen soonest, barley gains weight fastest, and wheat ends up heaviest.
- **Cut.** Press a ripe field, and its weight crosses the ring to your hands. A heavier crop makes a taller bale.
- **Set the bale** (Space, or a press on the tower or its ladder). While the brass pin is in the small circle, the ring is *steady*, and the bale lands square. Otherwise you have to catch the stack as it swings upright, or the bale lands crooked. It misses if it lands more than 36 mm from the stack's middle, or more than 46 mm from where the bale beneath it landed. The last bale needs a steady ring.
- **Mind the dashed circle,** which shrinks as the stack gets taller or more crooked. Strain builds while the pin is outside it, and drains while it's inside. At four seconds' worth, the top third of the bales fall, with any that you're holding. You carry on from what's left.

The plow (P) clears one field, and Hint (H) names a good move. After mistakes it may find no safe one, not even waiting. It then offers a *gamble*, and says that it may cost you some bales. Before it offers to plow at a risk, it has you wait for a growing crop if the stack would stand, or else sow any bare field that helps the balance and leaves the stack standing. That wait or sowing can be a gamble too, by the cautious check below, and the running note then says that it may be close. It doesn't look for another field that would be safer to plow.

While the stack is giving way, the warning shows in place of a hint, and the hints don't search for moves that would save it. A hint holds only while it shows: following every one a second late still filled all 999 orders and lost no bale, but ten bales landed crooked, and 23 did at two seconds.

Outside a dialog, Space only sets the bale and never presses a button, even once the tower is finished. So press Enter for a button that has the focus. The gauge enlarges the hub, and its cross shows where the pin will be once everything is ripe, counting a press on the field that you're pointing at or have reached by Tab.

There are 999 numbered rings, with their own buildings, standing crops and orders. The browser keeps your ring, your seals, your best times and whether the sound is muted, but not a game in progress. So once you've made a move, the page asks before you leave the game or reload. A crash, or a phone that discards the tab, still loses it. Time stops while a dialog is open or the tab is hidden. If you've asked for less motion, the ring and the stars hold still.

### The spare

**Put it down** (D) lays the bale that's in your hands on the ground beside the ladder, and frees your hands at once. That's the *spare*, and there's room for one, of any crop. With empty hands the same button picks it up. It takes a second to reach you, and from the press it's like any bale that you've cut. The move is refused, with the reason, if there's no bale in your hands or on the ground, if your bale is still on its way, or if you hold one and there's already a spare.

Once the stack is tall enough for the last bale, every cut is refused while there's a spare, and the reason says to pick it up and float it. You can still sow and plow.

The spare is no part of the tower. It doesn't count toward the height, the order, the Tower and Grain figures or the bales raised. It doesn't sway, a collapse leaves it lying there, and using it costs no seal. Every game starts without one. But like everything in the ring, it weighs where it lies, and so draws the pin toward your side.

While the stack is on order, the hints and the running note would rather put a wrong bale down than stack it, and would rather pick up a spare of the next crop than cut another. If either might bring the stack down, they try sowing, plowing or waiting to make it safe. They also pick up the spare when any crop will do. A cut that's refused for full hands never says to set a wrong bale that there's room to put down. If the spare leaves no safe way to the next crop, they may have you pick it up, hold it while you replant, and put it down again. If the stack wouldn't stand with both the spare and the next crop, even under a sky full of wheat, they say that they're giving up on the order. That takes a crooked stack.

Under a tall stack, a spare can keep the ring from ever being steady. If the hints find no way to steady it, they replant the sky with wheat where that's safe, and offer a gamble: set the bale as the stack swings upright. After one wrong cut at a random height, about a third of games come to that.

### Orders, seals and the chart

Each ring has a **miller's order**: the crop of every bale in the stack, from the floor up, ending with the first that brings it to 30 courses or more. It uses all three crops, never changes, and is no other ring's. The last, floating bale may be any crop.

The stack is *on order* while every bale standing in it matches, however crooked. A wrong bale is set like any other, and a collapse that takes away every wrong bale puts the stack back on order. While it's on order, the bales still to come are outlined above it, and if your hands are empty, each ripe field of the next crop has a star on its tag. The hints and the running note work toward the order, unless there's a wrong bale in the stack, or one in your hands and no room to put it down.

After mistakes, they look for one change to the fields that makes the next crop safe to cut. If there's none and no bale is crooked, they look for one or two safe changes that improve the balance, then try holding the spare, and last offer a gamble. They never give up on such a stack, since even a collapse leaves it on order. They search no further, so there may be a way that loses no bale and that they miss. With a crooked bale they stop sooner: if neither one change nor holding the spare will do, they say that they're giving up on the order. They may then say to set a wrong bale, so long as they say that they're giving up.

A finished game earns one **seal**, or two if the stack is on order when the last bale floats, or three if also no bale was lost and no hint was asked for. Pressing Hint counts even if the warning hides the answer, and reading the running note doesn't. A ring keeps the most seals that one game has earned on it, and its best time, which may be another game's. A best time from before there were seals counts as one seal.

Press the ring's name for the **chart**, which has every ring's seals and best time. Choose any ring there, or type its number. Choosing the one that you're on starts it over.

## The rules that it keeps

The proofs cover the game's rules, in site/src/rules/, and the ring's swing. They don't cover the page: its keys, words, drawing and saving are only tested. Only the patient plan, in the first row, is proved never to crash or hang.

A ring is *safe to leave* if a cautious check finds that no ripening crop or moving bale can take the pin out of the dashed circle. It's proved that nothing falls on such a ring, however long it's left. Most rings that fail the check would stand too.

| Rule | Proved | Only tested |
|-|-|-|
| **From a fresh start, every ring's order can be filled with patient planting, and no bale lost.** | One fixed plan, using only the player's moves, fills any order and floats the last bale, and none falls or misses. It works with any standing crops, and any buildings up to the 100 g that a ring may have. The frame rate doesn't matter, nor how long the farmer takes over a move. The plan starts by plowing every field and never leaves a spare, so it says nothing of a game after a mistake. | That each ring's number gives a layout and an order, and that the page keeps the game's time. |
| **A hint that isn't a gamble never loses a bale.** | Make each hinted move while it shows, at any pace, and decline every gamble: no bale then falls, misses or lands crooked. That holds from any fresh start, and after mistakes from the first hint that isn't a gamble. A hint is a gamble just when the ring wouldn't be safe to leave after it, or it's to time a bale. | That the hints get you anywhere. From a fresh start they fill the order with no gamble, on all 999 rings at three paces, and on generated layouts, orders and paces. After mistakes they finish, if you take their gambles, and don't plow at a risk where a sowing or a wait would help and leave the stack standing. On a stack that they built, they still fill the order after one wrong cut, if you can time a bale to 5 mm. |
| **A bale that's put down stays there until it's picked up, and comes back as one bale of the same crop.** | No other move, wait or collapse disturbs it. Putting it down or picking it up is refused just in the cases listed under The spare, or once the tower is finished. Neither changes a field, a stacked bale or the ring's total weight. The spare weighs on the floor beside the ladder, and takes a whole second to come back. A new game has none. | That D and the button make the move, and the button's words. That the spare is drawn there, and is left out of the figures, the bales lost and the seals. |
| **Once the stack is tall enough for the last bale, you never have both a bale in your hands and a spare.** | That holds after every move, wait and collapse, and counts a bale that's still on its way. | The reason that's given for the refused cut, and that the spare can then be floated. |
| **The hints use the spare for the order.** | They put down only a wrong bale, while the stack is on order. With empty hands, they pick up a spare of the next crop whenever the ring would then be safe to leave. They offer to time a bale only when you hold a bale and there's a spare. | That they do put a wrong bale down before they'd stack it. When they give up on a crooked stack's order or offer to time a bale is a rule of thumb, and there may still be a better way. |
| **With no crooked bale, the hints don't give up on the order.** | While such a stack wants a crop, they never cut another, never pick up a wrong spare to stack it, and never set a wrong bale that there's room to put down. | That they then fill the order, if you take their gambles and can time a bale to 5 mm. A timed bale is a little crooked, so very rarely they give up after one. The words of the hint and the note. |
| **A stack is on order just while every bale in it matches.** | The game rightly tells whether the stack is on order, which crop is next, and which is the lowest wrong bale. An order ends with its first bale to reach 30 courses. A field is wanted just when it's ripe with the next crop, the stack is on order and your hands are empty. | That the 999 orders all differ and have all three crops, which is checked for every one. The order's card, the stars and the outlines. |
| **A ring shows only seals that one finished game earned, and never loses any.** | A finished stack earns one, two or three seals as described above, given the bales lost and whether a hint was asked for. Recording a game raises its ring to that game's seals if they're more, and changes no other ring's. | That the page counts the lost bales and the hints, and records the game. That the browser keeps the seals, that the chart shows them, and their total. |
| **The brass pin marks the true center of mass.** | The game's list of all the weights in the ring balances on the pin, to a micrometer along each axis. | That the list has each thing where it's drawn, that the stack's sway is added in, and that the pin is drawn there. |
| **The wobble comes from where the weight really sits.** | The load that sways and strains the stack is the sum of the same weights that place the pin. The ring is steady just when their center is in the small circle. | The lope and the sway that are worked out from the pin and the load. They're zero in a balanced ring, and nothing in them is random. |
| **A pin that's further out makes a wider lope.** | The swing grows with every micrometer that the pin moves out, and stays under 90 mm. It equals the pin's distance up to 60 mm, and is at least 70 mm once the pin is 120 mm out. | That the ring is drawn with that swing, in the right direction and with no jump, and that it holds still for less motion. |
| **A field gains weight as it ripens.** | Seed weighs nothing, and a crop gets heavier in every frame until its time is up and it's ripe. | The weights and times on the page. |
| **Cutting moves that weight to your side.** | A field can be cut just when it's ripe, your hands are empty, and there's no spare beside a stack that's tall enough for the last bale. The cut itself changes neither the total weight nor the balance. The bale starts at that field, and is bound for just above the middle of the stack. When it's stacked, its weight comes down by the gap that it was held at, and moves aside by its slip. | That the bale is drawn where its weight is. |
| **A move changes only what it's about.** | A move is refused just when its rule says so, and then changes nothing. Sowing and plowing change only one field, cutting only one field and your hands, and setting a bale only your hands and the stack. A plow takes away just that crop's weight. A miss takes away just that bale's, and leaves the stack as it was. | That a press or a key makes the right move, and the reason that's given for a refusal. |
| **No bale rests on thin air.** | In any stack, each bale's center is over the bale beneath it, going by where they landed. A hasty bale comes down as far aside as the stack has swung, in whole millimeters, and stays on just when it's within 36 mm of the stack's middle and 46 mm of the bale beneath. | How far the stack has swung, and that a miss is drawn falling. |
| **Strain builds outside the dashed circle, and drains inside it.** | In each frame, strain grows by the frame's length just when there's an unfinished stack and the center of mass ends up outside the circle. Otherwise it drains as fast. Making a stack taller or more crooked never lets it stand more imbalance. | The circles' sizes, and that the canvas and the gauge draw them where the rules have them. |
| **A collapse takes away just what's seen to fall.** | It comes just when strain reaches its limit. What falls is the top third of the bales, rounded up, and any in hand, each from where it was. The ring loses exactly that weight, and the strain starts again from nothing. | That the limit is four seconds, and that those bales are drawn falling and counted as lost. |
| **Higher bales press more gently, and the last one floats.** | Of two bales of one crop, the higher presses less. Of two different crops, that holds gram for gram. A bale floats only once the stack is tall enough and the ring is steady, and it's then bound for the very axis. | The percentages beside the bales, and the view drawing back. |
| **A finished game stays on the screen until you choose to leave it.** | A finished tower is never overstrained, and no wait unfinishes it. | That no key but Enter leaves it. Space is tried on every button outside a dialog: tapped, held, and with Shift, Ctrl, Alt or Meta. |
| **A steady ring is safe while it stays steady.** | On a steady ring, a bale lands square and no strain builds. Crops that are still growing can unsteady it. A finished game stays finished. | That haste does bring crooked bales, misses and collapses. |
| **The chart takes any whole number from 1 to 999, and no other.** | Typed text is accepted just when it reads as such a number, and that's the ring that it gives. | The reasons for a refusal. That time stops and no key makes a move while the chart is open, and that it works by mouse, touch or keyboard. |
| **A best time is only ever beaten.** | Recording a time keeps that ring's lower one, and changes nothing else in the logbook. | That the page records the game's time, and that the browser keeps it. |

In a window from 360 pixels each way, every tag is wholly on the screen until the page is scrolled, and always clear of the cards. A narrow, short window scrolls. No button is under 24 pixels each way. Both are only tested. A tag that would lope off the picture or onto a card slides along its own field toward the far rim, and the cards of a small, wide window are slimmer to leave it room.

The page tests play whole games, and read back the tags, the order, the seals, the chart, the gauge, the figures and some of the canvas's pixels. They also reach for the buttons, and measure the tags, in windows from 360 pixels each way. A smaller one is cramped. Nothing checks how the sound sounds.

The center of mass is exact, but the motion is stylized. The view keeps you upright while the hub swings round by the pin's distance from it, up to 60 mm. Beyond that the swing is eased to fit the screen: with the pin *d* mm out, it's 90 − 1800 / *d* mm, which is 75 at 120 mm and 78.8 at 161. The stack sways four times a turn, in proportion to the imbalance. The rules and the gauge weigh each bale at the middle of its swing, so that a ring doesn't flicker in and out of steadiness. On the canvas, the pin and both circles also follow the swing.

## Known limits

- After a wrong cut, the hints can sow and plow one field several times over.
- In a window near 683 by 700, one tag can hide another's star.
- With a 24-pixel font, the seeds can cover the order.
- While the mouse rests, the cross can foretell a field that has loped away from it.
- A double click cuts a ripe field and then sows it.

## The code

- site/src/rules/ is the game, with no vars or views. Start at station.stet. patience.stet is the proof that every order can be filled, obedience.stet that the hints lose no bale, and keeping.stet that the spare stays put.
- site/src/draw/ paints the model in perspective. Start at scene.stet.
- site/src/game.stet has the state and the clock, and the views are beside it.

It uses Stet's look, icons, dialogs, tooltips, shortcuts and data table. It leaves out the table's search box, since a typed number goes straight to its ring. It also leaves out toasts, since a remark belongs in the running note above the hub, where the player is already looking.

# Reviews

Each review describes the game at its own commit. Bugs 1, 2, 3, 5 and 6 have since been fixed, with the dead end at the last bale. Bugs 4, 7, 8 and 9 haven't.

## 2027-01-08, at d6d3263

I played whole games in Chromium by keyboard, with a spare, a wrong cut and crooked bales. I also tried the chart's sorting and odd ring numbers, leaving a game from the chart, another tab's seals, full storage, 150 random steps, and the longest order in 21 windows. Through the rules alone I followed the hints in about 65,000 games, after one wrong cut or many random mistakes. Every one of those finished. I found no panic, no saved seal or time lost, and no proved rule broken.

Four bugs follow, worst first, and each was seen on the page. A game is written as `second:keys` by the game's clock, with `_` for Space. So `1:_8w6` is Space, 8, W and 6 at one second. They replay exactly in a page test at four frames a second.

### 1. The game says that only a collapse will do, when the last bale can float

**Input.** Ring 885. One early bale lands a little crooked, oats are put down at 85 s, and the last bale is cut with that spare still lying.

    0:2 1:_8w6 3:_w5w3 25:6w8 37:_3w6w2 54:_b9w3 69:9 70:_2w2 83:_b9w7 84:4 85:dw4 98:9
    101:_b9 116:9 117:_2w2 134:_1

**What it did.** At 135 s the note says "The spare is too heavy for this bale to float. Only a fall frees your hands." The hint is "Plow field 5 under to free your hands, though it may cost you some bales."

**The right answer** is to sow. After `135:b1o9 150:_` the ring is steady and the bale floats, with the order filled and no bale lost. README.md keeps that gamble for a bale that can't float. A player who believes the note topples a finished stack, and loses the third seal.

### 2. One Space too many throws the ending away

**Input.** Begin a game by clicking Start over or Next ring, and play it by keyboard. Float the last bale with Space, and either press it again or hold it until it repeats. On ring 6, after a click on Start over:

    0:2 1:_w6b5 16:9 17:_5w5 33:_1w3 48:_7w7 59:_b1b4 74:1 75:_4w4 87:_7w7 107:_o1o2 119:1
    120:_b9b8 133:7 134:d 135:d 136:w7 141:d 147:9 152:p2w2 154:o9 161:p8w8 164:o1 185:_d 186:_

Then press Space again, a quarter of a second later.

**What it did.** The ring started over at 0:00, with no question. On ring 2, begun by Next ring, one held Space went from the floating bale to "Ring 3 0:00". The seals and the time were saved, but the view never drew back and the last card was never seen.

**The right answer** is that the ending plays. README.md says that Space always sets the bale, and that it takes Enter to press a button that has the focus. The drawing back is the spec's finale, and tapping Space while waiting for a steady ring is a natural way to reach it.

### 3. The hints give up on an order that can be filled, on a stack with no crooked bale

**Input.** Ring 328, with every bale square and on order, and then one wrong cut that's put down as the note says.

    0:w1 6:8 7:w8 8:_ 9:7 14:_ 15:b7 16:b4 22:6 23:b3 24:o9 29:_ 31:8 33:w6 47:_ 48:9 50:b8
    51:o9 53:o2 55:_ 56:1 57:w1 77:_ 78:8 79:b8 80:p5 81:w5 99:_ 101:8 102:w8 121:_ 122:1 123:d

**What it did.** At 126 s the hint is "Cut field 9 and give up on the order, though it may cost you some bales." Following the hints from there ends off order, with one seal.

**The right answer** is a move toward the order, such as sowing field 1. These keys earn three seals from the same position:

    126:o1 130:p9b9 145:9 150:_d 151:p4w4 161:p7 163:w7 174:d 178:1 179:o1 187:p2w2 192:o9
    211:_d 212:_

README.md lets the hints give up only on a very crooked stack, or one that wouldn't stand with both the spare and the next crop. This is neither.

More often they say so and then take it back. In bug 2's game, the note says "Put the bale down" at 134 s, "The order looks out of reach. Pick up the spare" at 135 s, and "Put the bale down" at 141 s. That game goes on to fill the order. Of 34,049 games with one wrong cut at 20 courses or more, 80 were told to give up with no bale crooked.

### 4. The hints sow and plow the same field, over and over

**Input.** Ring 164, built as the hints say, with one wrong cut at 127 s. From 128 s on, make one hinted move a second.

    0:4 1:_ 5:8 6:_b1w3 21:1 22:_b9 37:9 38:_b9w4 53:9 54:_b9b7o2 69:9 70:_2 71:_5w5 84:_3w3
    106:_o9w8w2 118:9 119:_7w7 127:_o16
    128:w6 129:w9 130:p9 131:w9 132:p9 133:w9 134:p9 135:w9 136:p9 137:w9 138:p9 139:w9 140:d

**What it did.** "Sow wheat in field 9" and "Plow field 9 under" alternate five times, and the note calls each new sowing "in the wrong place". It ends only when other fields have grown. No bale is lost. In 101 of those 34,049 games, the hints plowed what they had just sown at least twice.

**The right answer** is to wait, or to leave the sowing alone. README.md says that a hint names a good move, and these only undo each other.

### For the owner to decide

README.md names each of these gaps. I tried them, and each can cost a player a seal.

- **A last bale that's cut with a spare lying can be a true dead end,** from which only a collapse frees your hands. Nothing warns before the cut but the note's advice to pick up the spare. This is the question about a swap at the top of README.md.
- **The ticket says that the spare costs no seal, but its weight can.** It often leaves no steady ring, so bales have to be timed. For a farmer who times them to 18 mm, in place of the tests' 5 mm, 71 of those 34,049 games ended off order.
- **The hints don't try to save a stack that's giving way.** After one wrong cut on a square stack, 235 of 10,894 games still had a collapse.

## 2027-01-08, a second look, at a8237c0

The code is the same as above, so those four bugs stand. This time I drove the built site in Chromium by mouse and touch, as well as by keys. I tried refused moves, double clicks, a held Enter, Caps Lock and the number pad, the clock under each dialog, Back and Forward, blocked storage, dark and forced colors, less motion, larger fonts, and 581 window sizes with and without a touch screen. Through the rules alone I played 19,980 games in which the player sows and plows for a while and then goes back to the hints, with no wrong cut and no crooked bale. Every one filled its order. I found no panic, no saved seal or time lost, and no proved rule broken.

Five more bugs follow, worst first, and each was seen on the page. Games are written as above.

### 5. The note says to stack a wrong bale, when there's room to put it down

**Input.** Ring 1, as in the ticket's case 1. Cut the barley by mistake, and then press the oats that you meant to cut.

    9:5 10:1

**What it did.** The note changes from "That isn’t the next crop. Put the bale down." to "Your hands are full. Set this bale first.", and stays so for four seconds. Doing as it says gives "Off order: bale 1 is barley, and should be oats."

**The right answer** is to say to put the bale down, or at least not to say to set it. The ticket and README.md both say that the running note would rather put a wrong bale down than stack it. Reaching for the right field is the natural next press after a wrong one, which is the very mistake that the spare is for.

### 6. The hints plow a square stack down, when sowing or waiting would save it

**Input.** Ring 866, with no spare and no crooked bale. The moves from 130 s to 135 s are the player's own, and the rest are hinted ones.

    3:4 4:_ 5:b1 20:1 21:_ 22:5 23:w5 24:w4 42:_ 43:w3 44:b7 47:5 48:b5 57:_ 58:4 59:w4 82:_
    83:7 84:w7 85:o8 108:_ 109:5 110:w5 111:o2 129:_ 130:p4o4 134:w9 135:p7 142:b1 157:1

**What it did.** At 158 s the ring is safe to leave, and fields 1 and 7 are bare. The note says "Waiting won’t help. You may have to risk some bales." The hint is "Plow field 4 under, though it may cost you some bales." The stack starts to give way at once, and by 162 s four bales are lost.

**The right answer** is to sow the bare fields first. These keys earn three seals from the same position:

    158:w7o1 182:p4 183:w4 187:p2 188:w2 207:_ 208:9 209:w9 210:p6 211:w6 228:_ 229:1 230:o1 233:_

On ring 693, it's enough to wait:

    19:2 20:_ 21:w9 22:w6 45:9 46:_ 47:b1 48:w7 49:w2 62:1 63:_ 64:4 65:b4 71:_ 72:7 73:w7
    74:o8 97:_ 98:7 99:w7 100:w3 121:_ 122:p6p3 129:o6 139:8 141:w3 142:w8

At 143 s the hint is to plow field 5, while the wheat that it has just asked for is still green. That loses three bales by 147 s. Wait until 166 s, and the same plowing is safe, and the hints finish with none lost.

Both hints carry the warning, so no claim is broken. But README.md says that a hint names a good move, and these are a certain fall where none was needed. Of the 19,980 games, 96 were offered a gamble, and 7 lost bales by taking it.

### 7. A neighboring tag hides the star, in a window that's half of a laptop's screen

**Input.** Ring 1 in a window of 683 by 700. Play `0:o3`, and look at 12 s.

**What it did.** Fields 1, 3 and 9 have ripe oats, but only 1 and 9 show a star. Field 3's is under field 4's tag, all through a turn of the ring. With oats in fields 4 and 5, their stars are mostly under the next tag's number. Field 3's is wholly or mostly hidden from about 620 to 699 pixels wide and 640 to 760 tall.

**The right answer** is a star that can be seen. README.md says that each ripe field of the next crop has one on its tag.

### 8. With the browser's font set to "Very large", the seeds cover the order

**Input.** Set Chromium's font size to 24 pixels, and open ring 1 in a window of 1366 by 650.

**What it did.** The card of seeds lies over the whole of the miller's order and the words under it, and the page can't be scrolled. It's the same at 1280 by 720. Only the outlines above the stack still give the crops. A font of 20 pixels was fine in the six laptop and desk windows that I tried.

**The right answer** is an order that can be read. The ticket that brought orders asks for that in every window from 360 pixels each way.

### 9. The cross foretells a press on one field, and the click works another

**Input.** Ring 1 in a window of 1280 by 720. Play `0:1 1:_9`. At 2 s, rest the mouse on the picture of field 7, at (830, 30). At 6 s, click without moving it.

**What it did.** By then the lope has carried field 6 under the pointer, but the cross still shows barley in field 7. The click sows field 6, and the cross then counts both.

**The right answer** is for the cross to follow the field that's under the pointer. README.md says that it counts a press on the field that you're pointing at. It comes right as soon as the mouse moves.

### More on bug 3

It doesn't need a spare or a wrong cut. On ring 295, with every bale square and on order, the note at 183 s says "The order looks out of reach. Cut any ripe field." Following the hints from there fills the order. That was one game of the 19,980.

    0:b9 1:b8 15:9 16:_ 17:8 18:w7 34:_ 35:b9 36:w5 50:9 51:_ 52:2 53:w3 70:_ 71:4 72:w4 85:_
    86:b9 101:9 102:_ 103:b9 104:w6 118:9 119:_ 120:o1 132:1 133:_ 134:b1 149:1 150:_ 151:b1
    152:o2 166:1 167:_ 168:p6 171:o9 174:p2

### For the owner to decide

- **A click on the ladder, or on the near edge of the spare, sets the bale.** The tower can be pressed in the picture, and its target reaches that far. A player who holds a wrong bale and reaches for the spare can spoil the order that way. Neither README.md nor How to play says that the tower can be pressed.
- **A double click on a ripe field cuts it, and then sows it** with whatever seed is chosen. A held key is kept from doing that, but a second click isn't.

# Reviews

## 2027-01-08, at d6d3263

I played whole games in Chromium by keyboard, with a spare, a wrong cut and crooked bales. I also tried the chart's sorting and odd ring numbers, leaving a game from the chart, another tab's seals, full storage, 150 random steps, and the longest order in 21 windows. Through the rules alone I followed the hints in about 65,000 games, after one wrong cut or many random mistakes. Every one of those finished. I found no panic, no saved seal or time lost, and no proved rule broken.

Four bugs follow, worst first, and each was seen on the page. A game is written as `second:keys` by the game's clock, with `_` for Space. So `1:_8w6` is Space, 8, W and 6 at one second. They replay exactly in a page test at four frames a second.

### 1. The game says that only a collapse will do, when the last bale can float

**Input.** Ring 885. One early bale lands a little crooked, oats are put down at 85 s, and the last bale is cut with that spare still lying.

    0:2 1:_8w6 3:_w5w3 25:6w8 37:_3w6w2 54:_b9w3 69:9 70:_2w2 83:_b9w7 84:4 85:dw4 98:9
    101:_b9 116:9 117:_2w2 134:_1

**What it did.** At 135 s the note says "The spare is too heavy for this bale to float. Only a fall frees your hands." The hint is "Plow field 5 under to free your hands, though it may cost you some bales."

**The right answer** is to sow. After `135:b1o9 150:_` the ring is steady and the bale floats, with the order filled and no bale lost. README.md keeps that gamble for a bale that can't float. A player who believes the note topples a finished stack, and loses the third seal.

### 2. One Space too many throws the ending away

**Input.** Begin a game by clicking Start over or Next ring, and play it by keyboard. Float the last bale with Space, and either press it again or hold it until it repeats. On ring 6, after a click on Start over:

    0:2 1:_w6b5 16:9 17:_5w5 33:_1w3 48:_7w7 59:_b1b4 74:1 75:_4w4 87:_7w7 107:_o1o2 119:1
    120:_b9b8 133:7 134:d 135:d 136:w7 141:d 147:9 152:p2w2 154:o9 161:p8w8 164:o1 185:_d 186:_

Then press Space again, a quarter of a second later.

**What it did.** The ring started over at 0:00, with no question. On ring 2, begun by Next ring, one held Space went from the floating bale to "Ring 3 0:00". The seals and the time were saved, but the view never drew back and the last card was never seen.

**The right answer** is that the ending plays. README.md says that Space always sets the bale, and that it takes Enter to press a button that has the focus. The drawing back is the spec's finale, and tapping Space while waiting for a steady ring is a natural way to reach it.

### 3. The hints give up on an order that can be filled, on a stack with no crooked bale

**Input.** Ring 328, with every bale square and on order, and then one wrong cut that's put down as the note says.

    0:w1 6:8 7:w8 8:_ 9:7 14:_ 15:b7 16:b4 22:6 23:b3 24:o9 29:_ 31:8 33:w6 47:_ 48:9 50:b8
    51:o9 53:o2 55:_ 56:1 57:w1 77:_ 78:8 79:b8 80:p5 81:w5 99:_ 101:8 102:w8 121:_ 122:1 123:d

**What it did.** At 126 s the hint is "Cut field 9 and give up on the order, though it may cost you some bales." Following the hints from there ends off order, with one seal.

**The right answer** is a move toward the order, such as sowing field 1. These keys earn three seals from the same position:

    126:o1 130:p9b9 145:9 150:_d 151:p4w4 161:p7 163:w7 174:d 178:1 179:o1 187:p2w2 192:o9
    211:_d 212:_

README.md lets the hints give up only on a very crooked stack, or one that wouldn't stand with both the spare and the next crop. This is neither.

More often they say so and then take it back. In bug 2's game, the note says "Put the bale down" at 134 s, "The order looks out of reach. Pick up the spare" at 135 s, and "Put the bale down" at 141 s. That game goes on to fill the order. Of 34,049 games with one wrong cut at 20 courses or more, 80 were told to give up with no bale crooked.

### 4. The hints sow and plow the same field, over and over

**Input.** Ring 164, built as the hints say, with one wrong cut at 127 s. From 128 s on, make one hinted move a second.

    0:4 1:_ 5:8 6:_b1w3 21:1 22:_b9 37:9 38:_b9w4 53:9 54:_b9b7o2 69:9 70:_2 71:_5w5 84:_3w3
    106:_o9w8w2 118:9 119:_7w7 127:_o16
    128:w6 129:w9 130:p9 131:w9 132:p9 133:w9 134:p9 135:w9 136:p9 137:w9 138:p9 139:w9 140:d

**What it did.** "Sow wheat in field 9" and "Plow field 9 under" alternate five times, and the note calls each new sowing "in the wrong place". It ends only when other fields have grown. No bale is lost. In 101 of those 34,049 games, the hints plowed what they had just sown at least twice.

**The right answer** is to wait, or to leave the sowing alone. README.md says that a hint names a good move, and these only undo each other.

### For the owner to decide

README.md names each of these gaps. I tried them, and each can cost a player a seal.

- **A last bale that's cut with a spare lying can be a true dead end,** from which only a collapse frees your hands. Nothing warns before the cut but the note's advice to pick up the spare. This is the question about a swap at the top of README.md.
- **The ticket says that the spare costs no seal, but its weight can.** It often leaves no steady ring, so bales have to be timed. For a farmer who times them to 18 mm, in place of the tests' 5 mm, 71 of those 34,049 games ended off order.
- **The hints don't try to save a stack that's giving way.** After one wrong cut on a square stack, 235 of 10,894 games still had a collapse.

# Reviews
Bugs 1 to 5 below have since been fixed, and question 4 has been settled. README.md has today's rules.

## 2027-01-09, of 951a69b
Two bugs were found, and both were seen on the page in Chromium. The program wasn't changed.

### Bug 1. The order in which cans were hung changes the fall, and Keep then refuses the other one
**Input.** Open "Two thirds". Choose Hinged, and set the lean to 80.0° and the floor to 0.80. Hang paint on rung 4 and then on rung 5. Kick, at 100%, and Keep. Take the can off rung 4 and put it back, which leaves the set-up looking just as it did. Kick again.

**Right answer.** The same fall both times. README.md says that falls with the same surfaces, ladders, leans and kicks are the same, and nothing on the page shows which can was hung first.

**What it did.** One ladder comes down, and the other doesn't.

| Cans hung on | First leaves the wall | Ends |
|-|-|-|
| rung 4, then 5 | at 0.76 s, 3.80 m up | hits the floor at 4.76 s, at 6.0 m/s |
| rung 5, then 4 | at 0.17 s, 3.84 m up | comes to rest on the wall at 0.98 s |

Beside the second fall, Keep is off and says "This is already kept as fall 1.", though that row has the landing at 4.76 s. Fall 1 is ticked but isn't drawn, so the two can't be compared.

**Another.** Hinged at 75.0°, with a rough left wall, a floor of 0.50, and 20 kg cans on rungs 4 and 8, lands at 0.68 s or at 0.75 s. Each order keeps its own answer through a reload or a Replay. Hanging the cans in reverse changed the commentary of 254 in 60,000 generated falls, and the landing of 168. All were kicked, most at 100%, and all but six were hinged.

### Bug 2. The wall's chart plots the force of a jolt
**Input.** Open "Two thirds". Choose Hinged, and set the lean to 80.0° and the floor to 0.70. Kick, at 100%, and wind to 1.52 s (moment 365).

**Right answer.** A chart that peaks at about 50 N, which is the most that the wall pushes at any other moment. README.md says "No figure or arrow shows the force of a jolt", and that the chart leaves jolts out.

**What it did.** The foot's card says "A jolt! It's over too quickly to measure.", and the chart beside it plots 2116 N at that same moment, for a ladder that weighs 118 N. Its axis reads 2116 N, so the rest of the curve is squashed flat.

**Another.** It needs no kick. Hinged at 70.0°, with a floor of 0.80 and a 20 kg can on rung 2, and let go, it plots 2163 N at the jolt in moment 351, and under 20 N elsewhere. In 50 of 60,000 generated falls, a jolt was plotted at over twice the highest real push. Three of those ladders were plain.

### For the owner to decide
Each of these may be meant, and each was seen on the page.
1. **Should a kick in mid-shove take over even when the top is off the wall?** Open "The arch", Kick at 100%, and wind to 0.15 s, where the boot is still on the foot. Set 10%, and Kick. The first fall is thrown away, with no Undo, and the new one is "A kick, at 10% strength!" at 0.00 s and "It stays put." The ticket and README.md's "Kicking" say that such a kick takes over. But README.md also says that a kick starts over unless a ladder is on its wall, as it did before the slider.
2. **Should a change in an older tab cost the kept falls?** Open two tabs. Keep a fall in the first, nudge Kick strength in the second, and close both. A new tab has no kept falls, and nothing warned of it. This follows README.md's rule for tabs.
3. **Should nudging the slider end the Undo for a whole set-up?** Add a ladder, open "The arch", set 50%, and open "Two thirds", all within ten seconds. Undo gives "The arch" at 50%, and the set-up with two ladders is gone.
4. **Should the commentary say when a foot moves, with several ladders?** In the ticket's case 3, it's wholly blank after a kick at 22% or 40%, though both feet slip. The class is looking for the gentlest kick that moves a foot, and its only sign there is that "It stays put." is missing.
5. **Should it say when a foot skips?** In "Two thirds", choose Hinged and a rough left wall, with a lean of 47.0° and a floor of 0.80, and kick at 72%. The foot ends 0.96 m further out, and the commentary never says that it moved. In about 2% of generated falls, plain ones too, the foot moved over a centimeter without "The foot slips."

### What else was tried, and held
- In Chromium: the figures of the ticket's cases 1, 2, 3, 4 and 6, the keys after a button has been disabled, the slider's lower end, and dragging it by touch at 360 px.
- Keeping, reloading and replaying a fall with many kicks. Six kept falls of three hinged ladders with chalk and 40 kg on every rung, where no kick took half a second. Undo after later changes. Full storage, which the page reports. README.md's tipping point, at 1.89 s.
- On a native build of the rules: 300,000 generated falls, with up to three kicks of any strength. None stumped the solver, sank into a surface, moved after "It stays put.", or rested on forces that didn't balance. One in five was replayed, and matched in every frame.
- In 30,000 more scenes, no ladder stood on a smoother floor than one that it fell on, or withstood a harder kick than one that moved it.
- Not tried: the sound, Duplicate Tab, and other browsers.

## 2027-01-09, a second look, of 2ff9834
This looked where the review above didn't. It found three more bugs, and each was seen on the page in Chromium. The program wasn't changed, so bugs 1 and 2 are still open.

### Bug 3. A foot that jams reads 9007 N, on a ladder that weighs 216 N
**Input.** Open "Two thirds". Hang paint on rung 7, and set the floor to 0.90. Kick, at 100%, and wind to 0.06 s (moment 15).

**Right answer.** No figure for that moment. The sliding foot is stopped almost dead, from 1.5 m/s, within one step, and the ladder is thrown into the air. That's a blow, and as the owner wrote of a landing's 80257 N, rigid ladders can't tell its force. The figure comes from the size of the step. With steps two and four times finer, the first jam comes later, still takes just one step, and gives 38623 N and 97783 N.

**What it did.** The card and the arrows give it as a measurement.

| Moment | The floor pushes up | Friction is giving |
|-|-|-|
| 14 | 112 N | 100 N |
| 15 | 9007 N | 8106 N |
| 16 | "The foot is off the floor." | |

**Another.** With a 40 kg can on rung 6 in its place, moment 21 reads 48661 N and "It holds, on 59% of its grip.", for a ladder of 510 N. It's rare, and the cases that were seen had paint, a kick and a floor of 0.50 or more. In a grid of 79,560 falls, 56 had a lone moment of over eight times the weight, and 39 of those were plain. Some of the 56 come just as the boot stops, and the one of those that was checked is a real force, which a finer step doesn't change.

The foot is already on the floor, so this isn't a jolt as README.md defines one, and its rule that no other moment hides its forces would have to change too. Nor is it the large force that README.md allows for, which lasts several moments.

### Bug 4. The commentary says that a ladder leaves the wall, and it then stands flat against it for seconds
**Input.** Open "Two thirds". Choose Hinged, hang a 20 kg can on rung 1, and set the lean to 65.0° and the floor to 0.70. Let go, and wind to 3.00 s.

**Right answer.** The latest line is "It falls back on the wall.", since that's where the ladder is. It shouldn't be said to leave again until its top starts to come away.

**What it did.** At 1.18 s it says "It falls back on the wall.", and in the same moment "It leaves the wall 3.12 m up, at 88% of its starting height." The whole upper half then stands against the wall, which pushes the hinge with 188 N. The drawing doesn't move by a millimeter between 1.18 s and 3.50 s. The top is only 2 mm out at 4.17 s, and lands at 7.00 s.

**Another.** It gets into the table too. Hinged at 90.0°, with a rough left wall, a floor of 0.30 and a 40 kg can on rung 4, and kicked at 100%, is kept with "Leaves wall at" 1.23 s. That's the moment at which its top strikes the wall, and it's still within 2 mm at 2.92 s. In 195 of the grid's 39,780 hinged falls, the top stayed within 1 mm of the wall for over half a second after it was said to leave. No plain one did.

### Bug 5. Guide counts as a change though it leaves the board as it was, and that can lose kept falls
**Input.** Open two tabs, on "First kick". In the first, Kick and Keep. In the second, press Guide and let it finish. Close both, and open a new tab.

**Right answer.** The new tab has fall 1. README.md says that "a press that leaves the board as it was" isn't a change. This lesson's curves are already whole, and the second tab's saved board is the same, to the byte, before and after.

**What it did.** The new tab has no kept falls. With Let go or "First kick" pressed in place of Guide, it has fall 1. This differs from question 2 above, where the older tab really was changed.

### For the owner to decide
Each of these may be meant, and each was seen on the page.

6. **Should the wall's chart go on after a hinge lands?** It ends at the first landing, which README.md doesn't mention. README.md says that "at rest it agrees with the arrows", and then it often doesn't. Let go a bare hinged ladder at 60.0°, on a floor of 0.20. At rest the wall's arrow says 12 N, while the chart's dot stays on 0, at 0.92 s.
7. **Should a double click on "Remove this ladder" remove two?** With three ladders it does, and Undo brings back only the second. The first is gone for good. A kept fall's Remove ignores the second click.
8. **Should a resting ladder be shown wedged against a rough wall?** README.md allows any one set of forces there. Let go a bare hinged ladder with a bend of 10°, at 30.0°, with a left wall of 0.90 and a floor of 0.87. It weighs 118 N, and rests with arrows of 487 N, 450 N, 424 N and 399 N, and "It holds, on 100% of its grip."
9. **Should holding K down give one kick?** Each repeat of the key is another. In "Two thirds", about half a second of repeats is kept as fourteen kicks, and holding on throws the fall away and starts over each time that the top is clear of the wall.

### What else was tried, and held
- In Chromium: the ticket's case 5. That a landing starts tones, and none with Sound off. Leaving the page and coming Back, with and without the browser's page cache. Caps Lock, a key while Help is open, and a drag that ends off the board. A table of 18 rows, with a number reused, under Whole star and at 360 px. Dust from two knocks in one moment.
- Boards that were saved by real builds of the page from before the slider, and from before Keep, open at 100%. The earlier page's kept falls have the same rows, and one with a later kick replayed with the same commentary.
- On a native build of the rules: 125,000 generated falls that favor the ends of each slider, and the grid above. None stumped the solver. For every ladder that was let go, the forecast and the floor that it's said to need agreed with whether it stayed put.
- Not tried: how it sounds, Duplicate Tab, and other browsers.

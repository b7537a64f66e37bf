# Reviews

## 2027-01-09, of 951a69b
Two bugs were found, and both were seen on the page in Chromium. The program wasn't changed.

### Bug 1. The order in which cans were hung changes the fall, and Keep then refuses the other one
**Input.** Open "Two thirds". Choose Hinged, and set the lean to 80.0° and the floor to 0.80. Hang paint on rung 4 and then on rung 5. Kick, at 100%, and Keep. Take the can off rung 4 and put it back, which leaves the set-up looking just as it did. Kick again.

**Right answer.** The same fall both times. README.md says that falls with the same surfaces, ladders, leans and kicks are the same, and nothing on the page shows which can was hung first.

**What it did.** One ladder comes down, and the other doesn't.

| Cans hung on | First leaves the wall | Ends |
|-|-|-|
| rung 4, then 5 | at 0.76 s, 3.80 m up | hits the floor at 4.76 s, at 6.0 m/s |
| rung 5, then 4 | at 0.17 s, 3.84 m up | comes to rest on the wall at 0.98 s |

Beside the second fall, Keep is off and says "This is already kept as fall 1.", though that row has the landing at 4.76 s. Fall 1 is ticked but isn't drawn, so the two can't be compared.

**Another.** Hinged at 75.0°, with a rough left wall, a floor of 0.50, and 20 kg cans on rungs 4 and 8, lands at 0.68 s or at 0.75 s. Each order keeps its own answer through a reload or a Replay. Hanging the cans in reverse changed the commentary of 254 in 60,000 generated falls, and the landing of 168. All were kicked, most at 100%, and all but six were hinged.

### Bug 2. The wall's chart plots the force of a jolt
**Input.** Open "Two thirds". Choose Hinged, and set the lean to 80.0° and the floor to 0.70. Kick, at 100%, and wind to 1.52 s (moment 365).

**Right answer.** A chart that peaks at about 50 N, which is the most that the wall pushes at any other moment. README.md says "No figure or arrow shows the force of a jolt", and that the chart leaves jolts out.

**What it did.** The foot's card says "A jolt! It's over too quickly to measure.", and the chart beside it plots 2116 N at that same moment, for a ladder that weighs 118 N. Its axis reads 2116 N, so the rest of the curve is squashed flat.

**Another.** It needs no kick. Hinged at 70.0°, with a floor of 0.80 and a 20 kg can on rung 2, and let go, it plots 2163 N at the jolt in moment 351, and under 20 N elsewhere. In 50 of 60,000 generated falls, a jolt was plotted at over twice the highest real push. Three of those ladders were plain.

### For the owner to decide
Each of these may be meant, and each was seen on the page.
1. **Should a kick in mid-shove take over even when the top is off the wall?** Open "The arch", Kick at 100%, and wind to 0.15 s, where the boot is still on the foot. Set 10%, and Kick. The first fall is thrown away, with no Undo, and the new one is "A kick, at 10% strength!" at 0.00 s and "It stays put." The ticket and README.md's "Kicking" say that such a kick takes over. But README.md also says that a kick starts over unless a ladder is on its wall, as it did before the slider.
2. **Should a change in an older tab cost the kept falls?** Open two tabs. Keep a fall in the first, nudge Kick strength in the second, and close both. A new tab has no kept falls, and nothing warned of it. This follows README.md's rule for tabs.
3. **Should nudging the slider end the Undo for a whole set-up?** Add a ladder, open "The arch", set 50%, and open "Two thirds", all within ten seconds. Undo gives "The arch" at 50%, and the set-up with two ladders is gone.
4. **Should the commentary say when a foot moves, with several ladders?** In the ticket's case 3, it's wholly blank after a kick at 22% or 40%, though both feet slip. The class is looking for the gentlest kick that moves a foot, and its only sign there is that "It stays put." is missing.
5. **Should it say when a foot skips?** In "Two thirds", choose Hinged and a rough left wall, with a lean of 47.0° and a floor of 0.80, and kick at 72%. The foot ends 0.96 m further out, and the commentary never says that it moved. In about 2% of generated falls, plain ones too, the foot moved over a centimeter without "The foot slips."

### What else was tried, and held
- In Chromium: the figures of the ticket's cases 1, 2, 3, 4 and 6, the keys after a button has been disabled, the slider's lower end, and dragging it by touch at 360 px.
- Keeping, reloading and replaying a fall with many kicks. Six kept falls of three hinged ladders with chalk and 40 kg on every rung, where no kick took half a second. Undo after later changes. Full storage, which the page reports. README.md's tipping point, at 1.89 s.
- On a native build of the rules: 300,000 generated falls, with up to three kicks of any strength. None stumped the solver, sank into a surface, moved after "It stays put.", or rested on forces that didn't balance. One in five was replayed, and matched in every frame.
- In 30,000 more scenes, no ladder stood on a smoother floor than one that it fell on, or withstood a harder kick than one that moved it.
- Not tried: the sound, Duplicate Tab, and other browsers.

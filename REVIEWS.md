# Reviews

The six bugs below have since been fixed. The owner answered the three questions with no change to the game, and README.md has the answers.

## 2027-01-08, of 4abe820

Two small bugs, both in the builder's plan. None was found in the dance, the verdict, the links or the saved courses. Lanes are written as in TICKET.md.

### Bugs

1. **After a refused trial, the next press on a pole can do nothing.**
   - Input: at 1280 by 800, copy Temple Courtyard, choose "Try from here" and press the empty far 2. The builder says why it can't start. Scroll to the foot of the page, where the verdict and "Dance it" now are, and press the center of middle 4.
   - Right answer: a trial starts on middle 4. The ticket says that pressing a pole of a ready course starts one, and that the builder otherwise says why. Without the scroll it does start.
   - What it did: no trial started, and no reason was given. The red line went, and the plan jumped down by 42 pixels. A second press, on the pole's new place, worked.
   - An edit is lost in the same way: after the scroll, choose height 5 and press middle 4, which stays at height 1. Both also happen by finger at 390 by 800, and at 667 by 375 with near 4.
2. **An edit can move the plan, so that the next tap puts a pole in the wrong lane.**
   - Input: at 390 by 800, build middle `00007777`, and scroll to the foot of the page, where its fault is explained. With height 0 chosen, tap the center of middle 4, and 0.35 s later tap one spot to the right.
   - Right answer: middle is `00000077`, and far is empty. Nobody scrolled between the taps, so the spots should be where they were.
   - What it did: the plan jumped down by 30 pixels at the first tap. It saved middle `00000777` and far `.....0`.

### For the owner to decide

- **Should a trial's partner take the nearest pole that they can stand on?** Today they take the nearest, as the ticket says, and the trial is refused if that's too high or too low. So on the ticket's own case 5, far `..4.9.9.9` with middle `0000000..99`, far 4 and far 6 can't be tried, though the advice leads over both, with the partner on far 2 and far 4. On generated courses, which are steep, about a third of the poles were refused, and nearly half of those had another pole that would do. Middle 16 of Temple Courtyard, just past the gap, is refused too, and has none.
- **Is crossing in the air acceptable on built courses?** README.md's "three rare, sharp great leaps" counts only the old courses. On a built one the advice itself can ask for such a leap, as it did on 19 of 2,806 generated courses. With far `.0..9..7`, middle `33..90.j2` and near `4......2`, the head goes from middle 4 to far 7 while the partner goes from far 4 to middle 7, and their feet pass over the same spot.
- **Should the first screen say when the saved courses can't be read?** With the saved text cut short by hand, it listed no courses and gave no warning. The next save kept the old text under `courses.unread`, which a player can't get to. I found no way for the game itself to damage it.

### What I tried

- **The rules:** 20,000 generated courses of 5 to 26 columns, with no panic and no fifth fault. On the 9,658 that were ready, the advice always earned two stars, for players who were up to a fifth of a beat early or late at random. It also won every one of 25,474 trials in which it didn't call the lion stuck. In 42,000 random moves, the dancers never shared a pole or overstretched the costume, and the lettuce was never awarded twice.
- **The built page, in Chromium and in real time,** at sizes from 375 by 667 to 1920 by 1080: double clicks and taps on a listed course and on "Back to the builder", Ctrl Z behind the Share dialog, and T on a Russian layout. Another tab erased a trial's pole during the trial, and then undid that. Blank, overlong, emoji, right-to-left and markup names went through the field and a link. All were right.
- **The largest input:** five full or nearly full courses of mixed heights had their verdicts in 0.2 to 0.5 s. With the browser's storage full, the page says that it couldn't save.
- **Not tried:** other browsers, a real phone, and listening to the sound.

## 2027-01-08, a second review, of 8158c2a

Four small bugs, all in what lies over the stage, and mostly on phones. None loses a saved course or a best. The program hasn't changed since the review above, so its two bugs and three questions still stand.

### Bugs

1. **A tap on Leap as the music ends can throw away the replay and the judges' card.**
   - Input: at 412 by 915, by finger, begin Temple Courtyard and tap the middle of Leap on each drumbeat from the fourth. The lion waits at the gap with 320 applause. Tap on the last drumbeat too, which falls at 1:30 exactly. My taps were some 50 ms after the beat.
   - Right answer: the replay and the card. SPEC.md says that the performance ends with a replay, and the player was only keeping the beat.
   - What it did: the tap pressed the card's "Courses", and the first screen came up. At the left of Leap it pressed "Dance again". The replay can't be had back.
   - It depends on the window's height and the card's length. At 412 wide, "Dance again" lies where Leap was at heights of 860 to 940 if the card has one feat, and 920 to 1,000 if it has two. I didn't see it at 390 by 800. At 667 by 375 and 844 by 390, the same tap turns on "Slow motion", which also silences the replay.
2. **One tap on a pole can start the dance over, with no word of why.**
   - Input: at 667 by 375, build the ticket's case 5, far `..4.9.9.9` with middle `0000000..99`, and dance to middle 3. Tap the lower part of middle 4's post, at (303, 275).
   - Right answer: the head lands on middle 4, and the advice says that the lion is stuck and offers Start over. README.md says so, and that a press on a post means its pole. A tap on that pole's plate does just this.
   - What it did: the head leapt as the finger came down, and "Start over" was pressed as it came up. The lion was back on middle 1 with 1:30 of music, and the advice about being stuck showed only while the finger was down.
   - It happens at 844 by 390 too. It also happens on the center of a plate: with far `....9.9.9.9`, middle `6666........99` and near `.....0`, leap twice on the beat and tap near 5, at (340, 286). A mouse's click there is right.
3. **On a sideways phone, the advice hides the pole that it names.**
   - Input: at 667 by 375, build far `....9`, middle `6666.....0000` and near `.....0.0`. Dance it, and leap twice on the beat, to middle 3. The advice says "Steer to near 5".
   - Right answer: near 5 and its violet ring can be seen. The ticket asks that the ring and label stand out, and README.md's limits name no such gap on a sideways phone.
   - What it did: the plate and the ring were behind the advice's dark bar, and barely showed through. The post was behind Hesitate, and only a strip of the label showed between the two. A tap on the advice, over the unseen plate, does leap there.
   - With middle `6666....0000` and near `....0.0`, a trial from middle 3 aims at near 4. The bar then hides the white aim, and the ring that it says to leap by.
4. **When a save fails, the notice covers Leap, and its "Dismiss" can hardly be read.**
   - Input: at 390 by 800, with the browser's storage full, begin a dance and press Mute. Or copy Temple Courtyard and press "Dance it".
   - Right answer: the page says that it couldn't save, with a button that can be read, and the dance can still be played.
   - What it did: the notice lay over nearly all of Leap, and was still there 20 seconds later. Taps on Leap did nothing while the music ran. "Dismiss" is near-black on dark purple (#151412 on #3a2552), in a light or a dark browser, and at 1280 by 800 too.

### What I tried

All of it was on the built page in Chromium. Only the bugs above came of it.

- **The picture and the replay:** 151 dances and trials on generated courses, with 5,800 random moves in all directions and the canvas really painted. Each was left to end, and its replay was wound to 25 random places. Nothing panicked, and the replay's last applause always matched the card's.
- **Two tabs at once:** 13,000 random presses, keys, links, reloads and losses of focus, across every screen. Nothing panicked, and the plan on the screen was always a saved one. A course that's deleted in another tab during its dance or trial is reported on the way back to the builder.
- **Addresses:** links with a query, with `index.html`, with punctuation after them, with a bad escape, with an unknown drum, and with 200,000 open brackets. Each was opened or refused with a reason.
- **A browser that refuses things:** with storage denied, the builder still edits and says that it couldn't save. With the network gone after loading, verdicts still come.
- **Not tried:** other browsers, a real phone, and listening to the sound. Fingers were Chromium's emulated ones.

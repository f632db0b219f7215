# Reviews

## 2027-01-08, of 4abe820

Two small bugs, both in the builder's plan. None was found in the dance, the verdict, the links or the saved courses. Lanes are written as in TICKET.md.

### Bugs

1. **After a refused trial, the next press on a pole can do nothing.**
   - Input: at 1280 by 800, copy Temple Courtyard, choose "Try from here" and press the empty far 2. The builder says why it can't start. Scroll to the foot of the page, where the verdict and "Dance it" now are, and press the center of middle 4.
   - Right answer: a trial starts on middle 4. The ticket says that pressing a pole of a ready course starts one, and that the builder otherwise says why. Without the scroll it does start.
   - What it did: no trial started, and no reason was given. The red line went, and the plan jumped down by 42 pixels. A second press, on the pole's new place, worked.
   - An edit is lost in the same way: after the scroll, choose height 5 and press middle 4, which stays at height 1. Both also happen by finger at 390 by 800, and at 667 by 375 with near 4.
2. **An edit can move the plan, so that the next tap puts a pole in the wrong lane.**
   - Input: at 390 by 800, build middle `00007777`, and scroll to the foot of the page, where its fault is explained. With height 0 chosen, tap the center of middle 4, and 0.35 s later tap one spot to the right.
   - Right answer: middle is `00000077`, and far is empty. Nobody scrolled between the taps, so the spots should be where they were.
   - What it did: the plan jumped down by 30 pixels at the first tap. It saved middle `00000777` and far `.....0`.

### For the owner to decide

- **Should a trial's partner take the nearest pole that they can stand on?** Today they take the nearest, as the ticket says, and the trial is refused if that's too high or too low. So on the ticket's own case 5, far `..4.9.9.9` with middle `0000000..99`, far 4 and far 6 can't be tried, though the advice leads over both, with the partner on far 2 and far 4. On generated courses, which are steep, about a third of the poles were refused, and nearly half of those had another pole that would do. Middle 16 of Temple Courtyard, just past the gap, is refused too, and has none.
- **Is crossing in the air acceptable on built courses?** README.md's "three rare, sharp great leaps" counts only the old courses. On a built one the advice itself can ask for such a leap, as it did on 19 of 2,806 generated courses. With far `.0..9..7`, middle `33..90.j2` and near `4......2`, the head goes from middle 4 to far 7 while the partner goes from far 4 to middle 7, and their feet pass over the same spot.
- **Should the first screen say when the saved courses can't be read?** With the saved text cut short by hand, it listed no courses and gave no warning. The next save kept the old text under `courses.unread`, which a player can't get to. I found no way for the game itself to damage it.

### What I tried

- **The rules:** 20,000 generated courses of 5 to 26 columns, with no panic and no fifth fault. On the 9,658 that were ready, the advice always earned two stars, for players who were up to a fifth of a beat early or late at random. It also won every one of 25,474 trials in which it didn't call the lion stuck. In 42,000 random moves, the dancers never shared a pole or overstretched the costume, and the lettuce was never awarded twice.
- **The built page, in Chromium and in real time,** at sizes from 375 by 667 to 1920 by 1080: double clicks and taps on a listed course and on "Back to the builder", Ctrl Z behind the Share dialog, and T on a Russian layout. Another tab erased a trial's pole during the trial, and then undid that. Blank, overlong, emoji, right-to-left and markup names went through the field and a link. All were right.
- **The largest input:** five full or nearly full courses of mixed heights had their verdicts in 0.2 to 0.5 s. With the browser's storage full, the page says that it couldn't save.
- **Not tried:** other browsers, a real phone, and listening to the sound.
